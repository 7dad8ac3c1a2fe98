// Reads an inspection back from the JSON that it was saved as. One that's damaged is none.
import json
import ./inspection { Inspection }

// A name that isn't known is skipped, since a newer version of the page may have stored it.
pub fn from_storage(text: Str) -> Inspection? {
  if not has_essentials(text) { return none }
  json.try_decode<Inspection>(text)
}

// A file may have been edited by hand. There, a name that isn't known is a slip that would lose
// whatever it holds.
pub fn from_file(text: Str) -> Inspection? {
  if not has_essentials(text) { return none }
  json.decode_strict<Inspection>(text) catch _ { return none }
}

// These have defaults for a new inspection. In a saved one, those would make a false report.
fn has_essentials(text: Str) -> Bool {
  saved = json.parse(text) catch _ { return false }
  saved.at("findings").has_value()
    and ["seepage_path", "through_opening", "thinned_section", "both_faces", "same_stretch"].all(
      name => saved.at("distances").at(name).has_value()
    )
}

import json
import test_tabs { BrowserTab, css, open_tab }
import ./rules/inspection { Inspection }
import ./rules/sample

// Opens the page, and hands it this inspection as another tab would.
pub fn open_with(source: Inspection) -> BrowserTab {
  tab = open_tab("/")
  tab.store(:unsent, "inspection", json.encode(source))
  tab
}

// The four large figures: stretches, repair length, pairs and findings placed. Then the feet to
// watch.
pub fn totals(tab: BrowserTab) -> List<Text> {
  tab.texts(css(".totals > :not(.by-priority) dt + dd")) + tab.texts(css(".totals .watched"))
}

// The totals' feet at each priority.
pub fn by_priority(tab: BrowserTab) -> Text { tab.texts(css(".totals .by-priority dd")).join(", ") }

pub fn preview(tab: BrowserTab) -> List<Text> { tab.texts(css(".preview p")) }

pub fn type_place(tab: BrowserTab, station: Str, length: Str) {
  tab.type("Starts at station", station)
  tab.type("Length in feet", length)
}

// One finding's row in the table.
pub fn cells(tab: BrowserTab, id: Int) -> List<Text> {
  tab.texts(css("tr:has([aria-label='Open #{id}']) > *"))
}

pub fn stored(tab: BrowserTab) -> Inspection {
  json.try_decode<Inspection>(tab.stored(:unsent, "inspection") else "") else sample.inspection()
}

// Saves as another tab would. A tab that's frozen, or is in the back/forward cache, doesn't hear.
pub fn change_elsewhere(tab: BrowserTab, is_heard: Bool, make_change: fn(edit Inspection)) {
  var changed = stored(tab)
  make_change(edit changed)
  tab.store(:unsent, "inspection", json.encode(changed), is_heard: is_heard)
}

pub fn choose(tab: BrowserTab, command: Str) {
  tab.click("File")
  tab.click(command)
}

pub fn open_text(tab: BrowserTab, text: Str) {
  tab.add_file("levee.json", "application/json", text.bytes)
  tab.click("File")
  tab.type(css("input[type=file]"), "levee.json")
}

pub fn saved_text(tab: BrowserTab) -> Text {
  choose(tab, "Save to a file")
  downloads = tab.downloads()
  downloads[downloads.size - 1].text()
}

// Opens the page, and follows up the sample.
pub fn open_follow_up() -> BrowserTab {
  tab = open_tab("/")
  choose(tab, "Follow up this inspection")
  tab
}

// The table's statuses, in order of number.
pub fn statuses(tab: BrowserTab) -> List<Text> { tab.texts(css("tbody [data-status]")) }

// Opens a finding, and presses one of the form's buttons.
pub fn answer(tab: BrowserTab, id: Int, button: Str) {
  tab.click("Open #{id}")
  tab.click(button)
}

pub fn change_field(tab: BrowserTab, id: Int, field: Str, text: Str) {
  tab.click("Open #{id}")
  tab.type(field, text)
  tab.click("Save changes")
}

// A finding's status in the table, with what's said after it.
pub fn status_note(tab: BrowserTab, id: Int) -> Text {
  tab.texts(css("tr:has([aria-label='Open #{id}']) .status-note")).join("")
}

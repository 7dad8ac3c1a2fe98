import json
import test_tabs { BrowserTab, css, open_tab }
import ../helpers {
  add_finding, answer, cells, change_elsewhere, change_field, choose, open_follow_up, open_text,
  saved_text, status_note, statuses, stored, totals, type_place,
}
import ../rules/examples { finding_at }

with test_tabs

test "a new inspection keeps the levee, and each screen copes with no findings" {
  tab = open_tab("/")
  choose(tab, "New inspection of this levee")
  expect totals(tab).summary()
    == "stretches 0, pairs 0, 0 of 0 placed, 0 ft to repair, 0 ft to watch"
  expect tab.is_visible("No findings yet. Record the first one in the form.")
  tab.click("Report")
  expect tab.is_visible("No findings have been placed, so there are no stretches.")
  tab.click("Inspect")
  add_finding(tab, "60+00", "5")
  expect cells(tab, 1).along == "5,000 ft"
}

test "work isn't replaced without asking, and Undo brings it back" {
  tab = open_tab("/")
  add_finding(tab, "12+00", "5")
  choose(tab, "Set up another levee")
  tab.click("Cancel")
  expect totals(tab).placed == "11 of 12"
  choose(tab, "Set up another levee")
  tab.click("Replace")
  expect tab.value("Reach A ends at") == "50+00"
  tab.click("Inspect")
  expect tab.is_disabled("From a landmark")
  tab.click("Undo")
  expect totals(tab).placed == "11 of 12"
}

test "a saved file opens on another device, and a damaged one changes nothing" {
  set_time_limit(120s)
  tab = open_tab("/")
  add_finding(tab, "12+00", "5")
  choose(tab, "Save to a file")
  saved = tab.downloads()[0]
  expect saved.name == "Cypress Bend Levee 2026-05-19.json"
  text = saved.text()

  office = open_tab("/", browser: "office")
  open_text(office, text.replace(`"length":5`, `"length":-5`))
  expect office.has_text(css(".toast"), "Nothing was changed.")
    and totals(office).placed == "10 of 11"
  office.reload()
  open_text(office, text)
  expect totals(office).summary()
    == "stretches 7, pairs 2, 11 of 12 placed, 415 ft to repair, 170 ft to watch"
}

// Opens a file in a browser that has the untouched sample, where nothing is asked first.
fn expect_refused(tab: BrowserTab, text: Str) {
  open_text(tab, text)
  expect tab.stored(:unsent, "inspection") is none and totals(tab).placed == "10 of 11"
  expect tab.has_text(css(".toast"), "or it's damaged. Nothing was changed.")
  tab.reload()
}

test "a file whose findings or seepage path are misspelled is refused" {
  (name, slip) = each((`"findings"`, `"finding"`), (`"seepage_path"`, `"seepage_pth"`))
  tab = open_tab("/")
  expect_refused(tab, saved_text(tab).replace(name, slip))
}

test "no misspelled name makes a file open with less than was in it" {
  set_time_limit(180s)
  var source = sample.inspection()
  source.levee.landmarks.truncate(1)
  source.findings.retain(it => it.id == 4)
  text = json.encode(source)
  tab = open_tab("/")
  for end in 0..text.size {
    if text.bytes[end..].starts_with(`":`) { expect_refused(tab, "{text[..end]}x{text[end..]}") }
  }
}

// What a report depends on, and would otherwise be made up.
const essentials: List<Text> = [
  "findings", "distances", "distances.seepage_path", "distances.through_opening",
  "distances.thinned_section", "distances.both_faces", "distances.same_stretch",
]

test "an inspection that lacks its findings or a distance is damaged, in a file or in the browser" {
  set_time_limit(180s)
  (path, is_null) = (each(essentials).split('.').list(), each(false, true))
  var damaged = json.parse(json.encode(sample.inspection())).tree()
  expect damaged.remove_at(path) is not none
  if is_null { expect damaged.put_at(path, :null) }
  tab = open_tab("/")
  expect_refused(tab, damaged.json())
  for area in [test_tabs.TabStorageArea.local, :unsent] {
    office = open_tab("/", browser: area.name)
    office.store(area, "inspection", damaged.json())
    expect office.has_text(css(".alert"), "couldn't be read")
  }
}

test "a file that's saved straight after a new inspection opens, with no findings" {
  tab = open_tab("/")
  choose(tab, "New inspection of this levee")
  office = open_tab("/", browser: "office")
  open_text(office, saved_text(tab))
  expect totals(office).placed == "0 of 0" and stored(office) == stored(tab)
}

test "nothing that was being typed about the old levee is carried over to a new one" {
  tab = open_tab("/")
  type_place(tab, "12+00", "5")
  tab.click("Levee & rules")
  tab.type("Reach A ends at", "35+00")
  choose(tab, "Set up another levee")
  tab.click("Replace")
  expect tab.value("Reach A ends at") == "50+00"
  tab.click("Inspect")
  expect tab.value("Starts at station") == ""
}

test "what's being typed isn't thrown away without asking, even over the untouched sample" {
  tab = open_tab("/")
  (screen, field) = each(("Inspect", "Starts at station"), ("Levee & rules", "Reach A ends at"))
  tab.click(screen)
  tab.type(field, "35+00")
  choose(tab, "New inspection of this levee")
  expect tab.has_text(css("dialog"), "What you've typed and not saved will be lost.")
  tab.click("Cancel")
  expect tab.value(field) == "35+00"
}

test "a follow-up carries what another tab adds while it asks, and is one step of Undo" {
  set_time_limit(120s)
  tab = open_tab("/")
  change_elsewhere(tab, true, it => it.cover.date = none)
  choose(tab, "Follow up this inspection")
  tab.click("Cancel")
  expect not stored(tab).is_follow_up()
  choose(tab, "Follow up this inspection")
  added = finding_at(:small_holes, :riverside, 1720, 30)
  change_elsewhere(tab, each(true, false), it => _ = it.record(added))
  before = stored(tab)
  tab.click("Replace")
  expect status_note(tab, 12) == "Not revisited last seen in an undated inspection"
  tab.click("Undo")
  expect stored(tab) == before
}

test "a file whose held finding fits in none of its places still opens" {
  var source = sample.inspection()
  _ = source.record(finding_at(:small_holes, :landside, 3310, 3691))
  tab = open_tab("/")
  open_text(tab, json.encode(source))
  expect tab.texts(css(".held :is(b, .priority)"))
    == ["#5 Clear seepage", "Emergency", "#12 Small holes", "Emergency"]
}

test "a follow-up outlasts a reload and a file, and a new inspection or an older file has no trace of it" {
  set_time_limit(180s)
  tab = open_follow_up()
  answer(tab, 1, "Close as Repaired")
  change_field(tab, 6, "Condition", "Deep slide (Urgent)")
  tab.click("Report")
  report = tab.texts(css(".sheet"))
  tab.reload()
  tab.click("Report")
  expect tab.texts(css(".sheet")) == report
  file = saved_text(tab)
  choose(tab, "Load the sample")
  tab.click("Replace")
  open_text(tab, file)
  expect tab.texts(css(".sheet")) == report and tab.is_visible("Since the last inspection")

  choose(tab, "New inspection of this levee")
  tab.click("Replace")
  expect totals(tab).placed == "0 of 0" and not tab.is_visible("Since the last inspection")

  // reading.tests has it that an ordinary inspection is still written as it used to be.
  open_text(tab, json.encode(sample.inspection()))
  tab.click("Replace")
  tab.click("Inspect")
  expect totals(tab).placed == "10 of 11" and statuses(tab).is_empty()
  choose(tab, "Follow up this inspection")
  expect statuses(tab) == List.filled(11, "Not revisited")
}

// The ways in which an inspector's work could be lost.
import json
import random
import test_tabs { BrowserTab, css, open_blank_tab, open_tab }
import ../helpers { add_finding, cells, change_elsewhere, stored, totals, type_place }

with test_tabs

// A test can't kill its browser. `:unsent` is the one area whose texts outlast that.
test "a saved finding is kept where a crash can't take it" {
  tab = open_tab("/")
  add_finding(tab, "12+00", "5")
  expect stored(tab).findings.size == 12
  tab.reload()
  expect totals(tab).placed == "11 of 12"
}

test "an inspection that an earlier version of the page saved is carried on" {
  var earlier = sample.inspection()
  earlier.delete(1)
  tab = open_blank_tab()
  tab.store(:local, "inspection", json.encode(earlier))
  tab.visit("/")
  expect totals(tab).placed == "9 of 10"
  add_finding(tab, "12+00", "5")
  tab.reload()
  expect totals(tab).summary()
    == "stretches 7, pairs 1, 10 of 11 placed, 325 ft to repair, 230 ft to watch"
}

test "Undo in a tab that was asleep doesn't erase what another tab saved meanwhile" {
  tab = open_tab("/")
  change_elsewhere(tab, false, it => it.findings[10].condition = :boil)
  add_finding(tab, "12+00", "5")
  tab.click("Undo")
  expect stored(tab).findings.size == 11 and stored(tab).findings[10].condition == :boil
}

test "no run of changes, Undos and Redos takes back another tab's work" {
  set_time_limit(120s)
  var dice = random.new(u64(each(0..3)))
  var theirs = sample.inspection().levee.name
  tab = open_tab("/")
  tab.click("Report")
  for step in 0..30 {
    match dice.below(7) {
      0 | 1 => {
        tab.type("Inspector", "Inspector {step}")
        tab.press("enter")
        expect stored(tab).cover.inspector == "Inspector {step}"
      }
      2 | 3 => if tab.is_enabled("Undo") { tab.click("Undo") }
      4 => if tab.is_enabled("Redo") { tab.click("Redo") }
      else => {
        theirs = "Levee {step}"
        change_elsewhere(tab, dice.below(3) == 0, it => it.levee.name = copy theirs)
      }
    }

    expect stored(tab).levee.name == theirs
  }
}

test "adding a note in one tab doesn't turn another tab's boil back into damp ground" {
  set_time_limit(120s)
  (first, second) = (open_tab("/"), open_tab("/"))
  first.click("Open #11")
  first.type("Note", "Flagged")
  second.click("Open #11")
  second.type("Condition", "Boil carrying soil (Emergency)")
  second.click("Save changes")
  first.click("Save changes")
  expect cells(second, 11).priority == "Emergency"
}

// The forms that keep what's typed until a button saves it.
table Form | save_label: Str {
  finding  | "Save changes"
  survey   | "Save survey"
  landmark | "Save landmark"
}

fn Form.fill_in(self, tab: BrowserTab) {
  match self {
    :finding => {
      tab.click("Open #11")
      tab.type("Note", "Flagged")
    }
    :survey => {
      tab.click("Levee & rules")
      tab.type("Reach C ends at", "71+00")
    }
    :landmark => {
      tab.click("Levee & rules")
      tab.click("Edit Cattle gate")
      tab.type("Name", "Steel gate")
    }
  }
}

fn Form.is_saved_in(self, source: Inspection) -> Bool {
  match self {
    :finding => source.findings[10].note == "Flagged"
    :survey => source.levee.survey.reaches[2].last == 7100
    :landmark => source.levee.landmarks[2].name == "Steel gate"
  }
}

// Changes another part of what the form saves.
fn Form.change_record(self, edit source: Inspection) {
  match self {
    :finding => source.findings[10].condition = :boil
    :survey => source.levee.survey.reaches[1].last = 5700
    :landmark => source.levee.landmarks[2].mark.station = 4400
  }
}

test "a form asks before it replaces a change that was made after it was opened" {
  set_time_limit(120s)
  (form, is_heard) = (each(Form.all), each(true, false))
  tab = open_tab("/")
  form.fill_in(tab)
  change_elsewhere(tab, is_heard, it => form.change_record(edit it))
  theirs = stored(tab)
  tab.click(form.save_label)
  expect stored(tab) == theirs
  tab.click("Don't save")
  expect stored(tab) == theirs

  // What was typed is still there, and their change can still be had back.
  tab.click(form.save_label)
  tab.click("Save mine")
  expect form.is_saved_in(stored(tab))
  tab.click("Undo")
  expect stored(tab) == theirs
}

test "a form saves without a question if only something else has changed, and keeps that" {
  set_time_limit(120s)
  form = each(Form.all)
  tab = open_tab("/")
  form.fill_in(tab)
  change_elsewhere(tab, false, it => it.findings[0].length = 31)
  tab.click(form.save_label)
  expect form.is_saved_in(stored(tab)) and stored(tab).findings[0].length == 31
}

test "the browser asks before a reload throws away a half-typed finding" {
  tab = open_tab("/")
  type_place(tab, "12+00", "5")
  tab.reload()
  expect tab.browser_messages() == ["Leave site?"]
}

data Place { buttons: List<Text>, fields: List<Text> }

// Everywhere that text is typed, with the buttons that lead there. The test counts the fields that
// it finds, so that a new one has to be listed.
const places = [
  Place { buttons: [], fields: ["Starts at station", "Length in feet", "Note"] },
  Place { buttons: ["From a landmark"], fields: ["Distance in feet", "Length in feet", "Note"] },
  Place { buttons: ["Report"], fields: ["Inspector", "High water"] },
  Place {
    buttons: ["Levee & rules"],
    fields: [
      "Name of the levee", "Reach A starts at", "Reach A ends at", "Reach B starts at",
      "Reach B ends at", "Reach C starts at", "Reach C ends at",
    ],
  },
  Place { buttons: ["Levee & rules", "Add a landmark"], fields: ["Name", "Station"] },
  Place { buttons: ["Levee & rules", "Edit Cattle gate"], fields: ["Name", "Station"] },
]

test "the browser asks before leaving if anything has been typed, and only then" {
  set_time_limit(180s)
  place = each(places)
  tab = open_tab("/")
  for button in place.buttons { tab.click(button) }
  within = if tab.count(css("dialog[open]")) > 0 { "dialog" } else { "main" }
  expect tab.count(css("{within} :is(input:not([type]), textarea)")) == place.fields.size
  tab.reload()
  for asked, field in place.fields {
    expect tab.browser_messages().size == asked
    for button in place.buttons { tab.click(button) }
    tab.type(field, "12")
    tab.reload()
  }

  expect tab.browser_messages() == List.filled(place.fields.size, "Leave site?")
}

test "the browser doesn't ask once what was typed is saved" {
  set_time_limit(120s)
  form = each(Form.all)
  tab = open_tab("/")
  form.fill_in(tab)
  tab.click(form.save_label)
  tab.click("Report")
  tab.type("Inspector", "A. Boudreaux")
  tab.press("enter")
  tab.reload()
  expect tab.browser_messages().is_empty()
}

test "a finding that the browser has no room for isn't called saved, and can still be rescued" {
  tab = open_tab("/")
  tab.set_storage_full(true)
  for station in ["12+00", "13+00"] { add_finding(tab, station, "5") }

  expect not tab.is_visible("Saved #13 Small holes.")
  tab.click("File")
  tab.click("Save to a file")
  expect json.decode<Inspection>(tab.downloads()[0].text()).findings.size == 13
  tab.reload()
  expect tab.browser_messages() == ["Leave site?"]
}

test "whichever form's save fails, the page warns until a later one has stored it all" {
  set_time_limit(120s)
  form = each(Form.all)
  tab = open_tab("/")
  tab.set_storage_full(true)
  form.fill_in(tab)
  tab.click(form.save_label)
  expect tab.count(css(".toast")) == 0 and not form.is_saved_in(stored(tab))
  tab.click("Report")
  expect tab.has_text(css(".alert"), "aren't saved")

  tab.set_storage_full(false)
  tab.type("Inspector", "A. Boudreaux")
  tab.press("enter")
  expect form.is_saved_in(stored(tab)) and tab.count(css(".alert")) == 0
  tab.reload()
  expect tab.browser_messages().is_empty()
}

test "a tab that was asleep can't remove a landmark that another tab has since measured from" {
  tab = open_tab("/")
  change_elsewhere(tab, true, it => it.delete(2))
  tab.click("Levee & rules")
  change_elsewhere(tab, false, it => it.findings[0].position = :landmark(1, 320, :downstream))
  tab.click("Remove Ferry Road ramp")
  expect stored(tab).levee.landmarks.size == 4 and tab.is_disabled("Remove Ferry Road ramp")
}

test "two tabs share the inspection, and neither undoes or overwrites the other's work" {
  set_time_limit(120s)
  (first, second) = (open_tab("/"), open_tab("/"))
  type_place(first, "12+00", "5")
  type_place(second, "13+00", "7")
  first.click("Add finding")
  second.click("Add finding")
  expect totals(first).summary()
      == "stretches 8, pairs 2, 12 of 13 placed, 415 ft to repair, 177 ft to watch"
    and first.is_disabled("Undo")

  // The first tab is in the middle of changing #12 when the second deletes it.
  first.click("Open #12")
  first.type("Length in feet", "9")
  second.click("Open #12")
  second.click("Delete")
  first.click("Add finding")
  expect cells(second, 14).length == "9 ft"
}

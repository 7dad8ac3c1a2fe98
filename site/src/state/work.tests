// The ways in which an inspector's work could be lost.
import json
import random
import test_tabs { open_blank_tab, open_tab }
import ../helpers { cells, change_elsewhere, stored, totals, type_place }

with test_tabs

// A test can't kill its browser. `:unsent` is the one area whose texts outlast that.
test "a saved finding is kept where a crash can't take it" {
  tab = open_tab("/")
  type_place(tab, "12+00", "5")
  tab.click("Add finding")
  expect stored(tab).findings.size == 12
  tab.reload()
  expect totals(tab)[3] == "11 of 12"
}

test "an inspection that an earlier version of the page saved is carried on" {
  var earlier = sample.inspection()
  earlier.delete(1)
  tab = open_blank_tab()
  tab.store(:local, "inspection", json.encode(earlier))
  tab.visit("/")
  expect totals(tab)[3] == "9 of 10"
  type_place(tab, "12+00", "5")
  tab.click("Add finding")
  tab.reload()
  expect totals(tab) == ["7", "555 ft", "1", "10 of 11"]
}

test "Undo in a tab that was asleep doesn't erase what another tab saved meanwhile" {
  tab = open_tab("/")
  change_elsewhere(tab, false, it => it.findings[10].condition = :boil)
  type_place(tab, "12+00", "5")
  tab.click("Add finding")
  tab.click("Undo")
  expect stored(tab).findings.size == 11 and stored(tab).findings[10].condition == :boil
}

test "no run of changes, Undos and Redos takes back another tab's work" {
  set_time_limit(120s)
  var dice = random.new(u64(each(0..3)))
  var theirs = sample.inspection().levee.name
  tab = open_tab("/")
  tab.click("Report")
  for step in 0..30 {
    match dice.below(7) {
      0 | 1 => {
        tab.type("Inspector", "Inspector {step}")
        tab.press("enter")
        expect stored(tab).cover.inspector == "Inspector {step}"
      }
      2 | 3 => if tab.is_enabled("Undo") { tab.click("Undo") }
      4 => if tab.is_enabled("Redo") { tab.click("Redo") }
      else => {
        theirs = "Levee {step}"
        change_elsewhere(tab, dice.below(3) == 0, it => it.levee.name = copy theirs)
      }
    }

    expect stored(tab).levee.name == theirs
  }
}

test "adding a note in one tab doesn't turn another tab's boil back into damp ground" {
  set_time_limit(120s)
  (first, second) = (open_tab("/"), open_tab("/"))
  first.click("Open #11")
  first.type("Note", "Flagged")
  second.click("Open #11")
  second.type("Condition", "Boil carrying soil (Emergency)")
  second.click("Save changes")
  first.click("Save changes")
  expect cells(second, 11)[6] == "Emergency"
}

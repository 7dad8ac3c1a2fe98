// The ways in which an inspector's work could be lost.
import json
import test_tabs { open_blank_tab, open_tab }
import ../helpers { change_elsewhere, stored, totals, type_place }

with test_tabs

// A test can't kill its browser. `:unsent` is the one area whose texts outlast that.
test "a saved finding is kept where a crash can't take it" {
  tab = open_tab("/")
  type_place(tab, "12+00", "5")
  tab.click("Add finding")
  expect stored(tab).findings.size == 12
  tab.reload()
  expect totals(tab)[3] == "11 of 12"
}

test "an inspection that an earlier version of the page saved is carried on" {
  var earlier = sample.inspection()
  earlier.delete(1)
  tab = open_blank_tab()
  tab.store(:local, "inspection", json.encode(earlier))
  tab.visit("/")
  expect totals(tab)[3] == "9 of 10"
  type_place(tab, "12+00", "5")
  tab.click("Add finding")
  tab.reload()
  expect totals(tab) == ["7", "555 ft", "1", "10 of 11"]
}

test "Undo in a tab that was asleep doesn't erase what another tab saved meanwhile" {
  tab = open_tab("/")
  change_elsewhere(tab, false, it => it.findings[10].condition = :boil)
  type_place(tab, "12+00", "5")
  tab.click("Add finding")
  tab.click("Undo")
  expect stored(tab).findings.size == 11 and stored(tab).findings[10].condition == :boil
}

import test_tabs { css, open_tab }
import ../helpers {
  add_finding, answer, cells, change_elsewhere, change_field, open_follow_up, preview, status,
  statuses, stored, totals, type_place,
}
import ../rules/examples { press_on }

with test_tabs

test "a small burrow is raised by wet ground across from it, and is still there after a reload" {
  tab = open_tab("/")
  type_place(tab, "66+00", "10")
  expect preview(tab) == [
    "Urgent raised from Watch",
    "66+00 to 66+10, 5,600 ft along the levee",
    "Seepage path with #11 Soft, damp ground, 70 ft apart",
  ]
  tab.click("Add finding")
  expect tab.is_visible("Saved #12 Small holes.")
  tab.reload()
  expect totals(tab).summary()
    == "stretches 6, pairs 3, 11 of 12 placed, 495 ft to repair, 95 ft to watch"
}

test "a distance from a landmark is converted across a jump" {
  tab = open_tab("/")
  tab.click("Landside")
  tab.click("From a landmark")
  tab.type("Distance in feet", "1,200")
  tab.type("Landmark", "Pump station")
  tab.type("Length in feet", "25")
  expect preview(tab)[1..]
    == ["35+00 to 35+25, 2,900 ft along the levee", "Nothing lines up with it across the levee."]
  tab.type("Direction", "upstream of")
  expect preview(tab)[1] == "15+00 to 15+25, 500 ft along the levee"
}

test "a finding that overlaps others adds only its new feet" {
  tab = open_tab("/")
  add_finding(tab, "45+50", "70", buttons: ["Landside"])
  expect totals(tab).repair == "415 ft" and totals(tab).watch == "185 ft to watch"
  expect tab.is_visible("110 ft of overlap taken out")
}

test "a station that occurs twice isn't saved until it's clarified" {
  tab = open_tab("/")
  type_place(tab, "31+00", "10")
  expect tab.texts(css(".which-place small"))[..2]
    == ["400 ft downstream of Pump station", "800 ft downstream of Pump station"]
  tab.click("Add finding")
  expect tab.is_visible("Choose which place you mean.") and totals(tab).placed == "10 of 11"
  tab.click("Reach B")
  expect preview(tab)[1] == "31+00 (B) to 31+10 (B), 2,500 ft along the levee"

  // The answer was about the old number.
  tab.type("Starts at station", "31+50")
  expect preview(tab).is_empty() and not tab.is_checked("Reach B")
  tab.click("Not sure yet")
  tab.click("Add finding")
  expect totals(tab).summary()
    == "stretches 6, pairs 2, 10 of 12 placed, 415 ft to repair, 165 ft to watch"
}

test "Not sure yet refuses a length that fits in none of the station's places" {
  tab = open_tab("/")
  tab.click("Landside")
  type_place(tab, "33+10", "3,691")
  tab.click("Not sure yet")
  tab.click("Add finding")
  expect tab.texts(css(".mistake")) == ["That runs past the end of the levee."]
  expect tab.is_focused("Length in feet") and totals(tab).placed == "10 of 11"
  tab.type("Length in feet", "3,690")
  tab.click("Add finding")
  expect totals(tab).placed == "10 of 12" and tab.is_visible("Clarify #12")
}

test "a number at the very jump is offered in both of its reaches" {
  tab = open_tab("/")
  (number, feet) = each(("30+00", ["2,000", "2,400"]), ("34+00", ["2,400", "2,800"]))
  type_place(tab, number, "10")
  expect tab.texts(css(".which-place b")) == ["Reach A", "Reach B", "Not sure yet"]
  for index, reach in ["Reach A", "Reach B"] {
    tab.click(reach)
    expect preview(tab)[1].ends_with(", {feet[index]} ft along the levee")
  }
}

test "the gravest conditions are saved as they were chosen, with their own priorities" {
  set_time_limit(120s)
  tab = open_tab("/")
  for index, (kind, condition, priority) in [
    ("Wet ground", "Boil carrying soil", "Emergency"),
    ("Slide", "Slide into the crown", "Emergency"),
    ("Crack", "Crack toward the crown", "Urgent"),
  ] {
    add_finding(tab, "12+00", "5", buttons: [kind], condition: "{condition} ({priority})")
    row = cells(tab, 12 + index)
    expect row.finding == condition and row.priority == priority
  }
}

test "a half-filled form says what's missing, and a second press doesn't add a finding twice" {
  tab = open_tab("/")
  tab.type("Starts at station", "20+0")
  expect tab.count(css(".mistake")) == 0
  tab.click("Add finding")
  expect tab.is_visible("Write a station like 58+40, with two digits after the plus.")
  tab.type("Starts at station", "20+00")
  tab.click("Add finding")
  expect tab.is_visible("Give the length in whole feet, 1 or more.")
    and tab.is_focused("Length in feet")
  tab.type("Length in feet", "5")
  tab.double_click("Add finding")
  expect totals(tab).placed == "11 of 12"
}

test "clarifying the held seepage one way is routine, and the other way is an emergency" {
  tab = open_tab("/")
  expect tab.texts(css(".held p")) == [
    "#5 Clear seepage is held out of the repair lengths. Station 33+10 occurs in 2 places. It could be Emergency Landside, Station 33+10, 40 ft long. Radioed in by the night patrol.",
  ]
  tab.click("Clarify #5")
  tab.click("Reach A")
  tab.click("Save changes")
  expect totals(tab).summary()
      == "stretches 7, pairs 2, 11 of 11 placed, 455 ft to repair, 165 ft to watch"
    and cells(tab, 5).priority == "Routine"
  expect not tab.is_visible("Clarify #5")
  tab.click("Open #5")
  expect tab.is_checked("Reach A")
  tab.click("Reach B")
  tab.click("Save changes")
  expect totals(tab).summary()
    == "stretches 6, pairs 3, 11 of 11 placed, 455 ft to repair, 165 ft to watch"
  expect (cells(tab, 4).priority, cells(tab, 5).priority)
    == ("Emergency ↑ from Urgent", "Emergency ↑ from Routine")
}

test "a finding that's moved to the other side doesn't line up with its old self" {
  tab = open_tab("/")
  tab.click("Open #3")
  tab.click("Riverside")
  expect preview(tab)[2] == "Nothing lines up with it across the levee."
  tab.click("Cancel")
  expect cells(tab, 3).side == "Landside"
}

test "deleting one of a pair lowers the other, and Undo and Redo go back and forth" {
  tab = open_tab("/")
  tab.click("Open #1")
  tab.click("Delete")
  expect cells(tab, 2).priority == "Watch"
    and totals(tab).summary()
      == "stretches 6, pairs 1, 9 of 10 placed, 325 ft to repair, 225 ft to watch"
  tab.click("Undo")
  expect totals(tab).summary()
      == "stretches 6, pairs 2, 10 of 11 placed, 415 ft to repair, 165 ft to watch"
    and tab.is_disabled("Undo")
  tab.press("ctrl+shift+z")
  expect totals(tab).placed == "9 of 10"
}

test "opening a finding asks before it throws away a half-filled form" {
  tab = open_tab("/")
  tab.type("Starts at station", "20+00")
  tab.click("Open #4")
  tab.click("Keep it")
  expect tab.value("Starts at station") == "20+00"
  tab.click("Open #4")
  tab.click("Discard")
  expect tab.value("Starts at station") == "32+60" and tab.is_checked("Reach B")
}

test "the form follows an Undo of the finding that's open in it" {
  tab = open_tab("/")
  change_field(tab, 3, "Length in feet", "85")
  tab.click("Open #3")
  tab.click("Undo")
  expect tab.value("Length in feet") == "80"
}

test "the form doesn't say that nothing lines up, when a held finding may" {
  tab = open_tab("/")
  type_place(tab, "33+10", "10")
  tab.click("Reach A")
  expect preview(tab)[2..] == ["It may line up with #5 Clear seepage, which is held."]

  // A held finding that's moved to the other side doesn't line up with its old self.
  tab.click("Clear")
  tab.click("Clarify #5")
  tab.click("Riverside")
  tab.click("Reach A")
  expect preview(tab)[2..] == ["Nothing lines up with it across the levee."]
}

test "a tab that was asleep can't delete what another tab has since carried" {
  tab = open_tab("/")
  tab.click("Open #11")
  change_elsewhere(tab, false, it => { it = follow_up.begin(it, none) })
  tab.click("Delete")
  expect stored(tab).findings.size == 11
  expect tab.is_visible("#11 has changed in another tab. Look at it again.")
}

test "the form asks before it reopens a finding that another tab has closed" {
  set_time_limit(120s)
  tab = open_follow_up()
  tab.click("Open #11")
  tab.type("Length in feet", "90")
  change_elsewhere(tab, each(true, false), it => _ = press_on(edit it, 11, :close(:repaired)))
  tab.click("Save changes")
  tab.click("Don't save")
  expect status(tab, 11) == "Closed"
  tab.click("Save changes")
  tab.click("Save mine")
  expect status(tab, 11) == "Worse"
}

test "on a phone, the findings are answered in turn without scrolling, and one can be passed over" {
  set_time_limit(180s)
  tab = open_follow_up()
  tab.resize(360, 640)

  // #5 could be in Reach A, which is upstream of #4.
  for id in [1, 2, 3, 5, 4, 6, 7, 8, 9, 10, 11] {
    tab.click("Next downstream: #{id}")
    expect tab.is_visible("Finding #{id}")
    if id != 3 { tab.click("Confirm, no change") }
    button = tab.bounding_box(css("#in-turn button"))
    expect 0.0 <= button.y <= 640.0 - button.height
  }

  expect tab.is_visible("1 to revisit")
  tab.click("Next downstream: #3")
  expect not tab.overflows_horizontally(css("html"))
  tab.click("Close as No longer found")
  expect tab.texts(css("#in-turn")) == ["Nothing is left to revisit."]
}

test "the turn isn't lost by recording a finding on the way, or by moving one" {
  set_time_limit(120s)
  tab = open_follow_up()
  tab.click("Open #5")
  tab.click("Cancel")
  add_finding(tab, "12+00", "5")
  tab.click("Next downstream: #5")
  tab.click("Reach B")
  tab.click("Confirm, no change")
  expect tab.texts(css("#in-turn > *")) == ["10 to revisit", "Next downstream: #4"]
}

test "the form names a finding that mine may repeat, and only mine can be deleted" {
  set_time_limit(120s)
  tab = open_follow_up()
  expect totals(tab).summary()
    == "stretches 6, pairs 2, 10 of 11 placed, 415 ft to repair, 165 ft to watch"
  expect tab.texts(css(".held :is(b, .priority)")) == ["#5 Clear seepage", "Emergency"]
  type_place(tab, "17+30", "5")
  expect tab.texts(css(".lookalike"))
    == ["This may be #1 Small holes, which is Not revisited. If it isn't, add yours."]
  tab.click("Add finding")
  expect status(tab, 12) == "New"
  tab.click("Open #1")
  expect not tab.is_visible("Delete") and tab.count(css(".lookalike")) == 0
  answer(tab, 12, "Delete")
  expect statuses(tab) == List.filled(11, "Not revisited")
}

import test_tabs { css, open_tab }
import ./helpers { cells, open_follow_up, totals, type_place }

with test_tabs

test "the first screen sums up the sample" {
  tab = open_tab("/")
  expect tab.texts(css(".totals dd")) == [
    "6",
    "3 urgent or worse",
    "415 ft",
    "165 ft to watch",
    "60 ft of overlap taken out",
    "2",
    "4 findings raised",
    "10 of 11",
    "1 to clarify",
    "0 ft Emergency",
    "215 ft Urgent",
    "200 ft Routine",
  ]
}

test "two tabs share the inspection, and neither undoes or overwrites the other's work" {
  set_time_limit(120s)
  (first, second) = (open_tab("/"), open_tab("/"))
  type_place(first, "12+00", "5")
  type_place(second, "13+00", "7")
  first.click("Add finding")
  second.click("Add finding")
  expect totals(first).summary()
      == "stretches 8, pairs 2, 12 of 13 placed, 415 ft to repair, 177 ft to watch"
    and first.is_disabled("Undo")

  // The first tab is in the middle of changing #12 when the second deletes it.
  first.click("Open #12")
  first.type("Length in feet", "9")
  second.click("Open #12")
  second.click("Delete")
  first.click("Add finding")
  expect cells(second, 14).length == "9 ft"
}

test "every screen fits a phone" {
  tab = open_tab("/")
  tab.resize(360, 740)
  for screen in ["Report", "Levee & rules", "Inspect"] {
    tab.click(screen)
    expect not tab.overflows_horizontally(css("html"))
  }
}

test "clicking and typing at random breaks nothing" {
  set_time_limit(180s)
  tab = open_tab("/")
  tab.click(each("Inspect", "Levee & rules"))
  tab.run_random_steps(40)
}

test "clicking and typing at random in a follow-up breaks nothing" {
  set_time_limit(180s)
  tab = open_follow_up()
  tab.click("Next downstream: #1")
  tab.run_random_steps(40)
}

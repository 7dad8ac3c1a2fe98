import test_tabs { css, open_tab }
import ./helpers { open_follow_up }

with test_tabs

test "the first screen sums up the sample" {
  tab = open_tab("/")
  expect tab.texts(css(".totals dd")) == [
    "6",
    "3 urgent or worse",
    "415 ft",
    "165 ft to watch",
    "60 ft of overlap taken out",
    "2",
    "4 findings raised",
    "10 of 11",
    "1 to clarify",
    "0 ft Emergency",
    "215 ft Urgent",
    "200 ft Routine",
  ]
}

test "every screen fits a phone" {
  tab = open_tab("/")
  tab.resize(360, 740)
  for screen in ["Report", "Levee & rules", "Inspect"] {
    tab.click(screen)
    expect not tab.overflows_horizontally(css("html"))
  }
}

test "clicking and typing at random breaks nothing" {
  set_time_limit(180s)
  tab = open_tab("/")
  tab.click(each("Inspect", "Levee & rules"))
  tab.run_random_steps(40)
}

test "clicking and typing at random in a follow-up breaks nothing" {
  set_time_limit(180s)
  tab = open_follow_up()
  tab.click("Next downstream: #1")
  tab.run_random_steps(40)
}

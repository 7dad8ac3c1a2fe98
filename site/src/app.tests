import test_tabs { css, open_tab }
import ./helpers { answer, by_priority, cells, choose, open_follow_up, preview, totals, type_place }

with test_tabs

test "the first screen sums up the sample" {
  tab = open_tab("/")
  expect tab.texts(css(".totals dd")) == [
    "6",
    "3 urgent or worse",
    "415 ft",
    "165 ft to watch",
    "60 ft of overlap taken out",
    "2",
    "4 findings raised",
    "10 of 11",
    "1 to clarify",
    "0 ft Emergency",
    "215 ft Urgent",
    "200 ft Routine",
  ]
}

test "README.md's example runs as it's shown" {
  set_time_limit(180s)
  tab = open_tab("/")
  type_place(tab, "66+00", "10")
  expect preview(tab).has("Urgent raised from Watch")
  expect preview(tab).has("Seepage path with #11 Soft, damp ground, 70 ft apart")
  tab.click("Add finding")
  expect cells(tab, 12).finding == "Small holes" and cells(tab, 12).side == "Riverside"
  expect totals(tab).repair == "495 ft" and totals(tab).watch == "95 ft to watch"

  expect tab.has_text(css(".held"), "It could be Emergency")
  tab.click("Clarify #5")
  tab.click("Reach B")
  tab.click("Save changes")
  for id in [4, 5] { expect cells(tab, id).priority.starts_with("Emergency") }

  tab.click("Report")
  expect totals(tab).stretches == "6" and totals(tab).repair == "535 ft"
  expect tab.texts(css("article h3"))[0] == "Stretch 3: 32+60 (B) to 33+50 (B)"
  expect tab.texts(css("article .length"))[0].starts_with("60 ft to repair")
  expect by_priority(tab) == "60 ft Emergency, 275 ft Urgent, 200 ft Routine"

  choose(tab, "Follow up this inspection")
  tab.click("Replace")
  tab.click("Inspect")
  answer(tab, 1, "Close as Repaired")
  expect cells(tab, 2).priority == "Watch"
  tab.click("Report")
  expect tab.has_text(css(".compared"), "The repair length was 535 ft then, and is 445 ft now.")
}

test "every screen fits a phone" {
  tab = open_tab("/")
  tab.resize(360, 740)
  for screen in ["Report", "Levee & rules", "Inspect"] {
    tab.click(screen)
    expect not tab.overflows_horizontally(css("html"))
  }
}

test "clicking and typing at random breaks nothing" {
  set_time_limit(180s)
  tab = open_tab("/")
  tab.click(each("Inspect", "Levee & rules"))
  tab.run_random_steps(40)
}

test "clicking and typing at random in a follow-up breaks nothing" {
  set_time_limit(180s)
  tab = open_follow_up()
  tab.click("Next downstream: #1")
  tab.run_random_steps(40)
}

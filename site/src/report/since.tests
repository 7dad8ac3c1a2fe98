import csv
import test_tabs { BrowserTab, css }
import ../helpers {
  add_finding, answer, by_priority, cells, change_elsewhere, change_field, choose, open_follow_up,
  status_note, totals,
}

with test_tabs

// New, Not revisited, Same, Better, Worse and Closed.
fn counts(tab: BrowserTab) -> Text { tab.texts(css(".since dd")).join(" ") }

test "closing one of a pair lowers the repair length against last time, until it's taken back" {
  set_time_limit(120s)
  tab = open_follow_up()
  answer(tab, 1, "Close as Repaired")
  tab.click("Report")
  expect tab.texts(css("[data-stretch='1'] :is(h3, .priority)"))
    == ["Stretch 1: 17+90 to 18+50", "Watch"]
  expect totals(tab).summary()
    == "stretches 6, pairs 1, 9 of 10 placed, 325 ft to repair, 225 ft to watch"
  expect tab.texts(css(".compared")) == [
    "The last inspection was on May 19, 2026. The repair length was 415 ft then, and is 325 ft now.",
  ]
  expect counts(tab) == "0 10 0 0 0 1"
  expect tab.texts(css(".since li"))[10]
    == "#1 Small holes, riverside, Station 17+20, 30 ft. Closed as Repaired"
  tab.click("Inspect")
  answer(tab, 1, "Take the answer back")
  expect totals(tab).summary()
    == "stretches 6, pairs 2, 10 of 11 placed, 415 ft to repair, 165 ft to watch"
}

test "what has changed is Worse or Better, and shows what it was" {
  set_time_limit(180s)
  tab = open_follow_up()
  change_field(tab, 6, "Condition", "Deep slide (Urgent)")
  change_field(tab, 7, "Length in feet", "60")
  tab.click("Open #8")
  tab.click("Crack")
  tab.click("Save changes")
  tab.click("Open #4")
  tab.type("Condition", "Large or active den (Routine)")
  tab.type("Length in feet", "30")
  tab.click("Save changes")
  answer(tab, 11, "Confirm, no change")
  change_field(tab, 3, "Note", "Under water")
  expect status_note(tab, 7) == "Better was Open crack, 120 ft" and status_note(tab, 11) == "Same"
  expect totals(tab).summary()
    == "stretches 7, pairs 2, 10 of 11 placed, 365 ft to repair, 165 ft to watch"
  tab.click("Report")
  expect counts(tab) == "0 6 1 1 3 0"
  expect tab.texts(css(".since li"))[..4] == [
    "#4 Large or active den, riverside, Station 32+60 (B), 30 ft. Routine Worse was Collapsed den, 20 ft",
    "#6 Deep slide, landside, 100 ft downstream of Cattle gate, 140 ft. Urgent Worse was Shallow slough, 140 ft",
    "#8 Hairline crack, landside, Station 46+30, 15 ft. Watch Worse was Small holes, 15 ft",
    "#1 Small holes, riverside, Station 17+20, 30 ft. Urgent Not revisited last seen May 19, 2026",
  ]
  tab.click("Inspect")
  answer(tab, 7, "Take the answer back")
  expect cells(tab, 7).length == "120 ft"
    and totals(tab).stretches == "6"
    and totals(tab).repair == "425 ft"
}

// Each listed finding that has a priority, and then that priority.
fn standings(tab: BrowserTab) -> List<Text> {
  names = tab.texts(css(".since li:has(.standing) b"))
  priorities = tab.texts(css(".since .standing"))
  List.filled_by(names.size, index => "{names[index]}: {priorities[index]}")
}

test "a Worse or Not revisited finding is listed with its priority, and a closed one has no feet" {
  set_time_limit(120s)
  tab = open_follow_up()
  answer(tab, 1, "Close as Repaired")
  change_field(tab, 11, "Condition", "Clear seepage (Routine)")
  tab.click("Report")
  expect by_priority(tab) == "0 ft Emergency, 125 ft Urgent, 270 ft Routine"
  expect tab.texts(css(".compared b")) == ["415 ft", "395 ft"]
  expect standings(tab) == [
    "#11 Clear seepage: Routine",
    "#2 Soft, damp ground: Watch",
    "#3 Hairline crack: Watch",
    "#4 Collapsed den: Urgent",
    "#5 Clear seepage: Held, could be Emergency",
    "#6 Shallow slough: Routine",
    "#7 Open crack: Routine",
    "#8 Small holes: Watch",
    "#9 Open crack: Urgent",
    "#10 Large or active den: Urgent",
  ]
  tab.click("Download for a spreadsheet")
  expect csv.rows(tab.downloads()[0].text(), ',').last()?.join("|")
    == "Closed||||||||#1 Small holes (Closed)|Repaired, Station 17+20.|||"
}

test "a held finding's worst case is marked as that, even if nothing would raise it" {
  tab = open_follow_up()
  answer(tab, 4, "Close as Repaired")
  tab.click("Report")
  expect standings(tab)[3] == "#5 Clear seepage: Held, at worst Routine"
}

test "a held finding that has no possible place is promised no ceiling" {
  set_time_limit(120s)
  tab = open_follow_up()
  tab.click("Levee & rules")
  tab.type("Reach A starts at", "15+00")
  tab.click("Save survey")
  tab.click("Report")
  expect standings(tab).filter(it => it.contains("Held")) == [
    "#2 Soft, damp ground: Held, by itself Watch",
    "#4 Collapsed den: Held, could be Emergency",
    "#5 Clear seepage: Held, could be Emergency",
  ]
  tab.click("Undo")
  tab.click("Inspect")
  answer(tab, 4, "Close as Repaired")
  tab.click("Report")
  expect standings(tab)[3] == "#5 Clear seepage: Held, at worst Routine"
}

test "a second follow-up drops what was closed, and knows when each finding was last seen" {
  set_time_limit(180s)
  tab = open_follow_up()
  tab.click("Report")
  tab.type("Date", "2026-06-02")
  tab.click("Inspect")
  answer(tab, 1, "Close as Repaired")
  answer(tab, 2, "Confirm, no change")
  change_field(tab, 6, "Length in feet", "260")
  add_finding(tab, "12+00", "5", buttons: ["By station", "Riverside"])
  choose(tab, "Follow up this inspection")
  tab.click("Replace")
  expect tab.count(css(".row-link")) == 11
  for id in 2..=12 {
    date = if id is 2 | 6 | 12 { "Jun 2, 2026" } else { "May 19, 2026" }
    expect status_note(tab, id) == "Not revisited last seen {date}"
  }

  answer(tab, 6, "Confirm, no change")
  add_finding(tab, "25+00", "5", buttons: ["By station"])
  expect (status_note(tab, 6), status_note(tab, 13)) == ("Same", "New")
  tab.click("Report")
  expect tab.texts(css(".compared")) == [
    "The last inspection was on Jun 2, 2026. The repair length was 385 ft then, and is 385 ft now.",
  ]
}

test "last time's repair length stays as it stood when the survey changes" {
  tab = open_follow_up()
  change_elsewhere(tab, true, it => it.levee.survey.reaches.truncate(2))
  tab.click("Report")
  expect tab.texts(css(".compared b")) == ["415 ft", "310 ft"]
}

test "the section comes before the stretches, fits a phone, and is printed whole" {
  set_time_limit(120s)
  tab = open_follow_up()
  tab.click("Report")
  expect tab.texts(css(".sheet h2"))[1..]
    == ["Since the last inspection", "Repair stretches, worst first"]
  on_screen = tab.texts(css(".since"))
  tab.resize(360, 740)
  expect not tab.overflows_horizontally(css("html"))
  tab.resize(720, 1000)
  tab.set_printing(true)
  expect tab.texts(css(".since")) == on_screen and not tab.overflows_horizontally(css("html"))
}

test "the status marks line up down all three lists, on a laptop, on a phone and in print" {
  set_time_limit(120s)
  tab = open_follow_up()
  answer(tab, 1, "Close as Repaired")
  answer(tab, 3, "Close as No longer found")
  change_field(tab, 11, "Condition", "Clear seepage (Routine)")
  change_field(tab, 7, "Length in feet", "130")
  tab.click("Report")
  for (width, is_printing) in [(1280, false), (720, false), (360, false), (720, true)] {
    tab.resize(width, 900)
    tab.set_printing(is_printing)
    var edges = List<F64>()
    for list, size in [2, 7, 2] {
      for row in 1..=size {
        mark = css(".since ul:nth-of-type({list + 1}) li:nth-child({row}) .mark")
        edges.push(tab.bounding_box(mark).x)
      }
    }

    expect edges.all(it => it == edges[0]) and not tab.overflows_horizontally(css(".since"))
  }
}

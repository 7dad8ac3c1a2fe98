import test_tabs { BrowserTab, css, open_tab }
import ../helpers { add_finding, by_priority, choose, open_follow_up, open_with, totals }
import ../rules/examples { finding_at }
import ../rules/finding { Condition }
import ../rules/sample
import ../rules/survey { Reach }

with test_tabs

test "the report lists the stretches worst first, with their lengths and reasons" {
  tab = open_tab("/")
  tab.click("Report")
  expect tab.texts(css("article h3")) == [
    "Stretch 1: 17+20 to 18+50",
    "Stretch 3: 32+60 (B) to 32+80 (B)",
    "Stretch 5: 55+40 to 60+65",
    "Stretch 4: 44+00 to 46+45",
    "Stretch 2: 23+50 to 24+30",
    "Stretch 6: 66+80 to 67+50",
  ]
  expect tab.texts(css("article .priority"))
    == ["Urgent", "Urgent", "Urgent", "Routine", "Watch", "Watch"]
  expect tab.texts(css("[data-stretch='4'] .facts p")) == [
    "200 ft to repair and 15 ft to watch, spread over 245 ft (275 ft recorded, less 60 ft of overlap)",
    "From 3,800 to 4,045 ft along the levee. Start: 100 ft downstream of Cattle gate.",
  ]
  expect tab.has_text(
    css("[data-stretch='5'] .where"),
    "The numbers jump from 56+00 to 60+00 here.",
  )
  expect tab.texts(css(".reason")) == [
    "Seepage path: #1 and #2 are 40 ft apart. Water has a way in, and is coming out behind the levee.",
    "Through opening: #9 and #10 are 20 ft apart. The two openings may meet inside the embankment.",
  ]
  expect tab.texts(css("[data-stretch='5'] li"))[1]
    == "#10 Large or active den, landside, 60+50 to 60+65, 15 ft. Urgent, raised from Routine. Fresh soil at the mouth."
}

data Card { heading: Text, priority: Text, lengths: Text }

fn card(tab: BrowserTab, number: Int) -> Card {
  [heading, priority, lengths] = tab.texts(
    css("[data-stretch='{number}'] :is(h3, .priority, .length)")
  ) else panic("stretch {number} has no card")
  Card { heading, priority, lengths }
}

// The report, after a finding has been added to the sample through the form.
fn report_with(buttons: [Str], condition: Str, station: Str, length: Str) -> BrowserTab {
  tab = open_tab("/")
  add_finding(tab, station, length, buttons: buttons, condition: condition)
  tab.click("Report")
  tab
}

test "ground that's only watched isn't given as a repair, and the method says so" {
  tab = open_tab("/")
  tab.click("Report")
  expect totals(tab).repair == "415 ft"
    and totals(tab).watch == "165 ft to watch"
    and totals(tab).overlap == "60 ft of overlap taken out"
  expect card(tab, 2)
    == Card { heading: "Stretch 2: 23+50 to 24+30", priority: "Watch", lengths: "80 ft to watch" }
  expect card(tab, 3).lengths == "20 ft to repair"
  expect tab.has_text(
    css(".method"),
    "It's to repair if a finding that's Routine or worse, after any raise, lies on it, and to watch if only Watch findings do.",
  )
}

test "a Watch finding that runs on from a repair adds only feet to watch" {
  tab = report_with(["Wet ground", "Landside"], "Soft, damp ground (Watch)", "45+50", "100")
  expect card(tab, 4) == Card {
    heading: "Stretch 4: 44+00 to 46+50",
    priority: "Routine",
    lengths: "200 ft to repair and 50 ft to watch (375 ft recorded, less 125 ft of overlap)",
  }

  expect totals(tab).repair == "415 ft"
    and totals(tab).watch == "200 ft to watch"
    and totals(tab).overlap == "125 ft of overlap taken out"
}

test "a Watch finding that's raised is to repair from end to end" {
  tab = report_with(["Burrow", "Riverside"], "Small holes (Watch)", "23+60", "5")
  expect card(tab, 2).priority == "Urgent"
    and card(tab, 2).lengths == "80 ft to repair (85 ft recorded, less 5 ft of overlap)"
  expect totals(tab).repair == "495 ft" and totals(tab).watch == "85 ft to watch"
}

test "a boil makes its stretch an emergency, but the damp ground around it is still to watch" {
  tab = report_with(["Wet ground", "Landside"], "Boil carrying soil (Emergency)", "67+00", "5")
  expect card(tab, 6).priority == "Emergency"
    and card(tab, 6).lengths
      == "5 ft to repair and 65 ft to watch (75 ft recorded, less 5 ft of overlap)"
  expect totals(tab).repair == "420 ft" and totals(tab).watch == "160 ft to watch"
}

// What the cards add about their feet at each priority.
fn cards_by_priority(tab: BrowserTab) -> List<Text> { tab.texts(css("article .by-priority")) }

test "the totals give all three priorities, even a 0, and a card with just one adds nothing" {
  tab = open_tab("/")
  tab.click("Report")
  expect by_priority(tab) == "0 ft Emergency, 215 ft Urgent, 200 ft Routine"
  expect cards_by_priority(tab) == []
  choose(tab, "New inspection of this levee")
  expect by_priority(tab) == "0 ft Emergency, 0 ft Urgent, 0 ft Routine"
}

test "a card gives the feet at each of its findings' priorities, worst first" {
  set_time_limit(120s)
  tab = report_with(["Wet ground", "Landside"], "Boil carrying soil (Emergency)", "46+60", "5")
  expect card(tab, 4).priority == "Emergency"
  expect card(tab, 4).lengths.starts_with("205 ft to repair and 15 ft to watch")
  expect tab.texts(css("[data-stretch='4'] .by-priority")) == ["5 ft Emergency, 200 ft Routine"]
  expect by_priority(tab) == "5 ft Emergency, 215 ft Urgent, 200 ft Routine"

  tab.click("Inspect")
  add_finding(tab, "47+00", "50", buttons: ["Slide", "Landside"], condition: "Deep slide (Urgent)")
  tab.click("Report")
  expect cards_by_priority(tab) == ["5 ft Emergency, 50 ft Urgent, 200 ft Routine"]
  expect by_priority(tab) == "5 ft Emergency, 265 ft Urgent, 200 ft Routine"
}

test "a boil inside Routine damage takes its feet from the Routine, and the method says so" {
  tab = report_with(["Wet ground", "Landside"], "Boil carrying soil (Emergency)", "45+00", "5")
  expect cards_by_priority(tab) == ["5 ft Emergency, 195 ft Routine"]
  expect by_priority(tab) == "5 ft Emergency, 215 ft Urgent, 195 ft Routine"
  expect totals(tab).repair == "415 ft"
  expect tab.has_text(css(".method"), "at the priority of the worst finding that lies on it.")
}

test "a stretch with feet at all four priorities counts each foot once" {
  set_time_limit(120s)
  tab = open_tab("/")
  add_finding(tab, "45+00", "60", buttons: ["Slide", "Landside"], condition: "Deep slide (Urgent)")
  add_finding(
    tab,
    "45+20",
    "5",
    buttons: ["Wet ground"],
    condition: "Boil carrying soil (Emergency)",
  )
  add_finding(tab, "45+90", "100", buttons: ["Wet ground"], condition: "Soft, damp ground (Watch)")
  tab.click("Report")
  expect card(tab, 4) == Card {
    heading: "Stretch 4: 44+00 to 46+90",
    priority: "Emergency",
    lengths: "200 ft to repair and 90 ft to watch (440 ft recorded, less 150 ft of overlap)",
  }

  expect cards_by_priority(tab) == ["5 ft Emergency, 55 ft Urgent, 140 ft Routine"]
  expect totals(tab).repair == "415 ft" and totals(tab).watch == "240 ft to watch"
}

test "a held finding's feet count once it's clarified, at the priority that it has there" {
  set_time_limit(120s)
  tab = open_tab("/")
  for (reach, expected) in [
    ("Reach B", "60 ft Emergency, 195 ft Urgent, 200 ft Routine"),
    ("Reach A", "0 ft Emergency, 215 ft Urgent, 240 ft Routine"),
  ] {
    tab.click("Clarify #5")
    tab.click(reach)
    tab.click("Save changes")
    expect by_priority(tab) == expected
    tab.click("Undo")
  }
}

test "Watch findings that are raised count at the priority that they're raised to" {
  tab = report_with(["Burrow", "Riverside"], "Small holes (Watch)", "23+40", "5")
  expect by_priority(tab) == "0 ft Emergency, 300 ft Urgent, 200 ft Routine"
  expect totals(tab).watch == "85 ft to watch"
}

test "six figures at each priority fit a phone on both screens, and are printed" {
  set_time_limit(120s)
  var source = sample.inspection().start_over(none)
  source.levee.survey.reaches = [Reach { first: 0, last: 900_000 }]
  for index, condition in [Condition.boil, :deep_slide, :slough] {
    _ = source.record(finding_at(condition, :landside, index * 288_888, 288_888))
  }

  expected = "288,888 ft Emergency, 288,888 ft Urgent, 288,888 ft Routine"
  tab = open_with(source)
  tab.resize(320, 740)
  for screen in ["Inspect", "Report"] {
    tab.click(screen)
    expect by_priority(tab) == expected and not tab.overflows_horizontally(css(".totals"))
    expect not tab.overflows_horizontally(css("html"))
  }

  tab.resize(720, 1000)
  tab.set_printing(true)
  expect by_priority(tab) == expected and cards_by_priority(tab) == [expected]
  expect not tab.overflows_horizontally(css("html"))
}

test "a card names every pair with its distance, and explains their rule once" {
  tab = report_with(["Burrow", "Riverside"], "Small holes (Watch)", "18+00", "5")
  expect tab.texts(css("[data-stretch='1'] .reason")) == [
    "Seepage path: #1 and #2 are 40 ft apart. #12 and #2 are directly opposite. Water has a way in, and is coming out behind the levee.",
  ]
}

test "a stretch's cross section has each finding on its own slope" {
  tab = open_tab("/")
  tab.click("Report")
  expect tab.attribute(css("[data-stretch='1'] .damage:not(.landside)"), "data-kind") == "burrow"
  expect tab.attribute(css("[data-stretch='1'] .damage.landside"), "data-kind") == "wet_ground"
  expect tab.count(css("[data-stretch='1'] .through")) == 1
  expect tab.count(css("[data-stretch='4'] .damage.landside")) == 3
  expect tab.count(css("[data-stretch='4'] .through")) == 0
}

test "a stretch's bars show how its findings overlap" {
  tab = open_tab("/")
  tab.click("Report")
  track = tab.bounding_box(css("[data-stretch='4'] li:first-child .track"))

  // The stretch is 245 ft long, and #6, #7 and #8 start 0, 80 and 230 ft into it.
  for index, (from, length) in [(0.0, 140.0), (80.0, 120.0), (230.0, 15.0)] {
    bar = tab.bounding_box(css("[data-stretch='4'] li:nth-child({index + 1}) .track > div"))
    expect (bar.x - track.x - track.width * from / 245.0).abs() < 1.0
    expect (bar.width - track.width * length / 245.0).abs() < 1.0
  }
}

test "the report is a draft until the last finding is clarified" {
  tab = open_tab("/")
  tab.click("Report")
  expect tab.count(css(".stamp")) == 1
  tab.click("Clarify #5")
  tab.click("Reach B")
  tab.click("Save changes")
  tab.click("Report")
  expect tab.count(css(".stamp")) == 0
  expect tab.texts(css("article h3"))[0] == "Stretch 3: 32+60 (B) to 33+50 (B)"
  expect tab.texts(css(".advice"))[0] == "Emergency Call the district engineer today."
}

test "the cover is saved, and a half-filled form outlasts a look at the report" {
  tab = open_tab("/")
  tab.type("Starts at station", "20+00")
  tab.click("Report")
  tab.type("Date", "2027-01-08")
  tab.type("Inspector", "A. Boudreaux")
  tab.click("Inspect")
  expect tab.value("Starts at station") == "20+00"
  tab.reload()
  tab.click("Report")
  expect (tab.value("Inspector"), tab.value("Date")) == ("A. Boudreaux", "2027-01-08")
}

test "the engineer is told where a held boil was seen, on paper and in the spreadsheet" {
  var source = sample.inspection()
  source.findings[1].condition = :boil
  source.levee.landmarks[0].mark.station = 3100
  tab = open_with(source)
  tab.click("Report")
  given = "Landside, 390 ft downstream of Ferry Road ramp, 60 ft long."
  expect tab.texts(css(".held small"))[0] == "{given} Spongy at the toe after six dry days."
  tab.click("Download for a spreadsheet")
  expect tab.downloads()[0].text().contains(given)
}

test "a printout has all of the cover's text, even what's still being typed" {
  tab = open_tab("/")
  tab.click("Report")
  inspectors = "R. Tolliver, A. Boudreaux and C. Washington-Pruitt"
  crest = "Crested at 48.6 ft on May 11 at the Greenville gage, with a second crest due on June 2"
  tab.type("Inspector", inspectors)
  tab.type("High water", crest)
  tab.resize(720, 1000)
  tab.set_printing(true)
  expect tab.is_visible(inspectors) and tab.is_visible(crest)
  expect not tab.overflows_horizontally(css(".cover"))
}

test "a printout has the date as plain text, or nothing if there's none" {
  (typed, printed) = each(("", ""), ("2027-01-08", "Jan 8, 2027"))
  tab = open_tab("/")
  tab.click("Report")
  tab.type("Date", typed)
  expect tab.is_visible(css("input[type=date]")) and not tab.is_visible(css(".cover .date"))
  tab.set_printing(true)
  expect not tab.is_visible(css("input[type=date]"))
  expect tab.texts(css(".cover .date")).join("") == printed
}

// Paper can't be scrolled, so a box that would need it loses text.
test "a printout keeps the whole report, and has no box to scroll or button to press" {
  set_time_limit(120s)
  words = "Long words about the levee ".repeat(8)
  var source = sample.inspection()
  (source.levee.name, source.cover.inspector, source.cover.high_water) = (words, words, words)
  for edit it in source.levee.landmarks { it.name = "{it.id} {words}" }
  for edit it in source.findings { it.note = copy words }
  tab = open_with(source)
  tab.click("Report")
  parts = css(".stamp, .totals, .held p, article, .method")
  controls = css("input, textarea, select, button:not([inert] *)")
  on_screen = tab.texts(parts)
  expect tab.is_visible(controls)
  tab.resize(720, 1000)
  tab.set_printing(true)
  expect on_screen.size == 10 and tab.texts(parts) == on_screen
  expect not tab.is_visible(controls)
  expect not tab.overflows_horizontally(css("html"))
}

test "a follow-up's cards and held findings have their statuses, and an ordinary report has none" {
  tab = open_follow_up()
  tab.click("Report")
  expect tab.texts(css(":is(article, .held) .status-note"))
    == List.filled(11, "Not revisited last seen May 19, 2026")
  tab.click("Undo")
  expect tab.count(css(".status-note")) == 0
}

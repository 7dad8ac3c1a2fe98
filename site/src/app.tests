import test_tabs { BrowserTab, css, open_tab, wait }
import ./helpers { cells, preview, totals, type_place }

with test_tabs

test "the first screen sums up the sample" {
  tab = open_tab("/")
  expect tab.texts(css(".totals dd")) == [
    "6",
    "3 urgent or worse",
    "580 ft",
    "60 ft of overlap taken out",
    "2",
    "4 findings raised",
    "10 of 11",
    "1 to clarify",
  ]
}

test "a small burrow is raised by wet ground across from it, and is still there after a reload" {
  tab = open_tab("/")
  type_place(tab, "66+00", "10")
  expect preview(tab) == [
    "Urgent raised from Watch",
    "66+00 to 66+10, 5,600 ft along the levee",
    "Seepage path with #11 Soft, damp ground, 70 ft apart",
  ]
  tab.click("Add finding")
  expect tab.is_visible("Saved #12 Small holes.")
  tab.reload()
  expect totals(tab) == ["6", "590 ft", "3", "11 of 12"]
}

test "a distance from a landmark is converted across a jump" {
  tab = open_tab("/")
  tab.click("Landside")
  tab.click("From a landmark")
  tab.type("Distance in feet", "1,200")
  tab.type("Landmark", "Pump station")
  tab.type("Length in feet", "25")
  expect preview(tab)[1..]
    == ["35+00 to 35+25, 2,900 ft along the levee", "Nothing lines up with it across the levee."]
  tab.type("Direction", "upstream of")
  expect preview(tab)[1] == "15+00 to 15+25, 500 ft along the levee"
}

test "a finding that overlaps others adds only its new feet" {
  tab = open_tab("/")
  tab.click("Landside")
  type_place(tab, "45+50", "70")
  tab.click("Add finding")
  expect totals(tab)[1] == "600 ft"
  expect tab.is_visible("110 ft of overlap taken out")
}

test "a station that occurs twice isn't saved until it's clarified" {
  tab = open_tab("/")
  type_place(tab, "31+00", "10")
  expect tab.texts(css(".which-place small"))[..2]
    == ["400 ft downstream of Pump station", "800 ft downstream of Pump station"]
  tab.click("Add finding")
  expect tab.is_visible("Choose which place you mean.") and totals(tab)[3] == "10 of 11"
  tab.click("Reach B")
  expect preview(tab)[1] == "31+00 (B) to 31+10 (B), 2,500 ft along the levee"

  // The answer was about the old number.
  tab.type("Starts at station", "31+50")
  expect preview(tab).is_empty() and not tab.is_checked("Reach B")
  tab.click("Not sure yet")
  tab.click("Add finding")
  expect totals(tab) == ["6", "580 ft", "2", "10 of 12"]
}

test "a half-filled form says what's missing, and a second press doesn't add a finding twice" {
  tab = open_tab("/")
  tab.type("Starts at station", "20+0")
  expect tab.count(css(".mistake")) == 0
  tab.click("Add finding")
  expect tab.is_visible("Write a station like 58+40, with two digits after the plus.")
  tab.type("Starts at station", "20+00")
  tab.click("Add finding")
  expect tab.is_visible("Give the length in whole feet, 1 or more.")
    and tab.is_focused("Length in feet")
  tab.type("Length in feet", "5")
  tab.double_click("Add finding")
  expect totals(tab)[3] == "11 of 12"
}

test "the table gives each finding's place and priority" {
  tab = open_tab("/")
  expect tab.texts(css("tbody tr")).size == 11
  expect cells(tab, 2) == [
    "#2",
    "Soft, damp ground Spongy at the toe after six dry days.",
    "Landside",
    "17+90 to 18+50 390 ft downstream of Ferry Road ramp",
    "790 ft",
    "60 ft",
    "Urgent ↑ from Watch",
  ]
  expect cells(tab, 5)[3..] == ["To clarify Station 33+10", "", "40 ft", "Routine"]
  expect cells(tab, 9)[3].starts_with("55+40 to 60+30")
}

test "the table sorts by distance along the levee, and is searched by what it shows" {
  tab = open_tab("/")
  tab.click("Along")
  expect tab.texts(css(".row-link"))[..10]
    == ["#1", "#2", "#3", "#4", "#6", "#7", "#8", "#9", "#10", "#11"]
  tab.type(css("input[type=search]"), "beaver")
  wait(1s)
  expect tab.texts(css(".row-link")) == ["#4"]
}

test "clarifying the held seepage one way is routine, and the other way is an emergency" {
  tab = open_tab("/")
  expect tab.texts(css(".held p")) == [
    "#5 Clear seepage is held out of the repair lengths. Station 33+10 occurs in 2 places. It could be Emergency",
  ]
  tab.click("Clarify #5")
  tab.click("Reach A")
  tab.click("Save changes")
  expect totals(tab) == ["7", "620 ft", "2", "11 of 11"] and cells(tab, 5)[6] == "Routine"
  expect not tab.is_visible("Clarify #5")
  tab.click("Open #5")
  expect tab.is_checked("Reach A")
  tab.click("Reach B")
  tab.click("Save changes")
  expect totals(tab) == ["6", "620 ft", "3", "11 of 11"]
  expect (cells(tab, 4)[6], cells(tab, 5)[6])
    == ("Emergency ↑ from Urgent", "Emergency ↑ from Routine")
}

test "a finding that's moved to the other side doesn't line up with its old self" {
  tab = open_tab("/")
  tab.click("Open #3")
  tab.click("Riverside")
  expect preview(tab)[2] == "Nothing lines up with it across the levee."
  tab.click("Cancel")
  expect cells(tab, 3)[2] == "Landside"
}

test "deleting one of a pair lowers the other, and Undo and Redo go back and forth" {
  tab = open_tab("/")
  tab.click("Open #1")
  tab.click("Delete")
  expect cells(tab, 2)[6] == "Watch" and totals(tab) == ["6", "550 ft", "1", "9 of 10"]
  tab.click("Undo")
  expect totals(tab) == ["6", "580 ft", "2", "10 of 11"] and tab.is_disabled("Undo")
  tab.press("ctrl+shift+z")
  expect totals(tab)[3] == "9 of 10"
}

test "opening a finding asks before it throws away a half-filled form" {
  tab = open_tab("/")
  tab.type("Starts at station", "20+00")
  tab.click("Open #4")
  tab.click("Keep it")
  expect tab.value("Starts at station") == "20+00"
  tab.click("Open #4")
  tab.click("Discard")
  expect tab.value("Starts at station") == "32+60" and tab.is_checked("Reach B")
}

test "two tabs share the inspection, and neither undoes or overwrites the other's work" {
  (first, second) = (open_tab("/"), open_tab("/"))
  type_place(first, "12+00", "5")
  type_place(second, "13+00", "7")
  first.click("Add finding")
  second.click("Add finding")
  expect totals(first) == ["8", "592 ft", "2", "12 of 13"] and first.is_disabled("Undo")

  // The first tab is in the middle of changing #12 when the second deletes it.
  first.click("Open #12")
  first.type("Length in feet", "9")
  second.click("Open #12")
  second.click("Delete")
  first.click("Add finding")
  expect cells(second, 14)[5] == "9 ft"
}

test "the form follows an Undo of the finding that's open in it" {
  tab = open_tab("/")
  tab.click("Open #3")
  tab.type("Length in feet", "85")
  tab.click("Save changes")
  tab.click("Open #3")
  tab.click("Undo")
  expect tab.value("Length in feet") == "80"
}

fn number_in(tab: BrowserTab, selector: Str, name: Str) -> F64 {
  tab.attribute(css(selector), name)?.to_float() else panic("{selector} has no {name}")
}

// Where a foot is drawn, going by the labels on the map's own ruler.
fn x_of(tab: BrowserTab, foot: Int) -> F64 {
  (from, to) = (ruler_x(tab, "1,000 ft"), ruler_x(tab, "2,000 ft"))
  from + (to - from) * F64(foot - 1000) / 1000.0
}

fn ruler_x(tab: BrowserTab, label: Str) -> F64 {
  tab.attribute(css("text.distance", text: label), "x")?.to_float()
    else panic("{label} isn't in sight")
}

fn click_ground(tab: BrowserTab, foot: Int, y: F64) {
  tab.point_at(css(".map > svg"), x_of(tab, foot), y)
  tab.pointer_down()
  tab.pointer_up()
}

test "the map draws each finding at its feet, on its side" {
  tab = open_tab("/")
  for (id, from, to, is_riverside) in [
    (2, 790, 850, false), (6, 3800, 3940, false), (9, 4940, 5030, true),
  ] {
    bar = "[data-finding='{id}'] rect"
    left = number_in(tab, bar, "x")
    expect (left - x_of(tab, from)).abs() < 0.01
    expect (left + number_in(tab, bar, "width") - x_of(tab, to)).abs() < 0.01
    expect (number_in(tab, bar, "y") < 150.0) == is_riverside
  }

  expect tab.count(css("path.link")) == 2 and tab.count(css("[data-finding='5']")) == 2
  expect tab.texts(css(".equation")) == ["34+00", "30+00", "56+00", "60+00"]
  expect tab.texts(css(".tag")).map(it => it.first_bytes(1)) == ["1", "2", "3", "4", "5", "6"]
  expect tab.is_visible("#1 Small holes, Urgent") and tab.is_visible("Zoom to stretch 4, Routine")
}

test "a click on a slope fills in the side and the station, already clarified" {
  tab = open_tab("/")
  click_ground(tab, 2600, 190.0)
  expect tab.value("Starts at station") == "32+00" and tab.is_checked("Reach B")
  expect tab.attribute("Landside", "aria-pressed") == "true"
  expect tab.count(css("rect.ghost")) == 1
  click_ground(tab, 1400, 120.0)
  expect tab.value("Starts at station") == "24+00" and tab.count(css("path.link")) == 3
}

test "a click that missed a pin isn't in the way, but a half-filled form is still guarded" {
  tab = open_tab("/")
  click_ground(tab, 1400, 120.0)
  tab.click("#3 Hairline crack, Watch")
  expect tab.is_visible("Finding #3")
  tab.click("Cancel")
  tab.type("Note", "Fresh tracks")
  click_ground(tab, 1400, 120.0)
  tab.click("#3 Hairline crack, Watch")
  expect tab.is_visible("Discard what you've typed in the form?")
}

test "a pin opens its finding, and the map follows a finding that's out of sight" {
  tab = open_tab("/")
  tab.click("Zoom to stretch 4, Routine")
  expect tab.texts(css(".pin")) == ["6", "7", "8"]
  tab.click("#7 Open crack, Routine")
  expect tab.value("Starts at station") == "44+80"
  tab.click("Open #11")
  expect tab.texts(css(".pin")) == ["11"]
  tab.click("Whole levee")
  expect tab.count(css(".pin")) == 12
}

test "a drag moves the map, and neither it nor a touch that's called off picks a place" {
  tab = open_tab("/")
  tab.click("Zoom in")
  before = ruler_x(tab, "3,000 ft")
  tab.point_at(css(".map > svg"), 300.0, 158.0)
  tab.pointer_down()
  tab.point_at(css(".map > svg"), 400.0, 158.0)
  tab.pointer_up()
  expect (ruler_x(tab, "3,000 ft") - before - 100.0).abs() < 0.5
  tab.finger_down(css(".map > svg"), 200.0, 158.0)
  tab.cancel_touch()
  expect tab.value("Starts at station") == ""
}

test "the report lists the stretches worst first, with their lengths and reasons" {
  tab = open_tab("/")
  tab.click("Report")
  expect tab.texts(css("article h3")) == [
    "Stretch 1: 17+20 to 18+50",
    "Stretch 3: 32+60 (B) to 32+80 (B)",
    "Stretch 5: 55+40 to 60+65",
    "Stretch 4: 44+00 to 46+45",
    "Stretch 2: 23+50 to 24+30",
    "Stretch 6: 66+80 to 67+50",
  ]
  expect tab.texts(css("article .priority"))
    == ["Urgent", "Urgent", "Urgent", "Routine", "Watch", "Watch"]
  expect tab.texts(css("[data-stretch='4'] .facts p")) == [
    "215 ft to repair, spread over 245 ft (275 ft recorded, less 60 ft of overlap)",
    "From 3,800 to 4,045 ft along the levee. Start: 100 ft downstream of Cattle gate.",
  ]
  expect tab.has_text(
    css("[data-stretch='5'] .where"),
    "The numbers jump from 56+00 to 60+00 here.",
  )
  expect tab.texts(css(".reason")) == [
    "Seepage path: #1 and #2 are 40 ft apart. Water has a way in, and is coming out behind the levee.",
    "Through opening: #9 and #10 are 20 ft apart. The two openings may meet inside the embankment.",
  ]
  expect tab.texts(css("[data-stretch='5'] li"))[1]
    == "#10 Large or active den, landside, 60+50 to 60+65, 15 ft. Urgent, raised from Routine. Fresh soil at the mouth."
}

test "a stretch's cross section has each finding on its own slope" {
  tab = open_tab("/")
  tab.click("Report")
  expect tab.attribute(css("[data-stretch='1'] .damage:not(.landside)"), "data-kind") == "burrow"
  expect tab.attribute(css("[data-stretch='1'] .damage.landside"), "data-kind") == "wet_ground"
  expect tab.count(css("[data-stretch='1'] .through")) == 1
  expect tab.count(css("[data-stretch='4'] .damage.landside")) == 3
  expect tab.count(css("[data-stretch='4'] .through")) == 0
}

test "the report is a draft until the last finding is clarified" {
  tab = open_tab("/")
  tab.click("Report")
  expect tab.count(css(".stamp")) == 1
  tab.click("Clarify #5")
  tab.click("Reach B")
  tab.click("Save changes")
  tab.click("Report")
  expect tab.count(css(".stamp")) == 0
  expect tab.texts(css("article h3"))[0] == "Stretch 3: 32+60 (B) to 33+50 (B)"
  expect tab.texts(css(".advice"))[0] == "Emergency Call the district engineer today."
}

test "the cover is saved, and a half-filled form outlasts a look at the report" {
  tab = open_tab("/")
  tab.type("Starts at station", "20+00")
  tab.click("Report")
  tab.type("Date", "2027-01-08")
  tab.type("Inspector", "A. Boudreaux")
  tab.click("Inspect")
  expect tab.value("Starts at station") == "20+00"
  tab.reload()
  tab.click("Report")
  expect (tab.value("Inspector"), tab.value("Date")) == ("A. Boudreaux", "2027-01-08")
}

test "every screen fits a phone" {
  tab = open_tab("/")
  tab.resize(360, 740)
  for screen in ["Report", "Levee & rules", "Inspect"] {
    tab.click(screen)
    expect not tab.overflows_horizontally(css("html"))
  }
}

test "clicking and typing at random breaks nothing" {
  set_time_limit(180s)
  tab = open_tab("/")
  tab.click(each("Inspect", "Levee & rules"))
  tab.run_random_steps(40)
}

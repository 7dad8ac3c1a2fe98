import test_tabs { BrowserTab, css, open_tab }
import ../helpers { cells, open_follow_up, status_note, stored }

with test_tabs

fn number_in(tab: BrowserTab, selector: Str, name: Str) -> F64 {
  tab.attribute(css(selector), name)?.to_float() else panic("{selector} has no {name}")
}

// Where a foot is drawn, going by the labels on the map's own ruler.
fn x_of(tab: BrowserTab, foot: Int) -> F64 {
  (from, to) = (ruler_x(tab, "1,000 ft"), ruler_x(tab, "2,000 ft"))
  from + (to - from) * F64(foot - 1000) / 1000.0
}

fn ruler_x(tab: BrowserTab, label: Str) -> F64 {
  tab.attribute(css("text.distance", text: label), "x")?.to_float()
    else panic("{label} isn't in sight")
}

fn click_ground(tab: BrowserTab, foot: Int, y: F64) {
  tab.point_at(css(".map > svg"), x_of(tab, foot), y)
  tab.pointer_down()
  tab.pointer_up()
}

test "the map draws each finding at its feet, on its side" {
  tab = open_tab("/")
  for (id, from, to, is_riverside) in [
    (2, 790, 850, false), (6, 3800, 3940, false), (9, 4940, 5030, true),
  ] {
    bar = "[data-finding='{id}'] rect"
    left = number_in(tab, bar, "x")
    expect (left - x_of(tab, from)).abs() < 0.01
    expect (left + number_in(tab, bar, "width") - x_of(tab, to)).abs() < 0.01
    expect (number_in(tab, bar, "y") < 150.0) == is_riverside
  }

  expect tab.count(css("path.link")) == 2 and tab.count(css("[data-finding='5']")) == 2
  expect tab.texts(css(".equation")) == ["34+00", "30+00", "56+00", "60+00"]
  expect tab.texts(css(".tag")).map(it => it.first_bytes(1)) == ["1", "2", "3", "4", "5", "6"]
  expect tab.is_visible("#1 Small holes, Urgent") and tab.is_visible("Zoom to stretch 4, Routine")
}

test "a click on a slope fills in the side and the station, already clarified" {
  tab = open_tab("/")
  click_ground(tab, 2600, 190.0)
  expect tab.value("Starts at station") == "32+00" and tab.is_checked("Reach B")
  expect tab.attribute("Landside", "aria-pressed") == "true"
  expect tab.count(css("rect.ghost")) == 1
  click_ground(tab, 1400, 120.0)
  expect tab.value("Starts at station") == "24+00" and tab.count(css("path.link")) == 3
}

test "a click that missed a pin isn't in the way, but a half-filled form is still guarded" {
  tab = open_tab("/")
  click_ground(tab, 1400, 120.0)
  tab.click("#3 Hairline crack, Watch")
  expect tab.is_visible("Finding #3")
  tab.click("Cancel")
  tab.type("Note", "Fresh tracks")
  click_ground(tab, 1400, 120.0)
  tab.click("#3 Hairline crack, Watch")
  expect tab.is_visible("Discard what you've typed in the form?")
}

test "a click that missed a pin can't be saved by answering the finding that's open" {
  set_time_limit(120s)
  tab = open_follow_up()
  tab.click("Open #1")
  click_ground(tab, 4700, 190.0)
  expect tab.value("Starts at station") == "53+00"
  for button in ["Confirm, no change", "Close as Repaired", "Close as No longer found"] {
    expect tab.is_disabled(button)
  }

  expect tab.texts(css(".answers small")) == [
    "The form has a new side or position, and an answer can't move a finding. Save changes to move it, or Cancel.",
  ]
  tab.click("Cancel")
  tab.click("Open #1")
  tab.type("Note", "Still there")
  tab.click("Confirm, no change")
  row = cells(tab, 1)
  expect status_note(tab, 1) == "Same" and stored(tab).finding(1)?.note == "Still there"
  expect row.side == "Riverside"
    and row.stations == "17+20 to 17+50"
    and row.priority == "Urgent ↑ from Watch"
  tab.click("Open #1")
  expect tab.is_enabled("Take the answer back")
  tab.click("Landside")
  expect tab.is_disabled("Take the answer back")
}

test "a click on a slope moves the finding that's open, unless there's none or it's closed" {
  set_time_limit(120s)
  tab = open_follow_up()
  tab.type("Starts at station", "66+00")
  expect tab.texts(css(".preview .number")) == ["new", "#11"]
  expect tab.has_text(css(".hint"), "Click a slope to record a finding there.")
  tab.click("Clear")
  tab.click("Open #3")
  expect tab.has_text(css(".hint"), "Click a slope to move #3.")
  tab.click("Close as Repaired")
  closed = stored(tab).finding(3)
  tab.click("Open #3")
  click_ground(tab, 4700, 190.0)
  expect tab.is_visible("Record a finding") and tab.value("Starts at station") == "53+00"
  expect status_note(tab, 3) == "Closed as Repaired" and stored(tab).finding(3) == closed
}

test "a pin opens its finding, and the map follows a finding that's out of sight" {
  tab = open_tab("/")
  tab.click("Zoom to stretch 4, Routine")
  expect tab.texts(css(".pin")) == ["6", "7", "8"]
  tab.click("#7 Open crack, Routine")
  expect tab.value("Starts at station") == "44+80"
  tab.click("Open #11")
  expect tab.texts(css(".pin")) == ["11"]
  tab.click("Whole levee")
  expect tab.count(css(".pin")) == 12
}

test "a drag moves the map, and neither it nor a touch that's called off picks a place" {
  tab = open_tab("/")
  tab.click("Zoom in")
  before = ruler_x(tab, "3,000 ft")
  tab.point_at(css(".map > svg"), 300.0, 158.0)
  tab.pointer_down()
  tab.point_at(css(".map > svg"), 400.0, 158.0)
  tab.pointer_up()
  expect (ruler_x(tab, "3,000 ft") - before - 100.0).abs() < 0.5
  tab.finger_down(css(".map > svg"), 200.0, 158.0)
  tab.cancel_touch()
  expect tab.value("Starts at station") == ""
}

// The numbers in a path's outline, such as [3.0, 4.0, 9.0] for "M3 4V9".
fn path_numbers(tab: BrowserTab, selector: Str) -> List<F64> {
  outline = tab.attribute(css(selector), "d") else panic("{selector} has no outline")
  outline.replace("M", "").replace("C", " ").words().list().filter_map(it => it.to_float())
}

test "stations, landmarks and the dashes between a pair are drawn at their feet" {
  tab = open_tab("/")
  for (label, foot) in [("20+00", 1000), ("45+00", 3900), ("Cattle gate", 3700)] {
    x = tab.attribute(css("text", text: label), "x")?.to_float() else panic("{label} isn't drawn")
    expect (x - x_of(tab, foot)).abs() < 0.01
  }

  // The dashes run from the end of #1, on the riverside, to the start of #2.
  tab.click("Open #9")
  tab.click("Delete")
  dashes = path_numbers(tab, "path.link")
  expect (dashes[0] - x_of(tab, 750)).abs() < 0.01 and (dashes[6] - x_of(tab, 790)).abs() < 0.01
  expect dashes[1] < dashes[7]
}

test "pointing at the map settles a station that the inspector was unsure of" {
  tab = open_tab("/")
  tab.type("Starts at station", "31+00")
  tab.click("Not sure yet")
  click_ground(tab, 2100, 190.0)
  expect tab.is_checked("Reach A") and not tab.is_checked("Not sure yet")
}

test "a pinch zooms about the ground between the fingers, and picks no place" {
  tab = open_tab("/")
  (map, middle) = (css(".map > svg"), x_of(tab, 3000))
  before = ruler_x(tab, "4,000 ft") - middle
  tab.finger_down(map, middle - 50.0, 158.0)
  tab.finger_down(map, middle + 50.0, 158.0, finger: 2)
  tab.finger_move(map, middle - 100.0, 158.0)
  tab.finger_move(map, middle + 100.0, 158.0, finger: 2)
  tab.finger_up()
  tab.finger_up(finger: 2)
  expect (ruler_x(tab, "3,000 ft") - middle).abs() < 2.0
  expect (ruler_x(tab, "4,000 ft") - middle - 2.0 * before).abs() < 2.0
  expect tab.value("Starts at station") == ""
}

test "the wheel moves the map only when it's turned sideways" {
  tab = open_tab("/")
  tab.click("Zoom in")
  before = ruler_x(tab, "3,000 ft")
  tab.scroll_by(css(".map > svg"), 10.0, 40.0)
  expect ruler_x(tab, "3,000 ft") == before
  tab.scroll_by(css(".map > svg"), 80.0, 0.0)
  expect (ruler_x(tab, "3,000 ft") - before + 80.0).abs() < 0.5
}

test "the keyboard zooms and moves the map, and opens a pin" {
  tab = open_tab("/")
  tab.press_in("Map of the levee", "+")
  before = ruler_x(tab, "3,000 ft")
  tab.press("right")
  expect ruler_x(tab, "3,000 ft") < before
  tab.press_in("#7 Open crack, Routine", "enter")
  expect tab.is_visible("Finding #7")
}

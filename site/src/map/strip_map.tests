import test_tabs { BrowserTab, css }
import ../helpers { answer, open_follow_up, open_with }
import ../rules/examples { finding_at }
import ../rules/finding { Condition, Side }
import ../rules/inspection { Inspection }
import ../rules/sample
import ../rules/survey { Reach, Survey }

with test_tabs

// 120 findings on 20 miles, in pairs that line up, starting at the very first foot.
fn crowded() -> Inspection {
  survey = Survey { reaches: [Reach { first: 0, last: 105_600 }] }
  var made = Inspection { levee: Levee { name: "Long levee", survey, landmarks: [] } }
  for index in 0..120 {
    (condition, side) = (Condition.all[index * 5 % Condition.all.size], Side.all[index % 2])
    _ = made.record(finding_at(condition, side, index / 2 * 1760, 40 + index * 37 % 900))
  }

  made
}

// No word shares any room with what's drawn for the findings, so neither hides the other.
fn expect_clear_words(tab: BrowserTab) {
  expect tab.texts(css(".caption")) == ["RIVERSIDE", "CROWN", "LANDSIDE"]
  map = tab.bounding_box(css(".map"))
  drawn = tab.bounding_boxes(css(".map :is(.finding rect, .link, .leader, .stretch, .pin, .tag)"))
  words = tab.bounding_boxes(css(".caption"))
  for word in words {
    expect words.count(it => it.overlaps(word)) == 1

    // The map cuts off whatever runs past its edge.
    expect not map.overlaps(word) or drawn.count(it => it.overlaps(word)) == 0
  }
}

test "the map's words stay clear of the findings, wherever the map is and however it's moved" {
  set_time_limit(180s)
  tab = open_with(crowded())
  tab.resize(each(1280, 360), 900)
  expect tab.count(css(".finding rect")) == 120
  expect_clear_words(tab)
  for key in ["+", "+", "left"] {
    tab.press_in("Map of the levee", key)
    expect_clear_words(tab)
  }

  tab.click("Report")
  expect_clear_words(tab)
  tab.resize(720, 1000)
  tab.set_printing(true)
  expect tab.count(css(".finding rect")) == 120
  expect_clear_words(tab)
}

test "both maps mark just the findings that aren't revisited, and say how" {
  set_time_limit(120s)
  tab = open_follow_up()
  answer(tab, 3, "Confirm, no change")
  answer(tab, 11, "Close as Repaired")
  expect tab.is_visible("#1 Small holes, Urgent, Not revisited")
  for screen in ["Inspect", "Report"] {
    tab.click(screen)
    expect tab.texts(css(".pin:not(.not-revisited)")) == ["3"]
    expect tab.attribute(css(".finding:not(.not-revisited)"), "data-finding") == "3"

    // #5 is held, and is drawn in both of its places.
    expect tab.count(css(".pin.not-revisited")) == 10 and tab.is_visible(css(".key"))
  }
}

// The sample with a landside boil, which is #12, and small holes that are held at these stations.
fn with_boil_and_holes(stations: [Int]) -> Inspection {
  var made = sample.inspection()
  _ = made.record(finding_at(:boil, :landside, 5000, 5))
  for station in stations {
    _ = made.record(finding_at(:small_holes, :landside, station, 5))
  }

  made
}

// The riverside's #1, #4 and #9 come first.
fn landside_pins(tab: BrowserTab) -> List<Text> { tab.texts(css(".pin"))[3..] }

test "a phone's crowded map labels a boil, and not small holes that are held" {
  tab = open_with(with_boil_and_holes([3050, 3100]))
  tab.resize(390, 800)
  expect tab.is_visible("Only the worst are labeled at this scale.")
  expect landside_pins(tab) == ["2", "5?", "5?", "12", "10"]
}

test "the report's crowded map gives held small holes only the pins that are left over" {
  tab = open_with(with_boil_and_holes(List.filled_by(9, index => 3010 + 10 * index)))
  tab.click("Report")
  expect landside_pins(tab).filter(it => it == "5?" or not it.ends_with("?"))
    == ["2", "3", "5?", "5?", "6", "7", "8", "12", "10", "11"]
  expect landside_pins(tab).size == 13
}

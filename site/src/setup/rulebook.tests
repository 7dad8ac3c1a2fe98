import test_tabs { BrowserTab, css, open_blank_tab }
import ../helpers { totals }

with test_tabs

const sliders: List<Text> = [
  "Seepage path distance",
  "Through opening distance",
  "Thinned section distance",
  "Both faces distance",
  "Same stretch distance",
]

fn open_on_phone() -> BrowserTab {
  tab = open_blank_tab()
  tab.add_touch_screen()
  tab.resize(390, 800)
  tab.visit("/")
  tab.click("Levee & rules")
  tab
}

// Puts a finger on a slider, a share of the way along it. Returns the point, within the slider.
fn touch(tab: BrowserTab, slider: Str, share: F64) -> (F64, F64) {
  box = tab.bounding_box(slider)
  (x, y) = (box.width * share, box.height / 2.0)
  tab.finger_down(slider, x, y)
  (x, y)
}

// The thumbs and the words beside them both give these distances.
fn expect_distances(tab: BrowserTab, feet: [Int]) {
  expect sliders.map(it => tab.value(it)) == feet.map(it => "{it}")
  expect tab.texts(css(".slider output")) == feet.map(it => "within {it} ft")
}

fn repair_length(tab: BrowserTab) -> Text {
  tab.click("Report")
  length = totals(tab)[1]
  tab.click("Levee & rules")
  length
}

test "a swipe up from a slider only scrolls, and a drag along it is one step of Undo" {
  set_time_limit(120s)
  tab = open_on_phone()
  for slider in sliders {
    (x, y) = touch(tab, slider, 0.1)
    top = tab.bounding_box(slider).y
    tab.finger_move(slider, x, y - 80.0)
    tab.finger_up()
    expect tab.bounding_box(slider).y < top
  }

  expect_distances(tab, [100, 50, 75, 25, 50])
  expect tab.is_disabled("Undo")
  tab.reload()
  expect repair_length(tab) == "415 ft"

  (_, y) = touch(tab, sliders[0], 1.0 / 3.0)
  tab.finger_move(sliders[0], tab.bounding_box(sliders[0]).width * 0.1, y)
  tab.finger_up()
  expect_distances(tab, [20, 50, 75, 25, 50])
  expect repair_length(tab) == "325 ft"
  tab.click("Undo")
  expect_distances(tab, [100, 50, 75, 25, 50])
  expect repair_length(tab) == "415 ft" and tab.is_disabled("Undo")
}

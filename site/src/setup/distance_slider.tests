import random
import test_tabs { BrowserTab, css, open_blank_tab }
import ../helpers { totals }

with test_tabs

const sliders: List<Text> = [
  "Seepage path distance",
  "Through opening distance",
  "Thinned section distance",
  "Both faces distance",
  "Same stretch distance",
]

fn open_on_phone() -> BrowserTab {
  tab = open_blank_tab()
  tab.add_touch_screen()
  tab.resize(390, 800)
  tab.visit("/")
  tab.click("Levee & rules")
  tab
}

// Puts a finger on a slider, a share of the way along it. Returns the point, within the slider.
fn touch(tab: BrowserTab, slider: Str, share: F64) -> (F64, F64) {
  box = tab.bounding_box(slider)
  (x, y) = (box.width * share, box.height / 2.0)
  tab.finger_down(slider, x, y)
  (x, y)
}

// The thumbs and the words beside them both give these distances.
fn expect_distances(tab: BrowserTab, feet: [Int]) {
  expect sliders.map(it => tab.value(it)) == feet.map(it => "{it}")
  expect tab.texts(css(".slider output")) == feet.map(it => "within {it} ft")
}

fn repair_length(tab: BrowserTab) -> Text {
  tab.click("Report")
  length = totals(tab).repair
  tab.click("Levee & rules")
  length
}

test "a swipe up from a slider only scrolls, and a drag along it is one step of Undo" {
  set_time_limit(120s)
  tab = open_on_phone()
  for slider in sliders {
    (x, y) = touch(tab, slider, 0.1)
    top = tab.bounding_box(slider).y
    tab.finger_move(slider, x, y - 80.0)
    tab.finger_up()
    expect tab.bounding_box(slider).y < top
  }

  expect_distances(tab, [100, 50, 75, 25, 50])
  expect tab.is_disabled("Undo")
  tab.reload()
  expect repair_length(tab) == "415 ft"

  (_, y) = touch(tab, sliders[0], 1.0 / 3.0)
  tab.finger_move(sliders[0], tab.bounding_box(sliders[0]).width * 0.1, y)
  tab.finger_up()
  expect_distances(tab, [20, 50, 75, 25, 50])
  expect repair_length(tab) == "325 ft"
  tab.click("Undo")
  expect_distances(tab, [100, 50, 75, 25, 50])
  expect repair_length(tab) == "415 ft" and tab.is_disabled("Undo")
}

type Swipe = one_finger | two_fingers | second_finger | interrupted

// Turns the wheel over a slider, until there's room for a swipe above and below it.
fn center(tab: BrowserTab, slider: Str) {
  tab.hover(slider)
  tab.scroll_by(slider, 0.0, tab.bounding_box(slider).y - 400.0)
}

// Swipes up or down, and a little aslant, with a finger somewhere on the slider.
fn swipe(tab: BrowserTab, slider: Str, kind: Swipe, edit dice: random.Rng) {
  center(tab, slider)
  (x, y) = (tab.bounding_box(slider).width * (0.05 + 0.9 * dice.float()), 8.0)
  down = (40.0 + 60.0 * dice.float()) * if dice.below(2) == 0 { 1.0 } else { -1.0 }
  across = down * (dice.float() - 0.5) * 0.6
  beside = css(".slider:has([aria-label='{slider}']) output")
  match kind {
    :one_finger | :interrupted => {
      tab.finger_down(slider, x, y)
      tab.finger_move(slider, x + across, y + down)
    }
    :two_fingers => {
      tab.finger_down(slider, x, y)
      tab.finger_down(beside, 50.0, y, finger: 2)
      tab.finger_move(slider, x + across, y + down)
      tab.finger_move(beside, 50.0 + across, y + down, finger: 2)
      tab.finger_up(finger: 2)
    }
    :second_finger => {
      tab.finger_down(beside, 50.0, y, finger: 2)
      tab.finger_move(beside, 50.0 + across, y + down, finger: 2)
      tab.finger_down(slider, x, y)
    }
  }

  if kind == :interrupted { tab.cancel_touch() } else { tab.finger_up() }
  if kind == :second_finger { tab.finger_up(finger: 2) }
}

test "no swipe changes a distance or leaves a thumb out of place, wherever it begins" {
  set_time_limit(180s)
  kind = each(Swipe.all)
  tab = open_on_phone()
  var dice = random.new(u64(Int(kind)))
  for slider in sliders + sliders {
    swipe(tab, slider, kind, edit dice)
    expect_distances(tab, [100, 50, 75, 25, 50])
    expect tab.is_disabled("Undo")
  }
}

type Setting = key | click | mouse_drag | tap | finger_drag

// Sets a slider to 150 ft, which is its middle, or with a key to its end.
fn set_on_purpose(tab: BrowserTab, slider: Str, way: Setting) {
  middle = tab.bounding_box(slider).width / 2.0
  match way {
    :key => tab.press_in(slider, "end")
    :click => tab.click(slider)
    :mouse_drag => {
      tab.point_at(slider, middle + 30.0, 8.0)
      tab.pointer_down()
      tab.point_at(slider, middle, 70.0)
      tab.pointer_up()
    }
    :tap => tab.tap(slider)
    :finger_drag => {
      (_, y) = touch(tab, slider, 0.7)
      tab.finger_move(slider, middle, y)

      // A finger that has begun to drag may wander off the slider.
      tab.finger_move(slider, middle, y - 70.0)
      tab.finger_up()
    }
  }
}

test "each distance can be set on purpose, straight after a scroll too, as one step of Undo" {
  set_time_limit(180s)
  way = each(Setting.all)
  tab = open_on_phone()
  var dice = random.new(u64(Int(way)))
  for index, slider in sliders {
    swipe(tab, slider, :one_finger, edit dice)
    set_on_purpose(tab, slider, way)
    var expected = [100, 50, 75, 25, 50]
    expected[index] = if way == :key { 300 } else { 150 }
    expect_distances(tab, expected)
    tab.click("Undo")
    expect_distances(tab, [100, 50, 75, 25, 50])
    expect tab.is_disabled("Undo")
  }
}

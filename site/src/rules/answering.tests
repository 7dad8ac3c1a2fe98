import ./examples { press_on }
import ./finding { Length, Status }
import ./follow_up
import ./sample

// #7 was 120 ft long last time. It's saved with one length and perhaps closed, and then a button is
// pressed while the form has another.
fn outcome(saved: Length, is_closed: Bool, typed: Length, button: Button) -> (Status, Int) {
  var source = follow_up.begin(sample.inspection(), none)
  crack = Finding { ..source.findings[6], carried: none }
  _ = source.record(Finding { ..crack, length: saved })
  if is_closed { expect press_on(edit source, 7, :close(:repaired)) }
  expect press(edit source, button, Finding { ..crack, length: typed, note: "Taped" })
  after = source.finding(7) else panic("an answer deletes nothing")
  expect after.note == "Taped"
  (after.status(), after.length)
}

test outcome {
  120, false, 120, :confirm          => (:same, 120)
  120, false, 200, :close(:repaired) => (:closed, 200)
  60, false, 200, :take_back         => (:not_revisited, 120)
  60, true, 200, :take_back          => (:better, 60)
  130, true, 120, :take_back         => (:worse, 130)
  120, true, 200, :take_back         => (:not_revisited, 120)
}

test "no button saves anything for a finding that the form would move" {
  var source = follow_up.begin(sample.inspection(), none)
  before = copy source
  moved = Finding { ..source.findings[0], side: :landside, note: "Moved" }
  button = each(Button.confirm, :close(:repaired), :take_back)
  expect not press(edit source, button, moved) and source == before
}

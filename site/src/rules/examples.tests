// Findings and answers for tests that need no page.
import ./answering { Button }
import ./finding { Condition, Finding, Placed, Side }
import ./inspection { Inspection }
import ./span { Span }
import ./survey { Mark }

// A finding on a levee whose stations are its feet.
pub fn placed(id: Int, condition: Condition, side: Side, from: Int, to: Int) -> Placed {
  finding = Finding {
    id,
    condition,
    side,
    position: :station(Mark { station: from }),
    length: to - from,
  }

  Placed { finding, span: Span { from, to } }
}

// Presses an answer button with nothing typed in the form. Returns false if there's no answer.
pub fn press_on(edit source: Inspection, id: Int, button: Button) -> Bool {
  unchanged = source.finding(id) else return false
  answering.press(edit source, button, unchanged)
}

// Findings and answers for tests that need no page.
import ./answering { Button }
import ./finding { Condition, Finding, Length, Placed, Side, unsaved_id }
import ./inspection { Inspection }
import ./span { Span }
import ./station { Station }
import ./survey { Mark }

// A finding at a station, which hasn't been saved.
pub fn finding_at(condition: Condition, side: Side, station: Station, length: Length) -> Finding {
  Finding { id: unsaved_id, condition, side, position: :station(Mark { station }), length }
}

// A finding on a levee whose stations are its feet.
pub fn placed(id: Int, condition: Condition, side: Side, from: Int, to: Int) -> Placed {
  finding = Finding { ..finding_at(condition, side, from, to - from), id }
  Placed { finding, span: Span { from, to } }
}

// Presses an answer button with nothing typed in the form. Returns false if there's no answer.
pub fn press_on(edit source: Inspection, id: Int, button: Button) -> Bool {
  unchanged = source.finding(id) else return false
  answering.press(edit source, button, unchanged)
}

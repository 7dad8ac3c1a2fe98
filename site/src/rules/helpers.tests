import ./finding { Condition, Finding, Placed, Side }
import ./span { Span }
import ./survey { Mark }

// A finding on a levee whose stations are its feet.
pub fn placed(id: Int, condition: Condition, side: Side, from: Int, to: Int) -> Placed {
  finding = Finding {
    id,
    condition,
    side,
    position: :station(Mark { station: from }),
    length: to - from,
  }

  Placed { finding, span: Span { from, to } }
}

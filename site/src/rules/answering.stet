// What the form's answer buttons do to a carried finding.
import ./finding { Answer, Carried, Closure, Finding }
import ./inspection { Inspection }
import ./levee { Levee }

pub type Button = confirm | close(Closure) | take_back

// Presses a button while the form holds `typed`, which is saved along with the answer. Returns
// false if there's no answer.
// allow(slow-guard): an inspection has a few hundred findings at most.
pub fn press(edit source: Inspection, button: Button, typed: Finding) -> Bool {
  claim result
    == ((old source).finding(typed.id) is some(it)
      and has_stayed_put(it, typed, source.levee)
      and it.status() != :new
      and (button is not :close(_) or typed.has_place_on(source.levee)))
  claim identical(source, Inspection { ..old source, findings: source.findings })
  claim source.findings.size == old source.findings.size
  claim every index, it in old source.findings {
    if it.id != typed.id or not has_stayed_put(it, typed, source.levee) {
      source.findings[index] == it
    } else if result {
      is_answered_as(it, typed, button, source.findings[index])
    } else {
      source.findings[index] == it.amended(typed)
    }
  }

  // No answer moves a finding, or loses its note.
  claim every index, it in old source.findings {
    has_stayed_put(it, source.findings[index], source.levee)
  }

  claim if result { source.finding(typed.id)?.note == typed.note }

  // Taking back a closure keeps what was closed, whatever a form that was open meanwhile has in it.
  claim every index, it in old source.findings {
    if it.is_closed() and button == :take_back {
      (source.findings[index].condition, source.findings[index].length) == (it.condition, it.length)
    }
  }

  index = source.findings.find_where(it => it.id == typed.id) else return false
  saved = source.findings[index]
  if saved.is_moved_by(typed.side, typed.position, source.levee) { return false }

  // A held finding can't be closed, since nobody knows which place was looked at.
  is_allowed = button is not :close(_) or typed.has_place_on(source.levee)
  if is_allowed and answered(saved, button, typed) is some(after) {
    source.findings[index] = after
    return true
  }

  // What was typed is still saved, as Save changes would save it.
  source.findings[index] = saved.amended(typed)
  false
}

// It's none for a New finding, which has no last time to be compared with.
fn answered(saved: Finding, button: Button, typed: Finding) -> Finding? {
  last = try saved.carried
  has_changed = (saved.condition, saved.length) != (last.condition, last.length)
  (answer, condition, length) = match button {
    :confirm => (Answer.revisited, typed.condition, typed.length)
    :close(reason) => (Answer.closed(reason), typed.condition, typed.length)
    // Only the closure is taken back, so that what was seen today isn't lost.
    :take_back if saved.is_closed() and has_changed =>
      (Answer.revisited, saved.condition, saved.length)
    :take_back => (Answer.not_yet, last.condition, last.length)
  }

  Finding { ..typed, condition, length, carried: Carried { ..last, answer } }
}

spec fn is_answered_as(before: Finding, typed: Finding, button: Button, after: Finding) -> Bool {
  last = after.carried else return false
  (seen, last_time) = ((after.condition, after.length), (last.condition, last.length))
  is_as_pressed = match button {
    :confirm => last.answer == :revisited and seen == (typed.condition, typed.length)
    :close(reason) => last.answer == :closed(reason) and seen == (typed.condition, typed.length)
    :take_back => seen
        == (if before.is_closed() { (before.condition, before.length) } else { last_time })
      and last.answer == (if seen == last_time { Answer.not_yet } else { :revisited })
  }

  is_as_pressed
    and after.remembers_as(before)
    and (after.id, after.side, after.position, after.note)
      == (typed.id, typed.side, typed.position, typed.note)
}

// One that has no place may be told which place its station means.
spec fn has_stayed_put(before: Finding, after: Finding, ground: Levee) -> Bool {
  is_same_station = before.position is :station(was)
    and after.position is :station(now)
    and was.station == now.station
  is_nowhere = every foot: Int { not before.lies_at(ground, foot) }
  after.side == before.side
    and (after.position == before.position or (is_same_station and is_nowhere))
}

// Closing a finding by mistake loses nothing that was seen.
pub proof fn reopens_as_closed(finding: Finding, reason: Closure) {
  require finding.carried is not none
  claim answered(finding, :close(reason), finding) is some(closed)
    and answered(closed, :take_back, closed) is some(reopened)
    and Finding { ..reopened, carried: none } == Finding { ..finding, carried: none }
    and (reopened.status() == :worse) == (answered(finding, :confirm, finding)?.status() == :worse)
}

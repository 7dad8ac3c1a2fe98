// All that's saved. The report is worked out from this afresh after each change.
import json { Json }
import time
import ./crossing { Distances }
import ./finding { Answer, Closure, Finding, Status }
import ./levee { Landmark, Levee }
import ./survey { Mark }

// What goes at the top of the report.
pub data Cover { inspector: Text = "", date: time.Date? = none, high_water: Text = "" }

// The inspection that was followed up, as it stood then.
pub data Previous { date: time.Date?, repair_feet: Int } where repair_feet >= 0

pub data Inspection {
  cover: Cover = Cover {},
  levee: Levee,
  distances: Distances = Distances {},
  findings: List<Finding> = [],
  // A number isn't used again after a deletion, since it may already be on a flag in the ground.
  next_id: Int = 1,
  previous: Previous? = none,
}
  where next_id >= 1
    and findings.all(it => 1 <= it.id < next_id)
    and Set.of(findings.map(it => it.id)).size == findings.size
    and (previous is not none or findings.all(it => it.carried is none))

pub Inspection is Json

// The next inspection of the same levee.
pub fn Inspection.start_over(self, today: time.Date?) -> Inspection {
  Inspection {
    cover: Cover { inspector: @cover.inspector, date: today },
    levee: copy @levee,
    distances: @distances,
    previous: none,
  }
}

pub fn Inspection.is_follow_up(self) -> Bool { @previous is not none }

pub fn Inspection.finding(self, id: Int) -> Finding? { @findings.first_where(it => it.id == id) }

// The findings that have a status, in order of number.
pub fn Inspection.with_status(self, status: Status) -> List<Finding> {
  claim is_permutation(result, @findings.filter(it => it.status() == status))
  claim every index in 1..result.size { result[index - 1].id <= result[index].id }

  @findings.filter(it => it.status() == status).sorted_by(it => it.id)
}

// Amends the finding that has this id, or if there's none, adds a New one under the next number.
// Returns the number that it ends up with.
// allow(slow-guard): an inspection has a few hundred findings at most.
pub fn Inspection.record(edit self, take entry: Finding) -> Int {
  claim @findings.has((old self).finding(entry.id)?.amended(entry)
    else Finding { ..entry, id: result, carried: none })
  claim every it in old @findings { it.id == entry.id or @findings.has(it) }
  claim if (old @findings).any(it => it.id == entry.id) {
    result == entry.id and @findings.size == old @findings.size and @next_id == old @next_id
  } else {
    result == old @next_id and @findings.size == old @findings.size + 1 and @next_id == result + 1
  }

  claim identical(self, Inspection { ..old self, findings: @findings, next_id: @next_id })

  if @findings.find_where(it => it.id == entry.id) is some(index) {
    @findings[index] = @findings[index].amended(entry)
    return entry.id
  }

  id = @next_id
  @next_id += 1

  @findings.push(Finding { ..entry, id, carried: none })
  id
}

// Does nothing to a finding that was carried.
// allow(slow-guard): an inspection has a few hundred findings at most.
pub fn Inspection.delete(edit self, id: Int) {
  claim @findings == (old @findings).filter(it => it.id != id or it.carried is not none)
  claim identical(self, Inspection { ..old self, findings: @findings })

  @findings.retain(it => it.id != id or it.carried is not none)
}

// Answers a carried finding, or with `:not_yet` takes its answer back. Returns false if it can't. A
// held finding can't be closed, since nobody knows which place was looked at.
// allow(slow-guard): an inspection has a few hundred findings at most.
pub fn Inspection.answer(edit self, id: Int, answer: Answer) -> Bool {
  claim result
    == ((old self).finding(id) is some(it)
      and it.status() != :new
      and (answer is not :closed(_) or it.has_place_on(@levee)))
  claim identical(self, Inspection { ..old self, findings: @findings })
  claim @findings.size == old @findings.size
  claim every index, it in old @findings {
    if result and it.id == id {
      is_answered_as(it, @findings[index], answer)
    } else {
      @findings[index] == it
    }
  }

  index = @findings.find_where(it => it.id == id) else return false
  if answer is :closed(_) and not @findings[index].has_place_on(@levee) { return false }
  @findings[index] = @findings[index].answered(answer) else return false
  true
}

spec fn is_answered_as(before: Finding, after: Finding, answer: Answer) -> Bool {
  last = after.carried else return false
  is_reopened = answer == :not_yet and before.is_closed()
  has_changed = (before.condition, before.length) != (last.condition, last.length)
  last.answer == (if is_reopened and has_changed { Answer.revisited } else { answer })
    and after.remembers_as(before)
    and (after.id, after.side, after.position, after.note)
      == (before.id, before.side, before.position, before.note)
    and (after.condition, after.length)
      == if answer == :not_yet and not is_reopened {
        (last.condition, last.length)
      } else {
        (before.condition, before.length)
      }
}

// Closing a finding by mistake loses nothing that was seen.
pub proof fn reopens_as_closed(entry: Finding, reason: Closure) {
  require entry.carried is not none
  claim entry.answered(:closed(reason)) is some(closed)
    and closed.answered(:not_yet) is some(reopened)
    and Finding { ..reopened, carried: none } == Finding { ..entry, carried: none }
    and (reopened.status() == :worse) == (entry.answered(:revisited)?.status() == :worse)
}

// What the form's answer buttons do. Whatever has been typed, such as a note on the repair, is
// saved along with the answer, unless it would move the finding. Returns false if there's no
// answer.
pub fn Inspection.answer_with(edit self, typed: Finding, answer: Answer) -> Bool {
  claim every index, it in old @findings { has_stayed_put(it, @findings[index], @levee) }
  claim if result { @finding(typed.id)?.note == typed.note }

  // Taking back a closure keeps what was closed, whatever a form that was open meanwhile has in it.
  claim every index, it in old @findings {
    if it.is_closed() and answer == :not_yet {
      (@findings[index].condition, @findings[index].length) == (it.condition, it.length)
    }
  }

  // A carried finding that's left where it is can always be confirmed.
  claim if answer == :revisited and (old self).finding(typed.id) is some(it) {
    result or it.status() == :new or not has_stayed_put(it, typed, @levee)
  }

  saved = @finding(typed.id) else return false
  if saved.is_moved_by(typed.side, typed.position, @levee) { return false }
  kept = if saved.is_closed() and answer == :not_yet { saved } else { typed }
  _ = @record(Finding { ..typed, condition: kept.condition, length: kept.length })
  @answer(typed.id, answer)
}

// One that has no place may be told which place its station means.
spec fn has_stayed_put(before: Finding, after: Finding, ground: Levee) -> Bool {
  is_same_station = before.position is :station(was)
    and after.position is :station(now)
    and was.station == now.station
  is_nowhere = every foot: Int { not before.lies_at(ground, foot) }
  after.side == before.side
    and (after.position == before.position or (is_same_station and is_nowhere))
}

pub fn Inspection.measured_from(self, landmark_id: Int) -> List<Finding> {
  @findings.filter(it => it.position is :landmark(id, _, _) and id == landmark_id)
}

// Changes the landmark that has this id, or if there's none, adds one. A file that was opened may
// have findings whose landmark is missing, and a new one mustn't be taken for it.
// allow(slow-guard): a levee has a few dozen landmarks at most.
pub fn Inspection.put_landmark(edit self, id: Int?, name: Str, mark: Mark) {
  claim @levee.landmarks.any(it => it.name == name and it.mark == mark)
  claim @findings == old @findings and @levee.survey == old @levee.survey

  // No other landmark's findings move.
  claim every it in @findings {
    if it.position is :landmark(other, _, _) and other != id {
      @levee.landmark(other) == (old @levee).landmark(other)
    }
  }

  if @levee.landmarks.find_where(it => it.id == id) is some(index) {
    @levee.landmarks[index] = Landmark { id: @levee.landmarks[index].id, name, mark }
    return
  }

  @levee.landmarks.push(Landmark { id: @unused_landmark_id(), name, mark })
}

// Does nothing while a finding is measured from the landmark.
// allow(slow-guard): a levee has a few dozen landmarks at most.
pub fn Inspection.remove_landmark(edit self, id: Int) {
  claim @findings == old @findings and @levee.survey == old @levee.survey
  claim if @measured_from(id).is_empty() { @levee.landmark(id) is none }

  // No finding loses its place.
  claim every it in @findings {
    if it.position is :landmark(used, _, _) { @levee.landmark(used) == (old @levee).landmark(used) }
  }

  if @measured_from(id).is_empty() { @levee.landmarks.retain(it => it.id != id) }
}

fn Inspection.unused_landmark_id(self) -> Int {
  claim every it in @levee.landmarks { it.id < result }
  claim every it in @findings {
    if it.position is :landmark(id, _, _) { id < result }
  }

  var highest = max(@levee.landmarks.map(it => it.id).max() else 0, 0)
  for it in @findings {
    if it.position is :landmark(id, _, _) { highest = max(highest, id) }
  }

  highest + 1
}

// All that's saved. The report is worked out from this afresh after each change.
import json { Json }
import time
import ./crossing { Distances }
import ./finding { Finding, Status }
import ./levee { Landmark, Levee }
import ./survey { Mark }

// What goes at the top of the report.
pub data Cover { inspector: Text = "", date: time.Date? = none, high_water: Text = "" }

// The inspection that was followed up, as it stood then.
pub data Previous { date: time.Date?, repair_feet: Int } where repair_feet >= 0

pub data Inspection {
  cover: Cover = Cover {},
  levee: Levee,
  distances: Distances = Distances {},
  findings: List<Finding> = [],
  // A number isn't used again after a deletion, since it may already be on a flag in the ground.
  next_id: Int = 1,
  previous: Previous? = none,
}
  where next_id >= 1
    and findings.all(it => 1 <= it.id < next_id)
    and Set.of(findings.map(it => it.id)).size == findings.size
    and (previous is not none or findings.all(it => it.carried is none))

pub Inspection is Json

// The next inspection of the same levee.
pub fn Inspection.start_over(self, today: time.Date?) -> Inspection {
  Inspection {
    cover: Cover { inspector: @cover.inspector, date: today },
    levee: copy @levee,
    distances: @distances,
    previous: none,
  }
}

pub fn Inspection.is_follow_up(self) -> Bool { @previous is not none }

pub fn Inspection.finding(self, id: Int) -> Finding? { @findings.first_where(it => it.id == id) }

// The findings that have a status, in order of number.
pub fn Inspection.with_status(self, status: Status) -> List<Finding> {
  claim is_permutation(result, @findings.filter(it => it.status() == status))
  claim every index in 1..result.size { result[index - 1].id <= result[index].id }

  @findings.filter(it => it.status() == status).sorted_by(it => it.id)
}

// Amends the finding that has this id, or if there's none, adds a New one under the next number.
// Returns the number that it ends up with.
// allow(slow-guard): an inspection has a few hundred findings at most.
pub fn Inspection.record(edit self, take finding: Finding) -> Int {
  claim @findings.has((old self).finding(finding.id)?.amended(finding)
    else Finding { ..finding, id: result, carried: none })
  claim every it in old @findings { it.id == finding.id or @findings.has(it) }
  claim if (old @findings).any(it => it.id == finding.id) {
    result == finding.id and @findings.size == old @findings.size and @next_id == old @next_id
  } else {
    result == old @next_id and @findings.size == old @findings.size + 1 and @next_id == result + 1
  }

  claim identical(self, Inspection { ..old self, findings: @findings, next_id: @next_id })

  if @findings.find_where(it => it.id == finding.id) is some(index) {
    @findings[index] = @findings[index].amended(finding)
    return finding.id
  }

  id = @next_id
  @next_id += 1

  @findings.push(Finding { ..finding, id, carried: none })
  id
}

// Does nothing to a finding that was carried.
// allow(slow-guard): an inspection has a few hundred findings at most.
pub fn Inspection.delete(edit self, id: Int) {
  claim @findings == (old @findings).filter(it => it.id != id or it.carried is not none)
  claim identical(self, Inspection { ..old self, findings: @findings })

  @findings.retain(it => it.id != id or it.carried is not none)
}

pub fn Inspection.measured_from(self, landmark_id: Int) -> List<Finding> {
  @findings.filter(it => it.position is :landmark(id, _, _) and id == landmark_id)
}

// Changes the landmark that has this id, or if there's none, adds one. A file that was opened may
// have findings whose landmark is missing, and a new one mustn't be taken for it.
// allow(slow-guard): a levee has a few dozen landmarks at most.
pub fn Inspection.put_landmark(edit self, id: Int?, name: Str, mark: Mark) {
  claim @levee.landmarks.any(it => it.name == name and it.mark == mark)
  claim @findings == old @findings and @levee.survey == old @levee.survey

  // No other landmark's findings move.
  claim every it in @findings {
    if it.position is :landmark(other, _, _) and other != id {
      @levee.landmark(other) == (old @levee).landmark(other)
    }
  }

  if @levee.landmarks.find_where(it => it.id == id) is some(index) {
    @levee.landmarks[index] = Landmark { id: @levee.landmarks[index].id, name, mark }
    return
  }

  @levee.landmarks.push(Landmark { id: @unused_landmark_id(), name, mark })
}

// Does nothing while a finding is measured from the landmark.
// allow(slow-guard): a levee has a few dozen landmarks at most.
pub fn Inspection.remove_landmark(edit self, id: Int) {
  claim @findings == old @findings and @levee.survey == old @levee.survey
  claim if @measured_from(id).is_empty() { @levee.landmark(id) is none }

  // No finding loses its place.
  claim every it in @findings {
    if it.position is :landmark(used, _, _) { @levee.landmark(used) == (old @levee).landmark(used) }
  }

  if @measured_from(id).is_empty() { @levee.landmarks.retain(it => it.id != id) }
}

fn Inspection.unused_landmark_id(self) -> Int {
  claim every it in @levee.landmarks { it.id < result }
  claim every it in @findings {
    if it.position is :landmark(id, _, _) { id < result }
  }

  var highest = max(@levee.landmarks.map(it => it.id).max() else 0, 0)
  for it in @findings {
    if it.position is :landmark(id, _, _) { highest = max(highest, id) }
  }

  highest + 1
}

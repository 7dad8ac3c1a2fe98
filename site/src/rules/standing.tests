import random
import ./crossing { Distances }
import ./examples { finding_at }
import ./finding { Condition, Side }
import ./inspection { Inspection }
import ./invented
import ./levee { Landmark, Levee, Position }
import ./model { Model, levels }
import ./sample
import ./survey { Choice, Mark, Reach, Survey }

test "a held finding is rated at each place that it could be, even against another that's held" {
  var source = sample.inspection()
  report = Report.of(source)
  expect worst_case(report.held[0], report) == :emergency

  source.delete(4)
  alone = Report.of(source)
  expect worst_case(alone.held[0], alone) == :routine

  _ = source.record(finding_at(:small_holes, :riverside, 3310, 40))
  both = Report.of(source)
  expect both.held.map(it => worst_case(it, both).label) == ["Urgent", "Urgent"]
}

// 0+00 to 5+00 are used three times: from foot 0, from foot 500 and from foot 1,000.
const thrice = Survey { reaches: List.filled(3, Reach { first: 0, last: 500 }) }

fn record_at(edit source: Inspection, condition: Condition, side: Side, position: Position) {
  _ = source.record(Finding { ..finding_at(condition, side, 0, 10), position })
}

test "an emergency shows, whichever of a held finding's places it's at" {
  var source = Inspection { levee: Levee { name: "", survey: thrice, landmarks: [] } }
  record_at(edit source, :soft_ground, :landside, :station(Mark { station: 200 }))
  emergency_at = each(200, 700, 1200)
  for foot in [200, 700, 1200] {
    condition = if foot == emergency_at { Condition.collapsed_den } else { :small_holes }
    record_at(edit source, condition, :riverside, :station(thrice.mark_at(foot + 60)))
  }

  report = Report.of(source)
  expect worst_case(report.held[0], report) == :emergency
  expect worst_case(report.held[0], Report.of(Inspection {
    ..source,
    distances: Distances { seepage_path: 49 },
  })) == :watch
}

test "an emergency shows when it's the finding's landmark that has to be clarified" {
  gate = Landmark { id: 1, name: "Gate", mark: Mark { station: 200 } }
  var source = Inspection { levee: Levee { name: "", survey: thrice, landmarks: [gate] } }
  record_at(edit source, :soft_ground, :landside, :landmark(1, 250, :upstream))
  record_at(edit source, :collapsed_den, :riverside, :station(thrice.mark_at(450)))
  report = Report.of(source)
  expect worst_case(report.held[0], report) == :emergency

  // From the first of the gate's three places, it would be off the levee.
  expect report.held[0].candidates.map(it => it.span.from) == [450, 950]
}

test "an emergency shows when a finding is held for running past the end of the levee" {
  var source = Inspection { levee: Levee { name: "", survey: thrice, landmarks: [] } }
  record_at(edit source, :soft_ground, :landside, :station(thrice.mark_at(1495)))
  record_at(edit source, :collapsed_den, :riverside, :station(thrice.mark_at(1480)))
  report = Report.of(source)
  expect worst_case(report.held[0], report) == :emergency
  expect report.held[0].candidates.map(it => it.span.from) == [1495]
}

// Answers the question about a station, if there is one, by the luck of the draw.
fn answer(edit mark: Mark, line: Survey, edit dice: random.Rng) {
  _ = line.locate(mark) catch problem {
    :unclear(among) = problem else return
    mark.chosen = Choice { foot: among[dice.below(among.size)], among }
  }
}

test "however the questions are answered, no held finding is worse than was said" (
  seed: u64,
  luck: u64,
) {
  source = invented.inspection(seed)
  var (answered, dice) = (copy source, random.new(luck))
  for edit it in answered.levee.landmarks { answer(edit it.mark, source.levee.survey, edit dice) }
  for edit it in answered.findings {
    if edit it.position is :station(mark) { answer(edit mark, source.levee.survey, edit dice) }
  }

  draft = Report.of(source)
  for rated in Report.of(answered).members() {
    waiting = draft.held.first_where(it => it.finding.id == rated.placed.finding.id) else continue
    expect rated.priority.rank() <= worst_case(waiting, draft).rank()
  }
}

// A finding's number, priority, whether it's held, and each foot where it may start.
fn summary(standing: Standing) -> (Int, Text, Bool, List<Int>) {
  starts: List<Int> = match standing.place {
    :placed(span) => [span.from]
    :held(_, possible) => possible.map(it => it.from)
    :nowhere(_) => []
  }

  (standing.finding.id, standing.priority.label, standing.is_held(), starts)
}

test "each finding that isn't closed stands where the slow model has it" (seed: u64) {
  source = invented.followed_up(seed, each(0, 1))
  (found, slow) = (standings_in(Report.of(source)).map(summary), Model.of(source))
  expect found.size == slow.spots().size + slow.waiting.size
  for it in slow.spots() {
    expect found.has((it.finding.id, levels[it.level], false, [it.from]))
  }

  for it in slow.waiting {
    expect found.has((it.finding.id, levels[it.worst], true, it.spots.map(spot => spot.from)))
  }
}

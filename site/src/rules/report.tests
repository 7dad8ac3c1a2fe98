import random
import ./crossing { Rule }
import ./finding { Condition, Side }
import ./invented
import ./levee { Landmark, Position }
import ./model { Model, levels }
import ./priority { repair_priorities }
import ./sample
import ./survey { Choice, Mark, Reach, Survey }

fn summary(stretch: Stretch) -> (List<Int>, Text, Int, Int) {
  (
    stretch.members.map(it => it.placed.finding.id),
    stretch.priority.label,
    stretch.repair_feet,
    stretch.watch_feet,
  )
}

test "the sample's report is as worked out by hand" {
  report = Report.of(sample.inspection())
  expect report.stretches.map(summary) == [
    ([1, 2], "Urgent", 90, 0),
    ([3], "Watch", 0, 80),
    ([4], "Urgent", 20, 0),
    ([6, 7, 8], "Routine", 200, 15),
    ([9, 10], "Urgent", 105, 0),
    ([11], "Watch", 0, 70),
  ]
  expect (report.logged_feet(), report.repair_feet(), report.watch_feet()) == (640, 415, 165)
  expect repair_priorities.map(it => report.feet_at(it)) == [0, 215, 200]
  expect report.held.map(it => (it.finding.id, it.problem))
    == [(5, Problem.unclear(3310, [2310, 2710]))]
}

test "a held finding is rated at each place that it could be, even against another that's held" {
  var source = sample.inspection()
  report = Report.of(source)
  expect report.at_worst(report.held[0], source.distances) == :emergency

  source.delete(4)
  alone = Report.of(source)
  expect alone.at_worst(alone.held[0], source.distances) == :routine

  _ = source.record(Finding {
    ..alone.held[0].finding,
    id: 0,
    condition: :small_holes,
    side: :riverside,
  })

  both = Report.of(source)
  expect both.held.map(it => both.at_worst(it, source.distances).label) == ["Urgent", "Urgent"]
}

// 0+00 to 5+00 are used three times: from foot 0, from foot 500 and from foot 1,000.
const thrice = Survey { reaches: List.filled(3, Reach { first: 0, last: 500 }) }

fn record_at(edit source: Inspection, condition: Condition, side: Side, position: Position) {
  _ = source.record(Finding { id: 0, condition, side, position, length: 10 })
}

test "an emergency shows, whichever of a held finding's places it's at" {
  var source = Inspection { levee: Levee { name: "", survey: thrice, landmarks: [] } }
  record_at(edit source, :soft_ground, :landside, :station(Mark { station: 200 }))
  emergency_at = each(200, 700, 1200)
  for foot in [200, 700, 1200] {
    condition = if foot == emergency_at { Condition.collapsed_den } else { :small_holes }
    record_at(edit source, condition, :riverside, :station(thrice.mark_at(foot + 60)))
  }

  report = Report.of(source)
  expect report.at_worst(report.held[0], source.distances) == :emergency
  expect report.at_worst(report.held[0], Distances { seepage_path: 49 }) == :watch
}

test "an emergency shows when it's the finding's landmark that has to be clarified" {
  gate = Landmark { id: 1, name: "Gate", mark: Mark { station: 200 } }
  var source = Inspection { levee: Levee { name: "", survey: thrice, landmarks: [gate] } }
  record_at(edit source, :soft_ground, :landside, :landmark(1, 250, :upstream))
  record_at(edit source, :collapsed_den, :riverside, :station(thrice.mark_at(450)))
  report = Report.of(source)
  expect report.at_worst(report.held[0], source.distances) == :emergency

  // From the first of the gate's three places, it would be off the levee.
  expect report.held[0].candidates.map(it => it.span.from) == [450, 950]
}

test "an emergency shows when a finding is held for running past the end of the levee" {
  var source = Inspection { levee: Levee { name: "", survey: thrice, landmarks: [] } }
  record_at(edit source, :soft_ground, :landside, :station(thrice.mark_at(1495)))
  record_at(edit source, :collapsed_den, :riverside, :station(thrice.mark_at(1480)))
  report = Report.of(source)
  expect report.at_worst(report.held[0], source.distances) == :emergency
  expect report.held[0].candidates.map(it => it.span.from) == [1495]
}

type SmallFoot = Int where 0 <= it <= 599
type SmallLength = Int where 1 <= it <= 90
data Sighting { condition: Condition, side: Side, from: SmallFoot, length: SmallLength }

fn inspection_of(sightings: [Sighting], distances: Distances) -> Inspection {
  survey = Survey { reaches: [Reach { first: 0, last: 700 }] }
  var made = Inspection { levee: Levee { name: "", survey, landmarks: [] }, distances }
  for it in sightings {
    position = Position.station(Mark { station: it.from })
    _ = made.record(Finding {
      id: 0,
      condition: it.condition,
      side: it.side,
      position,
      length: it.length,
    })
  }

  made
}

// A slow model. It paints the ground between each two findings that belong together, in half feet
// so that neighbors don't run into each other, and reads the stretches off the paint.
fn painted_spans(placed: [Placed], distances: Distances) -> List<(Int, Int)> {
  var paint = List.filled(1402, false)
  for one in placed {
    for other in placed {
      is_near = one.span.gap_to(other.span) <= distances.same_stretch
      if not is_near and between(one, other, distances) is none { continue }
      for half in one.span.from * 2..=other.span.to * 2 { paint[half] = true }
    }
  }

  var spans = List<(Int, Int)>(), start = 0
  for half in 0..1401 {
    if paint[half] and (half == 0 or not paint[half - 1]) { start = half / 2 }
    if paint[half] and not paint[half + 1] { spans.push((start, half / 2)) }
  }

  spans
}

test "the stretches are those of a slow model" (sightings: List<Sighting>, distances: Distances) {
  source = inspection_of(sightings[..min(sightings.size, 8)], distances)
  placed = source.findings.map(it => it.place_on(source.levee))
  spans = Report.of(source).stretches.map(it => (it.span.from, it.span.to))
  expect spans == painted_spans(placed, distances)
}

test "the order in which findings were recorded makes no difference" (sightings: List<Sighting>) {
  forward = Report.of(inspection_of(sightings, Distances {})).stretches
  backward = Report.of(inspection_of(sightings.reversed(), Distances {})).stretches
  expect forward.map(it => (it.span, it.priority, it.repair_feet, it.watch_feet))
    == backward.map(it => (it.span, it.priority, it.repair_feet, it.watch_feet))
}

test "the whole report is that of a slow model, on a levee with jumps" (seed: u64) {
  source = invented.followed_up(seed, each(0, 1, 3))
  (report, expected) = (Report.of(source), Model.of(source))
  expect report.stretches.map(
    it => (it.span.from, it.span.to, it.priority.label, it.repair_feet, it.watch_feet)
  ) == expected.groups.map(it => (it.from, it.to, levels[it.level][..], it.repair, it.watch))
  expect report.stretches.map(stretch => repair_priorities.map(it => stretch.feet_at(it)))
    == expected.groups.map(it => it.split)
  expect repair_priorities.map(it => report.feet_at(it)) == expected.split()
  expect report.members().map(it => (it.placed.finding, it.placed.span.from, it.priority.label))
    == expected.spots().map(it => (it.finding, it.from, levels[it.level][..]))
  expect report.crossings()
      .map(it => (it.rule.label, it.riverside.finding.id, it.landside.finding.id))
    == expected.groups.flat_map(it => it.pairs).map(it => (it.rule[..], it.riverside, it.landside))
  expect report.held.map(it => (it.finding, report.at_worst(it, source.distances).label))
    == expected.waiting.map(it => (it.finding, levels[it.worst][..]))
  expect report.closed == expected.closed
}

// The page tests use these same few, so they'd be of little use if they were all tame.
test "the first invented inspections have every awkward case between them" {
  var seen = Set<Text>()
  for seed in 0..invented.few {
    source = invented.inspection(u64(seed))
    report = Report.of(source)
    for it in report.stretches {
      seen.add(it.priority.label)
      if it.logged_feet() > it.repair_feet + it.watch_feet { seen.add("overlap") }
      if it.repair_feet > 0 and it.watch_feet > 0 { seen.add("both lengths") }
      if repair_priorities.count(priority => it.feet_at(priority) > 0) > 1 { seen.add("mixed") }
      if it.members.any(
        rated => rated.priority != :watch
          and it.feet_at(rated.priority) < rated.placed.span.length()
      ) {
        seen.add("a repair under a worse one")
      }

      if it.crossings().size > 1 { seen.add("several pairs") }
      if it.members[0].priority != it.priority { seen.add("worst isn't first") }
      if it.members[it.members.size - 1].priority != it.priority { seen.add("worst isn't last") }
      if source.levee.survey.label(it.span.to)
          != source.levee.survey.label(it.span.to, facing: :back) {
        seen.add("ends at a jump")
      }
    }

    for it in report.crossings() { seen.add(it.rule.label) }
    for it in report.held {
      worst = report.at_worst(it, source.distances)
      if worst != report.at_worst(it, Distances {}) { seen.add("distances matter") }
      if it.problem == :lost_landmark and worst != it.finding.condition.priority {
        seen.add("raised by a landmark")
      }

      if it.problem is :no_such_station(_) { seen.add("nowhere") }
    }
  }

  cases: List<Text> = [
    "overlap",
    "both lengths",
    "mixed",
    "a repair under a worse one",
    "several pairs",
    "worst isn't first",
    "worst isn't last",
    "ends at a jump",
    "distances matter",
    "raised by a landmark",
    "nowhere",
  ]
  expect (cases + levels + Rule.all.map(it => "{it.label}")).filter(it => not seen.has(it)) == []
}

// Answers the question about a station, if there is one, by the luck of the draw.
fn answer(edit mark: Mark, line: Survey, edit dice: random.Rng) {
  _ = line.locate(mark) catch problem {
    :unclear(among) = problem else return
    mark.chosen = Choice { foot: among[dice.below(among.size)], among }
  }
}

test "however the questions are answered, no held finding is worse than was said" (
  seed: u64,
  luck: u64,
) {
  source = invented.inspection(seed)
  var (answered, dice) = (copy source, random.new(luck))
  for edit it in answered.levee.landmarks { answer(edit it.mark, source.levee.survey, edit dice) }
  for edit it in answered.findings {
    if edit it.position is :station(mark) { answer(edit mark, source.levee.survey, edit dice) }
  }

  draft = Report.of(source)
  for rated in Report.of(answered).members() {
    waiting = draft.held.first_where(it => it.finding.id == rated.placed.finding.id) else continue
    expect rated.priority.rank() <= draft.at_worst(waiting, source.distances).rank()
  }
}

import ./crossing { Rule }
import ./examples { finding_at }
import ./finding { Condition, Side }
import ./invented
import ./model { Model, levels }
import ./priority { repair_priorities }
import ./sample
import ./standing { Standing }
import ./survey { Reach, Survey }

fn summary(stretch: Stretch) -> (List<Int>, Text, Int, Int) {
  (
    stretch.members.map(it => it.placed.finding.id),
    stretch.priority.label,
    stretch.repair_feet(),
    stretch.watch_feet(),
  )
}

test "the sample's report is as worked out by hand" {
  report = Report.of(sample.inspection())
  expect report.stretches.map(summary) == [
    ([1, 2], "Urgent", 90, 0),
    ([3], "Watch", 0, 80),
    ([4], "Urgent", 20, 0),
    ([6, 7, 8], "Routine", 200, 15),
    ([9, 10], "Urgent", 105, 0),
    ([11], "Watch", 0, 70),
  ]
  expect (report.logged_feet(), report.repair_feet(), report.watch_feet()) == (640, 415, 165)
  expect repair_priorities.map(it => report.feet_at(it)) == [0, 215, 200]
  expect report.held.map(it => (it.finding.id, it.problem))
    == [(5, Problem.unclear(3310, [2310, 2710]))]
}

type SmallFoot = Int where 0 <= it <= 599
type SmallLength = Int where 1 <= it <= 90
data Sighting { condition: Condition, side: Side, from: SmallFoot, length: SmallLength }

fn inspection_of(sightings: [Sighting], distances: Distances) -> Inspection {
  survey = Survey { reaches: [Reach { first: 0, last: 700 }] }
  var made = Inspection { levee: Levee { name: "", survey, landmarks: [] }, distances }
  for it in sightings {
    _ = made.record(finding_at(it.condition, it.side, it.from, it.length))
  }

  made
}

// A slow model. It paints the ground between each two findings that belong together, in half feet
// so that neighbors don't run into each other, and reads the stretches off the paint.
fn painted_spans(placed: [Placed], distances: Distances) -> List<(Int, Int)> {
  var paint = List.filled(1402, false)
  for one in placed {
    for other in placed {
      is_near = one.span.gap_to(other.span) <= distances.same_stretch
      if not is_near and between(one, other, distances) is none { continue }
      for half in one.span.from * 2..=other.span.to * 2 { paint[half] = true }
    }
  }

  var spans = List<(Int, Int)>(), start = 0
  for half in 0..1401 {
    if paint[half] and (half == 0 or not paint[half - 1]) { start = half / 2 }
    if paint[half] and not paint[half + 1] { spans.push((start, half / 2)) }
  }

  spans
}

test "the stretches are those of a slow model" (sightings: List<Sighting>, distances: Distances) {
  source = inspection_of(sightings[..min(sightings.size, 8)], distances)
  placed = source.findings.map(it => it.place_on(source.levee))
  spans = Report.of(source).stretches.map(it => (it.span.from, it.span.to))
  expect spans == painted_spans(placed, distances)
}

test "the order in which findings were recorded makes no difference" (sightings: List<Sighting>) {
  forward = Report.of(inspection_of(sightings, Distances {})).stretches
  backward = Report.of(inspection_of(sightings.reversed(), Distances {})).stretches
  expect forward.map(it => (it.span, it.priority, it.repair_feet(), it.watch_feet()))
    == backward.map(it => (it.span, it.priority, it.repair_feet(), it.watch_feet()))
}

test "the whole report is that of a slow model, on a levee with jumps" (seed: u64) {
  source = invented.followed_up(seed, each(0, 1, 3))
  (report, expected) = (Report.of(source), Model.of(source))
  expect report.stretches.map(
    it => (it.span.from, it.span.to, it.priority.label, it.repair_feet(), it.watch_feet())
  ) == expected.groups.map(it => (it.from, it.to, levels[it.level][..], it.repair, it.watch))
  expect report.stretches.map(stretch => repair_priorities.map(it => stretch.feet_at(it)))
    == expected.groups.map(it => it.split)
  expect repair_priorities.map(it => report.feet_at(it)) == expected.split()
  expect report.members().map(it => (it.placed.finding, it.placed.span.from, it.priority.label))
    == expected.spots().map(it => (it.finding, it.from, levels[it.level][..]))
  expect report.crossings()
      .map(it => (it.rule.label, it.riverside.finding.id, it.landside.finding.id))
    == expected.groups.flat_map(it => it.pairs).map(it => (it.rule[..], it.riverside, it.landside))
  expect report.held.map(it => (it.finding, Standing.of_held(it, report).priority.label))
    == expected.waiting.map(it => (it.finding, levels[it.worst][..]))
  expect report.closed == expected.closed
}

// The page tests use these same few, so they'd be of little use if they were all tame.
test "the first invented inspections have every awkward case between them" {
  var seen = Set<Text>()
  for seed in 0..invented.few {
    source = invented.inspection(u64(seed))
    report = Report.of(source)
    for it in report.stretches {
      seen.add(it.priority.label)
      if it.logged_feet() > it.repair_feet() + it.watch_feet() { seen.add("overlap") }
      if it.repair_feet() > 0 and it.watch_feet() > 0 { seen.add("both lengths") }
      if repair_priorities.count(priority => it.feet_at(priority) > 0) > 1 { seen.add("mixed") }
      if it.members.any(
        rated => rated.priority != :watch
          and it.feet_at(rated.priority) < rated.placed.span.length()
      ) {
        seen.add("a repair under a worse one")
      }

      if it.crossings().size > 1 { seen.add("several pairs") }
      if it.members[0].priority != it.priority { seen.add("worst isn't first") }
      if it.members[it.members.size - 1].priority != it.priority { seen.add("worst isn't last") }
      if source.levee.survey.label(it.span.to)
          != source.levee.survey.label(it.span.to, facing: :back) {
        seen.add("ends at a jump")
      }
    }

    for it in report.crossings() { seen.add(it.rule.label) }
    for it in report.held {
      worst = Standing.of_held(it, report).priority
      if worst != Standing.of_held(it, Report { ..report, distances: Distances {} }).priority {
        seen.add("distances matter")
      }

      if it.problem == :lost_landmark and worst != it.finding.condition.priority {
        seen.add("raised by a landmark")
      }

      if it.problem is :no_such_station(_) { seen.add("nowhere") }
    }
  }

  cases: List<Text> = [
    "overlap",
    "both lengths",
    "mixed",
    "a repair under a worse one",
    "several pairs",
    "worst isn't first",
    "worst isn't last",
    "ends at a jump",
    "distances matter",
    "raised by a landmark",
    "nowhere",
  ]
  expect (cases + levels + Rule.all.map(it => "{it.label}")).filter(it => not seen.has(it)) == []
}

import ./finding { Condition, Side }
import ./levee { Landmark, Position }
import ./sample
import ./survey { Mark, Reach, Survey }

fn summary(stretch: Stretch) -> (List<Int>, Text, Int) {
  (stretch.members.map(it => it.placed.finding.id), stretch.priority.label, stretch.repair_feet)
}

test "the sample's report is as worked out by hand" {
  report = Report.of(sample.inspection())
  expect report.stretches.map(summary) == [
    ([1, 2], "Urgent", 90),
    ([3], "Watch", 80),
    ([4], "Urgent", 20),
    ([6, 7, 8], "Routine", 215),
    ([9, 10], "Urgent", 105),
    ([11], "Watch", 70),
  ]
  expect (report.logged_feet(), report.repair_feet()) == (640, 580)
  expect report.held.map(it => (it.finding.id, it.problem))
    == [(5, Problem.unclear(3310, [2310, 2710]))]
}

test "a held finding is rated at each place that it could be, even against another that's held" {
  var source = sample.inspection()
  report = Report.of(source)
  expect report.at_worst(report.held[0], source.distances) == :emergency

  source.delete(4)
  alone = Report.of(source)
  expect alone.at_worst(alone.held[0], source.distances) == :routine

  _ = source.record(Finding {
    ..alone.held[0].finding,
    id: 0,
    condition: :small_holes,
    side: :riverside,
  })

  both = Report.of(source)
  expect both.held.map(it => both.at_worst(it, source.distances).label) == ["Urgent", "Urgent"]
}

// 0+00 to 5+00 are used three times: from foot 0, from foot 500 and from foot 1,000.
const thrice = Survey { reaches: List.filled(3, Reach { first: 0, last: 500 }) }

fn record_at(edit source: Inspection, condition: Condition, side: Side, position: Position) {
  _ = source.record(Finding { id: 0, condition, side, position, length: 10 })
}

test "an emergency shows, whichever of a held finding's places it's at" {
  var source = Inspection { levee: Levee { name: "", survey: thrice, landmarks: [] } }
  record_at(edit source, :soft_ground, :landside, :station(Mark { station: 200 }))
  emergency_at = each(200, 700, 1200)
  for foot in [200, 700, 1200] {
    condition = if foot == emergency_at { Condition.collapsed_den } else { :small_holes }
    record_at(edit source, condition, :riverside, :station(thrice.mark_at(foot + 60)))
  }

  report = Report.of(source)
  expect report.at_worst(report.held[0], source.distances) == :emergency
  expect report.at_worst(report.held[0], Distances { seepage_path: 49 }) == :watch
}

test "an emergency shows when it's the finding's landmark that has to be clarified" {
  gate = Landmark { id: 1, name: "Gate", mark: Mark { station: 200 } }
  var source = Inspection { levee: Levee { name: "", survey: thrice, landmarks: [gate] } }
  record_at(edit source, :soft_ground, :landside, :landmark(1, 250, :upstream))
  record_at(edit source, :collapsed_den, :riverside, :station(thrice.mark_at(450)))
  report = Report.of(source)
  expect report.at_worst(report.held[0], source.distances) == :emergency

  // From the first of the gate's three places, it would be off the levee.
  expect report.held[0].candidates.map(it => it.span.from) == [450, 950]
}

test "an emergency shows when a finding is held for running past the end of the levee" {
  var source = Inspection { levee: Levee { name: "", survey: thrice, landmarks: [] } }
  record_at(edit source, :soft_ground, :landside, :station(thrice.mark_at(1495)))
  record_at(edit source, :collapsed_den, :riverside, :station(thrice.mark_at(1480)))
  report = Report.of(source)
  expect report.at_worst(report.held[0], source.distances) == :emergency
  expect report.held[0].candidates.map(it => it.span.from) == [1495]
}

type SmallFoot = Int where 0 <= it <= 599
type SmallLength = Int where 1 <= it <= 90
data Sighting { condition: Condition, side: Side, from: SmallFoot, length: SmallLength }

fn inspection_of(sightings: [Sighting], distances: Distances) -> Inspection {
  survey = Survey { reaches: [Reach { first: 0, last: 700 }] }
  var made = Inspection { levee: Levee { name: "", survey, landmarks: [] }, distances }
  for it in sightings {
    position = Position.station(Mark { station: it.from })
    _ = made.record(Finding {
      id: 0,
      condition: it.condition,
      side: it.side,
      position,
      length: it.length,
    })
  }

  made
}

// A slow model. It paints the ground between each two findings that belong together, in half feet
// so that neighbors don't run into each other, and reads the stretches off the paint.
fn painted_spans(placed: [Placed], distances: Distances) -> List<(Int, Int)> {
  var paint = List.filled(1402, false)
  for one in placed {
    for other in placed {
      is_near = one.span.gap_to(other.span) <= distances.same_stretch
      if not is_near and between(one, other, distances) is none { continue }
      for half in one.span.from * 2..=other.span.to * 2 { paint[half] = true }
    }
  }

  var spans = List<(Int, Int)>(), start = 0
  for half in 0..1401 {
    if paint[half] and (half == 0 or not paint[half - 1]) { start = half / 2 }
    if paint[half] and not paint[half + 1] { spans.push((start, half / 2)) }
  }

  spans
}

test "the stretches are those of a slow model" (sightings: List<Sighting>, distances: Distances) {
  source = inspection_of(sightings[..min(sightings.size, 8)], distances)
  placed = source.findings.map(it => it.place_on(source.levee))
  spans = Report.of(source).stretches.map(it => (it.span.from, it.span.to))
  expect spans == painted_spans(placed, distances)
}

test "the order in which findings were recorded makes no difference" (sightings: List<Sighting>) {
  forward = Report.of(inspection_of(sightings, Distances {})).stretches
  backward = Report.of(inspection_of(sightings.reversed(), Distances {})).stretches
  expect forward.map(it => (it.span, it.priority, it.repair_feet))
    == backward.map(it => (it.span, it.priority, it.repair_feet))
}

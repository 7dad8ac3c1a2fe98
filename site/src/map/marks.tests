import ../rules/invented
import ../rules/model { Model }
import ../rules/sample
import ../rules/standing { standings_in }
import ./viewport { Viewport }

test "a crowded map keeps every bar, and gives its pins to the worst, whether placed or held" {
  report = Report.of(sample.inspection())
  narrow = Scale { shown: Viewport.whole(6000), width: 280.0 }
  all = pins_in_sight(all_pins(standings_in(report)), narrow)
  expect all.size == 12
  expect all.filter(it => it.x is not none).map(it => it.standing.finding.id)
    == [1, 4, 9, 2, 5, 5, 10]
  expect tags(report, Scale { ..narrow, width: 239.0 }).map(it => it.number) == [1, 3]
}

// How much a finding matters, by the slow model: its level or worst case, and whether it's placed.
fn weight(id: Int, slow: Model) -> (Int, Bool) {
  if slow.spots().first_where(it => it.finding.id == id) is some(spot) { return (spot.level, true) }
  held = slow.waiting.first_where(it => it.finding.id == id) else panic("#{id} isn't in the report")
  (held.worst, false)
}

test "no finding in sight goes without a pin while a milder one on its side has one" (seed: u64) {
  set_time_limit(120s)
  source = invented.followed_up(seed, each(0, 1))
  (report, slow, length) = (Report.of(source), Model.of(source), source.levee.survey.length())
  everywhere = slow.spots() + slow.waiting.flat_map(it => it.spots)
  for width in [80.0, 140.0, 200.0, 280.0, 900.0] {
    for zoom in [1.0, 2.5] {
      scale = Scale { shown: Viewport.whole(length).zoomed(zoom, 0.4, length), width }
      drawn = pins_in_sight(all_pins(standings_in(report)), scale)
      expect drawn.size == everywhere.count(it => scale.shows(Span { from: it.from, to: it.to }))
      for side in Side.all {
        mine = drawn.filter(it => it.standing.finding.side == side)
        pinned = mine.filter(it => it.x is not none).map(it => weight(it.standing.finding.id, slow))
        for it in mine.filter(it => it.x is none) {
          expect pinned.min() is some(mildest) and weight(it.standing.finding.id, slow) <= mildest
        }
      }
    }
  }
}

test "a landmark's name gives way to the one before it" {
  narrow = Scale { shown: Viewport.whole(6000), width: 360.0 }
  named = signs(sample.inspection().levee, narrow).filter(it => it.label_x is not none)
  expect named.map(it => it.name) == ["Ferry Road ramp", "Cattle gate"]
}

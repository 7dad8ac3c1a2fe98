import ../rules/sample
import ./viewport { Viewport }

const whole = Scale { shown: Viewport.whole(6000), width: 1056.0 }

test "ticks follow the stations through each jump" {
  ticks = station_ticks(sample.inspection().levee.survey, whole)
  expect ticks.map(it => it.station) == [1000, 1500, 2000, 2500, 3500, 4000, 4500, 5000, 6500, 7000]
  expect ticks.map(it => it.foot) == [0, 500, 1000, 1500, 2900, 3400, 3900, 4400, 5500, 6000]
  expect round_feet(6000, whole, 200.0) == [0, 2000, 4000, 6000]
}

test "both places that use a run of numbers are marked" {
  expect repeated_spans(sample.inspection().levee.survey).map(it => (it.from, it.to))
    == [(2000, 2400), (2400, 2800)]
}

test "labels that collide are centered on their middle, and stay on the map" {
  expect spread([300.0, 104.0, 100.0], 30.0, 500.0) == [300.0, 117.0, 87.0]
  expect spread([0.0, 500.0], 30.0, 500.0) == [15.0, 485.0]
  expect spread([50.0, 50.0, 50.0, 50.0], 30.0, 100.0) == [12.5, 37.5, 62.5, 87.5]
}

test "spread labels never cover each other" (wanted: List<u8>) {
  positions = spread(wanted[..min(wanted.size, 10)].map(it => F64(it)), 20.0, 256.0)
  for i, one in positions {
    expect 10.0 <= one <= 246.0
    for other in positions[..i] { expect (one - other).abs() > 19.999 }
  }
}

test "overlapping spans take different lanes while there are any" {
  spans = [(0, 50), (10, 20), (15, 30), (25, 40), (60, 70)].map(((from, to)) => Span { from, to })
  expect lanes(spans, 3) == [0, 1, 2, 1, 0]
  expect lanes(spans, 2) == [0, 1, 1, 1, 0]
}

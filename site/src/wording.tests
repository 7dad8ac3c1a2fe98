import ./rules/sample

// The sample's landmarks are at feet 400, 1,700, 3,700 and 5,200.
fn from_nearest(foot: Int) -> Text? { bearings(foot, sample.inspection().levee) }

test from_nearest {
  0    => "400 ft upstream of Ferry Road ramp"
  400  => "at Ferry Road ramp"
  2699 => "999 ft downstream of Pump station"
  2701 => "999 ft upstream of Cattle gate"
  6000 => "800 ft downstream of Mt. Zion church"
}

test "nobody is sent to measure from a landmark that has no clear place" {
  var ground = sample.inspection().levee
  ground.landmarks[1].mark.station = 3100
  expect bearings(2100, ground) == "1,600 ft upstream of Cattle gate"
  expect bearings(2100, Levee { ..ground, landmarks: [] }) is none
}

test "ground that only touches a jump has the numbers of its own reach" {
  line = sample.inspection().levee.survey
  expect stations(Span { from: 4990, to: 5000 }, line) == "55+90 to 56+00"
  expect stations(Span { from: 5000, to: 5010 }, line) == "60+00 to 60+10"
  expect stations(Span { from: 2390, to: 2410 }, line) == "33+90 (A) to 30+10 (B)"
}

test "a closed finding's station keeps its number, and has its reach while the choice holds" {
  ground = sample.inspection().levee
  for (number, among, expected) in [
    (3000, [2000, 2400], "Station 30+00 (B)"),
    (3400, [2400, 2800], "Station 34+00 (A)"),
    (3400, [2400, 2900], "Station 34+00"),
  ] {
    mark = survey.Mark { station: number, chosen: survey.Choice { foot: 2400, among } }
    expect position_with_reach(:station(mark), ground) == expected
  }
}

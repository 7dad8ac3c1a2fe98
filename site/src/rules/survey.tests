// 30+00 to 34+00 are used twice, and the numbers between 60+00 and 65+00 not at all.
const jumpy = Survey {
  reaches: [
    Reach { first: 1000, last: 3400 },
    Reach { first: 3000, last: 6000 },
    Reach { first: 6500, last: 8000 },
  ],
}

fn clarified(foot: Int) -> Mark {
  Mark { station: 3120, chosen: Choice { foot, among: [2120, 2520] } }
}

test "stations are measured from the upstream end, across the jumps" {
  expect jumpy.length() == 6900
  expect jumpy.locate(Mark { station: 1000 }) == 0
  expect jumpy.locate(Mark { station: 2999 }) == 1999
  expect jumpy.locate(Mark { station: 3401 }) == 2801
  expect jumpy.locate(Mark { station: each(6000, 6500) }) == 5400
  expect jumpy.locate(Mark { station: 8000 }) == 6900
}

test "a number that's skipped, or past either end, is nowhere" {
  expect jumpy.locate(Mark { station: each(999, 6001, 6499, 8001) }) fails :no_such_station
}

test "a number that's used twice has to be clarified, even at the jump itself" {
  expect jumpy.locate(Mark { station: 3000 }) fails :unclear([2000, 2400])
  expect jumpy.locate(Mark { station: 3400 }) fails :unclear([2400, 2800])
  expect jumpy.locate(clarified(2120)) == 2120
  expect jumpy.locate(clarified(2520)) == 2520
}

test "a choice that no longer fits is asked for again" {
  shortened = Survey { reaches: [Reach { first: 1000, last: 3400 }] }
  expect shortened.locate(clarified(2520)) fails :unclear([2120])
}

test "a choice doesn't pass to the other place when the levee grows by the size of the jump" {
  longer = Survey { reaches: [Reach { first: 600, last: 3400 }, Reach { first: 3000, last: 6000 }] }
  expect longer.locate(clarified(2520)) fails :unclear([2520, 2920])
}

test "two reaches that meet without a jump share one place" {
  even = Survey { reaches: [Reach { first: 0, last: 100 }, Reach { first: 100, last: 200 }] }
  expect even.locate(Mark { station: 100 }) == 100
}

test "a label names the reach only where the number is used twice" {
  expect [0, 2120, 2520].map(foot => jumpy.label(foot)) == ["10+00", "31+20 (A)", "31+20 (B)"]
  expect (jumpy.label(5400, facing: :back), jumpy.label(5400)) == ("60+00", "65+00")
}

test "every foot has a mark that leads back to it" {
  for foot in 0..=jumpy.length() { expect jumpy.locate(jumpy.mark_at(foot)) == foot }
}

test "no two feet share a label, even where three reaches use the same numbers" {
  folded = Survey {
    reaches: [
      Reach { first: 0, last: 30 },
      Reach { first: 10, last: 40 },
      Reach { first: 5, last: 10 },
      Reach { first: 40, last: 50 },
    ],
  }

  var feet = Map<Text, Int>()
  for foot in 0..=folded.length() {
    for facing in Facing.all {
      expect feet.get_or_insert(folded.label(foot, facing: facing), foot) == foot
    }
  }

  expect folded.places_of(10)
      .map(foot => folded.label(foot, facing: if foot == 65 { :back } else { :ahead }))
    == ["0+10 (A)", "0+10 (B)", "0+10 (C)"]
}

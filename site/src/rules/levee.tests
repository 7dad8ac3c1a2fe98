import ./survey { Reach }

const levee = Levee {
  name: "Test",
  survey: Survey {
    reaches: [
      Reach { first: 1000, last: 3400 },
      Reach { first: 3000, last: 6000 },
      Reach { first: 6500, last: 8000 },
    ],
  },
  landmarks: [
    Landmark { id: 1, name: "Gate", mark: Mark { station: 2900 } },
    Landmark { id: 2, name: "Pump", mark: Mark { station: 6600 } },
    Landmark { id: 3, name: "Oak", mark: Mark { station: 3100 } },
  ],
}

test "a distance from a landmark is walked straight over a jump" {
  expect levee.survey.label(levee.locate(:landmark(1, 1000, :downstream))) == "35+00"
  expect levee.survey.label(levee.locate(:landmark(2, 250, :upstream))) == "58+50"
}

test "a distance may reach an end of the levee, but not pass it" {
  expect levee.locate(:landmark(1, 1900, :upstream)) == 0
  expect levee.locate(:landmark(1, 1901, :upstream)) fails :off_the_levee
  expect levee.locate(:landmark(2, 1401, :downstream)) fails :off_the_levee
}

test "nothing is measured from a landmark that's unclear or gone" {
  expect levee.locate(:landmark(each(3, 4), 10, :downstream)) fails :lost_landmark
}

test "a station's problem names the station" {
  expect levee.locate(:station(Mark { station: 3100 })) fails :unclear(3100, [2100, 2500])
  expect levee.locate(:station(Mark { station: 6200 })) fails :no_such_station(6200)
}

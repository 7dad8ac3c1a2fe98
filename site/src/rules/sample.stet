// An invented levee and inspection, for a first visit. It has one of everything that the page does.
import time
import ./finding { Condition, Finding, Length, Side, unsaved_id }
import ./inspection { Cover, Inspection }
import ./levee { Landmark, Levee, Position }
import ./station { Station }
import ./survey { Choice, Mark, Reach, Survey }

// 30+00 to 34+00 are used twice, and the numbers between 56+00 and 60+00 are skipped.
const cypress_bend = Levee {
  name: "Cypress Bend Levee",
  survey: Survey {
    reaches: [
      Reach { first: 1000, last: 3400 },
      Reach { first: 3000, last: 5600 },
      Reach { first: 6000, last: 7000 },
    ],
  },
  landmarks: [
    Landmark { id: 1, name: "Ferry Road ramp", mark: Mark { station: 1400 } },
    Landmark { id: 2, name: "Pump station", mark: Mark { station: 2700 } },
    Landmark { id: 3, name: "Cattle gate", mark: Mark { station: 4300 } },
    Landmark { id: 4, name: "Mt. Zion church", mark: Mark { station: 6200 } },
  ],
}

pub fn inspection() -> Inspection {
  cover = Cover {
    inspector: "R. Tolliver",
    date: time.Date.of(2026, 5, 19),
    high_water: "Crested at 48.6 ft on May 11",
  }

  var sample = Inspection { cover, levee: cypress_bend }
  in_reach_b =
    Position.station(Mark { station: 3260, chosen: Choice { foot: 2660, among: [2260, 2660] } })
  for finding in [
    seen(:small_holes, :riverside, at(1720), 30, "Armadillo holes, halfway up the slope."),
    seen(
      :soft_ground,
      :landside,
      :landmark(1, 390, :downstream),
      60,
      "Spongy at the toe after six dry days.",
    ),
    seen(:hairline_crack, :landside, :landmark(2, 350, :upstream), 80, ""),
    seen(:collapsed_den, :riverside, in_reach_b, 20, "Beaver den, with its roof fallen in."),
    seen(:seep, :landside, at(3310), 40, "Radioed in by the night patrol."),
    seen(:slough, :landside, :landmark(3, 100, :downstream), 140, "Sod has slipped about a foot."),
    seen(:open_crack, :landside, at(4480), 120, "Runs along the top of the slough."),
    seen(:small_holes, :landside, at(4630), 15, ""),
    seen(
      :open_crack,
      :riverside,
      :landmark(4, 260, :upstream),
      90,
      "An inch wide, at the drift line.",
    ),
    seen(:den, :landside, at(6050), 15, "Fresh soil at the mouth."),
    seen(:soft_ground, :landside, at(6680), 70, "Ruts are holding water."),
  ] {
    _ = sample.record(finding)
  }

  sample
}

fn at(station: Station) -> Position { :station(Mark { station }) }

fn seen(
  condition: Condition,
  side: Side,
  position: Position,
  length: Length,
  note: Str,
) -> Finding {
  Finding { id: unsaved_id, condition, side, position, length, note }
}

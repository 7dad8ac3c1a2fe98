import ./finding { Condition }
import ./examples { placed }

fn line_up(riverside: Condition, landside: Condition, gap: Int) -> (Rule, Priority)? {
  one = placed(1, riverside, :riverside, 100, 110)
  other = placed(2, landside, :landside, 110 + gap, 120 + gap)
  found = try between(one, other, Distances {})
  (found.rule, found.priority())
}

test "each rule reaches exactly as far as its distance" {
  expect line_up(:small_holes, :soft_ground, 100) == (Rule.seepage_path, Priority.urgent)
  expect line_up(:small_holes, :soft_ground, 101) is none
  expect line_up(:hairline_crack, :den, 50) == (Rule.through_opening, Priority.urgent)
  expect line_up(:hairline_crack, :den, 51) is none
  expect line_up(:soft_ground, :slough, 75) == (Rule.thinned_section, Priority.urgent)
  expect line_up(:slough, :soft_ground, 75) == (Rule.thinned_section, Priority.urgent)
  expect line_up(:slough, :soft_ground, 76) is none
  expect line_up(:soft_ground, :small_holes, 25) == (Rule.both_faces, Priority.routine)
  expect line_up(:soft_ground, :small_holes, 26) is none
}

// How far apart two findings can be and still line up, and the rule that they come under there.
fn farthest(riverside: Condition, landside: Condition) -> Text {
  gap = List
      .filled_by(max_distance, it => it)
      .last_where(it => line_up(riverside, landside, it) is not none)
    else return "never"
  (rule, _) = line_up(riverside, landside, gap) else panic("they line up at this gap")
  "{rule.label} {gap}"
}

test "every riverside kind lines up with every landside kind by its own rule" {
  // The columns are a landside burrow, crack, slide and wet ground.
  for (kind, expected) in [
    (
      Kind.burrow,
      ["Through opening 50", "Through opening 50", "Thinned section 75", "Seepage path 100"],
    ),
    (
      Kind.crack,
      ["Through opening 50", "Through opening 50", "Thinned section 75", "Seepage path 100"],
    ),
    (
      Kind.slide,
      ["Thinned section 75", "Thinned section 75", "Thinned section 75", "Thinned section 75"],
    ),
    (Kind.wet_ground, ["Both faces 25", "Both faces 25", "Thinned section 75", "Both faces 25"]),
  ] {
    for riverside in Condition.all.filter(it => it.kind == kind) {
      for landside in Condition.all {
        expect farthest(riverside, landside) == expected[Int(landside.kind)]
      }
    }
  }
}

test "a pair goes one step above the worse of the two, as far as Emergency" {
  expect line_up(:collapsed_den, :soft_ground, 0) == (Rule.seepage_path, Priority.emergency)
  expect line_up(:small_holes, :boil, 0) == (Rule.seepage_path, Priority.emergency)
  expect line_up(:soft_ground, :seep, 0) == (Rule.both_faces, Priority.urgent)
}

test "findings on the same side don't raise each other" {
  den = placed(1, :den, :landside, 100, 110)
  expect not rate(den, [den, placed(2, :seep, :landside, 100, 110)], Distances {}).is_raised()
}

test "a finding takes the highest priority of all its crossings" {
  wet = placed(1, :soft_ground, :landside, 100, 110)
  others = [
    placed(2, :small_holes, :riverside, 90, 95),
    placed(3, :collapsed_den, :riverside, 0, 5),
    placed(4, :soft_ground, :riverside, 100, 110),
  ]
  rated = rate(wet, others, Distances {})
  expect rated.priority == :emergency and rated.crossings.map(it => it.gap()) == [5, 95, 0]
}

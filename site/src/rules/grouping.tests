import ./crossing { Distances, rate }
import ./finding { Condition, Placed }
import ./examples { placed }
import ./priority { repair_priorities }

fn grouped(findings: [Placed]) -> List<Stretch> {
  rated = findings.map(it => rate(it, findings, Distances {})).sorted_by(it => it.placed.span.from)
  if rated.any(it => it.placed.span.to > 1000) { panic("the levee is 1,000 feet long") }
  group(rated, 50, 1000)
}

fn ids(stretches: [Stretch]) -> List<List<Int>> {
  stretches.map(stretch => stretch.members.map(it => it.placed.finding.id))
}

test "no findings make no stretches" { expect grouped([]).is_empty() }

test "a foot that's under several findings is counted once, whichever side they're on" {
  stretches = grouped([
    placed(1, :slough, :landside, 100, 200),
    placed(2, :den, :landside, 120, 130),
    placed(3, :open_crack, :riverside, 150, 220),
    placed(4, :den, :landside, 240, 245),
  ])
  expect stretches.map(it => (it.span.length(), it.logged_feet(), it.repair_feet()))
    == [(145, 185, 125)]
}

test "findings are repaired together up to the set distance, and no farther" {
  stretches = grouped([
    placed(1, :den, :landside, 0, 10),
    placed(2, :deep_slide, :landside, 60, 70),
    placed(3, :small_holes, :landside, 121, 130),
  ])
  expect ids(stretches) == [[1, 2], [3]]
  expect stretches.map(it => it.priority.label) == ["Urgent", "Watch"]
}

test "two findings that line up share a stretch, along with whatever lies between them" {
  stretches = grouped([
    placed(1, :small_holes, :riverside, 0, 10),
    placed(2, :hairline_crack, :landside, 105, 106),
    placed(3, :soft_ground, :landside, 110, 120),
  ])
  expect ids(stretches) == [[1, 2, 3]]
  expect (stretches[0].priority.label, stretches[0].repair_feet(), stretches[0].watch_feet())
    == ("Urgent", 20, 1)
}

test "repairs inside a long Watch finding take just their own feet from it, each once" {
  stretches = grouped([
    placed(1, :soft_ground, :landside, 0, 200),
    placed(2, :den, :landside, 20, 50),
    placed(3, :open_crack, :landside, 30, 40),
    placed(4, :den, :landside, 45, 60),
    placed(5, :slough, :landside, 190, 210),
    placed(6, :small_holes, :landside, 205, 215),
  ])
  expect stretches.map(it => (it.repair_feet(), it.watch_feet())) == [(60, 155)]
}

// The feet at Emergency, Urgent and Routine, of findings that are all on the landside.
fn split(findings: [(Condition, Int, Int)]) -> List<Int> {
  stretches = grouped(findings.map(it => placed(1, it.0, :landside, it.1, it.2)))
  repair_priorities.map(priority => stretches.sum(it => it.feet_at(priority)))
}

test "a foot that's under findings of several priorities counts once, at the worst" {
  expect split([(:slough, 0, 200), (:boil, 200, 205)]) == [5, 0, 200]
  expect split([(:slough, 0, 200), (:boil, 100, 105)]) == [5, 0, 195]
  expect split([(:boil, 0, 50), (:slough, 0, 50)]) == [50, 0, 0]
  expect split([(:slough, 0, 50), (:boil, 0, 50)]) == [50, 0, 0]
  expect split([(:boil, 0, 100), (:deep_slide, 10, 20), (:den, 90, 130)]) == [100, 0, 30]
  expect split([(:slough, 0, 200), (:deep_slide, 50, 150), (:boil, 60, 70), (:boil, 65, 160)])
    == [100, 10, 90]
  expect split([(:soft_ground, 0, 200), (:boil, 20, 25)]) == [5, 0, 0]
}

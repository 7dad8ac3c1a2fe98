import ./crossing { Distances }
import ./follow_up
import ./inspection { Cover }
import ./invented
import ./sample

// As the page wrote it before files were checked for their findings and distances.
const earlier_file = [
  `{"cover":{"inspector":"R. Tolliver","date":"2026-05-19","high_water":"Crested at 48.6 ft on May 11"},`,
  `"levee":{"name":"Cypress Bend Levee",`,
  `"survey":{"reaches":[{"first":1000,"last":3400},{"first":3000,"last":5600},{"first":6000,"last":7000}]},`,
  `"landmarks":[{"id":1,"name":"Ferry Road ramp","mark":{"station":1400}},`,
  `{"id":2,"name":"Pump station","mark":{"station":2700}},`,
  `{"id":3,"name":"Cattle gate","mark":{"station":4300}},`,
  `{"id":4,"name":"Mt. Zion church","mark":{"station":6200}}]},`,
  `"distances":{"seepage_path":300,"through_opening":50,"thinned_section":75,"both_faces":25,"same_stretch":50},`,
  `"findings":[{"id":2,"condition":"soft_ground","side":"landside",`,
  `"position":{"landmark":[1,390,"downstream"]},`,
  `"length":60,"note":"Spongy at the toe after six dry days."},`,
  `{"id":4,"condition":"collapsed_den","side":"riverside",`,
  `"position":{"station":{"station":3260,"chosen":{"foot":2660,"among":[2260,2660]}}},`,
  `"length":20,"note":"Beaver den, with its roof fallen in."},`,
  `{"id":5,"condition":"seep","side":"landside","position":{"station":{"station":3310}},`,
  `"length":40,"note":"Radioed in by the night patrol."}],"next_id":12}`,
].join("")

test "a file that an earlier version of the page saved opens, with all that was in it" {
  var expected = sample.inspection()
  expected.findings.retain(it => it.id is 2 | 4 | 5)
  expected.distances.seepage_path = 300
  expect from_file(earlier_file) == expected and from_storage(earlier_file) == expected
}

test "whatever the page saves reads back whole" (
  seed: u64,
  cover: Cover,
  distances: Distances,
  words: Text,
  kept: u8,
) {
  var source = Inspection { ..invented.followed_up(seed, each(0, 1, 3)), cover, distances }
  source.findings.truncate(min(Int(kept), source.findings.size))
  source.levee.name = copy words
  for edit it in source.findings { it.note = copy words }
  text = json.encode(source)
  expect from_file(text) == source and from_storage(text) == source
}

test "what a newer version stored in the browser still reads" {
  newer = json.encode(sample.inspection()).replace(`"next_id"`, `"gage":"Greenville","next_id"`)
  expect from_storage(newer) == sample.inspection()
}

test "a follow-up that has lost a part, or that contradicts itself, is damaged" {
  text = json.encode(follow_up.begin(sample.inspection(), none))
  (part, slip) = each(
    (`,"previous":{"date":"2026-05-19","repair_feet":415}`, ""),
    (`,"repair_feet":415`, ""),
    (`"repair_feet":415`, `"repair_feet":-1`),
    (`,"answer":"not_yet"`, ""),
    (`"length":140,"note"`, `"length":260,"note"`),
  )
  damaged = text.replace(part, slip)
  expect from_file(text) is not none
  expect from_file(damaged) is none and from_storage(damaged) is none
}

test "an ordinary inspection is written as it was before there were follow-ups" {
  expect from_file(earlier_file).map(it => json.encode(it)) == earlier_file
}

// Reads back what the screens say about invented inspections, and compares it with the slow model.
import test_tabs { BrowserTab, css }
import time
import ./helpers { cells, open_with }
import ./report/spreadsheet
import ./rules/crossing { Rule }
import ./rules/finding { Finding }
import ./rules/invented
import ./rules/levee { Levee }
import ./rules/model { Group, Model, Spot, as_entered, end_labels, levels, own_level, status_of }

with test_tabs

const advice: List<Text> = [
  "Look again at the next inspection.",
  "Repair in this season's maintenance.",
  "Repair before the next high water.",
  "Call the district engineer today.",
]

fn feet(count: Int) -> Text { "{count.with_commas()} ft" }

fn recorded_feet(spots: [Spot]) -> Int { spots.sum(it => it.finding.length) }

fn stations(ground: Levee, from: Int, to: Int) -> Text { end_labels(ground, from, to).join(" to ") }

fn by_priority(split: [Int]) -> List<Text> {
  ["{feet(split[0])} Emergency", "{feet(split[1])} Urgent", "{feet(split[2])} Routine"]
}

fn expect_totals(tab: BrowserTab, expected: Model) {
  (groups, spots, held) = (expected.groups, expected.spots(), expected.waiting.size)
  (repair, watch) = (groups.sum(it => it.repair), groups.sum(it => it.watch))
  overlap = recorded_feet(spots) - repair - watch
  raised = spots.count(it => it.level > own_level(it.finding))
  expect tab.texts(css(".totals dd"))
    == [
      "{groups.size}",
      "{groups.count(it => it.level >= 2)} urgent or worse",
      feet(repair),
      "{feet(watch)} to watch",
      if overlap > 0 { "{feet(overlap)} of overlap taken out" } else { "No findings overlap" },
      "{groups.sum(it => it.pairs.size)}",
      "{raised.with_noun("finding", "findings")} raised",
      "{spots.size} of {spots.size + held}",
      if held > 0 { "{held} to clarify" } else { "None to clarify" },
    ] + by_priority(expected.split())
}

fn expect_held(tab: BrowserTab, expected: Model, ground: Levee) {
  expect tab.texts(css(".held b"))
    == expected.waiting.map(it => "#{it.finding.id} {it.finding.condition.label}")
  expect tab.texts(css(".held .priority")) == expected.waiting.map(it => levels[it.worst])
  expect tab.texts(css(".held small")) == expected.waiting.map(it => as_entered(it.finding, ground))
}

// Every pair that a rule has in the group, and then its explanation, once.
fn reason(rule: Rule, group: Group) -> Text? {
  pairs = group.pairs.filter(it => it.rule == rule.label).map(it => {
    apart = if it.gap == 0 { "directly opposite" } else { "{feet(it.gap)} apart" }
    "#{it.riverside} and #{it.landside} are {apart}."
  })

  if pairs.is_empty() { return none }
  "{rule.label}: {pairs.join(" ")} {rule.reason}"
}

fn expect_card(tab: BrowserTab, number: Int, group: Group, ground: Levee) {
  card = "[data-stretch='{number}']"
  expect tab.texts(css("{card} .advice")) == ["{levels[group.level]} {advice[group.level]}"]

  var length = match (group.repair, group.watch) {
    (repair, 0) => "{feet(repair)} to repair"
    (0, watch) => "{feet(watch)} to watch"
    (repair, watch) => "{feet(repair)} to repair and {feet(watch)} to watch"
  }

  counted = group.repair + group.watch
  (spread, recorded) = (group.to - group.from, recorded_feet(group.spots))
  if spread != counted { length.add(", spread over {feet(spread)}") }
  if recorded != counted {
    length.add(" ({feet(recorded)} recorded, less {feet(recorded - counted)} of overlap)")
  }

  expect tab.texts(css("{card} .length")) == [length]
  parts = by_priority(group.split).filter(it => not it.starts_with("0 ft"))
  expect tab.texts(css("{card} .by-priority"))
    == if parts.size > 1 { [parts.join(", ")] } else { [] }
  expect tab.texts(css("{card} .where"))[0]
    .starts_with("From {group.from.with_commas()} to {feet(group.to)} along the levee.")
  expect tab.texts(css("{card} .reason")) == Rule.all.filter_map(rule => reason(rule, group))

  for (side, drawn) in [("riverside", ".damage:not(.landside)"), ("landside", ".damage.landside")] {
    kinds = Set.of(
      group.spots.filter(it => it.finding.side.name == side).map(it => it.finding.condition.kind)
    )
    expect tab.count(css("{card} {drawn}")) == kinds.size
  }

  expect tab.count(css("{card} .through")) == group.pairs.size
  expect tab.texts(css("{card} li")) == group.spots.map(it => {
    (finding, own) = (it.finding, own_level(it.finding))
    raise = if it.level > own { ", raised from {levels[own]}" } else { "" }
    "#{finding.id} {finding.condition.label}, {finding.side.name}, {stations(ground, it.from, it.to)}, {feet(finding.length)}. {levels[it.level]}{raise}."
  })
}

test "the engineer's report says what the slow model does" {
  set_time_limit(180s)
  source = invented.inspection(u64(each(0..invented.few)))
  expected = Model.of(source)
  tab = open_with(source)
  tab.click("Report")
  expect_totals(tab, expected)
  expect_held(tab, expected, source.levee)
  expect tab.count(css(".stamp")) == min(expected.waiting.size, 1)

  var headings = List<Text>()
  for level in reverse 0..levels.size {
    for index, group in expected.groups {
      if group.level != level { continue }
      headings.push("Stretch {index + 1}: {stations(source.levee, group.from, group.to)}")
      expect_card(tab, index + 1, group, source.levee)
    }
  }

  expect tab.texts(css("article h3")) == headings

  within = source.distances
  expect tab.has_text(
    css(".method"),
    "Seepage path, {within.seepage_path} ft; Through opening, {within.through_opening} ft; Thinned section, {within.thinned_section} ft; Both faces, {within.both_faces} ft. Findings share a stretch if they line up or are within {within.same_stretch} ft.",
  )

  // spreadsheet.tests compares this with the model.
  tab.click("Download for a spreadsheet")
  expect tab.downloads()[0].text() == spreadsheet.write(source)
}

test "the inspector's table and map say what the slow model does" {
  set_time_limit(180s)
  source = invented.inspection(u64(each(0..invented.few)))
  expected = Model.of(source)
  tab = open_with(source)
  tab.resize(1900, 1000)
  expect_totals(tab, expected)
  expect_held(tab, expected, source.levee)
  expect tab.count(css("tbody tr")) == source.findings.size
  for it in expected.spots() {
    (finding, own, level) = (it.finding, own_level(it.finding), levels[it.level])
    row = cells(tab, finding.id)
    expect row.side == finding.side.label
      and row.stations.starts_with(stations(source.levee, it.from, it.to))
    raise = if it.level > own { " ↑ from {levels[own]}" } else { "" }
    expect row.along == feet(it.from) and row.length == feet(finding.length)
    expect row.priority == "{level}{raise}"
    expect tab.is_visible("#{finding.id} {finding.condition.label}, {level}")
  }

  for it in expected.waiting {
    (row, own) = (cells(tab, it.finding.id), own_level(it.finding))
    expect row.stations.starts_with("To clarify")
    doubt = if it.worst > own { " at worst, or {levels[own]} by itself" } else { "" }
    expect row.priority == "{levels[it.worst]}{doubt}"
  }

  for index, it in expected.groups {
    expect tab.is_visible("Zoom to stretch {index + 1}, {levels[it.level]}")
  }

  expect tab.count(css("path.link")) == expected.groups.sum(it => it.pairs.size)
}

test "the form's preview of a finding agrees with the report" {
  set_time_limit(180s)
  source = invented.inspection(u64(each(0..4)))
  expected = Model.of(source)
  pairs = expected.groups.flat_map(it => it.pairs)
  tab = open_with(source)
  for it in expected.spots() {
    id = it.finding.id
    tab.click("Open #{id}")
    expect tab.texts(css(".preview .priority")) == [levels[it.level]]
    rules = pairs.filter(pair => pair.riverside == id or pair.landside == id).map(pair => pair.rule)
    expect tab.texts(css(".preview b")) == [stations(source.levee, it.from, it.to)] + rules
    held = expected.waiting.filter(other => other.may_pair_with(it, source.distances))
    expect tab.texts(css(".preview .pending")) == held.map(
      other => "It may line up with #{other.finding.id} {other.finding.condition.label}, which is held."
    )
    expect tab.is_visible("Nothing lines up with it across the levee.")
      == (rules.is_empty() and held.is_empty())
  }
}

const statuses: List<Text> = ["New", "Not revisited", "Same", "Better", "Worse", "Closed"]

// Of the invented inspections that are followed up, only the one on June 1 has a date.
fn status_note(finding: Finding) -> Text {
  last = finding.carried else return "New"
  match status_of(finding)[..] {
    "Same" => "Same"
    "Closed" if last.answer == :closed(:repaired) => "Closed as Repaired"
    "Closed" => "Closed as No longer found"
    "Not revisited" if last.last_seen == time.Date.of(2026, 6, 1) =>
      "Not revisited last seen Jun 1, 2026"
    "Not revisited" => "Not revisited last seen in an undated inspection"
    else => "{status_of(finding)} was {last.condition.label}, {feet(last.length)}"
  }
}

fn standing(finding: Finding, expected: Model) -> Text? {
  if expected.spots().first_where(it => it.finding == finding) is some(spot) {
    return levels[spot.level]
  }

  held = try expected.waiting.first_where(it => it.finding == finding)
  if held.spots.is_empty() { return "Held, by itself {levels[own_level(finding)]}" }
  "Held, {if held.worst > own_level(finding) { "could be" } else { "at worst" }} {levels[held.worst]}"
}

test "a follow-up's screens say what the slow model does" {
  set_time_limit(180s)
  var seen = Set<Text>()
  for seed in 0..6 {
    source = invented.followed_up(u64(seed), 1 + seed % 3)
    (expected, by_number) = (Model.of(source), source.findings.sorted_by(it => it.id))
    for it in by_number { seen.add(status_of(it)) }
    tab = open_with(source)
    expect tab.texts(css("tbody .status-note")) == by_number.map(status_note)
    for it in expected.closed { expect tab.count(css("[data-finding='{it.id}']")) == 0 }

    tab.click("Report")
    expect_totals(tab, expected)
    expect_held(tab, expected, source.levee)
    expect tab.texts(css(".held .status-note"))
      == expected.waiting.map(it => status_note(it.finding))
    for index, group in expected.groups {
      expect tab.texts(css("[data-stretch='{index + 1}'] .status-note"))
        == group.spots.map(it => status_note(it.finding))
    }

    expect tab.texts(css(".since dl > div"))
      == statuses.map(status => "{status} {by_number.count(it => status_of(it) == status)}")
    listed = ["Worse", "Not revisited", "Closed"].flat_map(
      status => by_number.filter(it => status_of(it) == status)
    )
    expect tab.texts(css(".since li b")) == listed.map(it => "#{it.id} {it.condition.label}")
    expect tab.texts(css(".since .status-note")) == listed.map(status_note)
    expect tab.texts(css(".since .standing")) == listed.filter_map(it => standing(it, expected))
    tab.close()
  }

  expect seen.size == statuses.size
}

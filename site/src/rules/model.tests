// The whole report, worked out slowly from README.md's words. It calls nothing in the rules, and
// takes only each condition's kind and own priority from them, which finding.tests spells out.
import ./crossing { Distances }
import ./finding { Finding }
import ./inspection { Inspection }
import ./levee { Levee }

// A level is an index into this.
pub const levels: List<Text> = ["Watch", "Routine", "Urgent", "Emergency"]

pub data Spot { finding: Finding, from: Int, to: Int, level: Int }
pub data Pair { rule: Text, riverside: Int, landside: Int, gap: Int, level: Int }

pub data Group {
  from: Int,
  to: Int,
  level: Int,
  repair: Int,
  watch: Int,
  // The feet at Emergency, Urgent and Routine.
  split: List<Int>,
  spots: List<Spot>,
  pairs: List<Pair>,
}

pub data Waiting { finding: Finding, worst: Int, spots: List<Spot> }
pub data Model { groups: List<Group>, waiting: List<Waiting>, closed: List<Finding> }

pub fn Model.spots(self) -> List<Spot> { @groups.flat_map(it => it.spots) }

pub fn Model.split(self) -> List<Int> { [0, 1, 2].map(index => @groups.sum(it => it.split[index])) }

pub fn own_level(finding: Finding) -> Int {
  levels.find_where(it => it == finding.condition.priority.label) else panic("that's no priority")
}

pub fn status_of(finding: Finding) -> Text {
  last = finding.carried else return "New"
  was = Finding { ..finding, condition: last.condition, length: last.length }
  has_fallen = own_level(finding) < own_level(was) or finding.length < was.length
  has_risen = own_level(finding) > own_level(was) or finding.length > was.length
  match last.answer {
    :not_yet => "Not revisited"
    :closed(_) => "Closed"
    :revisited if finding == was => "Same"
    :revisited if has_fallen and not has_risen => "Better"
    :revisited => "Worse"
  }
}

data Stake { foot: Int, number: Int, reach: Int }

// Walks the levee, and drives a stake at every foot. Where two reaches meet, each has one.
fn stakes_of(ground: Levee) -> List<Stake> {
  var stakes = List<Stake>(), foot = 0
  for reach, it in ground.survey.reaches {
    for number in it.first..=it.last {
      stakes.push(Stake { foot, number, reach })
      if number < it.last { foot += 1 }
    }
  }

  stakes
}

fn feet_numbered(stakes: [Stake], number: Int) -> List<Int> {
  var feet = List<Int>()
  for it in stakes {
    if it.number == number and not feet.has(it.foot) { feet.push(it.foot) }
  }

  feet
}

// The stations at the two ends of some ground, as the engineer should read them.
pub fn end_labels(ground: Levee, from: Int, to: Int) -> List<Text> {
  stakes = stakes_of(ground)
  [stakes.last_where(it => it.foot == from), stakes.first_where(it => it.foot == to)].map(found => {
    stake = found else panic("that's off the levee")
    is_repeated = feet_numbered(stakes, stake.number).size > 1
    letter = if is_repeated { " ({["A", "B", "C", "D"][stake.reach]})" } else { "" }
    "{stake.number / 100}+{stake.number / 10 % 10}{stake.number % 10}{letter}"
  })
}

// All that the inspector said of where a finding is.
pub fn as_entered(finding: Finding, ground: Levee) -> Text {
  place = match finding.position {
    :station(mark) => "Station {mark.station / 100}+{mark.station / 10 % 10}{mark.station % 10}"
    :landmark(id, feet, direction) => {
      landmark = ground.landmarks.first_where(it => it.id == id) else panic("that's no landmark")
      way = if feet == 0 { "at" } else { "{feet.with_commas()} ft {direction.name} of" }
      "{way} {landmark.name}"
    }
  }

  "{finding.side.label}, {place}, {finding.length.with_commas()} ft long."
}

// Where a finding might start, and whether that's settled.
fn starts(finding: Finding, ground: Levee, stakes: [Stake]) -> (List<Int>, Bool) {
  (mark, offset) = match finding.position {
    :station(given) => (given, 0)
    :landmark(id, feet, direction) => {
      landmark = ground.landmarks.first_where(it => it.id == id) else return ([], false)
      (landmark.mark, if direction == :downstream { feet } else { -feet })
    }
  }

  var feet = feet_numbered(stakes, mark.station)
  var is_settled = feet.size == 1
  if mark.chosen is some(choice) {
    is_settled = choice.among == feet and feet.has(choice.foot)
    if is_settled { feet = [choice.foot] }
  }

  (feet.map(it => it + offset).filter(foot => stakes.any(it => it.foot == foot)), is_settled)
}

fn gap_between(one: Spot, other: Spot) -> Int {
  max(0, max(one.from - other.to, other.from - one.to))
}

fn pair_of(river: Spot, land: Spot, within: Distances) -> Pair? {
  if river.finding.side != :riverside or land.finding.side != :landside { return none }
  gap = gap_between(river, land)
  kinds = (river.finding.condition.kind, land.finding.condition.kind)
  rule = match kinds {
    (:burrow | :crack, :wet_ground) if gap <= within.seepage_path => "Seepage path"
    (:burrow | :crack, :burrow | :crack) if gap <= within.through_opening => "Through opening"
    (:slide, _) | (_, :slide) if gap <= within.thinned_section => "Thinned section"
    _ if gap <= within.both_faces => "Both faces"
    else => return none
  }

  step_above = max(own_level(river.finding), own_level(land.finding)) + 1
  level = step_above.clamp(if rule == "Both faces" { 1 } else { 2 }, 3)
  Pair { rule, riverside: river.finding.id, landside: land.finding.id, gap, level }
}

fn either_pair(one: Spot, other: Spot, within: Distances) -> Pair? {
  if pair_of(one, other, within) is some(pair) { pair } else { pair_of(other, one, within) }
}

pub fn Waiting.may_pair_with(self, spot: Spot, within: Distances) -> Bool {
  @spots.any(it => either_pair(it, spot, within) is not none)
}

fn level_among(spot: Spot, others: [Spot], within: Distances) -> Int {
  others.filter_map(it => either_pair(spot, it, within)?.level).max() else spot.level
}

// The findings are parted wherever nothing before belongs with anything after.
fn groups_of(spots: [Spot], within: Distances) -> List<Group> {
  var groups = List<Group>(), first = 0
  for cut in 1..=spots.size {
    is_bridged = spots[..cut].any(
      one => spots[cut..].any(
        other => gap_between(one, other) <= within.same_stretch
          or either_pair(one, other, within) is not none
      )
    )
    if is_bridged { continue }
    groups.push(group_of(spots[first..cut], within))
    first = cut
  }

  groups
}

fn feet_under(spots: [Spot]) -> Set<Int> {
  Set.of(spots.flat_map(it => List.filled_by(it.to - it.from, step => it.from + step)))
}

// Each foot is painted with the levels in turn, mildest first, so the worst ends up on top.
fn split_of(spots: [Spot]) -> List<Int> {
  var paint = Map<Int, Int>()
  for it in spots.sorted_by(it => it.level) {
    for foot in it.from..it.to { paint[foot] = it.level }
  }

  [3, 2, 1].map(level => paint.count((_, painted) => painted == level))
}

fn group_of(spots: [Spot], within: Distances) -> Group {
  to_repair = feet_under(spots.filter(it => it.level >= 1))
  var to_watch = 0
  for foot in feet_under(spots.filter(it => it.level == 0)) {
    if not to_repair.has(foot) { to_watch += 1 }
  }

  Group {
    from: spots[0].from,
    to: spots.map(it => it.to).max() else 0,
    level: spots.map(it => it.level).max() else 0,
    repair: to_repair.size,
    watch: to_watch,
    split: split_of(spots),
    spots,
    pairs: spots.flat_map(river => spots.filter_map(land => pair_of(river, land, within))),
  }
}

pub fn Model.of(source: Inspection) -> Model {
  stakes = stakes_of(source.levee)
  end = stakes[stakes.size - 1].foot
  var placed = List<Spot>(), possible = List<Spot>(), held = List<Finding>()
  closed = source.findings.filter(it => status_of(it) == "Closed").sorted_by(it => it.id)
  for finding in source.findings {
    if closed.has(finding) { continue }
    (feet, is_settled) = starts(finding, source.levee, stakes)
    spots =
      feet.map(from => Spot { finding, from, to: from + finding.length, level: own_level(finding) })
    possible.extend(spots)
    if is_settled and spots.any(it => it.to <= end) {
      placed.extend(spots)
    } else {
      held.push(finding)
    }
  }

  raised = placed.map(it => Spot { ..it, level: level_among(it, placed, source.distances) })
  waiting = held.map(finding => {
    own = possible.filter(it => it.finding.id == finding.id)
    worst = own.map(it => level_among(it, possible, source.distances)).max() else own_level(finding)
    Waiting { finding, worst, spots: own }
  })

  Model { groups: groups_of(raised.sorted_by(it => it.from), source.distances), waiting, closed }
}

// The report: every finding is placed in a repair stretch, held until it can be placed, or closed.
import ./coverage {
  damaged_feet, each_foot_once, feet_at, feet_to_repair, feet_to_watch, splits_by_priority,
}
import ./crossing { Crossing, Distances, Rated, between, rate }
import ./finding { Finding, Placed }
import ./grouping { are_all_apart, group, holds_together, is_tied }
import ./inspection { Inspection }
import ./levee { Levee, Problem }
import ./priority { Priority }
import ./stretch { Stretch }

// `candidates` are the places where the finding might turn out to be.
pub type Held {
  pub readonly finding: Finding,
  pub readonly problem: Problem,
  pub readonly candidates: List<Placed>,
}
  claim every it in @candidates { it.finding == @finding }

// The stretches are in order along the levee, and the closed findings in order of number. The
// distances are those that the report was made with.
pub data Report {
  stretches: List<Stretch>,
  held: List<Held>,
  closed: List<Finding>,
  distances: Distances,
}

pub fn Report.members(self) -> List<Rated> { @stretches.flat_map(it => it.members) }

pub fn Report.crossings(self) -> List<Crossing> { @stretches.flat_map(it => it.crossings()) }

pub fn Report.repair_feet(self) -> Int { @stretches.sum(it => it.repair_feet()) }

pub fn Report.watch_feet(self) -> Int { @stretches.sum(it => it.watch_feet()) }

pub fn Report.feet_at(self, priority: Priority) -> Int {
  @stretches.sum(it => it.feet_at(priority))
}

pub fn Report.logged_feet(self) -> Int { @members().sum(it => it.placed.span.length()) }

// The feet that would be counted again if each finding were counted by itself.
pub fn Report.overlap_feet(self) -> Int {
  claim result >= 0
  claim result + @repair_feet() + @watch_feet()
    == @members().sum(it => it.placed.span.to - it.placed.span.from)

  proof never_more_than_logged(@stretches)
  @logged_feet() - @repair_feet() - @watch_feet()
}

proof fn never_more_than_logged(stretches: [Stretch]) {
  claim stretches.sum(it => it.repair_feet()) + stretches.sum(it => it.watch_feet())
    <= stretches.flat_map(it => it.members).sum(it => it.placed.span.length())

  if not stretches.is_empty() { never_more_than_logged(stretches[..stretches.size - 1]) }
}

// How many stretches can't wait for the next high water.
pub fn Report.pressing_count(self) -> Int {
  claim result
    == @stretches.count(stretch => stretch.members.any(it => it.priority is :urgent | :emergency))

  @stretches.count(it => it.priority.rank() >= Priority.urgent.rank())
}

// The indexes of the stretches, in the order that the engineer reads them.
pub fn Report.worst_first(self) -> List<Int> {
  claim is_permutation(result, range_list(0, @stretches.size))
  claim every later in 0..result.size {
    every earlier in 0..later {
      @stretches[result[earlier]].priority.rank() >= @stretches[result[later]].priority.rank()
    }
  }

  List
    .filled_by(@stretches.size, index => index)
    .sorted_by(index => -@stretches[index].priority.rank())
}

// The held findings that would line up with this one, at any place where they could be.
pub fn Report.held_across_from(self, placed: Placed) -> List<Held> {
  @held.filter(
    it => it.finding.id != placed.finding.id
      and it.candidates.any(there => between(placed, there, @distances) is not none)
  )
}

pub fn Report.of(source: Inspection) -> Report {
  spec members = result.stretches.flat_map(it => it.members)

  // Nothing is lost or listed twice, and a finding is placed just where its position says.
  claim members.size + result.held.size + result.closed.size == source.findings.size
  claim every finding in source.findings {
    if finding.is_closed() {
      result.closed.has(finding)
    } else {
      members.any(it => it.placed.finding == finding)
        or result.held.any(it => it.finding == finding)
    }
  }

  claim every it in members { is_true_to(source.levee, it.placed) }
  claim every it in result.held { is_nowhere(source.levee, it.finding) }
  claim every it in result.held { it.finding.are_candidates(it.candidates, source.levee) }

  // A closed finding is in no stretch and isn't held, so it's in no pair, length or worst case.
  claim every it in members { not it.placed.finding.is_closed() }
  claim every it in result.held { not it.finding.is_closed() }
  claim result.closed == source.with_status(:closed)

  // Each foot that has something wrong with it is in just one of the two totals.
  claim result.repair_feet() == feet_to_repair(members, source.levee.survey.length())
  claim result.watch_feet() == feet_to_watch(members, source.levee.survey.length())
  claim result.repair_feet() + result.watch_feet()
    == damaged_feet(members, source.levee.survey.length())
  claim every it: Priority {
    result.feet_at(it) == feet_at(members, it, source.levee.survey.length())
  }

  // No foot is sent to two crews, and none that's to repair is left out.
  claim result.feet_at(:emergency) + result.feet_at(:urgent) + result.feet_at(:routine)
    == result.repair_feet()
  claim are_all_apart(result.stretches, source.distances.same_stretch)
  claim every it in result.stretches { holds_together(it, source.distances.same_stretch) }

  // No two findings that line up are overlooked, and nothing is raised by one that isn't there.
  claim has_every_crossing(members, source.distances)
  claim has_only_real_crossings(members, source.distances)
  claim result.distances == source.distances

  (placed, held) = place_all(source.findings.filter(it => not it.is_closed()), source.levee)
  proof open_or_closed(source.findings)
  rated = rate_in_order(placed, source.distances)
  proof each_foot_once(rated, source.levee.survey.length())
  proof splits_by_priority(rated, source.levee.survey.length())
  Report {
    stretches: group(rated, source.distances.same_stretch, source.levee.survey.length()),
    held,
    closed: source.with_status(:closed),
    distances: source.distances,
  }
}

proof fn open_or_closed(findings: [Finding]) {
  claim findings.filter(it => not it.is_closed()).size
      + findings.filter(it => it.status() == :closed).size
    == findings.size

  if not findings.is_empty() { open_or_closed(findings[..findings.size - 1]) }
}

spec fn is_true_to(ground: Levee, placed: Placed) -> Bool {
  placed.finding.lies_at(ground, placed.span.from)
    and placed.span.to == placed.span.from + placed.finding.length
}

spec fn is_nowhere(ground: Levee, finding: Finding) -> Bool {
  every foot: Int { not finding.lies_at(ground, foot) }
}

spec fn has_every_crossing(all: [Rated], distances: Distances) -> Bool {
  every one in all {
    every other in all {
      if between(one.placed, other.placed, distances) is some(found) { one.crossings.has(found) }
    }
  }
}

spec fn has_only_real_crossings(all: [Rated], distances: Distances) -> Bool {
  every one in all {
    every found in one.crossings {
      any other in all { between(one.placed, other.placed, distances) == found }
    }
  }
}

fn place_all(findings: [Finding], ground: Levee) -> (List<Placed>, List<Held>) {
  claim result.0.size + result.1.size == findings.size
  claim every finding in findings {
    result.0.any(it => it.finding == finding) or result.1.any(it => it.finding == finding)
  }

  claim every it in result.0 { findings.has(it.finding) and is_true_to(ground, it) }
  claim every it in result.1 { findings.has(it.finding) and is_nowhere(ground, it.finding) }
  claim every it in result.1 { it.finding.are_candidates(it.candidates, ground) }

  var placed = List<Placed>(), held = List<Held>()
  for finding in findings {
    found = finding.place_on(ground) catch problem {
      held.push(Held { finding, problem, candidates: finding.candidates_on(ground) })
      continue
    }

    placed.push(found)
  }

  (placed, held)
}

fn rate_in_order(placed: [Placed], distances: Distances) -> List<Rated> {
  claim result.size == placed.size
  claim every it in placed { result.any(rated => rated.placed == it) }
  claim every it in result { placed.has(it.placed) }
  claim every later in 0..result.size {
    every earlier in 0..later {
      result[earlier].placed.span.from <= result[later].placed.span.from
    }
  }

  claim has_every_crossing(result, distances) and has_only_real_crossings(result, distances)

  in_order = placed.sorted_by(it => it.span.from)
  rated = in_order.map(it => rate(it, in_order, distances))
  proof crossings_are_exact(rated, in_order, distances)
  rated
}

// Apart from the sort, this is a short search. Inside it, the proof only just fits the prover's
// limit.
proof fn crossings_are_exact(all: [Rated], places: [Placed], distances: Distances) {
  require all.size == places.size
  require every index, it in all {
    it.placed == places[index]
      and it.crossings == places.filter_map(other => between(it.placed, other, distances))
  }

  claim has_every_crossing(all, distances) and has_only_real_crossings(all, distances)
}

// The two ends of one leak are never sent to different crews, and nor are two close neighbors.
pub proof fn keeps_pairs_together(
  source: Inspection,
  earlier: Size,
  later: Size,
  one: Rated,
  other: Rated,
) {
  require earlier < later < Report.of(source).stretches.size
  require Report.of(source).stretches[earlier].members.has(one)
  require Report.of(source).stretches[later].members.has(other)
  claim between(one.placed, other.placed, source.distances) is none
  claim one.placed.span.gap_to(other.placed.span) > source.distances.same_stretch

  spec stretches = Report.of(source).stretches
  is_among_members(stretches, earlier, one)
  is_among_members(stretches, later, other)
  lining_up_ties(one, other, stretches.flat_map(it => it.members), source.distances)
}

proof fn is_among_members(stretches: [Stretch], index: Size, rated: Rated) {
  require index < stretches.size and stretches[index].members.has(rated)
  claim stretches.flat_map(it => it.members).has(rated)
}

proof fn lining_up_ties(one: Rated, other: Rated, all: [Rated], distances: Distances) {
  require all.has(one) and all.has(other) and has_every_crossing(all, distances)
  claim between(one.placed, other.placed, distances) is none
    or is_tied(one, other.placed.span.from, distances.same_stretch)
}

// The definitions that the lengths are proved against, and facts about them. None of this runs.
import ./crossing { Rated }
import ./priority { Priority }

// Walk the levee up to `end`, and count each foot that has a finding.
pub spec fn damaged_feet(findings: [Rated], end: Int) -> Int {
  range_list(0, end).count(foot => findings.any(it => it.placed.span.has(foot)))
}

// A foot is to repair if a finding that's Routine or worse, after any raise, lies on it.
pub spec fn feet_to_repair(findings: [Rated], end: Int) -> Int {
  range_list(0, end).count(
    foot => findings.any(
      it => it.placed.span.has(foot) and it.priority is :routine | :urgent | :emergency
    )
  )
}

// It's to watch if only Watch findings lie on it.
pub spec fn feet_to_watch(findings: [Rated], end: Int) -> Int {
  range_list(0, end).count(
    foot => findings.any(it => it.placed.span.has(foot))
      and findings.all(it => not it.placed.span.has(foot) or it.priority == :watch)
  )
}

// A foot is at the priority of the worst finding that lies on it, after any raise.
pub spec fn feet_at(findings: [Rated], priority: Priority, end: Int) -> Int {
  range_list(0, end).count(
    foot => findings.any(it => it.placed.span.has(foot) and it.priority == priority)
      and findings.all(it => not it.placed.span.has(foot) or it.priority.rank() <= priority.rank())
  )
}

pub spec fn feet_at_least(findings: [Rated], floor: Priority, end: Int) -> Int {
  range_list(0, end).count(
    foot => findings.any(it => it.placed.span.has(foot) and it.priority.rank() >= floor.rank())
  )
}

// Every damaged foot is one or the other, and none is both.
pub proof fn each_foot_once(findings: [Rated], end: Int) {
  require end >= 0
  claim feet_to_repair(findings, end) + feet_to_watch(findings, end) == damaged_feet(findings, end)

  if end > 0 { each_foot_once(findings, end - 1) }
}

// The feet at a priority are those that are at least that, less those that are worse.
pub proof fn splits_by_priority(findings: [Rated], end: Int) {
  require end >= 0
  claim feet_at(findings, :emergency, end) == feet_at_least(findings, :emergency, end)
  claim feet_at(findings, :urgent, end)
    == feet_at_least(findings, :urgent, end) - feet_at_least(findings, :emergency, end)
  claim feet_at(findings, :routine, end)
    == feet_at_least(findings, :routine, end) - feet_at_least(findings, :urgent, end)
  claim feet_at(findings, :watch, end) == feet_to_watch(findings, end)
  claim feet_to_repair(findings, end) == feet_at_least(findings, :routine, end)
  claim damaged_feet(findings, end) == feet_at_least(findings, :watch, end)

  if end > 0 { splits_by_priority(findings, end - 1) }
}

// Each foot of a finding is at its priority, if no other finding is worse.
pub proof fn none_hidden(findings: [Rated], one: Rated, end: Int) {
  require end >= 0 and findings.has(one)
  require every it in findings { it.priority.rank() <= one.priority.rank() }
  claim feet_at(findings, one.priority, end) >= min(end, one.placed.span.to) - one.placed.span.from

  if end > 0 { none_hidden(findings, one, end - 1) }
}

// Walking on past the last finding adds nothing.
pub proof fn none_past(findings: [Rated], last: Int, end: Int) {
  require 0 <= last <= end and every it in findings { it.placed.span.to <= last }
  claim damaged_feet(findings, end) == damaged_feet(findings, last)
  claim feet_to_repair(findings, end) == feet_to_repair(findings, last)
  claim every it: Priority {
    feet_at_least(findings, it, end) == feet_at_least(findings, it, last)
  }

  claim every it: Priority { feet_at(findings, it, end) == feet_at(findings, it, last) }

  if last < end { none_past(findings, last, end - 1) }
}

// Whether `last` is where the feet that are `floor` or worse end. If there are none, it's any foot
// up to `start`.
pub spec fn ends_at(findings: [Rated], floor: Priority, last: Int, start: Int) -> Bool {
  findings.all(it => it.priority.rank() < floor.rank() or it.placed.span.to <= last)
    and (last <= start
      or findings.any(it => it.priority.rank() >= floor.rank() and it.placed.span.to == last))
}

// If the feet that are `floor` or worse end at `last`, a finding that starts no earlier than any so
// far adds just the feet that it has past there. A milder one adds nothing.
pub proof fn adds_only_new_feet(
  findings: [Rated],
  next: Rated,
  floor: Priority,
  last: Int,
  end: Int,
) {
  require end >= 0 and every it in findings { it.placed.span.from <= next.placed.span.from }
  require ends_at(findings, floor, last, next.placed.span.from)

  spec new_feet = max(0, min(end, next.placed.span.to) - max(last, next.placed.span.from))
  claim feet_at_least(findings + [next], floor, end)
    == feet_at_least(findings, floor, end)
      + if next.priority.rank() < floor.rank() { 0 } else { new_feet }

  if end > 0 { adds_only_new_feet(findings, next, floor, last, end - 1) }
}

// Findings on either side of `cut` have no foot in common.
pub proof fn feet_add_up(upstream: [Rated], downstream: [Rated], cut: Int, end: Int) {
  require end >= 0 and every it in upstream { it.placed.span.to <= cut }
  require every it in downstream { cut <= it.placed.span.from }
  claim feet_to_repair(upstream + downstream, end)
    == feet_to_repair(upstream, end) + feet_to_repair(downstream, end)
  claim every it: Priority {
    feet_at(upstream + downstream, it, end)
      == feet_at(upstream, it, end) + feet_at(downstream, it, end)
  }

  if end > 0 { feet_add_up(upstream, downstream, cut, end - 1) }
}

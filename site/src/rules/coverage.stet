// The definition that repair lengths are proved against, and two facts about it. None of this runs.
import ./crossing { Rated }

// What a repair length means: walk the levee up to `end`, and count each foot that has a finding.
pub spec fn damaged_feet(findings: [Rated], end: Int) -> Int {
  range_list(0, end).count(foot => findings.any(it => it.placed.span.has(foot)))
}

// Walking on past the last finding adds nothing.
pub proof fn none_past(findings: [Rated], last: Int, end: Int) {
  require 0 <= last <= end and every it in findings { it.placed.span.to <= last }
  claim damaged_feet(findings, end) == damaged_feet(findings, last)

  if last < end { none_past(findings, last, end - 1) }
}

// If the findings so far end at `last`, one that starts no earlier than any of them adds just the
// feet that it has past there.
pub proof fn adds_only_new_feet(findings: [Rated], next: Rated, last: Int, end: Int) {
  require end >= 0
  require every it in findings {
    it.placed.span.from <= next.placed.span.from and it.placed.span.to <= last
  }

  require last <= next.placed.span.from or any it in findings { it.placed.span.to == last }
  claim damaged_feet(findings + [next], end)
    == damaged_feet(findings, end)
      + max(0, min(end, next.placed.span.to) - max(last, next.placed.span.from))

  if end > 0 { adds_only_new_feet(findings, next, last, end - 1) }
}

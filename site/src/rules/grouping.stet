// Groups findings into repair stretches, in one walk down the levee.
import ./coverage {
  adds_only_new_feet, damaged_feet, feet_add_up, feet_at, feet_to_repair, none_past,
  splits_by_priority,
}
import ./crossing { Distance, Rated }
import ./priority { Priority }
import ./stretch { Stretch }

// Whether a later finding that starts at `foot` has to be repaired with this one. It does if it's
// close by, or if it comes no later than something that this one lines up with.
pub spec fn is_tied(rated: Rated, foot: Int, same_stretch: Distance) -> Bool {
  foot <= rated.placed.span.to + same_stretch
    or any it in rated.crossings { foot <= max(it.riverside.span.from, it.landside.span.from) }
}

fn last_tied_foot(rated: Rated, same_stretch: Distance) -> Int {
  claim every foot: Int { is_tied(rated, foot, same_stretch) == (foot <= result) }

  var last = rated.placed.span.to + same_stretch
  for it in rated.crossings {
    last = max(last, max(it.riverside.span.from, it.landside.span.from))
  }

  last
}

// The stretches are in order, share no ground, and don't part findings that are tied.
pub spec fn are_all_apart(stretches: [Stretch], same_stretch: Distance) -> Bool {
  every later in 0..stretches.size {
    every earlier in 0..later {
      are_apart(stretches[earlier], stretches[later], same_stretch)
    }
  }
}

spec fn are_apart(earlier: Stretch, later: Stretch, same_stretch: Distance) -> Bool {
  earlier.span.to < later.span.from
    and every it in earlier.members { not is_tied(it, later.span.from, same_stretch) }
}

// A stretch is no larger than it has to be: each finding but the first is tied to one before it.
pub spec fn holds_together(stretch: Stretch, same_stretch: Distance) -> Bool {
  every later in 1..stretch.members.size {
    any earlier in 0..later {
      is_tied(stretch.members[earlier], stretch.members[later].placed.span.from, same_stretch)
    }
  }
}

// Groups findings that are in order along a levee that's `end` feet long.
pub fn group(findings: [Rated], same_stretch: Distance, end: Int) -> List<Stretch> {
  proved require every later in 0..findings.size {
    every earlier in 0..later {
      findings[earlier].placed.span.from <= findings[later].placed.span.from
    }
  }

  proved require end >= 0 and every it in findings { it.placed.span.to <= end }
  claim result.flat_map(it => it.members) == findings
  claim result.sum(it => it.repair_feet() + it.watch_feet()) == damaged_feet(findings, end)
  claim result.sum(it => it.repair_feet()) == feet_to_repair(findings, end)
  claim every priority: Priority {
    result.sum(it => it.feet_at(priority)) == feet_at(findings, priority, end)
  }

  claim are_all_apart(result, same_stretch)
  claim every it in result { holds_together(it, same_stretch) }

  var stretches = List<Stretch>(), tied_up_to = -1
  for at, next in findings {
    // The stretches so far hold just the findings so far, and count each of their feet once.
    invariant stretches.flat_map(it => it.members) == findings[..at]
      and stretches.sum(it => it.repair_feet() + it.watch_feet())
        == damaged_feet(findings[..at], end)
    invariant every it in findings[..at] {
      every foot: Int { foot <= tied_up_to or not is_tied(it, foot, same_stretch) }
    }

    // Some finding really reaches that far, so nothing joins a stretch without a cause.
    invariant tied_up_to == -1 or any it in findings[..at] { is_tied(it, tied_up_to, same_stretch) }

    joins = next.placed.span.from <= tied_up_to
    extend(edit stretches, next, joins, findings[..at], same_stretch, end)
    tied_up_to = max(tied_up_to, last_tied_foot(next, same_stretch))
  }

  proof stretches_add_up(stretches, same_stretch, end)
  stretches
}

// Stretches share no ground, so their feet to repair, and at each priority, come to those of the
// whole levee.
proof fn stretches_add_up(stretches: [Stretch], same_stretch: Distance, end: Int) {
  require are_all_apart(stretches, same_stretch)
  require end >= 0 and every it in stretches { it.span.to <= end }
  claim stretches.sum(it => it.repair_feet())
    == feet_to_repair(stretches.flat_map(it => it.members), end)
  claim every priority: Priority {
    stretches.sum(it => it.feet_at(priority))
      == feet_at(stretches.flat_map(it => it.members), priority, end)
  }

  last = stretches.last() else return
  earlier = stretches[..stretches.size - 1]
  stretches_add_up(earlier, same_stretch, end)
  none_past(last.members, last.span.to, end)
  feet_add_up(earlier.flat_map(it => it.members), last.members, last.span.from, end)
}

// One step of the walk. `done` and `end` are only here for the proof.
fn extend(
  edit stretches: List<Stretch>,
  next: Rated,
  joins: Bool,
  done: [Rated],
  same_stretch: Distance,
  end: Int,
) {
  proved require stretches.flat_map(it => it.members) == done
  proved require stretches.sum(it => it.repair_feet() + it.watch_feet()) == damaged_feet(done, end)
  proved require are_all_apart(stretches, same_stretch)
  proved require every it in stretches { holds_together(it, same_stretch) }
  proved require every it in done { it.placed.span.from <= next.placed.span.from }
  proved require next.placed.span.to <= end
  proved require joins == any it in done { is_tied(it, next.placed.span.from, same_stretch) }

  claim stretches.flat_map(it => it.members) == done + [next]
  claim stretches.sum(it => it.repair_feet() + it.watch_feet()) == damaged_feet(done + [next], end)
  claim are_all_apart(stretches, same_stretch)
  claim every it in stretches { holds_together(it, same_stretch) }

  prove every stretch in stretches {
    every it in stretch.members { done.has(it) }
  }

  spec last = if stretches.is_empty() { 0 } else { stretches[stretches.size - 1].span.to }
  prove every stretch in stretches { stretch.span.to <= last }
  prove every it in done { it.placed.span.to <= last }

  // Some finding ends just there, so the feet before it have already been counted.
  prove stretches.is_empty() or any it in done { it.placed.span.to == last }
  proof adds_only_new_feet(done, next, :watch, last, end)
  proof splits_by_priority(done, end)
  proof splits_by_priority(done + [next], end)
  if joins {
    var open = stretches.pop() else panic("a finding can only join one that came before it")

    // Nothing in an earlier stretch reaches this far, so the tie is in the open one.
    prove every stretch in stretches {
      every it in stretch.members { not is_tied(it, next.placed.span.from, same_stretch) }
    }

    prove any it in open.members { is_tied(it, next.placed.span.from, same_stretch) }
    open.add(next)
    stretches.push(open)
  } else {
    stretches.push(Stretch(next))
  }
}

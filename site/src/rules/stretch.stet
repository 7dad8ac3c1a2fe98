// A repair stretch is a run of findings that one crew would mend together.
import ./coverage {
  adds_only_new_feet, adds_only_new_repairs, damaged_feet, each_foot_once, feet_to_repair,
  feet_to_watch, none_past, repairs_end_at,
}
import ./crossing { Crossing, Rated }
import ./priority { Priority, worse }
import ./span { Span }

pub type Stretch {
  pub readonly members: List<Rated>,
  pub readonly span: Span,
  pub readonly priority: Priority,
  pub readonly repair_feet: Int,
  pub readonly watch_feet: Int,
  // Where the last of the feet to repair ends, or the stretch's start if it has none.
  repairs_end: Int,
}
  // It runs from the first foot of its findings to the last.
  claim every it in @members {
    @span.from <= it.placed.span.from and it.placed.span.to <= @span.to
  }
  claim any it in @members { it.placed.span.from == @span.from }
  claim any it in @members { it.placed.span.to == @span.to }
  // Its priority is that of its worst finding, after any raise.
  claim every it in @members { @priority.rank() >= it.priority.rank() }
  claim any it in @members { it.priority == @priority }
  // So a bad finding is never buried among mild ones, whatever the rules for raising say.
  claim every it in @members {
    @priority.rank() >= it.placed.finding.condition.priority.rank()
  }
  // No foot is counted twice, and none is missed.
  claim @repair_feet == feet_to_repair(@members, @span.to)
  claim @watch_feet == feet_to_watch(@members, @span.to)
  claim @repair_feet + @watch_feet == damaged_feet(@members, @span.to)
  claim repairs_end_at(@members, @repairs_end, @span.from)
  // So a crew is never sent to mend more than was recorded, or more ground than there is.
  claim @repair_feet + @watch_feet <= @members.sum(it => it.placed.span.length())
  claim 0 < @repair_feet + @watch_feet <= @span.to - @span.from
  claim @repair_feet >= 0 and @watch_feet >= 0
  // Nothing is budgeted for a stretch that's only to be looked at, and something is for any other.
  claim (@repair_feet == 0) == (@priority == :watch)

pub fn Stretch.new(first: Rated) -> Stretch {
  span = first.placed.span
  proof adds_only_new_feet([], first, 0, span.to)
  proof each_foot_once([first], span.to)
  repair_feet = if first.priority == :watch { 0 } else { span.length() }
  Stretch {
    members: [first],
    span,
    priority: first.priority,
    repair_feet,
    watch_feet: span.length() - repair_feet,
    repairs_end: span.from + repair_feet,
  }
}

// The findings come in order, so the only feet that can be new are those past the stretch's end.
// Likewise, the only feet that can become ones to repair are those past the end of its repairs.
pub fn Stretch.add(edit self, next: Rated) {
  proved require every it in @members { it.placed.span.from <= next.placed.span.from }

  added = next.placed.span
  end = max(@span.to, added.to)
  proof none_past(@members, @span.to, end)
  proof adds_only_new_feet(@members, next, @span.to, end)
  proof adds_only_new_repairs(@members, next, @repairs_end, end)
  proof each_foot_once(@members + [next], end)
  damaged = @repair_feet + @watch_feet + end - max(@span.to, added.from)
  if next.priority != :watch and added.to > @repairs_end {
    @repair_feet += added.to - max(@repairs_end, added.from)
    @repairs_end = added.to
  }

  @watch_feet = damaged - @repair_feet
  @span.to = end
  @priority = worse(@priority, next.priority)
  @members.push(next)
}

// What the findings would come to if each were counted by itself.
pub fn Stretch.logged_feet(self) -> Int { @members.sum(it => it.placed.span.length()) }

// Both findings of a pair list it, so it's taken from just the riverside one.
pub fn Stretch.crossings(self) -> List<Crossing> {
  @members.filter(it => it.placed.finding.side == :riverside).flat_map(it => it.crossings)
}

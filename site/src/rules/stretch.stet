// A repair stretch is a run of findings that one crew would mend together.
import ./coverage { adds_only_new_feet, damaged_feet, none_past }
import ./crossing { Crossing, Rated }
import ./priority { Priority, worse }
import ./span { Span }

pub type Stretch {
  pub readonly members: List<Rated>,
  pub readonly span: Span,
  pub readonly priority: Priority,
  pub readonly repair_feet: Int,
}
  // It runs from the first foot of its findings to the last.
  claim every it in @members {
    @span.from <= it.placed.span.from and it.placed.span.to <= @span.to
  }
  claim any it in @members { it.placed.span.from == @span.from }
  claim any it in @members { it.placed.span.to == @span.to }
  // Its priority is that of its worst finding, after any raise.
  claim every it in @members { @priority.rank() >= it.priority.rank() }
  claim any it in @members { it.priority == @priority }
  // So a bad finding is never buried among mild ones, whatever the rules for raising say.
  claim every it in @members {
    @priority.rank() >= it.placed.finding.condition.priority.rank()
  }
  // No foot is counted twice, and none is missed.
  claim @repair_feet == damaged_feet(@members, @span.to)
  // So a crew is never sent to mend more than was recorded, or more ground than there is.
  claim @repair_feet <= @members.sum(it => it.placed.span.length())
  claim 0 < @repair_feet <= @span.to - @span.from

pub fn Stretch.new(first: Rated) -> Stretch {
  span = first.placed.span
  proof adds_only_new_feet([], first, 0, span.to)
  Stretch { members: [first], span, priority: first.priority, repair_feet: span.length() }
}

// The findings come in order, so the only feet that can be new are those past the stretch's end.
pub fn Stretch.add(edit self, next: Rated) {
  proved require every it in @members { it.placed.span.from <= next.placed.span.from }

  added = next.placed.span
  end = max(@span.to, added.to)
  proof none_past(@members, @span.to, end)
  proof adds_only_new_feet(@members, next, @span.to, end)
  @repair_feet += end - max(@span.to, added.from)
  @span.to = end
  @priority = worse(@priority, next.priority)
  @members.push(next)
}

// What the findings would come to if each were counted by itself.
pub fn Stretch.logged_feet(self) -> Int { @members.sum(it => it.placed.span.length()) }

// Both findings of a pair list it, so it's taken from just the riverside one.
pub fn Stretch.crossings(self) -> List<Crossing> {
  @members.filter(it => it.placed.finding.side == :riverside).flat_map(it => it.crossings)
}

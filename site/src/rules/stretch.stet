// A repair stretch is a run of findings that one crew would mend together.
import ./coverage {
  adds_only_new_feet, damaged_feet, each_foot_once, feet_to_repair, feet_to_watch, none_past,
  splits_by_priority, none_hidden, ends_at, feet_at, feet_at_least,
}
import ./crossing { Crossing, Rated }
import ./priority { Priority, worse }
import ./span { Span }

// The feet that are at some priority or worse, and where the last of them ends, or 0 if there are
// none.
data Tally { feet: Int = 0, end: Int = 0 }

// The findings come in order, so the only feet that can be new are those past the tally's end.
fn Tally.adding(self, next: Rated, floor: Priority) -> Tally {
  added = next.placed.span
  if next.priority.rank() < floor.rank() or added.to <= @end { return self }
  Tally { feet: @feet + added.to - max(@end, added.from), end: added.to }
}

spec fn Tally.counts(self, findings: [Rated], floor: Priority, within: Span) -> Bool {
  @feet == feet_at_least(findings, floor, within.to) and ends_at(findings, floor, @end, within.from)
}

// All of a stretch's lengths are differences between these.
data Tallies {
  watch_or_worse: Tally = Tally {},
  routine_or_worse: Tally = Tally {},
  urgent_or_worse: Tally = Tally {},
  emergency: Tally = Tally {},
}

fn Tallies.adding(self, next: Rated) -> Tallies {
  Tallies {
    watch_or_worse: @watch_or_worse.adding(next, :watch),
    routine_or_worse: @routine_or_worse.adding(next, :routine),
    urgent_or_worse: @urgent_or_worse.adding(next, :urgent),
    emergency: @emergency.adding(next, :emergency),
  }
}

pub type Stretch {
  pub readonly members: List<Rated>,
  pub readonly span: Span,
  pub readonly priority: Priority,
  tallies: Tallies,
}
  // It runs from the first foot of its findings to the last.
  claim every it in @members {
    @span.from <= it.placed.span.from and it.placed.span.to <= @span.to
  }
  claim any it in @members { it.placed.span.from == @span.from }
  claim any it in @members { it.placed.span.to == @span.to }
  // Its priority is that of its worst finding, after any raise.
  claim every it in @members { @priority.rank() >= it.priority.rank() }
  claim any it in @members { it.priority == @priority }
  // So a bad finding is never buried among mild ones, whatever the rules for raising say.
  claim every it in @members {
    @priority.rank() >= it.placed.finding.condition.priority.rank()
  }
  // No foot is counted twice, and none is missed.
  claim @repair_feet() == feet_to_repair(@members, @span.to)
  claim @watch_feet() == feet_to_watch(@members, @span.to)
  claim @repair_feet() + @watch_feet() == damaged_feet(@members, @span.to)
  claim @tallies.watch_or_worse.counts(@members, :watch, @span)
  claim @tallies.routine_or_worse.counts(@members, :routine, @span)
  claim @tallies.urgent_or_worse.counts(@members, :urgent, @span)
  claim @tallies.emergency.counts(@members, :emergency, @span)
  // So a crew is never sent to mend more than was recorded, or more ground than there is.
  claim @repair_feet() + @watch_feet() <= @members.sum(it => it.placed.span.length())
  claim 0 < @repair_feet() + @watch_feet() <= @span.to - @span.from
  claim @repair_feet() >= 0 and @watch_feet() >= 0
  // Nothing is budgeted for a stretch that's only to be looked at, and something is for any other.
  claim (@repair_feet() == 0) == (@priority == :watch)

pub fn Stretch.new(first: Rated) -> Stretch {
  span = first.placed.span
  proof adds_only_new_feet([], first, :watch, 0, span.to)
  Stretch { members: [first], span, priority: first.priority, tallies: Tallies {}.adding(first) }
}

pub fn Stretch.add(edit self, next: Rated) {
  proved require every it in @members { it.placed.span.from <= next.placed.span.from }

  end = max(@span.to, next.placed.span.to)
  proof none_past(@members, @span.to, end)
  proof adds_only_new_feet(@members, next, :watch, @tallies.watch_or_worse.end, end)
  proof adds_only_new_feet(@members, next, :routine, @tallies.routine_or_worse.end, end)
  proof adds_only_new_feet(@members, next, :urgent, @tallies.urgent_or_worse.end, end)
  proof adds_only_new_feet(@members, next, :emergency, @tallies.emergency.end, end)
  proof each_foot_once(@members + [next], end)
  proof splits_by_priority(@members + [next], end)
  @tallies = @tallies.adding(next)
  @span.to = end
  @priority = worse(@priority, next.priority)
  @members.push(next)
}

pub fn Stretch.repair_feet(self) -> Int { @tallies.routine_or_worse.feet }

pub fn Stretch.watch_feet(self) -> Int {
  @tallies.watch_or_worse.feet - @tallies.routine_or_worse.feet
}

// A foot that's under several findings counts once, at the worst of their priorities.
pub fn Stretch.feet_at(self, priority: Priority) -> Int {
  claim result == feet_at(@members, priority, @span.to)

  proof splits_by_priority(@members, @span.to)
  match priority {
    :emergency => @tallies.emergency.feet
    :urgent => @tallies.urgent_or_worse.feet - @tallies.emergency.feet
    :routine => @tallies.routine_or_worse.feet - @tallies.urgent_or_worse.feet
    :watch => @watch_feet()
  }
}

pub proof fn priorities_add_up(stretch: Stretch) {
  claim stretch.feet_at(:emergency) + stretch.feet_at(:urgent) + stretch.feet_at(:routine)
    == stretch.repair_feet()
}

// However its findings overlap, milder work never hides a foot of a stretch's worst findings.
pub proof fn worst_work_shows(stretch: Stretch, one: Rated) {
  require stretch.members.has(one) and one.priority == stretch.priority
  claim stretch.feet_at(one.priority) >= one.placed.span.length()

  none_hidden(stretch.members, one, stretch.span.to)
}

// What the findings would come to if each were counted by itself.
pub fn Stretch.logged_feet(self) -> Int { @members.sum(it => it.placed.span.length()) }

// Both findings of a pair list it, so it's taken from just the riverside one.
pub fn Stretch.crossings(self) -> List<Crossing> {
  @members.filter(it => it.placed.finding.side == :riverside).flat_map(it => it.crossings)
}

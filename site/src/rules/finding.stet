// What an inspector records, and where on the levee that turns out to be.
import time
import ./levee { Feet, Levee, Position, Problem }
import ./priority { Priority }
import ./span { Span }

pub table Side | label: Str {
  riverside    | "Riverside"
  landside     | "Landside"
}

pub table Kind | label: Str {
  burrow       | "Burrow"
  crack        | "Crack"
  slide        | "Slide"
  wet_ground   | "Wet ground"
}

// The inspector says what's there, and this table says how much it matters by itself.
pub table Condition | kind: Kind  | label: Str               | priority: Priority {
  small_holes       | :burrow     | "Small holes"            | :watch
  den               | :burrow     | "Large or active den"    | :routine
  collapsed_den     | :burrow     | "Collapsed den"          | :urgent
  hairline_crack    | :crack      | "Hairline crack"         | :watch
  open_crack        | :crack      | "Open crack"             | :routine
  transverse_crack  | :crack      | "Crack toward the crown" | :urgent
  slough            | :slide      | "Shallow slough"         | :routine
  deep_slide        | :slide      | "Deep slide"             | :urgent
  crown_slide       | :slide      | "Slide into the crown"   | :emergency
  soft_ground       | :wet_ground | "Soft, damp ground"      | :watch
  seep              | :wet_ground | "Clear seepage"          | :routine
  boil              | :wet_ground | "Boil carrying soil"     | :emergency
}

// Soil that's being carried away, or a crown that's going, can't wait. Nothing else is an emergency
// by itself.
claim every it: Condition { (it.priority == :emergency) == (it is :boil | :crown_slide) }

// What reaches into the embankment is mended before the next high water.
claim every it: Condition {
  (it.priority == :urgent) == (it is :collapsed_den | :transverse_crack | :deep_slide)
}

// Only the mildest burrow, crack and wet ground are left unrepaired. A slide never is.
claim every it: Condition {
  (it.priority == :watch) == (it is :small_holes | :hairline_crack | :soft_ground)
}

pub type Length = Feet where it >= 1

pub table Closure | label: Str {
  repaired        | "Repaired"
  no_longer_found | "No longer found"
}

pub type Answer = not_yet | revisited | closed(Closure)

// What a finding was in the last inspection, and the inspector's answer in this one.
pub data Carried { condition: Condition, length: Length, last_seen: time.Date?, answer: Answer }

// A finding starts at its position and runs downstream. The position is kept as it was given, so
// that correcting the survey corrects the finding too.
pub data Finding {
  key id: Int,
  condition: Condition,
  side: Side,
  position: Position,
  length: Length,
  note: Text = "",
  carried: Carried? = none,
}
  where carried is not some(last)
    or last.answer != :not_yet
    or (condition == last.condition and length == last.length)

// The id of a finding that hasn't been saved. An inspection numbers its findings from 1.
pub const unsaved_id = 0

pub fn Finding.is_unsaved(self) -> Bool { @id == unsaved_id }

pub table Status | label: Str {
  new            | "New"
  not_revisited  | "Not revisited"
  same           | "Same"
  better         | "Better"
  worse          | "Worse"
  closed         | "Closed"
}

// Every finding of an ordinary inspection is New, though only a follow-up says so.
pub fn Finding.status(self) -> Status {
  claim (result == :new) == (@carried is none)
  claim (result == :not_revisited) == (@carried?.answer == :not_yet)
  claim (result == :closed) == @is_closed()
  claim if @carried is some(last) and last.answer == :revisited {
    (was, now) = (last.condition.priority.rank(), @condition.priority.rank())
    has_fallen = now < was or @length < last.length
    has_risen = now > was or @length > last.length
    (result == :same) == (@condition == last.condition and @length == last.length)
      and (result == :better) == (has_fallen and not has_risen)
  }

  // Nothing that's open and has grown is passed off as anything else.
  claim if @carried is some(last) and result is not :worse | :closed {
    @length <= last.length and @condition.priority.rank() <= last.condition.priority.rank()
  }

  last = @carried else return :new
  if last.answer == :not_yet { return :not_revisited }
  if last.answer is :closed(_) { return :closed }
  if @condition == last.condition and @length == last.length { return :same }
  rise = @condition.priority.rank() - last.condition.priority.rank()
  growth = @length - last.length
  if min(rise, growth) < 0 and max(rise, growth) <= 0 { :better } else { :worse }
}

pub fn Finding.is_closed(self) -> Bool { @carried?.answer is some(:closed(_)) }

// The finding once the form has been saved over it. A new condition or length is a revisit.
pub fn Finding.amended(self, finding: Finding) -> Finding {
  claim Finding { ..result, carried: none } == Finding { ..finding, carried: none }
  claim result.remembers_as(self)
  claim if finding.condition == @condition and finding.length == @length {
    result.carried == @carried
  } else {
    result.status() is :new | :same | :better | :worse
  }

  is_changed = finding.condition != @condition or finding.length != @length
  carried = if is_changed {
    @carried.map(it => Carried { ..it, answer: :revisited })
  } else {
    @carried
  }

  Finding { ..finding, carried }
}

// Whether two findings remember the same of last time. A New one remembers nothing.
pub spec fn Finding.remembers_as(self, other: Finding) -> Bool {
  @carried.map(it => (it.condition, it.length, it.last_seen))
    == other.carried.map(it => (it.condition, it.length, it.last_seen))
}

pub data Placed { finding: Finding, span: Span }

pub fn Finding.place_on(self, ground: Levee) -> Placed {
  claim if succeeds {
    result.finding == self and @lies_at(ground, result.span.from)
  }

  claim if succeeds { result.span.length() == @length }
  claim if fails {
    every foot: Int { not @lies_at(ground, foot) }
  }

  from = ground.locate(@position)
  if from + @length > ground.survey.length() { fail Problem.off_the_levee }
  Placed { finding: self, span: Span { from, to: from + @length } }
}

pub fn Finding.has_place_on(self, ground: Levee) -> Bool {
  claim result == any foot: Int { @lies_at(ground, foot) }

  _ = @place_on(ground) catch _ { return false }
  true
}

// Choosing which place a held finding's station means is no move.
pub fn Finding.is_moved_by(self, side: Side, position: Position, ground: Levee) -> Bool {
  if side != @side { return true }
  if position == @position { return false }
  (:station(was), :station(now)) = (@position, position) else return true
  was.station != now.station or @has_place_on(ground)
}

// Whether the finding starts at this foot, with all of it on the levee.
pub spec fn Finding.lies_at(self, ground: Levee, foot: Int) -> Bool {
  ground.is_at(@position, foot) and 0 <= foot <= ground.survey.length() - @length
}

// Each place where the finding might start. One that would run past the end of the levee is kept,
// since it may be the length that's wrong.
pub fn Finding.candidates_on(self, ground: Levee) -> List<Placed> {
  claim @are_candidates(result, ground)

  ground.possible_feet(@position)
    .map(from => Placed { finding: self, span: Span { from, to: from + @length } })
}

pub spec fn Finding.are_candidates(self, places: [Placed], ground: Levee) -> Bool {
  are_whole = every it in places { it.finding == self and it.span.to == it.span.from + @length }
  are_whole and every foot: Int {
    places.any(it => it.span.from == foot) == ground.might_be_at(@position, foot)
  }
}

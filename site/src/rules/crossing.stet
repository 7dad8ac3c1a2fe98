// The sample rules for findings that line up across the levee. Two small problems on opposite sides
// can be the two ends of one large one, which runs through the embankment.
import ./finding { Finding, Kind, Placed, Side }
import ./priority { Priority, one_step_up, worse }

// The rules with the highest floor come first.
pub table Rule    | label: Str        | floor: Priority | pairs: Str                                | reason: Str {
  seepage_path    | "Seepage path"    | :urgent         | "A riverside burrow or crack, and landside wet ground" | "Water has a way in, and is coming out behind the levee."
  through_opening | "Through opening" | :urgent         | "A burrow or crack on each side"          | "The two openings may meet inside the embankment."
  thinned_section | "Thinned section" | :urgent         | "A slide, and anything on the other side" | "The levee is narrower at the slide, and is damaged from behind too."
  both_faces      | "Both faces"      | :routine        | "Any two findings on opposite sides"      | "Both faces are damaged at the same place."
}

fn is_opening(kind: Kind) -> Bool { kind is :burrow | :crack }

fn Rule.covers(self, riverside: Kind, landside: Kind) -> Bool {
  match self {
    :seepage_path => is_opening(riverside) and landside == :wet_ground
    :through_opening => is_opening(riverside) and is_opening(landside)
    :thinned_section => riverside == :slide or landside == :slide
    :both_faces => true
  }
}

pub const max_distance = 300

pub type Distance = Int where 0 <= it <= max_distance

// How near is near, in feet of clear ground along the levee. The engineer can change these.
pub data Distances {
  seepage_path: Distance = 100,
  through_opening: Distance = 50,
  thinned_section: Distance = 75,
  both_faces: Distance = 25,
  // Findings that are this close are repaired together, whether or not they line up.
  same_stretch: Distance = 50,
}

pub fn Distances.of_rule(self, rule: Rule) -> edit Distance {
  match rule {
    :seepage_path => @seepage_path
    :through_opening => @through_opening
    :thinned_section => @thinned_section
    :both_faces => @both_faces
  }
}

// The rules as README.md gives them. This shares nothing with the code, so that a slip in one
// shows.
spec fn Rule.reaches(self, river: Kind, land: Kind, gap: Int, distances: Distances) -> Bool {
  match self {
    :seepage_path =>
      (river is :burrow | :crack) and land == :wet_ground and gap <= distances.seepage_path
    :through_opening => (river is :burrow | :crack)
      and (land is :burrow | :crack)
      and gap <= distances.through_opening
    :thinned_section => (river == :slide or land == :slide) and gap <= distances.thinned_section
    :both_faces => gap <= distances.both_faces
  }
}

claim every rule: Rule {
  rule.floor == if rule == :both_faces { Priority.routine } else { :urgent }
}

pub fn Rule.applies(self, riverside: Placed, landside: Placed, distances: Distances) -> Bool {
  spec gap = riverside.span.gap_to(landside.span)
  claim result
    == ((riverside.finding.side, landside.finding.side) == (Side.riverside, Side.landside)
      and @reaches(
        riverside.finding.condition.kind, landside.finding.condition.kind, gap, distances,
      ))

  riverside.finding.side == :riverside
    and landside.finding.side == :landside
    and @covers(riverside.finding.condition.kind, landside.finding.condition.kind)
    and riverside.span.gap_to(landside.span) <= distances.of_rule(self)
}

// Two findings that line up.
pub data Crossing { riverside: Placed, landside: Placed, rule: Rule }

pub fn Crossing.gap(self) -> Int { @riverside.span.gap_to(@landside.span) }

pub fn Crossing.across_from(self, side: Side) -> Finding {
  if side == :riverside { @landside.finding } else { @riverside.finding }
}

// Both findings go one step above the worse of them, and at least to the rule's floor. That starts
// from their own priorities, so a raise never passes down a chain of findings.
pub fn Crossing.priority(self) -> Priority {
  spec worst =
    max(@riverside.finding.condition.priority.rank(), @landside.finding.condition.priority.rank())
  claim result.rank() > worst or result == :emergency
  claim result.rank() == max(@rule.floor.rank(), min(worst + 1, Priority.emergency.rank()))

  own = worse(@riverside.finding.condition.priority, @landside.finding.condition.priority)
  worse(one_step_up(own), @rule.floor)
}

// The gravest rule that applies to two findings, which may be given in either order.
pub fn between(one: Placed, other: Placed, distances: Distances) -> Crossing? {
  claim every rule: Rule {
    if rule.applies(one, other, distances) or rule.applies(other, one, distances) {
      result is some(found) and found.rule.floor.rank() >= rule.floor.rank()
    }
  }

  claim if result is some(found) {
    found.rule.applies(found.riverside, found.landside, distances)
      and ((found.riverside, found.landside) == (one, other)
        or (found.riverside, found.landside) == (other, one))
  }

  claim if one.finding.side == other.finding.side { result is none }

  // However the distances are set, damage on both faces of the same ground is never just watched.
  claim if one.finding.side != other.finding.side and one.span.gap_to(other.span) == 0 {
    result is some(found) and found.priority() != :watch
  }

  (riverside, landside) = if one.finding.side == :riverside { (one, other) } else { (other, one) }
  rule = try Rule.all.first_where(it => it.applies(riverside, landside, distances))
  Crossing { riverside, landside, rule }
}

// A finding, with all that it lines up with.
pub type Rated {
  pub readonly placed: Placed,
  pub readonly crossings: List<Crossing>,
  pub readonly priority: Priority,
}
  claim @priority.rank() >= @placed.finding.condition.priority.rank()
  claim every it in @crossings { @priority.rank() >= it.priority().rank() }
  // Nothing is raised without a reason.
  claim @priority == @placed.finding.condition.priority
    or any it in @crossings { @priority == it.priority() }

pub fn rate(placed: Placed, others: [Placed], distances: Distances) -> Rated {
  claim result.placed == placed
  claim result.crossings == others.filter_map(other => between(placed, other, distances))

  crossings = others.filter_map(other => between(placed, other, distances))
  var highest = placed.finding.condition.priority
  for found in crossings { highest = worse(highest, found.priority()) }
  Rated { placed, crossings, priority: highest }
}

pub fn Rated.is_raised(self) -> Bool { @priority != @placed.finding.condition.priority }

// Invents inspections that are much more awkward than the sample. Their short levees have numbers
// that repeat and skip, and their findings are crowded, unclear, lost or off the end.
import random
import time
import ./crossing { Distances }
import ./examples { press_on }
import ./finding { Closure, Condition, Finding, Side, unsaved_id }
import ./follow_up
import ./inspection { Inspection }
import ./levee { Direction, Landmark, Levee, Position }
import ./survey { Choice, Mark, Reach, Survey }

// How many to try where each is slow.
pub const few = 12

pub fn inspection(seed: u64) -> Inspection {
  var dice = random.new(seed)
  var reaches = List<Reach>()
  for _ in 0..=dice.below(4) {
    first = 100 * dice.below(12)
    reaches.push(Reach { first, last: first + 100 * (1 + dice.below(9)) })
  }

  line = Survey { reaches }
  var landmarks = List<Landmark>()
  for id in 1..=2 {
    landmarks.push(Landmark { id, name: "Gate {id}", mark: mark_on(line, edit dice) })
  }

  distances = Distances {
    seepage_path: 10 * dice.below(16),
    through_opening: 10 * dice.below(12),
    thinned_section: 10 * dice.below(12),
    both_faces: 10 * dice.below(8),
    same_stretch: 10 * dice.below(8),
  }

  var made = Inspection { levee: Levee { name: "Invented", survey: line, landmarks }, distances }
  for _ in 0..6 + dice.below(10) { _ = made.record(finding_on(line, edit dice)) }
  made
}

// The same inspection, followed up some number of times, with answers of every sort. The second
// follow-up has no date. A follow-up's findings are out of order, as a file's may be.
pub fn followed_up(seed: u64, times: Int) -> Inspection {
  var made = inspection(seed), dice = random.new(seed)
  for round in 0..times {
    made = follow_up.begin(made, if round == 1 { none } else { time.Date.of(2026, 6, 1 + round) })
    made.findings.reverse()
    for it in copy made.findings {
      other = finding_on(made.levee.survey, edit dice)
      match dice.below(9) {
        0 => _ = press_on(edit made, it.id, :confirm)
        1 | 2 => _ = press_on(edit made, it.id, :close(Closure.all[dice.below(2)]))
        3 => _ = made.record(Finding { ..it, condition: other.condition, carried: none })
        4 => _ = made.record(Finding { ..it, length: other.length, carried: none })
        5 => _ = made.record(other)
        else => {}
      }
    }
  }

  made
}

pub fn finding_on(line: Survey, edit dice: random.Rng) -> Finding {
  // Half are drawn from the mild ones, or nearly every pair would be an emergency.
  conditions = if dice.below(2) == 0 {
    Condition.all.filter(it => it.priority == :watch)
  } else {
    Condition.all.filter(_ => true)
  }

  length = max(1, round_feet(10, edit dice))
  reach_end = line.start_of(1 + dice.below(line.reaches.size))
  position: Position = match dice.below(8) {
    0 | 1 => :landmark(1 + dice.below(2), round_feet(30, edit dice), Direction.all[dice.below(2)])
    2 => :station(line.mark_at(reach_end - length))
    else => :station(mark_on(line, edit dice))
  }

  Finding {
    id: unsaved_id,
    condition: conditions[dice.below(conditions.size)],
    side: Side.all[dice.below(2)],
    position,
    length,
  }
}

// Most marks have been clarified, but some haven't, and some were for another survey.
fn mark_on(line: Survey, edit dice: random.Rng) -> Mark {
  clear = line.mark_at(min(round_feet(line.length() / 10 + 1, edit dice), line.length()))
  match dice.below(12) {
    0 => Mark { station: round_feet(200, edit dice) }
    1 => Mark { ..clear, chosen: Choice { foot: 0, among: [0, 1] } }
    2 | 3 | 4 => Mark { station: clear.station }
    else => clear
  }
}

// Some tens of feet, and now and then one more, so that gaps often fall just on or past a limit.
fn round_feet(tens: Int, edit dice: random.Rng) -> Int { 10 * dice.below(tens) + dice.below(4) / 3 }

// A follow-up is an inspection that starts with the last one's findings, each to be answered.
import time
import ./finding { Carried, Finding, Status }
import ./inspection { Inspection, Previous }
import ./levee { Levee }
import ./report { Report }

pub fn begin(last: Inspection, today: time.Date?) -> Inspection {
  spec open = last.findings.filter(it => not it.is_closed())
  claim result.findings.size == open.size
  claim every index, it in open { is_carried_as(it, result.findings[index], last.cover.date) }
  claim result.previous is some(then)
    and then.date == last.cover.date
    and then.repair_feet == Report.of(last).repair_feet()
  claim result.next_id == last.next_id
  claim result.levee == last.levee and result.distances == last.distances

  Inspection {
    ..last.start_over(today),
    findings: last.findings.filter(it => not it.is_closed()).map(it => carry(it, last.cover.date)),
    next_id: last.next_id,
    previous: Previous { date: last.cover.date, repair_feet: Report.of(last).repair_feet() },
  }
}

// `date` is that of the inspection that's followed up, which didn't see what it didn't revisit.
spec fn is_carried_as(before: Finding, after: Finding, date: time.Date?) -> Bool {
  last = after.carried else return false
  Finding { ..after, carried: none } == Finding { ..before, carried: none }
    and after.status() == :not_revisited
    and (last.condition, last.length) == (before.condition, before.length)
    and last.last_seen
      == if before.status() == :not_revisited { before.carried?.last_seen } else { date }
}

fn carry(finding: Finding, date: time.Date?) -> Finding {
  last_seen = match finding.carried {
    some(last) if last.answer == :not_yet => last.last_seen
    else => date
  }

  carried = Carried {
    condition: finding.condition,
    length: finding.length,
    last_seen,
    answer: :not_yet,
  }

  Finding { ..finding, carried }
}

// When a finding is met, going downstream: by its foot, and then by its number.
pub type Turn = (Int, Int)

// One that's held is met at the first place where it could be, or at the end if it has none.
pub fn turn_of(finding: Finding, ground: Levee) -> Turn {
  (ground.possible_feet(finding.position).min() else (ground.survey.length() + 1), finding.id)
}

// The first Not revisited finding from a turn on, other than the one that's open. Past the last, it
// goes round to those that were passed over.
pub fn next_in_turn(source: Inspection, from: Turn, open_id: Int?) -> Int? {
  claim (result is none)
    == source.findings.all(it => it.status() != :not_revisited or it.id == open_id)

  turns = source.findings
    .filter(it => it.status() == :not_revisited and it.id != open_id)
    .map(it => turn_of(it, source.levee))
  (_, id) = turns.filter(it => it >= from).min() else try turns.min()
  id
}

// The Not revisited findings that a new one may only be repeating. If either is held, each place
// where it could be counts.
pub fn lookalikes(source: Inspection, finding: Finding) -> List<Finding> {
  mine = finding.candidates_on(source.levee)
  source.findings.filter(
    it => it.status() == :not_revisited
      and it.side == finding.side
      and it.condition.kind == finding.condition.kind
      and it.candidates_on(source.levee)
        .any(there => mine.any(here => here.span.overlaps(there.span)))
  )
}

// Whatever a report has in a stretch or held is in a stretch or held in the next, under its number.
pub proof fn nothing_drops_out(last: Inspection, today: time.Date?, finding: Finding) {
  require last.findings.has(finding) and not finding.is_closed()

  spec next = Report.of(begin(last, today))
  claim next.members().any(it => it.placed.finding.id == finding.id)
    or next.held.any(it => it.finding.id == finding.id)

  spec carried = carry(finding, last.cover.date)
  prove begin(last, today).findings.has(carried) and not carried.is_closed()
  prove next.members().any(it => it.placed.finding == carried)
    or next.held.any(it => it.finding == carried)
}

pub proof fn counts_add_up(source: Inspection) {
  claim Status.all.sum(it => source.with_status(it).size) == source.findings.size
}

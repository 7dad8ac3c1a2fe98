// Where each finding stands in a report. The table, the map, the notice of held findings, the lists
// of a follow-up and the spreadsheet all read it from here, and put it in their own words.
import ./crossing { between, rate }
import ./finding { Finding, Placed }
import ./levee { Problem }
import ./priority { Priority }
import ./report { Held, Report }
import ./span { Span }

pub type Place =
  | placed(Span)
  // It's held, and will turn out to be at one of these.
  | held(problem: Problem, possible: List<Span>)
  // It's held too, but has no possible place, so nobody knows what's across from it.
  | nowhere(problem: Problem)

// A placed finding's priority is the one that it has after any raise, and a held one's is its worst
// case. One that's nowhere has only its own, and may turn out worse. A closed finding has no
// standing.
pub data Standing { finding: Finding, place: Place, priority: Priority }

pub fn Standing.is_held(self) -> Bool { @place is not :placed(_) }

pub fn Standing.is_above_own_priority(self) -> Bool { @priority != @finding.condition.priority }

// The placed findings in order along the levee, and then the held ones. Worst cases are slow to
// work out, which is why a Report doesn't come with these.
pub fn standings_in(report: Report) -> List<Standing> {
  spec members = report.stretches.flat_map(it => it.members)
  claim result.size == members.size + report.held.size
  claim every index, it in members {
    result[index].finding == it.placed.finding
      and result[index].place == :placed(it.placed.span)
      and result[index].priority == it.priority
  }

  claim result[members.size..] == report.held.map(it => Standing.of_held(it, report))

  placed = report.members().map(it => Standing {
    finding: it.placed.finding,
    place: :placed(it.placed.span),
    priority: it.priority,
  })

  placed + report.held.map(it => Standing.of_held(it, report))
}

pub fn Standing.of_held(waiting: Held, report: Report) -> Standing {
  claim result.finding == waiting.finding and result.priority == worst_case(waiting, report)

  // A worst case is a promise, so it's made just when the finding has a possible place.
  claim match result.place {
    :placed(_) => false
    :held(problem, possible) => problem == waiting.problem
      and not possible.is_empty()
      and possible == waiting.candidates.map(it => it.span)
    :nowhere(problem) => problem == waiting.problem
      and waiting.candidates.is_empty()
      and result.priority == waiting.finding.condition.priority
  }

  possible = waiting.candidates.map(it => it.span)
  Standing {
    finding: waiting.finding,
    place: if possible.is_empty() {
      :nowhere(waiting.problem)
    } else {
      :held(waiting.problem, possible)
    },
    priority: worst_case(waiting, report),
  }
}

// The highest priority that clarifying could give a held finding, so that an emergency can't hide
// behind an open question.
fn worst_case(waiting: Held, report: Report) -> Priority {
  claim result.rank() >= waiting.finding.condition.priority.rank()
  claim every here in waiting.candidates {
    every there in possible_places(report) {
      if between(here, there, report.distances) is some(pair) {
        result.rank() >= pair.priority().rank()
      }
    }
  }

  // It raises no false alarm.
  claim result == waiting.finding.condition.priority or any here in waiting.candidates {
    any there in possible_places(report) {
      between(here, there, report.distances)?.priority() == result
    }
  }

  others = possible_places(report)
  worst = waiting.candidates
    .map(it => rate(it, others, report.distances).priority)
    .max_by(it => it.rank())
  worst else waiting.finding.condition.priority
}

// Every finding, at its place, or at each place that it could be if it's held.
fn possible_places(report: Report) -> List<Placed> {
  claim every it in report.members() { result.has(it.placed) }
  claim every it in report.held {
    every there in it.candidates { result.has(there) }
  }

  claim every there in result {
    report.members().any(it => it.placed == there)
      or report.held.any(it => it.candidates.has(there))
  }

  report.members().map(it => it.placed) + report.held.flat_map(it => it.candidates)
}

// The standing of the finding that has this number.
pub fn standing_of(id: Int, standings: [Standing]) -> Standing? {
  claim if result is some(found) {
    found.finding.id == id and standings.has(found)
  } else {
    every it in standings { it.finding.id != id }
  }

  standings.first_where(it => it.finding.id == id)
}

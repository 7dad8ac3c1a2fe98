import ./inspection { Cover }
import ./sample

test "a follow-up of the sample starts with all of its findings, and a fresh cover" {
  (may_19, today) = (time.Date.of(2026, 5, 19), time.Date.of(2026, 6, 2))
  next = begin(sample.inspection(), today)
  expect next.cover == Cover { inspector: "R. Tolliver", date: today }
  expect next.previous == Previous { date: may_19, repair_feet: 415 } and next.next_id == 12
  expect next.findings.map(it => Finding { ..it, carried: none }) == sample.inspection().findings
  expect next.findings.all(it => it.status() == :not_revisited and it.carried?.last_seen == may_19)
}

test "a number that was deleted last time isn't used again" {
  var last = sample.inspection()
  last.delete(11)
  expect begin(last, none).next_id == 12
}

fn statuses(source: Inspection, count: Size) -> List<Status> {
  source.findings[..count].map(it => it.status())
}

test "only a new condition or length is an answer, and changing it back makes it Same" {
  var next = begin(sample.inspection(), none)
  (first, second) = (next.findings[0], next.findings[1])
  _ = next.record(Finding { ..first, side: :landside, position: second.position, note: "Moved" })
  _ = next.record(Finding { ..second, length: 61, carried: none })
  expect statuses(next, 2) == [:not_revisited, :worse]
  _ = next.record(second)
  expect statuses(next, 2) == [:not_revisited, :same]
}

test "a carried finding isn't deleted, and neither a New one nor a held one is closed" {
  var next = begin(sample.inspection(), none)
  expect next.record(Finding { ..next.findings[0], id: 0 }) == 12
  before = copy next
  next.delete(1)
  expect not next.answer(each(5, 12, 13), :closed(:repaired)) and next == before
}

test "a closed finding raises nothing, and comes back as it was last time" {
  start = begin(sample.inspection(), none)
  var next = copy start
  _ = next.record(Finding { ..start.findings[0], condition: :den, length: 5, carried: none })
  expect next.answer(1, :closed(:repaired)) and next.answer(4, :closed(:no_longer_found))
  report = Report.of(next)
  expect (report.repair_feet(), report.watch_feet()) == (305, 225)
  expect report.closed.map(it => it.id) == [1, 4]
  expect report.at_worst(report.held[0], next.distances) == :routine
  expect next.answer(1, :not_yet) and next.answer(4, :not_yet) and next == start
}

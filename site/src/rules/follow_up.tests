import ./inspection { Cover }
import ./sample

test "a follow-up of the sample starts with all of its findings, and a fresh cover" {
  (may_19, today) = (time.Date.of(2026, 5, 19), time.Date.of(2026, 6, 2))
  next = begin(sample.inspection(), today)
  expect next.cover == Cover { inspector: "R. Tolliver", date: today }
  expect next.previous == Previous { date: may_19, repair_feet: 415 } and next.next_id == 12
  expect next.findings.map(it => Finding { ..it, carried: none }) == sample.inspection().findings
  expect next.findings.all(it => it.status() == :not_revisited and it.carried?.last_seen == may_19)
}

test "a number that was deleted last time isn't used again" {
  var last = sample.inspection()
  last.delete(11)
  expect begin(last, none).next_id == 12
}

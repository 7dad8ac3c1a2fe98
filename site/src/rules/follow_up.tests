import random
import ./examples { finding_at, press_on }
import ./finding { Condition, Length, Side, unsaved_id }
import ./inspection { Cover }
import ./invented
import ./model { Model, status_of }
import ./sample
import ./standing { Standing }
import ./station { Station }

test "a follow-up of the sample starts with all of its findings, and a fresh cover" {
  (may_19, today) = (time.Date.of(2026, 5, 19), time.Date.of(2026, 6, 2))
  next = begin(sample.inspection(), today)
  expect next.cover == Cover { inspector: "R. Tolliver", date: today }
  expect next.previous == Previous { date: may_19, repair_feet: 415 } and next.next_id == 12
  expect next.findings.map(it => Finding { ..it, carried: none }) == sample.inspection().findings
  expect next.findings.all(it => it.status() == :not_revisited and it.carried?.last_seen == may_19)
}

test "a number that was deleted last time isn't used again" {
  var last = sample.inspection()
  last.delete(11)
  expect begin(last, none).next_id == 12
}

fn statuses(source: Inspection, count: Size) -> List<Status> {
  source.findings[..count].map(it => it.status())
}

test "only a new condition or length is an answer, and changing it back makes it Same" {
  var next = begin(sample.inspection(), none)
  (first, second) = (next.findings[0], next.findings[1])
  _ = next.record(Finding { ..first, side: :landside, position: second.position, note: "Moved" })
  _ = next.record(Finding { ..second, length: 61, carried: none })
  expect statuses(next, 2) == [:not_revisited, :worse]
  _ = next.record(second)
  expect statuses(next, 2) == [:not_revisited, :same]
}

test "a carried finding isn't deleted, and neither a New one nor a held one is closed" {
  var next = begin(sample.inspection(), none)
  expect next.record(Finding { ..next.findings[0], id: unsaved_id }) == 12
  before = copy next
  next.delete(1)
  expect not press_on(edit next, each(5, 12, 13), :close(:repaired)) and next == before
}

test "a closed finding raises nothing, and comes back as it was closed" {
  start = begin(sample.inspection(), none)
  var next = copy start
  _ = next.record(Finding { ..start.findings[0], condition: :den, length: 5, carried: none })
  before_closing = copy next
  expect press_on(edit next, 1, :close(:repaired))
    and press_on(edit next, 4, :close(:no_longer_found))
  report = Report.of(next)
  expect (report.repair_feet(), report.watch_feet()) == (305, 225)
  expect report.closed.map(it => it.id) == [1, 4]
  expect Standing.of_held(report.held[0], report).priority == :routine
  expect press_on(edit next, 1, :take_back)
    and press_on(edit next, 4, :take_back)
    and next == before_closing
  expect press_on(edit next, 1, :take_back) and next == start
}

// All that a report says of the ground, and of each finding by its number.
fn figures(source: Inspection) -> List<Text> {
  report = Report.of(source)
  stretches = report.stretches.map(
    it => "{it.span.from} {it.span.to} {it.priority.name} {it.repair_feet()} {it.watch_feet()}"
  )
  placed =
    report.members().map(it => "{it.placed.finding.id} {it.priority.name} {it.crossings.size}")
  held = report.held.map(it => "{it.finding.id} {Standing.of_held(it, report).priority.name}")
  stretches + placed + held
}

test "a follow-up's figures are those of an ordinary inspection with its open findings" (
  seed: u64,
) {
  source = invented.followed_up(seed, each(1, 3))
  open = source.findings
    .filter(it => status_of(it) != "Closed")
    .map(it => Finding { ..it, carried: none })
  expect figures(source) == figures(Inspection { ..source, findings: open, previous: none })
}

test "through any run of work and follow-ups, only closing takes a carried finding away" (
  seed: u64,
) {
  set_time_limit(120s)
  var source = invented.inspection(seed), dice = random.new(seed)

  // The inspector's own tally, by number. Those below `first_new` were carried.
  var open = Set.of(source.findings.map(it => it.id)), closed = Set<Int>(), first_new = 1
  for _ in 0..40 {
    id = 1 + dice.below(source.next_id)
    is_carried = id < first_new and (open.has(id) or closed.has(id))
    match dice.below(8) {
      0 => (source, closed, first_new) = (begin(source, none), Set(), source.next_id)
      1 => {
        source.delete(id)
        if not is_carried { open.swap_remove(id) }
      }
      2 | 3 => {
        was_held = Report.of(source).held.any(it => it.finding.id == id)
        _ = press_on(edit source, id, :close(:repaired))
        if is_carried and not was_held {
          open.swap_remove(id)
          closed.add(id)
        }
      }
      4 => {
        expect press_on(edit source, id, if dice.below(2) == 0 { :take_back } else { :confirm })
          == is_carried
        if closed.swap_remove(id) { open.add(id) }
      }
      5 => source.levee.survey = invented.inspection(u64(dice.below(100))).levee.survey
      else => if not closed.has(id) {
        open.add(source.record(Finding {
          ..invented.finding_on(source.levee.survey, edit dice),
          id,
        }))
      }
    }

    report = Report.of(source)
    listed = report.members().map(it => it.placed.finding.id) + report.held.map(it => it.finding.id)
    expect listed.sorted() == open.keys().sorted()
    expect report.closed.map(it => it.id) == closed.keys().sorted()
    expect source.findings.all(it => it.status().label == status_of(it))
    expect source.findings.all(it => (it.status() == :new) == (it.id >= first_new))
  }
}

test "the turns go downstream, meet each finding that isn't revisited once, and then go round" (
  seed: u64,
) {
  source = invented.followed_up(seed, 1)
  slow = Model.of(source)
  held = slow.waiting.map(it => (it.spots.map(spot => spot.from).min() else 99_999, it.finding))
  expected = (slow.spots().map(it => (it.from, it.finding)) + held)
    .filter(it => status_of(it.1) == "Not revisited")
    .sorted_by(it => (it.0, it.1.id))
    .map(it => it.1)
  var reached: Turn = (0, 0)
  for it in expected {
    expect next_in_turn(source, reached, reached.1) == it.id
    reached = turn_of(it, source.levee)
  }

  expect next_in_turn(source, reached, reached.1)
    == if expected.size > 1 { expected[0].id } else { none }
}

// #1 is a riverside burrow from 17+20 to 17+50, and #5 is held at 33+10. #3 has been confirmed, and
// #11 closed.
fn named_for(condition: Condition, side: Side, station: Station, length: Length) -> List<Int> {
  var source = begin(sample.inspection(), none)
  expect press_on(edit source, 3, :confirm) and press_on(edit source, 11, :close(:repaired))
  lookalikes(source, finding_at(condition, side, station, length)).map(it => it.id)
}

test named_for {
  :den, :riverside, 1710, 10       => []
  :den, :riverside, 1710, 11       => [1]
  :den, :riverside, 1749, 5        => [1]
  :den, :riverside, 1750, 5        => []
  :den, :landside, 1730, 5         => []
  :open_crack, :riverside, 1730, 5 => []
  :den, :riverside, 1000, 3000     => [1, 4]
  :boil, :landside, 3320, 5        => [5]
  :open_crack, :landside, 2360, 5  => []
  :boil, :landside, 6690, 5        => []
}

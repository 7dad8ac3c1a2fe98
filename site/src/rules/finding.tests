import ./examples { finding_at }
import ./survey { Reach, Survey }

const short_levee = Levee {
  name: "Test",
  survey: Survey { reaches: [Reach { first: 0, last: 500 }, Reach { first: 900, last: 1000 }] },
  landmarks: [],
}

fn crack_at_490(length: Length) -> Finding { finding_at(:open_crack, :landside, 490, length) }

test "a finding that crosses a jump keeps its real length" {
  expect crack_at_490(30).place_on(short_levee).span == Span { from: 490, to: 520 }
  expect short_levee.survey.label(520) == "9+20"
}

test "a finding may end at the end of the levee, but not past it" {
  expect crack_at_490(110).place_on(short_levee).span.to == 600
  expect crack_at_490(111).place_on(short_levee) fails :off_the_levee
}

test "each condition has the kind and the priority that README.md gives it" {
  expect Condition.all.map(it => "{it.kind.label}: {it.label}, {it.priority.label}") == [
    "Burrow: Small holes, Watch",
    "Burrow: Large or active den, Routine",
    "Burrow: Collapsed den, Urgent",
    "Crack: Hairline crack, Watch",
    "Crack: Open crack, Routine",
    "Crack: Crack toward the crown, Urgent",
    "Slide: Shallow slough, Routine",
    "Slide: Deep slide, Urgent",
    "Slide: Slide into the crown, Emergency",
    "Wet ground: Soft, damp ground, Watch",
    "Wet ground: Clear seepage, Routine",
    "Wet ground: Boil carrying soil, Emergency",
  ]
}

// The status of what was an open crack, 50 ft long.
fn revisited_as(condition: Condition, length: Length) -> Status {
  carried = Carried { condition: :open_crack, length: 50, last_seen: none, answer: :revisited }
  Finding { ..crack_at_490(length), condition, carried }.status()
}

test revisited_as {
  :open_crack, 50      => :same
  :open_crack, 49      => :better
  :open_crack, 51      => :worse
  :hairline_crack, 50  => :better
  :hairline_crack, 51  => :worse
  :transverse_crack, 1 => :worse
  :den, 50             => :worse
  :den, 49             => :better
}

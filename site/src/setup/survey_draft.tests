fn rows(ends: [(Str, Str)]) -> List<ReachDraft> {
  ends.map(((first, last)) => ReachDraft { first, last })
}

test "a typed survey reads back as it was written" {
  typed = rows([("0+00", "12+50"), ("10+00", "20+00")])
  expect read(typed).length() == 2250 and drafts_of(read(typed)) == typed
}

test "a mistake names its reach" {
  expect read(rows([("0+00", "5+00"), ("9+00", "9+00")])) fails BadSurvey {
    message: "Reach B has to end at a higher station than it starts.",
  }

  expect read(rows([("0+00", "5+00"), ("5+00", "9+00")])) fails BadSurvey { .. }
  expect read(rows([("0+00", "")])) fails BadSurvey { .. }
}

import ../rules/sample

fn at_station(text: Str, length: Str = "20") -> Draft {
  Draft { station: StationDraft { text }, length }
}

fn complaint(draft: Draft) -> (Field, Text)? {
  draft.mistake(sample.inspection().levee).map(it => (it.field, it.message))
}

test "feet are read as people write them, but never rounded" {
  expect read_feet(each("1200", " 1,200 ", "1200 ft", "1200'")) == 1200
  expect read_feet(each("", "12.5", "12,5", "-3", "ten", "99999999999999999999999")) is none
}

test "each mistake is explained at its own field" {
  expect complaint(at_station("58+00"))
    == (Field.station, "There's no station 58+00. The numbers jump from 56+00 to 60+00.")
  expect complaint(at_station("9+99"))
    == (Field.station, "There's no station 9+99. The levee runs from 10+00 to 70+00.")
  expect complaint(at_station("69+90")) == (Field.length, "That runs past the end of the levee.")
  expect complaint(at_station("20+00", length: each("", "0")))?.0 == :length
  far = Draft { method: :landmark, landmark: 1, distance: "401", direction: :upstream, length: "5" }
  expect complaint(far) == (Field.distance, "That runs past the end of the levee.")
  expect complaint(Draft { ..far, landmark: 9 }) == (Field.landmark, "Choose a landmark.")
}

test "an unclear station is refused, unless the inspector says that they're unsure" {
  expect complaint(at_station("31+00")) == (Field.station, "Choose which place you mean.")
  expect complaint(Draft { ..at_station("31+00"), is_unsure: true }) is none
  expect complaint(Draft { ..at_station("58+00"), is_unsure: true }) is not none
}

test "opening a finding and saving it changes nothing" {
  source = sample.inspection()
  for finding in source.findings {
    expect Draft { ..Draft.of(finding), is_unsure: true }.read(source.levee) == finding
  }
}

// The page numbers landmarks from 1, but a file that's opened may not.
test "with no landmark chosen, nothing is measured from one whose id is 0" {
  var ground = sample.inspection().levee
  ground.landmarks[0].id = 0
  expect Draft { method: :landmark, distance: "40", length: "5" }.mistake(ground)?.field
    == :landmark
}

test "a finding whose landmark is missing hasn't been moved, but needs another to be saved" {
  var source = sample.inspection()
  source.levee.landmarks.retain(it => it.id != 1)
  saved = source.finding(2) else panic("#2 is measured from the first landmark")
  typed = Draft.of(saved)
  expect not typed.moves(saved, source.levee) and not typed.has_place_on(source.levee)
  expect Draft { ..typed, distance: each("390", "") }.mistake(source.levee)?.field == :landmark
}

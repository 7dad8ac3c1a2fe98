import ./sample

test "a deleted finding's number isn't used again" {
  var edited = sample.inspection()
  last = edited.finding(11) else panic("the sample has 11 findings")
  edited.delete(11)
  expect edited.record(last) == 12
  expect edited.record(Finding { ..last, id: 3 }) == 3
  expect edited.findings.size == 11
}

test "an inspection reads back from JSON, unless two findings share a number" {
  text = json.encode(sample.inspection())
  expect json.try_decode<Inspection>(text) == sample.inspection()
  expect json.try_decode<Inspection>(text.replace(`"id":11`, `"id":10`)) is none
}

test "a new landmark isn't taken for one that an opened file lacks, or numbers 0" {
  var opened = sample.inspection()
  opened.levee.landmarks.truncate(3)
  opened.levee.landmarks[0].id = 0
  opened.put_landmark(none, "Big oak", Mark { station: 2000 })
  expect opened.levee.landmarks.map(it => "{it.id} {it.name}")
    == ["0 Ferry Road ramp", "2 Pump station", "3 Cattle gate", "5 Big oak"]
}

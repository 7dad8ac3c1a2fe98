import ./sample

test "a deleted finding's number isn't used again" {
  var edited = sample.inspection()
  last = edited.finding(11) else panic("the sample has 11 findings")
  edited.delete(11)
  expect edited.record(last) == 12
  expect edited.record(Finding { ..last, id: 3 }) == 3
  expect edited.findings.size == 11
}

test "an inspection reads back from JSON, unless two findings share a number" {
  text = json.encode(sample.inspection())
  expect json.try_decode<Inspection>(text) == sample.inspection()
  expect json.try_decode<Inspection>(text.replace(`"id":11`, `"id":10`)) is none
}

test "a station is written with two digits after the plus" {
  expect [0, 7, 5840, 9_999_999].map(it => write(it)) == ["0+00", "0+07", "58+40", "99999+99"]
}

test "a station is read as people write it" {
  expect read(each("58+40", " 58 + 40 ", "Sta 58+40", "STA. 058+40")) == 5840
}

test "text that might be a slip isn't read as a station" {
  expect read(each("", "58", "5840", "58+4", "58+400", "+40", "-1+00", "5+4.5", "1+-1")) is none
  expect read(each("100000+00", "99999999999999999999+00", "1+00+00")) is none
}

test "every station reads back" (station: Station) { expect read(write(station)) == station }

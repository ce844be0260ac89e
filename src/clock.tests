expect Time.read("00:00") == Time { minutes: 0 }
expect Time.read("9:05") == Time { minutes: 545 }
expect Time.read("23:59") == Time { minutes: 1439 }
expect Time.read("00:15+1") == Time { minutes: 1455 }
expect "{Time { minutes: 1440 }}" == "00:00+1"

test "a malformed time is refused" {
  text = each("", "12", "24:00", "12:60", "12:5", "012:05", "-1:00", "1:00+", "1:00+-1", "6:30pm")
  expect Time.read(text) is none
}

test "a time that's too far off to count is refused" {
  expect Time.read(each("1:00+4000000000", "1:00+99999999999999999999")) is none
  expect Time { minutes: 5 }.plus(each(-6, Int.max_value(), Int.min_value())) is none
}

test "a time reads back as it's printed" (time: Time) { expect Time.read("{time}") == time }

// Nothing else that may follow a time, such as a zone's offset, can then be taken for its day.
test "a day is read only as it would be printed, or as +0" {
  sign = each("+", "-")
  for width in 1..=4 {
    for number in 0..10.pow(width) {
      text = "23:00{sign}{number.zero_pad(width)}"
      meant = Time { minutes: number * minutes_per_day + 23 * 60 }
      expected = if text == "{meant}" or text == "23:00+0" { some(meant) } else { none }
      expect (text, Time.read(text)) == (text, expected)
      expect TypedTime.read(text)?.time == expected
    }
  }
}

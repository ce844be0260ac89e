import random
import ./days

const sample = """
  # A comment, and then a blank line.

  flight ne1 bos/a1 22:45 23:00 ORD/B2 00:30+1 cancelled=2.5% +30=20% +60=0% -5=77.5%  # red-eye
  walk ORD/B2 ORD/C7 12
  walk ord 20
  """

fn mistake_in(text: Str) -> Text {
  _ = parse_timetable(text) catch e { return "{e.line_number}: {e.message}" }
  "none"
}

fn mistake_in_outcomes(outcomes: Str) -> Text {
  mistake_in("flight F A/1 10:00 10:15 B/1 11:00 {outcomes}")
}

test "a timetable is read, with its possible outcomes in order" {
  parsed = parse_timetable(sample)
  flight = Flight {
    name: "NE1",
    from: gate("BOS/A1"),
    closes: time("22:45"),
    departs: time("23:00"),
    to: gate("ORD/B2"),
    due: time("00:30+1"),
    outcomes: [
      Outcome { fate: :lands(time("00:25+1")), weight: 775_000 },
      Outcome { fate: :lands(time("01:00+1")), weight: 200_000 },
      Outcome { fate: :cancelled, weight: 25_000 },
    ],
  }

  expect parsed.flights == [flight]
  expect parsed.walks.minutes(gate("ORD/C7"), gate("ORD/B2")) == 12
  expect parsed.walks.minutes(gate("ORD/C7"), gate("ORD/B3")) == 20
}

expect parse_timetable("") == Timetable {}
expect parse_timetable("\u{feff}" + sample.replace("\n", "\r\n")) == parse_timetable(sample)

// These are all that Unicode counts as the end of a line.
const line_breaks: List<Text> = [
  "\n",
  "\r\n",
  "\r",
  "\u{b}",
  "\u{c}",
  "\u{85}",
  "\u{2028}",
  "\u{2029}",
]

test "every line is read and counted, however each one ends" (seed: u64) {
  var rng = random.new(seed), text = ""
  plain = days.random_day(seed).text()
  for line in plain.lines() {
    comment = ["", " # a note", "#"][rng.below(3)]
    text.add("{line}{comment}{line_breaks[rng.below(line_breaks.size)]}")
  }

  expect parse_timetable(text) == parse_timetable(plain)
  expect mistake_in("{text}train").starts_with("{plain.lines().size + 1}: ")
}

test "a flight's chances have to total exactly 100%" {
  expect mistake_in_outcomes("+0=100%") == "none"
  expect mistake_in_outcomes("canceled=100%") == "none"
  expect mistake_in_outcomes("+0=99.9999%")
    == "1: the chances total 99.9999%, and have to total 100%"
  expect mistake_in_outcomes("+0=100% cancelled=2%")
    == "1: the chances total 102%, and have to total 100%"
}

test "a bad outcome is refused" {
  expect mistake_in_outcomes("") == "1: expected {flight_form}"
  expect mistake_in_outcomes("100%").starts_with(`1: "100%" isn't an outcome`)
  expect mistake_in_outcomes("+0=1").starts_with(`1: "1" isn't a chance`)
  expect mistake_in_outcomes("late=100%").starts_with(`1: "late" isn't a delay`)
  expect mistake_in_outcomes("+0=50% 0=50%") == "1: the outcome 0 is listed twice"
  expect mistake_in_outcomes("-45=100%") == "none"
  expect mistake_in_outcomes("-46=100%") == "1: with the delay -46, it lands before it departs"
  expect mistake_in_outcomes("+9999999999=100%") == "1: the delay +9999999999 is out of range"
}

test "a bad flight is refused" {
  expect mistake_in("flight F A/1 23:50 00:05 B/1 01:00+1 +0=100%")
    .starts_with("1: it departs before its gate closes")
  expect mistake_in("flight F A/1 23:00 23:15 B/1 01:00 +0=100%")
    .starts_with("1: it's due before it departs")
  expect mistake_in("flight F A/1 10:00 10:15 A/2 11:00 +0=100%")
    == "1: it lands at the airport that it leaves"
  expect mistake_in("flight F A 10:00 10:15 B/1 11:00 +0=100%")
    .starts_with(`1: "A" isn't an airport`)
  expect mistake_in("flight F A/1 10 10:15 B/1 11:00 +0=100%").starts_with(`1: "10" isn't a time`)
  expect mistake_in("{sample}\n{sample}") == "8: flight NE1 is listed twice"
  expect mistake_in("train T") == `1: "train" isn't "flight" or "walk"`
}

test "a bad walk is refused" {
  expect mistake_in(each("walk A", "walk A/1 5")) == "1: expected {walk_forms}"
  expect mistake_in("walk A -5") == `1: "-5" isn't a number of minutes`
  expect mistake_in("walk A/1 B/1 5") == "1: A/1 and B/1 are at different airports"
  expect mistake_in("walk A 5\nwalk a 6") == "2: the walk for A is listed twice"
  expect mistake_in("walk A/1 A/2 5\nwalk A/2 A/1 6")
    == "2: the walk between A/2 and A/1 is listed twice"
}

test "a damaged timetable never causes a panic" (position: u16, replacement: Text) {
  at = Int(position) % sample.size
  _ = mistake_in(sample[..at] + replacement + sample[at + 1..])
}

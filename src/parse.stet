// Reads a timetable from its text. README.md describes the format.
import big { Nat }
import unicode
import ./chance { Chance, certain }
import ./clock { Time, TypedTime, midnight_hint, time_form }
import ./timetable { Fate, Flight, Gate, Outcome, Timetable, Walks }

pub data BadLine { line_number: Int, message: Text }

// What's wrong with a line, before its number is known.
data Mistake { message: Text }

const flight_form = "flight NAME AIRPORT/GATE CLOSES DEPARTS AIRPORT/GATE DUE OUTCOME..."
const walk_forms = "walk AIRPORT/GATE AIRPORT/GATE MINUTES, or walk AIRPORT MINUTES"

pub fn parse_timetable(text: Str) -> Timetable {
  claim if succeeds { timetable.has_unique_names(result.flights) }

  var flights = Map<Text, Flight>(), walks = Walks {}
  for index, line in split_lines(text) {
    invariant is_by_name(flights)

    words = line.cut('#').0.words().list()
    add_line(words, edit flights, edit walks) catch mistake {
      fail BadLine { line_number: index + 1, message: mistake.message }
    }
  }

  Timetable { flights: flights.values(), walks }
}

// `lines` knows only LF and CR LF. At any other line break, a comment would run on and quietly hide
// the lines after it.
fn split_lines(text: Str) -> List<Str> {
  text.lines().flat_map(line => unicode.split_where(line, is_line_break))
}

fn is_line_break(c: Char) -> Bool { c is '\n'..='\r' | '\u{85}' | '\u{2028}' | '\u{2029}' }

spec fn is_by_name(flights: Map<Text, Flight>) -> Bool {
  every name, flight in flights { flight.name == name }
}

fn add_line(words: [Str], edit flights: Map<Text, Flight>, edit walks: Walks) {
  claim if is_by_name(old flights) { is_by_name(flights) }

  match words {
    [] => {}
    ["flight", ..] => {
      flight = parse_flight(words[1..])
      if flights.has(flight.name) { fail listed_twice("flight {flight.name}") }
      flights[flight.name] = flight
    }
    ["walk", from, to, minutes] => add_walk(edit walks, gate(from), gate(to), walk_length(minutes))
    ["walk", airport_text, minutes] => {
      airport = timetable.parse_name(airport_text) else fail expected(walk_forms)
      if walks.by_airport.has(airport) { fail listed_twice("the walk for {airport}") }
      walks.by_airport[airport] = walk_length(minutes)
    }
    ["walk", ..] => fail expected(walk_forms)
    else => fail is_not(words[0], "\"flight\" or \"walk\"")
  }
}

fn add_walk(edit walks: Walks, from: Gate, to: Gate, minutes: clock.Minutes) {
  if from.airport != to.airport {
    fail Mistake { message: "{from} and {to} are at different airports" }
  }

  if walks.between.has((from, to)) or walks.between.has((to, from)) {
    fail listed_twice("the walk between {from} and {to}")
  }

  walks.between[(from, to)] = minutes
}

fn parse_flight(words: [Str]) -> Flight {
  [name_text, from_text, closes_text, departs_text, to_text, due_text, _, ..] =
    words else fail expected(flight_form)
  name = timetable.parse_name(name_text) else fail is_not(name_text, "a flight's name")
  (from, closes, departs) = (gate(from_text), closing_time(closes_text), time(departs_text))
  (to, due) = (gate(to_text), time(due_text))
  if from.airport == to.airport {
    fail Mistake { message: "it lands at the airport that it leaves" }
  }

  if departs.minutes < closes.minutes { fail out_of_order("it departs before its gate closes") }
  if due.minutes < departs.minutes { fail out_of_order("it's due before it departs") }

  Flight {
    name,
    from,
    closes,
    departs,
    to,
    due,
    outcomes: parse_outcomes(words[6..], departs, due),
  }
}

// Returns those that can happen, from the earliest landing to the latest, and then a cancellation.
fn parse_outcomes(words: [Str], departs: Time, due: Time) -> List<Outcome> {
  var outcomes = List<Outcome>(), fates = Set<Fate>()
  for word in words {
    (fate_text, some(percent)) =
      word.cut('=') else fail is_not(word, "an outcome such as +30=20% or cancelled=2%")
    fate = parse_fate(fate_text, departs, due)
    weight = chance.parse_weight(percent)
      else fail is_not(percent, "a chance from 0% to 100%, with at most four decimal places")
    if fates.has(fate) { fail listed_twice("the outcome {fate_text}") }
    fates.add(fate)
    if weight > 0 { outcomes.push(Outcome { fate, weight }) }
  }

  total = outcomes.sum(outcome => outcome.weight)
  if total != certain {
    percent = Chance { count: Nat.from_u64(u64(total)), depth: 1 }.exact()
    fail Mistake { message: "the chances total {percent}, and have to total 100%" }
  }

  outcomes.sorted_by(outcome => match outcome.fate {
    :lands(landing) => landing.minutes
    :cancelled => Int.max_value()
  })
}

fn parse_fate(text: Str, departs: Time, due: Time) -> Fate {
  if text is "cancelled" | "canceled" { return :cancelled }
  delay = text.to_int() else fail is_not(text, "a delay in minutes, or \"cancelled\"")
  landing = due.plus(delay) else fail Mistake { message: "the delay {text} is out of range" }
  if landing.minutes < departs.minutes {
    fail Mistake { message: "with the delay {text}, it lands before it departs" }
  }

  :lands(landing)
}

fn gate(text: Str) -> Gate {
  Gate.read(text) else fail is_not(text, "an airport and a gate, such as ORD/B2")
}

fn time(text: Str) -> Time { Time.read(text) else fail is_not(text, time_form) }

fn closing_time(text: Str) -> Time {
  typed = TypedTime.read(text) else fail is_not(text, time_form)
  typed.resolve() catch missing { fail Mistake { message: missing.message() } }
}

fn walk_length(text: Str) -> clock.Minutes {
  clock.parse_minutes(text) else fail is_not(text, "a number of minutes")
}

fn expected(form: Str) -> Mistake { Mistake { message: "expected {form}" } }
fn is_not(word: Str, what: Str) -> Mistake { Mistake { message: "\"{word}\" isn't {what}" } }
fn listed_twice(what: Str) -> Mistake { Mistake { message: "{what} is listed twice" } }

fn out_of_order(problem: Str) -> Mistake { Mistake { message: "{problem} ({midnight_hint})" } }

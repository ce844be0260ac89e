// Words the answer for the help desk.
import big { Nat }
import unicode { Align }
import ./arrivals { Arrivals }
import ./board { Offer }
import ./card { Card }
import ./chance { Chance }
import ./clock { Time }
import ./handout { Case, Handout, Span }
import ./leg { Fates, Leg }
import ./odds
import ./plan { Advice, Plan }
import ./timetable { Flight, Gate, Outcome, Whereabouts }
import ./trip { Trip }

pub type Digits = rounded | exact

fn Digits.percent(self, chance: Chance) -> Text {
  match self {
    :rounded => chance.rounded()
    :exact => chance.exact()
  }
}

pub fn route(trip: Trip) -> Text {
  "From {trip.start.gate} at {trip.start.time} to {trip.destination} by {trip.deadline}\n"
}

pub fn full_flights(trip: Trip) -> Text {
  if trip.full.is_empty() { return "" }
  "Left out as full: {trip.full.keys().sorted().join(", ")}\n"
}

pub fn tomorrows_flights(trip: Trip, flights: [Flight]) -> Text {
  count = flights.count(flight => trip.is_tomorrow(flight))
  if count == 0 { return "" }
  left_out = count.with_noun("flight", "flights")
  "Left out as tomorrow's: {left_out} closing after {trip.last_boarding}\n"
}

pub fn later_flight_hint(trip: Trip, flights: [Flight]) -> Text {
  if not trip.may_gain_by_boarding_later(flights) { return "" }
  "A later flight may meet the deadline: try --last-boarding {trip.deadline}\n"
}

pub fn airport_warning(lone: [Text]) -> Text {
  if lone.is_empty() { return "" }
  "Check the airports: only one flight uses {lone.join(", ")}\n"
}

pub fn walk_warnings(unused: [Gate]) -> Text {
  unused.map(gate => "Check the walks: no flight uses {gate}\n").join("")
}

pub fn recommendation(plan: Plan, digits: Digits) -> Text {
  :go_to(offer) = plan.advise(plan.trip.start)
    else return "No flight can get to {plan.trip.destination} tonight. Stay overnight.\n"
  on_time = digits.percent(offer.odds.on_time_chance())
  overnight = digits.percent(offer.odds.stranded_chance())
  warning = if offer.odds.on_time.is_zero() {
    "No flight tonight can meet the deadline. "
  } else {
    ""
  }

  "{warning}Book {offer.flight.name}: on time {on_time}, overnight {overnight}.\n"
}

pub fn first_flights(offers: [Frozen<Offer>], digits: Digits) -> Text {
  var rows: List<List<Text>> = [
    ["First flight", "Gate", "Closes", "Departs", "To", "Due", "On time", "Late", "Overnight"],
  ]
  for offer in offers {
    flight = offer.flight
    rows.push([
      flight.name,
      flight.from.name,
      "{flight.closes}",
      "{flight.departs}",
      flight.to.airport,
      "{flight.due}",
      digits.percent(offer.odds.on_time_chance()),
      digits.percent(offer.odds.late_chance()),
      digits.percent(offer.odds.stranded_chance()),
    ])
  }

  unicode.format_table(rows, List.filled(6, Align.left) + List.filled(3, Align.right))
}

pub fn fallback_card(plan: Plan, card: Card, digits: Digits) -> Text {
  titles: List<Text> = [
    "Flight", "If it", "Chance", "Then", "Gate", "Closes", "Walk", "On time", "Overnight",
  ]
  lines = leg_lines(plan, card.legs, digits, titles, outcome_cells)
  alignments: List<Align> = [:left, :left, :right, :left, :left, :left, :right, :right, :right]
  "Fallback card for {card.first().flight.name}\n{unicode.format_table(lines, alignments)}"
}

fn outcome_cells(flight: Flight, outcome: Outcome) -> List<Text> {
  event = match outcome.fate {
    :lands(time) => "lands {flight.to.airport} {time}"
    :cancelled => "is cancelled"
  }

  [event, Chance.of(outcome.weight).exact()]
}

pub fn handout_sheet(plan: Plan, sheet: Handout, digits: Digits) -> Text {
  titles: List<Text> = ["Flight", "If it", "Then", "Gate", "Closes", "Walk", "On time", "Overnight"]
  lines = leg_lines(plan, sheet.legs, digits, titles, case_cells)
  rows = unicode.format_table(lines, List.filled(5, Align.left) + List.filled(3, Align.right))
  "{first_step(plan, sheet.first(), digits)}Landing times are when you're off the plane.\n\n{rows}"
}

fn first_step(plan: Plan, first: Offer, digits: Digits) -> Text {
  flight = first.flight
  walk = walk_length(plan, plan.trip.start.gate, flight)
  on_time = digits.percent(first.odds.on_time_chance())
  overnight = digits.percent(first.odds.stranded_chance())
  "Take {flight.name} at {flight.from} (closes {flight.closes}, walk {walk}):"
    + " on time {on_time}, overnight {overnight}.\n"
}

fn case_cells(flight: Flight, case: Case) -> List<Text> {
  match case {
    :lands(span) => ["lands {flight.to.airport} {landing_times(span)}"]
    :cancelled => ["is cancelled"]
  }
}

fn landing_times(span: Span) -> Text {
  last = span.last else return "{span.first} or later"
  if last == span.first { "{last}" } else { "{span.first} to {last}" }
}

// Returns the titles, and a line for each row of a card or a handout. `describe` gives the cells
// for a row's case.
fn leg_lines<C: Fates>(
  plan: Plan,
  legs: [Leg<C>],
  digits: Digits,
  titles: List<Text>,
  describe: fn(Flight, C) -> List<Text>,
) -> List<List<Text>> {
  // Many rows may advise one flight, and its odds can have thousands of digits.
  quotes = Map.of(legs, leg => (leg.offer.flight.name, odds_cells(leg.offer, digits)))
  var lines: List<List<Text>> = [titles]
  for leg in legs {
    flight = leg.offer.flight
    for at, row in leg.rows {
      var cells = List<Text>()
      cells.reserve(titles.size)
      cells.push(if at == 0 { flight.name } else { "" })
      cells += describe(flight, row.case)
      add_advice(edit cells, plan, flight.leaves(row.case.earliest()), row.advice)
      if row.advice is :go_to(next) { cells.extend(quotes[next.flight.name]) }
      lines.push(cells)
    }
  }

  lines
}

fn add_advice(edit cells: List<Text>, plan: Plan, here: Whereabouts, advice: Advice) {
  match advice {
    :arrived(time) => cells.push("arrive {punctuality(plan.trip, time)}")
    :stay_overnight => cells.push("stay overnight")
    :go_to(next) => {
      cells.push("take {next.flight.name}")
      cells.push("{next.flight.from}")
      cells.push("{next.flight.closes}")
      cells.push(walk_length(plan, here.gate, next.flight))
    }
  }
}

fn odds_cells(offer: Offer, digits: Digits) -> List<Text> {
  [digits.percent(offer.odds.on_time_chance()), digits.percent(offer.odds.stranded_chance())]
}

fn walk_length(plan: Plan, from: Gate, flight: Flight) -> Text {
  minutes = plan.walks.minutes(from, flight.from)
    else panic("a flight is only advised if the walk to it is known")
  "{minutes} min"
}

fn punctuality(trip: Trip, arrival: Time) -> Str {
  if odds.is_on_time(arrival, trip.deadline) { "on time" } else { "late" }
}

pub fn arrival_times(trip: Trip, first: Flight, arrivals: Arrivals, digits: Digits) -> Text {
  var lines: List<List<Text>> = [["Time", "Chance", "By then"]], so_far = Nat.zero()
  for (time, count) in arrivals.by_time {
    so_far = so_far.add(count)
    lines.push([
      "{time}",
      digits.percent(arrivals.chance(count)),
      digits.percent(arrivals.chance(so_far)),
      punctuality(trip, time),
    ])
  }

  lines.push(["overnight", digits.percent(arrivals.chance(arrivals.stranded))])
  "Arrivals with {first.name}\n{unicode.format_table(lines, [:left, :right, :right])}"
}

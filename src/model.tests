// Checks what the command prints against two slow models, on generated timetables. The models use
// none of the program's code.
//
// Chances come in quarters, so with at most 10 flights every chance is a whole number of 4^-10ths.
import random

const max_flights = 10
const one = 1 << (2 * max_flights)

// Airports are numbered 0 to 3, and the trip is from 0 to 3. Gate `g` is at airport `g / 2`.
const destination = 3

// A delay of none is a cancellation.
pub data Case { delay: Int?, quarters: Int }
pub data Service { name: Text, from: Int, to: Int, closes: Int, due: Int, cases: List<Case> }
pub data Day { services: List<Service>, walks: List<Int>, deadline: Int, last_boarding: Int }

// Times are a few minutes apart, so that many connections are made or missed by a single minute.
pub fn random_day(seed: u64) -> Day {
  var rng = random.new(seed), services = List<Service>()
  for number in 0..4 + rng.below(max_flights - 3) {
    from = rng.below(3)
    to = (from + 1 + rng.below(3)) % 4
    closes = 3 * from + rng.below(9)
    var cases = List<Case>(), left = 4
    for delay in [some(0), none, some(1), some(4)] {
      quarters = if delay == 4 { left } else { rng.below(left + 1) }
      if quarters > 0 { cases.push(Case { delay, quarters }) }
      left -= quarters
    }

    services.push(Service {
      name: "F{number}",
      from: 2 * from + rng.below(2),
      to: 2 * to + rng.below(2),
      closes,
      due: closes + rng.below(3),
      cases,
    })
  }

  walks = List.filled_by(4, _ => rng.below(3))
  Day { services, walks, deadline: 4 + rng.below(14), last_boarding: 10 + rng.below(8) }
}

fn clock(minute: Int) -> Text { "10:{minute.zero_pad(2)}" }
fn gate_name(gate: Int) -> Text { "P{gate / 2}/G{gate % 2}" }

pub fn Day.text(self) -> Text {
  var text = ""
  for service in @services {
    text.add("flight {service.name} {gate_name(service.from)} {clock(service.closes)}")
    text.add(" {clock(service.closes)} {gate_name(service.to)} {clock(service.due)}")
    for case in service.cases {
      fate = if case.delay is some(delay) { "+{delay}" } else { "cancelled" }
      text.add(" {fate}={25 * case.quarters}%")
    }

    text.add("\n")
  }

  for airport, walk in @walks { text.add("walk P{airport}/G0 P{airport}/G1 {walk}\n") }
  text
}

fn Day.can_board(self, gate: Int, minute: Int, service: Service) -> Bool {
  walk = if gate == service.from { 0 } else { @walks[gate / 2] }
  gate / 2 == service.from / 2 and minute + walk < service.closes <= @last_boarding
}

// Returns the gate and the minute at which this case leaves the passenger.
fn Service.ending(self, case: Case) -> (Int, Int) {
  if case.delay is some(delay) { (@to, @due + delay) } else { (@from, @closes) }
}

// The first model tries every choice at every turn. It returns the best chance of being on time,
// and with it the best chance of arriving at all.
fn Day.best_from(self, gate: Int, minute: Int) -> (Int, Int) {
  if gate / 2 == destination {
    return (if minute <= @deadline { one } else { 0 }, one)
  }

  choices = @services.filter(service => @can_board(gate, minute, service))
  choices.map(service => @best_with(service)).max() else (0, 0)
}

fn Day.best_with(self, service: Service) -> (Int, Int) {
  var on_time = 0, arrives = 0
  for case in service.cases {
    (gate, minute) = service.ending(case)
    after = @best_from(gate, minute)
    on_time += case.quarters * after.0
    arrives += case.quarters * after.1
  }

  (on_time / 4, arrives / 4)
}

// Writes a chance as an exact percentage, by long division.
fn percent(chance: Int) -> Text {
  var text = "{chance * 100 / one}", left = chance * 100 % one
  if left > 0 { text.add(".") }
  while left > 0 {
    text.add("{left * 10 / one}")
    left = left * 10 % one
  }

  "{text}%"
}

pub fn Day.first_choices(self) -> List<Service> {
  @services.filter(service => @can_board(0, 0, service))
}

fn Day.service(self, name: Str) -> Service {
  @services.first_where(service => service.name == name) else panic("no flight is called {name}")
}

// Returns the words of each row of the table whose title starts this way.
fn table_rows(output: Str, title: Str, heading_lines: Int) -> List<List<Text>> {
  for section in output.split_text("\n\n") {
    if section.starts_with(title) {
      return section.lines()[heading_lines..].map(line => line.words().map(word => Text(word)))
    }
  }

  []
}

pub fn check_first_flights(day: Day, output: Str) {
  expected = day.first_choices().map(service => {
    (on_time, arrives) = day.best_with(service)
    "{service.name} {percent(on_time)} {percent(arrives - on_time)} {percent(one - arrives)}"
  })

  printed = table_rows(output, "First flight", 1).map(row => "{row[0]} {row[6..].join(" ")}")
  expect printed.sorted() == expected.sorted()

  (on_time, arrives) = day.best_from(0, 0)
  if arrives == 0 {
    expect output.contains("No flight can get to P3 tonight.")
  } else {
    booked = table_rows(output, "First flight", 1)[0][0]
    expect day.best_with(day.service(booked)) == (on_time, arrives)
    expect output.contains(
      "Book {booked}: on time {percent(on_time)}, overnight {percent(one - arrives)}."
    )
  }
}

// Reads the printed card. It maps a flight and its landing time, or "cancelled", to the flight to
// take next, or none.
fn read_card(output: Str) -> Map<(Text, Text), Text?> {
  var card = Map<(Text, Text), Text?>(), flight = ""
  for row in table_rows(output, "Fallback card", 2) {
    if row[0].starts_with("F") { flight = row[0] }
    event = if row.find("lands") is some(at) { row[at + 2] } else { "cancelled" }
    card[(flight, event)] = row.find("take").map(at => row[at + 1])
  }

  card
}

// One way that the whole day may go, which is settled before the passenger sets off.
data World { cases: Map<Text, Case>, chance: Int }

fn every_world(services: [Service]) -> List<World> {
  var worlds: List<World> = [World { cases: Map(), chance: one }]
  for service in services {
    worlds = worlds.flat_map(world => service.cases.map(case => {
      var cases = copy world.cases
      cases[service.name] = case
      World { cases, chance: world.chance * case.quarters / 4 }
    }))
  }

  worlds
}

// Returns when the passenger arrives, or none. They see a flight's case only by trying that flight.
fn Day.travel(self, world: World, card: Map<(Text, Text), Text?>, first: Str) -> Int? {
  var gate = 0, minute = 0, next: Text? = first
  while next is some(name) {
    service = @service(name)
    expect gate / 2 != destination and @can_board(gate, minute, service)
    case = world.cases[service.name]
    (gate, minute) = service.ending(case)
    next = card[(service.name, if case.delay is none { "cancelled" } else { clock(minute) })]
  }

  if gate / 2 == destination { minute } else { none }
}

// The second model makes no choices. It follows the printed card through every possible day, and
// has to meet no closed gate, and end up with the printed arrivals and the best possible odds.
pub fn check_card(day: Day, first: Str, output: Str) {
  card = read_card(output)
  on_card = day.services.filter(service => card.any((key, _) => key.0 == service.name))
  var by_minute = Map<Int, Int>(), on_time = 0, stranded = 0
  for world in every_world(on_card) {
    if day.travel(world, card, first) is some(minute) {
      by_minute.get_or_insert(minute, 0) += world.chance
      if minute <= day.deadline { on_time += world.chance }
    } else {
      stranded += world.chance
    }
  }

  expected = by_minute.keys().sorted().map(minute => "{clock(minute)} {percent(by_minute[minute])}")
  printed = table_rows(output, "Arrivals", 2).map(row => row[..2].join(" "))
  expect printed == expected + ["overnight {percent(stranded)}"]
  expect day.best_with(day.service(first)) == (on_time, one - stranded)
}

pub fn Day.arguments(self) -> Text {
  "- --from P0/G0 --at {clock(0)} --to P3 --by {clock(@deadline)} --exact"
    + " --last-boarding {clock(@last_boarding)}"
}

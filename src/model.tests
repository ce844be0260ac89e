// Checks what the command prints against two slow models, on generated timetables. The models use
// none of the program's code.
//
// A chance is a whole number of `one`ths, since a journey has no more than `max_flights` flights.
import big { Integer }
import ./days { Case, Day, Service, airport_of, clock, destination, max_flights, million }

const zero = Integer.from_int(0)
const one = Integer.from_int(million).pow(max_flights)

// Returns this case's share of an amount.
fn share(case: Case, amount: Integer) -> Integer {
  division = amount.mul_int(case.millionths).div_rem_floor(Integer.from_int(million))
    else panic("a million isn't zero")
  expect division.remainder.is_zero()
  division.quotient
}

fn Day.walk(self, from: Int, to: Int) -> Int {
  for walk in @walks {
    if [(from, to), (to, from)].has((walk.from, walk.to)) { return walk.minutes }
  }

  if from == to {
    0
  } else {
    @airport_walks[airport_of(from)] else panic("every walk is known")
  }
}

fn Day.can_board(self, gate: Int, minute: Int, service: Service) -> Bool {
  airport_of(gate) == airport_of(service.from)
    and minute + @walk(gate, service.from) < service.closes <= @last_boarding
}

// Returns the gate and the minute at which this case leaves the passenger.
fn Service.ending(self, case: Case) -> (Int, Int) {
  if case.delay is some(delay) { (@to, @due + delay) } else { (@from, @closes) }
}

data Outlook { on_time: Integer = zero, arrives: Integer = zero }

fn Outlook.late(self) -> Integer { @arrives.sub(@on_time) }
fn Outlook.overnight(self) -> Integer { one.sub(@arrives) }

fn Outlook.is_better(self, other: Outlook) -> Bool {
  (@on_time.compare(other.on_time), @arrives.compare(other.arrives)) > (0, 0)
}

// The first model tries every choice at every turn. It returns the best chance of being on time,
// and with it the best chance of arriving at all.
fn Day.best_from(self, gate: Int, minute: Int) -> Outlook {
  if airport_of(gate) == destination {
    return Outlook { on_time: if minute <= @deadline { one } else { zero }, arrives: one }
  }

  var best = Outlook {}
  for service in @services.filter(service => @can_board(gate, minute, service)) {
    outlook = @best_with(service)
    if outlook.is_better(best) { best = outlook }
  }

  best
}

fn Day.best_with(self, service: Service) -> Outlook {
  var outlook = Outlook {}
  for case in service.cases {
    (gate, minute) = service.ending(case)
    after = @best_from(gate, minute)
    outlook.on_time = outlook.on_time.add(share(case, after.on_time))
    outlook.arrives = outlook.arrives.add(share(case, after.arrives))
  }

  outlook
}

// Writes a chance as an exact percentage, by long division.
fn percent(chance: Integer) -> Text {
  var digits = List<Text>(), left = chance.mul_int(100)
  while digits.is_empty() or not left.is_zero() {
    division = left.div_rem_floor(one) else panic("one isn't zero")
    digits.push("{division.quotient}")
    left = division.remainder.mul_int(10)
  }

  if digits.size == 1 { "{digits[0]}%" } else { "{digits[0]}.{digits[1..].join("")}%" }
}

pub fn first_choices(day: Day) -> List<Service> {
  day.services.filter(service => day.can_board(0, day.start, service))
}

fn Day.service(self, name: Str) -> Service {
  @services.first_where(service => service.name == name) else panic("no flight is called {name}")
}

// Returns the words of each row of the table whose title starts this way.
fn table_rows(output: Str, title: Str, heading_lines: Int) -> List<List<Text>> {
  for section in output.split_text("\n\n") {
    if section.starts_with(title) {
      return section.lines()[heading_lines..].map(line => line.words().map(word => Text(word)))
    }
  }

  []
}

pub fn check_first_flights(day: Day, output: Str) {
  expected = first_choices(day).map(service => {
    outlook = day.best_with(service)
    chances = [outlook.on_time, outlook.late(), outlook.overnight()]
    "{service.name} {chances.map(percent).join(" ")}"
  })

  printed = table_rows(output, "First flight", 1).map(row => "{row[0]} {row[6..].join(" ")}")
  expect printed.sorted() == expected.sorted()

  best = day.best_from(0, day.start)
  if best.arrives.is_zero() {
    expect output.contains("No flight can get to P3 tonight.")
  } else {
    booked = table_rows(output, "First flight", 1)[0][0]
    expect day.best_with(day.service(booked)) == best
    expect output.contains(
      "Book {booked}: on time {percent(best.on_time)}, overnight {percent(best.overnight())}."
    )
  }
}

// Reads the printed card. It maps a flight and its landing time, or "cancelled", to the flight to
// take next, or none.
fn read_card(output: Str) -> Map<(Text, Text), Text?> {
  var card = Map<(Text, Text), Text?>(), flight = ""
  for row in table_rows(output, "Fallback card", 2) {
    if row[0].starts_with("F") { flight = row[0] }
    event = if row.find("lands") is some(at) { row[at + 2] } else { "cancelled" }
    card[(flight, event)] = row.find("take").map(at => row[at + 1])
  }

  card
}

// One way that the whole day may go, which is settled before the passenger sets off.
data World { cases: Map<Text, Case>, chance: Integer }

fn every_world(services: [Service]) -> List<World> {
  var worlds: List<World> = [World { cases: Map(), chance: one }]
  for service in services {
    worlds = worlds.flat_map(world => service.cases.map(case => {
      var cases = copy world.cases
      cases[service.name] = case
      World { cases, chance: share(case, world.chance) }
    }))
  }

  worlds
}

// Returns when the passenger arrives, or none. They see a flight's case only by trying that flight.
fn Day.travel(self, world: World, card: Map<(Text, Text), Text?>, first: Str) -> Int? {
  var gate = 0, minute = @start, next: Text? = first
  while next is some(name) {
    service = @service(name)
    expect airport_of(gate) != destination and @can_board(gate, minute, service)
    case = world.cases[service.name]
    (gate, minute) = service.ending(case)
    next = card[(service.name, if case.delay is none { "cancelled" } else { clock(minute) })]
  }

  if airport_of(gate) == destination { minute } else { none }
}

// The second model makes no choices. It follows the printed card through every possible day, and
// has to meet no closed gate, and end up with the printed arrivals and the best possible odds.
pub fn check_card(day: Day, first: Str, output: Str) {
  card = read_card(output)
  on_card = day.services.filter(service => card.any((key, _) => key.0 == service.name))
  var by_minute = Map<Int, Integer>(), outlook = Outlook {}
  for world in every_world(on_card) {
    minute = day.travel(world, card, first) else continue
    by_minute[minute] = world.chance.add(by_minute.get(minute) else zero)
    outlook.arrives = outlook.arrives.add(world.chance)
    if minute <= day.deadline { outlook.on_time = outlook.on_time.add(world.chance) }
  }

  expected = by_minute.keys().sorted().map(minute => "{clock(minute)} {percent(by_minute[minute])}")
  printed = table_rows(output, "Arrivals", 2).map(row => row[..2].join(" "))
  expect printed == expected + ["overnight {percent(outlook.overnight())}"]
  expect day.best_with(day.service(first)) == outlook
}

// Checks what the command prints against two slow models, on generated timetables. The models use
// none of the program's code.
//
// A chance is a whole number of `one`ths, since a journey has no more than `max_flights` flights.
import big { Integer }
import ./days {
  Case, Day, Service, airport_name, airport_of, clock, destination, max_flights, million,
}

const zero = Integer.from_int(0)
const one = Integer.from_int(million).pow(max_flights)

// Returns this case's share of an amount.
fn share(case: Case, amount: Integer) -> Integer {
  division = amount.mul_int(case.millionths).div_rem_floor(Integer.from_int(million))
    else panic("a million isn't zero")
  expect division.remainder.is_zero()
  division.quotient
}

fn Day.walk(self, from: Int, to: Int) -> Int {
  for walk in @walks {
    if [(from, to), (to, from)].has((walk.from, walk.to)) { return walk.minutes }
  }

  if @is_one_spot(from, to) {
    0
  } else {
    @airport_walks[airport_of(from)] else panic("every walk is known")
  }
}

fn Day.can_board(self, gate: Int, minute: Int, service: Service) -> Bool {
  airport_of(gate) == airport_of(service.from)
    and not service.cases.has(Case { delay: none, millionths: million })
    and not @full.has(service.name)
    and minute + @walk(gate, service.from) < service.closes <= @last_boarding
}

// Returns the gate and the minute at which this case leaves the passenger.
fn Service.ending(self, case: Case) -> (Int, Int) {
  if case.delay is some(delay) { (@to, @due + delay) } else { (@from, @closes) }
}

// The last two are averages, of the minute of arrival and of the number of flights that are tried.
data Outlook {
  on_time: Integer = zero,
  arrives: Integer = zero,
  minutes: Integer = zero,
  flights: Integer = zero,
}

fn Outlook.late(self) -> Integer { @arrives.sub(@on_time) }
fn Outlook.overnight(self) -> Integer { one.sub(@arrives) }

data Choice { service: Service, outlook: Outlook }

fn Choice.ranks_before(self, other: Choice) -> Bool {
  by_odds = (
    other.outlook.on_time.compare(@outlook.on_time),
    other.outlook.arrives.compare(@outlook.arrives),
    @outlook.minutes.compare(other.outlook.minutes),
    @outlook.flights.compare(other.outlook.flights),
  )
  if by_odds != (0, 0, 0, 0) { return by_odds < (0, 0, 0, 0) }
  (@service.closes, @service.name) < (other.service.closes, other.service.name)
}

// The first model tries every choice at every turn. It returns them all, with the best first.
fn Day.choices(self, gate: Int, minute: Int) -> List<Choice> {
  var choices = @services
    .filter(service => airport_of(gate) != destination and @can_board(gate, minute, service))
    .map(service => Choice { service, outlook: @best_with(service) })
  choices.sort_with((a, b) => a.ranks_before(b))
  choices
}

fn Day.advice(self, gate: Int, minute: Int) -> Choice? {
  @choices(gate, minute).first_where(choice => not choice.outlook.arrives.is_zero())
}

fn Day.best_from(self, gate: Int, minute: Int) -> Outlook {
  if airport_of(gate) != destination { return @advice(gate, minute)?.outlook else Outlook {} }
  on_time = if minute <= @deadline { one } else { zero }
  Outlook { on_time, arrives: one, minutes: one.mul_int(minute) }
}

fn Day.best_with(self, service: Service) -> Outlook {
  var outlook = Outlook { flights: one }
  for case in service.cases {
    (gate, minute) = service.ending(case)
    after = @best_from(gate, minute)
    outlook.on_time = outlook.on_time.add(share(case, after.on_time))
    outlook.arrives = outlook.arrives.add(share(case, after.arrives))
    outlook.minutes = outlook.minutes.add(share(case, after.minutes))
    outlook.flights = outlook.flights.add(share(case, after.flights))
  }

  outlook
}

// Writes a chance as an exact percentage, by long division.
fn exact(chance: Integer) -> Text {
  var digits = List<Text>(), left = chance.mul_int(100)
  while digits.is_empty() or not left.is_zero() {
    division = left.div_rem_floor(one) else panic("one isn't zero")
    digits.push("{division.quotient}")
    left = division.remainder.mul_int(10)
  }

  if digits.size == 1 { "{digits[0]}%" } else { "{digits[0]}.{digits[1..].join("")}%" }
}

fn rounded(chance: Integer) -> Text {
  division = chance.mul_int(20_000).add(one).div_rem_floor(one.mul_int(2))
  hundredths = division?.quotient.to_int() else panic("a chance is at most one")
  if hundredths == 0 and chance != zero { return "<0.01%" }
  if hundredths == 10_000 and chance != one { return ">99.99%" }
  "{hundredths / 100}.{hundredths / 10 % 10}{hundredths % 10}%"
}

fn Day.percent(self, chance: Integer) -> Text {
  if @is_exact { exact(chance) } else { rounded(chance) }
}

pub fn first_choices(day: Day) -> List<Service> {
  day.services.filter(service => day.can_board(0, day.start, service))
}

fn Day.service(self, name: Str) -> Service {
  @services.first_where(service => service.name == name) else panic("no flight is called {name}")
}

// Returns the words of each row of the table whose title starts this way.
fn table_rows(output: Str, title: Str, heading_lines: Int) -> List<List<Text>> {
  for section in output.split_text("\n\n") {
    if section.starts_with(title) {
      return section.lines()[heading_lines..].map(line => line.words().map(word => Text(word)))
    }
  }

  []
}

fn table_lines(output: Str, title: Str, heading_lines: Int) -> List<Text> {
  table_rows(output, title, heading_lines).map(row => row.join(" "))
}

pub fn recommended(day: Day) -> Text? { day.advice(0, day.start)?.service.name }

pub fn on_time_chance(day: Day) -> Integer { day.best_from(0, day.start).on_time }

pub fn check_first_flights(day: Day, output: Str) {
  expected = day.choices(0, day.start).map(choice => {
    Choice { service, outlook } = choice
    chances = [outlook.on_time, outlook.late(), outlook.overnight()]
    "{service.name} {day.short_name(service.from)} {clock(service.closes)}"
      + " {clock(service.departs)} {airport_name(service.to)} {clock(service.due)}"
      + " {chances.map(chance => day.percent(chance)).join(" ")}"
  })

  expect table_lines(output, "First flight", 1) == expected
  expect output.lines().has(day.recommendation())
}

fn Day.recommendation(self) -> Text {
  Choice { service, outlook } =
    @advice(0, @start) else return "No flight can get to P3 tonight. Stay overnight."
  warning = if outlook.on_time == zero { "No flight tonight can meet the deadline. " } else { "" }
  "{warning}Book {service.name}: on time {@percent(outlook.on_time)},"
    + " overnight {@percent(outlook.overnight())}."
}

// Returns the rows of each flight that the advice may lead to, in the order that they close.
fn Day.card_lines(self, first: Str) -> List<Text> {
  var lines = List<Text>(), needed: List<Text> = [first]
  for service in @services.sorted_by(service => (service.closes, service.name[..])) {
    if not needed.has(service.name) { continue }
    for at, case in service.cases {
      (gate, minute) = service.ending(case)
      advice = @advice(gate, minute)
      if advice is some(next) { needed.push(next.service.name) }

      name = if at == 0 { "{service.name} " } else { "" }
      event = if case.delay is none {
        "is cancelled"
      } else {
        "lands {airport_name(gate)} {clock(minute)}"
      }

      lines.push("{name}{event} {exact(share(case, one))} {@advice_text(gate, minute, advice)}")
    }
  }

  lines
}

fn Day.advice_text(self, gate: Int, minute: Int, advice: Choice?) -> Text {
  if airport_of(gate) == destination { return "arrive {@punctuality(minute)}" }
  Choice { service, outlook } = advice else return "stay overnight"
  "take {service.name} {@gate_name(service.from)} {clock(service.closes)}"
    + " {@walk(gate, service.from)} min {@percent(outlook.on_time)} {@percent(outlook.overnight())}"
}

fn Day.punctuality(self, minute: Int) -> Str {
  if minute <= @deadline { "on time" } else { "late" }
}

pub fn check_card(day: Day, first: Str, output: Str) {
  expect table_lines(output, "Fallback card for {first}\n", 2) == day.card_lines(first)
}

// Returns the two ends of the walk to a flight, and of every walk that the advice may then lead to.
fn Day.walks_taken(self, gate: Int, service: Service) -> List<(Int, Int)> {
  var taken: List<(Int, Int)> = [(gate, service.from)]
  for case in service.cases {
    (left_at, minute) = service.ending(case)
    if @advice(left_at, minute) is some(next) { taken += @walks_taken(left_at, next.service) }
  }

  taken
}

fn Day.has_line(self, from: Int, to: Int) -> Bool {
  @walks.any(walk => [(from, to), (to, from)].has((walk.from, walk.to)))
}

fn Day.walk_warnings(self, taken: [(Int, Int)]) -> List<Text> {
  general = taken.filter(((from, to)) => not @is_one_spot(from, to) and not @has_line(from, to))
  Set.of(@walks.flat_map(walk => [walk.from, walk.to]))
    .keys()
    .filter(
      gate => gate != 0 and @services.all(service => service.from != gate and service.to != gate)
    )
    .filter(gate => general.any(((from, to)) => @has_line(gate, from) or @has_line(gate, to)))
    .sorted_by(gate => (airport_name(gate), @short_name(gate)))
    .map(gate => "Check the walks: no flight uses {@gate_name(gate)}")
}

fn Day.later_flight_lines(self) -> List<Text> {
  may_do = @services
    .filter(service => service.closes > @last_boarding and not @full.has(service.name))
    .flat_map(service => service.cases.map(case => service.ending(case)))
    .any(((gate, minute)) => airport_of(gate) == destination and minute <= @deadline)
  if may_do {
    ["A later flight may meet the deadline: try --last-boarding {clock(@deadline)}"]
  } else {
    []
  }
}

fn Day.airport_lines(self) -> List<Text> {
  var names = List<Text>()
  for airport, general in @airport_walks {
    users =
      @services.count(service => [airport_of(service.from), airport_of(service.to)].has(airport))
    has_walk = general is not none or @walks.any(walk => airport_of(walk.from) == airport)
    if users == 1 and not has_walk and not [0, destination].has(airport) {
      names.push("P{airport}")
    }
  }

  if names.is_empty() {
    []
  } else {
    ["Check the airports: only one flight uses {names.sorted().join(", ")}"]
  }
}

// After the route and any "Left out" lines, the heading has just the lines that this day and these
// walks call for.
fn check_heading_for_walks(day: Day, taken: [(Int, Int)], output: Str) {
  var above = if day.services.any(service => service.closes > day.last_boarding) { 2 } else { 1 }
  full = day.services.map(service => service.name).filter(name => day.full.has(name))
  if not full.is_empty() {
    expect output.lines()[1] == "Left out as full: {full.sorted().join(", ")}"
    above += 1
  }

  expect table_lines(output, "From", above)
    == day.later_flight_lines() + day.airport_lines() + day.walk_warnings(taken)
}

// Checks the heading of an answer that has this flight's card, or that has none.
pub fn check_heading(day: Day, first: Text?, output: Str) {
  check_heading_for_walks(
    day,
    first.map(name => day.walks_taken(0, day.service(name))) else [],
    output,
  )
}

// Asks for the advice at every minute until all is over, and joins the neighbors that agree.
fn Day.landing_lines(self, service: Service) -> List<Text> {
  var lines = List<Text>()
  (gate, minutes) = (service.to, @landing_minutes(service))
  advice = minutes.map(minute => (minute, @advice_text(gate, minute, @advice(gate, minute))))
  for run in advice.chunks_by(((_, text)) => text) {
    ((first, text), (last, _)) = (run[0], run[run.size - 1])
    until = if last == minutes.last() {
      " or later"
    } else if last > first {
      " to {clock(last)}"
    } else {
      ""
    }

    lines.push("lands {airport_name(gate)} {clock(first)}{until} {text}")
  }

  lines
}

// A generated day's landings, deadline and last boarding are all within half an hour of its start.
fn Day.landing_minutes(self, service: Service) -> List<Int> {
  earliest = service.ending(service.cases[0]).1
  List.filled_by(@start + 30 - earliest, later => earliest + later)
}

data Sheet { lines: List<Text> = [], taken: List<(Int, Int)> }

fn Day.handout(self, first: Str) -> Sheet {
  var sheet = Sheet { taken: [(0, @service(first).from)] }, needed: List<Text> = [first]
  for service in @services.sorted_by(service => (service.closes, service.name[..])) {
    if not needed.has(service.name) { continue }
    var lines = @landing_lines(service)
    var endings = @landing_minutes(service).map(minute => (service.to, minute))
    if service.cases.any(case => case.delay is none) {
      (gate, minute) = (service.from, service.closes)
      lines.push("is cancelled {@advice_text(gate, minute, @advice(gate, minute))}")
      endings.push((gate, minute))
    }

    for (gate, minute) in endings {
      next = @advice(gate, minute) else continue
      needed.push(next.service.name)
      sheet.taken.push((gate, next.service.from))
    }

    lines[0] = "{service.name} {lines[0]}"
    sheet.lines += lines
  }

  sheet
}

pub fn handout_takes(day: Day, first: Str, walk: days.Walk) -> Bool {
  day.handout(first).taken.any(ends => [(walk.from, walk.to), (walk.to, walk.from)].has(ends))
}

pub fn check_handout(day: Day, first: Service, output: Str) {
  sheet = day.handout(first.name)
  check_heading_for_walks(day, sheet.taken, output)
  outlook = day.best_with(first)
  expect table_lines(output, "Take", 0) == [
    "Take {first.name} at {day.gate_name(first.from)} (closes {clock(first.closes)},"
      + " walk {day.walk(0, first.from)} min): on time {day.percent(outlook.on_time)},"
      + " overnight {day.percent(outlook.overnight())}.",
    "Landing times are when you're off the plane.",
  ]
  expect table_lines(output, "Flight", 1) == sheet.lines
  expect output.count("\n\n") == 2
}

// Reads the printed card. It maps a flight and its landing time, or "cancelled", to the flight to
// take next, or none.
fn read_card(output: Str) -> Map<(Text, Text), Text?> {
  var card = Map<(Text, Text), Text?>(), flight = ""
  for row in table_rows(output, "Fallback card", 2) {
    if row[0].starts_with("F") { flight = row[0] }
    event = if row.find("lands") is some(at) { row[at + 2] } else { "cancelled" }
    card[(flight, event)] = row.find("take").map(at => row[at + 1])
  }

  card
}

// One way that the whole day may go, which is settled before the passenger sets off.
data World { cases: Map<Text, Case>, chance: Integer }

fn every_world(services: [Service]) -> List<World> {
  var worlds: List<World> = [World { cases: Map(), chance: one }]
  for service in services {
    worlds = worlds.flat_map(world => service.cases.map(case => {
      var cases = copy world.cases
      cases[service.name] = case
      World { cases, chance: share(case, world.chance) }
    }))
  }

  worlds
}

// Returns when the passenger arrives, or none. They see a flight's case only by trying that flight.
fn Day.travel(self, world: World, card: Map<(Text, Text), Text?>, first: Str) -> Int? {
  var gate = 0, minute = @start, next: Text? = first
  while next is some(name) {
    service = @service(name)
    expect airport_of(gate) != destination and @can_board(gate, minute, service)
    case = world.cases[service.name]
    (gate, minute) = service.ending(case)
    next = card[(service.name, if case.delay is none { "cancelled" } else { clock(minute) })]
  }

  if airport_of(gate) == destination { minute } else { none }
}

// The second model makes no choices. It follows the printed card through every possible day, and
// has to meet no closed gate, and end up with the printed arrivals and the best possible odds.
pub fn check_arrivals(day: Day, first: Str, output: Str) {
  card = read_card(output)
  on_card = day.services.filter(service => card.any((key, _) => key.0 == service.name))
  var by_minute = Map<Int, Integer>(), outlook = Outlook {}
  for world in every_world(on_card) {
    minute = day.travel(world, card, first) else continue
    by_minute[minute] = world.chance.add(by_minute.get(minute) else zero)
    outlook.arrives = outlook.arrives.add(world.chance)
    if minute <= day.deadline { outlook.on_time = outlook.on_time.add(world.chance) }
  }

  var expected = List<Text>(), by_then = zero
  for minute in by_minute.keys().sorted() {
    by_then = by_then.add(by_minute[minute])
    chances = "{day.percent(by_minute[minute])} {day.percent(by_then)}"
    expected.push("{clock(minute)} {chances} {day.punctuality(minute)}")
  }

  expected.push("overnight {day.percent(outlook.overnight())}")
  expect table_lines(output, "Arrivals with {first}\n", 2) == expected

  best = day.best_with(day.service(first))
  expect (outlook.on_time, outlook.arrives) == (best.on_time, best.arrives)
}

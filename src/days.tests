// Generates small timetables and trips, for the slow models. It uses none of the program's code.
import random { Rng }

pub const max_flights = 10
pub const million = 1_000_000

// Airports are numbered from 0, and the trip is from gate 0 of airport 0 to airport 3. A day has
// just those four, unless `with_mistyped_airports` adds the rest of the twelve as slips of the
// keyboard.
pub const destination = 3
const airports_with_slips = 12

// Flights use only an airport's first few gates. The rest are for stray walks.
const gates_per_airport = 12
const flight_gates = 3

// A delay of none is a cancellation.
pub data Case { delay: Int?, millionths: Int }

pub data Service {
  name: Text,
  from: Int,
  to: Int,
  closes: Int,
  departs: Int,
  due: Int,
  cases: List<Case>,  // from the earliest landing to the latest, and then a cancellation
}

pub data Walk { from: Int, to: Int, minutes: Int }

pub data Day {
  services: List<Service>,
  walks: List<Walk>,
  airport_walks: List<Int?>,
  start: Int,
  deadline: Int,
  last_boarding: Int,
  full: List<Text> = [],                // as the desk names them, in any order and maybe twice
  unannounced: Map<Int, Text> = Map(),  // the gates that are called TBA or TBD
  is_exact: Bool = true,
  gives_last_boarding: Bool = true,
}

pub fn airport_of(gate: Int) -> Int { gate / gates_per_airport }

// Times are a few minutes apart, so that many connections are made or missed by a single minute.
// Half of the days run past midnight.
pub fn random_day(seed: u64) -> Day {
  var rng = random.new(seed), services = List<Service>()
  start = if rng.chance(0.5) { 10 * 60 } else { 24 * 60 - rng.below(12) }
  var names = List.filled_by(rng.between(4, max_flights), number => "F{number + 5}")
  rng.shuffle(edit names)
  for name in names {
    if rng.chance(0.2) and rng.choice(services) is some(original) {
      services.push(random_twin(edit rng, name, original))
    } else {
      services.push(random_service(edit rng, name, start))
    }
  }

  airport_walks =
    List.filled_by(destination + 1, _ => if rng.chance(0.5) { some(rng.below(3)) } else { none })
  Day {
    services,
    walks: random_walks(edit rng, airport_walks),
    airport_walks,
    start,
    deadline: start + rng.between(4, 17),
    last_boarding: start + rng.between(10, 17),
  }
}

fn random_service(edit rng: Rng, name: Str, start: Int) -> Service {
  from = rng.below(3)
  to = (from + 1 + rng.below(3)) % 4
  closes = start + 3 * from + rng.below(9)
  departs = closes + if rng.chance(0.25) { 1 } else { 0 }
  due = departs + rng.below(3)
  delays: List<Int?> = if due > departs { [departs - due, 0, 1, 4, none] } else { [0, 1, 4, none] }
  Service {
    name,
    from: gates_per_airport * from + rng.below(flight_gates),
    to: gates_per_airport * to + rng.below(flight_gates),
    closes,
    departs,
    due,
    cases: random_cases(edit rng, delays),
  }
}

// Chances come in quarters, so that odds often tie. Half the time, some millionths then move from
// one case to another, which may be just one of them or all but one.
fn random_cases(edit rng: Rng, delays: [Int?]) -> List<Case> {
  var shares = List<Int>(), left = 4
  for at in 0..delays.size {
    quarters = if at == delays.size - 1 { left } else { rng.below(left + 1) }
    shares.push(quarters * million / 4)
    left -= quarters
  }

  if rng.chance(0.5) and shares.find_where(share => share > 0) is some(giver) {
    moved = [1, shares[giver] - 1, rng.below(shares[giver])][rng.below(3)]
    shares[giver] -= moved
    shares[(giver + 1) % shares.size] += moved
  }

  rng.shuffle(edit shares)
  List
    .filled_by(delays.size, at => Case { delay: delays[at], millionths: shares[at] })
    .filter(case => case.millionths > 0)
}

// A twin lands just when the original does, so only the last tie-breaks may tell them apart.
fn random_twin(edit rng: Rng, name: Str, original: Service) -> Service {
  due = original.departs + rng.below(3)
  cases = original.cases.map(case => Case {
    ..case,
    delay: case.delay.map(delay => original.due + delay - due),
  })

  Service { ..original, name, closes: original.closes - rng.below(2), due, cases }
}

// Every walk is known, either from its own line or from its airport's. The first gate always has a
// line, since a trip from a gate that nothing names is refused.
fn random_walks(edit rng: Rng, airport_walks: [Int?]) -> List<Walk> {
  var walks = List<Walk>()
  for high in 0..gates_per_airport * airport_walks.size {
    if high % gates_per_airport >= flight_gates { continue }
    for low in gates_per_airport * airport_of(high)..=high {
      is_needed = low != high and airport_walks[airport_of(high)] is none
      if is_needed or (low, high) == (0, 1) or rng.chance(0.3) {
        walks.push(random_walk(edit rng, low, high))
      }
    }
  }

  walks
}

// Adds walks to gates that no flight uses, as slips of the keyboard or other days' gates would.
pub fn Day.with_stray_walks(self, seed: u64) -> Day {
  var rng = random.new(seed), walks = copy @walks
  for high in 0..gates_per_airport * @airport_walks.size {
    if high % gates_per_airport < flight_gates { continue }
    for low in gates_per_airport * airport_of(high)..=high {
      if rng.chance(0.1) { walks.push(random_walk(edit rng, low, high)) }
    }
  }

  rng.shuffle(edit walks)
  Day { ..self, walks }
}

pub fn Day.with_full_flights(self, seed: u64) -> Day {
  var rng = random.new(seed)
  full = List.filled_by(rng.between(1, 4), _ => @services[rng.below(@services.size)].name)
  Day { ..self, full }
}

// Calls one of each airport's gates TBA, and another TBD. Every walk is still known.
pub fn Day.with_unannounced_gates(self, seed: u64) -> Day {
  var rng = random.new(seed), day = copy self
  for airport, general in @airport_walks {
    first = rng.below(flight_gates)
    for at, name in ["TBA", "TBD"] {
      gate = gates_per_airport * airport + (first + at) % flight_gates
      day.unannounced[gate] = name
      if general is none and not @walks.any(walk => walk.from == gate and walk.to == gate) {
        day.walks.push(random_walk(edit rng, gate, gate))
      }
    }
  }

  day
}

// Whether a passenger who's at one of these gates is sure to be at the other.
pub fn Day.is_one_spot(self, from: Int, to: Int) -> Bool {
  from == to and not @unannounced.has(from)
}

// Mistypes some flights' airports. Each airport keeps one gate, so few need to have a walk line.
pub fn Day.with_mistyped_airports(self, seed: u64) -> Day {
  var rng = random.new(seed), services = copy @services, walks = List<Walk>()
  for edit service in services {
    (from, to) = (retyped_gate(edit rng, service.from), retyped_gate(edit rng, service.to))
    (service.from, service.to) = if from == to { (0, to) } else { (from, to) }
  }

  // A trip whose ends nothing names is refused.
  (services[0].from, services[0].to) = (0, gates_per_airport * destination)

  for airport in 0..airports_with_slips {
    gate = gates_per_airport * airport
    if rng.chance(0.15) {
      walks.push(random_walk(edit rng, gate + rng.below(2), gate + 1))
    }
  }

  airport_walks =
    List.filled_by(airports_with_slips, _ => if rng.chance(0.15) { some(1) } else { none })
  Day { ..self, services, walks, airport_walks }
}

fn retyped_gate(edit rng: Rng, gate: Int) -> Int {
  slip = rng.between(destination + 1, airports_with_slips - 1)
  gates_per_airport * if rng.chance(0.4) { slip } else { airport_of(gate) }
}

// Moves every time by the same number of minutes.
pub fn Day.starting_at(self, start: Int) -> Day {
  shift = start - @start
  services = @services.map(service => Service {
    ..service,
    closes: service.closes + shift,
    departs: service.departs + shift,
    due: service.due + shift,
  })

  Day {
    ..self,
    services,
    start,
    deadline: @deadline + shift,
    last_boarding: @last_boarding + shift,
  }
}

// Leaves the option out, so tonight lasts until the clock shows 03:00.
pub fn Day.without_last_boarding(self) -> Day {
  var minute = @start
  while not clock(minute).starts_with("03:00") { minute += 1 }
  Day { ..self, last_boarding: minute, gives_last_boarding: false }
}

// Returns the walks that would be unknown without their own lines. The one between gates 0 and 1
// stays, since it may be all that names the starting gate.
pub fn Day.removable_walks(self) -> List<Walk> {
  @walks
    .filter(walk => not @is_one_spot(walk.from, walk.to))
    .filter(walk => not [(0, 1), (1, 0)].has((walk.from, walk.to)))
    .filter(walk => @airport_walks[airport_of(walk.from)] is none)
}

pub fn Day.without_walk(self, walk: Walk) -> Day {
  Day { ..self, walks: @walks.filter(other => other != walk) }
}

fn random_walk(edit rng: Rng, low: Int, high: Int) -> Walk {
  (from, to) = if rng.chance(0.5) { (low, high) } else { (high, low) }
  Walk { from, to, minutes: rng.below(3) }
}

pub fn clock(minute: Int) -> Text {
  mark = if minute < 24 * 60 { "" } else { "+{minute / (24 * 60)}" }
  "{(minute / 60 % 24).zero_pad(2)}:{(minute % 60).zero_pad(2)}{mark}"
}

// A start or a closing time has to say its day until 03:00.
fn typed_clock(minute: Int) -> Text { "{clock(minute)}{if minute <= 3 * 60 { "+0" } else { "" }}" }

pub fn airport_name(gate: Int) -> Text { "P{airport_of(gate)}" }

pub fn Day.short_name(self, gate: Int) -> Text {
  @unannounced.get(gate) else "G{gate % gates_per_airport}"
}

pub fn Day.gate_name(self, gate: Int) -> Text { "{airport_name(gate)}/{@short_name(gate)}" }

fn Service.line(self, day: Day) -> Text {
  var line = "flight {@name} {day.gate_name(@from)} {typed_clock(@closes)} {clock(@departs)}"
  line.add(" {day.gate_name(@to)} {clock(@due)}")
  for case in @cases.sorted_by(case => case.millionths) {
    fate = if case.delay is some(delay) {
      "{if delay >= 0 { "+" } else { "" }}{delay}"
    } else {
      "cancelled"
    }

    line.add(" {fate}={case.millionths / 10_000}.{(case.millionths % 10_000).zero_pad(4)}%")
  }

  line
}

pub fn Day.text(self) -> Text {
  var lines = @services.map(service => service.line(self))
  for walk in @walks {
    lines.push("walk {@gate_name(walk.from)} {@gate_name(walk.to)} {walk.minutes}")
  }

  for airport, walk in @airport_walks {
    if walk is some(minutes) { lines.push("walk P{airport} {minutes}") }
  }

  lines.join("\n")
}

pub fn Day.arguments(self) -> Text {
  "- --from {@gate_name(0)} --at {typed_clock(@start)} --to P{destination} --by {clock(@deadline)}"
    + (if @gives_last_boarding { " --last-boarding {clock(@last_boarding)}" } else { "" })
    + (if @is_exact { " --exact" } else { "" })
    + @full.map(name => " --full {name}").join("")
}

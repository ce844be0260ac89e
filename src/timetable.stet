// Flights, gates and the walks between them.
import unicode
import ./chance { Weight, certain }
import ./clock { Minutes, Time }

// A gate, or any other named spot in an airport, such as the help desk.
pub data Gate { airport: Text, name: Text }

pub type Fate = cancelled | lands(Time)
pub data Outcome { fate: Fate, weight: Weight }

// Whatever the delay, the gate closes when the timetable says. Only the landing moves.
pub data Flight {
  name: Text,
  from: Gate,
  closes: Time,
  departs: Time,
  to: Gate,
  due: Time,
  outcomes: List<Outcome>,
}
  where outcomes.sum(outcome => outcome.weight) == certain,
    outcomes.all(outcome => outcome.fate is not :lands(time) or closes.minutes <= time.minutes)

// All that a passenger knows when choosing a flight.
pub data Whereabouts { gate: Gate, time: Time }

pub data Walk { from: Gate, to: Gate }

pub data Walks {
  between: Map<(Gate, Gate), Minutes> = Map(),
  by_airport: Map<Text, Minutes> = Map(),  // for any two gates that `between` leaves out
}

pub data Timetable { flights: List<Flight> = [], walks: Walks = Walks {} }

pub spec fn has_unique_names(flights: [Flight]) -> Bool {
  every one in flights {
    every other in flights { one.name != other.name or one == other }
  }
}

pub data MissingWalk { from: Gate, to: Gate }

// Returns the spelling by which a name is compared and printed. It ignores case, invisible
// characters and how an accent was typed, or "Málaga" would quietly be another airport than
// "MÁLAGA".
pub fn standard_spelling(name: Str) -> Text {
  visible = unicode.split_where(name, c => unicode.is_default_ignorable(c)).join("")
  unicode.nfc(unicode.upper(unicode.name_key(visible)))
}

// Reads the name of an airport, a gate or a flight.
pub fn parse_name(text: Str) -> Text? {
  if text.chars.any(c => c == '/' or c.is_space() or c.is_unsafe_to_print()) { return none }
  name = standard_spelling(text)
  if name.is_empty() { none } else { name }
}

pub Gate is Shown {
  fn text(self) -> Text { "{@airport}/{@name}" }
}

pub Gate is FromText {
  misfit = "must be an airport and a gate, such as ORD/B2"

  fn read(text: Str) -> Gate? {
    (airport, name) = text.cut('/')
    Gate { airport: try parse_name(airport), name: try parse_name(try name) }
  }
}

// Whether a passenger who's at one gate is sure to be at the other. A gate that hasn't been
// announced may be anywhere, so two with the same name may be far apart.
fn is_same_spot(from: Gate, to: Gate) -> Bool { from == to and from.name is not "TBA" | "TBD" }

// Whether a flight has any chance of flying. If not, it's already cancelled.
pub spec fn may_fly(flight: Flight) -> Bool {
  any outcome in flight.outcomes { outcome.fate is :lands(_) and outcome.weight > 0 }
}

// A key that sorts flights by when their gates close. The name settles ties, so the order of the
// timetable's lines never matters.
pub fn Flight.closing_order(self) -> (Minutes, Str) { (@closes.minutes, @name[..]) }

// Returns where this fate leaves a passenger, and when they find out.
pub fn Flight.leaves(self, fate: Fate) -> Whereabouts {
  // Nobody hears of a cancellation before the gate closes, or of a delay before they've landed.
  claim if fate is :cancelled { result.gate == @from and result.time == @closes }
  claim if fate is :lands(landing) { result.gate == @to and result.time == landing }

  match fate {
    :cancelled => Whereabouts { gate: @from, time: @closes }
    :lands(time) => Whereabouts { gate: @to, time }
  }
}

// How long the timetable says that a walk takes. A line for the two gates comes first, whichever
// way round it's written, and even if they're the same gate.
pub spec fn stated_walk(walks: Walks, from: Gate, to: Gate) -> Minutes? {
  stays_put = from == to and from.name != "TBA" and from.name != "TBD"
  unlisted: Minutes? = if stays_put { 0 } else { walks.by_airport.get(from.airport) }
  walks.between.get((from, to)) else walks.between.get((to, from)) else unlisted
}

// Returns none if the timetable doesn't say. A walk is never guessed.
pub fn Walks.minutes(self, from: Gate, to: Gate) -> Minutes? {
  claim result == stated_walk(self, from, to)

  // **Nobody is taken to be at their gate because neither was announced.** Only a line says how
  // far.
  claim if from.name is "TBA" | "TBD" and result is some(minutes) {
    @between.get((from, to)) == minutes
      or @between.get((to, from)) == minutes
      or @by_airport.get(from.airport) == minutes
  }

  if @between.get((from, to)) is some(minutes) { return minutes }
  if @between.get((to, from)) is some(minutes) { return minutes }
  if is_same_spot(from, to) { 0 } else { @by_airport.get(from.airport) }
}

// Whether only the airport's general walk can say how long this one takes.
pub fn Walks.is_general(self, from: Gate, to: Gate) -> Bool {
  claim result == (stated_walk(Walks { between: @between }, from, to) is none)

  not is_same_spot(from, to) and not @between.has((from, to)) and not @between.has((to, from))
}

// Whether a passenger is at the flight's airport, and would reach its gate before that closes.
pub spec fn has_time(walks: Walks, here: Whereabouts, flight: Flight) -> Bool {
  here.gate.airport == flight.from.airport
    and stated_walk(walks, here.gate, flight.from) is some(walk)
    and here.time.minutes + walk < flight.closes.minutes
}

// Fails if the answer hangs on a walk that the timetable doesn't give.
pub fn Walks.can_catch(self, here: Whereabouts, flight: Flight) -> Bool {
  claim if succeeds { result == has_time(self, here, flight) }
  claim if fails { stated_walk(self, here.gate, flight.from) is none }

  if here.time.minutes >= flight.closes.minutes { return false }
  if here.gate.airport != flight.from.airport { return false }
  walk = @minutes(here.gate, flight.from) else fail MissingWalk { from: here.gate, to: flight.from }
  here.time.minutes + walk < flight.closes.minutes
}

// Lists each gate that a flight or a walk names, as often as it's named.
fn Timetable.gates(self) -> List<Gate> {
  @flights.flat_map(flight => [flight.from, flight.to])
    + @walks.between.keys().flat_map(((from, to)) => [from, to])
}

pub fn Timetable.has_gate(self, gate: Gate) -> Bool { @gates().has(gate) }

pub fn Timetable.has_airport(self, airport: Str) -> Bool {
  @walks.by_airport.has(airport) or @gates().any(gate => gate.airport == airport)
}

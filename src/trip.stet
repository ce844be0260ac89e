// What the passenger wants, and which flights count for them.
import ./clock { Time, midnight_hint }
import ./odds { Ending, is_on_time }
import ./options { Options }
import ./timetable { Flight, Timetable, Whereabouts, standard_spelling }

pub data Trip {
  start: Whereabouts,
  destination: Text,  // an airport
  deadline: Time,
  last_boarding: Time,      // A flight whose gate closes any later is tomorrow's.
  full: Set<Text> = Set(),  // the names of the flights that have no seat for this passenger
}

// A trip that makes no sense. Most are typing mistakes, which mustn't be answered with "overnight".
pub data BadTrip { message: Text }

pub spec fn Trip.is_asked_for(self, options: Options) -> Bool {
  // **The start's day is never guessed.**
  knows_day = options.at.says_day or options.at.time.minutes > 3 * 60

  // **Tonight ends at the first 03:00 from the start on,** unless the desk says when.
  ends_tonight = if options.last_boarding is some(given) {
    @last_boarding == given
  } else {
    clock.is_night_end(options.at.time, @last_boarding)
  }

  knows_day
    and ends_tonight
    and (@start.gate, @start.time) == (options.from, options.at.time)
    and @deadline == options.by
    and @destination == standard_spelling(options.to)
    and every name: Text { @full.has(name) == is_named(name, options.full) }
}

pub spec fn is_named(name: Text, names: [Text]) -> Bool {
  any typed in names { standard_spelling(typed) == name }
}

pub fn Trip.new(options: Options, schedule: Timetable) -> Trip {
  claim if succeeds { result.is_asked_for(options) }

  start = options.at.resolve()
  destination = standard_spelling(options.to)
  if not schedule.has_gate(options.from) {
    fail BadTrip { message: "--from: the timetable has no flight or walk at {options.from}" }
  }

  if not schedule.has_airport(destination) {
    fail BadTrip { message: "--to: the timetable has no airport {destination}" }
  }

  if destination == options.from.airport {
    fail BadTrip { message: "the passenger is already at {destination}" }
  }

  if options.by.minutes < start.minutes { fail before_start("--by") }
  last_boarding = options.last_boarding else start.night_end()
  if last_boarding.minutes < start.minutes { fail before_start("--last-boarding") }

  Trip {
    start: Whereabouts { gate: options.from, time: start },
    destination,
    deadline: options.by,
    last_boarding,
    full: full_flights(options.full, schedule),
  }
}

fn before_start(option: Str) -> BadTrip {
  BadTrip { message: "{option} is before --at ({midnight_hint})" }
}

fn full_flights(names: [Text], schedule: Timetable) -> Set<Text> {
  claim if succeeds {
    every name: Text { result.has(name) == is_named(name, names) }
  }

  full = Set.of(names.map(name => standard_spelling(name)))
  var unknown = copy full
  for flight in schedule.flights { unknown.swap_remove(flight.name) }
  if names.first_where(name => unknown.has(standard_spelling(name))) is some(mistyped) {
    fail BadTrip { message: "--full: the timetable has no flight {mistyped}" }
  }

  full
}

pub fn Trip.is_tomorrow(self, flight: Flight) -> Bool {
  flight.closes.minutes > @last_boarding.minutes
}

pub fn Trip.could_use(self, flight: Flight) -> Bool {
  flight.closes.minutes > @start.time.minutes
    and not @is_tomorrow(flight)
    and not @full.has(flight.name)
    and flight.from.airport != @destination
    and flight.outcomes.any(outcome => outcome.fate is not :cancelled and outcome.weight > 0)
}

// Whether a flight that's left out as tomorrow's has a seat, and might land at the destination on
// time. It may be one that the passenger can't reach.
pub fn Trip.may_gain_by_boarding_later(self, flights: [Flight]) -> Bool {
  flights.any(flight => {
    @is_tomorrow(flight)
      and not @full.has(flight.name)
      and flight.to.airport == @destination
      and flight.outcomes.any(outcome => {
        outcome.fate is :lands(time) and outcome.weight > 0 and is_on_time(time, @deadline)
      })
  })
}

// How a journey ends that arrives at this time, or never does.
pub spec fn Trip.ending(self, arrival: Time?) -> Ending {
  time = arrival else return :stranded
  if time.minutes <= @deadline.minutes { :on_time } else { :late }
}

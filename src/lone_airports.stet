// Finds the airports that may have been mistyped on a flight's line. A slip there cuts that flight
// off from the rest of the timetable.
import ./timetable { Flight, Timetable, Walks }
import ./trip { Trip }

// Whether just one flight uses an airport, and neither a walk line nor the trip names it.
pub spec fn needs_check(schedule: Timetable, trip: Trip, airport: Text) -> Bool {
  flights_using(schedule.flights, airport) == 1
    and airport != trip.start.gate.airport
    and airport != trip.destination
    and not has_walk_line(schedule.walks, airport)
}

spec fn has_walk_line(walks: Walks, airport: Text) -> Bool {
  walks.by_airport.has(airport)
    or any (from, to), _ in walks.between { from.airport == airport or to.airport == airport }
}

spec fn flights_using(flights: [Flight], airport: Text) -> Int {
  flights.count(flight => flight.from.airport == airport or flight.to.airport == airport)
}

// Returns the airports to warn of, in order.
pub fn to_check(schedule: Timetable, trip: Trip) -> List<Text> {
  // **Each airport that needs checking is named once, and no other is.**
  claim every airport: Text { result.has(airport) == needs_check(schedule, trip, airport) }
  claim result.all_distinct(airport => airport)

  var named = airports_with_walks(schedule.walks)
  named.extend([trip.start.gate.airport, trip.destination])
  counts = flight_counts(schedule.flights)
  counts.keys().filter(airport => counts[airport] == 1 and not named.has(airport)).sorted()
}

fn airports_with_walks(walks: Walks) -> Set<Text> {
  claim every airport: Text { result.has(airport) == has_walk_line(walks, airport) }

  var airports = Set.of(walks.by_airport.keys())
  for (from, to), _ in walks.between {
    invariant every airport: Text {
      airports.has(airport)
        == (walks.by_airport.has(airport) or any (one, other), _ in walks.between {
          not _rest.has((one, other)) and (one.airport == airport or other.airport == airport)
        })
    }

    airports.extend([from.airport, to.airport])
  }

  airports
}

fn flight_counts(flights: [Flight]) -> Map<Text, Int> {
  claim every airport: Text {
    (result.get(airport) else 0) == flights_using(flights, airport)
  }

  var counts = Map<Text, Int>()
  for at, flight in flights {
    invariant every airport: Text {
      (counts.get(airport) else 0) == flights_using(flights[..at], airport)
    }

    counts.increment(flight.from.airport)
    if flight.to.airport != flight.from.airport { counts.increment(flight.to.airport) }
  }

  counts
}

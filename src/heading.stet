// The lines that start every answer: what was asked, what was left out, and what looks mistyped.
import ./lone_airports
import ./report
import ./timetable { Gate, Timetable, Walk }
import ./trip { Trip }
import ./unused_gates

// `taken` has the walks of the card or the handout that follows, if there is one.
pub fn heading_for(schedule: Timetable, trip: Trip, taken: [Walk]) -> Text {
  // **It warns of the lone airports,** each once, and of no others.
  claim report.airport_warning.calls.size == 1
  claim before report.airport_warning(airports) {
    airports.all_distinct(airport => airport) and every airport: Text {
      airports.has(airport) == lone_airports.needs_check(schedule, trip, airport)
    }
  }

  // **It warns of the unused gates beside those walks,** each once, and of no others.
  claim report.walk_warnings.calls.size == 1
  claim before report.walk_warnings(gates) {
    gates.all_distinct(gate => gate) and every gate: Gate {
      gates.has(gate) == unused_gates.needs_check(schedule, trip.start.gate, taken, gate)
    }
  }

  report.route(trip)
    + report.full_flights(trip)
    + report.tomorrows_flights(trip, schedule.flights)
    + report.later_flight_hint(trip, schedule.flights)
    + report.airport_warning(lone_airports.to_check(schedule, trip))
    + report.walk_warnings(unused_gates.to_check(schedule, trip.start.gate, taken))
}

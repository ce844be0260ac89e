// Helpers for the tests of several modules.
import ./clock { Time }
import ./parse
import ./plan { Plan }
import ./timetable { Gate, Whereabouts }
import ./trip { Trip }

// QUICK is due first, but has only the day's last flight to connect to. SAFE has a second chance.
pub const two_hubs = """
  flight QUICK A/1 09:45 10:00 H/1 11:00 +0=60% +30=40%
  flight LAST  H/2 11:20 11:35 Z/1 13:00 +0=100%
  flight SAFE  A/1 09:30 09:45 K/1 11:00 +0=70% +30=20% cancelled=10%
  flight NEXT  K/2 11:20 11:35 Z/1 14:00 +0=90% cancelled=10%
  flight SPARE K/3 13:00 13:15 Z/1 15:00 +0=50% +60=50%
  walk H 10
  walk K 10
  """

pub fn time(text: Str) -> Time { Time.read(text) else panic("a test's times are well formed") }

pub fn whereabouts(gate: Str, clock_time: Str) -> Whereabouts {
  Whereabouts {
    gate: Gate.read(gate) else panic("a test's gates are well formed"),
    time: time(clock_time),
  }
}

// Plans a trip to Z, for a passenger who's at A/1 at 09:00.
pub fn plan_for(text: Str, deadline: Str = "15:00", last_boarding: Str = "23:59") -> Plan {
  trip = Trip {
    start: whereabouts("A/1", "09:00"),
    destination: "Z",
    deadline: time(deadline),
    last_boarding: time(last_boarding),
  }

  Plan.new(parse.parse_timetable(text), trip)
}

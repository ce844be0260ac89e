// The command line. The comments on Options are what --help prints.
import cli
import ./clock { Time, TypedTime }
import ./timetable { Gate }

// Works out a passenger's odds of arriving tonight, and recommends a first flight.
pub data Options {
  timetable: cli.FileOrDash,
  from: Gate,     // where the passenger is, such as BOS/A1
  at: TypedTime,  // when they can set off from there, such as 15:30 or 00:10+1
  to: Text,       // the airport that they're going to
  by: Time,       // their deadline, such as 23:00 or 01:30+1
  // a gate that closes later is tomorrow's (the first 03:00 at or after --at by default)
  last_boarding: Time?,
  first: Text?,      // print the card for this first flight, in place of the best one
  full: List<Text>,  // leave out this flight, which has no seat for the passenger
  exact: Bool,       // print every digit of each chance
  handout: Bool,     // print just a sheet to take along, with advice for any landing time
}

Options is cli.Cli {
  timetable as "TIMETABLE",
  from as "--from AIRPORT/GATE",
  at as "--at TIME",
  to as "--to AIRPORT",
  by as "--by TIME",
  last_boarding as "--last-boarding TIME",
  first as "--first FLIGHT",
  full as "--full FLIGHT"
}

// The command: reads a timetable and a trip, and prints the odds.
import cli
import io
import system
import ./body { Body }
import ./clock { MissingDay }
import ./heading { heading_for }
import ./options { Options }
import ./parse { BadLine }
import ./plan { Plan }
import ./report
import ./timetable { MissingWalk }
import ./trip { BadTrip, Trip, is_named }

// No advice or warning is worded anywhere else, so the claims of Body.new and heading_for cover all
// that are printed.
claim never uses report.recommendation except [Body.new]
claim never uses report.first_flights except [Body.new]
claim never uses report.fallback_card except [Body.new]
claim never uses report.arrival_times except [Body.new]
claim never uses report.handout_sheet except [Body.new]
claim never uses report.airport_warning except [heading_for]
claim never uses report.walk_warnings except [heading_for]

fn answer(options: Options, text: Str) -> Text {
  // **There's one plan,** for the timetable that was read and the trip that was asked for.
  claim Plan.new.calls.size <= 1
  claim before Plan.new(schedule, trip) {
    last parse.parse_timetable returned parsed
      and identical(schedule, parsed)
      and trip.is_asked_for(options)
  }

  // **The body is that plan's, and every answer has one heading, which is that body's.**
  claim before Body.new(plan, given) {
    last Plan.new returned made and identical(plan, made) and identical(given, options)
  }

  claim if succeeds { Body.new.calls.size == 1 and heading_for.calls.size == 1 }
  claim before heading_for(schedule, trip, taken) {
    last Plan.new(parsed, asked) returned _
      and identical(schedule, parsed)
      and trip == asked
      and last Body.new returned below
      and taken == below.walks
  }

  // **Nobody is sent to a flight that the desk has said is full,** by anything that's printed.
  claim before report.first_flights(offers, _) {
    every offer in offers { not is_named(offer.flight.name, options.full) }
  }

  claim before report.fallback_card(_, card, _) {
    every leg in card.legs { not is_named(leg.offer.flight.name, options.full) }
  }

  claim before report.handout_sheet(_, sheet, _) {
    every leg in sheet.legs { not is_named(leg.offer.flight.name, options.full) }
  }

  schedule = parse.parse_timetable(text)
  plan = Plan.new(schedule, Trip.new(options, schedule))
  body = Body.new(plan, options)
  "{heading_for(schedule, plan.trip, body.walks)}\n{body.sections.join("\n")}"
}

fn refuse(message: Str) -> u8 { io.report(2, "odds: {system.unquoted_line(message)}") }

fn main() -> u8 {
  options = cli.read<Options>("odds") catch e { return cli.report(e) }
  input = io.reader_or_stdin(options.timetable.path()).read_all() catch e { return refuse("{e}") }
  text = input.utf8() else return refuse("the timetable isn't UTF-8 text")
  output = answer(options, text) catch e {
    return refuse(match e {
      BadLine(bad) => "line {bad.line_number}: {bad.message}"
      BadTrip(bad) => bad.message
      MissingDay(start) => "--at: {start.message()}"
      MissingWalk(walk) => "the timetable needs a line \"walk {walk.from} {walk.to} MINUTES\""
        + " or \"walk {walk.from.airport} MINUTES\""
    })
  }

  io.write_stdout(output) catch e { return io.report(3, "odds: output was lost: {e}") }
  0
}

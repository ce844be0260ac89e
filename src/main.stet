// The command: reads a timetable and a trip, and prints the odds.
import cli
import io
import system
import ./arrivals { Arrivals, arrivals_match_quote }
import ./board { Offer }
import ./card { Card }
import ./clock { MissingDay }
import ./handout { Handout }
import ./leg { walks_taken }
import ./lone_airports
import ./options { Options }
import ./parse { BadLine }
import ./plan { Plan }
import ./report { Digits }
import ./timetable { Gate, MissingWalk, standard_spelling }
import ./trip { BadTrip, Trip, is_named }
import ./unused_gates

// Returns the flight that the card starts with, or none if there's nothing to book.
fn booked_flight(plan: Plan, wanted: Text?) -> Frozen<Offer>? {
  claim if succeeds and result is some(first) {
    plan.offers(first) and timetable.has_time(plan.walks, plan.trip.start, first.flight)
  }

  // Unless another is asked for, it's the advised one.
  claim if succeeds and wanted is none {
    if plan.advice_for(plan.trip.start) is :go_to(best) { result == best } else { result is none }
  }

  if wanted is some(name) {
    offers = plan.first_flights()
    named = offers.first_where(offer => offer.flight.name == standard_spelling(name))
      else fail BadTrip { message: "--first: {name} isn't a first flight that can be caught" }
    return named
  }

  if plan.advise(plan.trip.start) is :go_to(best) { best } else { none }
}

fn answer(options: Options, text: Str) -> Text {
  // There's one plan, for the timetable that was read and the trip that was asked for.
  claim Plan.new.calls.size <= 1
  claim before Plan.new(schedule, trip) {
    last parse.parse_timetable returned parsed
      and identical(schedule, parsed)
      and (trip.start.gate, trip.start.time) == (options.from, options.at.time)
      and trip.deadline == options.by
      and trip.destination == standard_spelling(options.to)
      and every name: Text { trip.full.has(name) == is_named(name, options.full) }
  }

  // **Tonight ends at the first 03:00 from the start on,** unless the desk says when.
  claim before Plan.new(_, trip) {
    if options.last_boarding is some(given) {
      trip.last_boarding == given
    } else {
      clock.is_night_end(options.at.time, trip.last_boarding)
    }
  }

  // **Nobody is sent to a flight that the desk has said is full,** by anything that's printed.
  claim before report.first_flights(offers, _) {
    every offer in offers { not is_named(offer.flight.name, options.full) }
  }

  claim before report.fallback_card(_, card, _) {
    every leg in card.legs { not is_named(leg.offer.flight.name, options.full) }
  }

  claim before report.handout_sheet(_, sheet, _) {
    every leg in sheet.legs { not is_named(leg.offer.flight.name, options.full) }
  }

  // **The start's day is never guessed.**
  claim if succeeds { options.at.says_day or options.at.time.minutes > 3 * 60 }

  // **The recommendation and the first flights that are printed** are that plan's.
  claim before report.recommendation(plan, _) {
    last Plan.new returned made and identical(plan, made)
  }

  claim before report.first_flights(offers, _) {
    last Plan.new returned made and every offer: Frozen<Offer> {
      offers.has(offer)
        == (made.offers_at(made.trip.start.gate.airport).has(offer)
          and timetable.has_time(made.walks, made.trip.start, offer.flight))
    }
  }

  // **The card that's printed** follows that plan, and starts with the booked flight.
  claim before report.fallback_card(plan, card, _) {
    last Plan.new returned made
      and identical(plan, made)
      and card.follows(plan)
      and last booked_flight returned some(first)
      and card.legs[0].offer == first
  }

  // **The handout that's printed** does too. With --handout, it stands in for any card.
  claim before report.handout_sheet(plan, sheet, _) {
    last Plan.new returned made
      and identical(plan, made)
      and sheet.follows(plan)
      and last booked_flight returned some(first)
      and sheet.legs[0].offer == first
  }

  claim if options.handout { report.fallback_card never called } else { Handout.new never called }

  // **Every answer warns of the lone airports,** each once, and of no others.
  claim if succeeds { report.airport_warning.calls.size == 1 }
  claim before report.airport_warning(airports) {
    last Plan.new(schedule, asked) returned _
      and airports.all_distinct(airport => airport)
      and every airport: Text {
        airports.has(airport) == lone_airports.needs_check(schedule, asked, airport)
      }
  }

  // **The walk warnings that are printed** are that card's or that handout's, and each gets its
  // own.
  claim if succeeds {
    report.walk_warnings.calls.size
      == report.fallback_card.calls.size + report.handout_sheet.calls.size
  }

  claim before report.walk_warnings(gates) { gates.all_distinct(gate => gate) }
  claim before report.walk_warnings(gates) {
    last parse.parse_timetable returned parsed
      and if options.handout {
        any report.handout_sheet(_, sheet, _) returned _ {
          every gate: Gate {
            gates.has(gate) == unused_gates.needs_check(
              parsed,
              options.from,
              walks_taken(options.from, sheet.legs),
              gate,
            )
          }
        }
      } else {
        any report.fallback_card(_, card, _) returned _ {
          every gate: Gate {
            gates.has(gate) == unused_gates.needs_check(
              parsed,
              options.from,
              walks_taken(options.from, card.legs),
              gate,
            )
          }
        }
      }
  }

  // **The arrivals that are printed** are that card's, and add up to its first flight's odds.
  claim before report.arrival_times(trip, first, arrivals, _) {
    any report.fallback_card(plan, card, _) returned _ {
      (trip, first) == (plan.trip, card.legs[0].offer.flight)
        and arrivals.come_from(card)
        and arrivals.add_up_to(card.legs[0].offer.odds, trip)
    }
  }

  schedule = parse.parse_timetable(text)
  plan = Plan.new(schedule, Trip.new(options, schedule))
  digits: Digits = if options.exact { :exact } else { :rounded }
  offers = plan.first_flights()  // A walk that's missing here is asked for even with --handout.
  booked = booked_flight(plan, options.first)

  var heading = report.heading(plan.trip, schedule.flights)
  heading.add(report.airport_warning(lone_airports.to_check(schedule, plan.trip)))
  if options.handout and booked is some(booking) {
    sheet = Handout.new(plan, booking)
    body = report.handout_sheet(plan, sheet, digits)
    unused = unused_gates.to_check(schedule, options.from, walks_taken(options.from, sheet.legs))
    return "{heading}{report.walk_warnings(unused)}\n{body}"
  }

  var sections: List<Text> = [report.recommendation(plan, digits)]
  if not offers.is_empty() { sections.push(report.first_flights(offers, digits)) }
  if booked is some(booking) {
    card = Card.new(plan, booking)
    sections.push(report.fallback_card(plan, card, digits))
    unused = unused_gates.to_check(schedule, options.from, walks_taken(options.from, card.legs))
    heading.add(report.walk_warnings(unused))

    arrivals = Arrivals.of(card)
    proof arrivals_match_quote(arrivals, card, plan, booking)
    sections.push(report.arrival_times(plan.trip, booking.flight, arrivals, digits))
  }

  "{heading}\n{sections.join("\n")}"
}

fn refuse(message: Str) -> u8 { io.report(2, "odds: {system.unquoted_line(message)}") }

fn main() -> u8 {
  options = cli.read<Options>("odds") catch e { return cli.report(e) }
  input = io.reader_or_stdin(options.timetable.path()).read_all() catch e { return refuse("{e}") }
  text = input.utf8() else return refuse("the timetable isn't UTF-8 text")
  output = answer(options, text) catch e {
    return refuse(match e {
      BadLine(bad) => "line {bad.line_number}: {bad.message}"
      BadTrip(bad) => bad.message
      MissingDay(start) => "--at: {start.message()}"
      MissingWalk(walk) => "the timetable needs a line \"walk {walk.from} {walk.to} MINUTES\""
        + " or \"walk {walk.from.airport} MINUTES\""
    })
  }

  io.write_stdout(output) catch e { return io.report(3, "odds: output was lost: {e}") }
  0
}

// Chooses what's printed below the heading: the advice with any card, or else a handout.
import ./arrivals { Arrivals, arrivals_match_quote }
import ./board { Offer }
import ./card { Card }
import ./handout { Handout }
import ./leg { walks_taken }
import ./options { Options }
import ./plan { Plan }
import ./report { Digits }
import ./timetable { Gate, Walk, has_time, standard_spelling }
import ./trip { BadTrip }

pub data Body { sections: List<Text>, walks: List<Walk> }

pub fn Body.new(plan: Plan, options: Options) -> Body {
  // **The recommendation and the first flights that are printed** are the plan's.
  claim before report.recommendation(shown, _) { identical(shown, plan) }
  claim before report.first_flights(offers, _) {
    every offer: Frozen<Offer> {
      offers.has(offer)
        == (plan.offers_at(plan.trip.start.gate.airport).has(offer)
          and has_time(plan.walks, plan.trip.start, offer.flight))
    }
  }

  // **The booked flight** is chosen from the plan, by --first alone.
  claim before booked_flight(given, wanted) { identical(given, plan) and wanted == options.first }

  // **The card that's printed** follows the plan, and starts with the booked flight.
  claim before report.fallback_card(shown, card, _) {
    identical(shown, plan) and card.follows(plan) and is_booked(card.legs[0].offer)
  }

  // **The arrivals that are printed** are that card's, and add up to its first flight's odds.
  claim before report.arrival_times(trip, first, arrivals, _) {
    any report.fallback_card(_, card, _) returned _ {
      (trip, first) == (plan.trip, card.legs[0].offer.flight)
        and arrivals.come_from(card)
        and arrivals.add_up_to(card.legs[0].offer.odds, trip)
    }
  }

  // **The handout that's printed** follows the plan, and starts with the booked flight. With
  // --handout, it stands in for any card.
  claim before report.handout_sheet(shown, sheet, _) {
    identical(shown, plan) and sheet.follows(plan) and is_booked(sheet.legs[0].offer)
  }

  claim if options.handout { report.fallback_card never called } else { Handout.new never called }

  // **The walks are those of the one card or handout that's printed,** if there is one.
  claim if succeeds { are_printed_walks(plan.trip.start.gate, result.walks) }

  digits: Digits = if options.exact { :exact } else { :rounded }
  offers = plan.first_flights()  // A walk that's missing here is asked for even with --handout.
  match booked_flight(plan, options.first) {
    none => Body { sections: overview(plan, offers, digits), walks: [] }
    some(first) if options.handout => with_handout(plan, first, digits)
    some(first) => with_card(plan, offers, first, digits)
  }
}

spec fn is_booked(offer: Frozen<Offer>) -> Bool {
  last booked_flight returned some(first) and offer == first
}

spec fn are_printed_walks(start: Gate, walks: [Walk]) -> Bool {
  report.fallback_card.calls.size + report.handout_sheet.calls.size
      == (if walks.is_empty() { 0 } else { 1 })
    and every report.fallback_card(_, card, _) returned _ { walks == walks_taken(start, card.legs) }
    and every report.handout_sheet(_, sheet, _) returned _ {
      walks == walks_taken(start, sheet.legs)
    }
}

// Returns the flight that a card or a handout starts with, or none if there's nothing to book.
fn booked_flight(plan: Plan, wanted: Text?) -> Frozen<Offer>? {
  claim if succeeds and result is some(first) {
    plan.offers(first) and has_time(plan.walks, plan.trip.start, first.flight)
  }

  // Unless another is asked for, it's the advised one.
  claim if succeeds and wanted is none {
    if plan.advice_for(plan.trip.start) is :go_to(best) { result == best } else { result is none }
  }

  if wanted is some(name) {
    offers = plan.first_flights()
    named = offers.first_where(offer => offer.flight.name == standard_spelling(name))
      else fail BadTrip { message: "--first: {name} isn't a first flight that can be caught" }
    return named
  }

  if plan.advise(plan.trip.start) is :go_to(best) { best } else { none }
}

fn overview(plan: Plan, offers: [Frozen<Offer>], digits: Digits) -> List<Text> {
  var sections: List<Text> = [report.recommendation(plan, digits)]
  if not offers.is_empty() { sections.push(report.first_flights(offers, digits)) }
  sections
}

fn with_card(plan: Plan, offers: [Frozen<Offer>], first: Frozen<Offer>, digits: Digits) -> Body {
  proved require plan.offers(first)

  var sections = overview(plan, offers, digits)
  card = Card.new(plan, first)
  sections.push(report.fallback_card(plan, card, digits))

  arrivals = Arrivals.of(card)
  proof arrivals_match_quote(arrivals, card, plan, first)
  sections.push(report.arrival_times(plan.trip, first.flight, arrivals, digits))
  Body { sections, walks: walks_taken(plan.trip.start.gate, card.legs) }
}

fn with_handout(plan: Plan, first: Frozen<Offer>, digits: Digits) -> Body {
  proved require plan.offers(first)

  sheet = Handout.new(plan, first)
  Body {
    sections: [report.handout_sheet(plan, sheet, digits)],
    walks: walks_taken(plan.trip.start.gate, sheet.legs),
  }
}

// The fallback card: what to do after each outcome of each flight that the passenger may need.
import big { power }
import ./board { Offer }
import ./chance { certain }
import ./clock { Time }
import ./leg { Leg, Row, has_leg, is_complete }
import ./odds { Ending }
import ./plan { Advice, Plan, average_at_any_depth }
import ./search { Search }
import ./timetable { Flight, Outcome, Walks, stated_walk }
import ./trip { Trip }

part proofs/card

// The first leg is the booked flight, and the rest are in the order that their gates close.
pub type Card { pub readonly legs: List<Leg<Outcome>> }
  claim @legs.size > 0
  claim @legs.all_distinct(leg => leg.offer.flight.name)
  claim every leg in @legs { has_each_outcome(leg) }
  // **The card never runs out.** It has a leg for each flight that it advises.
  claim is_complete(@legs)

// Whether there's a row for every outcome of the flight.
pub spec fn has_each_outcome(leg: Leg<Outcome>) -> Bool {
  leg.rows.map(row => row.case) == leg.offer.flight.outcomes
    and leg.rows.sum(row => row.case.weight) == certain
}

// Each row has the plan's advice for the gate and the time that it leaves the passenger at, and so
// depends on nothing else that happens.
pub spec fn Card.follows(self, plan: Plan) -> Bool {
  every leg in @legs { plan.offers(leg.offer) and has_advice_of(plan, leg) }
}

pub spec fn has_advice_of(plan: Plan, leg: Leg<Outcome>) -> Bool {
  every row in leg.rows { row.advice == plan.advice_after(leg.offer.flight, row.case) }
}

// What would hurt is finding the gate shut. This says that a row never leads to that, in terms of
// the two flights alone.
pub spec fn is_safe(walks: Walks, flight: Flight, row: Row<Outcome>) -> Bool {
  :go_to(next) = row.advice else return true
  (gate, free_at) = match row.case.fate {
    :lands(landing) => (flight.to, landing)
    :cancelled => (flight.from, flight.closes)
  }

  gate.airport == next.flight.from.airport
    and stated_walk(walks, gate, next.flight.from) is some(walk)
    and free_at.minutes + walk < next.flight.closes.minutes
}

fn leg_for(plan: Plan, offer: Frozen<Offer>) -> Leg<Outcome> {
  claim if succeeds {
    result.offer == offer and is_sound(plan, result) and result.leads_on(plan)
  }

  rows = offer.flight.outcomes.map(outcome => Row {
    case: outcome,
    advice: plan.advise(offer.flight.leaves(outcome.fate)),
  })

  Leg { offer, rows }
}

pub fn Card.new(plan: Plan, first: Frozen<Offer>) -> Card {
  proved require plan.offers(first)

  // **The card starts with the booked flight.**
  claim if succeeds { result.legs[0].offer == first }

  // **No second sight.**
  claim if succeeds { result.follows(plan) }

  // **Every connection on the card can be made.**
  claim if succeeds {
    every leg in result.legs {
      every row in leg.rows { is_safe(plan.walks, leg.offer.flight, row) }
    }
  }

  var search = Search<Outcome>.new(first)
  while search.next() is some(offer) {
    invariant search.is_on_track(plan, first)
    invariant every leg in search.legs { is_sound(plan, leg) }

    search.add(leg_for(plan, offer))
  }

  Card { legs: search.into_legs() }
}

pub fn Card.first(self) -> read Frozen<Offer> { @legs[0].offer }

// Something that a passenger may want to know the chance of.
pub spec type Event = arrives_at(Time) | ends(Trip, Ending)

// Whether it happens on a journey that arrives at this time, or never does.
pub spec fn Event.happens(self, arrival: Time?) -> Bool {
  match self {
    :arrives_at(time) => arrival == time
    :ends(trip, ending) => trip.ending(arrival) == ending
  }
}

// The chance of an event within `depth` flights, for a passenger who tries the named one and then
// does as the card says. It's a count out of `whole(depth)`, and uses none of the quoted odds.
pub spec fn Card.chance(self, name: Text, event: Event, depth: Int) -> Int {
  decreases depth

  if depth <= 0 { return 0 }
  leg = @legs.first_where(listed => listed.offer.flight.name == name) else return 0
  leg.rows.sum(
    row => row.case.weight * match row.advice {
      :go_to(next) => @chance(next.flight.name, event, depth - 1)
      :arrived(time) => if event.happens(time) { power(certain, depth - 1) } else { 0 }
      :stay_overnight => if event.happens(none) { power(certain, depth - 1) } else { 0 }
    }
  )
}

// **The quoted odds are the real ones.** From any flight on a card, following the card gives just
// that flight's chances of being on time, late and stranded.
pub proof fn card_gives_quoted_odds(
  card: Card,
  plan: Plan,
  offer: Frozen<Offer>,
  ending: Ending,
  depth: Int,
) {
  require card.follows(plan), plan.offers(offer)
  require has_leg(card.legs, offer.flight)
  require depth >= offer.odds.depth
  decreases depth
  claim card.chance(offer.flight.name, :ends(plan.trip, ending), depth)
    == offer.odds.scaled(ending, depth)

  event = Event.ends(plan.trip, ending)
  if card.legs.first_where(listed => listed.offer.flight == offer.flight) is some(leg) {
    prove every row in leg.rows {
      card.chance_after(row.advice, event, depth - 1)
        == row.advice.quoted(plan.trip, ending, depth - 1)
    } by {
      if row.advice is :go_to(next) { card_gives_quoted_odds(card, plan, next, ending, depth - 1) }
    }

    leg_gives_average(card, plan, leg, ending, depth)
    average_at_any_depth(plan, offer, ending, depth)
  }
}

// The fallback card: what to do after each outcome of each flight that the passenger may need.
import big { power }
import ./board { Offer }
import ./chance { certain }
import ./clock { Time }
import ./odds { Ending }
import ./plan { Advice, Plan, average_at_any_depth }
import ./timetable { Flight, Gate, Outcome, Walk, Walks, stated_walk }
import ./trip { Trip }

part proofs/card

pub data Row { outcome: Outcome, advice: Advice }

pub type Leg { pub readonly flight: Flight, pub readonly rows: List<Row> }
  // There's a row for every outcome of the flight.
  claim @rows.map(row => row.outcome) == @flight.outcomes
  claim @rows.sum(row => row.outcome.weight) == certain

// The first leg is the booked flight, and the rest are in the order that their gates close.
pub type Card { pub readonly legs: List<Leg> }
  claim @legs.size > 0
  claim @legs.all_distinct(leg => leg.flight.name)
  // **The card never runs out.** It has a leg for each flight that it advises.
  claim is_complete(@legs)

pub spec fn is_complete(legs: [Leg]) -> Bool {
  every leg in legs {
    every row in leg.rows {
      row.advice is not :go_to(next) or any onward in legs { onward.flight == next.flight }
    }
  }
}

// Each row has the plan's advice for the gate and the time that it leaves the passenger at, and so
// depends on nothing else that happens.
pub spec fn Card.follows(self, plan: Plan) -> Bool {
  every leg in @legs { plan.weighs(leg.flight) and leg.follows(plan) }
}

pub spec fn Leg.follows(self, plan: Plan) -> Bool {
  every row in @rows { row.advice == plan.advice_after(@flight, row.outcome) }
}

// What would hurt is finding the gate shut. This says that a row never leads to that, in terms of
// the two flights alone.
pub spec fn is_safe(walks: Walks, flight: Flight, row: Row) -> Bool {
  :go_to(next) = row.advice else return true
  (gate, free_at) = match row.outcome.fate {
    :lands(landing) => (flight.to, landing)
    :cancelled => (flight.from, flight.closes)
  }

  gate.airport == next.flight.from.airport
    and stated_walk(walks, gate, next.flight.from) is some(walk)
    and free_at.minutes + walk < next.flight.closes.minutes
}

// Every leg of every card is made here.
fn Leg.new(plan: Plan, flight: Flight) -> Leg {
  claim if succeeds { result.flight == flight }
  claim if succeeds { result.follows(plan) }
  claim if succeeds {
    every row in result.rows { is_safe(plan.walks, flight, row) }
  }

  rows = flight.outcomes.map(outcome => Row {
    outcome,
    advice: plan.advise(flight.leaves(outcome.fate)),
  })

  Leg { flight, rows }
}

pub fn Card.new(plan: Plan, first: Flight) -> Card {
  proved require plan.weighs(first)

  // **The card starts with the booked flight.**
  claim if succeeds { result.legs[0].flight == first }

  // **No second sight.**
  claim if succeeds { result.follows(plan) }

  // **Every connection on the card can be made.**
  claim if succeeds {
    every leg in result.legs {
      every row in leg.rows { is_safe(plan.walks, leg.flight, row) }
    }
  }

  var legs = List<Leg>(), waiting: List<Flight> = [first], seen = Set<Text>()
  while waiting.pop() is some(flight) {
    spec found = legs.map(leg => leg.flight) + waiting

    invariant every leg in legs { leg.follows(plan) and leads_only_to(leg.rows, seen) }
    invariant is_tracked(plan, first, found, seen)

    leg = Leg.new(plan, flight)
    for at, row in leg.rows {
      invariant every done in legs { leads_only_to(done.rows, seen) }
      invariant leads_only_to(leg.rows[..at], seen)
      invariant is_tracked(plan, first, legs.map(done => done.flight) + [flight] + waiting, seen)

      if row.advice is :go_to(next) and not seen.has(next.flight.name) {
        seen.add(next.flight.name)
        waiting.push(next.flight)
      }
    }

    legs.push(leg)
  }

  // Each fallback closes later than the flight that leads to it, so `first` stays in front.
  spec unsorted = legs
  in_order = legs.sorted_by(leg => leg.flight.closing_order())
  proof all_are_found(plan, first, unsorted, seen, in_order)
  Card { legs: in_order }
}

pub fn Card.first(self) -> read Flight { @legs[0].flight }

// Returns the walk to the first flight, and one for each row that advises a flight.
pub fn Card.walks(self, start: Gate) -> List<Walk> {
  claim every walk: Walk {
    result.has(walk)
      == (walk == Walk { from: start, to: @legs[0].flight.from } or any leg in @legs {
        any row in leg.rows {
          row.advice is :go_to(next)
            and walk
              == Walk { from: leg.flight.leaves(row.outcome.fate).gate, to: next.flight.from }
        }
      })
  }

  onward = @legs.flat_map(leg => {
    leg.rows.filter_map(row => row.advice.walk_after(leg.flight, row.outcome.fate))
  })

  [Walk { from: start, to: @first().from }] + onward
}

// Something that a passenger may want to know the chance of.
pub spec type Event = arrives_at(Time) | ends(Trip, Ending)

// Whether it happens on a journey that arrives at this time, or never does.
pub spec fn Event.happens(self, arrival: Time?) -> Bool {
  match self {
    :arrives_at(time) => arrival == time
    :ends(trip, ending) => trip.ending(arrival) == ending
  }
}

// The chance of an event within `depth` flights, for a passenger who tries the named one and then
// does as the card says. It's a count out of `whole(depth)`, and uses none of the quoted odds.
pub spec fn Card.chance(self, name: Text, event: Event, depth: Int) -> Int {
  decreases depth

  if depth <= 0 { return 0 }
  leg = @legs.first_where(listed => listed.flight.name == name) else return 0
  leg.rows.sum(
    row => row.outcome.weight * match row.advice {
      :go_to(next) => @chance(next.flight.name, event, depth - 1)
      :arrived(time) => if event.happens(time) { power(certain, depth - 1) } else { 0 }
      :stay_overnight => if event.happens(none) { power(certain, depth - 1) } else { 0 }
    }
  )
}

// **The quoted odds are the real ones.** From any flight on a card, following the card gives just
// that flight's chances of being on time, late and stranded.
pub proof fn card_gives_quoted_odds(
  card: Card,
  plan: Plan,
  offer: Frozen<Offer>,
  ending: Ending,
  depth: Int,
) {
  require card.follows(plan), plan.offers(offer)
  require any leg in card.legs { leg.flight == offer.flight }
  require depth >= offer.odds.depth
  decreases depth
  claim card.chance(offer.flight.name, :ends(plan.trip, ending), depth)
    == offer.odds.scaled(ending, depth)

  event = Event.ends(plan.trip, ending)
  if card.legs.first_where(listed => listed.flight == offer.flight) is some(leg) {
    prove every row in leg.rows {
      card.chance_after(row.advice, event, depth - 1)
        == row.advice.quoted(plan.trip, ending, depth - 1)
    } by {
      if row.advice is :go_to(next) { card_gives_quoted_odds(card, plan, next, ending, depth - 1) }
    }

    leg_gives_average(card, plan, leg, ending, depth)
    average_at_any_depth(plan, offer, ending, depth)
  }
}

// The fallback card: what to do after each outcome of each flight that the passenger may need.
import ./chance { certain }
import ./plan { Advice, Plan }
import ./timetable { Flight, Outcome, Walks, stated_walk }

pub data Row { outcome: Outcome, advice: Advice }

pub type Leg { pub readonly flight: Flight, pub readonly rows: List<Row> }
  // There's a row for every outcome of the flight.
  claim @rows.map(row => row.outcome) == @flight.outcomes
  claim @rows.sum(row => row.outcome.weight) == certain

// The first leg is the booked flight, and the rest are in the order that their gates close.
pub type Card { pub readonly legs: List<Leg> }
  claim @legs.size > 0

// What would hurt is finding the gate shut. This says that a row never leads to that, in terms of
// the two flights alone.
pub spec fn is_safe(walks: Walks, flight: Flight, row: Row) -> Bool {
  :go_to(next) = row.advice else return true
  (gate, free_at) = match row.outcome.fate {
    :lands(landing) => (flight.to, landing)
    :cancelled => (flight.from, flight.closes)
  }

  gate.airport == next.flight.from.airport
    and stated_walk(walks, gate, next.flight.from) is some(walk)
    and free_at.minutes + walk < next.flight.closes.minutes
}

// Every leg of every card is made here.
fn Leg.new(plan: Plan, flight: Flight) -> Leg {
  claim if succeeds { result.flight == flight }

  // **No second sight.** A row has the plan's advice for the gate and the time that it leaves the
  // passenger at, and so depends on nothing else that happens.
  claim if succeeds {
    every row in result.rows { row.advice == plan.advise(flight.leaves(row.outcome.fate)) }
  }

  claim if succeeds {
    every row in result.rows { is_safe(plan.walks, flight, row) }
  }

  rows = flight.outcomes.map(outcome => Row {
    outcome,
    advice: plan.advise(flight.leaves(outcome.fate)),
  })

  Leg { flight, rows }
}

pub fn Card.new(plan: Plan, first: Flight) -> Card {
  // **Every connection on the card can be made.**
  claim if succeeds {
    every leg in result.legs {
      every row in leg.rows { is_safe(plan.walks, leg.flight, row) }
    }
  }

  var legs = List<Leg>(), waiting: List<Flight> = [first], seen = Set<Text>()
  while waiting.pop() is some(flight) {
    leg = Leg.new(plan, flight)
    for row in leg.rows {
      if row.advice is :go_to(next) and not seen.has(next.flight.name) {
        seen.add(next.flight.name)
        waiting.push(next.flight)
      }
    }

    legs.push(leg)
  }

  // Each fallback closes later than the flight that leads to it, so `first` stays in front.
  Card { legs: legs.sorted_by(leg => (leg.flight.closes.minutes, leg.flight.name[..])) }
}

pub fn Card.first(self) -> read Flight { @legs[0].flight }

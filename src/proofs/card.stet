// What stays true while a card's flights are being found, and what following one leg gives.
part of card

// The flights that have been found are `first`, and one later flight for each name in `seen`.
spec fn is_tracked(plan: Plan, first: Flight, found: [Flight], seen: Set<Text>) -> Bool {
  found.has(first)
    and found.all_distinct(flight => flight.name)
    and every name in seen {
      any flight in found { flight.name == name }
    }
    and every flight in found {
      plan.weighs(flight)
        and (flight == first
          or (seen.has(flight.name) and flight.closes.minutes > first.closes.minutes))
    }
}

spec fn leads_only_to(rows: [Row], names: Set<Text>) -> Bool {
  every row in rows {
    row.advice is not :go_to(next) or names.has(next.flight.name)
  }
}

// Once nothing is waiting, each name that was seen has a leg, and it's the advised flight's own.
proof fn all_are_found(plan: Plan, first: Flight, legs: [Leg], seen: Set<Text>, in_order: [Leg]) {
  require is_tracked(plan, first, legs.map(leg => leg.flight), seen), is_permutation(in_order, legs)
  require every leg in legs { leg.follows(plan) and leads_only_to(leg.rows, seen) }
  claim every leg in in_order { plan.weighs(leg.flight) and leg.follows(plan) }
  claim is_complete(in_order)

  prove every leg in in_order {
    plan.weighs(leg.flight) and leg.follows(plan) and leads_only_to(leg.rows, seen)
  }

  prove every name in seen {
    any leg in in_order { leg.flight.name == name }
  }

  prove every flight: Flight {
    if plan.weighs(flight) and seen.has(flight.name) {
      any leg in in_order { leg.flight == flight }
    }
  }

  prove every leg in in_order {
    every row in leg.rows {
      if row.advice is :go_to(next) { plan.weighs(next.flight) }
    }
  }
}

pub spec fn Card.chance_after(self, advice: Advice, event: Event, depth: Int) -> Int {
  match advice {
    :go_to(next) => @chance(next.flight.name, event, depth)
    :arrived(time) => if event.happens(time) { power(certain, depth) } else { 0 }
    :stay_overnight => if event.happens(none) { power(certain, depth) } else { 0 }
  }
}

// A flight's name finds its own leg, since no other has that name.
pub proof fn chance_by_rows(card: Card, leg: Leg, event: Event, depth: Int) {
  require card.legs.has(leg), depth > 0
  claim card.chance(leg.flight.name, event, depth)
    == leg.rows.sum(row => row.outcome.weight * card.chance_after(row.advice, event, depth - 1))

  prove card.legs.first_where(listed => listed.flight.name == leg.flight.name) == leg
}

proof fn leg_gives_average(card: Card, plan: Plan, leg: Leg, ending: Ending, depth: Int) {
  require card.legs.has(leg), leg.follows(plan), depth > 0
  require every row in leg.rows {
    card.chance_after(row.advice, :ends(plan.trip, ending), depth - 1)
      == row.advice.quoted(plan.trip, ending, depth - 1)
  }

  claim card.chance(leg.flight.name, :ends(plan.trip, ending), depth)
    == plan.quoted_after(leg.flight, ending, depth - 1)

  chance_by_rows(card, leg, :ends(plan.trip, ending), depth)
}

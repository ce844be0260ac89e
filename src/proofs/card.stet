// What stays true while a card's flights are being found.
part of card

// The flights that have been found are `first`, and one later flight for each name in `seen`.
spec fn is_tracked(plan: Plan, first: Flight, found: [Flight], seen: Set<Text>) -> Bool {
  found.has(first)
    and found.all_distinct(flight => flight.name)
    and every name in seen {
      any flight in found { flight.name == name }
    }
    and every flight in found {
      plan.weighs(flight)
        and (flight == first
          or (seen.has(flight.name) and flight.closes.minutes > first.closes.minutes))
    }
}

spec fn leads_only_to(rows: [Row], names: Set<Text>) -> Bool {
  every row in rows {
    row.advice is not :go_to(next) or names.has(next.flight.name)
  }
}

proof fn all_are_found(plan: Plan, first: Flight, legs: [Leg], seen: Set<Text>, in_order: [Leg]) {
  require is_tracked(plan, first, legs.map(leg => leg.flight), seen), is_permutation(in_order, legs)
  require every leg in legs { leg.follows(plan) and leads_only_to(leg.rows, seen) }
  claim every leg in in_order { plan.weighs(leg.flight) and leg.follows(plan) }
  claim is_complete(in_order)

  prove every leg in in_order {
    plan.weighs(leg.flight) and leg.follows(plan) and leads_only_to(leg.rows, seen)
  }

  prove every name in seen {
    any leg in in_order { leg.flight.name == name }
  }

  prove every flight: Flight {
    if plan.weighs(flight) and seen.has(flight.name) {
      any leg in in_order { leg.flight == flight }
    }
  }

  prove every leg in in_order {
    every row in leg.rows {
      if row.advice is :go_to(next) { plan.weighs(next.flight) }
    }
  }
}

// Why a search ends with every leg that's needed.
part of search

// Once nothing is waiting, each advised flight's name has a leg, and it's that flight's own.
proof fn all_are_found<C>(plan: Plan, first: Frozen<Offer>, search: Search<C>, in_order: [Leg<C>]) {
  require search.is_on_track(plan, first), search.is_next(none)
  require is_permutation(in_order, search.legs)
  require every leg in in_order {
    in_order[0].offer.flight.closes.minutes <= leg.offer.flight.closes.minutes
  }

  claim in_order.size > 0 and in_order[0].offer == first
  claim is_complete(in_order) and every leg in in_order { plan.offers(leg.offer) }

  prove every leg in in_order { plan.weighs(leg.offer.flight) }
  prove every flight: Flight {
    if plan.weighs(flight) and search.covered.has(flight.name) { has_leg(in_order, flight) }
  }

  // So `first` has a leg. Every other closes later, so sorting puts that one in front.
  prove plan.weighs(first.flight)
  prove has_leg(in_order, first.flight)

  prove every leg in in_order {
    every row in leg.rows {
      if row.advice is :go_to(next) { plan.weighs(next.flight) }
    }
  }
}

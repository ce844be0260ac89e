// What stays true during a search, and why it ends with every leg that's needed.
part of search

// Whether this flight is waiting and has no leg yet. With none, it's whether the search is over.
pub spec fn Search.is_next(self, next: Frozen<Offer>?) -> Bool {
  offer = next else return @waiting.is_empty()
  @waiting.has(offer) and not @covered.has(offer.flight.name)
}

// Whether `first` and each flight that a leg advises have been found, and all that have been found
// may follow `first`.
pub spec fn Search.is_on_track(self, plan: Plan, first: Frozen<Offer>) -> Bool {
  plan.offers(first)
    and @has_found(first)
    and every leg in @legs {
      every row in leg.rows { row.advice is not :go_to(next) or @has_found(next) }
    }
    and every leg in @legs { may_follow(plan, first, leg.offer) and leg.leads_on(plan) }
    and every offer in @waiting { may_follow(plan, first, offer) }
}

spec fn Search.has_found(self, offer: Frozen<Offer>) -> Bool {
  @covered.has(offer.flight.name) or @waiting.has(offer)
}

spec fn may_follow(plan: Plan, first: Frozen<Offer>, offer: Frozen<Offer>) -> Bool {
  plan.offers(offer)
    and (offer == first or first.flight.closes.minutes < offer.flight.closes.minutes)
}

// Once nothing is waiting, each advised flight's name has a leg, and it's that flight's own.
proof fn all_are_found<C>(plan: Plan, first: Frozen<Offer>, search: Search<C>, in_order: [Leg<C>]) {
  require search.is_on_track(plan, first), search.is_next(none)
  require is_permutation(in_order, search.legs)
  require every leg in in_order {
    in_order[0].offer.flight.closes.minutes <= leg.offer.flight.closes.minutes
  }

  claim in_order.size > 0 and in_order[0].offer == first
  claim is_complete(in_order) and every leg in in_order { plan.offers(leg.offer) }

  prove every leg in in_order { may_follow(plan, first, leg.offer) }
  prove every leg in in_order { plan.weighs(leg.offer.flight) }
  prove every flight: Flight {
    if plan.weighs(flight) and search.covered.has(flight.name) { has_leg(in_order, flight) }
  }

  prove plan.weighs(first.flight)
  prove has_leg(in_order, first.flight)
  prove every leg in in_order {
    every row in leg.rows {
      if row.advice is :go_to(next) { plan.weighs(next.flight) }
    }
  }
}

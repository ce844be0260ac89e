// Finds the legs of a card or a handout: the booked flight's, and one for each flight that's
// advised from there on. The caller makes each leg, since their rows differ.
import ./board { Offer }
import ./leg { Leg, has_leg, is_complete }
import ./plan { Plan }
import ./timetable { Flight }

part proofs/search

pub type Search<C> {
  pub readonly legs: List<Leg<C>>,
  covered: Set<Text>,            // the names of those legs' flights
  waiting: List<Frozen<Offer>>,  // advised flights, some of which may be covered by now
}
  claim @legs.all_distinct(leg => leg.offer.flight.name)
  claim every leg in @legs { @covered.has(leg.offer.flight.name) }
  claim every name in @covered {
    any leg in @legs { leg.offer.flight.name == name }
  }

// Whether this flight is waiting and has no leg yet. With none, it's whether the search is over.
pub spec fn Search.is_next(self, next: Frozen<Offer>?) -> Bool {
  offer = next else return @waiting.is_empty()
  @waiting.has(offer) and not @covered.has(offer.flight.name)
}

// Whether `first` and each flight that a leg advises are covered or waiting. All of those are the
// plan's, and the others close later than `first`.
pub spec fn Search.is_on_track(self, plan: Plan, first: Frozen<Offer>) -> Bool {
  plan.offers(first)
    and @has_found(first)
    and every leg in @legs {
      every row in leg.rows { row.advice is not :go_to(next) or @has_found(next) }
    }
    and every leg in @legs { may_follow(plan, first, leg.offer) and leg.leads_on(plan) }
    and every offer in @waiting { may_follow(plan, first, offer) }
}

spec fn Search.has_found(self, offer: Frozen<Offer>) -> Bool {
  @covered.has(offer.flight.name) or @waiting.has(offer)
}

spec fn may_follow(plan: Plan, first: Frozen<Offer>, offer: Frozen<Offer>) -> Bool {
  plan.offers(offer)
    and (offer == first or first.flight.closes.minutes < offer.flight.closes.minutes)
}

pub fn Search.new(first: Frozen<Offer>) -> Search<C> {
  claim result.legs.is_empty()
  claim every plan: Plan {
    if plan.offers(first) { result.is_on_track(plan, first) }
  }

  Search { legs: [], covered: Set(), waiting: [first] }
}

// Returns a flight that still needs a leg. It's the one that was advised last, which decides the
// order that a handout asks for missing walks in.
pub fn Search.next(edit self) -> Frozen<Offer>? {
  claim identical(@legs, old @legs) and @is_next(result)
  claim every plan: Plan {
    every first: Frozen<Offer> {
      if (old self).is_on_track(plan, first) { @is_on_track(plan, first) }
    }
  }

  while @waiting.last() is some(offer) and @covered.has(offer.flight.name) {
    invariant every plan: Plan {
      every first: Frozen<Offer> {
        if (old self).is_on_track(plan, first) { @is_on_track(plan, first) }
      }
    }

    _ = @waiting.pop()
  }

  @waiting.last()
}

pub fn Search.add(edit self, take leg: Leg<C>) {
  proved require @is_next(leg.offer)
  claim identical(@legs, old @legs + [old leg])
  claim every plan: Plan {
    every first: Frozen<Offer> {
      if (old self).is_on_track(plan, first) and (old leg).leads_on(plan) {
        @is_on_track(plan, first)
      }
    }
  }

  @waiting += leg.onward()
  @covered.add(leg.offer.flight.name)
  @legs.push(leg)
}

// Returns the legs in the order that their gates close. Each onward flight closes later than the
// one that leads to it, so the booked flight stays in front.
pub fn Search.into_legs(take self) -> List<Leg<C>> {
  proved require @is_next(none)
  claim is_permutation(result, old @legs)
  claim every plan: Plan {
    every first: Frozen<Offer> {
      if (old self).is_on_track(plan, first) {
        result.size > 0
          and result[0].offer == first
          and is_complete(result)
          and every leg in result { plan.offers(leg.offer) }
      }
    }
  }

  spec finished = self
  var legs = take @legs
  legs.sort_by(leg => leg.offer.flight.closing_order())
  prove every plan: Plan {
    every first: Frozen<Offer> {
      if finished.is_on_track(plan, first) {
        legs.size > 0
          and legs[0].offer == first
          and is_complete(legs)
          and every leg in legs { plan.offers(leg.offer) }
      }
    }
  } by {
    all_are_found(plan, first, finished, legs)
  }

  legs
}

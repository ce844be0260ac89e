// Why a row's advice holds for all of its minutes, and what stays true while a handout is made.
part of handout

spec fn are_right(ranks: Ranks, plan: Plan) -> Bool {
  every here, rank in ranks {
    is_best_rank(plan.offers_at(here.gate.airport), plan.walks, here, rank)
  }
}

// Whether a landing row has some minutes, and the plan's advice for each.
spec fn Row.is_right(self, plan: Plan, gate: Gate) -> Bool {
  @case is :lands(span)
    and @fits(:lands(span.first))
    and (@advice is not :go_to(_) or span.last is not none)
    and every time: Time {
      if @fits(:lands(time)) {
        @gives(plan.trip, plan.advice_for(Whereabouts { gate, time }))
      }
    }
}

spec fn lands_between(fate: Fate, first: Time, end: Time?) -> Bool {
  fate is :lands(time)
    and first.minutes <= time.minutes
    and (end is not some(limit) or time.minutes < limit.minutes)
}

// Whether these are the right rows for each landing from the earliest until just before `end`.
spec fn cover(rows: [Row], plan: Plan, earliest: Whereabouts, end: Time?) -> Bool {
  every row in rows { row.is_right(plan, earliest.gate) } and every fate: Fate {
    rows.count(row => row.fits(fate))
      == (if lands_between(fate, earliest.time, end) { 1 } else { 0 })
  }
}

// The advice doesn't change for as long as its flight can be caught, and advice to stay never does.
proof fn advice_stands(offers: [Frozen<Offer>], walks: Walks, here: Whereabouts, rank: Size) {
  require is_best_rank(offers, walks, here, rank)
  claim every time: Time {
    if here.time.minutes <= time.minutes
        and (offers.get(rank) is not some(offer)
          or has_time(walks, Whereabouts { ..here, time }, offer.flight)) {
      first_usable(offers, walks, Whereabouts { ..here, time }) == offers.get(rank)
    }
  }
}

// Any flight that the row advises is one of the plan's, can be reached, and closes after this one.
spec fn leads_on(plan: Plan, flight: Flight, row: Row) -> Bool {
  is_safe(plan.walks, flight, row)
    and (row.advice is not :go_to(next)
      or (plan.offers(next) and flight.closes.minutes < next.flight.closes.minutes))
}

proof fn landing_leads_on(plan: Plan, flight: Flight, earliest: Time, rows: [Row], row: Row) {
  require cover(rows, plan, flight.leaves(:lands(earliest)), none), rows.has(row)
  require flight.closes.minutes <= earliest.minutes
  claim leads_on(plan, flight, row)

  if row.case is :lands(span) and row.advice is :go_to(_) and span.last is some(last) {
    prove rows.count(other => other.fits(:lands(span.first))) > 0
    prove earliest.minutes <= span.first.minutes
    prove plan.advice_for(Whereabouts { gate: flight.to, time: last }) == row.advice
  }
}

spec fn Leg.is_sound(self, plan: Plan) -> Bool {
  @follows(plan) and every row in @rows { leads_on(plan, @offer.flight, row) }
}

spec fn may_follow(plan: Plan, first: Frozen<Offer>, offer: Frozen<Offer>) -> Bool {
  plan.offers(offer)
    and (offer == first or first.flight.closes.minutes < offer.flight.closes.minutes)
}

// Whether there's one leg for each of these names, and no other.
spec fn are_named(legs: [Leg], names: Set<Text>) -> Bool {
  legs.all_distinct(leg => leg.offer.flight.name)
    and every leg in legs { names.has(leg.offer.flight.name) }
    and every name in names {
      any leg in legs { leg.offer.flight.name == name }
    }
}

spec fn is_found(offer: Frozen<Offer>, covered: Set<Text>, waiting: [Frozen<Offer>]) -> Bool {
  covered.has(offer.flight.name) or waiting.has(offer)
}

spec fn Leg.leads_only_to(self, covered: Set<Text>, waiting: [Frozen<Offer>]) -> Bool {
  every row in @rows {
    row.advice is not :go_to(next) or is_found(next, covered, waiting)
  }
}

// Once nothing is waiting, each advised flight's name has a leg, and it's that flight's own.
proof fn all_are_found(plan: Plan, legs: [Leg], covered: Set<Text>, in_order: [Leg]) {
  require is_permutation(in_order, legs), are_named(legs, covered)
  require every leg in legs { leg.leads_only_to(covered, []) }
  require every leg in in_order { leg.is_sound(plan) and plan.offers(leg.offer) }
  claim is_complete(in_order)

  prove every leg in in_order { plan.weighs(leg.offer.flight) }
  prove every flight: Flight {
    if plan.weighs(flight) and covered.has(flight.name) { has_leg(in_order, flight) }
  }

  prove every leg in in_order {
    every row in leg.rows {
      if row.advice is :go_to(next) { plan.weighs(next.flight) }
    }
  }
}

// Every other leg closes later than the booked flight's, so sorting puts that one in front.
proof fn sorting_keeps_legs(plan: Plan, first: Frozen<Offer>, legs: [Leg], in_order: [Leg]) {
  require is_permutation(in_order, legs), has_leg(legs, first.flight)
  require every leg in legs { leg.is_sound(plan) and may_follow(plan, first, leg.offer) }
  require every leg in in_order {
    in_order[0].offer.flight.closes.minutes <= leg.offer.flight.closes.minutes
  }

  claim every leg in in_order { leg.is_sound(plan) and plan.offers(leg.offer) }
  claim in_order.size > 0 and in_order[0].offer == first
}

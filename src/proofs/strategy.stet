// Why no strategy does better than the plan, by induction on the flights that it may still try.
part of plan

spec fn Plan.outdoes(
  self,
  journey: Journey,
  strategy: fn([Outcome]) -> Flight?,
  depth: Int,
) -> Bool {
  on_time = journey.chance(strategy, :on_time, depth)
  stranded = journey.chance(strategy, :stranded, depth)
  @advice_for(journey.here).matches_or_beats(@trip, on_time, stranded, depth)
}

proof fn advice_is_best(
  plan: Plan,
  journey: Journey,
  strategy: fn([Outcome]) -> Flight?,
  depth: Int,
) {
  require identical(plan.walks, journey.schedule.walks), plan.trip == journey.trip
  require plan.weighs_all(journey.schedule.flights)
  require journey.here.time.minutes >= plan.trip.start.time.minutes
  require journey.tries >= 0, plan.fits(depth - journey.tries)
  decreases journey.tries
  claim plan.outdoes(journey, strategy, depth)

  here = journey.here
  advice_beats_staying(plan.advice_for(here), plan.trip, depth)
  if here.gate.airport != plan.trip.destination
      and journey.tries > 0
      and strategy(journey.past) is some(flight)
      and journey.can_try(flight) {
    // The plan weighed the strategy's flight, and chooses at least as well after each outcome.
    prove every outcome in flight.outcomes {
      plan.outdoes(journey.after(flight, outcome), strategy, depth - 1)
    } by {
      advice_is_best(plan, journey.after(flight, outcome), strategy, depth - 1)
    }

    offers = plan.offers_at(here.gate.airport)
    if offers.first_where(offer => offer.flight == flight) is some(rival) {
      offer_is_best(
        plan,
        rival,
        outcome => journey.after(flight, outcome).chance(strategy, :on_time, depth - 1),
        outcome => journey.after(flight, outcome).chance(strategy, :stranded, depth - 1),
        depth,
      )
      advice_beats_offer(plan, here, rival, depth)
    }
  }
}

// Doing at least as well after each outcome is doing at least as well with the flight.
proof fn offer_is_best(
  plan: Plan,
  offer: Frozen<Offer>,
  on_time: fn(Outcome) -> Int,
  stranded: fn(Outcome) -> Int,
  depth: Int,
) {
  require plan.is_average(offer.flight, offer.odds), offer.odds.depth <= depth
  require every outcome in offer.flight.outcomes {
    plan.advice_after(offer.flight, outcome)
      .matches_or_beats(plan.trip, on_time(outcome), stranded(outcome), depth - 1)
  }

  claim Advice.go_to(offer).matches_or_beats(
    plan.trip,
    offer.flight.outcomes.sum(outcome => outcome.weight * on_time(outcome)),
    offer.flight.outcomes.sum(outcome => outcome.weight * stranded(outcome)),
    depth,
  )

  average_at_any_depth(plan, offer, :on_time, depth)
  average_at_any_depth(plan, offer, :stranded, depth)
  averages_keep_order(
    offer.flight.outcomes,
    outcome => plan.advice_after(offer.flight, outcome).quoted(plan.trip, :on_time, depth - 1),
    outcome => plan.advice_after(offer.flight, outcome).quoted(plan.trip, :stranded, depth - 1),
    on_time,
    stranded,
  )
}

spec fn weighted(outcomes: [Outcome], count: fn(Outcome) -> Int) -> Int {
  outcomes.sum(outcome => outcome.weight * count(outcome))
}

proof fn averages_keep_order(
  outcomes: [Outcome],
  gain: fn(Outcome) -> Int,
  loss: fn(Outcome) -> Int,
  rival_gain: fn(Outcome) -> Int,
  rival_loss: fn(Outcome) -> Int,
) {
  require every outcome in outcomes {
    gain(outcome) > rival_gain(outcome)
      or (gain(outcome) == rival_gain(outcome) and loss(outcome) <= rival_loss(outcome))
  }

  claim weighted(outcomes, gain) >= weighted(outcomes, rival_gain)
  claim if weighted(outcomes, gain) == weighted(outcomes, rival_gain) {
    weighted(outcomes, loss) <= weighted(outcomes, rival_loss)
  }

  if outcomes.size > 0 {
    averages_keep_order(outcomes[..outcomes.size - 1], gain, loss, rival_gain, rival_loss)
  }
}

// The advice is at least as good as any flight that can be caught, even a hopeless one.
proof fn advice_beats_offer(plan: Plan, here: Whereabouts, rival: Frozen<Offer>, depth: Int) {
  require here.gate.airport != plan.trip.destination, plan.fits(depth)
  require plan.offers_at(here.gate.airport).has(rival), has_time(plan.walks, here, rival.flight)
  claim plan.advice_for(here).matches_or_beats(
    plan.trip,
    rival.odds.scaled(:on_time, depth),
    rival.odds.scaled(:stranded, depth),
    depth,
  )

  if not can_arrive(rival.odds) {
    big.exponents_add(certain, rival.odds.depth, depth - rival.odds.depth)
    advice_beats_staying(plan.advice_for(here), plan.trip, depth)
  } else if plan.advice_for(here) is :go_to(chosen) {
    scaling_keeps_order(chosen.odds, rival.odds, :on_time, depth)
    scaling_keeps_order(chosen.odds, rival.odds, :stranded, depth)
    prove is_no_worse(chosen.odds, rival.odds)
  }
}

proof fn advice_beats_staying(advice: Advice, trip: Trip, depth: Int) {
  require advice.depth() <= depth
  claim advice.matches_or_beats(trip, 0, power(certain, depth), depth)
}

// Comparing two chances at a common depth is the same as cross-multiplying them.
proof fn scaling_keeps_order(a: Odds, b: Odds, ending: Ending, depth: Int) {
  require a.depth <= depth, b.depth <= depth

  spec crossed =
    a.count(ending) * power(certain, b.depth) - b.count(ending) * power(certain, a.depth)
  claim (a.scaled(ending, depth) - b.scaled(ending, depth)).sign() == crossed.sign()

  big.exponents_add(certain, a.depth, depth - a.depth)
  big.exponents_add(certain, b.depth, depth - b.depth)
  prove (a.scaled(ending, depth) - b.scaled(ending, depth))
      * (power(certain, a.depth) * power(certain, b.depth))
    == crossed * power(certain, depth)
}

// Only more of tomorrow's flights can follow one of them, and none of those arrives on time.
proof fn later_flights_add_nothing(
  journey: Journey,
  last_boarding: Time,
  strategy: fn([Outcome]) -> Flight?,
  depth: Int,
) {
  require not journey.trip.may_gain_by_boarding_later(journey.schedule.flights)
  decreases depth
  claim journey.boarding_until(last_boarding).chance(strategy, :on_time, depth)
    <= journey.chance(strategy, :on_time, depth)

  longer = journey.boarding_until(last_boarding)
  if journey.here.gate.airport != journey.trip.destination
      and journey.tries > 0
      and depth > 0
      and strategy(journey.past) is some(flight)
      and longer.can_try(flight) {
    prove every outcome in flight.outcomes {
      outcome.weight * longer.after(flight, outcome).chance(strategy, :on_time, depth - 1)
        <= outcome.weight * journey.after(flight, outcome).chance(strategy, :on_time, depth - 1)
    } by {
      later_flights_add_nothing(journey.after(flight, outcome), last_boarding, strategy, depth - 1)
    }

    if not journey.can_try(flight) {
      prove every outcome in flight.outcomes {
        outcome.weight * journey.after(flight, outcome).chance(strategy, :on_time, depth - 1) == 0
      }
    }
  }
}

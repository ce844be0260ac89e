// Why a flight's odds are the average of those that follow its outcomes.
part of plan

proof fn branches_match_outcomes(plan: Plan, flight: Flight, branches: [Branch], odds: Odds) {
  require branches.size == flight.outcomes.size, odds.depth > 0
  require every at, outcome in flight.outcomes {
    branches[at].weight == outcome.weight
      and branches[at].odds.depth < odds.depth
      and plan.advice_after(flight, outcome).has_odds(plan.trip, branches[at].odds)
  }

  require every ending: Ending {
    odds.count(ending) == average(branches, ending, odds.depth - 1)
  }

  claim plan.is_average(flight, odds)

  depth = odds.depth - 1
  prove every ending: Ending {
    average(branches, ending, depth) == plan.quoted_after(flight, ending, depth)
  } by {
    prove every at, outcome in flight.outcomes {
      branches[at].odds.scaled(ending, depth)
        == plan.advice_after(flight, outcome).quoted(plan.trip, ending, depth)
    }
  }
}

// An average still holds when both sides are counted out of a larger whole.
pub proof fn average_at_any_depth(plan: Plan, offer: Frozen<Offer>, ending: Ending, depth: Int) {
  require plan.is_average(offer.flight, offer.odds), offer.odds.depth <= depth
  claim offer.odds.scaled(ending, depth) == plan.quoted_after(offer.flight, ending, depth - 1)

  (flight, own_depth) = (offer.flight, offer.odds.depth)
  factor = power(certain, depth - own_depth)
  prove every outcome in flight.outcomes {
    plan.advice_after(flight, outcome).quoted(plan.trip, ending, depth - 1)
      == factor * plan.advice_after(flight, outcome).quoted(plan.trip, ending, own_depth - 1)
  } by {
    quotes_scale(plan.advice_after(flight, outcome), plan.trip, ending, own_depth - 1, depth - 1)
  }

  sum_scaled(
    flight.outcomes,
    factor,
    outcome => outcome.weight
      * plan.advice_after(flight, outcome).quoted(plan.trip, ending, own_depth - 1),
    outcome => outcome.weight
      * plan.advice_after(flight, outcome).quoted(plan.trip, ending, depth - 1),
  )
}

proof fn quotes_scale(advice: Advice, trip: Trip, ending: Ending, depth: Int, deeper: Int) {
  require advice.depth() <= depth <= deeper
  claim advice.quoted(trip, ending, deeper)
    == power(certain, deeper - depth) * advice.quoted(trip, ending, depth)

  big.exponents_add(certain, depth - advice.depth(), deeper - depth)
}

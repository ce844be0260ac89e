// Why a flight's odds are the average of those that follow its outcomes.
part of plan

proof fn branches_match_outcomes(plan: Plan, flight: Flight, branches: [Branch], odds: Odds) {
  require branches.size == flight.outcomes.size, odds.depth > 0
  require every at, outcome in flight.outcomes {
    branches[at].weight == outcome.weight
      and branches[at].odds.depth < odds.depth
      and plan.advice_after(flight, outcome).has_odds(plan.trip, branches[at].odds)
  }

  require every ending: Ending {
    odds.count(ending) == average(branches, ending, odds.depth - 1)
  }

  claim plan.is_average(flight, odds)

  depth = odds.depth - 1
  prove every ending: Ending {
    average(branches, ending, depth) == plan.quoted_after(flight, ending, depth)
  } by {
    prove every at, outcome in flight.outcomes {
      branches[at].odds.scaled(ending, depth)
        == plan.advice_after(flight, outcome).quoted(plan.trip, ending, depth)
    }
  }
}

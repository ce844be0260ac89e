// Works backward through the timetable, to find the best flight from any gate at any time.
import big { power }
import ./board { Board, Offer, first_usable }
import ./chance { certain }
import ./clock { Time }
import ./odds { Branch, Ending, Odds, average, can_arrive, is_no_worse }
import ./timetable {
  Fate, Flight, Outcome, Timetable, Walk, Walks, Whereabouts, has_time, has_unique_names, may_fly,
}
import ./trip { Trip }

part strategy, proofs/plan, proofs/strategy

pub type Plan {
  pub readonly trip: Trip,
  pub readonly walks: Walks,
  pub readonly boards: Map<Text, Board>,  // by airport
}
  // **The odds are earned.** Each flight's odds are the average, over its own outcomes, of the odds
  // of the advice that this plan gives after each.
  claim every airport: Text {
    every offer in @offers_at(airport) {
      offer.flight.from.airport == airport and @is_average(offer.flight, offer.odds)
    }
  }
  // A card knows a flight by its name.
  claim every one: Flight {
    every other: Flight {
      if @weighs(one) and @weighs(other) and one.name == other.name { one == other }
    }
  }

pub type Advice = arrived(Time) | go_to(Frozen<Offer>) | stay_overnight

// Returns every flight that the plan weighs for a passenger at this airport.
pub spec fn Plan.offers_at(self, airport: Text) -> [Frozen<Offer>] {
  if @boards.get(airport) is some(found) { found.offers } else { [] }
}

// Whether the plan weighs this offer's flight, and gives it just these odds.
pub spec fn Plan.offers(self, offer: Frozen<Offer>) -> Bool {
  @offers_at(offer.flight.from.airport).has(offer)
}

pub spec fn Plan.weighs(self, flight: Flight) -> Bool {
  any offer in @offers_at(flight.from.airport) { offer.flight == flight }
}

// The advice for a passenger, which is worked out from their gate and the time alone.
pub spec fn Plan.advice_for(self, here: Whereabouts) -> Advice {
  if here.gate.airport == @trip.destination { return :arrived(here.time) }
  offer = first_usable(@offers_at(here.gate.airport), @walks, here) else return :stay_overnight
  :go_to(offer)
}

pub spec fn Plan.advice_after(self, flight: Flight, outcome: Outcome) -> Advice {
  @advice_for(flight.leaves(outcome.fate))
}

// The most flights that a passenger may try by following this advice.
pub spec fn Advice.depth(self) -> Int {
  if self is :go_to(offer) { offer.odds.depth } else { 0 }
}

// The chance of an ending that's quoted with this advice, as a count out of `whole(depth)`.
pub spec fn Advice.quoted(self, trip: Trip, ending: Ending, depth: Int) -> Int {
  match self {
    :go_to(offer) => offer.odds.scaled(ending, depth)
    :arrived(time) => if ending == trip.ending(time) { power(certain, depth) } else { 0 }
    :stay_overnight => if ending == :stranded { power(certain, depth) } else { 0 }
  }
}

spec fn Advice.has_odds(self, trip: Trip, odds: Odds) -> Bool {
  odds.depth == @depth()
    and every ending: Ending { odds.count(ending) == @quoted(trip, ending, odds.depth) }
}

// The average of what's quoted after each outcome, as a count out of `whole(depth + 1)`.
pub spec fn Plan.quoted_after(self, flight: Flight, ending: Ending, depth: Int) -> Int {
  flight.outcomes.sum(outcome => {
    outcome.weight * @advice_after(flight, outcome).quoted(@trip, ending, depth)
  })
}

pub spec fn Plan.is_average(self, flight: Flight, odds: Odds) -> Bool {
  odds.depth > 0
    and every outcome in flight.outcomes { @advice_after(flight, outcome).depth() < odds.depth }
    and every ending: Ending {
      odds.count(ending) == @quoted_after(flight, ending, odds.depth - 1)
    }
}

// Each of tonight's flights that's still open, has a seat and may fly is weighed, unless it leaves
// from the destination.
pub spec fn Plan.weighs_all(self, flights: [Flight]) -> Bool {
  every flight in flights {
    if @trip.start.time.minutes < flight.closes.minutes <= @trip.last_boarding.minutes
        and flight.from.airport != @trip.destination
        and not @trip.full.has(flight.name)
        and may_fly(flight) {
      @weighs(flight)
    }
  }
}

// Returns the walk to the advised flight, if there is one, from where this fate leaves a passenger.
pub fn Advice.walk_after(self, flight: Flight, fate: Fate) -> Walk? {
  :go_to(next) = self else return none
  Walk { from: flight.leaves(fate).gate, to: next.flight.from }
}

// Fails if it needs a walk that the timetable doesn't give.
pub fn Plan.new(schedule: Timetable, trip: Trip) -> Plan {
  proved require has_unique_names(schedule.flights)
  claim if succeeds {
    identical(result.walks, schedule.walks) and result.trip == trip
  }

  // **No flight is overlooked.**
  claim if succeeds { result.weighs_all(schedule.flights) }

  // **No flight is made up.** Each one that's weighed is in the timetable, and is one of tonight's.
  claim if succeeds {
    every flight: Flight {
      if result.weighs(flight) {
        schedule.flights.has(flight) and flight.closes.minutes <= trip.last_boarding.minutes
      }
    }
  }

  // **No flight is offered that's already cancelled.** Only those that are weighed can be listed,
  // booked or put on a card.
  claim if succeeds {
    every flight: Flight {
      if result.weighs(flight) { may_fly(flight) }
    }
  }

  // **No flight is offered that's full.** Nor do any odds count on one, since they're averages over
  // the advice, which only has flights that are weighed.
  claim if succeeds {
    every flight: Flight {
      if result.weighs(flight) { not trip.full.has(flight.name) }
    }
  }

  // Whatever becomes of a flight, the next one has to close later. So by the time that we reach it,
  // all that could follow it have their odds.
  flights = schedule.flights
    .filter(flight => trip.could_use(flight))
    .sorted_by(flight => flight.closing_order())
  var plan = Plan { trip, walks: schedule.walks, boards: Map() }
  for at, flight in reverse flights {
    invariant every other: Flight { plan.weighs(other) == flights[at..].has(other) }

    plan.add(flight)
  }

  plan
}

// Works out a flight's odds and ranks it. Flights are added from the last to close to the first.
fn Plan.add(edit self, flight: Flight) {
  proved require every other: Flight {
    if @weighs(other) {
      flight.closes.minutes <= other.closes.minutes
        and (other.name != flight.name or other == flight)
    }
  }

  claim identical(@walks, old @walks) and @trip == old @trip
  claim if succeeds {
    every other: Flight {
      @weighs(other) == (other == flight or (old self).weighs(other))
    }
  }

  spec before = self
  added = Frozen.of(Offer { flight, odds: @odds_of(flight) })
  @boards.get_or_insert(flight.from.airport, Board.new()).add(added)

  // The new flight has closed before any outcome of the others is known, so their odds stand.
  prove every here: Whereabouts {
    if here.time.minutes >= flight.closes.minutes { @advice_for(here) == before.advice_for(here) }
  }

  prove every offer: Frozen<Offer> {
    if offer.flight.closes.minutes >= flight.closes.minutes
        and before.is_average(offer.flight, offer.odds) {
      @is_average(offer.flight, offer.odds)
    }
  } by {
    prove every outcome in offer.flight.outcomes {
      @advice_after(offer.flight, outcome) == before.advice_after(offer.flight, outcome)
    }

    prove every ending: Ending {
      @quoted_after(offer.flight, ending, offer.odds.depth - 1)
        == before.quoted_after(offer.flight, ending, offer.odds.depth - 1)
    }
  }
}

fn Plan.odds_of(self, flight: Flight) -> Odds {
  claim if succeeds { @is_average(flight, result) }

  branches = flight.outcomes.map(outcome => @branch_for(flight, outcome))
  odds = Odds.of_flight(branches)
  proof branches_match_outcomes(self, flight, branches, odds)
  odds
}

fn Plan.branch_for(self, flight: Flight, outcome: Outcome) -> Branch {
  claim if succeeds {
    result.weight == outcome.weight and @advice_after(flight, outcome).has_odds(@trip, result.odds)
  }

  Branch { weight: outcome.weight, odds: @odds_after(@advise(flight.leaves(outcome.fate))) }
}

fn Plan.odds_after(self, advice: Advice) -> Odds {
  claim advice.has_odds(@trip, result)

  match advice {
    :arrived(time) => Odds.of_arrival(time, @trip.deadline)
    :go_to(offer) => offer.odds
    :stay_overnight => Odds.of_stranding()
  }
}

// Every choice of a flight is made here. It's told only where the passenger is and when, so it
// can't depend on how any flight turns out later.
pub fn Plan.advise(self, here: Whereabouts) -> Advice {
  claim if succeeds { result == @advice_for(here) }
  claim if succeeds {
    (result == :arrived(here.time)) == (here.gate.airport == @trip.destination)
  }

  // **Time to connect.** The passenger can reach the gate before it closes.
  claim if succeeds and result is :go_to(chosen) { has_time(@walks, here, chosen.flight) }

  // **The best bet.** No flight that can be caught has better odds.
  claim if succeeds and result is :go_to(chosen) {
    @offers_at(here.gate.airport).has(chosen) and every offer in @offers_at(here.gate.airport) {
      if has_time(@walks, here, offer.flight) { is_no_worse(chosen.odds, offer.odds) }
    }
  }

  // **No giving up early.** The passenger stays only if no flight that can be caught has a chance.
  claim if succeeds and result is :stay_overnight {
    every offer in @offers_at(here.gate.airport) {
      if has_time(@walks, here, offer.flight) { not can_arrive(offer.odds) }
    }
  }

  if here.gate.airport == @trip.destination { return :arrived(here.time) }
  departures = @boards.get(here.gate.airport) else return :stay_overnight
  :go_to(departures.best(@walks, here) else return :stay_overnight)
}

// Returns the flights that the passenger could start with, best first.
pub fn Plan.first_flights(self) -> List<Frozen<Offer>> {
  claim if succeeds {
    every offer in result {
      @offers_at(@trip.start.gate.airport).has(offer)
        and has_time(@walks, @trip.start, offer.flight)
    }
  }

  claim if succeeds {
    every offer in @offers_at(@trip.start.gate.airport) {
      if has_time(@walks, @trip.start, offer.flight) { result.has(offer) }
    }
  }

  departures = @boards.get(@trip.start.gate.airport) else return []
  departures.offers.filter(offer => @walks.can_catch(@trip.start, offer.flight))
}

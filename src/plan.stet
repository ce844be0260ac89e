// Works backward through the timetable, to find the best flight from any gate at any time.
import ./board { Board, Offer }
import ./clock { Time }
import ./odds { Branch, Odds, can_arrive, is_no_worse }
import ./timetable { Flight, Timetable, Walks, Whereabouts, has_time }

pub data Trip {
  start: Whereabouts,
  destination: Text,  // an airport
  deadline: Time,
  last_boarding: Time,  // A flight whose gate closes any later is tomorrow's.
}

pub type Plan {
  pub readonly trip: Trip,
  pub readonly walks: Walks,
  pub readonly boards: Map<Text, Board>,  // by airport
}

pub type Advice = arrived(Time) | go_to(Frozen<Offer>) | stay_overnight

// Returns every flight that the plan weighs for a passenger at this airport.
pub spec fn Plan.offers_at(self, airport: Text) -> [Frozen<Offer>] {
  if @boards.get(airport) is some(found) { found.offers } else { [] }
}

pub fn Trip.is_tomorrow(self, flight: Flight) -> Bool {
  flight.closes.minutes > @last_boarding.minutes
}

fn Trip.could_use(self, flight: Flight) -> Bool {
  flight.closes.minutes > @start.time.minutes
    and not @is_tomorrow(flight)
    and flight.from.airport != @destination
}

// Fails if it needs a walk that the timetable doesn't give.
pub fn Plan.new(schedule: Timetable, trip: Trip) -> Plan {
  claim if succeeds {
    identical(result.walks, schedule.walks) and result.trip == trip
  }

  // **No flight is overlooked.** Each of tonight's flights that's still open is weighed, unless it
  // leaves from the destination.
  claim if succeeds {
    every flight in schedule.flights {
      if trip.start.time.minutes < flight.closes.minutes <= trip.last_boarding.minutes
          and flight.from.airport != trip.destination {
        any offer in result.offers_at(flight.from.airport) { offer.flight == flight }
      }
    }
  }

  // Whatever becomes of a flight, the next one has to close later. So by the time that we reach it,
  // all that could follow it have their odds. The name settles ties, whatever the file's order.
  flights = schedule.flights
    .filter(flight => trip.could_use(flight))
    .sorted_by(flight => (flight.closes.minutes, flight.name[..]))
  var plan = Plan { trip, walks: schedule.walks, boards: Map() }
  for at, flight in reverse flights {
    invariant identical(plan.walks, schedule.walks) and plan.trip == trip
    invariant every done in flights[at..] {
      any offer in plan.offers_at(done.from.airport) { offer.flight == done }
    }

    offer = Frozen.of(Offer { flight, odds: plan.odds_of(flight) })
    plan.boards.get_or_insert(flight.from.airport, Board.new()).add(offer)
  }

  plan
}

fn Plan.odds_of(self, flight: Flight) -> Odds {
  Odds.of_flight(flight.outcomes.map(outcome => Branch {
    weight: outcome.weight,
    odds: @odds_after(@advise(flight.leaves(outcome.fate))),
  }))
}

pub fn Plan.odds_after(self, advice: Advice) -> Odds {
  match advice {
    :arrived(time) => Odds.of_arrival(time, @trip.deadline)
    :go_to(offer) => offer.odds
    :stay_overnight => Odds.of_stranding()
  }
}

// Every choice of a flight is made here. It's told only where the passenger is and when, so it
// can't depend on how any flight turns out later.
pub fn Plan.advise(self, here: Whereabouts) -> Advice {
  claim if succeeds {
    (result == :arrived(here.time)) == (here.gate.airport == @trip.destination)
  }

  // **Time to connect.** The passenger can reach the gate before it closes.
  claim if succeeds and result is :go_to(chosen) { has_time(@walks, here, chosen.flight) }

  // **The best bet.** No flight that can be caught has better odds.
  claim if succeeds and result is :go_to(chosen) {
    @offers_at(here.gate.airport).has(chosen) and every offer in @offers_at(here.gate.airport) {
      if has_time(@walks, here, offer.flight) { is_no_worse(chosen.odds, offer.odds) }
    }
  }

  // **No giving up early.** The passenger stays only if no flight that can be caught has a chance.
  claim if succeeds and result is :stay_overnight {
    every offer in @offers_at(here.gate.airport) {
      if has_time(@walks, here, offer.flight) { not can_arrive(offer.odds) }
    }
  }

  if here.gate.airport == @trip.destination { return :arrived(here.time) }
  departures = @boards.get(here.gate.airport) else return :stay_overnight
  :go_to(departures.best(@walks, here) else return :stay_overnight)
}

// Returns the flights that the passenger could start with, best first.
pub fn Plan.first_flights(self) -> List<Frozen<Offer>> {
  claim if succeeds {
    every offer in result { has_time(@walks, @trip.start, offer.flight) }
  }

  claim if succeeds {
    every offer in @offers_at(@trip.start.gate.airport) {
      if has_time(@walks, @trip.start, offer.flight) { result.has(offer) }
    }
  }

  departures = @boards.get(@trip.start.gate.airport) else return []
  departures.offers.filter(offer => @walks.can_catch(@trip.start, offer.flight))
}

// Proves that no way of choosing flights does better than the plan. Nothing here is ever run.
//
// A strategy is any function from the outcomes that a passenger has met so far to the flight that
// they try next. Its chances come from the timetable alone, and use none of the plan's odds.
part of plan

// A passenger who's on their way, and may try up to `tries` more flights.
spec data Journey {
  schedule: Timetable,
  trip: Trip,
  past: List<Outcome>,
  here: Whereabouts,
  tries: Int,
}

spec fn Journey.can_try(self, flight: Flight) -> Bool {
  @schedule.flights.has(flight)
    and may_fly(flight)
    and not @trip.full.has(flight.name)
    and has_time(@schedule.walks, @here, flight)
    and flight.closes.minutes <= @trip.last_boarding.minutes
}

spec fn Journey.after(self, flight: Flight, outcome: Outcome) -> Journey {
  Journey { ..self, past: @past + [outcome], here: flight.leaves(outcome.fate), tries: @tries - 1 }
}

spec fn Journey.boarding_until(self, last_boarding: Time) -> Journey {
  Journey { ..self, trip: Trip { ..@trip, last_boarding } }
}

// The chance of an ending, as a count out of `whole(depth)`.
spec fn Journey.chance(
  self,
  strategy: fn([Outcome]) -> Flight?,
  ending: Ending,
  depth: Int,
) -> Int {
  claim result >= 0
  decreases depth

  if @here.gate.airport == @trip.destination {
    if ending == @trip.ending(@here.time) { power(certain, depth) } else { 0 }
  } else if @tries > 0 and depth > 0 and strategy(@past) is some(flight) and @can_try(flight) {
    flight.outcomes.sum(outcome => {
      outcome.weight * @after(flight, outcome).chance(strategy, ending, depth - 1)
    })
  } else {
    if ending == :stranded { power(certain, depth) } else { 0 }
  }
}

// Whether the advice is likelier than these chances to be on time, or as likely and no likelier to
// strand the passenger.
spec fn Advice.matches_or_beats(self, trip: Trip, on_time: Int, stranded: Int, depth: Int) -> Bool {
  @quoted(trip, :on_time, depth) > on_time
    or (@quoted(trip, :on_time, depth) == on_time and @quoted(trip, :stranded, depth) <= stranded)
}

// Whether every flight's odds are whole counts out of `whole(depth)`. Any large depth will do.
spec fn Plan.fits(self, depth: Int) -> Bool {
  depth >= 0 and every airport: Text {
    every offer in @offers_at(airport) { offer.odds.depth <= depth }
  }
}

// **Nothing does better.** From any gate, at any time from the start on, no strategy beats the
// odds that are quoted with the advice. Where the advice is to stay, none ever gets there.
pub proof fn no_strategy_does_better(
  strategy: fn([Outcome]) -> Flight?,
  schedule: Timetable,
  trip: Trip,
  here: Whereabouts,
  tries: Size,
  depth: Size,
) {
  require has_unique_names(schedule.flights), here.time.minutes >= trip.start.time.minutes

  spec journey = Journey { schedule, trip, past: [], here, tries }
  spec on_time = journey.chance(strategy, :on_time, depth)
  spec stranded = journey.chance(strategy, :stranded, depth)
  claim if Plan.new(schedule, trip) returns plan and plan.fits(depth - tries) {
    plan.advice_for(here).matches_or_beats(trip, on_time, stranded, depth)
      and (plan.advice_for(here) is not :stay_overnight or stranded >= power(certain, depth))
  }

  if Plan.new(schedule, trip) returns plan and plan.fits(depth - tries) {
    advice_is_best(plan, journey, strategy, depth)
  }
}

// **No later flight goes unmentioned.** Unless the heading suggests a later last boarding, none
// would help: with any other, no strategy is likelier to be on time than the advice.
pub proof fn no_later_boarding_does_better(
  strategy: fn([Outcome]) -> Flight?,
  schedule: Timetable,
  trip: Trip,
  last_boarding: Time,
  tries: Size,
  depth: Size,
) {
  require has_unique_names(schedule.flights), not trip.may_gain_by_boarding_later(schedule.flights)

  spec journey = Journey { schedule, trip, past: [], here: trip.start, tries }
  claim if Plan.new(schedule, trip) returns plan and plan.fits(depth - tries) {
    plan.advice_for(trip.start).quoted(trip, :on_time, depth)
      >= journey.boarding_until(last_boarding).chance(strategy, :on_time, depth)
  }

  no_strategy_does_better(strategy, schedule, trip, trip.start, tries, depth)
  later_flights_add_nothing(journey, last_boarding, strategy, depth)
}

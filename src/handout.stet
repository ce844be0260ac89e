// The handout: what to do at whatever minute each flight lands, and not just after a listed delay.
import ./board { Offer, first_usable, is_best_rank, none_usable_before }
import ./card
import ./clock { Time }
import ./leg { Fates, Leg, Row, has_leg, is_complete }
import ./odds
import ./plan { Advice, Plan }
import ./search { Search }
import ./timetable { Fate, Flight, Gate, Outcome, Walks, Whereabouts, has_time, stated_walk }
import ./trip { Trip }

part proofs/handout

// The minutes from `first` to `last`, both included. With no `last`, they never end.
pub data Span { first: Time, last: Time? }

pub type Case = lands(Span) | cancelled

pub Case is Fates {
  fn earliest(self) -> Fate {
    claim (result is :cancelled) == (self is :cancelled)

    match self {
      :lands(span) => :lands(span.first)
      :cancelled => :cancelled
    }
  }
}

// The first leg is the booked flight, and the rest are in the order that their gates close.
pub type Handout { pub readonly legs: List<Leg<Case>> }
  claim @legs.size > 0
  claim @legs.all_distinct(leg => leg.offer.flight.name)
  // **The handout never runs out.** It has a leg for each flight that it advises.
  claim is_complete(@legs)

// Where on its airport's board the advice was found, for each gate and minute that began a row.
// Flights that land at one gate share their later rows, so a busy board isn't searched for each.
type Ranks = Map<Whereabouts, Size>

pub spec fn Case.fits(self, fate: Fate) -> Bool {
  match self {
    :lands(span) => fate is :lands(time)
      and span.first.minutes <= time.minutes
      and (span.last is not some(last) or time.minutes <= last.minutes)
    :cancelled => fate is :cancelled
  }
}

// A flight needs a row for a listed cancellation, and for any minute from a listed landing on.
pub spec fn needs_row(flight: Flight, fate: Fate) -> Bool {
  any outcome in flight.outcomes {
    match outcome.fate {
      :lands(listed) => fate is :lands(time) and listed.minutes <= time.minutes
      :cancelled => fate is :cancelled
    }
  }
}

// Whether a row gives this advice, with its odds. Of an arrival, it only says whether it's on time.
pub spec fn gives(row: Row<Case>, trip: Trip, advice: Advice) -> Bool {
  if row.advice is :arrived(first) and advice is :arrived(time) {
    trip.ending(first) == trip.ending(time)
  } else {
    row.advice == advice
  }
}

// Exactly one row fits each fate that needs one, and it has the plan's advice for that gate and
// minute.
pub spec fn has_advice_of(plan: Plan, leg: Leg<Case>) -> Bool {
  flight = leg.offer.flight
  every fate: Fate {
    leg.rows.count(row => row.case.fits(fate)) == (if needs_row(flight, fate) { 1 } else { 0 })
      and every row in leg.rows {
        if row.case.fits(fate) { gives(row, plan.trip, plan.advice_for(flight.leaves(fate))) }
      }
  }
}

pub spec fn Handout.follows(self, plan: Plan) -> Bool {
  every leg in @legs { plan.offers(leg.offer) and has_advice_of(plan, leg) }
}

// What would hurt is landing at the very end of a row, and finding the gate shut. This says that a
// row never leads to that, in terms of the two flights alone.
pub spec fn is_safe(walks: Walks, flight: Flight, row: Row<Case>) -> Bool {
  :go_to(next) = row.advice else return true
  (gate, latest) = match row.case {
    :lands(span) => (flight.to, span.last)
    :cancelled => (flight.from, some(flight.closes))
  }

  gate.airport == next.flight.from.airport
    and latest is some(free_at)
    and stated_walk(walks, gate, next.flight.from) is some(walk)
    and free_at.minutes + walk < next.flight.closes.minutes
}

fn landing_row(first: Time, last: Time?, take advice: Advice) -> Row<Case> {
  Row { case: :lands(Span { first, last }), advice }
}

// An arrival's advice holds the row's first minute, which is on time just if they all are.
fn arrival_rows(earliest: Time, deadline: Time) -> List<Row<Case>> {
  if odds.is_on_time(earliest, deadline) and deadline.plus(1) is some(late) {
    [landing_row(earliest, deadline, :arrived(earliest)), landing_row(late, none, :arrived(late))]
  } else {
    [landing_row(earliest, none, :arrived(earliest))]
  }
}

// A flight that's been missed stays missed, so as the landing gets later, the advice only moves
// down the ranking. One pass finds every row, however many minutes they span.
fn connection_rows(plan: Plan, earliest: Whereabouts, edit ranks: Ranks) -> List<Row<Case>> {
  proved require earliest.gate.airport != plan.trip.destination, are_right(ranks, plan)
  claim if succeeds {
    are_right(ranks, plan) and cover(result, plan, earliest, none)
  }

  departures = plan.boards.get(earliest.gate.airport)
    else return [landing_row(earliest.time, none, :stay_overnight)]
  var rows = List<Row<Case>>(), here = copy earliest, rank: Size = 0
  loop {
    invariant here.gate == earliest.gate and earliest.time.minutes <= here.time.minutes
    invariant none_usable_before(departures.offers, plan.walks, here, rank)
    invariant are_right(ranks, plan)
    invariant cover(rows, plan, earliest, here.time)

    rank = ranks.get(here) else departures.best_rank(plan.walks, here, rank)
    ranks[here] = rank
    proof advice_stands(departures.offers, plan.walks, here, rank)

    offer = departures.offers.get(rank) else break
    walk = plan.walks.minutes(here.gate, offer.flight.from)
      else panic("a flight can only be caught if the walk to it is known")
    missed = Time { minutes: offer.flight.closes.minutes - walk }
    last = Time { minutes: missed.minutes - 1 }
    rows.push(landing_row(here.time, last, :go_to(offer)))
    here.time = missed
  }

  rows.push(landing_row(here.time, none, :stay_overnight))
  rows
}

fn landing_rows(plan: Plan, earliest: Whereabouts, edit ranks: Ranks) -> List<Row<Case>> {
  proved require are_right(ranks, plan)
  claim if succeeds {
    are_right(ranks, plan) and cover(result, plan, earliest, none)
  }

  if earliest.gate.airport == plan.trip.destination {
    arrival_rows(earliest.time, plan.trip.deadline)
  } else {
    connection_rows(plan, earliest, edit ranks)
  }
}

// Outcomes with a chance of 0% were dropped as the timetable was read.
fn earliest_landing(flight: Flight) -> Time {
  claim flight.closes.minutes <= result.minutes
  claim every time: Time {
    needs_row(flight, :lands(time)) == (result.minutes <= time.minutes)
  }

  landings = flight.outcomes.filter_map(outcome => match outcome.fate {
    :lands(time) => some(time)
    :cancelled => none
  })

  landings.min_by(time => time.minutes) else panic("each flight in a plan may fly")
}

fn leg_for(plan: Plan, offer: Frozen<Offer>, edit ranks: Ranks) -> Leg<Case> {
  proved require are_right(ranks, plan)
  claim if succeeds { are_right(ranks, plan) and result.offer == offer }
  claim if succeeds { is_sound(plan, result) and result.leads_on(plan) }

  flight = offer.flight
  earliest = earliest_landing(flight)
  var rows = landing_rows(plan, flight.leaves(:lands(earliest)), edit ranks)
  prove every row in rows {
    is_safe(plan.walks, flight, row) and row.leads_on(plan, flight)
  } by {
    landing_leads_on(plan, flight, earliest, rows, row)
  }

  if flight.outcomes.any(outcome => outcome.fate is :cancelled) {
    rows.push(Row { case: :cancelled, advice: plan.advise(flight.leaves(:cancelled)) })
  }

  Leg { offer, rows }
}

// Fails if a row hangs on a walk that the timetable doesn't give.
pub fn Handout.new(plan: Plan, first: Frozen<Offer>) -> Handout {
  proved require plan.offers(first)

  // **The handout starts with the booked flight,** and has that flight's own odds.
  claim if succeeds { result.legs[0].offer == first }

  // **At any minute, exactly one row fits, and it gives the best advice.**
  claim if succeeds { result.follows(plan) }

  // **Every connection can be made, even at its row's last minute.**
  claim if succeeds {
    every leg in result.legs {
      every row in leg.rows { is_safe(plan.walks, leg.offer.flight, row) }
    }
  }

  var search = Search<Case>.new(first), ranks: Ranks = Map()
  while search.next() is some(offer) {
    invariant search.is_on_track(plan, first)
    invariant every leg in search.legs { is_sound(plan, leg) }

    search.add(leg_for(plan, offer, edit ranks))
  }

  Handout { legs: search.into_legs() }
}

pub fn Handout.first(self) -> read Frozen<Offer> { @legs[0].offer }

// **The handout agrees with the card.** For a flight that's on both, each row of the card has one
// on the handout with the same advice and odds, and the flight that it advises is on both too.
pub proof fn handout_agrees_with_card(
  plan: Plan,
  sheet: Handout,
  listed: Leg<Outcome>,
  leg: Leg<Case>,
  row: Row<Outcome>,
) {
  require sheet.follows(plan), sheet.legs.has(leg)
  require card.has_each_outcome(listed), card.has_advice_of(plan, listed)
  require listed.offer.flight == leg.offer.flight, listed.rows.has(row)
  claim leg.rows.count(own => own.case.fits(row.case.fate)) == 1
  claim every own in leg.rows {
    if own.case.fits(row.case.fate) { gives(own, plan.trip, row.advice) }
  }

  claim if row.advice is :go_to(next) { has_leg(sheet.legs, next.flight) }
}

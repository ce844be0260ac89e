// The handout: what to do at whatever minute each flight lands, and not just after a listed delay.
import ./board { Offer, first_usable, is_best_rank, none_usable_before }
import ./card
import ./clock { Time }
import ./odds
import ./plan { Advice, Plan }
import ./timetable { Fate, Flight, Gate, Walk, Walks, Whereabouts, has_time, stated_walk }
import ./trip { Trip }

part proofs/handout

// The minutes from `first` to `last`, both included. With no `last`, they never end.
pub data Span { first: Time, last: Time? }

pub type Case = lands(Span) | cancelled

// An arrival's advice holds the row's first minute, which is on time just if they all are.
pub data Row { case: Case, advice: Advice }

pub data Leg { offer: Frozen<Offer>, rows: List<Row> }

// The first leg is the booked flight, and the rest are in the order that their gates close.
pub type Handout { pub readonly legs: List<Leg> }
  claim @legs.size > 0
  claim @legs.all_distinct(leg => leg.offer.flight.name)
  // **The handout never runs out.** It has a leg for each flight that it advises.
  claim is_complete(@legs)

// Where on its airport's board the advice was found, for each gate and minute that began a row.
// Flights that land at one gate share their later rows, so a busy board isn't searched for each.
type Ranks = Map<Whereabouts, Size>

pub spec fn is_complete(legs: [Leg]) -> Bool {
  every leg in legs {
    every row in leg.rows { row.advice is not :go_to(next) or has_leg(legs, next.flight) }
  }
}

pub spec fn has_leg(legs: [Leg], flight: Flight) -> Bool {
  any leg in legs { leg.offer.flight == flight }
}

pub spec fn Row.fits(self, fate: Fate) -> Bool {
  match @case {
    :lands(span) => fate is :lands(time)
      and span.first.minutes <= time.minutes
      and (span.last is not some(last) or time.minutes <= last.minutes)
    :cancelled => fate is :cancelled
  }
}

// A flight needs a row for a listed cancellation, and for any minute from a listed landing on.
pub spec fn needs_row(flight: Flight, fate: Fate) -> Bool {
  any outcome in flight.outcomes {
    match outcome.fate {
      :lands(listed) => fate is :lands(time) and listed.minutes <= time.minutes
      :cancelled => fate is :cancelled
    }
  }
}

// Whether a row gives this advice, with its odds. Of an arrival, it only says whether it's on time.
pub spec fn Row.gives(self, trip: Trip, advice: Advice) -> Bool {
  if @advice is :arrived(first) and advice is :arrived(time) {
    trip.ending(first) == trip.ending(time)
  } else {
    @advice == advice
  }
}

// Exactly one row fits each fate that needs one, and it has the plan's advice for that gate and
// minute.
pub spec fn Leg.follows(self, plan: Plan) -> Bool {
  flight = @offer.flight
  every fate: Fate {
    @rows.count(row => row.fits(fate)) == (if needs_row(flight, fate) { 1 } else { 0 })
      and every row in @rows {
        if row.fits(fate) { row.gives(plan.trip, plan.advice_for(flight.leaves(fate))) }
      }
  }
}

pub spec fn Handout.follows(self, plan: Plan) -> Bool {
  every leg in @legs { plan.offers(leg.offer) and leg.follows(plan) }
}

// What would hurt is landing at the very end of a row, and finding the gate shut. This says that a
// row never leads to that, in terms of the two flights alone.
pub spec fn is_safe(walks: Walks, flight: Flight, row: Row) -> Bool {
  :go_to(next) = row.advice else return true
  (gate, latest) = match row.case {
    :lands(span) => (flight.to, span.last)
    :cancelled => (flight.from, some(flight.closes))
  }

  gate.airport == next.flight.from.airport
    and latest is some(free_at)
    and stated_walk(walks, gate, next.flight.from) is some(walk)
    and free_at.minutes + walk < next.flight.closes.minutes
}

pub fn Case.earliest(self) -> Fate {
  match self {
    :lands(span) => :lands(span.first)
    :cancelled => :cancelled
  }
}

fn Row.landing(first: Time, last: Time?, take advice: Advice) -> Row {
  Row { case: :lands(Span { first, last }), advice }
}

fn arrival_rows(earliest: Time, deadline: Time) -> List<Row> {
  if odds.is_on_time(earliest, deadline) and deadline.plus(1) is some(late) {
    [Row.landing(earliest, deadline, :arrived(earliest)), Row.landing(late, none, :arrived(late))]
  } else {
    [Row.landing(earliest, none, :arrived(earliest))]
  }
}

// A flight that's been missed stays missed, so as the landing gets later, the advice only moves
// down the ranking. One pass finds every row, however many minutes they span.
fn connection_rows(plan: Plan, earliest: Whereabouts, edit ranks: Ranks) -> List<Row> {
  proved require earliest.gate.airport != plan.trip.destination, are_right(ranks, plan)
  claim if succeeds {
    are_right(ranks, plan) and cover(result, plan, earliest, none)
  }

  departures = plan.boards.get(earliest.gate.airport)
    else return [Row.landing(earliest.time, none, :stay_overnight)]
  var rows = List<Row>(), here = copy earliest, rank: Size = 0
  loop {
    invariant here.gate == earliest.gate and earliest.time.minutes <= here.time.minutes
    invariant none_usable_before(departures.offers, plan.walks, here, rank)
    invariant are_right(ranks, plan)
    invariant cover(rows, plan, earliest, here.time)

    rank = ranks.get(here) else departures.best_rank(plan.walks, here, rank)
    ranks[here] = rank
    proof advice_stands(departures.offers, plan.walks, here, rank)

    offer = departures.offers.get(rank) else break
    walk = plan.walks.minutes(here.gate, offer.flight.from)
      else panic("a flight can only be caught if the walk to it is known")
    missed = Time { minutes: offer.flight.closes.minutes - walk }
    last = Time { minutes: missed.minutes - 1 }
    rows.push(Row.landing(here.time, last, :go_to(offer)))
    here.time = missed
  }

  rows.push(Row.landing(here.time, none, :stay_overnight))
  rows
}

fn landing_rows(plan: Plan, earliest: Whereabouts, edit ranks: Ranks) -> List<Row> {
  proved require are_right(ranks, plan)
  claim if succeeds {
    are_right(ranks, plan) and cover(result, plan, earliest, none)
  }

  if earliest.gate.airport == plan.trip.destination {
    arrival_rows(earliest.time, plan.trip.deadline)
  } else {
    connection_rows(plan, earliest, edit ranks)
  }
}

// Outcomes with a chance of 0% were dropped as the timetable was read.
fn earliest_landing(flight: Flight) -> Time {
  claim flight.closes.minutes <= result.minutes
  claim every time: Time {
    needs_row(flight, :lands(time)) == (result.minutes <= time.minutes)
  }

  landings = flight.outcomes.filter_map(outcome => match outcome.fate {
    :lands(time) => some(time)
    :cancelled => none
  })

  landings.min_by(time => time.minutes) else panic("each flight in a plan may fly")
}

fn Leg.new(plan: Plan, offer: Frozen<Offer>, edit ranks: Ranks) -> Leg {
  proved require are_right(ranks, plan)
  claim if succeeds { are_right(ranks, plan) and result.offer == offer }
  claim if succeeds { result.follows(plan) }
  claim if succeeds {
    every row in result.rows { leads_on(plan, offer.flight, row) }
  }

  flight = offer.flight
  earliest = earliest_landing(flight)
  var rows = landing_rows(plan, flight.leaves(:lands(earliest)), edit ranks)
  prove every row in rows { leads_on(plan, flight, row) } by {
    landing_leads_on(plan, flight, earliest, rows, row)
  }

  if flight.outcomes.any(outcome => outcome.fate is :cancelled) {
    rows.push(Row { case: :cancelled, advice: plan.advise(flight.leaves(:cancelled)) })
  }

  Leg { offer, rows }
}

fn Leg.onward(self) -> List<Frozen<Offer>> {
  claim every next: Frozen<Offer> {
    result.has(next) == any row in @rows { row.advice == :go_to(next) }
  }

  @rows.filter_map(row => if row.advice is :go_to(next) { some(next) } else { none })
}

// Fails if a row hangs on a walk that the timetable doesn't give.
pub fn Handout.new(plan: Plan, first: Frozen<Offer>) -> Handout {
  proved require plan.offers(first)

  // **The handout starts with the booked flight,** and has that flight's own odds.
  claim if succeeds { result.legs[0].offer == first }

  // **At any minute, exactly one row fits, and it gives the best advice.**
  claim if succeeds { result.follows(plan) }

  // **Every connection can be made, even at its row's last minute.**
  claim if succeeds {
    every leg in result.legs {
      every row in leg.rows { is_safe(plan.walks, leg.offer.flight, row) }
    }
  }

  var legs = List<Leg>(), waiting: List<Frozen<Offer>> = [first], covered = Set<Text>()
  var ranks: Ranks = Map()
  while waiting.pop() is some(offer) {
    invariant are_right(ranks, plan)
    invariant every leg in legs { leg.is_sound(plan) and may_follow(plan, first, leg.offer) }
    invariant every next in waiting { may_follow(plan, first, next) }
    invariant are_named(legs, covered)
    invariant is_found(first, covered, waiting)
    invariant every leg in legs { leg.leads_only_to(covered, waiting) }

    if covered.has(offer.flight.name) { continue }
    leg = Leg.new(plan, offer, edit ranks)
    waiting += leg.onward()
    covered.add(offer.flight.name)
    legs.push(leg)
  }

  // Each onward flight closes later than the one that leads to it, so `first` stays in front.
  spec unsorted = legs
  legs.sort_by(leg => leg.offer.flight.closing_order())
  proof sorting_keeps_legs(plan, first, unsorted, legs)
  proof all_are_found(plan, unsorted, covered, legs)
  Handout { legs }
}

pub fn Handout.first(self) -> read Frozen<Offer> { @legs[0].offer }

// Returns the walk to the first flight, and one for each row that advises a flight.
pub fn Handout.walks(self, start: Gate) -> List<Walk> {
  claim every walk: Walk {
    result.has(walk)
      == (walk == Walk { from: start, to: @legs[0].offer.flight.from } or any leg in @legs {
        any row in leg.rows {
          row.advice is :go_to(next)
            and walk.from
              == (if row.case is :cancelled { leg.offer.flight.from } else { leg.offer.flight.to })
            and walk.to == next.flight.from
        }
      })
  }

  onward = @legs.flat_map(leg => {
    leg.rows.filter_map(row => row.advice.walk_after(leg.offer.flight, row.case.earliest()))
  })

  [Walk { from: start, to: @first().flight.from }] + onward
}

// **The handout agrees with the card.** For a flight that's on both, each row of the card has one
// on the handout with the same advice and odds, and the flight that it advises is on both too.
pub proof fn handout_agrees_with_card(
  plan: Plan,
  sheet: Handout,
  listed: card.Leg,
  leg: Leg,
  row: card.Row,
) {
  require sheet.follows(plan), sheet.legs.has(leg)
  require listed.follows(plan), listed.flight == leg.offer.flight, listed.rows.has(row)
  claim leg.rows.count(own => own.fits(row.outcome.fate)) == 1
  claim every own in leg.rows {
    if own.fits(row.outcome.fate) { own.gives(plan.trip, row.advice) }
  }

  claim if row.advice is :go_to(next) { has_leg(sheet.legs, next.flight) }
}

// What a card and a handout share: a leg for each flight that may be needed, with rows of advice.
import ./board { Offer }
import ./plan { Advice, Plan }
import ./timetable { Fate, Flight, Gate, Outcome, Walk }

// What a row is for. On a card that's one listed outcome, and on a handout it may be a whole span
// of landing times.
pub trait Fates { earliest(self) -> Fate uses nothing }

pub Outcome is Fates {
  fn earliest(self) -> Fate {
    claim result == @fate

    @fate
  }
}

pub data Row<C> { case: C, advice: Advice }
pub data Leg<C> { offer: Frozen<Offer>, rows: List<Row<C>> }

pub spec fn has_leg<C>(legs: [Leg<C>], flight: Flight) -> Bool {
  any leg in legs { leg.offer.flight == flight }
}

// Whether there's a leg for each flight that a row advises.
pub spec fn is_complete<C>(legs: [Leg<C>]) -> Bool {
  every leg in legs {
    every row in leg.rows { row.advice is not :go_to(next) or has_leg(legs, next.flight) }
  }
}

// Whether any flight that the row advises is one of the plan's, and closes after this one.
pub spec fn Row.leads_on(self, plan: Plan, flight: Flight) -> Bool {
  @advice is not :go_to(next)
    or (plan.offers(next) and flight.closes.minutes < next.flight.closes.minutes)
}

pub spec fn Leg.leads_on(self, plan: Plan) -> Bool {
  every row in @rows { row.leads_on(plan, @offer.flight) }
}

pub fn Leg.onward(self) -> List<Frozen<Offer>> {
  claim every next: Frozen<Offer> {
    result.has(next) == any row in @rows { row.advice == :go_to(next) }
  }

  @rows.filter_map(row => if row.advice is :go_to(next) { some(next) } else { none })
}

// Returns the walk to the first flight, and one for each row that advises a flight.
pub fn walks_taken<C: Fates>(start: Gate, legs: [Leg<C>]) -> List<Walk> {
  proved require legs.size > 0
  claim every walk: Walk {
    result.has(walk)
      == (walk == Walk { from: start, to: legs[0].offer.flight.from } or any leg in legs {
        any row in leg.rows {
          row.advice is :go_to(next)
            and walk.from == leg.offer.flight.leaves(row.case.earliest()).gate
            and walk.to == next.flight.from
        }
      })
  }

  onward = legs.flat_map(leg => {
    leg.rows.filter_map(row => row.advice.walk_after(leg.offer.flight, row.case.earliest()))
  })

  [Walk { from: start, to: legs[0].offer.flight.from }] + onward
}

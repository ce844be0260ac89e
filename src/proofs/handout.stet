// Why a row's advice holds for all of its minutes, and what stays true while a handout is made.
part of handout

spec fn are_right(ranks: Ranks, plan: Plan) -> Bool {
  every here, rank in ranks {
    is_best_rank(plan.offers_at(here.gate.airport), plan.walks, here, rank)
  }
}

// Whether a landing row has some minutes, and the plan's advice for each.
spec fn is_right(row: Row<Case>, plan: Plan, gate: Gate) -> Bool {
  row.case is :lands(span)
    and row.case.fits(:lands(span.first))
    and (row.advice is not :go_to(_) or span.last is not none)
    and every time: Time {
      if row.case.fits(:lands(time)) {
        gives(row, plan.trip, plan.advice_for(Whereabouts { gate, time }))
      }
    }
}

spec fn lands_between(fate: Fate, first: Time, end: Time?) -> Bool {
  fate is :lands(time)
    and first.minutes <= time.minutes
    and (end is not some(limit) or time.minutes < limit.minutes)
}

// Whether these are the right rows for each landing from the earliest until just before `end`.
spec fn cover(rows: [Row<Case>], plan: Plan, earliest: Whereabouts, end: Time?) -> Bool {
  every row in rows { is_right(row, plan, earliest.gate) } and every fate: Fate {
    rows.count(row => row.case.fits(fate))
      == (if lands_between(fate, earliest.time, end) { 1 } else { 0 })
  }
}

// The advice doesn't change for as long as its flight can be caught, and advice to stay never does.
proof fn advice_stands(offers: [Frozen<Offer>], walks: Walks, here: Whereabouts, rank: Size) {
  require is_best_rank(offers, walks, here, rank)
  claim every time: Time {
    if here.time.minutes <= time.minutes
        and (offers.get(rank) is not some(offer)
          or has_time(walks, Whereabouts { ..here, time }, offer.flight)) {
      first_usable(offers, walks, Whereabouts { ..here, time }) == offers.get(rank)
    }
  }
}

proof fn landing_leads_on(
  plan: Plan,
  flight: Flight,
  earliest: Time,
  rows: [Row<Case>],
  row: Row<Case>,
) {
  require cover(rows, plan, flight.leaves(:lands(earliest)), none), rows.has(row)
  require flight.closes.minutes <= earliest.minutes
  claim is_safe(plan.walks, flight, row) and row.leads_on(plan, flight)

  if row.case is :lands(span) and row.advice is :go_to(_) and span.last is some(last) {
    prove rows.count(other => other.case.fits(:lands(span.first))) > 0
    prove earliest.minutes <= span.first.minutes
    prove plan.advice_for(Whereabouts { gate: flight.to, time: last }) == row.advice
  }
}

spec fn is_sound(plan: Plan, leg: Leg<Case>) -> Bool {
  has_advice_of(plan, leg) and every row in leg.rows { is_safe(plan.walks, leg.offer.flight, row) }
}

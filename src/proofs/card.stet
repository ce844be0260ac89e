// What's true of each leg of a card, and what following one gives.
part of card

spec fn is_sound(plan: Plan, leg: Leg<Outcome>) -> Bool {
  has_each_outcome(leg)
    and has_advice_of(plan, leg)
    and every row in leg.rows { is_safe(plan.walks, leg.offer.flight, row) }
}

spec fn Card.chance_after(self, advice: Advice, event: Event, depth: Int) -> Int {
  match advice {
    :go_to(next) => @chance(next.flight.name, event, depth)
    :arrived(time) => if event.happens(time) { power(certain, depth) } else { 0 }
    :stay_overnight => if event.happens(none) { power(certain, depth) } else { 0 }
  }
}

// A flight's name finds its own leg, since no other has that name.
proof fn chance_by_rows(card: Card, leg: Leg<Outcome>, event: Event, depth: Int) {
  require card.legs.has(leg), depth > 0
  claim card.chance(leg.offer.flight.name, event, depth)
    == leg.rows.sum(row => row.case.weight * card.chance_after(row.advice, event, depth - 1))
}

proof fn leg_gives_average(card: Card, plan: Plan, leg: Leg<Outcome>, ending: Ending, depth: Int) {
  require card.legs.has(leg), has_advice_of(plan, leg), depth > 0
  require every row in leg.rows {
    card.chance_after(row.advice, :ends(plan.trip, ending), depth - 1)
      == row.advice.quoted(plan.trip, ending, depth - 1)
  }

  claim card.chance(leg.offer.flight.name, :ends(plan.trip, ending), depth)
    == plan.quoted_after(leg.offer.flight, ending, depth - 1)

  chance_by_rows(card, leg, :ends(plan.trip, ending), depth)
}

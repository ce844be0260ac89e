// Follows a card forward, to find the chance of each arrival time.
import big { Nat, power }
import ./board { Offer }
import ./card { Card, Event, card_gives_quoted_odds, has_each_outcome }
import ./chance { Chance, Weight, certain }
import ./clock { Time }
import ./leg { Leg, Row }
import ./odds { Ending, Odds }
import ./plan { Advice, Plan }
import ./timetable { Outcome }
import ./trip { Trip }

part proofs/arrivals

// How far a passenger has got. `trying` holds the name of the flight that they were sent to.
type Progress = trying(Text) | arrived(Time) | stranded

// Each count is out of `chance.whole(depth)`.
pub type Arrivals {
  pub readonly depth: Size,
  pub readonly by_time: List<(Time, Nat)>,
  pub readonly stranded: Nat,
}
  // **The chances of all arrival times and of being stranded total exactly one.**
  claim @by_time.sum(((_, count)) => count.value()) + @stranded.value() == power(certain, @depth)
  // Each time is listed once, and the earliest is first.
  claim @by_time.all_distinct(((time, _)) => time)
  claim every i in 1..@by_time.size { @by_time[i - 1].0.minutes <= @by_time[i].0.minutes }

// Adds up the counts of the lines on which this event happens.
pub spec fn Arrivals.count(self, event: Event) -> Int {
  count_among(@by_time, event) + if event.happens(none) { @stranded.value() } else { 0 }
}

pub spec fn count_among(by_time: [(Time, Nat)], event: Event) -> Int {
  by_time.sum(((time, count)) => if event.happens(time) { count.value() } else { 0 })
}

// Whether the lines that are on time, those that are late and being stranded add up to these odds.
pub spec fn Arrivals.add_up_to(self, odds: Odds, trip: Trip) -> Bool {
  every ending: Ending {
    @count(:ends(trip, ending)) * power(certain, odds.depth)
      == odds.count(ending) * power(certain, @depth)
  }
}

// Whether these are the chances for a passenger who follows the card, however long they go on.
pub spec fn Arrivals.come_from(self, card: Card) -> Bool {
  every event: Event {
    every more: Size {
      @count(event) * power(certain, more)
        == card.chance(card.legs[0].offer.flight.name, event, @depth + more)
    }
  }
}

// **The arrival times add up to the booked flight's quoted odds.**
pub proof fn arrivals_match_quote(
  arrivals: Arrivals,
  card: Card,
  plan: Plan,
  offer: Frozen<Offer>,
) {
  require arrivals.come_from(card), card.follows(plan), offer.flight == card.legs[0].offer.flight
  require plan.offers(offer)
  claim arrivals.add_up_to(offer.odds, plan.trip)

  depth = arrivals.depth + offer.odds.depth
  prove every ending: Ending {
    arrivals.count(:ends(plan.trip, ending)) * power(certain, offer.odds.depth)
      == offer.odds.scaled(ending, depth)
  } by {
    card_gives_quoted_odds(card, plan, offer, ending, depth)
  }
}

spec fn total(counts: Map<Progress, Nat>) -> Int { counts.values().sum(count => count.value()) }

pub fn Arrivals.of(card: Card) -> Arrivals {
  // **Each arrival time has just the chance that following the card gives it.**
  claim result.come_from(card)

  legs = Map.of(card.legs, leg => (leg.offer.flight.name, leg))
  var counts = Map<Progress, Nat>(), depth: Size = 0
  counts[:trying(card.first().flight.name)] = Nat.from_u64(1)

  // This ends, because each flight that's tried closes later than the one before.
  while counts.any((progress, _) => progress is :trying(_)) {
    invariant total(counts) == power(certain, depth)

    // Trying a flight changes no event's chance.
    invariant is_on_course(counts, card, depth)

    spec earlier = counts
    counts = after_one_flight(counts, legs)
    proof stays_on_course(earlier, counts, card, depth)
    depth += 1
  }

  var by_time = List<(Time, Nat)>(), stranded = Nat.zero()
  entries = counts.entry_list()
  for at, entry in entries {
    invariant by_time.sum(((_, count)) => count.value()) + stranded.value()
      == entries[..at].sum(done => done.value.value())
    invariant every event: Event {
      count_among(by_time, event) + (if event.happens(none) { stranded.value() } else { 0 })
        == count_ended(entries[..at], event)
    }

    invariant by_time.all_distinct(((time, _)) => time)
    invariant every line in by_time {
      any done in entries[..at] { done.key == :arrived(line.0) }
    }

    match entry.key {
      :arrived(time) => by_time.push((time, entry.value))
      :stranded => stranded = stranded.add(entry.value)
      :trying(_) => panic("every journey has ended")
    }
  }

  proof ends_on_course(counts, card, depth)
  by_time.sort_by(((time, _)) => time.minutes)
  Arrivals { depth, by_time, stranded }
}

// Lets everyone who's still traveling try one flight. The counts that come back are one deeper.
fn after_one_flight(
  counts: Map<Progress, Nat>,
  legs: Map<Text, Leg<Outcome>>,
) -> Map<Progress, Nat> {
  proved require every _, leg in legs { has_each_outcome(leg) }
  claim total(result) == total(counts) * certain
  claim every question: Question {
    if question.depth >= 0 and are_on_card(legs, question.card) {
      question.answer(result.entry_list()) == question.deeper().answer(counts.entry_list())
    }
  }

  var next = Map<Progress, Nat>()
  entries = counts.entry_list()
  for at, entry in entries {
    invariant total(next) == entries[..at].sum(done => done.value.value()) * certain
    invariant every question: Question {
      if question.depth >= 0 and are_on_card(legs, question.card) {
        question.answer(next.entry_list()) == question.deeper().answer(entries[..at])
      }
    }

    if entry.key is :trying(name) {
      leg = legs.get(name) else panic("a card has a leg for each flight that it advises")
      proof rows_answer_for_leg(leg)
      share_out(edit next, entry.value, leg)
    } else {
      add_share(edit next, entry.key, entry.value, certain)
    }
  }

  next
}

fn share_out(edit counts: Map<Progress, Nat>, count: Nat, leg: Leg<Outcome>) {
  proved require has_each_outcome(leg)
  claim total(counts) == total(old counts) + count.value() * certain
  claim every question: Question {
    question.rise(old counts, counts) == count.value() * question.after_rows(leg.rows)
  }

  for at, row in leg.rows {
    invariant total(counts)
      == total(old counts) + count.value() * leg.rows[..at].sum(done => done.case.weight)

    add_share(edit counts, progress_after(row.advice), count, row.case.weight)
  }
}

fn add_share(edit counts: Map<Progress, Nat>, progress: Progress, count: Nat, weight: Weight) {
  claim total(counts) == total(old counts) + count.value() * weight
  claim every question: Question {
    question.rise(old counts, counts) == count.value() * (weight * question.chance(progress))
  }

  edit sum = counts.get_or_insert(progress, Nat.zero())
  sum = sum.add(count.mul(Nat.from_u64(u64(weight))))
  spec new_sum = sum
  proof one_count_rises(old counts, counts, progress, new_sum, count.value() * weight)
}

fn progress_after(advice: Advice) -> Progress {
  match advice {
    :arrived(time) => :arrived(time)
    :go_to(next) => :trying(next.flight.name)
    :stay_overnight => :stranded
  }
}

pub fn Arrivals.chance(self, count: Nat) -> Chance { Chance { count, depth: @depth } }

// Why moving the counts forward gives the card's chances. Weigh each count by an event's chance
// from there on. The total starts as the event's chance, and trying a flight never changes it.
part of arrivals

// What's the chance of this event within `depth` more flights?
spec data Question { card: Card, event: Event, depth: Int }

spec fn Question.deeper(self) -> Question { Question { ..self, depth: @depth + 1 } }

spec fn has_happened(event: Event, progress: Progress) -> Bool {
  match progress {
    :trying(_) => false
    :arrived(time) => event.happens(time)
    :stranded => event.happens(none)
  }
}

spec fn Question.chance(self, progress: Progress) -> Int {
  if progress is :trying(name) { return @card.chance(name, @event, @depth) }
  if has_happened(@event, progress) { power(certain, @depth) } else { 0 }
}

spec fn Question.answer(self, entries: [MapEntry<Progress, Nat>]) -> Int {
  entries.sum(entry => entry.value.value() * @chance(entry.key))
}

spec fn Question.rise(self, before: Map<Progress, Nat>, after: Map<Progress, Nat>) -> Int {
  @answer(after.entry_list()) - @answer(before.entry_list())
}

spec fn Question.after_rows(self, rows: [Row<Outcome>]) -> Int {
  rows.sum(row => row.case.weight * @chance(progress_after(row.advice)))
}

spec fn are_on_card(legs: Map<Text, Leg<Outcome>>, card: Card) -> Bool {
  every name, leg in legs { leg.offer.flight.name == name and card.legs.has(leg) }
}

// After `depth` flights, the counts give every event the chance that it had at the start.
spec fn is_on_course(counts: Map<Progress, Nat>, card: Card, depth: Int) -> Bool {
  every question: Question {
    if question.depth >= 0 and question.card == card {
      question.answer(counts.entry_list())
        == card.chance(card.legs[0].offer.flight.name, question.event, depth + question.depth)
    }
  }
}

spec fn count_ended(entries: [MapEntry<Progress, Nat>], event: Event) -> Int {
  entries.sum(entry => if has_happened(event, entry.key) { entry.value.value() } else { 0 })
}

proof fn rows_answer_for_leg(leg: Leg<Outcome>) {
  claim every question: Question {
    if question.depth >= 0 and question.card.legs.has(leg) {
      question.after_rows(leg.rows) == question.deeper().chance(:trying(leg.offer.flight.name))
    }
  }
}

proof fn stays_on_course(
  before: Map<Progress, Nat>,
  after: Map<Progress, Nat>,
  card: Card,
  depth: Int,
) {
  require is_on_course(before, card, depth)
  require every question: Question {
    if question.depth >= 0 and question.card == card {
      question.answer(after.entry_list()) == question.deeper().answer(before.entry_list())
    }
  }

  claim is_on_course(after, card, depth + 1)
}

// Once every journey has ended, an event's chance is just the counts in which it happened.
proof fn ends_on_course(counts: Map<Progress, Nat>, card: Card, depth: Int) {
  require is_on_course(counts, card, depth)
  require every entry in counts.entry_list() { entry.key is not :trying(_) }
  claim every event: Event {
    every more: Size {
      count_ended(counts.entry_list(), event) * power(certain, more)
        == card.chance(card.legs[0].offer.flight.name, event, depth + more)
    }
  } by {
    ended_counts_answer(counts.entry_list(), Question { card, event, depth: more })
  }
}

proof fn ended_counts_answer(entries: [MapEntry<Progress, Nat>], question: Question) {
  require every entry in entries { entry.key is not :trying(_) }
  claim question.answer(entries)
    == count_ended(entries, question.event) * power(certain, question.depth)
}

proof fn one_count_rises(
  before: Map<Progress, Nat>,
  after: Map<Progress, Nat>,
  progress: Progress,
  sum: Nat,
  added: Int,
) {
  require identical(after.entry_list(), map_with_entry(before.entry_list(), progress, sum))
  require sum.value() == (if before.get(progress) is some(was) { was.value() } else { 0 }) + added
  claim every question: Question {
    question.rise(before, after) == added * question.chance(progress)
  } by {
    map_sum_with(
      before.entry_list(),
      progress,
      sum,
      entry => entry.value.value() * question.chance(entry.key),
    )
  }
}

// Follows a card forward, to find the chance of each arrival time.
import big { Nat, power }
import ./card { Card, Leg }
import ./chance { Chance, Weight, certain }
import ./clock { Time }
import ./plan { Advice }

// How far a passenger has got. `trying` holds the name of the flight that they were sent to.
type Progress = trying(Text) | arrived(Time) | stranded

// Each count is out of `chance.whole(depth)`.
pub type Arrivals {
  pub readonly depth: Size,
  pub readonly by_time: List<(Time, Nat)>,  // earliest first
  pub readonly stranded: Nat,
}
  // **The chances of all arrival times and of being stranded total exactly one.**
  claim @by_time.sum(((_, count)) => count.value()) + @stranded.value() == power(certain, @depth)

spec fn total(counts: Map<Progress, Nat>) -> Int { counts.values().sum(count => count.value()) }

pub fn Arrivals.of(card: Card) -> Arrivals {
  legs = Map.of(card.legs, leg => (leg.flight.name, leg))
  var counts = Map<Progress, Nat>(), depth: Size = 0
  counts[:trying(card.first().name)] = Nat.from_u64(1)

  // This ends, because each flight that's tried closes later than the one before.
  while counts.any((progress, _) => progress is :trying(_)) {
    invariant total(counts) == power(certain, depth)

    counts = after_one_flight(counts, legs)
    depth += 1
  }

  var by_time = List<(Time, Nat)>(), stranded = Nat.zero()
  entries = counts.entry_list()
  for at, entry in entries {
    invariant by_time.sum(((_, count)) => count.value()) + stranded.value()
      == entries[..at].sum(done => done.value.value())

    match entry.key {
      :arrived(time) => by_time.push((time, entry.value))
      :stranded => stranded = stranded.add(entry.value)
      :trying(_) => panic("every journey has ended")
    }
  }

  by_time.sort_by(((time, _)) => time.minutes)
  Arrivals { depth, by_time, stranded }
}

// Lets everyone who's still traveling try one flight. The counts that come back are one deeper.
fn after_one_flight(counts: Map<Progress, Nat>, legs: Map<Text, Leg>) -> Map<Progress, Nat> {
  claim total(result) == total(counts) * certain

  var next = Map<Progress, Nat>()
  entries = counts.entry_list()
  for at, entry in entries {
    invariant total(next) == entries[..at].sum(done => done.value.value()) * certain

    if entry.key is :trying(name) {
      leg = legs.get(name) else panic("a card has a leg for each flight that it advises")
      share_out(edit next, entry.value, leg)
    } else {
      add_share(edit next, entry.key, entry.value, certain)
    }
  }

  next
}

fn share_out(edit counts: Map<Progress, Nat>, count: Nat, leg: Leg) {
  claim total(counts) == total(old counts) + count.value() * certain

  for at, row in leg.rows {
    invariant total(counts)
      == total(old counts) + count.value() * leg.rows[..at].sum(done => done.outcome.weight)

    add_share(edit counts, progress_after(row.advice), count, row.outcome.weight)
  }
}

fn add_share(edit counts: Map<Progress, Nat>, progress: Progress, count: Nat, weight: Weight) {
  claim total(counts) == total(old counts) + count.value() * weight

  edit sum = counts.get_or_insert(progress, Nat.zero())
  sum = sum.add(count.mul(Nat.from_u64(u64(weight))))
}

fn progress_after(advice: Advice) -> Progress {
  match advice {
    :arrived(time) => :arrived(time)
    :go_to(next) => :trying(next.flight.name)
    :stay_overnight => :stranded
  }
}

pub fn Arrivals.chance(self, count: Nat) -> Chance { Chance { count, depth: @depth } }

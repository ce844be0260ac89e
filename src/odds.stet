// How a journey may end, as exact chances, and which of two journeys is the better bet.
import big { Nat, power }
import ./chance { Chance, Weight, certain, whole }
import ./clock { Time }

// Each number is a count out of `whole(depth)`, as in a Chance.
pub type Odds {
  pub readonly depth: Size,
  pub readonly on_time: Nat,
  pub readonly late: Nat,
  pub readonly stranded: Nat,
  // These two are expected values, which only break ties. Being stranded adds no minutes.
  arrival_minutes: Nat,
  flights_tried: Nat,
}
  // **Nothing is left out.** The chances of being on time, late and stranded total exactly one.
  claim @on_time.value() + @late.value() + @stranded.value() == power(certain, @depth)

pub type Ending = on_time | late | stranded

pub spec fn Odds.count(self, ending: Ending) -> Int {
  match ending {
    :on_time => @on_time.value()
    :late => @late.value()
    :stranded => @stranded.value()
  }
}

// The same chance as a count out of `whole(depth)`, for any depth from its own upward.
pub spec fn Odds.scaled(self, ending: Ending, depth: Int) -> Int {
  @count(ending) * power(certain, depth - @depth)
}

// One outcome of a flight, and the odds from there on.
pub data Branch { weight: Weight, odds: Odds }

pub fn Odds.of_stranding() -> Odds {
  claim result.depth == 0 and result.stranded.value() == 1

  zero = Nat.zero()
  Odds {
    depth: 0,
    on_time: zero,
    late: zero,
    stranded: Nat.from_u64(1),
    arrival_minutes: zero,
    flights_tried: zero,
  }
}

pub fn is_on_time(arrival: Time, deadline: Time) -> Bool { arrival.minutes <= deadline.minutes }

pub fn Odds.of_arrival(arrival: Time, deadline: Time) -> Odds {
  claim result.depth == 0 and result.stranded.value() == 0
  claim (result.on_time.value() == 1) == (arrival.minutes <= deadline.minutes)

  (zero, one) = (Nat.zero(), Nat.from_u64(1))
  (on_time, late) = if is_on_time(arrival, deadline) { (one, zero) } else { (zero, one) }
  arrival_minutes = Nat.from_u64(u64(arrival.minutes))
  Odds { depth: 0, on_time, late, stranded: zero, arrival_minutes, flights_tried: zero }
}

// The branches' average chance of an ending, as a count out of `whole(depth + 1)`.
pub spec fn average(branches: [Branch], ending: Ending, depth: Int) -> Int {
  branches.sum(branch => branch.weight * branch.odds.scaled(ending, depth))
}

// Returns the odds of trying a flight: the average of its branches, each by its weight.
pub fn Odds.of_flight(branches: [Branch]) -> Odds {
  proved require branches.sum(branch => branch.weight) == certain
  claim every branch in branches { branch.odds.depth < result.depth }
  claim every ending: Ending {
    result.count(ending) == average(branches, ending, result.depth - 1)
  }

  var depth: Size = 0
  for branch in branches { depth = max(depth, branch.odds.depth) }

  var on_time = Nat.zero(), late = Nat.zero(), stranded = Nat.zero()
  var arrival_minutes = Nat.zero(), flights_tried = whole(depth + 1)
  for at, branch in branches {
    invariant on_time.value() + late.value() + stranded.value()
      == branches[..at].sum(done => done.weight) * power(certain, depth)
    invariant on_time.value() == average(branches[..at], :on_time, depth)
    invariant late.value() == average(branches[..at], :late, depth)
    invariant stranded.value() == average(branches[..at], :stranded, depth)

    odds = branch.odds
    factor = whole(depth - odds.depth).mul(Nat.from_u64(u64(branch.weight)))
    proof big.exponents_add(certain, odds.depth, depth - odds.depth)
    on_time = on_time.add(odds.on_time.mul(factor))
    late = late.add(odds.late.mul(factor))
    stranded = stranded.add(odds.stranded.mul(factor))
    arrival_minutes = arrival_minutes.add(odds.arrival_minutes.mul(factor))
    flights_tried = flights_tried.add(odds.flights_tried.mul(factor))
  }

  Odds { depth: depth + 1, on_time, late, stranded, arrival_minutes, flights_tried }
}

pub fn Odds.on_time_chance(self) -> Chance { Chance { count: @on_time, depth: @depth } }
pub fn Odds.late_chance(self) -> Chance { Chance { count: @late, depth: @depth } }
pub fn Odds.stranded_chance(self) -> Chance { Chance { count: @stranded, depth: @depth } }

pub spec fn can_arrive(odds: Odds) -> Bool { odds.on_time.value() + odds.late.value() > 0 }

pub fn Odds.is_hopeless(self) -> Bool {
  claim result == not can_arrive(self)

  @on_time.is_zero() and @late.is_zero()
}

// A number that has the sign of the first chance minus the second.
pub spec fn gap(first: Nat, first_depth: Size, second: Nat, second_depth: Size) -> Int {
  first.value() * power(certain, second_depth) - second.value() * power(certain, first_depth)
}

// Whether `a` is likelier than `b` to be on time, or just as likely and no likelier to be stranded.
pub spec fn is_no_worse(a: Odds, b: Odds) -> Bool {
  on_time = gap(a.on_time, a.depth, b.on_time, b.depth)
  on_time > 0 or (on_time == 0 and gap(a.stranded, a.depth, b.stranded, b.depth) <= 0)
}

fn compare(first: Nat, first_depth: Size, second: Nat, second_depth: Size) -> Int {
  claim result == gap(first, first_depth, second, second_depth).sign()

  if first_depth <= second_depth {
    proof big.exponents_add(certain, first_depth, second_depth - first_depth)
    first.mul(whole(second_depth - first_depth)).compare(second)
  } else {
    proof big.exponents_add(certain, second_depth, first_depth - second_depth)
    first.compare(second.mul(whole(first_depth - second_depth)))
  }
}

// The better odds are likelier to be on time. If that's a tie, they're less likely to be stranded,
// then earlier on average, and then need fewer flights on average.
pub fn Odds.beats(self, other: Odds) -> Bool {
  claim if result { is_no_worse(self, other) } else { is_no_worse(other, self) }

  on_time = compare(@on_time, @depth, other.on_time, other.depth)
  if on_time != 0 { return on_time > 0 }
  stranded = compare(@stranded, @depth, other.stranded, other.depth)
  if stranded != 0 { return stranded < 0 }
  minutes = compare(@arrival_minutes, @depth, other.arrival_minutes, other.depth)
  if minutes != 0 { return minutes < 0 }
  compare(@flights_tried, @depth, other.flights_tried, other.depth) < 0
}

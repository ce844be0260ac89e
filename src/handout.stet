// The handout: what to do at whatever minute each flight lands, and not just after a listed delay.
import ./board { Board, Offer }
import ./clock { Time }
import ./odds
import ./plan { Advice, Plan }
import ./timetable { Fate, Flight, Gate, Walk, Walks, Whereabouts }

// The minutes from `first` to `last`, both included. With no `last`, they never end.
pub data Span { first: Time, last: Time? }

pub type Case = lands(Span) | cancelled

// An arrival's advice holds the row's first minute, which is on time just if they all are.
pub data Row { case: Case, advice: Advice }

pub data Leg { offer: Frozen<Offer>, rows: List<Row> }

// The first leg is the booked flight, and the rest are in the order that their gates close.
pub type Handout { pub readonly legs: List<Leg> }

// Where on its airport's board the advice was found, for each gate and minute that began a row.
// Flights that land at one gate share their later rows, so a busy board isn't searched for each.
type Ranks = Map<Whereabouts, Size>

pub fn Case.earliest(self) -> Fate {
  match self {
    :lands(span) => :lands(span.first)
    :cancelled => :cancelled
  }
}

fn Row.landing(first: Time, last: Time?, take advice: Advice) -> Row {
  Row { case: :lands(Span { first, last }), advice }
}

fn arrival_rows(earliest: Time, deadline: Time) -> List<Row> {
  if odds.is_on_time(earliest, deadline) and deadline.plus(1) is some(late) {
    [Row.landing(earliest, deadline, :arrived(earliest)), Row.landing(late, none, :arrived(late))]
  } else {
    [Row.landing(earliest, none, :arrived(earliest))]
  }
}

// A flight that's been missed stays missed, so as the landing gets later, the advice only moves
// down the ranking. One pass finds every row, however many minutes they span.
fn connection_rows(
  departures: Board,
  walks: Walks,
  earliest: Whereabouts,
  edit ranks: Ranks,
) -> List<Row> {
  var rows = List<Row>(), here = copy earliest, rank: Size = 0
  loop {
    rank = ranks.get(here) else departures.best_rank(walks, here, rank)
    ranks[here] = rank
    offer = departures.offers.get(rank) else break
    walk = walks.minutes(here.gate, offer.flight.from)
      else panic("a flight can only be caught if the walk to it is known")
    missed = Time { minutes: offer.flight.closes.minutes - walk }
    rows.push(Row.landing(here.time, Time { minutes: missed.minutes - 1 }, :go_to(offer)))
    here.time = missed
  }

  rows.push(Row.landing(here.time, none, :stay_overnight))
  rows
}

fn landing_rows(plan: Plan, earliest: Whereabouts, edit ranks: Ranks) -> List<Row> {
  if earliest.gate.airport == plan.trip.destination {
    return arrival_rows(earliest.time, plan.trip.deadline)
  }

  departures = plan.boards.get(earliest.gate.airport)
    else return [Row.landing(earliest.time, none, :stay_overnight)]
  connection_rows(departures, plan.walks, earliest, edit ranks)
}

// Outcomes with a chance of 0% were dropped as the timetable was read.
fn earliest_landing(flight: Flight) -> Time {
  landings = flight.outcomes.filter_map(outcome => match outcome.fate {
    :lands(time) => some(time)
    :cancelled => none
  })

  landings.min_by(time => time.minutes) else panic("each flight in a plan may fly")
}

fn Leg.new(plan: Plan, offer: Frozen<Offer>, edit ranks: Ranks) -> Leg {
  flight = offer.flight
  var rows = landing_rows(plan, flight.leaves(:lands(earliest_landing(flight))), edit ranks)
  if flight.outcomes.any(outcome => outcome.fate is :cancelled) {
    rows.push(Row { case: :cancelled, advice: plan.advise(flight.leaves(:cancelled)) })
  }

  Leg { offer, rows }
}

// Fails if a row hangs on a walk that the timetable doesn't give.
pub fn Handout.new(plan: Plan, first: Frozen<Offer>) -> Handout {
  var legs = List<Leg>(), waiting: List<Frozen<Offer>> = [first], covered = Set<Text>()
  var ranks: Ranks = Map()
  while waiting.pop() is some(offer) {
    if covered.has(offer.flight.name) { continue }
    leg = Leg.new(plan, offer, edit ranks)
    for row in leg.rows {
      if row.advice is :go_to(next) { waiting.push(next) }
    }

    covered.add(offer.flight.name)
    legs.push(leg)
  }

  // Each onward flight closes later than the one that leads to it, so `first` stays in front.
  legs.sort_by(leg => (leg.offer.flight.closes.minutes, leg.offer.flight.name[..]))
  Handout { legs }
}

pub fn Handout.first(self) -> read Frozen<Offer> { @legs[0].offer }

// Returns the walk to the first flight, and one for each row that advises a flight.
pub fn Handout.walks(self, start: Gate) -> List<Walk> {
  onward = @legs.flat_map(leg => {
    leg.rows.filter_map(row => row.advice.walk_after(leg.offer.flight, row.case.earliest()))
  })

  [Walk { from: start, to: @first().flight.from }] + onward
}

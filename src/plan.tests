import ./samples { plan_for, two_hubs, whereabouts }

// Lists each first flight with its chances of being on time and of being stranded.
fn Plan.summary(self) -> Text {
  lines = @first_flights().map(offer => {
    (on_time, stranded) = (offer.odds.on_time_chance(), offer.odds.stranded_chance())
    "{offer.flight.name} {on_time.exact()} {stranded.exact()}"
  })

  lines.join(", ")
}

fn Plan.advice_at(self, gate: Str, time: Str) -> Text {
  match @advise(whereabouts(gate, time)) {
    :arrived(_) => "arrived"
    :go_to(offer) => offer.flight.name
    :stay_overnight => "overnight"
  }
}

// By hand, SAFE is on time in 0.7 * (0.9 + 0.1 * 0.5) + 0.2 * 0.5 + 0.1 * 0.6 of cases.
test "the quickest way is a poor choice if it has no fallback" {
  expect plan_for(two_hubs).summary() == "SAFE 82.5% 4%, QUICK 60% 40%"
}

test "the deadline changes the choice" {
  expect plan_for(two_hubs, deadline: "13:00").summary() == "QUICK 60% 40%, SAFE 6% 4%"
}

test "when nothing can be on time, the choice is the likeliest to arrive at all" {
  expect plan_for(two_hubs, deadline: "12:59").summary() == "SAFE 0% 4%, QUICK 0% 40%"
}

test "the onward flight depends on the landing time" {
  plan = plan_for(two_hubs)
  expect plan.advice_at("K/1", "11:09") == "NEXT"
  expect plan.advice_at("K/1", "11:10") == "SPARE"
  expect plan.advice_at("K/1", "12:50") == "overnight"
  expect plan.advice_at("Z/1", "23:00") == "arrived"
}

test "tomorrow's flights are no way to arrive tonight" {
  expect plan_for(two_hubs, last_boarding: "13:00").advice_at("K/1", "12:00") == "SPARE"
  expect plan_for(two_hubs, last_boarding: "12:59").advice_at("K/1", "12:00") == "overnight"
}

// With foresight, the passenger would pick whichever runs on time, and make it in 75% of cases.
test "nobody knows which flight will be late or cancelled" {
  bad = each("+60", "cancelled")
  plan = plan_for("""
    flight X A/1 10:00 10:15 Z/1 15:00 +0=50% {bad}=50%
    flight Y A/1 10:00 10:15 Z/1 15:00 +0=50% {bad}=50%
    """)
  stranded = if bad == "cancelled" { "50%" } else { "0%" }
  expect plan.summary() == "X 50% {stranded}, Y 50% {stranded}"
}

test "nobody is sent on a needless round trip, or to a flight that's sure to be cancelled" {
  plan = plan_for("""
    flight OUT  A/1 09:30 09:30 B/1 10:00 +0=100%
    flight BACK B/1 10:30 10:30 A/1 11:00 +0=100%
    flight OFF  A/1 11:30 11:30 Z/1 12:00 cancelled=100%
    flight REAL A/1 12:00 12:00 Z/1 13:00 +0=100%
    """)
  expect plan.summary() == "REAL 100% 0%, OUT 100% 0%"
}

// All four land at 12:00, whenever they're due. Neither way of sorting the due times or the
// departures gives the order of the names.
test "equal odds go to the gate that closes first, and then by name" {
  plan = plan_for("""
    flight Y     A/1 10:00 10:20 Z/1 12:00 +0=100%
    flight W     A/1 10:00 10:15 Z/1 11:50 +10=100%
    flight X     A/1 10:00 10:25 Z/1 12:10 -10=100%
    flight ZIPPY A/1 09:59 10:30 Z/1 12:00 +0=100%
    """)
  expect plan.summary() == "ZIPPY 100% 0%, W 100% 0%, X 100% 0%, Y 100% 0%"
  expect plan.advice_at("A/1", "09:59") == "W"
}

test "a dead end is listed, but never advised" {
  plan = plan_for("flight X A/1 10:00 10:15 B/1 11:00 +0=100%")
  expect plan.summary() == "X 0% 100%"
  expect plan.advice_at("A/1", "09:00") == "overnight"
}

test "a walk that's needed is never guessed" {
  expect plan_for(two_hubs.replace("walk H 10", "")) fails timetable.MissingWalk { .. }
}

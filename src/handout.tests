import ./samples { plan_for, two_hubs }

// Lists each leg with its rows.
fn handout_for(plan: Plan, name: Str) -> List<Text> {
  first = plan.first_flights().first_where(offer => offer.flight.name == name)
    else panic("that's a first flight")
  Handout.new(plan, first).legs.map(leg => {
    "{leg.offer.flight.name}: {leg.rows.map(row => summary(row)).join(", ")}"
  })
}

fn summary(row: Row<Case>) -> Text {
  event = match row.case {
    :lands(span) => "{span.first}-{span.last.map(last => "{last}") else ""}"
    :cancelled => "cancelled"
  }

  match row.advice {
    :arrived(_) => event
    :go_to(next) => "{event} {next.flight.name}"
    :stay_overnight => "{event} overnight"
  }
}

test "a handout covers every minute of each flight that it advises, once and in order" {
  expect handout_for(plan_for(two_hubs), "SAFE") == [
    "SAFE: 11:00-11:09 NEXT, 11:10-12:49 SPARE, 12:50- overnight, cancelled QUICK",
    "QUICK: 11:00-11:09 LAST, 11:10- overnight",
    "LAST: 13:00-15:00, 15:01-",
    "NEXT: 14:00-15:00, 15:01-, cancelled SPARE",
    "SPARE: 15:00-15:00, 15:01-",
  ]
}

test "flights that land at one airport get the rows for their own gates and times" {
  plan = plan_for("""
    flight X     A/1 09:10 09:30 K/1 11:05 +0=50% cancelled=50%
    flight Y     A/1 09:20 09:30 K/2 11:05 +0=50% cancelled=50%
    flight W     A/1 09:30 09:30 K/1 11:00 +0=50% cancelled=50%
    flight V     A/1 09:40 09:45 K/1 11:10 +0=100%
    flight NEXT  K/2 11:20 11:35 Z/1 14:00 +0=100%
    flight SPARE K/3 13:00 13:15 Z/1 15:00 +0=100%
    walk K 10
    """)
  expect handout_for(plan, "X")[..4] == [
    "X: 11:05-11:09 NEXT, 11:10-12:49 SPARE, 12:50- overnight, cancelled Y",
    "Y: 11:05-11:19 NEXT, 11:20-12:49 SPARE, 12:50- overnight, cancelled W",
    "W: 11:00-11:09 NEXT, 11:10-12:49 SPARE, 12:50- overnight, cancelled V",
    "V: 11:10-12:49 SPARE, 12:50- overnight",
  ]
}

test "a flight that's always late, or leads nowhere, has one row" {
  expect handout_for(plan_for(two_hubs, deadline: "12:59"), "QUICK")[1] == "LAST: 13:00-"
  expect handout_for(plan_for("flight X A/1 10:00 10:15 B/1 11:00 +0=100%"), "X")
    == ["X: 11:00- overnight"]
}

test "the deadline may be the clock's last minute" {
  expect handout_for(plan_for(two_hubs, deadline: "04:14+2982616"), "QUICK")[1]
    == "LAST: 13:00-04:14+2982616, 04:15+2982616-"
  expect handout_for(plan_for(two_hubs, deadline: "04:15+2982616"), "QUICK")[1] == "LAST: 13:00-"
}

// BEST is missed from 11:50 on, so the walk to OTHER only matters if that's still open then.
fn plan_without_a_walk(closes: Str) -> Plan {
  plan_for("""
    flight IN    A/1 09:45    10:00 H/1 11:00 +0=100%
    flight BEST  H/2 12:00    12:15 Z/1 13:00 +0=100%
    flight OTHER H/3 {closes} 12:15 Z/1 14:00 +0=100%
    flight DEAD  H/4 18:00    18:15 B/1 19:00 +0=100%
    walk H/1 H/2 10
    """)
}

test "a missing walk is asked for just if a row hangs on it" {
  expect handout_for(plan_without_a_walk("11:50"), "IN")[0]
    == "IN: 11:00-11:49 BEST, 11:50- overnight"
  plan = plan_without_a_walk("11:51")
  expect handout_for(plan, "IN") fails timetable.MissingWalk { .. }
}

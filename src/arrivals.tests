import ./samples { plan_for, two_hubs }

fn arrivals_for(text: Str) -> List<Text> {
  plan = plan_for(text)
  arrivals = Arrivals.of(Card.new(plan, plan.first_flights()[0]))
  arrivals.by_time.map(((time, count)) => "{time} {arrivals.chance(count).exact()}")
    + ["stranded {arrivals.chance(arrivals.stranded).exact()}"]
}

// By hand, SPARE is reached in 0.7 * 0.1 + 0.2 of cases, after either one flight or two.
test "journeys of different lengths add up at each arrival time" {
  expect arrivals_for(two_hubs)
    == ["13:00 6%", "14:00 63%", "15:00 13.5%", "16:00 13.5%", "stranded 4%"]
}

test "two flights that land at the same minute share a line" {
  expect arrivals_for("""
    flight X A/1 10:00 10:15 Z/1 12:00 +0=50% cancelled=50%
    flight Y A/1 10:30 10:45 Z/2 12:00 +0=10% +15=90%
    """)
    == ["12:00 55%", "12:15 45%", "stranded 0%"]
}

expect arrivals_for("flight X A/1 10:00 10:15 B/1 12:00 +0=100%") == ["stranded 100%"]

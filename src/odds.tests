// The deadline is at minute 100.
fn arrival(minutes: clock.Minutes) -> Odds {
  Odds.of_arrival(Time { minutes }, Time { minutes: 100 })
}

fn either(percent: Int, first: Odds, otherwise: Odds) -> Odds {
  Odds.of_flight([
    Branch { weight: percent * 10_000, odds: first },
    Branch { weight: certain - percent * 10_000, odds: otherwise },
  ])
}

fn Odds.summary(self) -> Text {
  "{@on_time_chance().exact()} {@late_chance().exact()} {@stranded_chance().exact()}"
}

fn is_better(a: Odds, b: Odds) -> Bool { a.beats(b) and not b.beats(a) }

expect arrival(100).summary() == "100% 0% 0%"
expect arrival(101).summary() == "0% 100% 0%"
expect Odds.of_stranding().is_hopeless() and not arrival(101).is_hopeless()

test "branches of different depths are averaged exactly" {
  fallback = either(90, arrival(150), Odds.of_stranding())
  expect either(75, arrival(90), fallback).summary() == "75% 22.5% 2.5%"
}

test "a chance far too small for a float still counts" {
  var odds = Odds.of_stranding()
  for _ in 0..200 { odds = either(99, arrival(90), odds) }
  expect odds.stranded_chance().exact() == "0.{"0".repeat(397)}1%"
  expect is_better(arrival(100), odds)
}

test "being on time comes first, then not being stranded, then time, then fewer flights" {
  stranded = Odds.of_stranding()
  expect is_better(either(51, arrival(99), stranded), either(50, arrival(10), arrival(101)))
  expect is_better(either(50, arrival(99), arrival(900)), either(50, arrival(10), stranded))
  expect is_better(either(50, arrival(10), arrival(80)), arrival(46))
  expect is_better(arrival(45), either(50, arrival(10), arrival(80)))
  expect not arrival(45).beats(arrival(45))
}

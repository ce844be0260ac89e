fn out_of_a_trillion(count: u64) -> Chance { Chance { count: Nat.from_u64(count), depth: 2 } }

expect parse_weight("100%") == certain
expect parse_weight("12.5%") == 125_000
expect parse_weight("0.0001%") == 1
expect parse_weight("1e1%") == 100_000

test "a malformed percentage is refused, and never rounded" {
  expect parse_weight(each("", "%", "50", "0.5", "-1%", "100.0001%", "0.00001%")) is none
}

test "an exact chance has every digit and no spare zeros" {
  expect out_of_a_trillion(0).exact() == "0%"
  expect out_of_a_trillion(1).exact() == "0.0000000001%"
  expect out_of_a_trillion(100_000_000_000).exact() == "10%"
  expect out_of_a_trillion(999_999_999_999).exact() == "99.9999999999%"
  expect out_of_a_trillion(1_000_000_000_000).exact() == "100%"
  expect Chance { count: whole(0), depth: 0 }.exact() == "100%"
  expect Chance { count: Nat.zero(), depth: 0 }.exact() == "0%"
}

test "a weight reads back as it's printed" (weight: Weight) {
  expect parse_weight(Chance.of(weight).exact()) == weight
}

test "rounding goes to the nearest, but never to 0% or 100%" {
  expect out_of_a_trillion(0).rounded() == "0.00%"
  expect out_of_a_trillion(1).rounded() == "<0.01%"
  expect out_of_a_trillion(123_449_999_999).rounded() == "12.34%"
  expect out_of_a_trillion(123_450_000_000).rounded() == "12.35%"
  expect out_of_a_trillion(999_999_999_999).rounded() == ">99.99%"
  expect out_of_a_trillion(1_000_000_000_000).rounded() == "100.00%"
}

test "a chance that's next to either end is never shown as that end, however deep it is" {
  depth = each(1, 2, 3, 4, 50, 1000)
  least = Chance { count: Nat.from_u64(1), depth }
  most = Chance {
    count: whole(depth).checked_sub(least.count) else panic("it's at least 1"),
    depth,
  }

  expect (least.rounded(), most.rounded()) == ("<0.01%", ">99.99%")
  expect least.exact() == "0.{"0".repeat(6 * depth - 3)}1%"
  expect most.exact() == "99.{"9".repeat(6 * depth - 2)}%"
}

test "every hundredth of a percent is printed as itself" {
  for hundredths in 0..=10_000 {
    expect parse_weight(Chance.of(100 * hundredths).rounded()) == 100 * hundredths
  }
}

fn gate(text: Str) -> Gate { Gate.read(text) else panic("a test's gates are well formed") }

fn at(text: Str, minutes: Minutes) -> Whereabouts {
  Whereabouts { gate: gate(text), time: Time { minutes } }
}

// It leaves from ORD/C7, whose gate closes at minute 600.
fn onward() -> Flight {
  due = Time { minutes: 800 }
  Flight {
    name: "X1",
    from: gate("ORD/C7"),
    closes: Time { minutes: 600 },
    departs: Time { minutes: 615 },
    to: gate("SEA/A1"),
    due,
    outcomes: [Outcome { fate: :lands(due), weight: certain }],
  }
}

fn one_walk() -> Walks {
  Walks { between: Map.of_pairs([((gate("ORD/B2"), gate("ORD/C7")), 12)]) }
}

expect Gate.read("ord/b2") == Gate { airport: "ORD", name: "B2" }

test "a malformed gate is refused" {
  expect Gate.read(each("ORD", "ORD/", "/B2", "ORD/B/2", "ORD/B 2", "ORD/\u{1b}")) is none
}

expect parse_name("\u{200b}") is none
expect parse_name("Málaga") != parse_name("Malaga")

// The desk copies names from the output, into --first or into a walk that's asked for.
test "a name reads back as it's printed" (text: Text) {
  if parse_name(text) is some(name) { expect parse_name(name) == name }
}

test "a walk takes as long either way, and overrides the airport's" {
  walks = Walks { ..one_walk(), by_airport: Map.of_pairs([("ORD", 20)]) }
  expect walks.minutes(gate("ORD/B2"), gate("ORD/C7")) == 12
  expect walks.minutes(gate("ORD/C7"), gate("ORD/B2")) == 12
  expect walks.minutes(gate("ORD/B3"), gate("ORD/C7")) == 20
  expect walks.minutes(gate("ORD/C7"), gate("ORD/C7")) == 0
  expect walks.minutes(gate("DEN/B2"), gate("DEN/C7")) is none
}

test "a walk from a gate to itself takes the time that's given" {
  walks = Walks { between: Map.of_pairs([((gate("ORD/C7"), gate("ORD/C7")), 5)]) }
  expect walks.minutes(gate("ORD/C7"), gate("ORD/C7")) == 5
  expect walks.can_catch(at("ORD/C7", 594), onward())
  expect not walks.can_catch(at("ORD/C7", 595), onward())
}

test "reaching the gate as it closes is too late" {
  expect one_walk().can_catch(at("ORD/B2", 587), onward())
  expect not one_walk().can_catch(at("ORD/B2", 588), onward())
  expect one_walk().can_catch(at("ORD/C7", 599), onward())
  expect not one_walk().can_catch(at("ORD/C7", 600), onward())
}

test "a flight from another airport can't be caught" {
  expect not one_walk().can_catch(at("DEN/C7", 0), onward())
}

test "a walk that isn't given is only asked for if it matters" {
  expect one_walk().can_catch(at("ORD/B3", 599), onward()) fails MissingWalk { .. }
  expect not one_walk().can_catch(at("ORD/B3", 600), onward())
}

test "a cancellation is learned at the gate, as it closes" {
  expect onward().leaves(:cancelled) == at("ORD/C7", 600)
  expect onward().leaves(:lands(Time { minutes: 830 })) == at("SEA/A1", 830)
}

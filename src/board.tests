import ./clock { Time }
import ./odds { Branch }
import ./parse
import ./timetable { Gate }

// A flight from A/1 that either arrives on time or strands the passenger.
fn offer(name: Str, closes: Str, percent_on_time: Int) -> Frozen<Offer> {
  line = "flight {name} A/1 {closes} 20:00 B/1 21:00 +0=100%"
  flight = parse.parse_timetable(line).flights[0]
  weight = percent_on_time * 10_000
  odds = Odds.of_flight([
    Branch { weight, odds: Odds.of_arrival(flight.due, flight.due) },
    Branch { weight: certain - weight, odds: Odds.of_stranding() },
  ])
  Frozen.of(Offer { flight, odds })
}

fn sample() -> Board {
  var board = Board.new()
  board.add(offer("NOWHERE", "19:00", 0))
  board.add(offer("FAIR", "18:00", 50))
  board.add(offer("GOOD", "12:00", 90))
  board.add(offer("TIED", "17:00", 50))
  board.add(offer("POOR", "10:00", 10))
  board
}

fn best_at(hour: Int) -> Text? {
  here = Whereabouts { gate: Gate { airport: "A", name: "1" }, time: Time { minutes: hour * 60 } }
  sample().best(Walks {}, here)?.flight.name
}

test "offers are ranked, and the newer one wins a tie" {
  expect sample().offers.map(each_offer => each_offer.flight.name).join(" ")
    == "GOOD TIED FAIR POOR NOWHERE"
}

test "the best flight that's still open is chosen, unless it's hopeless" {
  expect best_at(9) == "GOOD"
  expect best_at(12) == "TIED"
  expect best_at(17) == "FAIR"
  expect best_at(18) is none
}

// Finds the gates that may have been mistyped in a walk. A slip there leaves the real gate with its
// airport's general walk, which may be too short.
import ./card { Card, Row }
import ./timetable { Flight, Gate, Timetable, Walks }

// Whether a gate is unused, and a walk line joins it to an end of one of the card's general walks.
pub spec fn needs_check(schedule: Timetable, start: Gate, card: Card, gate: Gate) -> Bool {
  gate != start
    and is_idle(schedule.flights, gate)
    and any (one, other), _ in schedule.walks.between {
      (gate == one and ends_general_walk(schedule.walks, start, card, other))
        or (gate == other and ends_general_walk(schedule.walks, start, card, one))
    }
}

spec fn is_idle(flights: [Flight], gate: Gate) -> Bool {
  every flight in flights { flight.from != gate and flight.to != gate }
}

// A card's walks are the one to its first flight, and one for each row that advises a flight.
spec fn ends_general_walk(walks: Walks, start: Gate, card: Card, gate: Gate) -> Bool {
  is_general_end(walks, start, card.legs[0].flight.from, gate)
    or any leg in card.legs { ends_general_connection(walks, leg.flight, leg.rows, gate) }
}

spec fn ends_general_connection(walks: Walks, flight: Flight, rows: [Row], gate: Gate) -> Bool {
  any row in rows {
    row.advice is :go_to(next)
      and is_general_end(walks, flight.leaves(row.outcome.fate).gate, next.flight.from, gate)
  }
}

spec fn is_general_end(walks: Walks, from: Gate, to: Gate, gate: Gate) -> Bool {
  walks.is_general(from, to) and (gate == from or gate == to)
}

// Returns the gates to warn of, by airport and then by name.
pub fn to_check(schedule: Timetable, start: Gate, card: Card) -> List<Gate> {
  // **Each gate that needs checking is named once, and no other is.**
  claim every gate: Gate { result.has(gate) == needs_check(schedule, start, card, gate) }
  claim result.all_distinct(gate => gate)

  var gates = joined_to(schedule.walks, general_walk_ends(schedule.walks, start, card))
  gates.swap_remove(start)
  spec joined = gates
  for at, flight in schedule.flights {
    invariant every gate: Gate {
      gates.has(gate) == (joined.has(gate) and is_idle(schedule.flights[..at], gate))
    }

    gates.swap_remove(flight.from)
    gates.swap_remove(flight.to)
  }

  gates.keys().sorted_by(gate => (gate.airport[..], gate.name[..]))
}

fn general_walk_ends(walks: Walks, start: Gate, card: Card) -> Set<Gate> {
  claim every gate: Gate {
    result.has(gate) == ends_general_walk(walks, start, card, gate)
  }

  var ends = Set<Gate>()
  if walks.is_general(start, card.first().from) { ends.extend([start, card.first().from]) }
  for done, leg in card.legs {
    invariant every gate: Gate {
      ends.has(gate)
        == (is_general_end(walks, start, card.legs[0].flight.from, gate)
          or any past in card.legs[..done] {
            ends_general_connection(walks, past.flight, past.rows, gate)
          })
    }

    spec before = ends
    for at, row in leg.rows {
      invariant every gate: Gate {
        ends.has(gate)
          == (before.has(gate) or ends_general_connection(walks, leg.flight, leg.rows[..at], gate))
      }

      :go_to(next) = row.advice else continue
      (from, to) = (leg.flight.leaves(row.outcome.fate).gate, next.flight.from)
      if walks.is_general(from, to) { ends.extend([from, to]) }
    }
  }

  ends
}

// Returns each gate that a walk line joins to one of these.
fn joined_to(walks: Walks, ends: Set<Gate>) -> Set<Gate> {
  claim every gate: Gate {
    result.has(gate) == any (one, other), _ in walks.between {
      (gate == one and ends.has(other)) or (gate == other and ends.has(one))
    }
  }

  var gates = Set<Gate>()
  for (from, to), _ in walks.between {
    invariant every gate: Gate {
      gates.has(gate) == any (one, other), _ in walks.between {
        not _rest.has((one, other))
          and ((gate == one and ends.has(other)) or (gate == other and ends.has(one)))
      }
    }

    if ends.has(from) { gates.add(to) }
    if ends.has(to) { gates.add(from) }
  }

  gates
}

// Finds the gates that may have been mistyped in a walk. A slip there leaves the real gate with its
// airport's general walk, which may be too short.
import ./card { Card }
import ./timetable { Gate, Timetable, Walks }

// Returns each unused gate that a walk line joins to either end of one of the card's general walks.
pub fn to_check(schedule: Timetable, start: Gate, card: Card) -> List<Gate> {
  ends = general_walk_ends(schedule.walks, start, card)
  var gates = Set<Gate>()
  for (one, other), _ in schedule.walks.between {
    if ends.has(one) { gates.add(other) }
    if ends.has(other) { gates.add(one) }
  }

  gates.swap_remove(start)
  for flight in schedule.flights {
    gates.swap_remove(flight.from)
    gates.swap_remove(flight.to)
  }

  gates.keys().sorted_by(gate => (gate.airport[..], gate.name[..]))
}

fn general_walk_ends(walks: Walks, start: Gate, card: Card) -> Set<Gate> {
  var ends = Set<Gate>()
  if walks.is_general(start, card.first().from) { ends.extend([start, card.first().from]) }
  for leg in card.legs {
    for row in leg.rows {
      :go_to(next) = row.advice else continue
      (from, to) = (leg.flight.leaves(row.outcome.fate).gate, next.flight.from)
      if walks.is_general(from, to) { ends.extend([from, to]) }
    }
  }

  ends
}

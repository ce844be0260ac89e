// Finds the gates that may have been mistyped in a walk. A slip there leaves the real gate with its
// airport's general walk, which may be too short.
import ./timetable { Flight, Gate, Timetable, Walk, Walks }

// Whether a gate is unused, and a walk line joins it to an end of a general walk that's taken.
pub spec fn needs_check(schedule: Timetable, start: Gate, taken: [Walk], gate: Gate) -> Bool {
  is_unused(schedule.flights, start, gate) and any (one, other), _ in schedule.walks.between {
    (gate == one and ends_general_walk(schedule.walks, taken, other))
      or (gate == other and ends_general_walk(schedule.walks, taken, one))
  }
}

// A gate is unused if the passenger doesn't start there, and no flight leaves or lands there.
spec fn is_unused(flights: [Flight], start: Gate, gate: Gate) -> Bool {
  gate != start and every flight in flights { flight.from != gate and flight.to != gate }
}

spec fn ends_general_walk(walks: Walks, taken: [Walk], gate: Gate) -> Bool {
  any walk in taken {
    walks.is_general(walk.from, walk.to) and (gate == walk.from or gate == walk.to)
  }
}

// Returns the gates to warn of, by airport and then by name.
pub fn to_check(schedule: Timetable, start: Gate, taken: [Walk]) -> List<Gate> {
  // **Each gate that needs checking is named once, and no other is.**
  claim every gate: Gate {
    result.has(gate) == needs_check(schedule, start, taken, gate)
  }

  claim result.all_distinct(gate => gate)

  if taken.is_empty() { return [] }  // This saves a pass over the timetable.
  var gates = joined_to(schedule.walks, general_walk_ends(schedule.walks, taken))
  gates.swap_remove(start)
  spec joined = gates
  for at, flight in schedule.flights {
    invariant every gate: Gate {
      gates.has(gate) == (joined.has(gate) and is_unused(schedule.flights[..at], start, gate))
    }

    gates.swap_remove(flight.from)
    gates.swap_remove(flight.to)
  }

  gates.keys().sorted_by(gate => (gate.airport[..], gate.name[..]))
}

fn general_walk_ends(walks: Walks, taken: [Walk]) -> Set<Gate> {
  claim every gate: Gate { result.has(gate) == ends_general_walk(walks, taken, gate) }

  var ends = Set<Gate>()
  for at, walk in taken {
    invariant every gate: Gate {
      ends.has(gate) == ends_general_walk(walks, taken[..at], gate)
    }

    if walks.is_general(walk.from, walk.to) { ends.extend([walk.from, walk.to]) }
  }

  ends
}

// Returns each gate that a walk line joins to one of these.
fn joined_to(walks: Walks, ends: Set<Gate>) -> Set<Gate> {
  claim every gate: Gate {
    result.has(gate) == any (one, other), _ in walks.between {
      (gate == one and ends.has(other)) or (gate == other and ends.has(one))
    }
  }

  var gates = Set<Gate>()
  for (from, to), _ in walks.between {
    invariant every gate: Gate {
      gates.has(gate) == any (one, other), _ in walks.between {
        not _rest.has((one, other))
          and ((gate == one and ends.has(other)) or (gate == other and ends.has(one)))
      }
    }

    if ends.has(from) { gates.add(to) }
    if ends.has(to) { gates.add(from) }
  }

  gates
}

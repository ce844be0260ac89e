// Worked examples of input that's refused, and of names and lines that are typed in odd ways.
import server/scenarios { run_command }
import ../main {
  a_to_z, answer_for, evening, refusal, run_trip, to_seattle, walk_refusal, with_tool,
}

test "a trip that makes no sense is refused" with scenarios {
  hint = "(after midnight, write a time as 00:15+1)"
  with_tool(() => {
    expect run_trip("--from BOS/A9")
      == refusal("--from: the timetable has no flight or walk at BOS/A9")
    expect run_trip("--to SAE") == refusal("--to: the timetable has no airport SAE")
    expect run_trip("--to BOS") == refusal("the passenger is already at BOS")
    expect run_trip("--by 01:30") == refusal("--by is before --at {hint}")
    expect run_trip("--last-boarding 01:30") == refusal("--last-boarding is before --at {hint}")
    expect run_trip("--at 1530")
      == refusal("--at must be a time such as 18:30, or 00:15+1 after midnight (see --help)")
  })
}

test "a timetable that can't be used is refused" with scenarios {
  with_tool(() => {
    expect run_command("gone {to_seattle}") == refusal(`"gone": no such file or folder`)
    expect run_command("- {to_seattle}", input: [0xff]) == refusal("the timetable isn't UTF-8 text")
    expect run_command("- {to_seattle}", input: "\nwalk BOS soon")
      == refusal(`line 2: "soon" isn't a number of minutes`)
    expect run_command("- {to_seattle}", input: evening.replace("walk ORD", "#"))
      == walk_refusal("ORD/B2", "ORD/C7")
  })
}

// The passenger has 15 minutes to connect, so the airport's walk would do and the gates' own won't.
test "a walk is found however its gate's name is spelled" with scenarios {
  south = each("Süd", "SÜD", "Su\u{308}d", "Süd\u{200b}")
  flights = """
    flight IN  A/1   09:45 10:00 H/Süd 11:00 +0=100%
    flight OUT H/C7  11:15 11:30 Z/1   13:00 +0=100%
    walk H/{south} H/C7 40
    walk H 10
    """
  with_tool(() => {
    expect answer_for(a_to_z, flights).contains("No flight can get to Z tonight.")
  })
}

test "a connection is found however its airport's name is spelled" with scenarios {
  hub = each("Málaga", "MÁLAGA", "Ma\u{301}laga", "\u{feff}Málaga")
  flights = """
    flight IN  A/1     09:45 10:00 Málaga/1 11:00 +0=100%
    flight OUT {hub}/1 11:15 11:30 Z/1      13:00 +0=100%
    """
  with_tool(() => {
    expect answer_for(a_to_z, flights).contains("lands MÁLAGA 11:00    100%  take OUT")
  })
}

// Some spreadsheets end each line with just a CR. Here, the walks were added in another program.
test "a comment doesn't hide the lines after a CR" with scenarios {
  with_tool(() => {
    (flights, walks) = evening.utf8_lossy().cut_text("\nwalk")
    mixed = "{flights.replace("\n", "\r")}\nwalk SEA 10\nwalk{walks else ""}"
    expect run_command("- {to_seattle}", input: mixed) == run_trip()
  })
}

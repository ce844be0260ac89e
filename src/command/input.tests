// Worked examples of input that's refused, and of names and lines that are typed in odd ways.
import server/scenarios { CommandResult, run_command }
import ../main {
  a_to_z, answer_for, evening, refusal, run_trip, to_seattle, walk_refusal, with_tool,
}

test "a trip that makes no sense is refused" with scenarios {
  hint = "(after midnight, write a time as 00:15+1)"
  with_tool(() => {
    expect run_trip("--from BOS/A9")
      == refusal("--from: the timetable has no flight or walk at BOS/A9")
    expect run_trip("--to SAE") == refusal("--to: the timetable has no airport SAE")
    expect run_trip("--to BOS") == refusal("the passenger is already at BOS")
    expect run_trip("--by 01:30") == refusal("--by is before --at {hint}")
    expect run_trip("--last-boarding 01:30") == refusal("--last-boarding is before --at {hint}")
    expect run_trip("--at 1530")
      == refusal("--at must be a time such as 18:30, or 00:15+1 after midnight (see --help)")
  })
}

test "a timetable that can't be used is refused" with scenarios {
  with_tool(() => {
    expect run_command("gone {to_seattle}") == refusal(`"gone": no such file or folder`)
    expect run_command("- {to_seattle}", input: [0xff]) == refusal("the timetable isn't UTF-8 text")
    expect run_command("- {to_seattle}", input: "\nwalk BOS soon")
      == refusal(`line 2: "soon" isn't a number of minutes`)
    expect run_command("- {to_seattle}", input: evening.replace("walk ORD", "#"))
      == walk_refusal("ORD/B2", "ORD/C7")
  })
}

test "thirds that fall just short of 100% are refused" with scenarios {
  flights = """
    # Thirds

    flight N A/1 10:00 10:15 Z/1 12:00 +0=33.3333% +30=33.3333% cancelled=33.3333%
    """
  with_tool(() => {
    expect run_command(a_to_z, input: flights)
      == refusal("line 3: the chances total 99.9999%, and have to total 100%")
  })
}

// The passenger has 15 minutes to connect, so the airport's walk would do and the gates' own won't.
test "a walk is found however its gate's name is spelled" with scenarios {
  south = each("Süd", "SÜD", "Su\u{308}d", "Süd\u{200b}")
  flights = """
    flight IN  A/1   09:45 10:00 H/Süd 11:00 +0=100%
    flight OUT H/C7  11:15 11:30 Z/1   13:00 +0=100%
    walk H/{south} H/C7 40
    walk H 10
    """
  with_tool(() => {
    expect answer_for(a_to_z, flights).contains("No flight can get to Z tonight.")
  })
}

test "a connection is found however its airport's name is spelled" with scenarios {
  hub = each("Málaga", "MÁLAGA", "Ma\u{301}laga", "\u{feff}Málaga")
  flights = """
    flight IN  A/1     09:45 10:00 Málaga/1 11:00 +0=100%
    flight OUT {hub}/1 11:15 11:30 Z/1      13:00 +0=100%
    """
  with_tool(() => {
    expect answer_for(a_to_z, flights).contains("lands MÁLAGA 11:00    100%  take OUT")
  })
}

// Some spreadsheets end each line with just a CR. Here, the walks were added in another program.
test "a comment doesn't hide the lines after a CR" with scenarios {
  with_tool(() => {
    (flights, walks) = evening.utf8_lossy().cut_text("\nwalk")
    mixed = "{flights.replace("\n", "\r")}\nwalk SEA 10\nwalk{walks else ""}"
    expect run_command("- {to_seattle}", input: mixed) == run_trip()
  })
}

test "an exported file may mix its line breaks and its spellings" with scenarios {
  exported = "# exported\r"
    + "flight in a/1 9:45 10:00 Málaga/1 11:00 +0=80% canceled=20%\r\n"
    + "flight out MA\u{301}LAGA/1 11:15 11:30 z/1 13:00 +0=100%\r\n"
  expected = """
    From A/1 at 09:00 to Z by 13:00

    Book IN: on time 80.00%, overnight 20.00%.

    First flight  Gate  Closes  Departs  To      Due    On time   Late  Overnight
    IN            1     09:45   10:00    MÁLAGA  11:00   80.00%  0.00%     20.00%

    Fallback card for IN
    Flight  If it               Chance  Then            Gate      Closes   Walk  On time  Overnight
    IN      lands MÁLAGA 11:00     80%  take OUT        MÁLAGA/1  11:15   0 min  100.00%      0.00%
            is cancelled           20%  stay overnight
    OUT     lands Z 13:00         100%  arrive on time

    Arrivals with IN
    Time       Chance  By then
    13:00      80.00%   80.00%  on time
    overnight  20.00%

    """
  with_tool(() => {
    scenarios.write_file("day.txt", exported)
    expect run_command("day.txt --from a/1 --at 09:00 --to z --by 13:00")
      == CommandResult { stdout: expected }
  })
}

// Worked examples of how a time says its day.
import server/scenarios { run_command }
import ../main { day_refusal, answer_for, evening, refusal, run_trip, to_seattle, with_tool }

test "a gate that closes in the small hours has to say its day" with scenarios {
  red_eye = "flight A BOS/A1 00:15 00:30 SEA/B2 01:50 +0=100%"
  at_three = """
    flight G BOS/A1 19:15 19:30 SEA/B2 21:50 +0=100%
    flight A BOS/A1 03:00 03:15 SEA/B2 05:00 +0=100%
    """
  with_tool(() => {
    expect run_command("- --from BOS/A1 --at 22:00 --to SEA --by 02:00+1", input: red_eye)
      == day_refusal("line 1", "00:15")
    trip = "- --from BOS/A1 --at 19:00 --to SEA --by 23:00 --last-boarding 22:00"
    expect run_command(trip, input: at_three) == day_refusal("line 2", "03:00")
  })
}

test "a start in the small hours has to say its day" with scenarios {
  flights = """
    flight A BOS/A1 00:15+1 00:30+1 SEA/B2 01:50+1 +0=100%
    flight G BOS/A1 19:15 19:30 SEA/B2 21:50 +0=100%
    """
  trip = "- --from BOS/A1 --at 00:10 --to SEA --by 02:00+1"
  option = each("", "--last-boarding 00:05", "--last-boarding 09:00+1")
  with_tool(() => {
    expect run_command("{trip} {option}", input: flights) == day_refusal("--at", "00:10")
  })
}

test "+0 is this morning, and is never printed" with scenarios {
  flights = """
    flight A BOS/A1 00:15+0 00:30 SEA/B2 01:50 +0=80% cancelled=20%
    flight B BOS/A1 03:00+0 03:15 SEA/B2 04:35 +0=50% cancelled=50%
    flight C BOS/A1 03:01 03:20 SEA/B2 04:40 +0=100%
    """
  expected = """
    From BOS/A1 at 00:00 to SEA by 02:00
    Left out as tomorrow's: 1 flight closing after 03:00

    Book A: on time 80.00%, overnight 10.00%.

    First flight  Gate  Closes  Departs  To   Due    On time    Late  Overnight
    A             A1    00:15   00:30    SEA  01:50   80.00%  10.00%     10.00%
    B             A1    03:00   03:15    SEA  04:35    0.00%  50.00%     50.00%

    Fallback card for A
    Flight  If it            Chance  Then            Gate    Closes   Walk  On time  Overnight
    A       lands SEA 01:50     80%  arrive on time
            is cancelled        20%  take B          BOS/A1  03:00   0 min    0.00%     50.00%
    B       lands SEA 04:35     50%  arrive late
            is cancelled        50%  stay overnight

    Arrivals with A
    Time       Chance  By then
    01:50      80.00%   80.00%  on time
    04:35      10.00%   90.00%  late
    overnight  10.00%

    """
  with_tool(() => {
    expect answer_for("- --from BOS/A1 --at 00:00+0 --to SEA --by 02:00", flights) == expected
  })
}

test "a time zone isn't read as days" with scenarios {
  zone = each("+01", "+00", "+0100")
  with_tool(() => {
    for option in ["--at", "--by", "--last-boarding"] {
      expect run_trip("{option} 23:00{zone}")
        == refusal("{option} must be a time such as 18:30, or 00:15+1 after midnight (see --help)")
    }

    // These are when NE101 closes, departs and is due.
    for time in ["15:45", "16:00", "18:40"] {
      expect run_command("- {to_seattle}", input: evening.replace(time, "{time}{zone}"))
        == refusal("line 4: \"{time}{zone}\" isn't a time such as 18:30, or 00:15+1 after midnight")
    }
  })
}

test "a day may end in a zero, and a delay may start with one" with scenarios {
  with_tool(() => {
    expect run_trip("--by 23:00+10").stdout
      .starts_with("From BOS/DESK at 15:30 to SEA by 23:00+10\n")
    expect run_command(
      "- {to_seattle}",
      input: evening.replace("+40=", "+040=").replace("+0=", "+00="),
    ) == run_trip()
  })
}

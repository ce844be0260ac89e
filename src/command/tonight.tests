// Worked examples of when tonight ends, and of what's said about tomorrow's flights.
import server/scenarios { run_command }
import ../main { answer_for, with_tool }

test "tonight ends at 03:00, and the bad news is only about tonight's flights" with scenarios {
  flights = """
    flight SLOW A/1 03:00+1 03:15+1 Z/1 10:00+1 +0=100%
    flight DAWN A/1 03:01+1 03:15+1 Z/1 07:00+1 +0=100%
    """
  trip = "- --from A/1 --at 22:00 --to Z --by 09:00+1"
  with_tool(() => {
    expect answer_for(trip, flights).lines()[1..5] == [
      "Left out as tomorrow's: 1 flight closing after 03:00+1",
      "A later flight may meet the deadline: try --last-boarding 09:00+1",
      "",
      "No flight tonight can meet the deadline. Book SLOW: on time 0.00%, overnight 0.00%.",
    ]
    expect answer_for("{trip} --last-boarding 09:00+1", flights)
      .contains("\nBook DAWN: on time 100.00%")
  })
}

test "after midnight, tonight ends at that morning's 03:00" with scenarios {
  flights = """
    flight N A/1 00:40+0 00:55 Z/1 02:00 +0=50% cancelled=50%
    flight M A/1 21:00 21:15 Z/1 23:00 +0=100%
    """
  expected = """
    From A/1 at 00:10 to Z by 02:30
    Left out as tomorrow's: 1 flight closing after 03:00

    Book N: on time 50.00%, overnight 50.00%.

    First flight  Gate  Closes  Departs  To  Due    On time   Late  Overnight
    N             1     00:40   00:55    Z   02:00   50.00%  0.00%     50.00%

    Fallback card for N
    Flight  If it          Chance  Then            Gate  Closes  Walk  On time  Overnight
    N       lands Z 02:00     50%  arrive on time
            is cancelled      50%  stay overnight

    Arrivals with N
    Time       Chance  By then
    02:00      50.00%   50.00%  on time
    overnight  50.00%

    """
  with_tool(() => {
    expect answer_for("- --from A/1 --at 00:10+0 --to Z --by 02:30", flights) == expected
  })
}

test "a start at 03:00 sharp has no flights left tonight" with scenarios {
  flights = """
    flight NOW A/1 03:00+1 03:15+1 Z/1 05:00+1 +0=100%
    flight NEXT A/1 03:01+1 03:15+1 Z/1 06:01+1 +0=100%
    """
  expected = """
    From A/1 at 03:00+1 to Z by 06:00+1
    Left out as tomorrow's: 1 flight closing after 03:00+1

    No flight can get to Z tonight. Stay overnight.

    """
  with_tool(() => {
    expect answer_for("- --from A/1 --at 03:00+1 --to Z --by 06:00+1", flights) == expected
  })
}

test "after 03:00, tonight ends at the next 03:00, on any day" with scenarios {
  flights = """
    flight N A/1 05:00+1 05:15+1 Z/1 07:00+1 +0=80% cancelled=20%
    flight M A/1 03:00+2 03:15+2 Z/1 05:00+2 +0=50% cancelled=50%
    flight L A/1 03:01+2 03:20+2 Z/1 05:05+2 +0=100%
    """
  expected = """
    From A/1 at 03:01+1 to Z by 09:00+1
    Left out as tomorrow's: 1 flight closing after 03:00+2

    Book N: on time 80.00%, overnight 10.00%.

    First flight  Gate  Closes   Departs  To  Due      On time    Late  Overnight
    N             1     05:00+1  05:15+1  Z   07:00+1   80.00%  10.00%     10.00%
    M             1     03:00+2  03:15+2  Z   05:00+2    0.00%  50.00%     50.00%

    Fallback card for N
    Flight  If it            Chance  Then            Gate  Closes    Walk  On time  Overnight
    N       lands Z 07:00+1     80%  arrive on time
            is cancelled        20%  take M          A/1   03:00+2  0 min    0.00%     50.00%
    M       lands Z 05:00+2     50%  arrive late
            is cancelled        50%  stay overnight

    Arrivals with N
    Time       Chance  By then
    07:00+1    80.00%   80.00%  on time
    05:00+2    10.00%   90.00%  late
    overnight  10.00%

    """
  with_tool(() => {
    expect answer_for("- --from A/1 --at 03:01+1 --to Z --by 09:00+1", flights) == expected
  })
}

test "the clock's last night has no 03:00, and leaves out no flight" with scenarios {
  end = "04:15+2982616"
  with_tool(() => {
    expect answer_for(
      "- --from A/1 --at 03:01+2982616 --to Z --by {end}",
      "flight N A/1 {end} {end} Z/1 {end} +0=100%",
    ).contains("\nBook N: on time 100.00%")
  })
}

test "--help says when tonight ends" with scenarios {
  with_tool(() => {
    expect run_command("--help").stdout.contains("the first 03:00 at or after --at")
  })
}

test "a flight of tomorrow's that may meet the deadline is pointed out" with scenarios {
  flights = """
    flight N A/1 03:15+1 03:30+1 Z/1 05:00+1 +0=100%
    """
  expected = """
    From A/1 at 22:00 to Z by 05:00+1
    Left out as tomorrow's: 1 flight closing after 03:00+1
    A later flight may meet the deadline: try --last-boarding 05:00+1

    No flight can get to Z tonight. Stay overnight.

    """
  with_tool(() => {
    expect answer_for("- --from A/1 --at 22:00 --to Z --by 05:00+1", flights) == expected
    expect answer_for(
      "- --from A/1 --at 22:00 --to Z --by 05:00+1 --last-boarding 05:00+1",
      flights,
    ).contains("+1\n\nBook N: on time 100.00%")
  })
}

test "one that's full, cancelled, late or going elsewhere isn't pointed out" with scenarios {
  flights = """
    flight G A/1 22:30 22:45 Z/1 23:55 +0=60% cancelled=40%
    flight FULL A/1 03:15+1 03:30+1 Z/1 05:00+1 +0=100%
    flight OFF A/1 03:20+1 03:35+1 Z/1 05:05+1 cancelled=100%
    flight LATE A/1 04:15+1 04:30+1 Z/1 06:01+1 -10=0% +0=100%
    flight AWAY A/1 03:25+1 03:40+1 M/1 04:30+1 +0=100%
    walk M 10
    """
  expected = """
    From A/1 at 22:00 to Z by 06:00+1
    Left out as full: FULL
    Left out as tomorrow's: 4 flights closing after 03:00+1

    Book G: on time 60.00%, overnight 40.00%.

    First flight  Gate  Closes  Departs  To  Due    On time   Late  Overnight
    G             1     22:30   22:45    Z   23:55   60.00%  0.00%     40.00%

    Fallback card for G
    Flight  If it          Chance  Then            Gate  Closes  Walk  On time  Overnight
    G       lands Z 23:55     60%  arrive on time
            is cancelled      40%  stay overnight

    Arrivals with G
    Time       Chance  By then
    23:55      60.00%   60.00%  on time
    overnight  40.00%

    """
  with_tool(() => {
    expect answer_for("- --from A/1 --at 22:00 --to Z --by 06:00+1 --full FULL", flights)
      == expected
  })
}

// Worked examples of walks that are missing, and of those between unannounced gates.
import server/scenarios { run_command }
import ../main { a_to_z, answer_for, by_eleven, walk_refusal, with_tool }

test "a walk that only a handout needs is only asked for then" with scenarios {
  flights = """
    flight A BOS/A1 15:45 16:00 ORD/B2 18:40 +0=100%
    flight B ORD/C7 19:10 19:25 SEA/N1 22:00 +0=100%
    flight C ORD/D1 21:00 21:15 SEA/N2 23:50 +0=100%
    walk ORD/B2 ORD/C7 14
    """
  expected = """
    From BOS/A1 at 15:00 to SEA by 23:00

    Book A: on time 100.00%, overnight 0.00%.

    First flight  Gate  Closes  Departs  To   Due    On time   Late  Overnight
    A             A1    15:45   16:00    ORD  18:40  100.00%  0.00%      0.00%

    Fallback card for A
    Flight  If it            Chance  Then            Gate    Closes    Walk  On time  Overnight
    A       lands ORD 18:40    100%  take B          ORD/C7  19:10   14 min  100.00%      0.00%
    B       lands SEA 22:00    100%  arrive on time

    Arrivals with A
    Time        Chance  By then
    22:00      100.00%  100.00%  on time
    overnight    0.00%

    """
  with_tool(() => {
    expect answer_for(by_eleven, flights) == expected
    expect run_command("{by_eleven} --handout", input: flights) == walk_refusal("ORD/B2", "ORD/D1")
  })
}

// IN's rows need a walk at H, and then LEFT's and RIGHT's each need one where they land.
test "a handout asks for its missing walks one at a time" with scenarios {
  flights = """
    flight IN    A/1 09:30 09:30 H/1 10:00 +0=100%
    flight LEFT  H/1 10:10 10:10 L/1 11:00 +0=100%
    flight RIGHT H/2 10:30 10:30 R/1 11:00 +0=100%
    flight L1    L/1 11:10 11:10 Z/1 12:00 +0=100%
    flight L2    L/2 11:30 11:30 Z/1 12:30 +0=100%
    flight R1    R/1 11:10 11:10 Z/1 12:10 +0=100%
    flight R2    R/2 11:30 11:30 Z/1 12:30 +0=100%

    """
  trip = "{a_to_z} --handout"
  with_tool(() => {
    expect run_command(trip, input: flights) == walk_refusal("H/1", "H/2")
    expect run_command(trip, input: "{flights}walk H 5") == walk_refusal("R/1", "R/2")
    expect run_command(trip, input: "{flights}walk H 5\nwalk R 5") == walk_refusal("L/1", "L/2")
  })
}

test "between two unannounced gates, the walk is the airport's" with scenarios {
  flights = """
    flight R A/1 10:00 10:15 H/TBA 12:00 +0=100%
    flight X H/TBA 12:01 12:15 Z/1 13:00 +0=100%
    flight W H/TBA 12:45 13:00 Z/1 13:45 +0=100%
    flight Y H/tba 12:46 13:00 Z/1 13:50 +0=90% cancelled=10%
    flight V H/TBA 13:00 13:15 Z/1 14:01 +0=100%
    walk H 45
    """
  expected = """
    From A/1 at 09:00 to Z by 14:00

    Book R: on time 90.00%, overnight 10.00%.

    First flight  Gate  Closes  Departs  To  Due    On time   Late  Overnight
    R             1     10:00   10:15    H   12:00   90.00%  0.00%     10.00%

    Fallback card for R
    Flight  If it          Chance  Then            Gate   Closes    Walk  On time  Overnight
    R       lands H 12:00    100%  take Y          H/TBA  12:46   45 min   90.00%     10.00%
    Y       lands Z 13:50     90%  arrive on time
            is cancelled      10%  stay overnight

    Arrivals with R
    Time       Chance  By then
    13:50      90.00%   90.00%  on time
    overnight  10.00%

    """
  with_tool(() => {
    expect answer_for("- --from A/1 --at 09:00 --to Z --by 14:00", flights) == expected
  })
}

test "an unannounced start takes the general walk, unless a line gives that very walk"
    with scenarios {
  flights = """
    flight Q A/TBD 09:10 09:25 Z/1 11:00 +0=100%
    flight R A/TBD 10:00 10:15 H/TBD 12:00 +0=100%
    flight X H/TBD 12:10 12:25 Z/1 13:00 +0=100%
    walk A 20
    walk A/TBD A/7 3
    walk H 45
    walk H/TBD H/TBD 5
    """
  expected = """
    From A/TBD at 09:00 to Z by 14:00
    Check the walks: no flight uses A/7

    Take R at A/TBD (closes 10:00, walk 20 min): on time 100.00%, overnight 0.00%.
    Landing times are when you're off the plane.

    Flight  If it                   Then            Gate   Closes   Walk  On time  Overnight
    R       lands H 12:00 to 12:04  take X          H/TBD  12:10   5 min  100.00%      0.00%
            lands H 12:05 or later  stay overnight
    X       lands Z 13:00 to 14:00  arrive on time
            lands Z 14:01 or later  arrive late

    """
  with_tool(() => {
    expect answer_for("- --from A/TBD --at 09:00 --to Z --by 14:00 --handout", flights) == expected
  })
}

test "a walk between two unannounced gates is asked for if nothing gives it" with scenarios {
  gate = each("TBA", "TBD")
  flights = """
    flight R A/1 10:00 10:15 H/{gate} 12:00 +0=100%
    flight X H/{gate.lower_ascii()} 12:01 12:15 Z/1 13:00 +0=100%
    """
  with_tool(() => {
    expect run_command("- --from A/1 --at 09:00 --to Z --by 14:00", input: flights)
      == walk_refusal("H/{gate}", "H/{gate}")
  })
}

test "walks aren't chained, and a gate named TBC is one real gate" with scenarios {
  flights = """
    flight SOON A/2 09:15 09:30 Z/1 11:00 +0=100%
    flight IN A/1 09:30 09:45 H/TBC 11:00 +0=75% +1=25%
    flight OUT H/TBC 11:01 11:15 Z/1 12:30 +0=100%
    walk A/DESK A/1 2
    walk A/1 A/2 3
    walk A 20
    walk H 45
    """
  expected = """
    From A/DESK at 09:00 to Z by 13:00

    Book IN: on time 75.00%, overnight 25.00%.

    First flight  Gate  Closes  Departs  To  Due    On time   Late  Overnight
    IN            1     09:30   09:45    H   11:00   75.00%  0.00%     25.00%

    Fallback card for IN
    Flight  If it          Chance  Then            Gate   Closes   Walk  On time  Overnight
    IN      lands H 11:00     75%  take OUT        H/TBC  11:01   0 min  100.00%      0.00%
            lands H 11:01     25%  stay overnight
    OUT     lands Z 12:30    100%  arrive on time

    Arrivals with IN
    Time       Chance  By then
    12:30      75.00%   75.00%  on time
    overnight  25.00%

    """
  with_tool(() => {
    expect answer_for("- --from A/DESK --at 09:00 --to Z --by 13:00", flights) == expected
  })
}

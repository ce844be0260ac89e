// Worked examples of --handout.
import server/scenarios { CommandResult, run_command }
import ../main { a_to_z, answer_for, by_eleven, first_refusal, run_trip, walk_refusal, with_tool }

test "a handout has a row for whenever each flight lands" with scenarios {
  expected = """
    From BOS/DESK at 15:30 to SEA by 01:30+1

    Take NE205 at BOS/A7 (closes 16:05, walk 9 min): on time 89.82%, overnight 0.19%.
    Landing times are when you're off the plane.

    Flight  If it                         Then            Gate     Closes    Walk  On time  Overnight
    NE205   lands DEN 20:40 to 21:15      take NE310      DEN/B14  21:20    4 min   99.78%     <0.01%
            lands DEN 21:16 to 22:06      take NE320      DEN/C30  22:25   18 min   85.00%      0.02%
            lands DEN 22:07 to 23:25      take NE330      DEN/B14  23:30    4 min    0.00%      2.00%
            lands DEN 23:26 or later      stay overnight
            is cancelled                  take NE209      BOS/A7   17:15    0 min   63.75%      3.46%
    NE209   lands DEN 22:00 to 22:06      take NE320      DEN/C30  22:25   18 min   85.00%      0.02%
            lands DEN 22:07 to 23:27      take NE330      DEN/B14  23:30    2 min    0.00%      2.00%
            lands DEN 23:28 or later      stay overnight
            is cancelled                  stay overnight
    NE310   lands SEA 00:25+1 to 01:30+1  arrive on time
            lands SEA 01:31+1 or later    arrive late
            is cancelled                  take NE320      DEN/C30  22:25   18 min   85.00%      0.02%
    NE320   lands SEA 01:25+1 to 01:30+1  arrive on time
            lands SEA 01:31+1 or later    arrive late
            is cancelled                  take NE330      DEN/B14  23:30   18 min    0.00%      2.00%
    NE330   lands SEA 02:35+1 or later    arrive late
            is cancelled                  stay overnight

    """
  with_tool(() => {
    expect run_trip("--handout") == CommandResult { stdout: expected }
  })
}

test "--first and --exact apply to a handout" with scenarios {
  expected = """
    From BOS/DESK at 15:30 to SEA by 01:30+1

    Take NE101 at BOS/A1 (closes 15:45, walk 5 min): on time 61.19635%, overnight 38.6038742%.
    Landing times are when you're off the plane.

    Flight  If it                         Then            Gate     Closes    Walk   On time  Overnight
    NE101   lands ORD 18:40 to 18:55      take NE140      ORD/C7   19:10   14 min       99%         1%
            lands ORD 18:56 or later      stay overnight
            is cancelled                  take NE205      BOS/A7   16:05    6 min  89.8175%   0.19371%
    NE205   lands DEN 20:40 to 21:15      take NE310      DEN/B14  21:20    4 min   99.775%    0.0003%
            lands DEN 21:16 to 22:06      take NE320      DEN/C30  22:25   18 min       85%      0.02%
            lands DEN 22:07 to 23:25      take NE330      DEN/B14  23:30    4 min        0%         2%
            lands DEN 23:26 or later      stay overnight
            is cancelled                  take NE209      BOS/A7   17:15    0 min    63.75%     3.455%
    NE209   lands DEN 22:00 to 22:06      take NE320      DEN/C30  22:25   18 min       85%      0.02%
            lands DEN 22:07 to 23:27      take NE330      DEN/B14  23:30    2 min        0%         2%
            lands DEN 23:28 or later      stay overnight
            is cancelled                  stay overnight
    NE140   lands SEA 23:45 to 01:30+1    arrive on time
            lands SEA 01:31+1 or later    arrive late
            is cancelled                  stay overnight
    NE310   lands SEA 00:25+1 to 01:30+1  arrive on time
            lands SEA 01:31+1 or later    arrive late
            is cancelled                  take NE320      DEN/C30  22:25   18 min       85%      0.02%
    NE320   lands SEA 01:25+1 to 01:30+1  arrive on time
            lands SEA 01:31+1 or later    arrive late
            is cancelled                  take NE330      DEN/B14  23:30   18 min        0%         2%
    NE330   lands SEA 02:35+1 or later    arrive late
            is cancelled                  stay overnight

    """
  with_tool(() => {
    expect run_trip("--handout --first NE101 --exact") == CommandResult { stdout: expected }
  })
}

test "a handout says to take a dead end that --first names" with scenarios {
  flights = """
    flight GAMBLE A/1 10:00 10:15 Z/1 13:00 +0=1% cancelled=99%
    flight SURE A/1 10:00 10:15 Z/1 13:01 +0=100%
    flight DEAD A/1 09:30 09:45 H/1 11:00 +0=100%
    walk H 10
    """
  expected = """
    From A/1 at 09:00 to Z by 13:00

    Take DEAD at A/1 (closes 09:30, walk 0 min): on time 0.00%, overnight 100.00%.
    Landing times are when you're off the plane.

    Flight  If it                   Then            Gate  Closes  Walk  On time  Overnight
    DEAD    lands H 11:00 or later  stay overnight

    """
  with_tool(() => {
    expect answer_for("{a_to_z} --first DEAD --handout", flights) == expected
  })
}

test "a handout covers flights that no listed delay leads to" with scenarios {
  flights = """
    flight A BOS/A1 15:45 16:00 ORD/B2 18:40 -30=0% +0=50% +60=50% cancelled=0%
    flight B ORD/C7 19:10 19:25 SEA/N1 22:00 +0=100%
    flight C ORD/C8 19:11 19:25 SEA/N2 23:00 +0=80% +30=20%
    flight D ORD/C9 20:00 20:15 SEA/N3 23:01 +0=100%
    flight E ORD/B2 23:59 00:10+1 DEN/B1 01:30+1 +0=75% +45=25%
    flight F DEN/B1 02:00+1 02:15+1 SEA/N4 04:00+1 +0=90% cancelled=10%
    walk ORD 10
    """
  expected = """
    From BOS/A1 at 15:00 to SEA by 23:00

    Take A at BOS/A1 (closes 15:45, walk 0 min): on time 50.00%, overnight 0.00%.
    Landing times are when you're off the plane.

    Flight  If it                         Then            Gate    Closes     Walk  On time  Overnight
    A       lands ORD 18:40 to 18:59      take B          ORD/C7  19:10    10 min  100.00%      0.00%
            lands ORD 19:00               take C          ORD/C8  19:11    10 min   80.00%      0.00%
            lands ORD 19:01 to 19:49      take D          ORD/C9  20:00    10 min    0.00%      0.00%
            lands ORD 19:50 to 23:58      take E          ORD/B2  23:59     0 min    0.00%     32.50%
            lands ORD 23:59 or later      stay overnight
    B       lands SEA 22:00 to 23:00      arrive on time
            lands SEA 23:01 or later      arrive late
    C       lands SEA 23:00               arrive on time
            lands SEA 23:01 or later      arrive late
    D       lands SEA 23:01 or later      arrive late
    E       lands DEN 01:30+1 to 01:59+1  take F          DEN/B1  02:00+1   0 min    0.00%     10.00%
            lands DEN 02:00+1 or later    stay overnight
    F       lands SEA 04:00+1 or later    arrive late
            is cancelled                  stay overnight

    """
  with_tool(() => {
    expect answer_for("{by_eleven} --handout", flights) == expected
  })
}

test "a handout breaks ties as a card does, and has only advised flights" with scenarios {
  flights = """
    flight A BOS/A1 15:45 16:00 ORD/B2 18:40 +0=100%
    flight SLOW ORD/C1 19:00 19:15 SEA/N1 23:30 +0=100%
    flight OFF ORD/C2 20:30 20:45 SEA/N1 22:00 cancelled=100%
    flight P ORD/C3 20:00 20:15 SEA/N1 22:30 +0=100%
    flight Q ORD/B3 20:00 20:15 SEA/N1 22:30 +0=100%
    flight R ORD/B3 20:00 20:15 SEA/N1 22:30 +0=100%
    flight AWAY ORD/C4 21:00 21:15 MIA/D1 23:30 +0=100%
    flight NEXT ORD/C5 22:01 22:15 SEA/N1 01:00+1 +0=100%
    walk ORD/B2 ORD/B3 2
    walk ORD 10
    """
  expected = """
    From BOS/A1 at 15:00 to SEA by 23:00
    Left out as tomorrow's: 1 flight closing after 22:00
    Check the airports: only one flight uses MIA

    Take A at BOS/A1 (closes 15:45, walk 0 min): on time 100.00%, overnight 0.00%.
    Landing times are when you're off the plane.

    Flight  If it                     Then            Gate    Closes    Walk  On time  Overnight
    A       lands ORD 18:40 to 19:49  take P          ORD/C3  20:00   10 min  100.00%      0.00%
            lands ORD 19:50 to 19:57  take Q          ORD/B3  20:00    2 min  100.00%      0.00%
            lands ORD 19:58 or later  stay overnight
    P       lands SEA 22:30 to 23:00  arrive on time
            lands SEA 23:01 or later  arrive late
    Q       lands SEA 22:30 to 23:00  arrive on time
            lands SEA 23:01 or later  arrive late

    """
  with_tool(() => {
    expect answer_for("{by_eleven} --last-boarding 22:00 --handout", flights) == expected
  })
}

test "with no card, --handout changes nothing" with scenarios {
  with_tool(() => {
    expect run_trip("--at 17:06 --handout") == CommandResult {
      stdout: "From BOS/DESK at 17:06 to SEA by 01:30+1\n\n"
        + "No flight can get to SEA tonight. Stay overnight.\n",
    }
  })
}

// Only the list of first flights needs the walk to WORSE, and a handout doesn't print that.
test "what's refused without --handout is refused with it" with scenarios {
  flights = """
    flight BEST  BOS/A1 15:45 16:00 SEA/N1 22:00 +0=100%
    flight WORSE BOS/A2 15:45 16:00 SEA/N1 23:30 +0=100%
    """
  with_tool(() => {
    expect run_command("{by_eleven} --handout", input: flights) == walk_refusal("BOS/A1", "BOS/A2")
    expect run_trip("--handout --first NE310") == first_refusal("NE310")
  })
}

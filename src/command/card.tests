// Worked examples of the usual answer: the advice, the first flights, the card and the arrivals.
import server/scenarios { CommandResult, run_command }
import ../main { a_to_z, answer_for, evening, first_refusal, run_trip, to_seattle, with_tool }

test "each first flight is listed, and the best is recommended with its card" with scenarios {
  expected = """
    From BOS/DESK at 15:30 to SEA by 01:30+1

    Book NE205: on time 89.82%, overnight 0.19%.

    First flight  Gate  Closes  Departs  To   Due    On time    Late  Overnight
    NE205         A7    16:05   16:20    DEN  20:50   89.82%   9.99%      0.19%
    NE209         A7    17:15   17:30    DEN  22:00   63.75%  32.80%      3.46%
    NE101         A1    15:45   16:00    ORD  18:40   61.20%   0.20%     38.60%

    Fallback card for NE205
    Flight  If it              Chance  Then            Gate     Closes    Walk  On time  Overnight
    NE205   lands DEN 20:40       15%  take NE310      DEN/B14  21:20    4 min   99.78%     <0.01%
            lands DEN 20:50       55%  take NE310      DEN/B14  21:20    4 min   99.78%     <0.01%
            lands DEN 21:30       22%  take NE320      DEN/C30  22:25   18 min   85.00%      0.02%
            lands DEN 22:20        6%  take NE330      DEN/B14  23:30    4 min    0.00%      2.00%
            is cancelled           2%  take NE209      BOS/A7   17:15    0 min   63.75%      3.46%
    NE209   lands DEN 22:00       75%  take NE320      DEN/C30  22:25   18 min   85.00%      0.02%
            lands DEN 22:45       22%  take NE330      DEN/B14  23:30    2 min    0.00%      2.00%
            is cancelled           3%  stay overnight
    NE310   lands SEA 00:25+1     80%  arrive on time
            lands SEA 01:00+1   18.5%  arrive on time
            is cancelled         1.5%  take NE320      DEN/C30  22:25   18 min   85.00%      0.02%
    NE320   lands SEA 01:25+1     85%  arrive on time
            lands SEA 01:55+1     14%  arrive late
            is cancelled           1%  take NE330      DEN/B14  23:30   18 min    0.00%      2.00%
    NE330   lands SEA 02:35+1     90%  arrive late
            lands SEA 02:55+1      8%  arrive late
            is cancelled           2%  stay overnight

    Arrivals with NE205
    Time       Chance  By then
    00:25+1    56.00%   56.00%  on time
    01:00+1    12.95%   68.95%  on time
    01:25+1    20.87%   89.82%  on time
    01:55+1     3.44%   93.25%  late
    02:35+1     6.02%   99.27%  late
    02:55+1     0.53%   99.81%  late
    overnight   0.19%

    """
  with_tool(() => {
    expect run_trip() == CommandResult { stdout: expected }
    expect run_command("- {to_seattle}", input: evening) == run_trip()
  })
}

test "--first prints another flight's card, and still recommends the best" with scenarios {
  with_tool(() => {
    output = run_trip("--first ne101").stdout
    expect output.contains("Book NE205:") and output.contains("Fallback card for NE101\n")
    expect output.contains("lands ORD 19:05       25%  stay overnight\n")
    expect run_trip("--first NE310") == first_refusal("NE310")
    expect run_trip("--first NE101 --at 15:40") == first_refusal("NE101")
  })
}

test "a first flight needs time for the walk too" with scenarios {
  with_tool(() => {
    expect run_trip("--at 15:39").stdout.contains("NE101")
    expect not run_trip("--at 15:40").stdout.contains("NE101")
  })
}

// The way past OFF's gate is shorter than the timetable's walk to SOON, which is too long.
test "a flight that's already cancelled is never booked, listed or put on a card" with scenarios {
  flights = """
    flight IN    B/1 07:45 08:00 A/DESK 09:00 +0=100%
    flight OFF   A/1 09:05 09:20 Z/1    11:00 +0=0% cancelled=100%
    flight SOON  A/2 09:15 09:30 Z/1    11:00 +0=100%
    flight LATER A/2 10:15 10:30 Z/1    12:00 +0=90% +30=10%
    walk A/DESK A/1 2
    walk A/1 A/2 3
    walk A 20
    """
  (start, booking) = each(("A/DESK --at 09:00", "LATER"), ("B/1 --at 07:00", "IN"))
  with_tool(() => {
    output = answer_for("- --from {start} --to Z --by 12:00", flights)
    expect output.contains("Book {booking}: on time 90.00%, overnight 0.00%.")
    expect not output.contains("OFF")
  })
}

test "bad news is said plainly" with scenarios {
  with_tool(() => {
    expect run_trip("--by 20:00").stdout.contains(
      "No flight tonight can meet the deadline. Book NE205: on time 0.00%, overnight 0.19%."
    )
    expect run_trip("--last-boarding 22:25").stdout
      .contains("Left out as tomorrow's: 1 flight closing after 22:25\n")
    expect run_trip("--at 18:00") == CommandResult {
      stdout: "From BOS/DESK at 18:00 to SEA by 01:30+1\n\n"
        + "No flight can get to SEA tonight. Stay overnight.\n",
    }
  })
}

test "any chance of being on time comes first, and even a dead end is listed" with scenarios {
  flights = """
    flight GAMBLE A/1 10:00 10:15 Z/1 13:00 +0=1% cancelled=99%
    flight SURE A/1 10:00 10:15 Z/1 13:01 +0=100%
    flight DEAD A/1 09:30 09:45 H/1 11:00 +0=100%
    walk H 10
    """
  expected = """
    From A/1 at 09:00 to Z by 13:00

    Book GAMBLE: on time 1.00%, overnight 99.00%.

    First flight  Gate  Closes  Departs  To  Due    On time     Late  Overnight
    GAMBLE        1     10:00   10:15    Z   13:00    1.00%    0.00%     99.00%
    SURE          1     10:00   10:15    Z   13:01    0.00%  100.00%      0.00%
    DEAD          1     09:30   09:45    H   11:00    0.00%    0.00%    100.00%

    Fallback card for GAMBLE
    Flight  If it          Chance  Then            Gate  Closes  Walk  On time  Overnight
    GAMBLE  lands Z 13:00      1%  arrive on time
            is cancelled      99%  stay overnight

    Arrivals with GAMBLE
    Time       Chance  By then
    13:00       1.00%    1.00%  on time
    overnight  99.00%

    """
  with_tool(() => { expect answer_for(a_to_z, flights) == expected })
}

test "if none can be on time, the safest flight comes first, and then the earliest" with scenarios {
  flights = """
    flight RISKY A/1 10:00 10:15 Z/1 13:01 +0=90% cancelled=10%
    flight SLOW A/1 09:30 09:45 Z/1 16:00 +0=100%
    flight SOONER A/1 09:45 10:00 Z/1 14:00 +0=50% +200=50%
    """
  expected = """
    From A/1 at 09:00 to Z by 13:00

    No flight tonight can meet the deadline. Book SOONER: on time 0.00%, overnight 0.00%.

    First flight  Gate  Closes  Departs  To  Due    On time     Late  Overnight
    SOONER        1     09:45   10:00    Z   14:00    0.00%  100.00%      0.00%
    SLOW          1     09:30   09:45    Z   16:00    0.00%  100.00%      0.00%
    RISKY         1     10:00   10:15    Z   13:01    0.00%   90.00%     10.00%

    Fallback card for SOONER
    Flight  If it          Chance  Then         Gate  Closes  Walk  On time  Overnight
    SOONER  lands Z 14:00     50%  arrive late
            lands Z 17:20     50%  arrive late

    Arrivals with SOONER
    Time       Chance  By then
    14:00      50.00%   50.00%  late
    17:20      50.00%  100.00%  late
    overnight   0.00%

    """
  with_tool(() => { expect answer_for(a_to_z, flights) == expected })
}

test "a chance is never rounded to 0% or to 100%" with scenarios {
  flights = """
    flight N A/1 10:00 10:15 Z/1 12:00 +0=99.9998% +61=0.0001% cancelled=0.0001%
    """
  expected = """
    From A/1 at 09:00 to Z by 13:00

    Book N: on time >99.99%, overnight <0.01%.

    First flight  Gate  Closes  Departs  To  Due    On time    Late  Overnight
    N             1     10:00   10:15    Z   12:00  >99.99%  <0.01%     <0.01%

    Fallback card for N
    Flight  If it            Chance  Then            Gate  Closes  Walk  On time  Overnight
    N       lands Z 12:00  99.9998%  arrive on time
            lands Z 13:01   0.0001%  arrive late
            is cancelled    0.0001%  stay overnight

    Arrivals with N
    Time        Chance  By then
    12:00      >99.99%  >99.99%  on time
    13:01       <0.01%  >99.99%  late
    overnight   <0.01%

    """
  with_tool(() => { expect answer_for(a_to_z, flights) == expected })
}

// By hand, from BOS/A7 NE209 strands the passenger in 3% + 75% * 1% * 2% + 22% * 2% of cases.
test "--exact prints every digit" with scenarios {
  with_tool(() => {
    expect run_trip("--at 16:30 --exact").stdout
      .contains("Book NE209: on time 63.75%, overnight 3.455%.")
  })
}

test "a card has every digit of an outcome's chance, and of its odds with --exact" with scenarios {
  flights = """
    flight IN  A/1 09:45 10:00 H/1 11:00 +0=99.9999% cancelled=0.0001%
    flight OUT H/1 11:20 11:35 Z/1 13:00 +0=87.6543% cancelled=12.3457%
    walk H/1 H/1 3
    """
  row = "lands H 11:00  99.9999%  take OUT        H/1   11:20   3 min"
  with_tool(() => {
    expect answer_for(a_to_z, flights).contains("{row}   87.65%     12.35%\n")
    expect answer_for("{a_to_z} --exact", flights).contains("{row}  87.6543%   12.3457%\n")
  })
}

// Worked examples of --full.
import server/scenarios { CommandResult, run_command }
import ../main { answer_for, by_eleven, first_refusal, refusal, run_trip, walk_refusal, with_tool }

test "a full flight is left out of the odds and the card" with scenarios {
  expected = """
    From BOS/DESK at 15:30 to SEA by 01:30+1
    Left out as full: NE310

    Book NE205: on time 79.48%, overnight 0.21%.

    First flight  Gate  Closes  Departs  To   Due    On time    Late  Overnight
    NE205         A7    16:05   16:20    DEN  20:50   79.48%  20.32%      0.21%
    NE209         A7    17:15   17:30    DEN  22:00   63.75%  32.80%      3.46%
    NE101         A1    15:45   16:00    ORD  18:40   60.99%   0.41%     38.60%

    Fallback card for NE205
    Flight  If it              Chance  Then            Gate     Closes    Walk  On time  Overnight
    NE205   lands DEN 20:40       15%  take NE320      DEN/C30  22:25   18 min   85.00%      0.02%
            lands DEN 20:50       55%  take NE320      DEN/C30  22:25   18 min   85.00%      0.02%
            lands DEN 21:30       22%  take NE320      DEN/C30  22:25   18 min   85.00%      0.02%
            lands DEN 22:20        6%  take NE330      DEN/B14  23:30    4 min    0.00%      2.00%
            is cancelled           2%  take NE209      BOS/A7   17:15    0 min   63.75%      3.46%
    NE209   lands DEN 22:00       75%  take NE320      DEN/C30  22:25   18 min   85.00%      0.02%
            lands DEN 22:45       22%  take NE330      DEN/B14  23:30    2 min    0.00%      2.00%
            is cancelled           3%  stay overnight
    NE320   lands SEA 01:25+1     85%  arrive on time
            lands SEA 01:55+1     14%  arrive late
            is cancelled           1%  take NE330      DEN/B14  23:30   18 min    0.00%      2.00%
    NE330   lands SEA 02:35+1     90%  arrive late
            lands SEA 02:55+1      8%  arrive late
            is cancelled           2%  stay overnight

    Arrivals with NE205
    Time       Chance  By then
    01:25+1    79.48%   79.48%  on time
    01:55+1    13.09%   92.57%  late
    02:35+1     6.64%   99.20%  late
    02:55+1     0.59%   99.79%  late
    overnight   0.21%

    """
  with_tool(() => {
    expect run_trip("--full NE310") == CommandResult { stdout: expected }
  })
}

test "a full flight is left out of a handout" with scenarios {
  expected = """
    From BOS/DESK at 15:30 to SEA by 01:30+1
    Left out as full: NE320

    Take NE205 at BOS/A7 (closes 16:05, walk 9 min): on time 68.95%, overnight 0.68%.
    Landing times are when you're off the plane.

    Flight  If it                         Then            Gate     Closes   Walk  On time  Overnight
    NE205   lands DEN 20:40 to 21:15      take NE310      DEN/B14  21:20   4 min   98.50%      0.03%
            lands DEN 21:16 to 23:25      take NE330      DEN/B14  23:30   4 min    0.00%      2.00%
            lands DEN 23:26 or later      stay overnight
            is cancelled                  take NE209      BOS/A7   17:15   0 min    0.00%      4.94%
    NE209   lands DEN 22:00 to 23:27      take NE330      DEN/B14  23:30   2 min    0.00%      2.00%
            lands DEN 23:28 or later      stay overnight
            is cancelled                  stay overnight
    NE310   lands SEA 00:25+1 to 01:30+1  arrive on time
            lands SEA 01:31+1 or later    arrive late
            is cancelled                  take NE330      DEN/B14  23:30   0 min    0.00%      2.00%
    NE330   lands SEA 02:35+1 or later    arrive late
            is cancelled                  stay overnight

    """
  with_tool(() => {
    expect run_trip("--handout --full NE320") == CommandResult { stdout: expected }
  })
}

test "a full flight may be named twice, and in lower case" with scenarios {
  expected = """
    From BOS/DESK at 15:30 to SEA by 01:30+1
    Left out as full: NE310, NE320

    Book NE101: on time 59.4%, overnight 38.641176%.

    First flight  Gate  Closes  Departs  To   Due    On time       Late   Overnight
    NE101         A1    15:45   16:00    ORD  18:40    59.4%  1.958824%  38.641176%
    NE205         A7    16:05   16:20    DEN  20:50       0%   97.9412%     2.0588%
    NE209         A7    17:15   17:30    DEN  22:00       0%     95.06%       4.94%

    Fallback card for NE205
    Flight  If it              Chance  Then            Gate     Closes   Walk  On time  Overnight
    NE205   lands DEN 20:40       15%  take NE330      DEN/B14  23:30   4 min       0%         2%
            lands DEN 20:50       55%  take NE330      DEN/B14  23:30   4 min       0%         2%
            lands DEN 21:30       22%  take NE330      DEN/B14  23:30   4 min       0%         2%
            lands DEN 22:20        6%  take NE330      DEN/B14  23:30   4 min       0%         2%
            is cancelled           2%  take NE209      BOS/A7   17:15   0 min       0%      4.94%
    NE209   lands DEN 22:00       75%  take NE330      DEN/B14  23:30   2 min       0%         2%
            lands DEN 22:45       22%  take NE330      DEN/B14  23:30   2 min       0%         2%
            is cancelled           3%  stay overnight
    NE330   lands SEA 02:35+1     90%  arrive late
            lands SEA 02:55+1      8%  arrive late
            is cancelled           2%  stay overnight

    Arrivals with NE205
    Time        Chance   By then
    02:35+1    89.946%   89.946%  late
    02:55+1    7.9952%  97.9412%  late
    overnight  2.0588%

    """
  with_tool(() => {
    expect run_trip("--full ne320 --full NE310 --full NE320 --first NE205 --exact")
      == CommandResult { stdout: expected }
  })
}

test "a flight that has gone, is cancelled or is tomorrow's may be full too" with scenarios {
  flights = """
    flight F1 BOS/A1 09:00 09:15 SEA/N1 15:00 +0=100%
    flight F2 BOS/A1 16:00 16:15 SEA/N1 22:00 cancelled=100%
    flight F9 BOS/A1 16:30 16:45 SEA/N1 22:30 +0=100%
    flight F7 BOS/A1 17:00 17:15 SEA/N1 23:00 +0=70% +40=25% cancelled=5%
    flight F10 BOS/A1 06:00+1 06:15+1 SEA/N1 12:00+1 +0=100%
    """
  with_one_left = """
    From BOS/A1 at 15:00 to SEA by 23:00
    Left out as full: F1, F10, F2, F9
    Left out as tomorrow's: 1 flight closing after 03:00+1

    Book F7: on time 70.00%, overnight 5.00%.

    First flight  Gate  Closes  Departs  To   Due    On time    Late  Overnight
    F7            A1    17:00   17:15    SEA  23:00   70.00%  25.00%      5.00%

    Fallback card for F7
    Flight  If it            Chance  Then            Gate  Closes  Walk  On time  Overnight
    F7      lands SEA 23:00     70%  arrive on time
            lands SEA 23:40     25%  arrive late
            is cancelled         5%  stay overnight

    Arrivals with F7
    Time       Chance  By then
    23:00      70.00%   70.00%  on time
    23:40      25.00%   95.00%  late
    overnight   5.00%

    """
  with_none_left = """
    From BOS/A1 at 15:00 to SEA by 23:00
    Left out as full: F7, F9
    Left out as tomorrow's: 1 flight closing after 03:00+1

    No flight can get to SEA tonight. Stay overnight.

    """
  with_tool(() => {
    expect answer_for("{by_eleven} --full F9 --full F2 --full F10 --full F1", flights)
      == with_one_left
    expect answer_for("{by_eleven} --handout --full F9 --full F7", flights) == with_none_left
  })
}

test "no walk is needed for a full flight" with scenarios {
  flights = """
    flight F1 BOS/A1 16:00 16:15 ORD/B2 18:00 +0=80% +60=20%
    flight F2 ORD/C7 19:15 19:30 SEA/N1 23:00 +0=100%
    flight F3 ORD/B4 18:30 18:45 SEA/N1 22:30 +0=90% cancelled=10%
    walk ORD/B2 ORD/B4 3
    """
  expected = """
    From BOS/A1 at 15:00 to SEA by 23:00
    Left out as full: F2

    Book F1: on time 72.00%, overnight 28.00%.

    First flight  Gate  Closes  Departs  To   Due    On time   Late  Overnight
    F1            A1    16:00   16:15    ORD  18:00   72.00%  0.00%     28.00%

    Fallback card for F1
    Flight  If it            Chance  Then            Gate    Closes   Walk  On time  Overnight
    F1      lands ORD 18:00     80%  take F3         ORD/B4  18:30   3 min   90.00%     10.00%
            lands ORD 19:00     20%  stay overnight
    F3      lands SEA 22:30     90%  arrive on time
            is cancelled        10%  stay overnight

    Arrivals with F1
    Time       Chance  By then
    22:30      72.00%   72.00%  on time
    overnight  28.00%

    """
  with_tool(() => {
    expect answer_for("{by_eleven} --full F2", flights) == expected
    expect run_command(by_eleven, input: flights) == walk_refusal("ORD/B4", "ORD/C7")
    expect run_command("{by_eleven} --full F02", input: flights)
      == refusal("--full: the timetable has no flight F02")
  })
}

test "a start or a destination that only a full flight names isn't refused" with scenarios {
  with_tool(() => {
    expect answer_for("{by_eleven} --full A", "flight A BOS/A1 16:00 16:15 SEA/N1 22:00 +0=100%")
      == "From BOS/A1 at 15:00 to SEA by 23:00\nLeft out as full: A\n\n"
        + "No flight can get to SEA tonight. Stay overnight.\n"
  })
}

test "the first full flight that isn't in the timetable is refused as it was typed" with scenarios {
  with_tool(() => {
    expect run_trip("--full NE320 --full NE301 --full NE100")
      == refusal("--full: the timetable has no flight NE301")
    expect run_trip("--full ne301 --full NE301")
      == refusal("--full: the timetable has no flight ne301")
    expect run_trip("--full NE310,NE320")
      == refusal("--full: the timetable has no flight NE310,NE320")
  })
}

test "--first can't name a full flight" with scenarios {
  option = each("", "--handout")
  with_tool(() => {
    expect run_trip("--first NE101 --full NE101 {option}") == first_refusal("NE101")
  })
}

test "--help lists --full" with scenarios {
  with_tool(() => {
    expect run_command("--help").stdout.contains("--full FLIGHT")
  })
}

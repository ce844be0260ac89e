// Worked examples of the warnings about mistyped gates and airports.
import server/scenarios { CommandResult, run_command }
import ../main { answer_for, by_eleven, evening, to_seattle, with_tool }

const by_midnight = "--at 15:00 --to SEA --by 23:59"

// Returns the gates that are named, on a trip to Z.
fn warned_gates(options: Str, timetable_text: Str) -> Text {
  output = answer_for("- --at 09:00 --to Z --by 13:00 {options}", timetable_text)
  output.lines().filter_map(line => line.strip_prefix("Check the walks: no flight uses ")).join(" ")
}

test "a mistyped gate in a walk gets a warning, and isn't guessed" with scenarios {
  flights = """
    flight A BOS/A1 15:45 16:00 ORD/B2 18:40 +0=100%
    flight B ORD/C7 19:10 19:25 SEA/N1 23:45 +0=100%
    walk ORD/B02 ORD/C7 40
    walk ORD 10
    """
  expected = """
    From BOS/A1 at 15:00 to SEA by 23:59
    Check the walks: no flight uses ORD/B02

    Book A: on time 100.00%, overnight 0.00%.

    First flight  Gate  Closes  Departs  To   Due    On time   Late  Overnight
    A             A1    15:45   16:00    ORD  18:40  100.00%  0.00%      0.00%

    Fallback card for A
    Flight  If it            Chance  Then            Gate    Closes    Walk  On time  Overnight
    A       lands ORD 18:40    100%  take B          ORD/C7  19:10   10 min  100.00%      0.00%
    B       lands SEA 23:45    100%  arrive on time

    Arrivals with A
    Time        Chance  By then
    23:45      100.00%  100.00%  on time
    overnight    0.00%

    """
  with_tool(() => {
    expect run_command("- --from BOS/A1 {by_midnight}", input: flights)
      == CommandResult { stdout: expected }
  })
}

test "each unused gate is named once, in order, and any flight counts as a use" with scenarios {
  flights = """
    flight A BOS/A1 15:45 16:00 ORD/B2 18:40 +0=70% +10=30%
    flight B ORD/C7 19:10 19:25 SEA/N1 23:45 +0=100%
    flight GONE ORD/D1 09:00 09:15 SEA/N1 13:30 +0=100%
    flight OFF ORD/D2 20:00 20:15 SEA/N1 00:30+1 cancelled=100%
    flight NEXT ORD/D3 07:00+1 07:15+1 SEA/N1 11:30+1 +0=100%
    walk ORD/C7 ORD/B9 12
    walk ORD/b9 ORD/B2 3
    walk ORD/B2 ORD/B10 4
    walk ORD/B10 ORD/B11 1
    walk ORD/C7 ORD/D1 6
    walk ORD/C7 ORD/D2 7
    walk ORD/C7 ORD/D3 8
    walk ORD 10
    walk BOS/DESK BOS/A01 9
    walk BOS 5
    """
  expected = """
    From BOS/DESK at 15:00 to SEA by 23:59
    Left out as tomorrow's: 1 flight closing after 03:00+1
    Check the walks: no flight uses BOS/A01
    Check the walks: no flight uses ORD/B10
    Check the walks: no flight uses ORD/B9

    Book A: on time 100.00%, overnight 0.00%.

    First flight  Gate  Closes  Departs  To   Due    On time   Late  Overnight
    A             A1    15:45   16:00    ORD  18:40  100.00%  0.00%      0.00%

    Fallback card for A
    Flight  If it            Chance  Then            Gate    Closes    Walk  On time  Overnight
    A       lands ORD 18:40     70%  take B          ORD/C7  19:10   10 min  100.00%      0.00%
            lands ORD 18:50     30%  take B          ORD/C7  19:10   10 min  100.00%      0.00%
    B       lands SEA 23:45    100%  arrive on time

    Arrivals with A
    Time        Chance  By then
    23:45      100.00%  100.00%  on time
    overnight    0.00%

    """
  with_tool(() => {
    expect answer_for("- --from BOS/DESK {by_midnight}", flights) == expected
  })
}

// As whole texts, H-2/1 would come before H/9.
test "warnings are ordered by airport, and only then by gate" with scenarios {
  flights = """
    flight IN  H-2/5 09:45 10:00 H/1 11:00 +0=100%
    flight OUT H/2   11:20 11:35 Z/1 13:00 +0=100%
    walk H-2/DESK H-2/1 5
    walk H/1 H/É 5
    walk H/1 H/z 5
    walk H/2 H/9 5
    walk H-2 10
    walk H 10
    """
  with_tool(() => {
    expect warned_gates("--from H-2/DESK", flights) == "H/9 H/Z H/É H-2/1"
  })
}

test "a full flight's gate isn't unused" with scenarios {
  flights = """
    flight OPEN A/1 09:45 10:00 Z/1 11:00 +0=100%
    flight SOLD A/2 09:45 10:00 Z/1 11:00 +0=100%
    walk A/DESK A/2 5
    walk A/DESK A/3 5
    walk A 10
    """
  with_tool(() => {
    expect warned_gates("--from A/DESK --full SOLD", flights) == "A/3"
    expect warned_gates("--from A/DESK --full SOLD --handout", flights) == "A/3"
  })
}

test "only the printed card's general walks get a warning" with scenarios {
  flights = """
    flight A BOS/A1 15:45 16:00 ORD/B2 18:40 +0=100%
    flight B ORD/C7 19:10 19:25 SEA/N1 23:45 +0=100%
    flight C BOS/A2 15:20 15:35 SEA/N2 21:30 +0=50% +180=40% cancelled=10%
    walk BOS/DESK BOS/A1 5
    walk BOS/DESK BOS/A2 6
    walk BOS/A2 BOS/AI 30
    walk BOS 8
    walk ORD/B2 ORD/C7 14
    walk ORD/C7 ORD/C9 2
    walk ORD 10
    """
  with_best = """
    From BOS/DESK at 15:00 to SEA by 23:59

    Book A: on time 100.00%, overnight 0.00%.

    First flight  Gate  Closes  Departs  To   Due    On time    Late  Overnight
    A             A1    15:45   16:00    ORD  18:40  100.00%   0.00%      0.00%
    C             A2    15:20   15:35    SEA  21:30   60.00%  40.00%      0.00%

    Fallback card for A
    Flight  If it            Chance  Then            Gate    Closes    Walk  On time  Overnight
    A       lands ORD 18:40    100%  take B          ORD/C7  19:10   14 min  100.00%      0.00%
    B       lands SEA 23:45    100%  arrive on time

    Arrivals with A
    Time        Chance  By then
    23:45      100.00%  100.00%  on time
    overnight    0.00%

    """
  with_other = """
    From BOS/DESK at 15:00 to SEA by 23:59
    Check the walks: no flight uses BOS/AI

    Book A: on time 100.00%, overnight 0.00%.

    First flight  Gate  Closes  Departs  To   Due    On time    Late  Overnight
    A             A1    15:45   16:00    ORD  18:40  100.00%   0.00%      0.00%
    C             A2    15:20   15:35    SEA  21:30   60.00%  40.00%      0.00%

    Fallback card for C
    Flight  If it              Chance  Then            Gate    Closes    Walk  On time  Overnight
    C       lands SEA 21:30       50%  arrive on time
            lands SEA 00:30+1     40%  arrive late
            is cancelled          10%  take A          BOS/A1  15:45    8 min  100.00%      0.00%
    A       lands ORD 18:40      100%  take B          ORD/C7  19:10   14 min  100.00%      0.00%
    B       lands SEA 23:45      100%  arrive on time

    Arrivals with C
    Time       Chance  By then
    21:30      50.00%   50.00%  on time
    23:45      10.00%   60.00%  on time
    00:30+1    40.00%  100.00%  late
    overnight   0.00%

    """
  with_tool(() => {
    expect answer_for("- --from BOS/DESK {by_midnight}", flights) == with_best
    expect answer_for("- --from BOS/DESK {by_midnight} --first C", flights) == with_other
  })
}

test "a handout's own general walks get a warning" with scenarios {
  flights = """
    flight A BOS/A1 15:45 16:00 ORD/B2 18:40 +0=100%
    flight B ORD/C7 19:10 19:25 SEA/N1 22:00 +0=100%
    flight C ORD/D1 21:00 21:15 SEA/N2 23:50 +0=100%
    walk ORD/B2 ORD/C7 14
    walk ORD/B2 ORD/D01 40
    walk ORD 10
    """
  expected = """
    From BOS/A1 at 15:00 to SEA by 23:00
    Check the walks: no flight uses ORD/D01

    Take A at BOS/A1 (closes 15:45, walk 0 min): on time 100.00%, overnight 0.00%.
    Landing times are when you're off the plane.

    Flight  If it                     Then            Gate    Closes    Walk  On time  Overnight
    A       lands ORD 18:40 to 18:55  take B          ORD/C7  19:10   14 min  100.00%      0.00%
            lands ORD 18:56 to 20:49  take C          ORD/D1  21:00   10 min    0.00%      0.00%
            lands ORD 20:50 or later  stay overnight
    B       lands SEA 22:00 to 23:00  arrive on time
            lands SEA 23:01 or later  arrive late
    C       lands SEA 23:50 or later  arrive late

    """
  with_tool(() => {
    expect answer_for("{by_eleven} --handout", flights) == expected
    expect not answer_for(by_eleven, flights).contains("Check the walks")
  })
}

test "there's no warning without a card, or for staying at one gate" with scenarios {
  flights = """
    flight DEAD A/1 09:45 10:00 H/1 11:00 +0=100%
    walk A/DESK A/01 40
    walk A/1 A/7 40
    walk A 10
    walk Z 10
    """
  with_tool(() => {
    expect warned_gates("--from A/DESK", flights) == ""
    expect warned_gates("--from A/DESK --first DEAD", flights) == "A/01 A/7"
    expect warned_gates("--from A/1 --first DEAD", flights) == ""
  })
}

test "a mistyped airport gets a warning, and isn't guessed" with scenarios {
  with_tool(() => {
    output = answer_for(
      "- {to_seattle}",
      evening.utf8_lossy().replace("SEA/N3   00:25+1", "SAE/N3   00:25+1"),
    )
    expect output.lines()[1..4] == [
      "Check the airports: only one flight uses SAE",
      "",
      "Book NE205: on time 79.48%, overnight 0.21%.",
    ]
  })
}

test "mistyped airports share a line, which comes just before any about walks" with scenarios {
  flights = evening.utf8_lossy().replace("SEA/N3   00:25+1", "SAE/N3   00:25+1")
    + "flight NE340 DNE/B14 03:30+1 03:45+1 SEA/N3 06:30+1 -10=20% +0=80%\n"
    + "walk DEN/C30 DEN/B01 25\n"
  expected = """
    From BOS/DESK at 15:30 to SEA by 06:20+1
    Left out as tomorrow's: 1 flight closing after 03:00+1
    A later flight may meet the deadline: try --last-boarding 06:20+1
    Check the airports: only one flight uses DNE, SAE
    Check the walks: no flight uses DEN/B01

    Take NE205 at BOS/A7 (closes 16:05, walk 9 min): on time 99.79%, overnight 0.21%.
    Landing times are when you're off the plane.

    Flight  If it                         Then            Gate     Closes    Walk  On time  Overnight
    NE205   lands DEN 20:40 to 22:06      take NE320      DEN/C30  22:25   18 min   99.98%      0.02%
            lands DEN 22:07 to 23:25      take NE330      DEN/B14  23:30    4 min   98.00%      2.00%
            lands DEN 23:26 or later      stay overnight
            is cancelled                  take NE209      BOS/A7   17:15    0 min   96.55%      3.46%
    NE209   lands DEN 22:00 to 22:06      take NE320      DEN/C30  22:25   18 min   99.98%      0.02%
            lands DEN 22:07 to 23:27      take NE330      DEN/B14  23:30    2 min   98.00%      2.00%
            lands DEN 23:28 or later      stay overnight
            is cancelled                  stay overnight
    NE320   lands SEA 01:25+1 to 06:20+1  arrive on time
            lands SEA 06:21+1 or later    arrive late
            is cancelled                  take NE330      DEN/B14  23:30   18 min   98.00%      2.00%
    NE330   lands SEA 02:35+1 to 06:20+1  arrive on time
            lands SEA 06:21+1 or later    arrive late
            is cancelled                  stay overnight

    """
  with_tool(() => {
    expect answer_for("- {to_seattle} --by 06:20+1 --handout", flights) == expected
  })
}

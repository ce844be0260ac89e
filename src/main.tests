// These tests run the real main on a simulated machine.
import random { Rng }
import server/scenarios { CommandResult, run_command }
import ./command/checks { check_answers, check_handouts, check_left_out, for_each_seed }
import ./days
import ./model

pub const evening: [u8] = embed "../examples/evening.txt"
pub const to_seattle = "--from BOS/desk --at 15:30 --to sea --by 01:30+1"
pub const by_eleven = "- --from BOS/A1 --at 15:00 --to SEA --by 23:00"
pub const a_to_z = "- --from A/1 --at 09:00 --to Z --by 13:00"

pub fn with_tool(scene: fn()) {
  scenarios.run(main, autostart: false, files: [("evening.txt", evening.utf8_lossy())], scene)
}

// Runs the trip to Seattle. An option that's given again overrides the trip's.
pub fn run_trip(options: Str = "") -> CommandResult {
  run_command("evening.txt {to_seattle} {options}")
}

pub fn answer_for(arguments: Str, timetable_text: Str) -> Text {
  result = run_command(arguments, input: timetable_text)
  expect result.exit_code == 0
  result.stdout
}

fn refusal(message: Str) -> CommandResult {
  CommandResult { exit_code: 2, stderr: "odds: {message}\n" }
}

fn day_refusal(place: Str, time: Str) -> CommandResult {
  refusal(
    "{place}: {time} needs its day: write {time}+0 for this morning, or {time}+1 for after midnight"
  )
}

pub fn first_refusal(flight: Str) -> CommandResult {
  refusal("--first: {flight} isn't a first flight that can be caught")
}

pub fn walk_refusal(from: Str, to: Str) -> CommandResult {
  airport = from.cut('/').0
  refusal("the timetable needs a line \"walk {from} {to} MINUTES\" or \"walk {airport} MINUTES\"")
}

test "a trip that makes no sense is refused" with scenarios {
  hint = "(after midnight, write a time as 00:15+1)"
  with_tool(() => {
    expect run_trip("--from BOS/A9")
      == refusal("--from: the timetable has no flight or walk at BOS/A9")
    expect run_trip("--to SAE") == refusal("--to: the timetable has no airport SAE")
    expect run_trip("--to BOS") == refusal("the passenger is already at BOS")
    expect run_trip("--by 01:30") == refusal("--by is before --at {hint}")
    expect run_trip("--last-boarding 01:30") == refusal("--last-boarding is before --at {hint}")
    expect run_trip("--at 1530")
      == refusal("--at must be a time such as 18:30, or 00:15+1 after midnight (see --help)")
  })
}

test "a timetable that can't be used is refused" with scenarios {
  with_tool(() => {
    expect run_command("gone {to_seattle}") == refusal(`"gone": no such file or folder`)
    expect run_command("- {to_seattle}", input: [0xff]) == refusal("the timetable isn't UTF-8 text")
    expect run_command("- {to_seattle}", input: "\nwalk BOS soon")
      == refusal(`line 2: "soon" isn't a number of minutes`)
    expect run_command("- {to_seattle}", input: evening.replace("walk ORD", "#"))
      == walk_refusal("ORD/B2", "ORD/C7")
  })
}

// The passenger has 15 minutes to connect, so the airport's walk would do and the gates' own won't.
test "a walk is found however its gate's name is spelled" with scenarios {
  south = each("Süd", "SÜD", "Su\u{308}d", "Süd\u{200b}")
  flights = """
    flight IN  A/1   09:45 10:00 H/Süd 11:00 +0=100%
    flight OUT H/C7  11:15 11:30 Z/1   13:00 +0=100%
    walk H/{south} H/C7 40
    walk H 10
    """
  with_tool(() => {
    expect answer_for(a_to_z, flights).contains("No flight can get to Z tonight.")
  })
}

test "a connection is found however its airport's name is spelled" with scenarios {
  hub = each("Málaga", "MÁLAGA", "Ma\u{301}laga", "\u{feff}Málaga")
  flights = """
    flight IN  A/1     09:45 10:00 Málaga/1 11:00 +0=100%
    flight OUT {hub}/1 11:15 11:30 Z/1      13:00 +0=100%
    """
  with_tool(() => {
    expect answer_for(a_to_z, flights).contains("lands MÁLAGA 11:00    100%  take OUT")
  })
}

// Some spreadsheets end each line with just a CR. Here, the walks were added in another program.
test "a comment doesn't hide the lines after a CR" with scenarios {
  with_tool(() => {
    (flights, walks) = evening.utf8_lossy().cut_text("\nwalk")
    mixed = "{flights.replace("\n", "\r")}\nwalk SEA 10\nwalk{walks else ""}"
    expect run_command("- {to_seattle}", input: mixed) == run_trip()
  })
}

test "a gate that closes in the small hours has to say its day" with scenarios {
  red_eye = "flight A BOS/A1 00:15 00:30 SEA/B2 01:50 +0=100%"
  at_three = """
    flight G BOS/A1 19:15 19:30 SEA/B2 21:50 +0=100%
    flight A BOS/A1 03:00 03:15 SEA/B2 05:00 +0=100%
    """
  with_tool(() => {
    expect run_command("- --from BOS/A1 --at 22:00 --to SEA --by 02:00+1", input: red_eye)
      == day_refusal("line 1", "00:15")
    trip = "- --from BOS/A1 --at 19:00 --to SEA --by 23:00 --last-boarding 22:00"
    expect run_command(trip, input: at_three) == day_refusal("line 2", "03:00")
  })
}

test "a start in the small hours has to say its day" with scenarios {
  flights = """
    flight A BOS/A1 00:15+1 00:30+1 SEA/B2 01:50+1 +0=100%
    flight G BOS/A1 19:15 19:30 SEA/B2 21:50 +0=100%
    """
  trip = "- --from BOS/A1 --at 00:10 --to SEA --by 02:00+1"
  option = each("", "--last-boarding 00:05", "--last-boarding 09:00+1")
  with_tool(() => {
    expect run_command("{trip} {option}", input: flights) == day_refusal("--at", "00:10")
  })
}

test "+0 is this morning, and is never printed" with scenarios {
  flights = """
    flight A BOS/A1 00:15+0 00:30 SEA/B2 01:50 +0=80% cancelled=20%
    flight B BOS/A1 03:00+0 03:15 SEA/B2 04:35 +0=50% cancelled=50%
    flight C BOS/A1 03:01 03:20 SEA/B2 04:40 +0=100%
    """
  expected = """
    From BOS/A1 at 00:00 to SEA by 02:00
    Left out as tomorrow's: 1 flight closing after 03:00

    Book A: on time 80.00%, overnight 10.00%.

    First flight  Gate  Closes  Departs  To   Due    On time    Late  Overnight
    A             A1    00:15   00:30    SEA  01:50   80.00%  10.00%     10.00%
    B             A1    03:00   03:15    SEA  04:35    0.00%  50.00%     50.00%

    Fallback card for A
    Flight  If it            Chance  Then            Gate    Closes   Walk  On time  Overnight
    A       lands SEA 01:50     80%  arrive on time
            is cancelled        20%  take B          BOS/A1  03:00   0 min    0.00%     50.00%
    B       lands SEA 04:35     50%  arrive late
            is cancelled        50%  stay overnight

    Arrivals with A
    Time       Chance  By then
    01:50      80.00%   80.00%  on time
    04:35      10.00%   90.00%  late
    overnight  10.00%

    """
  with_tool(() => {
    expect answer_for("- --from BOS/A1 --at 00:00+0 --to SEA --by 02:00", flights) == expected
  })
}

test "a walk that only a handout needs is only asked for then" with scenarios {
  flights = """
    flight A BOS/A1 15:45 16:00 ORD/B2 18:40 +0=100%
    flight B ORD/C7 19:10 19:25 SEA/N1 22:00 +0=100%
    flight C ORD/D1 21:00 21:15 SEA/N2 23:50 +0=100%
    walk ORD/B2 ORD/C7 14
    """
  expected = """
    From BOS/A1 at 15:00 to SEA by 23:00

    Book A: on time 100.00%, overnight 0.00%.

    First flight  Gate  Closes  Departs  To   Due    On time   Late  Overnight
    A             A1    15:45   16:00    ORD  18:40  100.00%  0.00%      0.00%

    Fallback card for A
    Flight  If it            Chance  Then            Gate    Closes    Walk  On time  Overnight
    A       lands ORD 18:40    100%  take B          ORD/C7  19:10   14 min  100.00%      0.00%
    B       lands SEA 22:00    100%  arrive on time

    Arrivals with A
    Time        Chance  By then
    22:00      100.00%  100.00%  on time
    overnight    0.00%

    """
  with_tool(() => {
    expect answer_for(by_eleven, flights) == expected
    expect run_command("{by_eleven} --handout", input: flights) == walk_refusal("ORD/B2", "ORD/D1")
  })
}

test "a full flight is left out of the odds and the card" with scenarios {
  expected = """
    From BOS/DESK at 15:30 to SEA by 01:30+1
    Left out as full: NE310

    Book NE205: on time 79.48%, overnight 0.21%.

    First flight  Gate  Closes  Departs  To   Due    On time    Late  Overnight
    NE205         A7    16:05   16:20    DEN  20:50   79.48%  20.32%      0.21%
    NE209         A7    17:15   17:30    DEN  22:00   63.75%  32.80%      3.46%
    NE101         A1    15:45   16:00    ORD  18:40   60.99%   0.41%     38.60%

    Fallback card for NE205
    Flight  If it              Chance  Then            Gate     Closes    Walk  On time  Overnight
    NE205   lands DEN 20:40       15%  take NE320      DEN/C30  22:25   18 min   85.00%      0.02%
            lands DEN 20:50       55%  take NE320      DEN/C30  22:25   18 min   85.00%      0.02%
            lands DEN 21:30       22%  take NE320      DEN/C30  22:25   18 min   85.00%      0.02%
            lands DEN 22:20        6%  take NE330      DEN/B14  23:30    4 min    0.00%      2.00%
            is cancelled           2%  take NE209      BOS/A7   17:15    0 min   63.75%      3.46%
    NE209   lands DEN 22:00       75%  take NE320      DEN/C30  22:25   18 min   85.00%      0.02%
            lands DEN 22:45       22%  take NE330      DEN/B14  23:30    2 min    0.00%      2.00%
            is cancelled           3%  stay overnight
    NE320   lands SEA 01:25+1     85%  arrive on time
            lands SEA 01:55+1     14%  arrive late
            is cancelled           1%  take NE330      DEN/B14  23:30   18 min    0.00%      2.00%
    NE330   lands SEA 02:35+1     90%  arrive late
            lands SEA 02:55+1      8%  arrive late
            is cancelled           2%  stay overnight

    Arrivals with NE205
    Time       Chance  By then
    01:25+1    79.48%   79.48%  on time
    01:55+1    13.09%   92.57%  late
    02:35+1     6.64%   99.20%  late
    02:55+1     0.59%   99.79%  late
    overnight   0.21%

    """
  with_tool(() => {
    expect run_trip("--full NE310") == CommandResult { stdout: expected }
  })
}

test "a full flight is left out of a handout" with scenarios {
  expected = """
    From BOS/DESK at 15:30 to SEA by 01:30+1
    Left out as full: NE320

    Take NE205 at BOS/A7 (closes 16:05, walk 9 min): on time 68.95%, overnight 0.68%.
    Landing times are when you're off the plane.

    Flight  If it                         Then            Gate     Closes   Walk  On time  Overnight
    NE205   lands DEN 20:40 to 21:15      take NE310      DEN/B14  21:20   4 min   98.50%      0.03%
            lands DEN 21:16 to 23:25      take NE330      DEN/B14  23:30   4 min    0.00%      2.00%
            lands DEN 23:26 or later      stay overnight
            is cancelled                  take NE209      BOS/A7   17:15   0 min    0.00%      4.94%
    NE209   lands DEN 22:00 to 23:27      take NE330      DEN/B14  23:30   2 min    0.00%      2.00%
            lands DEN 23:28 or later      stay overnight
            is cancelled                  stay overnight
    NE310   lands SEA 00:25+1 to 01:30+1  arrive on time
            lands SEA 01:31+1 or later    arrive late
            is cancelled                  take NE330      DEN/B14  23:30   0 min    0.00%      2.00%
    NE330   lands SEA 02:35+1 or later    arrive late
            is cancelled                  stay overnight

    """
  with_tool(() => {
    expect run_trip("--handout --full NE320") == CommandResult { stdout: expected }
  })
}

test "a full flight may be named twice, and in lower case" with scenarios {
  expected = """
    From BOS/DESK at 15:30 to SEA by 01:30+1
    Left out as full: NE310, NE320

    Book NE101: on time 59.4%, overnight 38.641176%.

    First flight  Gate  Closes  Departs  To   Due    On time       Late   Overnight
    NE101         A1    15:45   16:00    ORD  18:40    59.4%  1.958824%  38.641176%
    NE205         A7    16:05   16:20    DEN  20:50       0%   97.9412%     2.0588%
    NE209         A7    17:15   17:30    DEN  22:00       0%     95.06%       4.94%

    Fallback card for NE205
    Flight  If it              Chance  Then            Gate     Closes   Walk  On time  Overnight
    NE205   lands DEN 20:40       15%  take NE330      DEN/B14  23:30   4 min       0%         2%
            lands DEN 20:50       55%  take NE330      DEN/B14  23:30   4 min       0%         2%
            lands DEN 21:30       22%  take NE330      DEN/B14  23:30   4 min       0%         2%
            lands DEN 22:20        6%  take NE330      DEN/B14  23:30   4 min       0%         2%
            is cancelled           2%  take NE209      BOS/A7   17:15   0 min       0%      4.94%
    NE209   lands DEN 22:00       75%  take NE330      DEN/B14  23:30   2 min       0%         2%
            lands DEN 22:45       22%  take NE330      DEN/B14  23:30   2 min       0%         2%
            is cancelled           3%  stay overnight
    NE330   lands SEA 02:35+1     90%  arrive late
            lands SEA 02:55+1      8%  arrive late
            is cancelled           2%  stay overnight

    Arrivals with NE205
    Time        Chance   By then
    02:35+1    89.946%   89.946%  late
    02:55+1    7.9952%  97.9412%  late
    overnight  2.0588%

    """
  with_tool(() => {
    expect run_trip("--full ne320 --full NE310 --full NE320 --first NE205 --exact")
      == CommandResult { stdout: expected }
  })
}

test "a flight that has gone, is cancelled or is tomorrow's may be full too" with scenarios {
  flights = """
    flight F1 BOS/A1 09:00 09:15 SEA/N1 15:00 +0=100%
    flight F2 BOS/A1 16:00 16:15 SEA/N1 22:00 cancelled=100%
    flight F9 BOS/A1 16:30 16:45 SEA/N1 22:30 +0=100%
    flight F7 BOS/A1 17:00 17:15 SEA/N1 23:00 +0=70% +40=25% cancelled=5%
    flight F10 BOS/A1 06:00+1 06:15+1 SEA/N1 12:00+1 +0=100%
    """
  with_one_left = """
    From BOS/A1 at 15:00 to SEA by 23:00
    Left out as full: F1, F10, F2, F9
    Left out as tomorrow's: 1 flight closing after 03:00+1

    Book F7: on time 70.00%, overnight 5.00%.

    First flight  Gate  Closes  Departs  To   Due    On time    Late  Overnight
    F7            A1    17:00   17:15    SEA  23:00   70.00%  25.00%      5.00%

    Fallback card for F7
    Flight  If it            Chance  Then            Gate  Closes  Walk  On time  Overnight
    F7      lands SEA 23:00     70%  arrive on time
            lands SEA 23:40     25%  arrive late
            is cancelled         5%  stay overnight

    Arrivals with F7
    Time       Chance  By then
    23:00      70.00%   70.00%  on time
    23:40      25.00%   95.00%  late
    overnight   5.00%

    """
  with_none_left = """
    From BOS/A1 at 15:00 to SEA by 23:00
    Left out as full: F7, F9
    Left out as tomorrow's: 1 flight closing after 03:00+1

    No flight can get to SEA tonight. Stay overnight.

    """
  with_tool(() => {
    expect answer_for("{by_eleven} --full F9 --full F2 --full F10 --full F1", flights)
      == with_one_left
    expect answer_for("{by_eleven} --handout --full F9 --full F7", flights) == with_none_left
  })
}

test "no walk is needed for a full flight" with scenarios {
  flights = """
    flight F1 BOS/A1 16:00 16:15 ORD/B2 18:00 +0=80% +60=20%
    flight F2 ORD/C7 19:15 19:30 SEA/N1 23:00 +0=100%
    flight F3 ORD/B4 18:30 18:45 SEA/N1 22:30 +0=90% cancelled=10%
    walk ORD/B2 ORD/B4 3
    """
  expected = """
    From BOS/A1 at 15:00 to SEA by 23:00
    Left out as full: F2

    Book F1: on time 72.00%, overnight 28.00%.

    First flight  Gate  Closes  Departs  To   Due    On time   Late  Overnight
    F1            A1    16:00   16:15    ORD  18:00   72.00%  0.00%     28.00%

    Fallback card for F1
    Flight  If it            Chance  Then            Gate    Closes   Walk  On time  Overnight
    F1      lands ORD 18:00     80%  take F3         ORD/B4  18:30   3 min   90.00%     10.00%
            lands ORD 19:00     20%  stay overnight
    F3      lands SEA 22:30     90%  arrive on time
            is cancelled        10%  stay overnight

    Arrivals with F1
    Time       Chance  By then
    22:30      72.00%   72.00%  on time
    overnight  28.00%

    """
  with_tool(() => {
    expect answer_for("{by_eleven} --full F2", flights) == expected
    expect run_command(by_eleven, input: flights) == walk_refusal("ORD/B4", "ORD/C7")
    expect run_command("{by_eleven} --full F02", input: flights)
      == refusal("--full: the timetable has no flight F02")
  })
}

test "the first full flight that isn't in the timetable is refused as it was typed" with scenarios {
  with_tool(() => {
    expect run_trip("--full NE320 --full NE301 --full NE100")
      == refusal("--full: the timetable has no flight NE301")
    expect run_trip("--full ne301 --full NE301")
      == refusal("--full: the timetable has no flight ne301")
    expect run_trip("--full NE310,NE320")
      == refusal("--full: the timetable has no flight NE310,NE320")
  })
}

test "--first can't name a full flight" with scenarios {
  option = each("", "--handout")
  with_tool(() => {
    expect run_trip("--first NE101 --full NE101 {option}") == first_refusal("NE101")
  })
}

test "a start or a destination that only a full flight names isn't refused" with scenarios {
  with_tool(() => {
    expect answer_for("{by_eleven} --full A", "flight A BOS/A1 16:00 16:15 SEA/N1 22:00 +0=100%")
      == "From BOS/A1 at 15:00 to SEA by 23:00\nLeft out as full: A\n\n"
        + "No flight can get to SEA tonight. Stay overnight.\n"
  })
}

test "--help lists --full" with scenarios {
  with_tool(() => {
    expect run_command("--help").stdout.contains("--full FLIGHT")
  })
}

test "between two unannounced gates, the walk is the airport's" with scenarios {
  flights = """
    flight R A/1 10:00 10:15 H/TBA 12:00 +0=100%
    flight X H/TBA 12:01 12:15 Z/1 13:00 +0=100%
    flight W H/TBA 12:45 13:00 Z/1 13:45 +0=100%
    flight Y H/tba 12:46 13:00 Z/1 13:50 +0=90% cancelled=10%
    flight V H/TBA 13:00 13:15 Z/1 14:01 +0=100%
    walk H 45
    """
  expected = """
    From A/1 at 09:00 to Z by 14:00

    Book R: on time 90.00%, overnight 10.00%.

    First flight  Gate  Closes  Departs  To  Due    On time   Late  Overnight
    R             1     10:00   10:15    H   12:00   90.00%  0.00%     10.00%

    Fallback card for R
    Flight  If it          Chance  Then            Gate   Closes    Walk  On time  Overnight
    R       lands H 12:00    100%  take Y          H/TBA  12:46   45 min   90.00%     10.00%
    Y       lands Z 13:50     90%  arrive on time
            is cancelled      10%  stay overnight

    Arrivals with R
    Time       Chance  By then
    13:50      90.00%   90.00%  on time
    overnight  10.00%

    """
  with_tool(() => {
    expect answer_for("- --from A/1 --at 09:00 --to Z --by 14:00", flights) == expected
  })
}

test "an unannounced start takes the general walk, unless a line gives that very walk"
    with scenarios {
  flights = """
    flight Q A/TBD 09:10 09:25 Z/1 11:00 +0=100%
    flight R A/TBD 10:00 10:15 H/TBD 12:00 +0=100%
    flight X H/TBD 12:10 12:25 Z/1 13:00 +0=100%
    walk A 20
    walk A/TBD A/7 3
    walk H 45
    walk H/TBD H/TBD 5
    """
  expected = """
    From A/TBD at 09:00 to Z by 14:00
    Check the walks: no flight uses A/7

    Take R at A/TBD (closes 10:00, walk 20 min): on time 100.00%, overnight 0.00%.
    Landing times are when you're off the plane.

    Flight  If it                   Then            Gate   Closes   Walk  On time  Overnight
    R       lands H 12:00 to 12:04  take X          H/TBD  12:10   5 min  100.00%      0.00%
            lands H 12:05 or later  stay overnight
    X       lands Z 13:00 to 14:00  arrive on time
            lands Z 14:01 or later  arrive late

    """
  with_tool(() => {
    expect answer_for("- --from A/TBD --at 09:00 --to Z --by 14:00 --handout", flights) == expected
  })
}

test "a walk between two unannounced gates is asked for if nothing gives it" with scenarios {
  gate = each("TBA", "TBD")
  flights = """
    flight R A/1 10:00 10:15 H/{gate} 12:00 +0=100%
    flight X H/{gate.lower_ascii()} 12:01 12:15 Z/1 13:00 +0=100%
    """
  with_tool(() => {
    expect run_command("- --from A/1 --at 09:00 --to Z --by 14:00", input: flights)
      == walk_refusal("H/{gate}", "H/{gate}")
  })
}

test "a time zone isn't read as days" with scenarios {
  zone = each("+01", "+00", "+0100")
  with_tool(() => {
    for option in ["--at", "--by", "--last-boarding"] {
      expect run_trip("{option} 23:00{zone}")
        == refusal("{option} must be a time such as 18:30, or 00:15+1 after midnight (see --help)")
    }

    // These are when NE101 closes, departs and is due.
    for time in ["15:45", "16:00", "18:40"] {
      expect run_command("- {to_seattle}", input: evening.replace(time, "{time}{zone}"))
        == refusal("line 4: \"{time}{zone}\" isn't a time such as 18:30, or 00:15+1 after midnight")
    }
  })
}

test "a day may end in a zero, and a delay may start with one" with scenarios {
  with_tool(() => {
    expect run_trip("--by 23:00+10").stdout
      .starts_with("From BOS/DESK at 15:30 to SEA by 23:00+10\n")
    expect run_command(
      "- {to_seattle}",
      input: evening.replace("+40=", "+040=").replace("+0=", "+00="),
    ) == run_trip()
  })
}

// Whatever a missing walk's length may be, an answer that's given without it has to be right.
fn check_missing_walk(day: days.Day, walk: days.Walk) {
  others = day.without_walk(walk).text()
  result = run_command(day.arguments(), input: others)
  (from, to) = (day.gate_name(walk.from), day.gate_name(walk.to))
  if result.exit_code == 0 {
    for minutes in [0, 60] {
      expect answer_for(day.arguments(), "{others}\nwalk {from} {to} {minutes}") == result.stdout
    }
  } else {
    expect asks_for(result, day, walk)
  }
}

fn asks_for(result: CommandResult, day: days.Day, walk: days.Walk) -> Bool {
  (from, to) = (day.gate_name(walk.from), day.gate_name(walk.to))
  result == walk_refusal(from, to) or result == walk_refusal(to, from)
}

test "a walk that's left out is asked for, or else makes no difference" with scenarios {
  for_each_seed(60, seed => {
    day = days.random_day(seed)
    for walk in day.removable_walks() { check_missing_walk(day, walk) }
  })
}

// A row hangs on a missing walk if the handout would take that walk, were it no distance at all.
fn check_handout_without(day: days.Day, walk: days.Walk) {
  others = day.without_walk(walk)
  shortest = days.Day { ..day, walks: others.walks + [days.Walk { ..walk, minutes: 0 }] }
  with_card = run_command(day.arguments(), input: others.text())
  result = run_command("{day.arguments()} --handout", input: others.text())
  if with_card.exit_code != 0 {
    expect result == with_card
  } else if model.recommended(day) is some(first) and model.handout_takes(shortest, first, walk) {
    expect asks_for(result, day, walk)
  } else {
    expect result == run_command("{day.arguments()} --handout", input: day.text())
  }
}

test "a handout asks for just the walks that it or the card hangs on" with scenarios {
  set_time_limit(120s)
  for_each_seed(1000, seed => {
    day = days.random_day(seed)
    for walk in day.removable_walks() { check_handout_without(day, walk) }
  })
}

fn check_full_flights_for(seed: u64) {
  day = days.random_day(seed).with_stray_walks(seed).with_full_flights(seed)
  check_answers(day)
  check_handouts(day)
  check_left_out(day)
  for name in day.full {
    expect run_command("{day.arguments()} --first {name}", input: day.text()) == first_refusal(name)
  }
}

test "with full flights, the answers match the slow models" (seed: u64) with scenarios {
  with_tool(() => check_full_flights_for(seed))
}

test "full flights match on a fixed run of days too" with scenarios {
  set_time_limit(120s)
  for_each_seed(300, seed => check_full_flights_for(seed))
}

// The extra walk names the destination, in case no flight is left that does.
fn run_without_heading(day: days.Day, option: Str) -> CommandResult {
  result = run_command("{day.arguments()} {option}", input: "{day.text()}\nwalk P3/X P3/Y 1")
  CommandResult { ..result, stdout: result.stdout.cut_text("\n\n").1 else result.stdout }
}

fn check_same_as_deleted(day: days.Day) {
  services = day.services.filter(service => not day.full.has(service.name))
  deleted = days.Day { ..day, services, full: [] }
  for option in ["", "--handout"] {
    expect run_without_heading(day, option) == run_without_heading(deleted, option)
  }
}

test "--full is like deleting the flight's line, even if a walk is missing" with scenarios {
  set_time_limit(120s)
  for_each_seed(200, seed => {
    day = days.random_day(seed).with_full_flights(seed)
    check_same_as_deleted(day)
    for walk in day.removable_walks() { check_same_as_deleted(day.without_walk(walk)) }
  })
}

// Each row has a letter as it's printed, and then other ways that it may be typed or pasted.
const spellings: List<List<Text>> = [
  ["K", "k", "\u{200b}k", "K\u{feff}"],
  ["É", "é", "e\u{301}", "E\u{301}", "é\u{ad}"],
  ["Ệ", "ệ", "e\u{302}\u{323}", "Ê\u{323}", "e\u{2060}\u{323}\u{302}"],
  ["SS", "ss", "ß", "ẞ"],
  ["Σ", "σ", "ς"],
  ["Ж", "ж"],
]

// Puts those letters before each name of an airport, a gate or a flight, spelled afresh each time.
fn respell(edit rng: Rng, text: Str) -> Text {
  var respelled = ""
  for c in text.chars {
    if c is 'P' | 'G' | 'F' {
      for ways in spellings { respelled.add(ways[rng.below(ways.size)]) }
    }

    respelled.push_char(c)
  }

  respelled
}

test "how a name is spelled makes no difference, wherever it's given" (seed: u64) with scenarios {
  with_seats = days.random_day(seed)
  day = if each(false, true) { with_seats.with_full_flights(seed) } else { with_seats }
  first = model.first_choices(day).last().map(service => "--first {service.name}") else ""
  arguments = "{day.arguments()} {first}"
  printed = spellings.map(ways => ways[0]).join("")
  with_tool(() => {
    var rng = random.new(seed)
    output = answer_for(respell(edit rng, arguments), respell(edit rng, day.text()))
    expect output.replace(printed, "").words().list()
      == answer_for(arguments, day.text()).words().list()
  })
}

// The one flight leaves in three days, so it's in order whichever day is meant.
fn run_with_times(start: Str, closes: Str) -> CommandResult {
  run_command(
    "- --from A/1 --at {start} --to Z --by 12:00+3 --last-boarding 12:00+3",
    input: "flight F A/1 {closes} 09:00+3 Z/1 11:00+3 +0=100%",
  )
}

// As a start and as a closing time, what's typed has to be taken for the time that's meant.
fn check_read_as(typed: Str, meant: Str) {
  expect run_with_times(typed, "08:00+3").stdout.starts_with("From A/1 at {meant} to Z")
  output = run_with_times("00:00+0", typed).stdout.words().list().join(" ")
  expect output.contains(if meant == "00:00" { "Stay overnight." } else { "F 1 {meant} 09:00+3" })
}

test "at every minute, the day is asked for until 03:00, and is otherwise as typed" with scenarios {
  set_time_limit(120s)
  with_tool(
    () => for minute in 0..24 * 60 {
      time = days.clock(minute)
      typed = if minute % 2 == 0 { time } else { Text(time.trim_prefix("0")) }
      if time <= "03:00" {
        expect run_with_times(typed, "08:00+3") == day_refusal("--at", time)
        expect run_with_times("22:00", typed) == day_refusal("line 1", time)
      } else {
        check_read_as(typed, time)
      }

      day = minute % 3
      check_read_as("{typed}+{day}", if day == 0 { time } else { "{time}+{day}" })
    }
  )
}

test "with unannounced gates, answers match the models, and no walk is guessed" with scenarios {
  set_time_limit(120s)
  for_each_seed(200, seed => {
    day = days.random_day(seed).with_stray_walks(seed).with_unannounced_gates(seed)
    check_answers(day)
    check_handouts(day)
    for walk in day.removable_walks().filter(walk => walk.from == walk.to) {
      check_missing_walk(day, walk)
      check_handout_without(day, walk)
    }
  })
}

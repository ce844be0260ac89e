# Odds of Arriving Tonight

`odds` is a command for an airport's help desk. The quickest way to a passenger's destination can be a
poor choice, if it connects to the last flight of the day. So `odds` works out their exact chances of
arriving on time, late or not tonight, counting the fallback flights after a missed connection or a
cancellation. It recommends a first flight, and prints a card that says what to do after each landing.

## Running it
These commands build the program, and ask about a passenger who's at Boston's help desk at 15:30, and
has to be in Seattle by half past one in the morning:

    stet release -o out/odds
    out/odds examples/evening.txt --from BOS/DESK --at 15:30 --to SEA --by 01:30+1

The second one prints this:

    From BOS/DESK at 15:30 to SEA by 01:30+1

    Book NE205: on time 89.82%, overnight 0.19%.

    First flight  Gate  Closes  Departs  To   Due    On time    Late  Overnight
    NE205         A7    16:05   16:20    DEN  20:50   89.82%   9.99%      0.19%
    NE209         A7    17:15   17:30    DEN  22:00   63.75%  32.80%      3.46%
    NE101         A1    15:45   16:00    ORD  18:40   61.20%   0.20%     38.60%

    Fallback card for NE205
    Flight  If it              Chance  Then            Gate     Closes    Walk  On time  Overnight
    NE205   lands DEN 20:40       15%  take NE310      DEN/B14  21:20    4 min   99.78%     <0.01%
            lands DEN 20:50       55%  take NE310      DEN/B14  21:20    4 min   99.78%     <0.01%
            lands DEN 21:30       22%  take NE320      DEN/C30  22:25   18 min   85.00%      0.02%
            lands DEN 22:20        6%  take NE330      DEN/B14  23:30    4 min    0.00%      2.00%
            is cancelled           2%  take NE209      BOS/A7   17:15    0 min   63.75%      3.46%
    NE209   lands DEN 22:00       75%  take NE320      DEN/C30  22:25   18 min   85.00%      0.02%
            lands DEN 22:45       22%  take NE330      DEN/B14  23:30    2 min    0.00%      2.00%
            is cancelled           3%  stay overnight
    NE310   lands SEA 00:25+1     80%  arrive on time
            lands SEA 01:00+1   18.5%  arrive on time
            is cancelled         1.5%  take NE320      DEN/C30  22:25   18 min   85.00%      0.02%
    NE320   lands SEA 01:25+1     85%  arrive on time
            lands SEA 01:55+1     14%  arrive late
            is cancelled           1%  take NE330      DEN/B14  23:30   18 min    0.00%      2.00%
    NE330   lands SEA 02:35+1     90%  arrive late
            lands SEA 02:55+1      8%  arrive late
            is cancelled           2%  stay overnight

    Arrivals with NE205
    Time       Chance  By then
    00:25+1    56.00%   56.00%  on time
    01:00+1    12.95%   68.95%  on time
    01:25+1    20.87%   89.82%  on time
    01:55+1     3.44%   93.25%  late
    02:35+1     6.02%   99.27%  late
    02:55+1     0.53%   99.81%  late
    overnight   0.19%

The answer has five parts:
1. **The heading** is all that comes before the first blank line. It repeats what was asked. It has more
   lines if flights were left out, or if a name in the timetable looks mistyped.
2. **The recommendation** names the flight that's likeliest to get the passenger there on time.
   "Overnight" means stranded, with no flight left tonight that could get there.
3. **The first flights** are those that the passenger could start with, best first. The quickest way
   here, NE101, connects to Chicago's last flight, and comes out worst.
4. **The fallback card** says what to do after each outcome of every flight that may be needed.
5. **The arrivals** give the chance of each arrival time, for a passenger who follows the card.

The timetable, `--from`, `--at`, `--to` and `--by` are always needed. These options may be added:

| Option | What it does |
|-|-|
| `--handout` | prints just a sheet to take along, with advice for any landing time |
| `--first FLIGHT` | prints the card and the arrivals, or the handout, for that first flight, in place of the best one |
| `--full FLIGHT` | leaves out a flight that has no seat for this passenger. Give it once for each |
| `--exact` | prints every digit. Rounded figures may not add up to 100.00%, but these do |
| `--last-boarding TIME` | leaves out flights whose gates close later, as tomorrow's. The default is the first 03:00 at or after `--at` |

The timetable may be `-`, for standard input. The exit code is 0 for an answer, even "stay
overnight", 2 for a mistake in the timetable or the options, and 3 if the output was lost.

## The timetable
The timetable is a text file with a line for each flight and each walk, as in examples/evening.txt.
A `#` starts a comment. A gate is written with its airport, and may be any named spot, such as the desk.

    #      name   from    closes departs to      due    delays and cancellation
    flight NE101  BOS/A1  15:45  16:00   ORD/B2  18:40  -5=10% +0=50% +25=38% cancelled=2%
    walk BOS/DESK BOS/A1 5   # minutes, either way
    walk ORD 20              # between any other two gates at ORD

- A flight's times are when its gate closes, when it departs and when it's due to land.
- Write all times on one clock, whatever the time zone. After midnight, add `+1`, as in `00:15+1`.
- A delay is in minutes after the due time, and ends when the passenger is off the plane.
- A flight's chances have up to four decimal places, and total 100% with its cancellation.
- A passenger has to reach a gate at least a minute before it closes. If a walk is needed and isn't
  given, the command asks for it.
- Walks aren't chained, so a short cut needs a line of its own. If DESK to A1 takes 2 minutes and A1
  to A2 takes 3, DESK to A2 still takes the airport's walk until you add `walk BOS/DESK BOS/A2 5`.

## Finer points

### A handout
The card has rows only for the listed delays, and planes don't land on those. Adding `--handout` to the
example prints a sheet with advice for any landing time, in place of all but the heading. It starts
like this:

    From BOS/DESK at 15:30 to SEA by 01:30+1

    Take NE205 at BOS/A7 (closes 16:05, walk 9 min): on time 89.82%, overnight 0.19%.
    Landing times are when you're off the plane.

    Flight  If it                         Then            Gate     Closes    Walk  On time  Overnight
    NE205   lands DEN 20:40 to 21:15      take NE310      DEN/B14  21:20    4 min   99.78%     <0.01%
            lands DEN 21:16 to 22:06      take NE320      DEN/C30  22:25   18 min   85.00%      0.02%
            lands DEN 22:07 to 23:25      take NE330      DEN/B14  23:30    4 min    0.00%      2.00%
            lands DEN 23:26 or later      stay overnight
            is cancelled                  take NE209      BOS/A7   17:15    0 min   63.75%      3.46%

It goes on through every flight that a row advises, even one that no listed delay leads to.

- A flight's rows cover every minute from its earliest listed landing on, and include both their ends.
- A landing before a flight's first row isn't covered. That row's connection can still be made, but
  there may be a better one.
- The odds still come from the listed delays alone.
- A handout may need a walk that the card doesn't, and then the command asks for it.
- Where there would be no card, `--handout` changes nothing.
- It takes about as long as a card. An airport's departures are searched once for each gate that the
  handout lands at, so a thousand such gates and 50,000 departures can take a few seconds.

### A full flight
With `--full NE320 --full NE310`, the odds and the advice are those that the timetable would give
without those two lines, and no walk is needed for them. The heading's second line names each once,
ordered character by character, so F10 is before F9:

    Left out as full: NE310, NE320

- Names are matched as `--first` matches them. One that isn't in the timetable is refused with exit
  code 2, and so is a `--first` that names a full flight.
- A flight that has gone, is cancelled or is tomorrow's may be named too. The count of tomorrow's
  flights doesn't change.

### When tonight ends
Without `--last-boarding`, tonight ends at the first 03:00 at or after the start. That's `03:00+1` for
`--at 22:00`, `03:00` for `--at 00:10+0`, and `03:00+2` for `--at 04:00+1`. So writing every time a day
later changes no odds or advice. A start at 03:00 sharp has no flights left tonight.

A late deadline doesn't lengthen tonight. But if a flight that's left out as tomorrow's isn't full, and
has some chance of landing at the destination by the deadline, the heading says how to count it:

    Left out as tomorrow's: 1 flight closing after 03:00+1
    A later flight may meet the deadline: try --last-boarding 06:00+1

The time is the deadline. The line is there even if the passenger couldn't reach that flight, and even
on a handout or with "Stay overnight". It never changes the odds, the advice or the exit code.

A card can take minutes to work out if `--last-boarding` lets it run through months of flights.

### A gate that isn't announced
A gate named TBA or TBD, in any case, may be anywhere. So the walk from `H/TBA` to `H/TBA` is the
airport's general walk, unless a line gives that very walk, as `walk H/TBA H/TBA 5` does. With neither,
the command asks for it. That also holds at the start and after a cancellation, and it counts as a
general walk for the warning below.

Any other placeholder, such as `TBC`, `?` or `TBA1`, is taken for one real gate, with no walk to itself.

## Typing mistakes, and those that still get by

### A mistyped gate
`walk ORD/B02 ORD/C7 40`, typed for B2, leaves B2 with the airport's general walk, as in `walk ORD 10`,
which may be too short. One list of walks serves every day, so the line isn't refused, and the gate
isn't guessed. The heading ends with a warning, and the odds, the advice and the exit code stand:

    Check the walks: no flight uses ORD/B02

- A gate is unused if it isn't the `--from` gate, and no flight in the timetable leaves from it or
  lands at it, even one that has gone, is cancelled, is full or is tomorrow's.
- The walks that count are the one from `--from` to the printed card's first flight, and those on the
  card. Where one takes the general walk's minutes, each unused gate that a walk line joins to either
  of its ends gets a line, even if it's a real gate that has no flight today.
- With `--handout`, the walks that count are the handout's, here and below.
- The lines are ordered by airport and then by gate, character by character, so B10 is before B9.

These slips still get no warning:
- A wrong gate that some flight uses, or that's the `--from` gate.
- A walk line with both gates wrong, with the wrong minutes, or left out. A file that's cut short, or
  joined to one with no final line break, can lose a digit or a line that way.
- A gate that's mistyped on a flight's line, if another flight uses the right one.
- A slip that isn't beside one of the printed card's general walks. It may still skew another first
  flight's odds, or hide a connection where the general walk is too long. With no card, there's no
  warning about walks at all.

### A mistyped airport
`SAE/N3`, typed for `SEA/N3` on a flight's line, cuts that flight off, and may lower the odds. The line
isn't refused, and the airport isn't guessed. The heading gets a warning, after its other lines but
before any "Check the walks", and the odds, the advice and the exit code stand:

    Check the airports: only one flight uses DNE, SAE

- It names each airport that just one flight leaves from or lands at, that no walk line names, and that
  isn't the `--from` or `--to` airport. They're ordered character by character.
- Every flight counts, even one that has gone, is cancelled, is full or is tomorrow's.
- It's in every answer that it applies to, even a handout or "Stay overnight".
- A real airport with just one flight is named too, unless it has a walk line, such as `walk MIA 10`.

These slips still get no warning:
- The same slip made twice, on two flights' lines or on a flight's and a walk's.
- A slip that gives another airport of the timetable or the trip.
- An airport that's mistyped only on a walk's line.

### A forgotten `+1`
A gate's closing time or an `--at` from 00:00 to 03:00, both included, has to say its day: `+0` for
this morning, `+1` for after midnight, and so on. Without one it's refused with exit code 2, whatever
`--last-boarding` is:

    odds: line 1: 00:15 needs its day: write 00:15+0 for this morning, or 00:15+1 for after midnight

Any other time without a day is today's, and an answer never prints `+0`. These slips still get by:
- A forgotten `+1` after 03:00. A flight written as `03:15 03:30 SEA/B2 05:00` left this morning, and
  is dropped without a word. `--at 03:15` offers flights that left last evening.
- The wrong day, such as `+0` for `+1`.
- A forgotten `+1` on any other time, if the times are still in order, as in `--at 08:00 --by 09:00`.

### A time zone
What follows a time's `+` is a number of days, and never a time zone. So a day with a leading zero, such
as `+01`, `+00` or `+0100`, is refused with exit code 2 like any other malformed time, in the options
and the timetable alike. `+0` and `+10` are days, and a delay may have leading zeros.

An offset with no leading zero still gets by. `23:00+1` meant as a time zone is read as tomorrow's
23:00, and `+10` and `+1000` are read as that many days.

## What's proved
These promises hold for every answer that the command works out. They share three limits:
- They take the timetable at its word. A flight has only its listed outcomes, and one flight's delay or
  cancellation doesn't make another's likelier.
- They cover the working out, from when the input has been read until the answer is put into words.
- They count a connection as impossible if the timetable has no walk for it.

**You can catch every flight that you're sent to.**
- Each first flight and each connection leaves time for the walk before its gate closes. On a handout,
  that holds even at a row's last minute.
- The walk is the one that the timetable gives, even from a gate to itself. From a gate named TBA or
  TBD, it's never just taken to be 0 minutes.
- Each of those flights is in the timetable, and is tonight's. None is named by `--full`, or is already
  cancelled, with `cancelled=100%`.

**No other choice would do better.**
- No other way of choosing among tonight's flights that aren't full or already cancelled is likelier to
  be on time, or as likely and less likely to strand you, unless it could see the future. You're told
  to stay only if no such flights could get you there.
- The advice doesn't see the future either. It depends only on where you are and what time it is. You
  learn of a delay on landing, and of a cancellation at that flight's gate, as it closes.
- Unless the command finds a later flight that may meet the deadline, no other `--last-boarding` gives
  any way of choosing flights a better chance of being on time.

**The odds that you're quoted are the odds that you get.**
- A flight's odds are exact, and count each of its outcomes and the advice that follows it. Its chances
  of being on time, late and stranded total exactly one.
- Following the card from any of its flights gives exactly that flight's odds.
- Each arrival time is listed once, in order, with exactly the chance that following the card gives it.
  Those chances and that of being stranded add up to the booked flight's odds, and total exactly one.
- A chance is rounded to "0.00%" only if it's impossible, and to "100.00%" only if it's certain.

**Your card or handout never runs out.**
- It starts with the booked flight, which is the advised one unless `--first` is given. It covers each
  flight that it advises, just once.
- A card has a row for every outcome of each of its flights.
- On a handout, exactly one row fits each minute from a flight's earliest listed landing on, and one
  fits a cancellation if that's listed. The row gives the best advice for that gate and minute. At the
  destination, it's right about whether that minute is on time.
- Where a flight is on both, the handout gives the same advice and odds for each of its rows on the
  card. The flights that those rows advise are on both too.

**The answer is for the trip that you asked about.**
- The odds and the advice come from the timetable as it was read, whether or not there's a warning.
  Only the flights that `--full` names count as full.
- Tonight ends at `--last-boarding`, or without that at the first 03:00 at or after the start. On the
  clock's last day, thousands of years off, it may end with the clock.
- A start from 00:00 to 03:00 that doesn't say its day gets no answer.

**You're warned of two kinds of likely slip.**
- Where a card or a handout relies on an airport's general walk, each unused gate with a walk line to
  either end of it gets one warning. No other gate gets any.
- In every answer, each airport that just one flight uses, and that no walk line, `--from` or `--to`
  names, is warned of once. No other airport is.

## What's only tested
These jobs have tests, but no proof:
- Reading the timetable and the options. That includes telling whether a time says its day and which
  spellings are the same name, refusing a closing time that needs its day or a day with a leading zero,
  dropping outcomes of 0%, and finding the flight that `--first` names.
- Answering good input, and refusing bad input with the right message.
- Asking for a missing walk, and not just passing over the flight that needs it.
- Giving the same answer when every time is written a day later.
- Giving just the answer for `--full` that deleting the flight's line would, below the heading, and
  asking for the same walks.
- Suggesting a later `--last-boarding` in the heading just when a later flight may meet the deadline.
- Ordering the warnings, and leaving the rest of the answer word for word the same without those about
  walks.
- Ordering the first flights, and breaking ties after the overnight chance.
- Ordering a card or a handout after its first flight, and leaving off the flights that no row advises.
- Ordering a handout's rows, giving neighboring minutes with the same advice one row, and asking for
  just the walks that it needs.
- Printing the answer: the heading, the "Book" and "Take" lines, which value goes in which cell, the
  "By then" totals, the digits of `--exact`, and rounding to the nearest.

Besides examples, two slow models check the command on generated days. One tries every choice, and
says what the recommendation, the first flights, the card and its warnings have to be, cell by cell.
The other follows the printed card through every way that the day could go, and says what the
arrivals have to be. Both check exact and rounded figures. A day has up to ten flights, and may have
early landings, ties, full flights, times after midnight, chances as fine as 0.0001%, and walks for a
whole airport, within one gate or to gates that no flight uses. It may have gates named TBA or TBD, or
mistyped airports. Days with no `--last-boarding` are run again a day later. Every minute of the day is
tried as a start and as a closing time. The first model also says what a handout and its warnings have
to be, by asking for the advice at each minute. A script runs 30,000 flights, a chain of 1,439
fallbacks and a busy hub with a distant deadline, and times each one's handout against its card. It
runs the 30,000 again with half of them full, and another 30,000 whose airports no other flight uses.

## What's checked at run time
A flight's chances total 100%, and it doesn't land before its gate closes. The proofs rely on both,
and a line that breaks either is refused. The command isn't proved to finish, or never to panic.

## Working on it
Before a change lands, run `stet prove --thorough` and then `stet test --thorough --scripts`. NOTES.md
has the rules that must always hold, and the smaller ones that this page leaves out.

Start reading at `answer` in src/main.stet. It reads the timetable and the trip, has src/plan.stet work
out the odds, and prints a heading and a body. Each claim is beside the code that it's about, and
src/strategy.stet proves that no other choice would do better. The longer proofs are in src/proofs.

A module's own tests are beside it. Those of the whole command are in src/command, where each subject
has a file of worked examples and a file of generated checks. src/days.tests generates the days,
src/model.tests has the slow models, and the scripts in test run the built program.

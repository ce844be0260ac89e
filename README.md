# Odds of Arriving Tonight

`odds` works out a connecting passenger's exact chances of arriving on time, late or not tonight,
counting the fallback flights after a missed connection or a cancellation. It recommends a first
flight, and prints a card that says what to do after each landing.

    stet release -o out/odds
    out/odds examples/evening.txt --from BOS/DESK --at 15:30 --to SEA --by 01:30+1

The quickest way, NE101, connects to Chicago's last flight, and comes out worst:

    Book NE205: on time 89.82%, overnight 0.19%.

    First flight  Gate  Closes  Departs  To   Due    On time    Late  Overnight
    NE205         A7    16:05   16:20    DEN  20:50   89.82%   9.99%      0.19%
    NE209         A7    17:15   17:30    DEN  22:00   63.75%  32.80%      3.46%
    NE101         A1    15:45   16:00    ORD  18:40   61.20%   0.20%     38.60%

    Fallback card for NE205
    Flight  If it              Chance  Then            Gate     Closes    Walk  On time  Overnight
    NE205   lands DEN 20:40       15%  take NE310      DEN/B14  21:20    4 min   99.78%     <0.01%
            lands DEN 20:50       55%  take NE310      DEN/B14  21:20    4 min   99.78%     <0.01%
            lands DEN 21:30       22%  take NE320      DEN/C30  22:25   18 min   85.00%      0.02%
            lands DEN 22:20        6%  take NE330      DEN/B14  23:30    4 min    0.00%      2.00%
            is cancelled           2%  take NE209      BOS/A7   17:15    0 min   63.75%      3.46%

The card goes on through every flight that may be needed, and the chance of each arrival time
follows it. "Overnight" means stranded, with no flight left tonight that could get there.

| Option | What it does |
|-|-|
| `--handout` | prints just a sheet to take along, with advice for any landing time |
| `--first FLIGHT` | prints the card and the arrivals, or the handout, for that first flight, in place of the best one |
| `--full FLIGHT` | leaves out a flight that has no seat for this passenger. Give it once for each |
| `--exact` | prints every digit. Rounded figures may not add up to 100.00%, but these do |
| `--last-boarding TIME` | leaves out flights whose gates close later, as tomorrow's. The default is the first 03:00 at or after `--at` |

The timetable may be `-`, for standard input. The exit code is 0 for an answer, even "stay
overnight", 2 for a mistake in the timetable or the options, and 3 if the output was lost.

## When tonight ends
Without `--last-boarding`, tonight ends at the first 03:00 at or after the start. That's `03:00+1` for
`--at 22:00`, `03:00` for `--at 00:10+0`, and `03:00+2` for `--at 04:00+1`. So writing every time a day
later changes no odds or advice. A start at 03:00 sharp has no flights left tonight.

A late deadline doesn't lengthen tonight. But if a flight that's left out as tomorrow's isn't full, and
has some chance of landing at the destination by the deadline, the heading says how to count it:

    Left out as tomorrow's: 1 flight closing after 03:00+1
    A later flight may meet the deadline: try --last-boarding 06:00+1

The time is the deadline. The line is there even if the passenger couldn't reach that flight, and even
on a handout or with "Stay overnight". It never changes the odds, the advice or the exit code.

## A handout
The card has rows only for the listed delays, and planes don't land on those. With `--handout`, the
heading is followed by this, in place of everything else:

    Take NE205 at BOS/A7 (closes 16:05, walk 9 min): on time 89.82%, overnight 0.19%.
    Landing times are when you're off the plane.

    Flight  If it                         Then            Gate     Closes    Walk  On time  Overnight
    NE205   lands DEN 20:40 to 21:15      take NE310      DEN/B14  21:20    4 min   99.78%     <0.01%
            lands DEN 21:16 to 22:06      take NE320      DEN/C30  22:25   18 min   85.00%      0.02%
            lands DEN 22:07 to 23:25      take NE330      DEN/B14  23:30    4 min    0.00%      2.00%
            lands DEN 23:26 or later      stay overnight
            is cancelled                  take NE209      BOS/A7   17:15    0 min   63.75%      3.46%

It goes on through every flight that a row advises, even one that no listed delay leads to.

- A flight's rows cover every minute from its earliest listed landing on, and include both their ends.
- A landing before a flight's first row isn't covered. That row's connection can still be made, but
  there may be a better one.
- The odds still come from the listed delays alone.
- A handout may need a walk that the card doesn't, and then the command asks for it.
- Where there would be no card, `--handout` changes nothing.
- It takes about as long as a card. An airport's departures are searched once for each gate that the
  handout lands at, so a thousand such gates and 50,000 departures can take a few seconds.

## A full flight
With `--full NE320 --full NE310`, the odds and the advice are those that the timetable would give
without those two lines, and no walk is needed for them. The heading's second line names each once,
ordered character by character, so F10 is before F9:

    Left out as full: NE310, NE320

- Names are matched as `--first` matches them. One that isn't in the timetable is refused with exit
  code 2, and so is a `--first` that names a full flight.
- A flight that has gone, is cancelled or is tomorrow's may be named too. The count of tomorrow's
  flights doesn't change.

## The timetable

    #      name   from    closes departs to      due    delays and cancellation
    flight NE101  BOS/A1  15:45  16:00   ORD/B2  18:40  -5=10% +0=50% +25=38% cancelled=2%
    walk BOS/DESK BOS/A1 5   # minutes, either way
    walk ORD 20              # between any other two gates at ORD

- Write all times on one clock, whatever the time zone. After midnight, add `+1`, as in `00:15+1`.
- A delay is in minutes after the due time, and ends when the passenger is off the plane.
- A flight's chances have up to four decimal places, and total 100% with its cancellation.
- A passenger has to reach a gate at least a minute before it closes. If a walk is needed and isn't
  given, the command asks for it.
- Walks aren't chained, so a short cut needs a line of its own. If DESK to A1 takes 2 minutes and A1
  to A2 takes 3, DESK to A2 still takes the airport's walk until you add `walk BOS/DESK BOS/A2 5`.

### A gate that isn't announced
A gate named TBA or TBD, in any case, may be anywhere. So the walk from `H/TBA` to `H/TBA` is the
airport's general walk, unless a line gives that very walk, as `walk H/TBA H/TBA 5` does. With neither,
the command asks for it. That also holds at the start and after a cancellation, and it counts as a
general walk for the warning below.

Any other placeholder, such as `TBC`, `?` or `TBA1`, is taken for one real gate, with no walk to itself.

### A mistyped gate
`walk ORD/B02 ORD/C7 40`, typed for B2, leaves B2 with the airport's general walk, as in `walk ORD 10`,
which may be too short. One list of walks serves every day, so the line isn't refused, and the gate
isn't guessed. The heading ends with a warning, and the odds, the advice and the exit code stand:

    Check the walks: no flight uses ORD/B02

- A gate is unused if it isn't the `--from` gate, and no flight in the timetable leaves from it or
  lands at it, even one that has gone, is cancelled, is full or is tomorrow's.
- The walks that count are the one from `--from` to the printed card's first flight, and those on the
  card. Where one takes the general walk's minutes, each unused gate that a walk line joins to either
  of its ends gets a line, even if it's a real gate that's idle today.
- With `--handout`, the walks that count are the handout's, here and below.
- The lines are ordered by airport and then by gate, character by character, so B10 is before B9.

These slips still get no warning:
- A wrong gate that some flight uses, or that's the `--from` gate.
- A walk line with both gates wrong, with the wrong minutes, or left out.
- A gate that's mistyped on a flight's line, if another flight uses the right one.
- A slip that isn't beside one of the printed card's general walks. It may still skew another first
  flight's odds, or hide a connection where the general walk is too long. With no card, there's no
  warning about walks at all.

### A mistyped airport
`SAE/N3`, typed for `SEA/N3` on a flight's line, cuts that flight off, and may lower the odds. The line
isn't refused, and the airport isn't guessed. The heading gets a warning, after its other lines but
before any "Check the walks", and the odds, the advice and the exit code stand:

    Check the airports: only one flight uses DNE, SAE

- It names each airport that just one flight leaves from or lands at, that no walk line names, and that
  isn't the `--from` or `--to` airport. They're ordered character by character.
- Every flight counts, even one that has gone, is cancelled, is full or is tomorrow's.
- It's in every answer that it applies to, even a handout or "Stay overnight".
- A real airport with just one flight is named too, unless it has a walk line, such as `walk MIA 10`.

These slips still get no warning:
- The same slip made twice, on two flights' lines or on a flight's and a walk's.
- A slip that gives another airport of the timetable or the trip.
- An airport that's mistyped only on a walk's line.

### A forgotten `+1`
A gate's closing time or an `--at` from 00:00 to 03:00, both included, has to say its day: `+0` for
this morning, `+1` for after midnight, and so on. Without one it's refused with exit code 2, whatever
`--last-boarding` is:

    odds: line 1: 00:15 needs its day: write 00:15+0 for this morning, or 00:15+1 for after midnight

Any other time without a day is today's, and an answer never prints `+0`. These slips still get by:
- A forgotten `+1` after 03:00. A flight written as `03:15 03:30 SEA/B2 05:00` left this morning, and
  is dropped without a word. `--at 03:15` offers flights that left last evening.
- The wrong day, such as `+0` for `+1`.
- A forgotten `+1` on any other time, if the times are still in order, as in `--at 08:00 --by 09:00`.

### A time zone
What follows a time's `+` is a number of days, and never a time zone. So a day with a leading zero, such
as `+01`, `+00` or `+0100`, is refused with exit code 2 like any other malformed time, in the options
and the timetable alike. `+0` and `+10` are days, and a delay may have leading zeros.

An offset with no leading zero still gets by. `23:00+1` meant as a time zone is read as tomorrow's
23:00, and `+10` and `+1000` are read as that many days.

## What's proved
These rules hold for every answer that the command works out. Their numbers are those in NOTES.md.
They share three limits:
- They take the timetable at its word. A flight has only its listed outcomes, and one flight's delay or
  cancellation doesn't make another's likelier.
- They cover the working out. Reading the input and printing the answer are only tested.
- They count a connection as impossible if the timetable has no walk for it. That the command asks for
  the walk, and doesn't just pass over that flight, is only tested.

1. **Time to connect.** Each first flight and each connection on the card leaves time for the walk
   before its gate closes. The walk is the one that the timetable gives, even from a gate to itself.
2. **No second sight.** The card's advice depends only on where the passenger is and what time it is.
   They learn of a delay on landing, and of a cancellation as the gate closes.
3. **The chances add up.** The chances of all arrival times and of being stranded total exactly one.
   So do each flight's chances of being on time, late and stranded.
4. **Nothing does better.** No other way of choosing among tonight's flights with a seat is likelier to
   be on time, or as likely and less likely to strand the passenger, unless it could see the future.
   They're told to stay only if no such flights could get them there (src/strategy.stet). A flight
   that's already cancelled isn't a choice, and is never a first flight or on the card.
5. **The quoted odds are those of following the card.**
   - A flight's odds are exact, and count each of its outcomes and the advice that follows it.
   - The card starts with the booked flight, which is the advised one unless `--first` is given. It
     lists each flight that it advises just once, with a row for every outcome. All of them are in
     the timetable, and are tonight's.
   - Following the card from any of its flights gives exactly that flight's odds.
   - Each arrival time is listed once, in order, with exactly the chance that following the card gives
     it. Those chances add up to the booked flight's odds.
6. **No false promises.** A chance is rounded to "0.00%" only if it's impossible, and to "100.00%"
   only if it's certain.
7. **Which gates get a warning.** Where a card or a handout relies on an airport's general walk, each
   unused gate with a walk line to either end of it gets one warning. No other gate gets any, so some
   slips get by (see "A mistyped gate").
8. **A warning changes no odds or advice.** These rules hold for the timetable as it was typed, with
   or without one.
9. **The start's day is never guessed.** A start from 00:00 to 03:00 that doesn't say its day gets no
   answer. For a closing time, that's only tested.
10. **One row fits, however late the plane lands.** A handout starts with the booked flight and its
    odds. For each of its flights, exactly one row fits each minute from the earliest listed landing
    on, and one fits a cancellation if that's listed. The row gives the best advice (rule 4) for that
    gate and minute. At the destination, it's right about whether that minute is on time.
11. **A row's last minute is soon enough.** Even then there's time for the walk before the next
    flight's gate closes. That flight is on the handout too, just once.
12. **The handout agrees with the card.** Where a flight is on both, the handout gives the same advice
    and odds for each of its rows on the card. The flights that those rows advise are on both too.
13. **No full flight.** A flight that `--full` names is never advised, listed as a first flight, or on
    a card or a handout. So by rule 5, no odds count on one.
14. **The best of the rest.** No other flight counts as full, and rule 4 holds among those that are left.
15. **When tonight ends.** It's at `--last-boarding`, or without that at the first 03:00 at or after
    the start, on whatever day. That the whole answer is the same a day later is only tested.
16. **An unannounced gate may be anywhere.** The walk from a gate named TBA or TBD to itself is the one
    on its own line, or else the airport's general walk. It's never just taken to be 0 minutes.
17. **No later flight goes unmentioned.** Unless a later flight is found that may meet the deadline, no
    other `--last-boarding` gives any way of choosing flights a better chance of being on time. That the
    heading then says so, and says so only then, is only tested.
18. **Which airports get a warning.** In every answer, each airport that just one flight uses, and that
    no walk line, `--from` or `--to` names, is warned of once. No other airport is, so some slips get by
    (see "A mistyped airport").

## What's only tested
- Reading the timetable and the options, telling whether a time says its day and which spellings are
  the same name, refusing a day with a leading zero, dropping outcomes of 0%, and finding the flight
  that `--first` names.
- That good input gets an answer, that bad input is refused with the right message, and that a missing
  walk is asked for.
- That `--full` gives just the answer that deleting the flight's line would, below the heading, and
  asks for the same walks.
- The order of the warnings, and that the rest of the answer is word for word the same without those
  about walks.
- The order of the first flights, and the tie-breaks after the overnight chance.
- The order of the card after its first flight, and that it has no flight that can't be needed.
- The order of a handout's rows and of its later flights, that neighboring minutes with the same
  advice share a row, that it has no flight that no row advises, and which walks it asks for.
- The printed text: the heading, the "Book" and "Take" lines, which value goes in which cell, the
  "By then" totals, the digits of `--exact`, and that rounding goes to the nearest.

Besides examples, two slow models check the command on generated days. One tries every choice, and
says what the recommendation, the first flights, the card and its warnings have to be, cell by cell.
The other follows the printed card through every way that the day could go, and says what the
arrivals have to be. Both check exact and rounded figures. A day has up to ten flights, and may have
early landings, ties, full flights, times after midnight, chances as fine as 0.0001%, and walks for a
whole airport, within one gate or to gates that no flight uses. It may have gates named TBA or TBD, or
mistyped airports. Days with no `--last-boarding` are run again a day later. Every minute of the day is
tried as a start and as a closing time. The first model also says what a handout and its warnings have
to be, by asking for the advice at each minute. A script runs 30,000 flights, a chain of 1,439
fallbacks and a busy hub with a distant deadline, and times each one's handout against its card. It
runs the 30,000 again with half of them full, and another 30,000 whose airports no other flight uses.

## What's checked at run time
A flight's chances total 100%, and it doesn't land before its gate closes. The proofs rely on both,
and a line that breaks either is refused. The command isn't proved to finish, or never to panic.

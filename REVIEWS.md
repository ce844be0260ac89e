# Reviews

## 2027-01-07, of eac69ec
**No bug was found.** These were tried on the built program:
- 6,000 random days of up to 22 flights, against a separate model in exact fractions. They had many
  ties, early landings, times around midnight and 03:00, `--full`, `--first` and `--last-boarding`.
  The first flights and their order, the cards, the arrivals and the handouts' minutes all matched.
- A connection with one minute to spare and with none, landing at the deadline, and a missing walk.
- `--full` repeated, empty, mistyped, with control characters, with `--first`, and on every first flight.
- Odd chances and delays, accented names, a byte-order mark, CR and CR LF. No-break spaces, UTF-16, an
  empty file, the same timetable twice and the program's own output are all refused with exit code 2.
- 100,000 flights, 30,000 among three airports, a week's flights, 180 delays for each flight, and a
  chain of 1,619 fallbacks. Each took under two seconds, with `--handout` or `--exact` too.

### For the owner to decide
These aren't bugs, but each could hurt a passenger, and each exits with 0. README.md or NOTES.md names
all but the first. `evening.txt` is the example, with README.md's trip, where NE205 has 89.82%.

1. **A mistyped airport on a flight's line gets no warning.** In `evening.txt`, `SAE/N3` for NE310's
   `SEA/N3` drops that flight from the card, and quotes 79.48%. So does `DNE/B14` for its `DEN/B14`.
   Should an airport that only one line names get a warning?
2. **Some slips in a walk promise a connection that can't be made.** Take these lines, with
   `--from A/1 --at 09:00 --to Z --by 14:00`:

       flight R A/1  10:00 10:15 H/B2 12:00 +0=100%
       flight X H/C7 12:30 12:40 Z/1  13:00 +0=100%
       walk H 10
       walk H/B2 H/C7 40

   The answer is rightly to stay overnight. With the last line typed as `walk H/B02 H/C07 40` or
   `walk HH/B2 HH/C7 40`, or left out, it's "Book R: on time 100.00%", with no warning. The other way
   round, `walk H 40` with `walk H/B02 H/C7 10` says to stay overnight, also with no warning.
3. **A file cut short can still be read.** `evening.txt` cut within its last line, at `walk DEN 1`,
   quotes 94.92%. It's a walk with the wrong minutes.
4. **A forgotten or wrong day can strand a passenger.** With `--at 22:00 --by 06:00+1`, a lone flight
   that closes at `03:15` or `00:15+0` is dropped without a word, and the answer is to stay overnight.
   `--at 03:15`, meant as after midnight, books a flight that closed at 21:00.
5. **Tonight ends at 03:00, whatever the deadline.** With that trip, a sure flight that closes at
   `03:15+1` and lands at `05:00+1` gets "No flight can get to Z tonight. Stay overnight." The heading
   does count it as tomorrow's, but doesn't say that it would meet the deadline, or name the option.
6. **Any chance of being on time beats any risk.** A flight that's 1% on time and 99% overnight is
   booked ahead of one that's sure to land a minute late. Both are in the table.
7. **A handout says "Take" for a dead end that `--first` names,** as in "Take R …: on time 0.00%,
   overnight 100.00%", and doesn't mention that another flight is sure to be on time.
8. **A handout has no row for a landing before the earliest listed one.** If that's 12:00, a passenger
   who's off at 11:55 isn't told of an on-time flight that closes at 11:58, only of a late one.

## 2027-01-07, of cc4f861
**No bug was found.** This review looked where the one above didn't, on the built program:
- 4,000 random days with few walks, adding each walk as it was asked for. No walk that wasn't asked
  for could change the odds or the advice, at 0 minutes or at 999, and shuffling the lines changed
  nothing. The Walk column and the warnings of 3,686 cards and handouts matched a separate model.
- 20,000 copies of `evening.txt` with huge numbers, control characters or damaged words. Each got an
  answer or a one-line refusal, and none panicked.
- 3,731 characters that have a case or a composed form, respelled in an airport's name. Each still
  connected, and `--first` took back a flight's name as it was printed.
- A timetable through links, a named pipe and a slow pipe, under odd file names, and replaced by
  renaming during 500 runs. A broken link, a folder and closed input exit with 2. An answer that's
  written to a full disk exits with 3, though `--help` exits with 101 there.
- 597,000 walks beside 20,000 flights took a second. A month's 30,000 flights, all counted as
  tonight's, took three.

### For the owner to decide
These go on from the list above, and each exits with 0. README.md or NOTES.md names 10 to 12.

9. **After `--at 00:10+0`, tonight lasts 27 hours, which hides the overnight chance.** Take these
   lines, with `--from A/1 --at 00:10+0 --to Z --by 02:30`:

       flight N A/1 00:40+0 00:55 Z/1 02:00 +0=50% cancelled=50%
       flight M A/1 21:00   21:15 Z/1 23:00 +0=100%

   It says "overnight 0.00%", though half the time the passenger waits until 21:00. With every time
   written as `+1`, or with `--last-boarding 03:00`, it says "overnight 50.00%". This follows from the
   default of `03:00+1`, and a case in examples.jsonl expects it of a gate that closes at 03:01.
   Should tonight end at the first 03:00 from the start on?
10. **README.md's other slips also promise a connection that can't be made.** Take the lines of 2, and
    add a flight that left H/B2 at 06:00. With R's gate typed as `H/B02`, it's "Book R: on time
    100.00%", with no warning. So it is if the walk names the wrong gate, and some flight uses that.
    And if a direct flight is booked, R is listed at 100.00% with no warning of `walk H/B02 H/C7 40`.
11. **A walk that isn't chained can be too short, as well as too long.** Replace the last line of 2
    with `walk H/B2 H/C6 40` and `walk H/C6 H/C7 1`, where some flight uses C6. Then C7 is 10 minutes
    away, though the gate next to it is 40, and R is booked at 100.00% with no warning.
12. **A placeholder counts as one gate.** Landing at `H/TBA` at 12:00 connects to a flight that closes
    at `H/TBA` at 12:01, with "0 min" and 100.00%, despite `walk H 45`.
13. **A time zone's offset is read as days.** `--by 23:00+01` is tomorrow's 23:00, and `23:00+0100` is
    100 days off. `evening.txt` then quotes 99.81% on time, where `--by 23:00` has 0.00%. The heading
    does show the day.
14. **Joining files can lose a line.** If `evening.txt` has no final line break, `cat` puts the next
    file's first line into its last comment. If that's `walk DEN/B10 DEN/C30 60`, the quote stays at
    89.82%, and should fall to 71.12%.
15. **A card takes minutes if `--last-boarding` is months away.** Take 32 flights a day, every half
    hour from one gate to the destination, each with five delays and `cancelled=2%`. With them all
    counted as tonight's, 30 days take 1 s, 90 take 28 s, and 180 (5,760 flights) take 203 s. That
    last handout takes 7 s, and the card takes 0.02 s with the default last boarding. It isn't counted
    as a bug, since a desk is unlikely to make tonight last for months.

# Reviews

## 2027-01-07, of eac69ec
**No bug was found.** These were tried on the built program:
- 6,000 random days of up to 22 flights, against a separate model in exact fractions. They had many
  ties, early landings, times around midnight and 03:00, `--full`, `--first` and `--last-boarding`.
  The first flights and their order, the cards, the arrivals and the handouts' minutes all matched.
- A connection with one minute to spare and with none, landing at the deadline, and a missing walk.
- `--full` repeated, empty, mistyped, with control characters, with `--first`, and on every first flight.
- Odd chances and delays, accented names, a byte-order mark, CR and CR LF. No-break spaces, UTF-16, an
  empty file, the same timetable twice and the program's own output are all refused with exit code 2.
- 100,000 flights, 30,000 among three airports, a week's flights, 180 delays for each flight, and a
  chain of 1,619 fallbacks. Each took under two seconds, with `--handout` or `--exact` too.

### For the owner to decide
These aren't bugs, but each could hurt a passenger, and each exits with 0. README.md or NOTES.md names
all but the first. `evening.txt` is the example, with README.md's trip, where NE205 has 89.82%.

1. **A mistyped airport on a flight's line gets no warning.** In `evening.txt`, `SAE/N3` for NE310's
   `SEA/N3` drops that flight from the card, and quotes 79.48%. So does `DNE/B14` for its `DEN/B14`.
   Should an airport that only one line names get a warning?
2. **Some slips in a walk promise a connection that can't be made.** Take these lines, with
   `--from A/1 --at 09:00 --to Z --by 14:00`:

       flight R A/1  10:00 10:15 H/B2 12:00 +0=100%
       flight X H/C7 12:30 12:40 Z/1  13:00 +0=100%
       walk H 10
       walk H/B2 H/C7 40

   The answer is rightly to stay overnight. With the last line typed as `walk H/B02 H/C07 40` or
   `walk HH/B2 HH/C7 40`, or left out, it's "Book R: on time 100.00%", with no warning. The other way
   round, `walk H 40` with `walk H/B02 H/C7 10` says to stay overnight, also with no warning.
3. **A file cut short can still be read.** `evening.txt` cut within its last line, at `walk DEN 1`,
   quotes 94.92%. It's a walk with the wrong minutes.
4. **A forgotten or wrong day can strand a passenger.** With `--at 22:00 --by 06:00+1`, a lone flight
   that closes at `03:15` or `00:15+0` is dropped without a word, and the answer is to stay overnight.
   `--at 03:15`, meant as after midnight, books a flight that closed at 21:00.
5. **Tonight ends at 03:00, whatever the deadline.** With that trip, a sure flight that closes at
   `03:15+1` and lands at `05:00+1` gets "No flight can get to Z tonight. Stay overnight." The heading
   does count it as tomorrow's, but doesn't say that it would meet the deadline, or name the option.
6. **Any chance of being on time beats any risk.** A flight that's 1% on time and 99% overnight is
   booked ahead of one that's sure to land a minute late. Both are in the table.
7. **A handout says "Take" for a dead end that `--first` names,** as in "Take R …: on time 0.00%,
   overnight 100.00%", and doesn't mention that another flight is sure to be on time.
8. **A handout has no row for a landing before the earliest listed one.** If that's 12:00, a passenger
   who's off at 11:55 isn't told of an on-time flight that closes at 11:58, only of a late one.

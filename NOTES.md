# Notes

## Open questions about the spec
- **Does a late flight hold its gate open?** Taken as no. A delay moves only the landing, so nobody is sent running for a flight in the hope that it's late too.
- **When does the passenger hear of a cancellation?** Taken as the worst case: at that flight's gate, at the minute it closes. Any flight that closed meanwhile is gone.
- **What is "overnight"?** Taken as being stranded: no flight of tonight's can still get the passenger there. An arrival after the deadline is "late", even after midnight. The spec doesn't say when tonight ends, so that's an option, and 03:00 by default. So a flight that lands a day late shows 0% overnight, and after 03:00+1 the command needs `--last-boarding`.
- **Should a deadline after 03:00 make tonight longer?** Taken as no. With `--by 09:00+1`, a flight that closes at 03:30+1 is left out even if it alone would be on time, and the heading counts it. The default could instead be the later of 03:00 and the deadline.
- **What is "best"?** Taken as the highest chance of being on time, even if another flight has a lower chance of a night at the airport. Both chances are printed, so the desk can overrule it. At the extreme, 1% on time and 99% overnight beats a sure arrival that's one minute late.
- **Should walks be chained?** Taken as no, since a walk that's too short is the worse mistake. If DESK to A1 takes 2 minutes, A1 to A2 takes 3 and the airport's walk is 20, then DESK to A2 takes 20. So a passenger may be told to stay overnight who could have connected, or be sent to an almost surely cancelled flight at A1 as a short cut.
- **Should a walk to a gate that no flight uses be refused?** Taken as no, so that one list of walks serves every day. But a mistyped gate then goes unnoticed: `walk ORD/B02 ORD/C7 40` leaves B2 with the airport's walk, which may be too short.
- **Should a forgotten `+1` be guessed?** Taken as no. A flight written as `00:15 00:30 … 01:50` left this morning, and is dropped without a word. `--at 00:30` is this morning too, so flights that left last evening are offered. A warning would also fire on real morning flights.
- **Must every airport's walks be given?** Taken as yes, wherever two flights could connect on the way to the destination, even if this passenger can't get to them. The command could ask only about flights that the passenger can reach.
- **Time zones** aren't mentioned, so all times are taken to be on one clock.

## Rules that must always hold
1. I'm never sent to a flight unless I can walk to its gate before it closes.
2. My advice depends only on where I am and what time it is, never on a delay or a cancellation that I couldn't know of yet.
3. The chances of all my arrival times and of being stranded total exactly one.
4. No other flight that I could catch tonight gives me a better chance of being on time, and I'm not told to give up while one could still get me there.
5. The odds that I'm quoted are the odds that I get by following the card.
6. I'm never shown 100% for something that might not happen, or 0% for something that might.

## Other rules
- Landing exactly at the deadline is on time.
- Flights with the same chance of being on time are ranked by the lower overnight chance, then the earlier average arrival, then fewer flights tried on average, then the earlier gate closing, then the name. The order of the timetable's lines never matters.
- The passenger can switch to any flight that they can reach, on any airline, and there's always a seat.
- Every first flight that can be caught is listed, even a dead end, but one with no chance of arriving is never advised.
- A flight with `cancelled=100%` can't be caught, so it's never listed or advised.
- The journey ends at the first landing at the destination airport, with no walk.
- Staying at one gate takes no time, unless a walk from that gate to itself is given. Walks aren't chained through a third gate, and there are none between airports.
- A missing walk is asked for one at a time, and may be for a flight that this passenger would turn out not to need.
- Names ignore case, invisible characters and how an accent was typed, and are printed in capitals. The accents themselves count, even the dot on a Turkish İ. Each flight needs a name of its own, even two legs with one flight number.
- A line, and any comment on it, ends at any of Unicode's line breaks, even a CR by itself.
- A starting gate or a destination that the timetable never names is refused as a likely typing mistake. So is a deadline or a last boarding that's before the start.
- A flight may land early, but not before it departs. An outcome with a chance of 0% is ignored.

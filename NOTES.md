# Notes

## Open questions about the spec
None.

## Rules that must always hold
1. I'm never sent to a flight unless I can walk to its gate before it closes, even at the last minute of a handout's row.
2. I'm never assumed to be at my next gate just because both gates are TBA or both are TBD.
3. I'm never sent to a flight that the desk has said is full, and my odds never count on one.
4. No other flight with a seat that I could catch tonight gives me a better chance of being on time, and I'm not told to give up while one could still get me there.
5. My advice depends only on where I am and what time it is, never on a delay or a cancellation that I couldn't know of yet.
6. If a later `--last-boarding` would raise my best chance of being on time, I'm told so.
7. The odds that I'm quoted are the odds that I get by following the card.
8. The chances of all my arrival times and of being stranded total exactly one.
9. I'm never shown 100% for something that might not happen, or 0% for something that might.
10. My handout covers every flight that it advises. At whatever minute I'm off one, from its earliest listed landing on, exactly one row fits, and it gives the best advice for that gate and minute. Wherever the card has a row, the two give the same advice and odds.
11. The day of a closing time or a start from 00:00 to 03:00 is never guessed.
12. Unless I give `--last-boarding`, writing every time a day later changes none of my odds or advice.
13. If my card or handout relies on an airport's general walk, I'm told of every unused gate that has a walk to either end of it, and of no other.
14. I'm told of every airport that just one flight uses and that no walk line, `--from` or `--to` names, and of no other.
15. A warning never changes my odds or my advice.

## Other rules
- A late flight doesn't hold its gate. A delay moves only the landing.
- The journey ends at the first landing at the destination airport, with no walk.
- Landing exactly at the deadline is on time. Any arrival after it is late, even by a day.
- The chance of being on time comes first, even if another flight is far less likely to strand the passenger. Ties go to the lower overnight chance, then the earlier average arrival, then fewer flights tried on average, then the earlier gate closing, then the name. The order of the timetable's lines never matters.
- The passenger can switch to any flight with a seat that they can reach, on any airline.
- Every first flight that can be caught is listed, even a dead end, but one with no chance of arriving is never advised.
- A handout's "Take" line gives just the flight and its odds, even if it can't meet the deadline or `--first` names a dead end.
- Staying at one announced gate takes no time, unless a walk from that gate to itself is given. There are no walks between airports.
- A missing walk is asked for one at a time, and may be one that this passenger can't get to.
- A starting gate or a destination that the timetable never names, even for a full flight, is refused as a likely typing mistake. So is a deadline or a last boarding that's before the start.
- Names ignore case, invisible characters and how an accent was typed, and are printed in capitals. The accents themselves count, even the dot on a Turkish İ. Each flight needs a name of its own, even two legs with one flight number.
- A line, and any comment on it, ends at any of Unicode's line breaks, even a CR by itself.
- A flight may land early, but not before it departs. An outcome with a chance of 0% is ignored.
- The clock ends at 04:15+2982616. With that very deadline no landing can be late, so a handout has no `arrive late` row. For a start after that day's 03:00, tonight ends with the clock.

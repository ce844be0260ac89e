# Notes

## Open questions about the spec
- **Does a late flight hold its gate open?** Taken as no. A delay moves only the landing, so nobody is sent running for a flight in the hope that it's late too.
- **When does the passenger hear of a cancellation?** Taken as the worst case: at that flight's gate, at the minute it closes. Any flight that closed meanwhile is gone.
- **What is "overnight"?** Taken as being stranded: no flight of tonight's can still get the passenger there. An arrival after the deadline is "late", even after midnight. The spec doesn't say when tonight ends, so that's an option, and 03:00 by default.
- **What is "best"?** Taken as the highest chance of being on time, even if another flight has a lower chance of a night at the airport. Both chances are printed, so the desk can overrule it.
- **Time zones** aren't mentioned, so all times are taken to be on one clock.

## Rules that must always hold
1. I'm never sent to a flight unless I can walk to its gate before it closes.
2. My advice depends only on where I am and what time it is, never on a delay or a cancellation that I couldn't know of yet.
3. The chances of all my arrival times and of being stranded total exactly one.
4. No other flight that I could catch gives me a better chance of being on time, and I'm not told to give up while one could still get me there.
5. The odds that I'm quoted are the odds that I get by following the card.
6. I'm never shown 100% for something that might not happen, or 0% for something that might.

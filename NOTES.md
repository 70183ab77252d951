# Notes

## Open questions
- **Is a call before the person is back forced if their required turnaround is 0?** SPEC.md calls it wholly forced, but also flags a call only when its rest is below what's required. It isn't flagged: the rest is 0, and so is the shortfall.
- **Is the second half of a split day a forced call?** SPEC.md measures to "the next call" and has no exception, so it is, if the gap is short. So is the later of two calls that differ by a few minutes, as when a revised sheet is kept beside the original: it's wholly forced. The alternative is to treat shifts that overlap on one date as one.
- **Should a name that the lookup doesn't know put other people's calls in doubt?** It doesn't. If Ann is misspelled as Anne on one sheet, that line is UNCHECKED, but Ann's next call is measured from an older wrap and can be passed. The alternative is to treat the line like an unreadable sheet, so that one unknown extra leaves the whole crew UNCHECKED.
- **How far from base could a location on an unreadable sheet be?** No farther than the farthest in the travel table, or one bad sheet would put every later call in doubt. So if correcting a sheet adds a farther location to the table, a call that was ok can turn out forced.

## What must always hold
1. My rest runs from my last wrap, plus the travel back, to my next call. It's never negative, and if I'm called before I'm back, I'm short by my whole turnaround.
2. My call is flagged exactly when my rest is below my required turnaround, and I'm short by the difference.
3. Overnight shoots, wraps after midnight, days off and clock changes don't make my rest look longer or shorter than it was.
4. A sheet that can't be read is named in the report, and no call that depends on it is passed as fine.
5. Nothing is written outside the report folder.
6. No call is passed as fine on the strength of a time that's refused because it could mean two things.
7. Wherever a run stops, a summary that doesn't say UNFINISHED is from the same run as every report that it counts. This leaves out runs that overlap in one report folder.

## Other rules
- If a person's shifts overlap, their rest begins when they're back from all of them.
- A wrap that's equal to its call makes the sheet unreadable, since it could mean no work or 24 hours. A blank wrap does too.
- A line that has both a call before 3:00 and a missing AM or PM is refused for its call.
- A time that the clocks skip or repeat is read in the crew's favor: the earlier instant for a call, and the later for a wrap.
- All the sheets are in one time zone, wherever their locations are.
- An unreadable sheet puts a call in doubt if it's dated from the person's previous sheet to the day of the call, or on any day up to a first call. So does any other that could hold an earlier call with a later return, counting a wrap as late as 47:59 and the longest travel in the table. One with no date puts every call in doubt, and is named in every day's report.
- A sheet with a header and no lines is a day with no calls. A day with no sheet is a day off, and gets no report.
- A travel table that gives one location two different times is refused.
- The report folder is made if it's missing. Each run replaces its reports, and removes nothing.
- Each report is saved whole. The summary is the only file that a run saves twice, and if its first save fails, no report changes.
- A cell that a spreadsheet would run as a formula gets a ' before it.

# Notes

## Open questions
None.

## What must always hold
1. My rest runs from my last wrap, plus the travel back, to my next call. It's never negative, and if I'm called before I'm back, I'm short by my whole turnaround.
2. My call is flagged exactly when my rest is below my required turnaround, and I'm short by the difference.
3. Overnight shoots, wraps after midnight, days off and clock changes don't make my rest look longer or shorter than it was.
4. A sheet that can't be read is named in the report, and no call that depends on it is passed as fine.
5. Nothing is written outside the report folder.
6. No call is passed as fine on the strength of a time that's refused because it could mean two things.
7. Wherever a run stops, a summary that doesn't say UNFINISHED is from the same run as every report that it counts. This leaves out runs that overlap in one report folder.

## Other rules
- Someone whose required turnaround is 0 is never flagged, even if they're called before they're back.
- Every line is a call, so a short gap in a split day is forced. A working day belongs on one line.
- A name that the lookup doesn't know puts nobody else in doubt.
- An unreadable sheet holds no location farther than the travel table's farthest.
- If a person's shifts overlap, their rest begins when they're back from all of them.
- A wrap that's equal to its call makes the sheet unreadable, since it could mean no work or 24 hours. A blank wrap does too.
- A line that has both a call before 3:00 and a missing AM or PM is refused for its call.
- A time that the clocks skip or repeat is read in the crew's favor: the earlier instant for a call, and the later for a wrap.
- All the sheets are in one time zone, wherever their locations are.
- An unreadable sheet puts a call in doubt if it's dated from the person's previous sheet to the day of the call, or on any day up to a first call. So does any other that could hold an earlier call with a later return, counting a wrap as late as 47:59 and the longest travel in the table. One with no date puts every call in doubt, and is named in every day's report.
- A sheet with a header and no lines is a day with no calls. A day with no sheet is a day off, and gets no report.
- A travel table that gives one location two different times is refused.
- The report folder is made if it's missing. Each run replaces its reports, and removes nothing.
- Each report is saved whole. The summary is the only file that a run saves twice, and if its first save fails, no report changes.
- A cell that a spreadsheet would run as a formula gets a ' before it.

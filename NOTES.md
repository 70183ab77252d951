# Notes

## Open questions
None.

## What must always hold
1. My rest runs from my last wrap, plus the travel back, to my next call. It's never negative, and if I'm called before I'm back, I'm short by my whole turnaround.
2. My call is flagged exactly when my rest is below my required turnaround, and I'm short by the difference.
3. Overnight shoots, wraps after midnight, days off and clock changes don't make my rest look longer or shorter than it was.
4. A sheet or a line that can't be read is named in the report, and no call that depends on it is passed as fine.
5. Nothing is written outside the report folder.
6. No call is passed as fine on the strength of a time that's refused because it could mean two things.
7. Wherever a run stops, a summary that doesn't say UNFINISHED is from the same run as every report that it counts. This leaves out runs that overlap in one report folder.
8. However a bad line's times or location are corrected, or a blank wrap is filled in, no call that was passed as fine turns out to be forced. This leaves out the limit that README.md gives for a call that's due 0.
9. An open line, or a bad line that belongs to one person, changes nobody else's verdict.
10. A folder with only good lines and readable sheets gets no `BAD LINE`, `INCOMPLETE` or note of doubt.
11. Adding Thumbs.db, or a workbook or PDF copy that has its sheet's name, changes no report.
12. No `.csv` file is passed over, unless its name begins with a dot that no date follows.
13. A file whose name begins with a date is read or named in the report, unless it's a copy of a `.csv` file that is.
14. Swapping one of README.md's quotes or dashes for another, in a name or a location, changes no verdict, if the lookup gives the same answer.
15. No call is read from a line with a line break in its name.

## Other rules
- Someone whose required turnaround is 0 is never flagged, even if they're called before they're back.
- Every good or open line is a call, so a short gap in a split day is forced. A working day belongs on one line.
- A name with no dot is compared whole, so `2027-03-02` is a copy of `2027-03-02.csv`.
- A `.csv` file needn't be readable to have copies, and iCloud's stand-in for one has them too. A subfolder has none, whatever its name.
- A sheet is unreadable only for a fault in its name, its header or the file itself. Text that isn't valid CSV, such as a stray or unclosed quote, is a fault in the file.
- An off line has a name, a call of OFF, N/C or HOLD in any case, a blank wrap and as many cells as the header. It isn't a call, gets no row and puts nobody in doubt, whatever its location and whether or not the lookup knows the name.
- A CR or an LF in any line's name, or in an off line's location, makes a bad line, even if the line is otherwise blank. Its reason says that a cell holds a line break, whatever else is wrong with it.
- An open line is good but for its blank wrap. Its call is judged, and no rest is measured from it. Even as a repeat, it puts that person's later calls in doubt, except those measured from a return at or after 47:59 on its sheet's date plus its own travel.
- Any other line that isn't good or blank is a bad line. It isn't a call, and it puts the calls of the person it names in doubt as an unreadable sheet of its date would.
- A bad line could be anybody's, and puts everyone in doubt, if it has the wrong number of cells, any of its cells holds a CR or an LF, or its name is blank or unknown to the lookup on its sheet's date. An unknown name on any other line puts nobody else in doubt.
- A call's note names one cause of doubt: an unreadable sheet, or else a bad line that could be anybody's, or else one of the person's own, each the first by sheet name and line. Failing those, it's the open line that allows the latest return.
- A line's number is that of the line of the file on which it begins.
- An unreadable sheet or a bad line holds no location farther than the travel table's farthest.
- If a person's shifts overlap, their rest begins when they're back from all of them.
- A wrap that's equal to its call makes a bad line, since it could mean no work or 24 hours.
- A line that has both a call before 3:00 and a missing AM or PM is refused for its call.
- A time that the clocks skip or repeat is read in the crew's favor: the earlier instant for a call, and the later for a wrap.
- All the sheets are in one time zone, wherever their locations are.
- An unreadable sheet puts a call in doubt if it's dated from the person's previous sheet to the day of the call, or on any day up to a first call. So does any other that could hold an earlier call with a later return, counting a wrap as late as 47:59 and the longest travel in the table. One with no date puts every call in doubt, and is named in every day's report.
- A sheet with a header and no lines is a day with no calls. A day with no sheet is a day off, and gets no report.
- A travel table that gives one location two different times is refused, even under two spellings that match, such as `Halle "A"` and `Halle 'A'`.
- The report folder is made if it's missing. Each run replaces its reports, and removes nothing.
- Each report is saved whole. The summary is the only file that a run saves twice, and if its first save fails, no report changes.
- A cell that a spreadsheet would run as a formula gets a ' before it.

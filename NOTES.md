# Notes

## What must always hold
1. My rest runs from my last wrap, plus the travel back, to my next call. It's never negative, and if I'm called before I'm back, I'm short by my whole turnaround.
2. My call is flagged exactly when my rest is below my required turnaround, and I'm short by the difference. So if I'm due 0, it's never flagged.
3. Overnight shoots, wraps after midnight, days off and clock changes don't make my rest look longer or shorter than it was.
4. A sheet or a line that can't be read is named in the report, and no call that depends on it is passed as fine.
5. Nothing is written outside the report folder.
6. No call is passed as fine on the strength of a time that's refused because it could mean two things.
7. Wherever a run stops, each report is whole, and a summary that doesn't say UNFINISHED is from the same run as every report that it counts. This leaves out runs that overlap in one report folder.
8. However a bad line's times or location are corrected, or a blank wrap is filled in, no call that was passed as fine turns out to be forced. There's one exception. A call that's due 0 can be `ok` during another shift that runs past all that an earlier date's bad line or unreadable sheet could hold. If that's corrected to list the very same call, and more is due on its date, the `ok` becomes a `REPEAT` of a `FORCED` call.
9. An open line, or a bad line that belongs to one person, changes nobody else's verdict.
10. A folder with only good lines and readable sheets gets no `BAD LINE`, `INCOMPLETE` or note of doubt.
11. Everything in the folder is read or named in the report, except for three kinds of thing, and adding those changes no report. They are anything whose name begins with a dot that no date follows, a copy of a `.csv` file, and a file such as Thumbs.db whose name neither begins with a date nor ends with `.csv`.
12. Swapping one of the quotes or dashes below for another, in a name or a location, changes no verdict, if the lookup gives the same answer.
13. A CR or an LF in any line's name, or in an off line's location, makes a bad line and never a call, even if the line is otherwise blank. Its reason says that a cell holds a line break, whatever else is wrong with it.

## Other rules

### Files
- A copy is a dated file that isn't a `.csv` file, and whose name is the same as one's up to its last dot, or is that whole name with more after it. Case, a leading dot and a final `.icloud` are ignored, and a name with no dot is compared whole. So `2027-03-02` and `2027-03-02.csv.bak` are copies of `2027-03-02.csv`.
- `.csv` may be in any case. A hidden sheet such as `.2027-03-02.csv` is unreadable, and so is iCloud's stand-in, `.2027-03-02.csv.icloud`. An unreadable `.csv` file or stand-in still has copies, but a subfolder has none.
- A link that stays inside the folder counts as what it leads to. Any other link, or anything that can't be told from a folder, is never passed over unless it's hidden with no date. A subfolder or such a link is refused for what it is, whatever its name.
- A sheet with a header and no lines is a day with no calls. A day with no sheet gets no report.

### Lines
- An off line needs a name and as many cells as the header. Its call may be in any case, its location may be anything, and the lookup needn't know the name. O/C makes a bad line, since that person may have worked.
- A bad line could be anybody's if it has the wrong number of cells, any of its cells holds a CR or an LF, or its name is blank or unknown to the lookup on its sheet's date. An unknown name on any other line puts nobody else in doubt.
- A wrap that's equal to its call makes a bad line, since it could mean no work or 24 hours.
- A line that has both a call before 3:00 and a missing AM or PM is refused for its call.
- A line's number is that of the line of the file on which it begins.

### Names
- These count as one quote: `` ' " ‘ ’ ‚ ‛ “ ” „ ‟ « » ‹ › ′ ″ ＇ ＂ ´ ʼ ʻ ` ``
- These count as one dash: `- ‐ ‑ ‒ – — ― − ﹘ ﹣ －`
- The Turkish ı counts as an i. A missing mark, or a space beside one, makes another name. The reports keep the sheet's spelling.
- A travel table that gives one location two different times is refused, even under two spellings that match.

### Rest
- If a person's shifts overlap, their rest begins when they're back from all of them.
- Of the lines that list one call, the one with the longest required turnaround is judged, or the first if they tie.
- All the sheets are in one time zone. A time that the clocks skip or repeat is read in the crew's favor: the earlier instant for a call, and the later for a wrap.

### Doubt
- An unreadable sheet puts a call in doubt if it's dated from the person's previous sheet (or the call's own, if that's older) to the day of the call, or on any day up to a first call. So does any other that could hold an earlier call with a later return, counting a wrap as late as 47:59 and the longest travel in the table. One with no date puts every call in doubt, and is named in every day's report.
- A bad line puts its person's calls in doubt, or everyone's, as an unreadable sheet of its date would.
- No rest is measured from an open line. Even as a repeat, it puts that person's later calls in doubt, except those measured from a return at or after 47:59 on its sheet's date plus its own travel.
- A call's note names one cause of doubt: an unreadable sheet, or else a bad line that could be anybody's, or else one of the person's own, each the first by sheet name and line. Failing those, it's the open line that allows the latest return.

### Reports
- The report folder is made if it's missing, and a run removes nothing from it.
- A call is in the report for its sheet's date, even if it's after midnight. An open call's note says `no wrap yet`.
- A cell that a spreadsheet would run as a formula gets a ' before it.

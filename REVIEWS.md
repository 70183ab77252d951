# Reviews

## 2027-01-07, at 3b7226e

**No bug found.** Some gaps can hide a forced call, and are listed below for the owner to decide.

### What was tried
All of it was run through the built demo, with its lookup changed for calls that are due 0.
- 1,500 random shoots against a separate model, across both clock changes, New Year and a leap day, with night calls, repeats, PDFs, off, open and bad lines and unreadable sheets. Every `ok`, `first call` and `FORCED` agreed.
- About 40 odd file names, such as locks, iCloud stand-ins, control characters and bytes that aren't UTF-8. Links, a pipe and subfolders among the sheets, and links among the reports.
- About 20 odd spellings of a time, the years 0 and 9999, formulas, stray quotes in a name, a location, a note and the header, and sheets that were cut short, copied, pasted together or saved as UTF-16.
- The report folder as the sheets' folder and inside it, a sheet removed between runs, a run killed while saving, and three runs at once.
- Three years of 500 crew, also with a bad line on every sheet or every other sheet unreadable. 2,000 unreadable files, 16,000 columns, and one call listed 200,000 times. None took over 6 seconds.

### For the owner to decide
Unless it says otherwise, each starts from five sheets, 1 to 5 March 2027, with Ann, Bo and Cy from 7:00 to 19:00 at Stage 4. Cy is due 600 and wraps at 23:00 on the 2nd, so his call on the 3rd is forced by 120.

These pass a forced call as `ok`, and nothing warns of it:
1. **Two ditto marks in an ignored column.** On the 2nd, Bo's note and Cy's are each `"`. Cy's line vanishes, the day is `written`, and he's `ok` on the 3rd with a rest of 2160. README.md warns of this. A stray quote before the `notes` heading, with another that ends Cy's note, loses every line in the same way.
2. **A workbook that was never exported, with its date anywhere but at the start.** The 2nd has only `Call sheet 2027-03-02.xlsx`. It's taken for a day off, and Cy is `ok` on the 3rd. The ticket asks for this, but README.md read as if it were proved not to happen.
3. **A second unit's sheet that doesn't end with `.csv`.** Cy's line is only in `2027-03-02 second unit.xlsx`, or in `2027-03-02 second unit.csv.txt`, beside `2027-03-02.csv`. He's `ok` on the 3rd. This is the second open question in NOTES.md.
4. **A 12-hour line with no AM or PM.** Cy's line is `7:00,11:00`, though Ann's on the same sheet is `7:00 AM,7:00 PM`. He's `ok` on the 3rd with a rest of 1200. README.md warns of this.
5. **A call at 3:00 AM on the evening's sheet.** With two sheets only, Cy has `3:00 AM,1:00 PM` on the 1st, meaning the night that follows, and a call at 18:00 on the 2nd. He's `ok` with a rest of 1740. Written as `27:00`, it's forced by 300. README.md warns of this.
6. **A sheet that's cut short at the end of a line,** before Cy's. He's `ok` on the 3rd. Nothing in a sheet marks its end.

These pass it as `ok` too, and the only warning is on another row:

7. **Two ditto marks in the person column.** The 2nd has the lines below. There's no `BAD LINE`, the day is `written`, and Cy is `ok` on the 3rd with a rest of 2160. The only sign is one `UNCHECKED` row whose name is three lines run together. The ticket leaves other line breaks as they were, but README.md's warning covers only ignored columns, and the same marks in the location column put everyone in doubt. Should a line break in any line's name make it a bad line, as it does on an off line?

       Ann Lee,7:00,11:00,Stage 4
       ",13:00,19:00,Stage 4
       Cy Park,7:00,23:00,Stage 4
       Bo Diaz,7:00,11:00,Stage 4
       ",13:00,19:00,Stage 4

8. **A misspelled name.** With `Cy Prak` on the 2nd, that row is `UNCHECKED`, and Cy is `ok` on the 3rd. README.md warns of this.
9. **A call that's due 0.** With two sheets only, Di is due 600 on the 1st and 0 on the 2nd. She has `31:00,TBD` on the 1st, and `3:00,26:00` and `7:00,9:00` on the 2nd. The 7:00 call is `ok`, and is forced by 600 once TBD is corrected to 33:00. The ticket accepts this.

These put good calls in doubt:

10. **A dated file for a day with no sheet isn't passed over, though the ticket says to pass over every name that doesn't end with `.csv`.** `2027-02-01 deal memo.pdf` is `UNREADABLE`, gets an `INCOMPLETE` report of its own, and makes the three first calls `UNCHECKED`. It's deliberate, and is the first open question in NOTES.md.
11. **A PDF copy that's a link out of the folder.** `2027-03-02.pdf` is then `UNREADABLE`, and puts calls in doubt from the 2nd, though a PDF copy should change no report. README.md says so, but the reason that's given, "its name doesn't end with .csv", doesn't point to the link.

## 2027-01-07, at 7d02eae

**One bug found.** It takes an unusual name, but it passes a forced call as `ok`. This review looked where the one above didn't.

### The bug: some styles of quote or dash make a name another person's
The zone is America/Los_Angeles, Stage 4 is 0 minutes away, and the lookup gives 600 for both spellings. Each sheet has the header `person,call,wrap,location` and one line:

    2027-03-01.csv    "Cy ""Bud"" Park",7:00,19:00,Stage 4
    2027-03-02.csv    "Cy „Bud“ Park",7:00,23:00,Stage 4
    2027-03-03.csv    "Cy ""Bud"" Park",7:00,19:00,Stage 4

- **The right answer:** Cy is `ok` on the 2nd, and `FORCED` by 120 on the 3rd with a rest of 480. README.md says that people and locations are matched without regard to "the style of a quote or a dash", and `Cy “Bud” Park` on the 2nd does give that answer.
- **What it did:** Cy is a `first call` on the 2nd, and `ok` on the 3rd with a rest of 2160. Every day is `written`, with nothing forced or unchecked. If the lookup knows only the first spelling, the 2nd is `UNCHECKED`, and the 3rd is still `ok`.

It's the same with `Cy O'Neil` and `Cy O´Neil`. These aren't matched to a plain quote or hyphen either: `‚ ‛ ‟ « » ‹ › ＂ ＇ ′ ″`, a backtick, the Hawaiian `ʻ`, and the dashes `― − － ﹣ ﹘`. Nor is `'Bud'` matched to `"Bud"`. For a location the harm is less: with `Halle "A"` in the travel table, `Halle „A“` makes a `BAD LINE`.

### What else was tried
The package was put in a new program with `stet add`. README.md's example builds and runs as it's written. The rest used that or a caller that takes any zone, table and lookup.
- All 598 time zones, around each clock change of 2011, 2024, 2027 and 2040, against Python's zoneinfo on the same zone data. All 328,100 calls agreed.
- 300 random shoots with one thing changed. More travel or a longer turnaround never lessened a shortfall, and shuffling a sheet's lines changed no verdict. With 300 people on each of 40 units' sheets, the first of the tied lines was always the one judged.
- An empty folder, an empty table, and the largest travel and turnaround that `Minutes` allows.
- Unicode spaces in times and blank lines, `Icon\r`, `:Zone.Identifier` and Windows' reserved names among the sheets, odd names among the reports, and both folders reached through links.
- 600 runs while a sheet was being rewritten in place, replaced, or renamed away and back. See 16 below.
- 100,000 one-line sheets, 100,000 photos, 100,000 locations, and sheets padded to Excel's million rows. None took over 6 seconds, except that the one-line sheets took 9 with a tenth of them unreadable, and 34 with half.

### For the owner to decide
These follow the rules as they're written, but hide a forced call, and README.md doesn't warn of them. Unless it says otherwise, Cy is due 600 and works 7:00 to 19:00 from 1 March 2027, but wraps at 23:00 on the 2nd, so his call on the 3rd is forced by 120.

12. **Clearing out old sheets erases a penalty that was already reported.** Run on 1 to 5 March, move the first two sheets out, and run again. The report for the 3rd is replaced, and Cy's `FORCED` becomes `first call`. That day is `written`, and the only sign is that the two earlier reports are `LEFT OVER`. Any office that starts a new folder each week has the same blind spot on its first day.
13. **Two spellings that the lookup knows.** With `Cyrus Park` on the 2nd and `Cy Park` on the other days, he's a `first call` on the 2nd and `ok` on the 3rd. README.md's safeguard for a misspelled name is to clear every `UNCHECKED` row, but there's none if the lookup knows nicknames, or has a default.
14. **A day of over 24 hours, written by the clock.** `7:00 AM,8:00 AM` on the 2nd is read as one hour, and a call at 2:00 PM on the 3rd is `ok` with a rest of 1800. Written as `7:00,32:00`, it's forced by 240.
15. **The wrong year in a sheet's name.** With `2026-03-02.csv` for the 2nd, every day is `written`, and Cy is `ok` on the 3rd.
16. **A run during a save that first renames the old sheet away.** If the folder is listed in that instant, the 2nd is a day off and Cy is `ok` on the 3rd. The only sign is `LEFT OVER`, if an earlier run reported that day. It was seen only with saves in a tight loop. A sheet that was rewritten in place, or replaced in one step, always gave `FORCED` or `UNCHECKED`.

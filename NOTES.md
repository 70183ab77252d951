# Notes

## Open questions
- **Is a call before the person is back forced if their required turnaround is 0?** SPEC.md calls it wholly forced, but also flags a call only when its rest is below what's required. It isn't flagged: the rest is 0, and so is the shortfall.
- **Is the second half of a split day a forced call?** SPEC.md measures to "the next call" and has no exception, so it is, if the gap is short.
- **Which day is a call at 00:30 on a night shoot's sheet?** It's taken as the early morning of the sheet's own date. A call after the following midnight has to be written as 24:30.

## What must always hold
1. My rest runs from my last wrap, plus the travel back, to my next call. It's never negative, and if I'm called before I'm back, I'm short by my whole turnaround.
2. My call is flagged exactly when my rest is below my required turnaround, and I'm short by the difference.
3. Overnight shoots, wraps after midnight, days off and clock changes don't make my rest look longer or shorter than it was.
4. A sheet that can't be read is named in the report, and no call that depends on it is passed as fine.
5. Nothing is written outside the report folder.

// Works out which calls are put in doubt by what couldn't be read.

import time
import ./clock_time
import ./sheet { BadLine, Production, UnreadableSheet }
import ./shift { Shift }

// Any shift on a sheet for `date` is between these two minutes, from its call until it's back.
data Reach { date: time.Date, first_call: Int, last_return: Int }

// An unreadable sheet, or a bad `line` of a sheet. It has no `reach` if it has no date, since it
// could then hold any shift.
pub data Gap { sheet: Text, line: Size?, reach: Reach? }

// The unreadable sheets come first, so that a note names one if it can.
pub fn gaps_left_by(
  unreadable: [UnreadableSheet],
  bad_lines: [BadLine],
  production: Production,
) -> List<Gap> {
  var gaps = unreadable.map(missing => Gap {
    sheet: missing.name,
    line: none,
    reach: missing.date.map(date => reach_of(date, production)),
  })

  for bad in bad_lines {
    // Another line of the same date would put the same calls in doubt, and slow every search.
    if gaps.last()?.reach?.date == bad.sheet_date { continue }
    gaps.push(Gap { sheet: bad.sheet, line: bad.line, reach: reach_of(bad.sheet_date, production) })
  }

  gaps
}

fn reach_of(date: time.Date, production: Production) -> Reach {
  claim result.date == date
  claim every shift: Shift {
    if sheet.could_be_on(shift, date, production) {
      result.first_call <= shift.call.utc_minute and shift.back_at() <= result.last_return
    }
  }

  (first_call, last_wrap) = clock_time.extremes(date, production.clocks)
  Reach { date, first_call, last_return: last_wrap + production.travel.longest() }
}

// True if the gap may hold the shift that `shift` should be measured from, in place of `previous`.
pub fn Gap.puts_in_doubt(self, previous: Shift?, shift: Shift) -> Bool {
  reach = @reach else return true
  is_after_call = reach.date > shift.call.local.date and reach.first_call >= shift.call.utc_minute
  if is_after_call { return false }
  earlier = previous else return true

  // A long shift on an older sheet can outlast a short one on a newer sheet.
  reach.last_return > earlier.back_at() or reach.date >= min(earlier.sheet_date, shift.sheet_date)
}

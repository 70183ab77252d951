// Works out which calls are put in doubt by what couldn't be read.

import time
import ./clock_time
import ./names
import ./sheet { BadLine, Production, UnreadableSheet }
import ./shift { Shift }

// Any shift on a sheet for `date` is between these two minutes, from its call until it's back.
data Reach { date: time.Date, first_call: Int, last_return: Int }

// An unreadable sheet, or a bad `line` of a sheet. It has no `reach` if it has no date, since it
// could then hold any shift.
pub data Gap { sheet: Text, line: Size?, reach: Reach? }

// The unreadable sheets come first in `anybodys`, so that a note names one if it can.
pub type Gaps { anybodys: List<Gap>, by_person_key: Map<Text, List<Gap>> }

// True unless the line belongs to someone other than the shift's person.
pub spec fn could_be_about(bad: BadLine, shift: Shift) -> Bool {
  person = bad.person else return true
  names.key(person) returns _ and names.key(person) == shift.person_key
}

pub fn gaps_left_by(
  unreadable: [UnreadableSheet],
  bad_lines: [BadLine],
  production: Production,
) -> Gaps {
  var anybodys = unreadable.map(missing => Gap {
    sheet: missing.name,
    line: none,
    reach: missing.date.map(date => reach_of(date, production)),
  })

  var by_person_key = Map<Text, List<Gap>>(), reaches = Map<time.Date, Reach>()
  for bad in bad_lines {
    reach = reaches.get_or_insert_by(bad.sheet_date, () => reach_of(bad.sheet_date, production))
    gap = Gap { sheet: bad.sheet, line: bad.line, reach }
    match bad.person {
      some(person) => add_gap(edit by_person_key.get_or_insert(names.key(person), []), gap)
      none => add_gap(edit anybodys, gap)
    }
  }

  Gaps { anybodys, by_person_key }
}

// A second gap with the same reach would put the same calls in doubt, and slow every search.
fn add_gap(edit gaps: List<Gap>, take gap: Gap) {
  if gaps.last() is some(last) and last.reach == gap.reach { return }
  gaps.push(gap)
}

// Returns the first gap that puts the call in doubt, when it's measured from `previous`.
pub fn Gaps.cause_of_doubt(self, previous: Shift?, shift: Shift) -> Gap? {
  if @anybodys.first_where(gap => gap.puts_in_doubt(previous, shift)) is some(gap) { return gap }
  own = try @by_person_key.get(shift.person_key)
  own.first_where(gap => gap.puts_in_doubt(previous, shift))
}

fn reach_of(date: time.Date, production: Production) -> Reach {
  claim result.date == date
  claim every shift: Shift {
    if sheet.could_be_on(shift, date, production) {
      result.first_call <= shift.call.utc_minute and shift.back_at() <= result.last_return
    }
  }

  (first_call, last_wrap) = clock_time.extremes(date, production.clocks)
  Reach { date, first_call, last_return: last_wrap + production.travel.longest() }
}

// True if the gap may hold the shift that `shift` should be measured from, in place of `previous`.
fn Gap.puts_in_doubt(self, previous: Shift?, shift: Shift) -> Bool {
  reach = @reach else return true
  is_after_call = reach.date > shift.call.local.date and reach.first_call >= shift.call.utc_minute
  if is_after_call { return false }
  earlier = previous else return true

  // A long shift on an older sheet can outlast a short one on a newer sheet.
  reach.last_return > earlier.back_at() or reach.date >= min(earlier.sheet_date, shift.sheet_date)
}

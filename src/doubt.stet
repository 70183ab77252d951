// Works out which calls are put in doubt by a wrap that couldn't be read, or hasn't come in.

part doubt_spec

import time
import ./clock_time { SheetMinute }
import ./history
import ./names
import ./sheet { BadLine, Production, UnreadableSheet }
import ./shift { Shift }

// Any shift on a sheet for `date` is between these two minutes, from its call until it's back.
data Reach { date: time.Date, first_call: Int, last_return: Int }

// Where a wrap may be missing: on one line of a sheet, or anywhere on an unreadable one.
pub data Cause { sheet: Text, line: Size? = none }

// An unreadable sheet or a bad line. It has no `reach` if it has no date, since it could then hold
// any shift.
data Gap { cause: Cause, reach: Reach? }

// The unreadable sheets come first in `anybodys`, so that a note names one if it can.
pub type Gaps { anybodys: List<Gap>, by_person_key: Map<Text, List<Gap>> }

pub fn gaps_left_by(
  unreadable: [UnreadableSheet],
  bad_lines: [BadLine],
  production: Production,
) -> Gaps {
  claim result.are_left_by(unreadable, bad_lines, production)

  var anybodys = List<Gap>(), reaches = Map<time.Date, Reach>()
  for at, missing in unreadable {
    invariant every date, reach in reaches { is_reach_of(reach, date, production) }
    invariant every done in unreadable[..at] { covers(anybodys, done.date, production) }
    invariant every gap in anybodys {
      every key: Text { is_gap_for(gap.cause, key, unreadable, bad_lines) }
    }

    reach: Reach? = match missing.date {
      some(date) => reaches.get_or_insert_by(date, () => reach_of(date, production))
      none => none
    }

    add_gap(edit anybodys, Gap { cause: Cause { sheet: missing.name }, reach })
  }

  var by_person_key = Map<Text, List<Gap>>()
  for at, bad in bad_lines {
    invariant every date, reach in reaches { is_reach_of(reach, date, production) }
    invariant every done in bad_lines[..at] {
      has_gap_for(anybodys, by_person_key, done, production)
    }

    invariant are_all_for_cause(anybodys, by_person_key, unreadable, bad_lines)

    reach = reaches.get_or_insert_by(bad.sheet_date, () => reach_of(bad.sheet_date, production))
    gap = Gap { cause: Cause { sheet: bad.sheet, line: bad.line }, reach }
    match bad.person {
      some(person) => add_gap(edit by_person_key.get_or_insert(names.key(person), []), gap)
      none => add_gap(edit anybodys, gap)
    }
  }

  Gaps { anybodys, by_person_key }
}

// A second gap with the same reach would put the same calls in doubt, and slow every search.
fn add_gap(edit gaps: List<Gap>, take gap: Gap) {
  if gaps.last() is some(last) and last.reach == gap.reach { return }
  gaps.push(gap)
}

// Returns the first gap that puts the call in doubt, when it's measured from `previous`.
pub fn Gaps.cause_of_doubt(self, previous: Shift?, shift: Shift) -> Cause? {
  if @anybodys.first_where(gap => gap.puts_in_doubt(previous, shift)) is some(gap) {
    return gap.cause
  }

  own = try @by_person_key.get(shift.person_key)
  own.first_where(gap => gap.puts_in_doubt(previous, shift))?.cause
}

fn reach_of(date: time.Date, production: Production) -> Reach {
  claim is_reach_of(result, date, production)

  (first_call, last_wrap) = clock_time.extremes(date, production.clocks)
  Reach { date, first_call, last_return: last_wrap + production.travel.longest() }
}

// True if the gap may hold the shift that `shift` should be measured from, in place of `previous`.
fn Gap.puts_in_doubt(self, previous: Shift?, shift: Shift) -> Bool {
  reach = @reach else return true
  is_after_call = reach.date > shift.call.local.date and reach.first_call >= shift.call.utc_minute
  if is_after_call { return false }
  earlier = previous else return true

  // A long shift on an older sheet can outlast a short one on a newer sheet.
  not returns_at_or_after(previous, reach.last_return)
    or reach.date >= min(earlier.sheet_date, shift.sheet_date)
}

// True if `previous` is known to have got back to base at `minute` or later.
fn returns_at_or_after(previous: Shift?, minute: Int) -> Bool {
  previous?.back_at() is some(back) and back >= minute
}

// A line with no wrap yet, and the latest minute at which its person could be back at base.
pub data OpenLine { shift: read Shift, last_return: Int }

// Returns the line if it puts in doubt a later call that's measured from `previous`.
pub fn OpenLine.cause_of_doubt(self, previous: Shift?) -> Cause? {
  if returns_at_or_after(previous, @last_return) { return none }
  Cause { sheet: @shift.sheet, line: @shift.line }
}

// For each shift, returns the person's earlier open line that allows the latest return. If that one
// doesn't put the call in doubt, no other does.
pub fn open_lines_before(shifts: [Shift], production: Production) -> List<OpenLine?> {
  proved require every j in 0..shifts.size {
    every i in 0..j { shifts[i].call.utc_minute <= shifts[j].call.utc_minute }
  }

  claim result.size == shifts.size
  claim every i, shift in shifts { is_open_line_before(result[i], shift, shifts, production) }

  latest = last_returns(shifts, production)
  history.previous_shifts(shifts, latest).map(previous => {
    found = try previous
    some(OpenLine { shift: shifts[found], last_return: latest[found] else panic("it's open") })
  })
}

// Returns the latest return that each open line allows, and none for the other lines.
fn last_returns(shifts: [Shift], production: Production) -> List<Int?> {
  claim result.size == shifts.size
  claim every i, shift in shifts { is_last_return(result[i], shift, production) }

  var last_wraps = Map<time.Date, Int>()
  shifts.map(shift => {
    invariant every date, last in last_wraps { is_last_wrap(last, date, production) }

    if not shift.is_open() { return none }
    date = shift.sheet_date
    last_wrap =
      last_wraps.get_or_insert_by(date, () => clock_time.extremes(date, production.clocks).1)
    some(last_wrap + shift.travel)
  })
}

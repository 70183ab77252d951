// Works out which calls are put in doubt by a wrap that couldn't be read, or hasn't come in.

part doubt_spec

import time
import ./clock_time { SheetMinute }
import ./history
import ./names
import ./sheet { BadLine, Production, UnreadableSheet }
import ./shift { Minutes, Shift }

// Where a wrap may be missing: on one line of a sheet, or anywhere on an unreadable one.
pub data Cause { sheet: Text, line: Size? = none }

// A shift on a sheet for `date` is between these two minutes, from its call until it's back.
data Reach { date: time.Date, first_call: Int, last_return: Int }

// An unreadable sheet or a bad line. It has no `reach` if it has no date, since it could then hold
// any shift.
data Gap { cause: Cause, reach: Reach? }

// Each list is in order of sheet name and then line.
pub type Gaps {
  unreadable_sheets: List<Gap>,
  anybodys_lines: List<Gap>,
  lines_by_person_key: Map<Text, List<Gap>>,
}

// A line with no wrap yet, and the latest minute at which its person could be back at base.
pub data OpenLine { shift: read Shift, last_return: Int }

// Returns what puts a call in doubt when it's measured from `previous`. A note names just one
// cause, which is the first that's found here.
pub fn cause_of_doubt(shift: Shift, previous: Shift?, gaps: Gaps, open_line: OpenLine?) -> Cause? {
  if first_cause(gaps.unreadable_sheets, shift, previous) is some(cause) { return cause }
  if first_cause(gaps.anybodys_lines, shift, previous) is some(cause) { return cause }
  if gaps.lines_by_person_key.get(shift.person_key) is some(own_lines)
      and first_cause(own_lines, shift, previous) is some(cause) {
    return cause
  }

  open = try open_line
  if returns_at_or_after(previous, open.last_return) { return none }
  Cause { sheet: open.shift.sheet, line: open.shift.line }
}

fn first_cause(gaps: [Gap], shift: Shift, previous: Shift?) -> Cause? {
  gaps.first_where(gap => gap.puts_in_doubt(shift, previous))?.cause
}

// True if the gap may hold the shift that `shift` should be measured from, in place of `previous`.
fn Gap.puts_in_doubt(self, shift: Shift, previous: Shift?) -> Bool {
  reach = @reach else return true
  is_after_call = reach.date > shift.call.local.date and reach.first_call >= shift.call.utc_minute
  if is_after_call { return false }
  earlier = previous else return true

  // A gap counts from the older of the two shifts' sheets on. That's the call's own if it's written
  // as, say, 31:00 and follows a shift on the next day's sheet. A gap of the call's own date could
  // list the same call and take over its verdict, so it has to count.
  if reach.date >= min(earlier.sheet_date, shift.sheet_date) { return true }

  // A long shift on an older sheet can outlast a short one on a newer sheet.
  not returns_at_or_after(previous, reach.last_return)
}

// True if `previous` is known to have got back to base at `minute` or later.
fn returns_at_or_after(previous: Shift?, minute: Int) -> Bool {
  previous?.back_at() is some(back) and back >= minute
}

// Works out how far each date's sheets can reach. It keeps each date's earliest call and latest
// wrap, since finding them means trying every minute.
pub type Reaches { pub readonly production: Production, extremes: Map<time.Date, (Int, Int)> }
  claim every date, found in @extremes { are_extremes_of(found, date, @production) }

pub fn Reaches.new(take production: Production) -> Reaches {
  Reaches { production, extremes: Map() }
}

// Returns the reach of a shift on that date's sheet, if it has this much travel back.
fn Reaches.of(edit self, date: time.Date, travel: Minutes) -> Reach {
  claim identical(@production, old @production)
  claim result.date == date
    and are_extremes_of((result.first_call, result.last_return - travel), date, @production)

  (first_call, last_wrap) =
    @extremes.get_or_insert_by(date, () => clock_time.extremes(date, @production.clocks))
  Reach { date, first_call, last_return: last_wrap + travel }
}

pub fn gaps_left_by(
  unreadable: [UnreadableSheet],
  bad_lines: [BadLine],
  edit reaches: Reaches,
) -> Gaps {
  spec production = old reaches.production
  claim identical(reaches.production, production)
  claim result.are_left_by(unreadable, bad_lines, production)

  // A gap's location isn't known, so it may be the farthest.
  travel = reaches.production.travel.longest()

  var unreadable_sheets = List<Gap>()
  for at, missing in unreadable {
    invariant identical(reaches.production, production)
    invariant every done in unreadable[..at] { covers(unreadable_sheets, done.date, production) }
    invariant are_anybodys(unreadable_sheets, unreadable, bad_lines)

    reach = missing.date.map(date => reaches.of(date, travel))
    add_gap(edit unreadable_sheets, Gap { cause: Cause { sheet: missing.name }, reach })
  }

  var anybodys_lines = List<Gap>(), lines_by_person_key = Map<Text, List<Gap>>()
  for at, bad in bad_lines {
    invariant identical(reaches.production, production)
    invariant every done in bad_lines[..at] {
      has_gap_for(anybodys_lines, lines_by_person_key, done, production)
    }

    invariant are_all_for_cause(anybodys_lines, lines_by_person_key, unreadable, bad_lines)

    reach = reaches.of(bad.sheet_date, travel)
    gap = Gap { cause: Cause { sheet: bad.sheet, line: bad.line }, reach }
    match bad.person {
      some(person) => add_gap(edit lines_by_person_key.get_or_insert(names.key(person), []), gap)
      none => add_gap(edit anybodys_lines, gap)
    }
  }

  Gaps { unreadable_sheets, anybodys_lines, lines_by_person_key }
}

// A second gap with the same reach would put the same calls in doubt, and slow every search.
fn add_gap(edit gaps: List<Gap>, take gap: Gap) {
  if gaps.last() is some(last) and last.reach == gap.reach { return }
  gaps.push(gap)
}

// For each shift, returns the person's earlier open line that allows the latest return. If that one
// doesn't put the call in doubt, no other does.
pub fn open_lines_before(shifts: [Shift], edit reaches: Reaches) -> List<OpenLine?> {
  proved require every j in 0..shifts.size {
    every i in 0..j { shifts[i].call.utc_minute <= shifts[j].call.utc_minute }
  }

  claim result.size == shifts.size
  claim every i, shift in shifts {
    is_open_line_before(result[i], shift, shifts, old reaches.production)
  }

  latest = last_returns(shifts, edit reaches)
  history.latest_before(shifts, latest).map(previous => {
    found = try previous
    some(OpenLine { shift: shifts[found], last_return: latest[found] else panic("it's open") })
  })
}

// Returns the latest return that each open line allows, and none for the other lines.
fn last_returns(shifts: [Shift], edit reaches: Reaches) -> List<Int?> {
  spec production = old reaches.production
  claim result.size == shifts.size
  claim every i, shift in shifts { is_last_return(result[i], shift, production) }

  shifts.map(shift => {
    if not shift.is_open() { return none }
    some(reaches.of(shift.sheet_date, shift.travel).last_return)
  })
}

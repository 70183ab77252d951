// Sorts the measured calls into days.

import time
import ./folder { Contents }
import ./sheet { Production, UnreadableSheet }
import ./shift { Minutes }
import ./turnaround { Turnaround }

// The calls on one date's sheets, in order of call time.
pub data Day { date: time.Date, turnarounds: List<Turnaround> = [] }

// `days` is in order, and has each date for which there's a sheet, even an unreadable one.
pub data Ledger { days: List<Day>, unreadable: List<UnreadableSheet> }

pub fn build<E>(
  contents: Contents,
  production: Production,
  required_turnaround: readonly fn(Str, time.Date) -> Minutes? fails E,
) -> Ledger fails E {
  claim if succeeds { result.unreadable == contents.unreadable }

  shifts = contents.sheets.flat_map(found => found.shifts)
  turnarounds = turnaround.measure(shifts, contents.unreadable, production, required_turnaround)
  dates =
    contents.sheets.map(found => found.date) + contents.unreadable.filter_map(found => found.date)

  var days = Map.of(dates, date => (date, Day { date }))
  for measured in take turnarounds {
    edit day = days.get(measured.shift.sheet_date) else panic("a shift has its sheet's date")
    day.turnarounds.push(measured)
  }

  Ledger { days: days.values().sorted_by(day => day.date), unreadable: contents.unreadable }
}

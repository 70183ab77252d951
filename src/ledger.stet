// Sorts the measured calls into days.

part ledger_spec

import time
import ./folder { Contents }
import ./sheet { BadLine, Production, Sheet, UnreadableSheet }
import ./shift { Minutes }
import ./turnaround { Turnaround }

// The calls on one date's sheets, in order of call time, and those sheets' bad lines.
pub data Day { date: time.Date, turnarounds: List<Turnaround> = [], bad_lines: List<BadLine> = [] }

// `days` is in order, and has each date for which there's a sheet, even an unreadable one.
// `bad_lines` is in order of sheet name and then line.
pub data Ledger { days: List<Day>, unreadable: List<UnreadableSheet>, bad_lines: List<BadLine> }

pub fn build<E>(
  contents: Contents,
  production: Production,
  required_turnaround: readonly fn(Str, time.Date) -> Minutes? fails E,
) -> Ledger fails E {
  claim if succeeds { is_ledger_of(result, contents, production) }

  claim if succeeds {
    every day in result.days {
      every call in day.turnarounds {
        required_turnaround(call.shift.person, call.shift.sheet_date) returns due
          and call.required == due
      }
    }
  }

  // A bad line belongs to the person that it names just if the lookup knows them on its date.
  claim if succeeds {
    every i, bad in contents.sheets.flat_map(found => found.bad_lines) {
      if bad.person is some(person) {
        required_turnaround(person, bad.sheet_date) returns due
          and (result.bad_lines[i].person is none) == (due is none)
      }
    }
  }

  claim if succeeds {
    every bad in result.bad_lines {
      if bad.person is some(person) {
        required_turnaround(person, bad.sheet_date) returns due and due is not none
      }
    }
  }

  // All the calls are measured together, and keep their order and their verdicts.
  claim if succeeds {
    any turnaround.measure(given, _, _, _, _) returned all {
      given == contents.sheets.flat_map(found => found.shifts) and every day in result.days {
        day.turnarounds == all.filter(measured => measured.shift.sheet_date == day.date)
      }
    }
  }

  shifts = contents.sheets.flat_map(found => found.shifts)
  bad_lines = contents.sheets
    .flat_map(found => found.bad_lines)
    .map(bad => without_unknown_name(bad, required_turnaround))
  turnarounds =
    turnaround.measure(shifts, contents.unreadable, bad_lines, production, required_turnaround)
  spec all = turnarounds
  days = sort_into_days(turnarounds, bad_lines, contents)

  proof days_keep_their_calls(days, all, bad_lines, contents, production)
  Ledger { days, unreadable: contents.unreadable, bad_lines }
}

// A bad line whose name the lookup doesn't know could be anybody's, since the name may be
// misspelled or in the wrong column.
fn without_unknown_name<E>(
  bad: BadLine,
  required_turnaround: readonly fn(Str, time.Date) -> Minutes? fails E,
) -> BadLine fails E {
  is_known = bad.person is some(person) and required_turnaround(person, bad.sheet_date) is not none
  if is_known { bad } else { BadLine { ..bad, person: none } }
}

// Returns a day for each date that has a sheet, in order, with that date's calls and bad lines.
fn sort_into_days(
  take turnarounds: List<Turnaround>,
  bad_lines: [BadLine],
  contents: Contents,
) -> List<Day> {
  spec all = old turnarounds
  claim has_each_date_once(result, contents)
  claim every day in result {
    day.bad_lines == bad_lines.filter(bad => bad.sheet_date == day.date)
      and day.turnarounds == all.filter(measured => measured.shift.sheet_date == day.date)
  }

  dates =
    contents.sheets.map(found => found.date) + contents.unreadable.filter_map(found => found.date)

  bad_by_date = bad_lines.group_by(bad => bad.sheet_date)
  var days = Map.of(dates, date => (date, Day { date, bad_lines: bad_by_date.get(date) else [] }))
  for at, measured in take turnarounds {
    invariant every date: time.Date { days.has(date) == dates.has(date) }
    invariant every date, day in days {
      day.date == date
        and day.bad_lines == bad_lines.filter(bad => bad.sheet_date == date)
        and day.turnarounds == all[..at].filter(done => done.shift.sheet_date == date)
    }

    edit day = days.get(measured.shift.sheet_date) else panic("a shift has its sheet's date")
    day.turnarounds.push(measured)
  }

  days.values().sorted_by(day => day.date)
}

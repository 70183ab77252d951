// Sorts the measured calls into days.

import time
import ./folder { Contents }
import ./sheet { BadLine, Production, Sheet, UnreadableSheet }
import ./shift { Minutes }
import ./turnaround { Turnaround }

// The calls on one date's sheets, in order of call time, and those sheets' bad lines.
pub data Day { date: time.Date, turnarounds: List<Turnaround> = [], bad_lines: List<BadLine> = [] }

// `days` is in order, and has each date for which there's a sheet, even an unreadable one.
// `bad_lines` is in order of sheet name and then line.
pub data Ledger { days: List<Day>, unreadable: List<UnreadableSheet>, bad_lines: List<BadLine> }

// True if there's one day for each date that has a sheet, and no other, in order.
spec fn has_each_date_once(days: [Day], contents: Contents) -> Bool {
  (every j in 0..days.size {
    every i in 0..j { days[i].date < days[j].date }
  })
    and every date: time.Date {
      (any day in days { day.date == date })
        == ((any found in contents.sheets { found.date == date })
          or any found in contents.unreadable { found.date == date })
    }
}

// True if the day has each shift of its date's sheets exactly once, and no other.
spec fn has_its_shifts(day: Day, sheets: [Sheet]) -> Bool {
  is_permutation(
    day.turnarounds.map(measured => measured.shift),
    sheets.filter(found => found.date == day.date).flat_map(found => found.shifts),
  )
}

// True if the lists differ only in that some of `kept` have lost their person.
spec fn are_same_lines(kept: [BadLine], found: [BadLine]) -> Bool {
  opaque
  kept.size == found.size
    and every i, bad in found { kept[i] == bad or kept[i] == BadLine { ..bad, person: none } }
}

// True if the ledger has all that was in the folder, and each call is measured against all of it.
pub spec fn is_ledger_of(ledger: Ledger, contents: Contents, production: Production) -> Bool {
  shifts = contents.sheets.flat_map(found => found.shifts)
  ledger.unreadable == contents.unreadable
    and are_same_lines(ledger.bad_lines, contents.sheets.flat_map(found => found.bad_lines))
    and has_each_date_once(ledger.days, contents)
    and every day in ledger.days {
      day.bad_lines == ledger.bad_lines.filter(bad => bad.sheet_date == day.date)
        and has_its_shifts(day, contents.sheets)
        and every measured in day.turnarounds {
          turnaround.is_well_measured(
            measured, shifts, contents.unreadable, ledger.bad_lines, production,
          )
        }
    }
}

pub fn build<E>(
  contents: Contents,
  production: Production,
  required_turnaround: readonly fn(Str, time.Date) -> Minutes? fails E,
) -> Ledger fails E {
  claim if succeeds { is_ledger_of(result, contents, production) }

  claim if succeeds {
    every day in result.days {
      every call in day.turnarounds {
        required_turnaround(call.shift.person, call.shift.sheet_date) returns due
          and call.required == due
      }
    }
  }

  // A bad line belongs to the person that it names just if the lookup knows them on its date.
  claim if succeeds {
    every i, bad in contents.sheets.flat_map(found => found.bad_lines) {
      if bad.person is some(person) {
        required_turnaround(person, bad.sheet_date) returns due
          and (result.bad_lines[i].person is none) == (due is none)
      }
    }
  }

  claim if succeeds {
    every bad in result.bad_lines {
      if bad.person is some(person) {
        required_turnaround(person, bad.sheet_date) returns due and due is not none
      }
    }
  }

  // All the calls are measured together, and keep their order and their verdicts.
  claim if succeeds {
    any turnaround.measure(given, _, _, _, _) returned all {
      given == contents.sheets.flat_map(found => found.shifts) and every day in result.days {
        day.turnarounds == all.filter(measured => measured.shift.sheet_date == day.date)
      }
    }
  }

  shifts = contents.sheets.flat_map(found => found.shifts)
  bad_lines = contents.sheets.flat_map(found => found.bad_lines).map(bad => {
    // A name that the lookup doesn't know may be anyone's, misspelled or in the wrong column.
    is_known =
      bad.person is some(person) and required_turnaround(person, bad.sheet_date) is not none
    if is_known { bad } else { BadLine { ..bad, person: none } }
  })

  prove are_same_lines(bad_lines, contents.sheets.flat_map(found => found.bad_lines))
  turnarounds =
    turnaround.measure(shifts, contents.unreadable, bad_lines, production, required_turnaround)
  dates =
    contents.sheets.map(found => found.date) + contents.unreadable.filter_map(found => found.date)

  bad_by_date = bad_lines.group_by(bad => bad.sheet_date)
  var days = Map.of(dates, date => (date, Day { date, bad_lines: bad_by_date.get(date) else [] }))
  spec all = turnarounds
  for at, measured in take turnarounds {
    invariant every date: time.Date { days.has(date) == dates.has(date) }
    invariant every date, day in days {
      day.date == date
        and day.bad_lines == bad_lines.filter(bad => bad.sheet_date == date)
        and day.turnarounds == all[..at].filter(done => done.shift.sheet_date == date)
    }

    edit day = days.get(measured.shift.sheet_date) else panic("a shift has its sheet's date")
    day.turnarounds.push(measured)
  }

  prove every _, day in days { has_its_shifts(day, contents.sheets) } by {
    day_has_its_shifts(day, all, contents.sheets)
  }

  in_order = days.values().sorted_by(day => day.date)
  prove every day in in_order {
    day.turnarounds == all.filter(call => call.shift.sheet_date == day.date)
  }

  prove every day in in_order {
    every call in day.turnarounds { all.has(call) }
  }

  prove has_each_date_once(in_order, contents)
  prove every day in in_order {
    day.bad_lines == bad_lines.filter(bad => bad.sheet_date == day.date)
  }

  prove every day in in_order { has_its_shifts(day, contents.sheets) }
  prove every day in in_order {
    every call in day.turnarounds {
      turnaround.is_well_measured(call, shifts, contents.unreadable, bad_lines, production)
    }
  }

  Ledger { days: in_order, unreadable: contents.unreadable, bad_lines }
}

proof fn day_has_its_shifts(day: Day, all: [Turnaround], sheets: [Sheet]) {
  require is_permutation(
    all.map(measured => measured.shift),
    sheets.flat_map(found => found.shifts),
  )
  require day.turnarounds == all.filter(measured => measured.shift.sheet_date == day.date)
  claim has_its_shifts(day, sheets)

  shifts_by_date(sheets, day.date)
  turnarounds_by_date(all, day.date)
}

// Picking a date's shifts from all the sheets is the same as picking that date's sheets.
proof fn shifts_by_date(sheets: [Sheet], date: time.Date) {
  claim sheets.flat_map(found => found.shifts).filter(shift => shift.sheet_date == date)
    == sheets.filter(found => found.date == date).flat_map(found => found.shifts)

  if sheets.last() is some(last) {
    shifts_by_date(sheets[..sheets.size - 1], date)
    if last.date == date { filter_all(last.shifts, shift => shift.sheet_date == date) }
  }
}

proof fn turnarounds_by_date(all: [Turnaround], date: time.Date) {
  claim all.map(measured => measured.shift).filter(shift => shift.sheet_date == date)
    == all.filter(measured => measured.shift.sheet_date == date).map(measured => measured.shift)

  if all.size > 0 { turnarounds_by_date(all[..all.size - 1], date) }
}

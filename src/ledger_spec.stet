// Says what a ledger must hold, for the claims about building it.

part of ledger

// True if there's one day for each date that has a sheet, and no other, in order.
spec fn has_each_date_once(days: [Day], contents: Contents) -> Bool {
  (every j in 0..days.size {
    every i in 0..j { days[i].date < days[j].date }
  })
    and every date: time.Date {
      (any day in days { day.date == date })
        == ((any found in contents.sheets { found.date == date })
          or any found in contents.unreadable { found.date == date })
    }
}

// True if the day has each shift of its date's sheets exactly once, and no other.
spec fn has_its_shifts(day: Day, sheets: [Sheet]) -> Bool {
  is_permutation(
    day.turnarounds.map(measured => measured.shift),
    sheets.filter(found => found.date == day.date).flat_map(found => found.shifts),
  )
}

// True if the lists differ only in that some of `kept` have lost their person.
spec fn are_same_lines(kept: [BadLine], found: [BadLine]) -> Bool {
  opaque
  kept.size == found.size
    and every i, bad in found { kept[i] == bad or kept[i] == BadLine { ..bad, person: none } }
}

// True if the ledger has all that was in the folder, and each call is measured against all of it.
pub spec fn is_ledger_of(ledger: Ledger, contents: Contents, production: Production) -> Bool {
  shifts = contents.sheets.flat_map(found => found.shifts)
  ledger.unreadable == contents.unreadable
    and are_same_lines(ledger.bad_lines, contents.sheets.flat_map(found => found.bad_lines))
    and has_each_date_once(ledger.days, contents)
    and every day in ledger.days {
      day.bad_lines == ledger.bad_lines.filter(bad => bad.sheet_date == day.date)
        and has_its_shifts(day, contents.sheets)
        and every measured in day.turnarounds {
          turnaround.is_well_measured(
            measured, shifts, contents.unreadable, ledger.bad_lines, production,
          )
        }
    }
}

// Sorting the measured calls into days loses none, and leaves each as it was measured.
proof fn days_keep_their_calls(
  days: [Day],
  all: [Turnaround],
  bad_lines: [BadLine],
  contents: Contents,
  production: Production,
) {
  shifts = contents.sheets.flat_map(found => found.shifts)

  require is_permutation(all.map(measured => measured.shift), shifts)
  require every measured in all {
    turnaround.is_well_measured(measured, shifts, contents.unreadable, bad_lines, production)
  }

  require every day in days {
    day.turnarounds == all.filter(measured => measured.shift.sheet_date == day.date)
  }

  claim every day in days { has_its_shifts(day, contents.sheets) } by {
    day_has_its_shifts(day, all, contents.sheets)
  }

  claim every day in days {
    every measured in day.turnarounds {
      all.has(measured)
        and turnaround.is_well_measured(
          measured, shifts, contents.unreadable, bad_lines, production,
        )
    }
  }
}

proof fn day_has_its_shifts(day: Day, all: [Turnaround], sheets: [Sheet]) {
  require is_permutation(
    all.map(measured => measured.shift),
    sheets.flat_map(found => found.shifts),
  )
  require day.turnarounds == all.filter(measured => measured.shift.sheet_date == day.date)
  claim has_its_shifts(day, sheets)

  shifts_by_date(sheets, day.date)
  turnarounds_by_date(all, day.date)
}

// Picking a date's shifts from all the sheets is the same as picking that date's sheets.
proof fn shifts_by_date(sheets: [Sheet], date: time.Date) {
  claim sheets.flat_map(found => found.shifts).filter(shift => shift.sheet_date == date)
    == sheets.filter(found => found.date == date).flat_map(found => found.shifts)

  if sheets.last() is some(last) {
    shifts_by_date(sheets[..sheets.size - 1], date)
    if last.date == date { filter_all(last.shifts, shift => shift.sheet_date == date) }
  }
}

proof fn turnarounds_by_date(all: [Turnaround], date: time.Date) {
  claim all.map(measured => measured.shift).filter(shift => shift.sheet_date == date)
    == all.filter(measured => measured.shift.sheet_date == date).map(measured => measured.shift)

  if all.size > 0 { turnarounds_by_date(all[..all.size - 1], date) }
}

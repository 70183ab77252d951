// Says what it is for a call to be measured well, for the claims about rest and doubt.

part of turnaround

// The minute at which the person is back at base, if the shift has a wrap.
spec fn return_of(shift: Shift) -> Int? { (try shift.wrap).utc_minute + shift.travel }

// True if a return to base at `minute` would leave the call's rest as it is.
spec fn is_measured_past(turnaround: Turnaround, minute: Int) -> Bool {
  turnaround.previous is some(previous) and return_of(previous) is some(back) and minute <= back
}

// True if the rest is measured from the person's last known return to base, or they have had none.
spec fn follows_last_return(turnaround: Turnaround, shifts: [Shift]) -> Bool {
  (if turnaround.previous is some(previous) {
    shifts.has(previous) and is_earlier(previous, turnaround.shift)
  })
    and every other in shifts {
      if is_earlier(other, turnaround.shift) and return_of(other) is some(back) {
        is_measured_past(turnaround, back)
      }
    }
}

// True if no shift that a sheet for this date could turn out to hold would change this call's rest.
spec fn is_unaffected_by(turnaround: Turnaround, date: time.Date, production: Production) -> Bool {
  every other: Shift {
    if sheet.could_be_on(other, date, production)
        and is_earlier(other, turnaround.shift)
        and return_of(other) is some(back) {
      is_measured_past(turnaround, back)
    }
  }
}

// True if no wrap that could be filled in on the open line would change this call's rest.
spec fn is_unaffected_by_wrap(turnaround: Turnaround, open: Shift, production: Production) -> Bool {
  turnaround.previous is not none and every minute: SheetMinute {
    if clock_time.locate(:wrap, open.sheet_date, minute, production.clocks) is some(wrap) {
      is_measured_past(turnaround, wrap.utc_minute + open.travel)
    }
  }
}

// True if the call's rest would be the same however the sheets were corrected or filled in.
spec fn is_certain(
  turnaround: Turnaround,
  shifts: [Shift],
  unreadable: [UnreadableSheet],
  bad_lines: [BadLine],
  production: Production,
) -> Bool {
  opaque
  (every missing in unreadable {
    missing.date is some(date) and is_unaffected_by(turnaround, date, production)
  })
    and (every bad in bad_lines {
      if doubt.could_be_about(bad, turnaround.shift.person_key) {
        is_unaffected_by(turnaround, bad.sheet_date, production)
      }
    })
    and every open in shifts {
      if open.wrap is none and is_earlier(open, turnaround.shift) {
        is_unaffected_by_wrap(turnaround, open, production)
      }
    }
}

// True unless the call is put in doubt by something that isn't there, or by someone else's line.
spec fn is_doubted_only_for_cause(
  turnaround: Turnaround,
  shifts: [Shift],
  unreadable: [UnreadableSheet],
  bad_lines: [BadLine],
) -> Bool {
  opaque
  name = turnaround.missing_sheet else return turnaround.missing_line is none
  cause = Cause { sheet: name, line: turnaround.missing_line }
  doubt.is_gap_for(cause, turnaround.shift.person_key, unreadable, bad_lines)
    or any open in shifts {
      open.sheet == name
        and cause.line == open.line
        and open.wrap is none
        and is_earlier(open, turnaround.shift)
    }
}

// True if the call is measured from the right shift, and any doubt has a cause. If it's passed as
// fine, or is flagged with no missing sheet named, its rest is certain.
pub spec fn is_well_measured(
  turnaround: Turnaround,
  shifts: [Shift],
  unreadable: [UnreadableSheet],
  bad_lines: [BadLine],
  production: Production,
) -> Bool {
  opaque
  (turnaround.is_repeat or follows_last_return(turnaround, shifts))
    and is_doubted_only_for_cause(turnaround, shifts, unreadable, bad_lines)
    and if turnaround.verdict() is :rested | :first_call
        or (turnaround.verdict() is :forced(_) and turnaround.missing_sheet is none) {
          is_certain(turnaround, shifts, unreadable, bad_lines, production)
        }
}

// True if no unreadable sheet is dated from the person's previous sheet to the day of the call.
//
// `is_certain` doesn't cover this. It would let a call pass if the known return is as late as any
// that such a sheet could hold. This goes by the dates alone, so it also doesn't rely on
// `sheet.could_be_on` being right about the times that a sheet can have.
spec fn has_no_sheet_missing(turnaround: Turnaround, unreadable: [UnreadableSheet]) -> Bool {
  if turnaround.previous is some(previous) {
    every missing in unreadable {
      missing.date is some(date)
        and not (previous.sheet_date <= date <= turnaround.shift.call.local.date)
    }
  }
}

proof fn doubt_is_sound(
  measured: Turnaround,
  gaps: Gaps,
  open_line: OpenLine?,
  shifts: [Shift],
  unreadable: [UnreadableSheet],
  bad_lines: [BadLine],
  production: Production,
) {
  require gaps.are_left_by(unreadable, bad_lines, production)
  require doubt.is_open_line_before(open_line, measured.shift, shifts, production)
  require measured.missing_sheet
    == doubt.cause_of_doubt(measured.shift, measured.previous, gaps, open_line)?.sheet
  require measured.missing_line
    == doubt.cause_of_doubt(measured.shift, measured.previous, gaps, open_line)?.line
  claim is_doubted_only_for_cause(measured, shifts, unreadable, bad_lines)
  claim if measured.missing_sheet is none {
    is_certain(measured, shifts, unreadable, bad_lines, production)
  }

  claim if measured.missing_sheet is none { has_no_sheet_missing(measured, unreadable) }
}

// Says what the gaps and the open lines have to cover, for the claims about doubt.

part of doubt

// True unless the line belongs to someone other than the person who has this key.
pub spec fn could_be_about(bad: BadLine, person_key: Str) -> Bool {
  person = bad.person else return true
  names.key(person) returns _ and names.key(person) == person_key
}

// True if no call on a sheet for this date is before the first minute, and no wrap after the
// second.
spec fn are_extremes_of(found: (Int, Int), date: time.Date, production: Production) -> Bool {
  is_last_wrap(found.1, date, production) and every minute: SheetMinute {
    if clock_time.locate(:call, date, minute, production.clocks) is some(call) {
      found.0 <= call.utc_minute
    }
  }
}

spec fn is_reach_of(reach: Reach, date: time.Date, production: Production) -> Bool {
  opaque
  reach.date == date and every shift: Shift {
    if sheet.could_be_on(shift, date, production) {
      reach.first_call <= shift.call.utc_minute
        and if shift.wrap is some(wrap) { wrap.utc_minute + shift.travel <= reach.last_return }
    }
  }
}

// True if one of the gaps reaches as far as a sheet for this date can, or for any if there's none.
spec fn covers(gaps: [Gap], date: time.Date?, production: Production) -> Bool {
  any gap in gaps {
    if gap.reach is some(reach) { date is some(day) and is_reach_of(reach, day, production) }
  }
}

spec fn has_gap_for(
  anybodys: [Gap],
  by_person_key: Map<Text, List<Gap>>,
  bad: BadLine,
  production: Production,
) -> Bool {
  person = bad.person else return covers(anybodys, bad.sheet_date, production)
  names.key(person) returns _
    and by_person_key.get(names.key(person)) is some(own)
    and covers(own, bad.sheet_date, production)
}

// True if the cause is an unreadable sheet, or a bad line that could be this person's.
pub spec fn is_gap_for(
  cause: Cause,
  person_key: Str,
  unreadable: [UnreadableSheet],
  bad_lines: [BadLine],
) -> Bool {
  opaque
  (any missing in unreadable { cause.sheet == missing.name and cause.line is none })
    or any bad in bad_lines {
      cause.sheet == bad.sheet and cause.line == bad.line and could_be_about(bad, person_key)
    }
}

spec fn are_anybodys(gaps: [Gap], unreadable: [UnreadableSheet], bad_lines: [BadLine]) -> Bool {
  every gap in gaps {
    every key: Text { is_gap_for(gap.cause, key, unreadable, bad_lines) }
  }
}

spec fn are_all_for_cause(
  anybodys: [Gap],
  by_person_key: Map<Text, List<Gap>>,
  unreadable: [UnreadableSheet],
  bad_lines: [BadLine],
) -> Bool {
  are_anybodys(anybodys, unreadable, bad_lines) and every key, own in by_person_key {
    every gap in own { is_gap_for(gap.cause, key, unreadable, bad_lines) }
  }
}

// True if there's a gap for each unreadable sheet and each bad line, and none for anything else.
pub spec fn Gaps.are_left_by(
  self,
  unreadable: [UnreadableSheet],
  bad_lines: [BadLine],
  production: Production,
) -> Bool {
  opaque
  (every missing in unreadable { covers(@unreadable_sheets, missing.date, production) })
    and are_anybodys(@unreadable_sheets, unreadable, bad_lines)
    and (every bad in bad_lines {
      has_gap_for(@anybodys_lines, @lines_by_person_key, bad, production)
    })
    and are_all_for_cause(@anybodys_lines, @lines_by_person_key, unreadable, bad_lines)
}

spec fn is_last_wrap(last: Int, date: time.Date, production: Production) -> Bool {
  opaque
  every minute: SheetMinute {
    if clock_time.locate(:wrap, date, minute, production.clocks) is some(wrap) {
      wrap.utc_minute <= last
    }
  }
}

spec fn is_last_return(last: Int?, shift: Shift, production: Production) -> Bool {
  match last {
    some(back) =>
      shift.wrap is none and is_last_wrap(back - shift.travel, shift.sheet_date, production)
    none => shift.wrap is not none
  }
}

// True if `found` is an earlier open line of the person's, and no other allows a later return.
pub spec fn is_open_line_before(
  found: OpenLine?,
  shift: Shift,
  shifts: [Shift],
  production: Production,
) -> Bool {
  (if found is some(open) {
    shifts.has(open.shift) and open.shift.wrap is none and history.is_earlier(open.shift, shift)
  })
    and every other in shifts {
      if other.wrap is none and history.is_earlier(other, shift) {
        found is some(open)
          and is_last_wrap(open.last_return - other.travel, other.sheet_date, production)
      }
    }
}

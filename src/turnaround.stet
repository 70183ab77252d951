// Measures the rest before each call, and decides whether the call was forced.

part turnaround_spec

import time
import ./clock_time { SheetMinute }
import ./doubt { Cause, Gaps, OpenLine }
import ./history { is_earlier }
import ./sheet { BadLine, Production, UnreadableSheet }
import ./shift { Minutes, Shift }

pub type Verdict =
  | rested
  // Holds the shortfall in minutes.
  | forced(Int)
  // The person has no earlier shift to rest from.
  | first_call
  // Another line has the same person and call time, and that one has the verdict.
  | repeat
  // The lookup doesn't know the person, or a wrap that's missing could make the call a forced one.
  | unchecked

// A call, and the rest that came before it. All lengths are in minutes.
pub type Turnaround {
  pub readonly shift: Shift,
  // The shift that the person was resting from. It's never an open one.
  pub readonly previous: Shift?,
  pub readonly required: Minutes?,
  pub readonly is_repeat: Bool = false,
  // The name of a sheet that may hold a later wrap than `previous`. If it does, the real rest is
  // shorter than `rest()`, and any shortfall is greater.
  pub readonly missing_sheet: Text? = none,
  // The number of the bad or open line on `missing_sheet`, or none if that whole sheet is
  // unreadable.
  pub readonly missing_line: Size? = none,
} where previous is none or (not is_repeat and previous?.wrap is not none)

// Returns none for a repeat, or if there's no earlier wrap to measure from.
pub fn Turnaround.rest(self) -> Int? {
  claim (result is none) == (@previous is none)
  claim if result is some(rest) and @previous is some(previous) {
    return_of(previous) is some(back) and rest == max(0, @shift.call.utc_minute - back)
  }

  back = try @previous?.back_at()
  max(0, @shift.call.utc_minute - back)
}

pub fn Turnaround.verdict(self) -> Verdict {
  claim (result is :forced(_))
    == (@rest() is some(rest) and @required is some(required) and rest < required)
  claim if result is :forced(short) {
    @rest() is some(rest) and @required is some(required) and short == required - rest
  }

  claim (result is :rested)
    == (@missing_sheet is none
      and @rest() is some(rest)
      and @required is some(required)
      and rest >= required)
  claim (result is :first_call)
    == (not @is_repeat and @previous is none and @required is not none and @missing_sheet is none)
  claim (result is :repeat) == @is_repeat

  // No penalty is for nothing, or for more than the whole turnaround.
  claim if result is :forced(short) { @required is some(required) and 0 < short <= required }

  // Someone who is called while still working or on the road is owed the whole turnaround.
  claim if @previous is some(previous) and @required is some(required) and required > 0 {
    if return_of(previous) is some(back) and @shift.call.utc_minute <= back {
      result == :forced(required)
    }
  }

  if @is_repeat { return :repeat }
  required = @required else return :unchecked
  if @rest() is some(rest) and rest < required { return :forced(required - rest) }
  if @missing_sheet is not none { return :unchecked }
  if @previous is none { :first_call } else { :rested }
}

// Returns a Turnaround for each shift, in order of call time.
pub fn measure<E>(
  shifts: [Shift],
  unreadable: [UnreadableSheet],
  bad_lines: [BadLine],
  production: Production,
  required_turnaround: readonly fn(Str, time.Date) -> Minutes? fails E,
) -> List<Turnaround> fails E {
  claim if succeeds {
    is_permutation(result.map(turnaround => turnaround.shift), shifts)
  }

  // The lookup is asked about the name and the date on the sheet, and its answer is the one used.
  claim if succeeds {
    every turnaround in result {
      required_turnaround(turnaround.shift.person, turnaround.shift.sheet_date) returns due
        and turnaround.required == due
    }
  }

  claim if succeeds {
    every turnaround in result {
      is_well_measured(turnaround, shifts, unreadable, bad_lines, production)
    }
  }

  claim if succeeds {
    every j in 0..result.size {
      every i in 0..j {
        result[i].shift.call.utc_minute <= result[j].shift.call.utc_minute
      }
    }
  }

  // Of the lines that have the same person and call time, exactly one is judged.
  claim if succeeds {
    every i in 0..result.size {
      result[i].is_repeat == any j in 0..result.size {
        j != i
          and not result[j].is_repeat
          and history.is_same_call(result[j].shift, result[i].shift)
      }
    }
  }

  // Listing a call twice never costs anyone a penalty. If any line's turnaround was cut short, the
  // call is flagged as short by at least that much.
  claim if succeeds {
    every line in result {
      every other in shifts {
        if line.required is some(required)
            and is_earlier(other, line.shift)
            and return_of(other) is some(back) {
          rest = max(0, line.shift.call.utc_minute - back)
          rest >= required or any judged in result {
            history.is_same_call(judged.shift, line.shift)
              and judged.verdict() is :forced(short)
              and short >= required - rest
          }
        }
      }
    }
  }

  // Nobody is passed as rested if any earlier shift of theirs left them too little time.
  claim if succeeds {
    every turnaround in result {
      if turnaround.verdict() is :rested
          and turnaround.required is some(required)
          and required > 0 {
        every other in shifts {
          if is_earlier(other, turnaround.shift) and return_of(other) is some(back) {
            back + required <= turnaround.shift.call.utc_minute
          }
        }
      }
    }
  }

  // Nor is anyone passed if a sheet from between their two shifts couldn't be read.
  claim if succeeds {
    every turnaround in result {
      if turnaround.verdict() is :rested { has_no_sheet_missing(turnaround, unreadable) }
    }
  }

  var in_order = copy shifts
  in_order.sort_by_int(shift => shift.call.utc_minute)
  previous_shifts = history.latest_before(in_order, in_order.map(shift => shift.back_at()))
  var reaches = doubt.Reaches(production)
  gaps = doubt.gaps_left_by(unreadable, bad_lines, edit reaches)
  open_lines = doubt.open_lines_before(in_order, edit reaches)
  due = in_order.map(shift => required_turnaround(shift.person, shift.sheet_date))
  judged_lines = history.judged_lines(in_order, due)

  var turnarounds = List<Turnaround>()
  for at, shift in in_order {
    invariant turnarounds.size == at
    invariant every i in 0..at {
      turnarounds[i].shift == in_order[i]
        and turnarounds[i].is_repeat == (judged_lines[i] != i)
        and turnarounds[i].required == due[i]
    }

    invariant every done in turnarounds {
      is_doubted_only_for_cause(done, shifts, unreadable, bad_lines)
        and if not done.is_repeat {
          follows_last_return(done, shifts)
            and if done.missing_sheet is none {
              is_certain(done, shifts, unreadable, bad_lines, production)
                and has_no_sheet_missing(done, unreadable)
            }
        }
    }

    required = due[at]
    if judged_lines[at] != at {
      turnarounds.push(Turnaround { shift, previous: none, required, is_repeat: true })
      continue
    }

    previous = previous_shifts[at].map(found => in_order[found])
    measured = judged_call(shift, previous, required, gaps, open_lines[at])
    prove follows_last_return(measured, shifts)
    prove doubt.is_open_line_before(open_lines[at], shift, shifts, production)
    proof doubt_is_sound(measured, gaps, open_lines[at], shifts, unreadable, bad_lines, production)
    turnarounds.push(measured)
  }

  // The line that's judged is the one that flags a repeated call.
  prove every i, line in turnarounds {
    judged = turnarounds[judged_lines[i]]
    not judged.is_repeat
      and history.is_same_call(judged.shift, line.shift)
      and history.strictness(judged.required) >= history.strictness(line.required)
  }

  turnarounds
}

// Returns the call that's measured from `previous`, with whatever puts it in doubt.
fn judged_call(
  shift: Shift,
  take previous: Shift?,
  required: Minutes?,
  gaps: Gaps,
  open_line: OpenLine?,
) -> Turnaround {
  cause = doubt.cause_of_doubt(shift, previous, gaps, open_line)
  Turnaround { shift, previous, required, missing_sheet: cause?.sheet, missing_line: cause?.line }
}

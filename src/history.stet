// Finds what came before each call, in a list of shifts that's in order of call time.

part history_spec

import ./shift { Minutes, Shift }

// For each shift, returns the position of the person's earlier shift that has the latest of
// `back_times`. Shifts can overlap, so that needn't be the one that began last.
//
// `back_times` has a minute at which each shift is back at base, or none to leave the shift out.
// They may be the known returns, to find the shift that a rest follows, or the latest that open
// lines allow, to find the one that leaves the most doubt.
pub fn latest_before(shifts: [Shift], back_times: [Int?]) -> List<Size?> {
  proved require back_times.size == shifts.size
  proved require every j in 0..shifts.size {
    every i in 0..j { shifts[i].call.utc_minute <= shifts[j].call.utc_minute }
  }

  claim result.size == shifts.size
  claim every i in 0..shifts.size { is_previous(shifts, back_times, shifts[i], result[i]) }

  var previous = List<Size?>(), last_back = Map<Text, Size>()
  for at, shift in shifts {
    invariant previous.size == at
    invariant every i in 0..at { is_previous(shifts, back_times, shifts[i], previous[i]) }
    invariant every key, found in last_back { is_last_back(shifts, back_times, at, key, found) }
    invariant every j in 0..at { back_times[j] is none or last_back.has(shifts[j].person_key) }

    found = last_back.get(shift.person_key)
    previous.push(match found {
      // The lines that list one call all follow the same shift.
      some(j) if shifts[j].call.utc_minute == shift.call.utc_minute => previous[j]
      else => found
    })

    back = back_times[at] else continue
    if found is some(j) and back_times[j] is some(last) and last > back { continue }
    last_back[shift.person_key] = at
  }

  previous
}

// Any turnaround that's known outranks one that isn't.
pub fn strictness(required: Minutes?) -> Int { required else -1 }

// Several lines can list one call, as when someone is on two units' sheets or a sheet has been
// copied. For each line, returns the position of the one that its call is judged by. That's the one
// with the longest required turnaround, and the first of those that tie.
pub fn judged_lines(shifts: [Shift], required: [Minutes?]) -> List<Size> {
  proved require required.size == shifts.size
  claim result.size == shifts.size
  claim every i in 0..shifts.size {
    is_strictest(shifts, required, shifts.size, result[i])
      and is_same_call(shifts[result[i]], shifts[i])
  }

  var strictest = Map<(Text, Int), Size>()
  for at, shift in shifts {
    invariant every j in 0..at { strictest.has(call_key(shifts[j])) }
    invariant every call, found in strictest {
      is_strictest(shifts, required, at, found) and call == call_key(shifts[found])
    }

    edit found = strictest.get_or_insert(call_key(shift), at)
    if strictness(required[at]) > strictness(required[found]) { found = at }
  }

  shifts.map(shift => strictest.get(call_key(shift)) else panic("every call was entered"))
}

fn call_key(shift: Shift) -> (Text, Int) { (shift.person_key, shift.call.utc_minute) }

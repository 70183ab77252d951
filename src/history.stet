// Finds what came before each call, in a list of shifts that's in order of call time.

import ./shift { Shift }

// True if `found` is the one among the first `end` shifts from which this person got back last.
pub spec fn is_last_back(shifts: [Shift], end: Int, person_key: Str, found: Int) -> Bool {
  0 <= found < end <= shifts.size and shifts[found].person_key == person_key and every j in 0..end {
    if shifts[j].person_key == person_key { shifts[j].back_at() <= shifts[found].back_at() }
  }
}

// Returns the position of the shift that each one's rest is measured from. Shifts can overlap, so
// that's the one that the person got back from last, which needn't be the one that began last.
pub fn previous_shifts(shifts: [Shift]) -> List<Size?> {
  claim result.size == shifts.size
  claim every i in 0..shifts.size {
    match result[i] {
      some(found) => is_last_back(shifts, i, shifts[i].person_key, found)
      none => every j in 0..i { shifts[j].person_key != shifts[i].person_key }
    }
  }

  var previous = List<Size?>(), last_back = Map<Text, Size>()
  for at, shift in shifts {
    invariant previous.size == at
    invariant every key, found in last_back { is_last_back(shifts, at, key, found) }
    invariant every j in 0..at { last_back.has(shifts[j].person_key) }

    found = last_back.get(shift.person_key)
    previous.push(found)
    if found is some(j) and shifts[j].back_at() > shift.back_at() { continue }
    last_back[shift.person_key] = at
  }

  previous
}

pub spec fn is_same_call(a: Shift, b: Shift) -> Bool {
  a.person_key == b.person_key and a.call.utc_minute == b.call.utc_minute
}

// Says of each shift whether an earlier one has the same person and call time, as happens when
// someone is on two units' sheets, or a sheet has been copied.
pub fn repeats(shifts: [Shift]) -> List<Bool> {
  claim result.size == shifts.size
  claim every i in 0..shifts.size {
    result[i] == any j in 0..i { is_same_call(shifts[j], shifts[i]) }
  }

  var is_repeat = List<Bool>(), calls = Set<(Text, Int)>()
  for at, shift in shifts {
    invariant every j in 0..at { calls.has((shifts[j].person_key, shifts[j].call.utc_minute)) }
    invariant every call in calls {
      any j in 0..at {
        shifts[j].person_key == call.0 and shifts[j].call.utc_minute == call.1
      }
    }

    is_repeat.push(not calls.add((shift.person_key, shift.call.utc_minute)))
  }

  is_repeat
}

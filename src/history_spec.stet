// Says which shift came before a call and which line is judged, for the claims about finding them.

part of history

// True if `found` has a return, and `other` has none that's later.
spec fn is_no_later(other: Int?, found: Int?) -> Bool {
  found is some(last) and if other is some(back) { back <= last }
}

// True if `found` is the one among the first `end` shifts from which this person got back last.
spec fn is_last_back(
  shifts: [Shift],
  back_times: [Int?],
  end: Int,
  person_key: Str,
  found: Int,
) -> Bool {
  0 <= found < end <= shifts.size == back_times.size
    and shifts[found].person_key == person_key
    and every j in 0..end {
      if shifts[j].person_key == person_key { is_no_later(back_times[j], back_times[found]) }
    }
}

// True if `other` is a shift of the same person's that began before `shift`.
pub spec fn is_earlier(other: Shift, shift: Shift) -> Bool {
  other.person_key == shift.person_key and other.call.utc_minute < shift.call.utc_minute
}

// True if `previous` is the earlier shift with the person's latest return, or none has a return.
spec fn is_previous(shifts: [Shift], back_times: [Int?], shift: Shift, previous: Size?) -> Bool {
  shifts.size == back_times.size and match previous {
    some(found) => found < shifts.size
      and is_earlier(shifts[found], shift)
      and every j, other in shifts {
        if is_earlier(other, shift) { is_no_later(back_times[j], back_times[found]) }
      }
    none => every j, other in shifts {
      if is_earlier(other, shift) { back_times[j] is none }
    }
  }
}

pub spec fn is_same_call(a: Shift, b: Shift) -> Bool {
  a.person_key == b.person_key and a.call.utc_minute == b.call.utc_minute
}

// True if, of the first `end` lines, `found` is the first of the strictest that list its call.
spec fn is_strictest(shifts: [Shift], required: [Minutes?], end: Int, found: Int) -> Bool {
  0 <= found < end <= shifts.size == required.size and every j in 0..end {
    if is_same_call(shifts[j], shifts[found]) {
      strictness(required[j]) < strictness(required[found])
        or (required[j] == required[found] and found <= j)
    }
  }
}

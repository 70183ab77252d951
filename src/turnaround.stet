// Measures the rest before one call, and decides whether the call was forced.

import ./shift { Minutes, Shift }

pub type Verdict =
  | rested
  // Holds the shortfall in minutes.
  | forced(Int)
  // The person has no earlier shift to rest from.
  | first_call
  // The lookup doesn't know the person.
  | unchecked

// A call, and the rest that came before it. All lengths are in minutes.
pub type Turnaround {
  pub readonly shift: Shift,
  // The shift that the person was resting from.
  pub readonly previous: Shift?,
  pub readonly required: Minutes?,
}

// Returns none if there is no earlier shift.
pub fn Turnaround.rest(self) -> Int? {
  claim (result is none) == (@previous is none)
  claim if result is some(rest) and @previous is some(previous) {
    rest == max(0, @shift.call.utc_minute - (previous.wrap.utc_minute + previous.travel))
  }

  previous = try @previous
  max(0, @shift.call.utc_minute - previous.back_at())
}

pub fn Turnaround.verdict(self) -> Verdict {
  claim (result is :forced(_))
    == (@rest() is some(rest) and @required is some(required) and rest < required)
  claim if result is :forced(short) {
    @rest() is some(rest) and @required is some(required) and short == required - rest
  }

  claim (result is :rested)
    == (@rest() is some(rest) and @required is some(required) and rest >= required)

  // No penalty is for nothing, or for more than the whole turnaround.
  claim if result is :forced(short) { @required is some(required) and 0 < short <= required }

  // Someone who is called while still working or on the road is owed the whole turnaround.
  claim if @previous is some(previous) and @required is some(required) and required > 0 {
    if @shift.call.utc_minute <= previous.wrap.utc_minute + previous.travel {
      result == :forced(required)
    }
  }

  required = @required else return :unchecked
  rest = @rest() else return :first_call
  if rest < required { :forced(required - rest) } else { :rested }
}

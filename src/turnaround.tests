import ./samples { shift_of }

// Ann wraps at minute 1000, and is back at base by 1045.
fn called_at(call: Int, required: Minutes?) -> (Int?, Verdict) {
  turnaround = Turnaround {
    shift: shift_of("ann", call, call + 600),
    previous: shift_of("ann", 400, 1000, travel: 45),
    required,
  }

  (turnaround.rest(), turnaround.verdict())
}

test called_at {
  1646, 600  => (601, :rested)
  1645, 600  => (600, :rested)
  1644, 600  => (599, :forced(1))
  1045, 600  => (0, :forced(600))
  1020, 600  => (0, :forced(600))
  900, 600   => (0, :forced(600))
  900, 0     => (0, :rested)
  1645, none => (600, :unchecked)
}

test "a first call has no rest to measure" {
  first = Turnaround { shift: shift_of("ann", 400, 1000), previous: none, required: 600 }
  expect first.rest() is none
  expect first.verdict() == :first_call
}

import zone
import ./samples { date, shift_of }
import ./travel { TravelTable }

// Ann wraps at minute 1000, and is back at base by 1045.
fn called_at(call: Int, required: Minutes?) -> (Int?, Verdict) {
  turnaround = Turnaround {
    shift: shift_of("ann", call, call + 600),
    previous: shift_of("ann", 400, 1000, travel: 45),
    required,
  }

  (turnaround.rest(), turnaround.verdict())
}

test called_at {
  1646, 600  => (601, :rested)
  1645, 600  => (600, :rested)
  1644, 600  => (599, :forced(1))
  1045, 600  => (0, :forced(600))
  1020, 600  => (0, :forced(600))
  900, 600   => (0, :forced(600))
  900, 0     => (0, :rested)
  1645, none => (600, :unchecked)
}

test "a first call has no rest to measure" {
  first = Turnaround { shift: shift_of("ann", 400, 1000), previous: none, required: 600 }
  expect first.rest() is none
  expect first.verdict() == :first_call
}

// Everyone is due 600 minutes, and the farthest location is 45 minutes away.
fn measured(shifts: [Shift], unreadable: [UnreadableSheet] = []) -> List<Turnaround> {
  travel = TravelTable([("Stage", 0), ("Ranch", 45)])
  measure(shifts, unreadable, [], Production { travel, clocks: zone.Zone.new_utc() }, (_, _) => 600)
}

fn verdicts(shifts: [Shift]) -> List<Verdict> {
  measured(shifts).map(turnaround => turnaround.verdict())
}

test "each person rests from their own last shift, whatever order the shifts come in" {
  shifts = [
    shift_of("ann", 1500, 2000),
    shift_of("bo", 1510, 2000),
    shift_of("bo", 410, 800),
    shift_of("ann", 400, 1000),
  ]

  expect verdicts(shifts) == [:first_call, :first_call, :forced(100), :rested]
}

test "a short shift inside a long one doesn't start the rest early" {
  shifts = [
    shift_of("ann", 0, 900, travel: 100),
    shift_of("ann", 60, 950),
    shift_of("ann", 1550, 2000),
  ]
  expect verdicts(shifts) == [:first_call, :forced(600), :forced(50)]
}

test "a call that's listed twice is forced once, and its later wrap counts" {
  shifts = [
    shift_of("ann", 0, 600),
    shift_of("ann", 1100, 1200),
    shift_of("ann", 1100, 1500),
    shift_of("ann", 2000, 2100),
  ]

  expect verdicts(shifts) == [:first_call, :forced(100), :repeat, :forced(100)]
}

expect verdicts([]) == []

// Ann works on March 1, 3 and 4, and her call on March 4 is forced.
fn with_unreadable(day: Str?) -> List<(Verdict, Bool)> {
  shifts = [shift_of("ann", 400, 1000), shift_of("ann", 3300, 4200), shift_of("ann", 4700, 5000)]
  unreadable = UnreadableSheet { name: "bad.csv", date: day.map(date), reason: "it's torn" }
  measured(shifts, [unreadable])
    .map(turnaround => (turnaround.verdict(), turnaround.missing_sheet == "bad.csv"))
}

test with_unreadable {
  "2027-02-20" => [(:unchecked, true), (:rested, false), (:forced(100), false)]
  "2027-02-27" => [(:unchecked, true), (:rested, false), (:forced(100), false)]
  "2027-02-28" => [(:unchecked, true), (:unchecked, true), (:forced(100), false)]
  "2027-03-01" => [(:unchecked, true), (:unchecked, true), (:forced(100), false)]
  "2027-03-02" => [(:first_call, false), (:unchecked, true), (:forced(100), true)]
  "2027-03-03" => [(:first_call, false), (:unchecked, true), (:forced(100), true)]
  "2027-03-04" => [(:first_call, false), (:rested, false), (:forced(100), true)]
  "2027-03-05" => [(:first_call, false), (:rested, false), (:forced(100), false)]
  none         => [(:unchecked, true), (:unchecked, true), (:forced(100), true)]
}

// The sheet for March 1 is unreadable. It could have a wrap at 47:59, and 45 minutes of travel.
fn after_return_at(back: Int) -> Verdict? {
  unreadable = UnreadableSheet { name: "bad.csv", date: date("2027-03-01"), reason: "it's torn" }
  shifts = [shift_of("ann", 2000, back), shift_of("ann", 5000, 5500)]
  measured(shifts, [unreadable]).last()?.verdict()
}

test after_return_at {
  2879 + 44 => :unchecked
  2879 + 45 => :rested
}

// How rest is measured across nights, days off, clock changes, split days and repeated calls.

import forcedcalls { Verdict }
import io
import system { FakeDisk }
import ./office { add_sheet, bo, calls_of, report, report_lines, run, run_with, set_sheet }

with Fs, Disk, FileInfo, FileControl = FakeDisk.new()

// Bo's rest and verdict at his last call, given his two lines.
fn second_call(first_day: Str, first: Str, second_day: Str, second: Str) -> (Int?, Verdict) {
  io.remove_tree("sheets")
  add_sheet("{first_day} A.csv", ["Bo,{first}"])
  add_sheet("{second_day} B.csv", ["Bo,{second},23:00,Stage 4"])
  measured = run().days.last()?.turnarounds.last() else panic("he has two calls")
  (measured.rest(), measured.verdict())
}

test "rest is measured across midnight, days off and clock changes" {
  expect second_call("2027-03-01", "18:00,6:00,Ranch", "2027-03-02", "16:00") == (555, :forced(45))
  expect second_call("2027-03-01", "9:00,0:30,Stage 4", "2027-03-02", "10:30") == (600, :rested)
  expect second_call("2027-03-01", "9:00,23:30,Ranch", "2027-03-01", "24:05") == (0, :forced(600))
  expect second_call("2027-03-01", "24:30,5:00,Stage 4", "2027-03-02", "14:00")
    == (540, :forced(60))
  expect second_call("2027-03-05", "18:00,6:00,Stage 4", "2027-03-08", "7:00") == (2940, :rested)
  expect second_call("2027-12-31", "9:00,22:00,Stage 4", "2028-01-01", "7:00") == (540, :forced(60))
  expect second_call("2028-02-28", "9:00,22:00,Stage 4", "2028-03-01", "7:00") == (1980, :rested)
  expect second_call("2027-03-13", "9:00,21:00,Stage 4", "2027-03-14", "7:00") == (540, :forced(60))
  expect second_call("2027-11-06", "9:00,22:00,Stage 4", "2027-11-07", "7:00") == (600, :rested)
  expect second_call("2027-03-01", "6:00,9:00,Stage 4", "2027-03-01", "17:00")
    == (480, :forced(120))
}

test "a call after midnight is in its sheet's report, whether or not the next day has a sheet" {
  set_sheet(1, ["Bo,24:30,5:00,Stage 4"])
  set_sheet(2, ["Bo,47:00,47:30,Stage 4", "Ann,3:15,9:00,Stage 4"])

  expect run().days.map(day => day.turnarounds.map(call => call.shift.person))
    == [["Bo"], ["Ann", "Bo"]]
  expect report_lines(1) == ["Bo,first call,,,600,2027-03-02 00:30,,,,2027-03-01.csv,"]
  expect report_lines(2) == [
    "Ann,first call,,,720,2027-03-02 03:15,,,,2027-03-02.csv,",
    "Bo,ok,,2520,600,2027-03-03 23:00,2027-03-02 05:00,Stage 4,0,2027-03-02.csv,",
  ]
}

// The verdict and the rest at each call.
fn verdicts_and_rests() -> List<(Verdict, Int?)> {
  calls_of(run()).map(call => (call.verdict(), call.rest()))
}

test "a night shoot's call at 12:30 AM is refused, and not put a day early" {
  set_sheet(1, ["Bo,12:30 AM,6:00 AM,Stage 4"])
  set_sheet(2, ["Bo,2:00 PM,10:00 PM,Stage 4"])
  expect verdicts_and_rests() == [(:unchecked, none)]
  expect report(1) is [row]
    and row[1] == "BAD LINE"
    and row[10].contains("line 2")
    and row[10].contains("24:30")

  set_sheet(1, ["Bo,24:30,6:00 AM,Stage 4"])
  expect verdicts_and_rests() == [(:first_call, none), (:forced(120), 480)]
}

test "a wrap that's missing its PM is refused, and not read as the morning" {
  set_sheet(1, ["Bo,7:00 AM,11:00,Stage 4"])
  set_sheet(2, ["Bo,7:00 AM,5:00 PM,Stage 4"])
  expect verdicts_and_rests() == [(:unchecked, none)]
  expect report(1) is [row]
    and row[1] == "BAD LINE"
    and row[10].contains("line 2")
    and row[10].contains("11:00")

  set_sheet(1, ["Bo,7:00 AM,{each("11:00 PM", "23:00")},Stage 4"])
  expect verdicts_and_rests() == [(:first_call, none), (:forced(120), 480)]
}

test "a short gap in a split day is forced, but nobody who is due 0 is" {
  set_sheet(1, [
    "Bo,7:00,12:00,Stage 4",
    "Bo,13:00,19:00,Stage 4",
    "Zed,7:00,13:00,Stage 4",
    "Zed,12:30,19:00,Stage 4",
  ])
  _ = run_with((person, _) => if person == "Zed" { 0 } else { 600 })

  expect report(1).map(row => row[..4].join(","))
    == ["Bo,first call,,", "Zed,first call,,", "Zed,ok,,0", "Bo,FORCED,540,60"]
}

test "a copy of a sheet doesn't force anyone's call" {
  for name in ["2027-03-01.csv", "2027-03-01 (1).csv"] { add_sheet(name, [bo]) }
  _ = run()
  expect report_lines(1) == [
    "Bo,first call,,,600,2027-03-01 07:00,,,,2027-03-01 (1).csv,",
    "Bo,REPEAT,,,600,2027-03-01 07:00,,,,2027-03-01.csv,another line has the same person and call time",
  ]
}

test "a call that's on two days' sheets is judged by the longer turnaround" {
  set_sheet(1, ["Bo,6:00,16:00,Stage 4", "Bo,27:00,9:00,Stage 4"])
  set_sheet(2, ["Bo,3:00,9:00,Stage 4"])
  found = run_with((_, when) => if when.day == 2 { 720 } else { 600 })

  expect calls_of(found).map(call => call.verdict()) == [:first_call, :repeat, :forced(60)]
}

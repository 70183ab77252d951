// What the days' reports and the summary say, column by column.

import io
import system { FakeDisk }
import ./office {
  ann, bo, report_lines, required_turnaround, run, run_with, saved_lines, set_sheet, torn_line,
}

with Fs, Disk, FileInfo, FileControl = FakeDisk.new()

test "a day's report shows each person's rest, and how short a forced call was" {
  set_sheet(1, ["Bo,7:00,21:00,Ranch", ann])
  set_sheet(2, ["Ann,7:30,19:00,Ranch", "BO,7:00,19:00,Stage 4", "Zed,8:00,9:00,Stage 4"])

  found = run_with((person, _) => if person == "BO" { 600 } else { required_turnaround(person) })
  expect found.days.map(day => day.turnarounds.size) == [2, 3]
  expect saved_lines("turnaround-2027-03-02.csv") == [
    "person,status,minutes_short,rest_minutes,required_minutes,call,previous_wrap,"
      + "previous_location,travel_minutes,sheet,note",
    "BO,FORCED,45,555,600,2027-03-02 07:00,2027-03-01 21:00,Ranch,45,2027-03-02.csv,",
    "Ann,ok,,750,720,2027-03-02 07:30,2027-03-01 19:00,Stage 4,0,2027-03-02.csv,",
    "Zed,UNCHECKED,,,,2027-03-02 08:00,,,,2027-03-02.csv,no required turnaround is known for this person",
  ]
  expect report_lines(1)[0] == "Bo,first call,,,600,2027-03-01 07:00,,,,2027-03-01.csv,"
}

test "a name can't run as a formula" {
  set_sheet(1, ["=1+1,7:00,19:00,Stage 4"])
  _ = run()
  expect report_lines(1)[0].trim_prefix("\"").starts_with("'=1+1")
}

test "the summary counts each day's calls, and names the unreadable sheets and the bad lines" {
  set_sheet(1, ["Bo,7:00,23:00,Stage 4", "Ann,7:00,23:00,Stage 4"])
  set_sheet(2, [bo, "Ann,7:00,9:00,Stage 4", "Zed,7:00,9:00,Stage 4"])
  set_sheet(3, [bo, "Bo,7:00,19:00,Ranch"])
  set_sheet(4, ["Bo,7:00,19:00,Moon"])
  set_sheet(5, [torn_line])
  _ = run()
  expect saved_lines("summary.csv") == [
    "file,status,calls,forced,unchecked,repeats,note",
    `2027-03-05.csv,UNREADABLE,,,,,"a quote isn't closed, on line 2"`,
    "2027-03-04.csv,BAD LINE,,,,,line 2: Moon isn't in the travel table",
    "turnaround-2027-03-01.csv,written,2,0,0,0,",
    "turnaround-2027-03-02.csv,written,3,2,1,0,",
    "turnaround-2027-03-03.csv,written,2,0,0,1,",
    "turnaround-2027-03-04.csv,INCOMPLETE,0,0,0,0,",
    "turnaround-2027-03-05.csv,INCOMPLETE,0,0,0,0,",
  ]
}

test "a second run replaces the reports, and points out one whose sheet has gone" {
  set_sheet(1, ["Bo,7:00,23:00,Stage 4"])
  set_sheet(2, [bo])
  _ = run()
  expect report_lines(2)[0].starts_with("Bo,FORCED,120,")

  io.rename("sheets/2027-03-01.csv", "sheets/2027-02-28.csv")
  Fs.write_file("reports/notes.txt", "mine")
  _ = run()
  expect report_lines(2)[0].starts_with("Bo,ok,,1920,")
  expect saved_lines("summary.csv")[1..] == [
    "turnaround-2027-02-28.csv,written,1,0,0,0,",
    "turnaround-2027-03-02.csv,written,1,0,0,0,",
    `turnaround-2027-03-01.csv,LEFT OVER,,,,,"that day has no sheet now, so it counts as a day off"`,
  ]
}

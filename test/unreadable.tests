// How a sheet that can't be read is named, and which calls it puts in doubt.

import forcedcalls { Minutes }
import system { FakeDisk }
import zone
import ./office {
  add_sheet, ann, bo, calls_of, cy, report, report_lines, run, saved_lines, set_sheet, set_week,
  statuses, torn_line,
}

with Fs, Disk, FileInfo, FileControl = FakeDisk.new()

test "a sheet that fails to parse is named in its day's report, and beside the calls after it" {
  set_sheet(1, [bo])
  set_sheet(2, [torn_line])
  set_sheet(3, [bo])

  expect run().unreadable.map(found => found.name) == ["2027-03-02.csv"]
  expect report_lines(1).size == 1
  expect report_lines(2) == [`,UNREADABLE,,,,,,,,2027-03-02.csv,"a quote isn't closed, on line 2"`]
  expect report_lines(3) == [
    "Bo,UNCHECKED,,2160,600,2027-03-03 07:00,2027-03-01 19:00,Stage 4,0,2027-03-03.csv,"
      + "a later wrap may be on 2027-03-02.csv (unreadable)",
  ]
}

test "a call is in doubt if a shift on an unreadable sheet could outlast the next day's" {
  locations: List<(Text, Minutes)> = [("Stage 4", 0), ("Ranch", 45), ("Desert", 150)]
  set_sheet(1, ["Bo,20:00,19:00,Desert", torn_line])
  set_sheet(2, ["Bo,8:00,9:00,Stage 4"])
  set_sheet(3, ["Bo,5:00,19:00,Stage 4"])
  _ = run(locations)
  expect report_lines(3) == [
    "Bo,UNCHECKED,,1200,600,2027-03-03 05:00,2027-03-02 09:00,Stage 4,0,2027-03-03.csv,"
      + "a later wrap may be on 2027-03-01.csv (unreadable)",
  ]

  set_sheet(1, ["Bo,20:00,19:00,Desert", "Cy,7:00,19:00,Stage 4"])
  _ = run(locations)
  expect report_lines(3)[0].starts_with("Bo,FORCED,150,450,")
}

test "a call is in doubt if clocks that skip midnight could put the next day's call before it" {
  havana = zone.parse_posix("CST5CDT,M3.2.0/0,M11.1.0/1") else panic("that's a zone")
  set_sheet(13, ["Bo,23:30,23:45,Stage 4"])
  set_sheet(14, [each("Bo,0:15,TBD,Stage 4", torn_line)])
  _ = run(clocks: havana)
  expect report_lines(13)[0].starts_with("Bo,UNCHECKED,")

  set_sheet(14, ["Bo,0:15,9:00,Stage 4"])
  _ = run(clocks: havana)
  expect report_lines(13)[0].starts_with("Bo,UNCHECKED,")

  set_sheet(13, ["Bo,23:30,23:45,Stage 4", "Bo,24:15,9:00,Stage 4"])
  set_sheet(14, [])
  _ = run(clocks: havana)
  expect report_lines(13)[1].starts_with("Bo,FORCED,600,0,600,2027-03-13 23:30,")
}

test "a sheet with no date is named in every day's report" {
  for name in ["2027-03-01.csv", "2027-03-02.csv", "tuesday.csv"] { add_sheet(name, []) }
  _ = run()
  expect report_lines(each(1, 2))
    == [",UNREADABLE,,,,,,,,tuesday.csv,its name doesn't begin with a date such as 2027-03-01"]
}

test "a sheet that's hidden, or that a sync has left in the cloud, isn't taken for a day off" {
  hidden = each(".2027-03-02.csv", ".2027-03-02.csv.icloud")
  set_sheet(1, ["Bo,7:00,15:00,Stage 4"])
  add_sheet(hidden, ["Bo,7:00,23:00,Stage 4"])
  set_sheet(3, ["Bo,7:00,15:00,Stage 4"])

  expect calls_of(run()).map(call => call.verdict()) == [:first_call, :unchecked]
  expect report(2).map(row => row.join(","))
    == [",UNREADABLE,,,,,,,,{hidden},its name begins with a dot"]
}

test "an unreadable sheet is named even if there's no day to report on" {
  add_sheet("tuesday.csv", [])
  expect run().days == []
  expect saved_lines("summary.csv")[1..]
    == ["tuesday.csv,UNREADABLE,,,,,its name doesn't begin with a date such as 2027-03-01"]
}

test "a fault in the header or the file loses the whole sheet" {
  set_week()
  Fs.write_file(
    "sheets/2027-03-02.csv",
    each(
      "person,call,location\nAnn,7:00,Stage 4\n",
      "person,call,wrap,location\n{ann}\nBo,7:00,TBD,Stage 4\n\"{cy}\n",
    ),
  )

  expect run().bad_lines == []
  expect statuses()
    == ["UNREADABLE", "UNCHECKED UNCHECKED UNCHECKED", "UNCHECKED UNCHECKED UNCHECKED", "ok ok ok"]
}

import system { FakeDisk }
import ./src/samples { los_angeles }
import ./test/office { calls_of, report_lines, saved_lines, saved_table, torn_line }

with Fs, Disk, FileInfo, FileControl = FakeDisk.new()

fn add_sheet(name: Str, lines: [Text]) {
  Fs.write_file("sheets/{name}", "person,call,wrap,location\n{lines.join("\n")}\n")
}

fn travel_table() -> TravelTable { TravelTable([("Stage", 0), ("Ranch", 45), ("Desert", 150)]) }

fn union_rules(person: Str, _day: time.Date) -> Minutes? {
  match person.lower_ascii() {
    "ann" => 600
    "bo" => 720
    else => none
  }
}

fn run(clocks: zone.Zone = los_angeles()) -> Ledger {
  write_reports(
    grants.readable("sheets"),
    grants.writable("reports"),
    travel_table(),
    clocks,
    union_rules,
  )
}

// The lookup knows just one person, in just this spelling.
fn run_with_one_rule(known: Str, due: Minutes) -> Ledger {
  write_reports(
    grants.readable("sheets"),
    grants.writable("reports"),
    travel_table(),
    los_angeles(),
    (person, _) => if person == known { due } else { none },
  )
}

test "a day's report shows each person's rest, and how short a forced call was" {
  add_sheet("2027-03-01.csv", ["Ann,7:00,21:00,Ranch", "Bo,7:00,19:00,Stage"])
  add_sheet("2027-03-02.csv", ["Bo,7:30,19:00,Ranch", "ANN,7:00,19:00,Stage", "Cy,8:00,9:00,Stage"])

  expect run().days.map(day => day.turnarounds.size) == [2, 3]
  expect saved_lines("turnaround-2027-03-02.csv") == [
    "person,status,minutes_short,rest_minutes,required_minutes,call,previous_wrap,"
      + "previous_location,travel_minutes,sheet,note",
    "ANN,FORCED,45,555,600,2027-03-02 07:00,2027-03-01 21:00,Ranch,45,2027-03-02.csv,",
    "Bo,ok,,750,720,2027-03-02 07:30,2027-03-01 19:00,Stage,0,2027-03-02.csv,",
    "Cy,UNCHECKED,,,,2027-03-02 08:00,,,,2027-03-02.csv,no required turnaround is known for this person",
  ]
  expect report_lines(1)[0] == "Ann,first call,,,600,2027-03-01 07:00,,,,2027-03-01.csv,"
}

// Ann's rest and verdict at her last call, given her two lines.
fn second_call(first_day: Str, first: Str, second_day: Str, second: Str) -> (Int?, Verdict) {
  io.remove_tree("sheets")
  add_sheet("{first_day} A.csv", ["Ann,{first}"])
  add_sheet("{second_day} B.csv", ["Ann,{second},23:00,Stage"])
  measured = run().days.last()?.turnarounds.last() else panic("she has two calls")
  (measured.rest(), measured.verdict())
}

test "rest is measured across midnight, days off and clock changes" {
  expect second_call("2027-03-01", "18:00,6:00,Ranch", "2027-03-02", "16:00") == (555, :forced(45))
  expect second_call("2027-03-01", "9:00,0:30,Stage", "2027-03-02", "10:30") == (600, :rested)
  expect second_call("2027-03-01", "9:00,23:30,Ranch", "2027-03-01", "24:05") == (0, :forced(600))
  expect second_call("2027-03-01", "24:30,5:00,Stage", "2027-03-02", "14:00") == (540, :forced(60))
  expect second_call("2027-03-05", "18:00,6:00,Stage", "2027-03-08", "7:00") == (2940, :rested)
  expect second_call("2027-12-31", "9:00,22:00,Stage", "2028-01-01", "7:00") == (540, :forced(60))
  expect second_call("2028-02-28", "9:00,22:00,Stage", "2028-03-01", "7:00") == (1980, :rested)
  expect second_call("2027-03-13", "9:00,21:00,Stage", "2027-03-14", "7:00") == (540, :forced(60))
  expect second_call("2027-11-06", "9:00,22:00,Stage", "2027-11-07", "7:00") == (600, :rested)
  expect second_call("2027-03-01", "6:00,9:00,Stage", "2027-03-01", "17:00") == (480, :forced(120))
}

test "a call after midnight is in its sheet's report, whether or not the next day has a sheet" {
  add_sheet("2027-03-01.csv", ["Ann,24:30,5:00,Stage"])
  add_sheet("2027-03-02.csv", ["Ann,47:00,47:30,Stage", "Bo,3:15,9:00,Stage"])

  expect run().days.map(day => day.turnarounds.map(call => call.shift.person))
    == [["Ann"], ["Bo", "Ann"]]
  expect report_lines(1) == ["Ann,first call,,,600,2027-03-02 00:30,,,,2027-03-01.csv,"]
  expect report_lines(2) == [
    "Bo,first call,,,720,2027-03-02 03:15,,,,2027-03-02.csv,",
    "Ann,ok,,2520,600,2027-03-03 23:00,2027-03-02 05:00,Stage,0,2027-03-02.csv,",
  ]
}

// The verdict and the rest at each call, if Bo is due 600 minutes.
fn bo_calls() -> List<(Verdict, Int?)> {
  calls_of(run_with_one_rule("Bo", 600)).map(call => (call.verdict(), call.rest()))
}

test "a night shoot's call at 12:30 AM is refused, and not put a day early" {
  add_sheet("2027-03-01.csv", ["Bo,12:30 AM,6:00 AM,Stage"])
  add_sheet("2027-03-02.csv", ["Bo,2:00 PM,10:00 PM,Stage"])
  expect bo_calls() == [(:unchecked, none)]
  expect saved_table("turnaround-2027-03-01.csv") is [row]
    and row[1] == "BAD LINE"
    and row[10].contains("line 2")
    and row[10].contains("24:30")

  add_sheet("2027-03-01.csv", ["Bo,24:30,6:00 AM,Stage"])
  expect bo_calls() == [(:first_call, none), (:forced(120), 480)]
}

test "a wrap that's missing its PM is refused, and not read as the morning" {
  add_sheet("2027-03-01.csv", ["Bo,7:00 AM,11:00,Stage"])
  add_sheet("2027-03-02.csv", ["Bo,7:00 AM,5:00 PM,Stage"])
  expect bo_calls() == [(:unchecked, none)]
  expect saved_table("turnaround-2027-03-01.csv") is [row]
    and row[1] == "BAD LINE"
    and row[10].contains("line 2")
    and row[10].contains("11:00")

  add_sheet("2027-03-01.csv", ["Bo,7:00 AM,{each("11:00 PM", "23:00")},Stage"])
  expect bo_calls() == [(:first_call, none), (:forced(120), 480)]
}

test "a short gap in a split day is forced, but nobody who is due 0 is" {
  add_sheet("2027-03-01.csv", [
    "Bo,7:00,12:00,Stage", "Bo,13:00,19:00,Stage", "Zed,7:00,13:00,Stage", "Zed,12:30,19:00,Stage",
  ])
  _ = write_reports(
    grants.readable("sheets"),
    grants.writable("reports"),
    travel_table(),
    los_angeles(),
    (person, _) => if person == "Zed" { 0 } else { 600 },
  )

  expect saved_table("turnaround-2027-03-01.csv").map(row => row[..4].join(","))
    == ["Bo,first call,,", "Zed,first call,,", "Zed,ok,,0", "Bo,FORCED,540,60"]
}

test "a name that the lookup doesn't know puts nobody else in doubt" {
  add_sheet("2027-03-01.csv", ["Bo,7:00,19:00,Stage"])
  add_sheet("2027-03-02.csv", ["Beau,7:00,23:00,Stage"])
  add_sheet("2027-03-03.csv", ["Bo,7:00,19:00,Stage"])
  expect bo_calls() == [(:first_call, none), (:unchecked, none), (:rested, 2160)]
}

test "a sheet that fails to parse is named in its day's report, and beside the calls after it" {
  add_sheet("2027-03-01.csv", ["Ann,7:00,19:00,Stage"])
  add_sheet("2027-03-02.csv", [torn_line])
  add_sheet("2027-03-03.csv", ["Ann,7:00,19:00,Stage"])

  expect run().unreadable.map(found => found.name) == ["2027-03-02.csv"]
  expect report_lines(1).size == 1
  expect report_lines(2) == [`,UNREADABLE,,,,,,,,2027-03-02.csv,"a quote isn't closed, on line 2"`]
  expect report_lines(3) == [
    "Ann,UNCHECKED,,2160,600,2027-03-03 07:00,2027-03-01 19:00,Stage,0,2027-03-03.csv,"
      + "a later wrap may be on 2027-03-02.csv (unreadable)",
  ]
}

test "a call is in doubt if a shift on an unreadable sheet could outlast the next day's" {
  add_sheet("2027-03-01.csv", ["Ann,20:00,19:00,Desert", torn_line])
  add_sheet("2027-03-02.csv", ["Ann,8:00,9:00,Stage"])
  add_sheet("2027-03-03.csv", ["Ann,5:00,19:00,Stage"])
  _ = run()
  expect report_lines(3) == [
    "Ann,UNCHECKED,,1200,600,2027-03-03 05:00,2027-03-02 09:00,Stage,0,2027-03-03.csv,"
      + "a later wrap may be on 2027-03-01.csv (unreadable)",
  ]

  add_sheet("2027-03-01.csv", ["Ann,20:00,19:00,Desert", "Cy,7:00,19:00,Stage"])
  _ = run()
  expect report_lines(3)[0].starts_with("Ann,FORCED,150,450,")
}

test "a call is in doubt if clocks that skip midnight could put the next day's call before it" {
  havana = zone.parse_posix("CST5CDT,M3.2.0/0,M11.1.0/1") else panic("that's a zone")
  add_sheet("2027-03-13.csv", ["Ann,23:30,23:45,Stage"])
  add_sheet("2027-03-14.csv", [each("Ann,0:15,TBD,Stage", torn_line)])
  _ = run(havana)
  expect report_lines(13)[0].starts_with("Ann,UNCHECKED,")

  add_sheet("2027-03-14.csv", ["Ann,0:15,9:00,Stage"])
  _ = run(havana)
  expect report_lines(13)[0].starts_with("Ann,UNCHECKED,")

  add_sheet("2027-03-13.csv", ["Ann,23:30,23:45,Stage", "Ann,24:15,9:00,Stage"])
  add_sheet("2027-03-14.csv", [])
  _ = run(havana)
  expect report_lines(13)[1].starts_with("Ann,FORCED,600,0,600,2027-03-13 23:30,")
}

test "a sheet with no date is named in every day's report" {
  for name in ["2027-03-01.csv", "2027-03-02.csv", "tuesday.csv"] { add_sheet(name, []) }
  _ = run()
  expect report_lines(each(1, 2))
    == [",UNREADABLE,,,,,,,,tuesday.csv,its name doesn't begin with a date such as 2027-03-01"]
}

test "a sheet that's hidden, or that a sync has left in the cloud, isn't taken for a day off" {
  hidden = each(".2027-03-02.csv", ".2027-03-02.csv.icloud")
  add_sheet("2027-03-01.csv", ["Ann,7:00,15:00,Stage"])
  add_sheet(hidden, ["Ann,7:00,23:00,Stage"])
  add_sheet("2027-03-03.csv", ["Ann,7:00,15:00,Stage"])

  expect calls_of(run()).map(call => call.verdict()) == [:first_call, :unchecked]
  expect saved_table("turnaround-2027-03-02.csv").map(row => row.join(","))
    == [",UNREADABLE,,,,,,,,{hidden},its name begins with a dot"]
}

test "a copy of a sheet doesn't force anyone's call" {
  for name in ["2027-03-01.csv", "2027-03-01 (1).csv"] { add_sheet(name, ["Ann,7:00,19:00,Stage"]) }
  _ = run()
  expect report_lines(1) == [
    "Ann,first call,,,600,2027-03-01 07:00,,,,2027-03-01 (1).csv,",
    "Ann,REPEAT,,,600,2027-03-01 07:00,,,,2027-03-01.csv,another line has the same person and call time",
  ]
}

test "a call that's listed twice is judged by the spelling that the lookup knows" {
  add_sheet("2027-03-01.csv", ["Ann,7:00,23:00,Stage"])
  add_sheet("2027-03-02 A.csv", ["ANN,7:00,19:00,Stage"])
  add_sheet("2027-03-02 B.csv", ["Ann,7:00,19:00,Stage"])
  expect calls_of(run_with_one_rule("Ann", 600)).map(call => call.verdict())
    == [:first_call, :repeat, :forced(120)]
}

test "a call that's on two days' sheets is judged by the longer turnaround" {
  add_sheet("2027-03-01.csv", ["Ann,6:00,16:00,Stage", "Ann,27:00,9:00,Stage"])
  add_sheet("2027-03-02.csv", ["Ann,3:00,9:00,Stage"])
  found = write_reports(
    grants.readable("sheets"),
    grants.writable("reports"),
    travel_table(),
    los_angeles(),
    (_, when) => if when.day == 2 { 720 } else { 600 },
  )

  expect calls_of(found).map(call => call.verdict()) == [:first_call, :repeat, :forced(60)]
}

test "a shift counts toward the next call however the name was typed" {
  (usual, other) = each(
    ("Ann Lee", "Ann Lee\u{200b}"),
    ("Ann Lee", "\u{202a}Ann Lee\u{202c}"),
    ("Pat O'Brien", "Pat O’Brien"),
    ("Jean-Luc Roy", "Jean\u{2011}Luc Roy"),
    ("Ali Yılmaz", "ALI YILMAZ"),
    ("Deniz Ak", "DENİZ AK"),
  )

  add_sheet("2027-03-01.csv", ["{usual},7:00,15:00,Stage"])
  add_sheet("2027-03-02.csv", ["{other},7:00,23:00,Stage"])
  add_sheet("2027-03-03.csv", ["{usual},7:00,15:00,Stage"])
  expect calls_of(run_with_one_rule(usual, 600)).last()?.verdict() == :forced(120)
}

test "a name can't run as a formula" {
  add_sheet("2027-03-01.csv", ["=1+1,7:00,19:00,Stage"])
  _ = run()
  expect report_lines(1)[0].trim_prefix("\"").starts_with("'=1+1")
}

test "the summary counts each day's calls, and names the unreadable sheets and the bad lines" {
  add_sheet("2027-03-01.csv", ["Ann,7:00,23:00,Stage", "Bo,7:00,23:00,Stage"])
  add_sheet("2027-03-02.csv", ["Ann,7:00,19:00,Stage", "Bo,7:00,9:00,Stage", "Cy,7:00,9:00,Stage"])
  add_sheet("2027-03-03.csv", ["Ann,7:00,19:00,Stage", "Ann,7:00,19:00,Ranch"])
  add_sheet("2027-03-04.csv", ["Ann,7:00,19:00,Moon"])
  add_sheet("2027-03-05.csv", [torn_line])
  _ = run()
  expect saved_lines("summary.csv") == [
    "file,status,calls,forced,unchecked,repeats,note",
    `2027-03-05.csv,UNREADABLE,,,,,"a quote isn't closed, on line 2"`,
    "2027-03-04.csv,BAD LINE,,,,,line 2: Moon isn't in the travel table",
    "turnaround-2027-03-01.csv,written,2,0,0,0,",
    "turnaround-2027-03-02.csv,written,3,2,1,0,",
    "turnaround-2027-03-03.csv,written,2,0,0,1,",
    "turnaround-2027-03-04.csv,INCOMPLETE,0,0,0,0,",
    "turnaround-2027-03-05.csv,INCOMPLETE,0,0,0,0,",
  ]
}

test "an unreadable sheet is named even if there's no day to report on" {
  add_sheet("tuesday.csv", [])
  expect run().days == []
  expect saved_lines("summary.csv")[1..]
    == ["tuesday.csv,UNREADABLE,,,,,its name doesn't begin with a date such as 2027-03-01"]
}

test "a second run replaces the reports, and points out one whose sheet has gone" {
  add_sheet("2027-03-01.csv", ["Ann,7:00,23:00,Stage"])
  add_sheet("2027-03-02.csv", ["Ann,7:00,19:00,Stage"])
  _ = run()
  expect report_lines(2)[0].starts_with("Ann,FORCED,120,")

  io.rename("sheets/2027-03-01.csv", "sheets/2027-02-28.csv")
  Fs.write_file("reports/notes.txt", "mine")
  _ = run()
  expect report_lines(2)[0].starts_with("Ann,ok,,1920,")
  expect saved_lines("summary.csv")[1..] == [
    "turnaround-2027-02-28.csv,written,1,0,0,0,",
    "turnaround-2027-03-02.csv,written,1,0,0,0,",
    `turnaround-2027-03-01.csv,LEFT OVER,,,,,"that day has no sheet now, so it counts as a day off"`,
  ]
}

test "the lookup is asked about the name as the sheet spells it, and the sheet's date" {
  add_sheet("2027-03-01.csv", ["Ann  McRae,24:30,5:00,Stage", "JOSÉ,18:00,6:00,Stage"])
  add_sheet("2027-03-02.csv", ["ANN MCRAE,14:00,19:00,Stage"])
  rules: List<((Text, Int), Minutes)> = [
    (("JOSÉ", 1), 540),
    (("Ann McRae", 1), 600),
    (("ANN MCRAE", 2), 660),
  ]
  found = write_reports(
    grants.readable("sheets"),
    grants.writable("reports"),
    travel_table(),
    los_angeles(),
    (person, when) => Map.of_pairs(rules).get((person, when.day)) else fail NotOnASheet {},
  )

  expect found.days.map(day => day.turnarounds.map(call => call.required)) == [[540, 600], [660]]
  expect report_lines(2)[0].starts_with("ANN MCRAE,FORCED,120,540,660,")
}

type NotOnASheet {}

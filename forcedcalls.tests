import csv
import file_details
import sim
import system { FakeDisk }
import tasks
import ./src/samples { los_angeles }

with Fs, Disk, FileInfo, FileControl = FakeDisk.new()

fn add_sheet(name: Str, lines: [Text]) {
  Fs.write_file("sheets/{name}", "person,call,wrap,location\n{lines.join("\n")}\n")
}

fn travel_table() -> TravelTable { TravelTable([("Stage", 0), ("Ranch", 45), ("Desert", 150)]) }

fn union_rules(person: Str, _day: time.Date) -> Minutes? {
  match person.lower_ascii() {
    "ann" => 600
    "bo" => 720
    else => none
  }
}

fn run(clocks: zone.Zone = los_angeles()) -> Ledger {
  write_reports(
    grants.readable("sheets"),
    grants.writable("reports"),
    travel_table(),
    clocks,
    union_rules,
  )
}

fn saved_lines(name: Str) -> List<Text> {
  text = io.read_text("reports/{name}")
  expect text.starts_with("\u{feff}")
  text.lines().map(line => copy line)
}

// The lines of a day's report, without its header.
fn rows(day: Str) -> List<Text> { saved_lines("turnaround-{day}.csv")[1..] }

test "a day's report shows each person's rest, and how short a forced call was" {
  add_sheet("2027-03-01.csv", ["Ann,7:00,21:00,Ranch", "Bo,7:00,19:00,Stage"])
  add_sheet("2027-03-02.csv", ["Bo,7:30,19:00,Ranch", "ANN,7:00,19:00,Stage", "Cy,8:00,9:00,Stage"])

  expect run().days.map(day => day.turnarounds.size) == [2, 3]
  expect saved_lines("turnaround-2027-03-02.csv") == [
    "person,status,minutes_short,rest_minutes,required_minutes,call,previous_wrap,"
      + "previous_location,travel_minutes,sheet,note",
    "ANN,FORCED,45,555,600,2027-03-02 07:00,2027-03-01 21:00,Ranch,45,2027-03-02.csv,",
    "Bo,ok,,750,720,2027-03-02 07:30,2027-03-01 19:00,Stage,0,2027-03-02.csv,",
    "Cy,UNCHECKED,,,,2027-03-02 08:00,,,,2027-03-02.csv,no required turnaround is known for this person",
  ]
  expect rows("2027-03-01")[0] == "Ann,first call,,,600,2027-03-01 07:00,,,,2027-03-01.csv,"
}

// Ann's rest and verdict at her last call, given her two lines.
fn second_call(first_day: Str, first: Str, second_day: Str, second: Str) -> (Int?, Verdict) {
  io.remove_tree("sheets")
  add_sheet("{first_day} A.csv", ["Ann,{first}"])
  add_sheet("{second_day} B.csv", ["Ann,{second},23:00,Stage"])
  measured = run().days.last()?.turnarounds.last() else panic("she has two calls")
  (measured.rest(), measured.verdict())
}

test "rest is measured across midnight, days off and clock changes" {
  expect second_call("2027-03-01", "18:00,6:00,Ranch", "2027-03-02", "16:00") == (555, :forced(45))
  expect second_call("2027-03-01", "9:00,0:30,Stage", "2027-03-02", "10:30") == (600, :rested)
  expect second_call("2027-03-01", "9:00,23:30,Ranch", "2027-03-02", "0:05") == (0, :forced(600))
  expect second_call("2027-03-01", "24:30,5:00,Stage", "2027-03-02", "14:00") == (540, :forced(60))
  expect second_call("2027-03-05", "18:00,6:00,Stage", "2027-03-08", "7:00") == (2940, :rested)
  expect second_call("2027-12-31", "9:00,22:00,Stage", "2028-01-01", "7:00") == (540, :forced(60))
  expect second_call("2028-02-28", "9:00,22:00,Stage", "2028-03-01", "7:00") == (1980, :rested)
  expect second_call("2027-03-13", "9:00,21:00,Stage", "2027-03-14", "7:00") == (540, :forced(60))
  expect second_call("2027-11-06", "9:00,22:00,Stage", "2027-11-07", "7:00") == (600, :rested)
  expect second_call("2027-03-01", "6:00,9:00,Stage", "2027-03-01", "17:00") == (480, :forced(120))
}

test "a call after midnight is in its sheet's report, whether or not the next day has a sheet" {
  add_sheet("2027-03-01.csv", ["Ann,24:30,5:00,Stage"])
  add_sheet("2027-03-02.csv", ["Ann,47:00,47:30,Stage", "Bo,0:15,9:00,Stage"])

  expect run().days.map(day => day.turnarounds.map(call => call.shift.person))
    == [["Ann"], ["Bo", "Ann"]]
  expect rows("2027-03-01") == ["Ann,first call,,,600,2027-03-02 00:30,,,,2027-03-01.csv,"]
  expect rows("2027-03-02") == [
    "Bo,first call,,,720,2027-03-02 00:15,,,,2027-03-02.csv,",
    "Ann,ok,,2520,600,2027-03-03 23:00,2027-03-02 05:00,Stage,0,2027-03-02.csv,",
  ]
}

test "a sheet that fails to parse is named in its day's report, and beside the calls after it" {
  add_sheet("2027-03-01.csv", ["Ann,7:00,19:00,Stage"])
  add_sheet("2027-03-02.csv", ["Ann,7:00,late,Stage"])
  add_sheet("2027-03-03.csv", ["Ann,7:00,19:00,Stage"])

  expect run().unreadable.map(found => found.name) == ["2027-03-02.csv"]
  expect rows("2027-03-01").size == 1
  expect rows("2027-03-02") == [
    `,UNREADABLE,,,,,,,,2027-03-02.csv,"line 2: the wrap is late, and not a time such as 19:30 or 7:30 PM"`,
  ]
  expect rows("2027-03-03") == [
    "Ann,UNCHECKED,,2160,600,2027-03-03 07:00,2027-03-01 19:00,Stage,0,2027-03-03.csv,"
      + "a later wrap may be on 2027-03-02.csv (unreadable)",
  ]
}

test "a call is in doubt if a shift on an unreadable sheet could outlast the next day's" {
  add_sheet("2027-03-01.csv", ["Ann,20:00,19:00,Desert", "Cy,7:00,TBD,Stage"])
  add_sheet("2027-03-02.csv", ["Ann,8:00,9:00,Stage"])
  add_sheet("2027-03-03.csv", ["Ann,5:00,19:00,Stage"])
  _ = run()
  expect rows("2027-03-03") == [
    "Ann,UNCHECKED,,1200,600,2027-03-03 05:00,2027-03-02 09:00,Stage,0,2027-03-03.csv,"
      + "a later wrap may be on 2027-03-01.csv (unreadable)",
  ]

  add_sheet("2027-03-01.csv", ["Ann,20:00,19:00,Desert", "Cy,7:00,19:00,Stage"])
  _ = run()
  expect rows("2027-03-03")[0].starts_with("Ann,FORCED,150,450,")
}

test "a call is in doubt if clocks that skip midnight could put the next day's call before it" {
  havana = zone.parse_posix("CST5CDT,M3.2.0/0,M11.1.0/1") else panic("that's a zone")
  add_sheet("2027-03-13.csv", ["Ann,23:30,23:45,Stage"])
  add_sheet("2027-03-14.csv", ["Ann,0:15,TBD,Stage"])
  _ = run(havana)
  expect rows("2027-03-13")[0].starts_with("Ann,UNCHECKED,")

  add_sheet("2027-03-14.csv", ["Ann,0:15,9:00,Stage"])
  _ = run(havana)
  expect rows("2027-03-13")[0].starts_with("Ann,FORCED,600,")
}

test "a sheet with no date is named in every day's report" {
  for name in ["2027-03-01.csv", "2027-03-02.csv", "tuesday.csv"] { add_sheet(name, []) }
  _ = run()
  expect rows(each("2027-03-01", "2027-03-02"))
    == [",UNREADABLE,,,,,,,,tuesday.csv,its name doesn't begin with a date such as 2027-03-01"]
}

test "a copy of a sheet doesn't force anyone's call" {
  for name in ["2027-03-01.csv", "2027-03-01 (1).csv"] { add_sheet(name, ["Ann,7:00,19:00,Stage"]) }
  _ = run()
  expect rows("2027-03-01") == [
    "Ann,first call,,,600,2027-03-01 07:00,,,,2027-03-01 (1).csv,",
    "Ann,REPEAT,,,600,2027-03-01 07:00,,,,2027-03-01.csv,an earlier line has the same person and call time",
  ]
}

test "a name can't run as a formula" {
  add_sheet("2027-03-01.csv", ["=1+1,7:00,19:00,Stage"])
  _ = run()
  expect rows("2027-03-01")[0].trim_prefix("\"").starts_with("'=1+1")
}

test "the summary counts each day's calls, and names the unreadable sheets" {
  add_sheet("2027-03-01.csv", ["Ann,7:00,23:00,Stage", "Bo,7:00,23:00,Stage"])
  add_sheet("2027-03-02.csv", ["Ann,7:00,19:00,Stage", "Bo,7:00,9:00,Stage", "Cy,7:00,9:00,Stage"])
  add_sheet("2027-03-03.csv", ["Ann,7:00,19:00,Stage", "Ann,7:00,19:00,Ranch"])
  add_sheet("2027-03-04.csv", ["Ann,7:00,19:00,Moon"])
  _ = run()
  expect saved_lines("summary.csv") == [
    "file,status,calls,forced,unchecked,repeats,note",
    "2027-03-04.csv,UNREADABLE,,,,,line 2: Moon isn't in the travel table",
    "turnaround-2027-03-01.csv,written,2,0,0,0,",
    "turnaround-2027-03-02.csv,written,3,2,1,0,",
    "turnaround-2027-03-03.csv,written,2,0,0,1,",
    "turnaround-2027-03-04.csv,INCOMPLETE,0,0,0,0,",
  ]
}

test "an unreadable sheet is named even if there's no day to report on" {
  add_sheet("tuesday.csv", [])
  expect run().days == []
  expect saved_lines("summary.csv")[1..]
    == ["tuesday.csv,UNREADABLE,,,,,its name doesn't begin with a date such as 2027-03-01"]
}

test "a second run replaces the reports, and points out one whose sheet has gone" {
  add_sheet("2027-03-01.csv", ["Ann,7:00,23:00,Stage"])
  add_sheet("2027-03-02.csv", ["Ann,7:00,19:00,Stage"])
  _ = run()
  expect rows("2027-03-02")[0].starts_with("Ann,FORCED,120,")

  io.rename("sheets/2027-03-01.csv", "sheets/2027-02-28.csv")
  Fs.write_file("reports/notes.txt", "mine")
  _ = run()
  expect rows("2027-03-02")[0].starts_with("Ann,ok,,1920,")
  expect saved_lines("summary.csv")[1..] == [
    "turnaround-2027-02-28.csv,written,1,0,0,0,",
    "turnaround-2027-03-02.csv,written,1,0,0,0,",
    "turnaround-2027-03-01.csv,LEFT OVER,,,,,that day has no sheet now",
  ]
}

test "the lookup is asked about the name as the sheet spells it, and the sheet's date" {
  add_sheet("2027-03-01.csv", ["Ann  McRae,24:30,5:00,Stage", "JOSÉ,18:00,6:00,Stage"])
  add_sheet("2027-03-02.csv", ["ANN MCRAE,14:00,19:00,Stage"])
  rules: List<((Text, Int), Minutes)> = [
    (("JOSÉ", 1), 540),
    (("Ann McRae", 1), 600),
    (("ANN MCRAE", 2), 660),
  ]
  found = write_reports(
    grants.readable("sheets"),
    grants.writable("reports"),
    travel_table(),
    los_angeles(),
    (person, date) => Map.of_pairs(rules).get((person, date.day)) else fail NotOnASheet {},
  )

  expect found.days.map(day => day.turnarounds.map(call => call.required)) == [[540, 600], [660]]
  expect rows("2027-03-02")[0].starts_with("ANN MCRAE,FORCED,120,540,660,")
}

type NotOnASheet {}
type RulesAreDown {}

test "if the lookup fails, nothing is written" {
  add_sheet("2027-03-01.csv", ["Ann,7:00,19:00,Stage"])
  add_sheet("2027-03-02.csv", ["Ann,7:00,19:00,Stage"])
  expect write_reports(
    grants.readable("sheets"),
    grants.writable("reports"),
    travel_table(),
    los_angeles(),
    (_, date) => if date.day == 2 { fail RulesAreDown {} } else { 600 },
  ) fails RulesAreDown {}
  expect not Fs.is_folder("reports")
}

// Few people, days and times, so that shifts often tie and overlap.
type Person = ann | bo
type DayOfMarch = Int where 1 <= it <= 4
type QuarterHour = Int where 0 <= it < 96
type ShiftLength = Int where 1 <= it < 1440

data Line {
  person: Person,
  day: DayOfMarch,
  start: QuarterHour,
  length: ShiftLength,
  is_at_ranch: Bool,
}

fn Line.call(self) -> Int { @day * 1440 + @start * 15 }

fn Line.back(self) -> Int {
  @call() + @length + if @is_at_ranch { 45 } else { 0 }
}

fn on_the_clock(minute: Int) -> Text { "{minute / 60 % 24}:{(minute % 60).zero_pad(2)}" }

// The status, shortfall and rest that SPEC.md asks for, worked out the slow way.
fn model_cells(lines: [Line], at: Size) -> Text {
  line = lines[at]
  if lines[..at].any(other => other.person == line.person and other.call() == line.call()) {
    return "REPEAT,,"
  }

  earlier = lines.filter(other => other.person == line.person and other.call() < line.call())
  back = earlier.map(other => other.back()).max() else return "first call,,"
  required = if line.person is :ann { 600 } else { 720 }
  if line.call() < back { return "FORCED,{required},0" }
  rest = line.call() - back
  if rest < required { "FORCED,{required - rest},{rest}" } else { "ok,,{rest}" }
}

test "the saved reports agree with a plain model" (lines: List<Line>) {
  for day in 1..=4 {
    add_sheet("2027-03-0{day}.csv", lines.filter(line => line.day == day).map(line => {
      location = if line.is_at_ranch { "Ranch" } else { "Stage" }
      "{line.person.name},{on_the_clock(line.call())},{on_the_clock(line.call() + line.length)},{location}"
    }))
  }

  _ = run()
  for day in 1..=4 {
    var expected = List<Text>()
    for at, line in lines {
      if line.day == day { expected.push("{line.person.name},{model_cells(lines, at)}") }
    }

    saved = csv.rows(io.read_text("reports/turnaround-2027-03-0{day}.csv"), ',')
    expect saved[1..].map(row => row[..4].join(",")).sorted() == expected.sorted()
  }
}

fn add_forced_call() {
  add_sheet("2027-03-01.csv", ["Ann,7:00,23:00,Stage"])
  add_sheet("2027-03-02.csv", ["Ann,7:00,19:00,Stage"])
}

const forced_row =
  "Ann,FORCED,120,480,600,2027-03-02 07:00,2027-03-01 23:00,Stage,0,2027-03-02.csv,"

test "whatever the disk does, a run fails, reports the forced call or names what it couldn't read" {
  add_forced_call()
  found = simulate(() => some(run()) catch _ { none }) else return
  if found.unreadable.is_empty() { expect rows("2027-03-02") == [forced_row] }
  for bad in found.unreadable {
    expect saved_lines("summary.csv").any(line => line.starts_with("{bad.name},UNREADABLE,"))
    expect not rows("2027-03-02")
      .any(row => row.starts_with("Ann,ok") or row.starts_with("Ann,first"))
  }
}

test "runs at the same time leave whole reports" {
  add_forced_call()
  _ = simulate(only: [], () => tasks.map_index(3, _ => run().days.size))
  expect rows("2027-03-02") == [forced_row]
  expect saved_lines("summary.csv").size == 3
}

test "a link in the report folder can't lead a report out of it" {
  add_forced_call()
  Fs.write_file("payroll.csv", "untouched")
  io.make_folders("reports")
  file_details.make_symlink("../payroll.csv", "reports/turnaround-2027-03-02.csv")
  expect run() fails io.Error { reason: :denied, .. }
  expect io.read_text("payroll.csv") == "untouched"
}

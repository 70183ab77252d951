// How off, bad and open lines are treated, in a week of sheets for a crew of three.

import forcedcalls
import system { FakeDisk }
import /src/samples { date }
import ./office {
  add_sheet, ann, base_only, bo, cy, late_cy, report, required_turnaround, rows_of, run, run_week,
  run_with, saved_table, set_sheet, set_week, statuses, summary,
}

with Fs, Disk, FileInfo, FileControl = FakeDisk.new()

test "an off line isn't a call, and puts nobody in doubt" {
  _ = run_week([ann, each("Bo,n/c,,", "Bo,OFF,,Stage 4", "Bo,Hold,,Home", "Zed,OFF,,"), cy])
  expect report(2).map(row => row[0]) == ["Ann", "Cy"]
  expect summary()[1] == "turnaround-2027-03-02.csv,written,2,0,0,0,"
  expect rows_of("Bo", 3) == ["ok,,2160,"]
}

test "a bad line puts only its own person in doubt" {
  line = each("Bo,7:00,TBD,Stage 4", "Bo,O/C,,Stage 4", "Bo,OFF,19:00,Stage 4")
  found = run_week([ann, line, cy])
  expect report(2)[0][0] == "Bo" and report(2)[0][10].starts_with("line 3: ")
  expect statuses() == ["BAD LINE ok ok", "ok UNCHECKED ok", "ok UNCHECKED ok", "ok ok ok"]

  note = "a later wrap may be on line 3 of 2027-03-02.csv"
  expect rows_of("Bo", 3) + rows_of("Bo", 4) == ["UNCHECKED,,2160,{note}", "UNCHECKED,,720,{note}"]
  call = found.days[2].turnarounds[1]
  expect call.missing_sheet == "2027-03-02.csv" and call.missing_line == 3
  expect summary() == [
    "2027-03-02.csv,BAD LINE,,,,,{found.bad_lines[0].reason}",
    "turnaround-2027-03-01.csv,written,3,0,0,0,",
    "turnaround-2027-03-02.csv,INCOMPLETE,2,0,0,0,",
    "turnaround-2027-03-03.csv,written,3,0,1,0,",
    "turnaround-2027-03-04.csv,written,3,0,1,0,",
    "turnaround-2027-03-05.csv,written,3,0,0,0,",
  ]
}

test "a bad line doubts a call on its own sheet that follows a shift on the next day's" {
  set_sheet(1, ["Bo,31:00,33:00,Stage 4", "Bo,31:00,TBD,Stage 4"])
  set_sheet(2, ["Bo,3:00,26:00,Stage 4"])
  (due, judged) = each((600, "FORCED,600,0"), (0, "UNCHECKED,,0"))
  _ = run_with((_, _) => due)
  expect rows_of("Bo", 1)[1..] == ["{judged},a later wrap may be on line 3 of 2027-03-01.csv"]
}

test "one run names every bad line, and judges the good lines beside them" {
  found = run_week(["Ann,7:00,19:00,Moon", "Bo,1:30,19:00,Stage 4", late_cy])
  [first, second] = found.bad_lines else panic("there are two bad lines")
  expect first == forcedcalls.BadLine {
    sheet: "2027-03-02.csv",
    sheet_date: date("2027-03-02"),
    line: 2,
    person: "Ann",
    reason: "line 2: Moon isn't in the travel table",
  }

  expect second.line == 3 and second.person == "Bo" and second.reason.contains("25:30")
  expect report(2)[..2].map(row => row.join(",")) == [
    "Ann,BAD LINE,,,,,,,,2027-03-02.csv,{first.reason}",
    "Bo,BAD LINE,,,,,,,,2027-03-02.csv,{second.reason}",
  ]
  expect summary()[..2] == found.bad_lines.map(bad => "2027-03-02.csv,BAD LINE,,,,,{bad.reason}")
  expect rows_of("Cy", 3) + rows_of("Cy", 4) == ["FORCED,120,480,", "ok,,720,"]
}

test "a bad line is its person's however it's spelled, if the lookup knows that on its date" {
  set_week([ann, " BO ,7:00,TBD,Stage 4", cy])
  known_on = each(2, 3)
  _ = run_with(
    (person, when) => if person == "BO" and when.day == known_on {
      600
    } else {
      required_turnaround(person)
    },
    base_only,
  )

  expect report(2)[0][0] == if known_on == 2 { "BO" } else { "" }
  expect statuses()[1]
    == if known_on == 2 { "ok UNCHECKED ok" } else { "UNCHECKED UNCHECKED UNCHECKED" }
}

test "a bad line could be anybody's if it has a line break in a column that's ignored" {
  set_week()
  text = "person,call,wrap,location,notes\nBo,7:00,TBD,Ranch,\"late\n{cy},\"\n"
  Fs.write_file("sheets/2027-03-02.csv", text)
  expect run().bad_lines.map(bad => bad.person) == [none]
}

test "a bad line that could be anybody's puts everyone in doubt" {
  line = each(
    "Bo,7:00,19:00",
    ",7:00,19:00,Stage 4",
    "7:00,Bo,19:00,Stage 4",
    "Bo,7:00,19:00,\"Moon\nBase\"",
    "Bo,7:00,19:00,\"Moon\rBase\"",
    "Beau,7:00,TBD,Stage 4",
  )

  found = run_week([ann, bo, late_cy, line])
  expect found.bad_lines.map(bad => bad.person) == [none]
  expect report(2)[0][0] == "" and report(2)[0][10].starts_with("line 5: ")
  expect rows_of("Cy", 3) == ["FORCED,120,480,a later wrap may be on line 5 of 2027-03-02.csv"]
  expect statuses() == [
    "BAD LINE UNCHECKED UNCHECKED UNCHECKED",
    "UNCHECKED UNCHECKED FORCED",
    "UNCHECKED UNCHECKED UNCHECKED",
    "ok ok ok",
  ]
}

test "the second header of two sheets that were pasted together is a bad line that's anybody's" {
  set_week([ann, bo, "person,call,wrap,location", late_cy])
  expect run(base_only).bad_lines.size == 1
  expect report(2)[0].join(",")
    == ",BAD LINE,,,,,,,,2027-03-02.csv,"
      + "line 4: the call is call, and not a time such as 19:30 or 7:30 PM"
  expect rows_of("Cy", 3) == ["FORCED,120,480,a later wrap may be on line 4 of 2027-03-02.csv"]
  expect statuses() == [
    "BAD LINE UNCHECKED UNCHECKED UNCHECKED",
    "UNCHECKED UNCHECKED FORCED",
    "UNCHECKED UNCHECKED UNCHECKED",
    "ok ok ok",
  ]
}

test "ditto marks that begin on an off line can't hide the next line's wrap" {
  _ = run_week([`Ann,OFF,,"`, `Bo,7:00,23:00,"`, late_cy])
  expect report(2).map(row => row[0]) == ["", "Cy"]
  expect report(2)[0][10].starts_with("line 2: a cell holds a line break")
  expect rows_of("Cy", 3) == ["FORCED,120,480,a later wrap may be on line 2 of 2027-03-02.csv"]
  expect statuses() == [
    "BAD LINE UNCHECKED",
    "UNCHECKED UNCHECKED FORCED",
    "UNCHECKED UNCHECKED UNCHECKED",
    "ok ok ok",
  ]
}

test "ditto marks in the person column can't hide the lines between them" {
  ditto = `",13:00,19:00,Stage 4`
  _ = run_week(["Ann,7:00,11:00,Stage 4", ditto, late_cy, "Bo,7:00,11:00,Stage 4", ditto])
  if each(false, true) { _ = run_with((_, _) => 600, base_only) }

  expect report(2).map(row => row[0]) == ["", "Ann"]
  expect report(2)[0][10] == "line 3: a cell holds a line break, so look for a stray quote"
  expect summary()[2] == "turnaround-2027-03-02.csv,INCOMPLETE,1,0,1,0,"
  expect statuses() == [
    "BAD LINE UNCHECKED",
    "UNCHECKED UNCHECKED UNCHECKED",
    "UNCHECKED UNCHECKED UNCHECKED",
    "ok ok ok",
  ]
}

test "a name that only ends with a line break makes a bad line that could be anybody's" {
  _ = run_week([ann, "\"Bo\n\",7:00,19:00,Stage 4", late_cy])
  expect report(2).map(row => row[0]) == ["", "Ann", "Cy"]
  expect rows_of("Cy", 3) == ["FORCED,120,480,a later wrap may be on line 3 of 2027-03-02.csv"]
  expect statuses() == [
    "BAD LINE UNCHECKED UNCHECKED",
    "UNCHECKED UNCHECKED FORCED",
    "UNCHECKED UNCHECKED UNCHECKED",
    "ok ok ok",
  ]
}

test "a call may have a note of two lines" {
  set_week()
  lines = "{ann},\n{bo},\"back\ntomorrow\"\n{late_cy},\n"
  Fs.write_file("sheets/2027-03-02.csv", "person,call,wrap,location,notes\n{lines}")
  _ = run()
  expect statuses() == ["ok ok ok", "ok ok FORCED", "ok ok ok", "ok ok ok"]
  expect rows_of("Cy", 3) == ["FORCED,120,480,"]
}

test "an off line may have a note of two lines" {
  set_week()
  lines = "Ann,OFF,,,\"back\ntomorrow\"\n{bo},\n{late_cy},\n"
  Fs.write_file("sheets/2027-03-02.csv", "person,call,wrap,location,notes\n{lines}")
  expect run().bad_lines == []
  expect report(2).map(row => row[0]) == ["Bo", "Cy"]
  expect rows_of("Ann", 3) == ["ok,,2160,"]
}

test "bad lines follow the unreadable sheets, by sheet and line, and a note names a sheet first" {
  for name in ["02 B", "02 A", "01 A"] { add_sheet("2027-03-{name}.csv", [",,,Ranch", ",,,Ranch"]) }
  Fs.write_file("sheets/2027-03-02 C.csv", "")
  _ = run_week([ann])

  expected: List<Text> = [
    "02 C.csv there ", "01 A.csv line 2", "01 A.csv line 3", "02 A.csv line 2", "02 A.csv line 3",
    "02 B.csv line 2", "02 B.csv line 3",
  ]
  expect saved_table("summary.csv")[..7].map(row => "{row[0][8..]} {row[6][..6]}") == expected
  expect report(2)[..5].map(row => "{row[9][8..]} {row[10][..6]}") == expected[..1] + expected[3..]
  expect rows_of("Ann", 2)
    == ["UNCHECKED,,720,a later wrap may be on 2027-03-02 C.csv (unreadable)"]
}

test "tomorrow's calls are judged before their wraps come in" {
  set_sheet(1, ["Ann,7:00,19:00,Ranch", bo])
  set_sheet(2, ["Ann,7:00,,Stage 4", "Bo,7:00,,Stage 4", "Cy,7:00, ,Stage 4"])
  expect run().days.map(day => day.turnarounds.count(call => call.shift.is_open())) == [0, 3]
  expect rows_of("Ann", 2) + rows_of("Bo", 2) + rows_of("Cy", 2)
    == ["FORCED,45,675,no wrap yet", "ok,,720,no wrap yet", "first call,,,no wrap yet"]
  expect summary() == [
    "turnaround-2027-03-01.csv,written,2,0,0,0,", "turnaround-2027-03-02.csv,INCOMPLETE,3,1,0,0,",
  ]
}

test "an open line puts only its own person's later calls in doubt" {
  found = run_week([ann, "Bo,7:00,,Stage 4", cy])
  expect statuses() == ["ok ok ok", "ok UNCHECKED ok", "ok UNCHECKED ok", "ok ok ok"]
  expect rows_of("Bo", 3) == ["UNCHECKED,,2160,a later wrap may be on line 3 of 2027-03-02.csv"]
  call = found.days[2].turnarounds[1]
  expect call.missing_sheet == "2027-03-02.csv" and call.missing_line == 3
}

// Bo's status and rest at 10:00 on 4 March, after an open line on the 2nd and this wrap on the 3rd.
fn after_open_line(location: Str, wrap: Str) -> Text {
  set_week([ann, "Bo,7:00,,{location}", cy])
  set_sheet(3, [ann, "Bo,7:00,{wrap},Stage 4", cy])
  set_sheet(4, [ann, "Bo,10:00,19:00,Stage 4", cy])
  _ = run()
  report(4)[2][1..4].join(",")
}

test after_open_line {
  "Stage 4", "23:59" => "ok,,601"
  "Stage 4", "23:58" => "UNCHECKED,,602"
  "Ranch", "23:59"   => "UNCHECKED,,601"
  "Ranch", "24:30"   => "FORCED,30,570"
}

test "an open line is judged beside the same person's other line, and counts even as a repeat" {
  (call, judged) = each(
    ("13:00", "FORCED,540,60,no wrap yet"),
    ("7:00", "REPEAT,,,no wrap yet; another line has the same person and call time"),
  )

  _ = run_week([ann, "Bo,7:00,12:00,Stage 4", cy, "Bo,{call},,Stage 4"])
  expect rows_of("Bo", 2) == ["ok,,720,", judged]
  expect summary()[1].starts_with("turnaround-2027-03-02.csv,INCOMPLETE,4,")
  expect rows_of("Bo", 3) == ["UNCHECKED,,1140,a later wrap may be on line 5 of 2027-03-02.csv"]
}

test "a call after an open line isn't a first call, and nobody else's call is put in doubt" {
  set_sheet(1, ["Bo,7:00,,Stage 4", "Zed,7:00,,Stage 4"])
  set_sheet(9, [ann, bo])
  _ = run()
  expect rows_of("Ann", 9) + rows_of("Bo", 9)
    == ["first call,,,", "UNCHECKED,,,a later wrap may be on line 2 of 2027-03-01.csv"]
}

const with_open_and_bad_lines: List<Text> = [
  ann,
  "Bo,7:00,,Stage 4",
  "Bo,13:00,TBD,Stage 4",
  late_cy,
]

fn rows_of_ann_and_cy() -> List<List<Text>> {
  [1, 2, 3, 4, 5].flat_map(day => report(day)).filter(row => row[0] is "Ann" | "Cy")
}

test "a note names a person's bad line rather than their open one" {
  set_week()
  _ = run(base_only)
  plain = rows_of_ann_and_cy()

  set_week(with_open_and_bad_lines)
  _ = run(base_only)
  note = "a later wrap may be on line 4 of 2027-03-02.csv"
  expect rows_of("Bo", 2)[1..] + rows_of("Bo", 3) + rows_of("Bo", 4)
    == ["UNCHECKED,,720,no wrap yet; {note}", "UNCHECKED,,2160,{note}", "UNCHECKED,,720,{note}"]
  expect rows_of_ann_and_cy() == plain
}

test "a note names a bad line that could be anybody's rather than the person's own" {
  set_week(with_open_and_bad_lines + ["CAMERA,,,"])
  _ = run(base_only)
  calls = [2, 3, 4].flat_map(day => report(day)).filter(row => row[1] != "BAD LINE")
  expect calls.size == 9
  expect calls.all(row => row[10].ends_with("a later wrap may be on line 6 of 2027-03-02.csv"))
}

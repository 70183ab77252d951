// How the files that an office keeps beside its sheets, or moves away from them, are treated.

import file_details
import io
import system { FakeDisk }
import ./office {
  add_sheet, ann, base_only, bo, calls_of, files_in, late_cy, report, rows_of, run, run_week,
  set_sheet, set_week, statuses, summary,
}

with Fs, Disk, FileInfo, FileControl = FakeDisk.new()

// Returns the reports of a week whose only forced call is Cy's on the 3rd.
fn run_plain_week() -> List<(Text, List<u8>)> {
  _ = run_week([ann, bo, late_cy])
  expect report(1).map(row => row[1]) == ["first call", "first call", "first call"]
  expect statuses() == ["ok ok ok", "ok ok FORCED", "ok ok ok", "ok ok ok"]
  plain = files_in("reports")
  io.remove_tree("reports")
  plain
}

// Its bytes aren't UTF-8.
fn add_file(name: Str) { Fs.write_file("sheets/{name}", [0xff, 0xfe, 0]) }

fn unreadable_names() -> List<Text> { run().unreadable.map(found => found.name) }

test "the files that Windows and people leave in the folder change no report" {
  plain = run_plain_week()
  for name in ["Thumbs.db", "desktop.ini", "notes.txt"] { add_file(name) }
  Fs.write_file("sheets/README", "")
  expect unreadable_names() == []
  expect files_in("reports") == plain
}

test "a PDF and a workbook beside each sheet, and a workbook's lock, change no report" {
  plain = run_plain_week()
  for day in 1..=5 {
    add_file("2027-03-0{day}.pdf")
    add_file("2027-03-0{day}.xlsx")
  }

  add_file("~$2027-03-02.xlsx")
  expect unreadable_names() == []
  expect files_in("reports") == plain
  expect summary().size == 5 and summary().all(row => row.contains(",written,"))
}

test "a sheet is read and its PDF is passed over when their endings are in capitals" {
  set_week()
  io.rename("sheets/2027-03-02.csv", "sheets/2027-03-02.CSV")
  add_file("2027-03-02.PDF")
  expect unreadable_names() == []
  expect rows_of("Cy", 3) == ["FORCED,120,480,"]
}

test "a subfolder, or a CSV file with no date, puts every call in doubt" {
  set_week()
  add_file("Thumbs.db")
  name = each("crew list.csv", "old")
  if name == "old" { io.make_folders("sheets/old") } else { add_file(name) }
  expect unreadable_names() == [name]

  doubted = "UNREADABLE UNCHECKED UNCHECKED UNCHECKED"
  expect report(1).map(row => row[1]).join(" ") == doubted
  expect statuses() == [doubted, "UNREADABLE UNCHECKED UNCHECKED FORCED", doubted, doubted]
  expect rows_of("Cy", 3) == ["FORCED,120,480,a later wrap may be on {name} (unreadable)"]
}

test "a subfolder, or a link that leads out, is refused for what it is and not for its name" {
  set_week()
  for name in ["old", "2027-03-02 photos"] { io.make_folders("sheets/{name}") }
  Fs.write_file("elsewhere.pdf", "")
  file_details.make_symlink("../elsewhere.pdf", "sheets/2027-03-02.pdf")
  expect run().unreadable.map(found => "{found.name}: {found.reason}") == [
    "2027-03-02 photos: it's a folder",
    "2027-03-02.pdf: it's a link that leads out of the folder, or can't be followed",
    "old: it's a folder",
  ]

  rows = [1, 2, 3, 4, 5].flat_map(day => report(day))
  expect rows.count(row => row[1] == "UNCHECKED") == 14
  expect report(3)[3][..3].join(",") == "Cy,FORCED,120"
}

const without_second_day: List<Text> = [
  "UNREADABLE",
  "UNCHECKED UNCHECKED UNCHECKED",
  "UNCHECKED UNCHECKED UNCHECKED",
  "ok ok ok",
]

test "a workbook is passed over even if its sheet is unreadable" {
  set_week()
  Fs.write_file("sheets/2027-03-02.csv", "person,call,location\nAnn,7:00,Stage 4\n")
  add_file("2027-03-02.xlsx")
  expect unreadable_names() == ["2027-03-02.csv"]
  expect statuses() == without_second_day
}

test "a day whose sheet was never exported isn't taken for a day off" {
  set_week()
  name = each("2027-03-02.xlsx", "2027-03-02.pdf", "2027-03-02.csv.txt")
  io.rename("sheets/2027-03-02.csv", "sheets/{name}")
  expect unreadable_names() == [name]
  expect statuses() == without_second_day
}

test "a second unit's sheet that was never exported is named, and puts its days in doubt" {
  set_week()
  set_sheet(2, [ann, bo])
  name = each("2027-03-02 second unit.xlsx", "2027-03-02 second unit.csv.txt", "2027-03-02.B.xlsx")
  add_sheet(name, [late_cy])

  reason = "no .csv file has its name, so export it or move it"
  expect run().unreadable.map(found => (found.name, found.reason)) == [(name, reason)]
  expect summary()[0] == "{name},UNREADABLE,,,,,{reason}"
  expect report(2)[0].join(",") == ",UNREADABLE,,,,,,,,{name},{reason}"
  expect statuses() == ["UNREADABLE UNCHECKED UNCHECKED"] + without_second_day[1..]
}

test "a sheet's copies change no report, but a map that's named for its day does" {
  plain = run_plain_week()
  add_sheet("2027-03-02 second unit.csv", [])
  for name in [
    "2027-03-02.PDF",
    "2027-03-02.csv.bak",
    ".2027-03-02.csv.swp",
    ".2027-03-02.xlsx.icloud",
    "~$2027-03-02.xlsx",
    "Map 2027-03-02.pdf",
    "2027-03-02 Second Unit.xlsx",
  ] {
    add_file(name)
  }

  expect unreadable_names() == []
  expect files_in("reports") == plain

  add_file("2027-03-02 map.pdf")
  expect unreadable_names() == ["2027-03-02 map.pdf"]
  expect report(3)[2][..3].join(",") == "Cy,FORCED,120"
  expect statuses() == [
    "UNREADABLE UNCHECKED UNCHECKED UNCHECKED",
    "UNCHECKED UNCHECKED FORCED",
    "UNCHECKED UNCHECKED UNCHECKED",
    "ok ok ok",
  ]
}

test "whatever the disk does, a run fails or names the subfolder" {
  set_week()
  add_file("old/2027-02-28.csv")
  names = simulate(() => some(unreadable_names()) catch _ { none }) else return
  expect names.has("old")
}

test "sheets that are moved out count as days off, and the summary says so" {
  before = run_plain_week()
  _ = run()
  io.make_folders("archive")
  for day in 1..=2 {
    io.rename("sheets/2027-03-0{day}.csv", "archive/2027-03-0{day}.csv")
  }

  _ = run()

  expect statuses()[1..] == ["first call first call first call", "ok ok ok", "ok ok ok"]
  left_over: List<Text> = ["turnaround-2027-03-01.csv", "turnaround-2027-03-02.csv"]
  expect files_in("reports").filter(file => left_over.has(file.0)) == before[1..3]
  expect summary()[3..] == left_over.map(
    name => "{name},LEFT OVER,,,,,that day has no sheet now, so it counts as a day off"
  )
}

test "a folder with no sheets gets only a summary, with just its header" {
  io.make_folders("sheets")
  if each(false, true) { add_file("Thumbs.db") }
  found = run(base_only)
  expect found.days == [] and found.unreadable == [] and found.bad_lines == []
  expect io.list_names("reports") == ["summary.csv"]
  expect io.read_text("reports/summary.csv")
    == "\u{feff}file,status,calls,forced,unchecked,repeats,note\r\n"
}

test "reports that are saved among the sheets change none, but are unreadable sheets next time" {
  plain = run_plain_week()
  sheets = files_in("sheets")
  _ = run(base_only, reports: "sheets")
  expect files_in("sheets") == sheets + plain

  found = run(base_only, reports: "sheets")
  reason = "its name doesn't begin with a date such as 2027-03-01"
  expect found.unreadable.map(sheet => (sheet.name, sheet.reason))
    == plain.map(file => (file.0, Text(reason)))
  verdicts = calls_of(found).map(call => call.verdict())
  expect verdicts.size == 15 and verdicts.count(verdict => verdict is :unchecked) == 14
  expect found.days[2].turnarounds.map(call => (call.shift.person, call.verdict()))[2]
    == ("Cy", :forced(120))
  expect files_in("sheets")[..5] == sheets
}

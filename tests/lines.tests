// How off, bad and open lines are treated, in a week of sheets for a crew of three.

import csv
import forcedcalls { Ledger, Minutes, TravelTable }
import grants
import io
import system { FakeDisk }
import /src/samples { los_angeles }

with Fs, Disk, FileInfo, FileControl = FakeDisk.new()

const ann = "Ann,7:00,19:00,Stage 4"
const bo = "Bo,7:00,19:00,Stage 4"
const cy = "Cy,7:00,19:00,Stage 4"

// Writes the sheet for a day in March.
fn set_sheet(day: Int, lines: [Text]) {
  Fs.write_file("sheets/2027-03-0{day}.csv", "person,call,wrap,location\n{lines.join("\n")}\n")
}

// Runs a week in which everyone works from 7:00 to 19:00, except on 2 March.
fn run_week(second_day: [Text]) -> Ledger {
  for day in 1..=5 { set_sheet(day, [ann, bo, cy]) }
  set_sheet(2, second_day)
  run()
}

table required_turnaround(person: Str) -> Minutes? {
  "Ann"        => 720
  "Bo" or "Cy" => 600
  else         => none
}

fn run() -> Ledger {
  forcedcalls.write_reports(
    grants.readable("sheets"),
    grants.writable("reports"),
    TravelTable([("Stage 4", 0), ("Ranch", 45)]),
    los_angeles(),
    (person, _) => required_turnaround(person),
  )
}

fn saved_table(name: Str) -> List<List<Text>> { csv.rows(io.read_text("reports/{name}"), ',')[1..] }

fn report(day: Int) -> List<List<Text>> { saved_table("turnaround-2027-03-0{day}.csv") }

fn summary() -> List<Text> { saved_table("summary.csv").map(row => row.join(",")) }

// A person's rows in a day's report, each as its status, shortfall, rest and note.
fn rows_of(person: Str, day: Int) -> List<Text> {
  report(day).filter(row => row[0] == person).map(row => "{row[1..4].join(",")},{row[10]}")
}

test "an off line isn't a call, and puts nobody in doubt" {
  _ = run_week([ann, each("Bo,n/c,,", "Bo,OFF,,Stage 4", "Bo,Hold,,Home", "Zed,OFF,,"), cy])
  expect report(2).map(row => row[0]) == ["Ann", "Cy"]
  expect summary()[1] == "turnaround-2027-03-02.csv,written,2,0,0,0,"
  expect rows_of("Bo", 3) == ["ok,,2160,"]
}

// The statuses in each day's report from 2 March on.
fn statuses() -> List<Text> {
  [2, 3, 4, 5].map(day => report(day).map(row => row[1]).join(" "))
}

test "a bad line that could be anybody's puts everyone in doubt" {
  line = each(
    "Bo,7:00,19:00",
    ",7:00,19:00,Stage 4",
    "7:00,Bo,19:00,Stage 4",
    "Bo,7:00,19:00,\"Moon\nBase\"",
  )

  _ = run_week([ann, bo, "Cy,7:00,23:00,Stage 4", line])
  expect report(2)[0][0] == "" and report(2)[0][10].starts_with("line 5: ")
  expect rows_of("Cy", 3) == ["FORCED,120,480,a later wrap may be on line 5 of 2027-03-02.csv"]
  expect statuses() == [
    "BAD LINE UNCHECKED UNCHECKED UNCHECKED",
    "UNCHECKED UNCHECKED FORCED",
    "UNCHECKED UNCHECKED UNCHECKED",
    "ok ok ok",
  ]
}

test "a fault in the header or the file still loses the whole sheet" {
  _ = run_week([])
  Fs.write_file(
    "sheets/2027-03-02.csv",
    each(
      "person,call,location\nAnn,7:00,Stage 4\n",
      "person,call,wrap,location\n{ann}\nBo,7:00,TBD,Stage 4\n\"{cy}\n",
    ),
  )

  expect run().bad_lines == []
  expect statuses()
    == ["UNREADABLE", "UNCHECKED UNCHECKED UNCHECKED", "UNCHECKED UNCHECKED UNCHECKED", "ok ok ok"]
}

test "bad lines follow the unreadable sheets, by sheet and line, and a note names a sheet first" {
  bad_lines = "person,call,wrap,location\n,,,Ranch\n,,,Ranch\n"
  for name in ["02 B", "02 A", "01 A"] { Fs.write_file("sheets/2027-03-{name}.csv", bad_lines) }
  Fs.write_file("sheets/2027-03-02 C.csv", "")
  _ = run_week([ann])

  expected: List<Text> = [
    "02 C.csv there ", "01 A.csv line 2", "01 A.csv line 3", "02 A.csv line 2", "02 A.csv line 3",
    "02 B.csv line 2", "02 B.csv line 3",
  ]
  expect saved_table("summary.csv")[..7].map(row => "{row[0][8..]} {row[6][..6]}") == expected
  expect report(2)[..5].map(row => "{row[9][8..]} {row[10][..6]}") == expected[..1] + expected[3..]
  expect rows_of("Ann", 2)
    == ["UNCHECKED,,720,a later wrap may be on 2027-03-02 C.csv (unreadable)"]
}

// How off, bad and open lines are treated, in a week of sheets for a crew of three.

import csv
import forcedcalls { Ledger, Minutes, TravelTable }
import grants
import io
import system { FakeDisk }
import /src/samples { los_angeles }

with Fs, Disk, FileInfo, FileControl = FakeDisk.new()

const ann = "Ann,7:00,19:00,Stage 4"
const bo = "Bo,7:00,19:00,Stage 4"
const cy = "Cy,7:00,19:00,Stage 4"

// Writes the sheet for a day in March.
fn set_sheet(day: Int, lines: [Text]) {
  Fs.write_file("sheets/2027-03-0{day}.csv", "person,call,wrap,location\n{lines.join("\n")}\n")
}

// Runs a week in which everyone works from 7:00 to 19:00, except on 2 March.
fn run_week(second_day: [Text]) -> Ledger {
  for day in 1..=5 { set_sheet(day, [ann, bo, cy]) }
  set_sheet(2, second_day)
  run()
}

table required_turnaround(person: Str) -> Minutes? {
  "Ann"        => 720
  "Bo" or "Cy" => 600
  else         => none
}

fn run() -> Ledger {
  forcedcalls.write_reports(
    grants.readable("sheets"),
    grants.writable("reports"),
    TravelTable([("Stage 4", 0), ("Ranch", 45)]),
    los_angeles(),
    (person, _) => required_turnaround(person),
  )
}

fn saved_table(name: Str) -> List<List<Text>> { csv.rows(io.read_text("reports/{name}"), ',')[1..] }

fn report(day: Int) -> List<List<Text>> { saved_table("turnaround-2027-03-0{day}.csv") }

fn summary() -> List<Text> { saved_table("summary.csv").map(row => row.join(",")) }

// A person's rows in a day's report, each as its status, shortfall, rest and note.
fn rows_of(person: Str, day: Int) -> List<Text> {
  report(day).filter(row => row[0] == person).map(row => "{row[1..4].join(",")},{row[10]}")
}

test "an off line isn't a call, and puts nobody in doubt" {
  _ = run_week([ann, each("Bo,n/c,,", "Bo,OFF,,Stage 4", "Bo,Hold,,Home", "Zed,OFF,,"), cy])
  expect report(2).map(row => row[0]) == ["Ann", "Cy"]
  expect summary()[1] == "turnaround-2027-03-02.csv,written,2,0,0,0,"
  expect rows_of("Bo", 3) == ["ok,,2160,"]
}

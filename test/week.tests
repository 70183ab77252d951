// A week of sheets for a crew of three, and ways to read its reports, which several tests share.

import csv
import forcedcalls { Ledger, Minutes, TravelTable }
import grants
import io
import /src/samples { los_angeles }

pub const ann = "Ann,7:00,19:00,Stage 4"
pub const bo = "Bo,7:00,19:00,Stage 4"
pub const cy = "Cy,7:00,19:00,Stage 4"

// On 2 March, this makes Cy's next call forced by 120.
pub const late_cy = "Cy,7:00,23:00,Stage 4"

// Writes the sheet for a day in March.
pub fn set_sheet(day: Int, lines: [Text]) {
  io.make_folders("sheets")
  io.save("sheets/2027-03-0{day}.csv", "person,call,wrap,location\n{lines.join("\n")}\n")
}

// Writes a week in which everyone works from 7:00 to 19:00, except on 2 March.
pub fn set_week(second_day: [Text] = [ann, bo, late_cy]) {
  for day in 1..=5 { set_sheet(day, [ann, bo, cy]) }
  set_sheet(2, second_day)
}

pub fn run_week(second_day: [Text]) -> Ledger {
  set_week(second_day)
  run()
}

pub table required_turnaround(person: Str) -> Minutes? {
  "Ann"                   => 720
  "Bo" or "Cy" or "Cyrus" => 600
  else                    => none
}

pub fn run() -> Ledger {
  run_with([("Stage 4", 0), ("Ranch", 45)], required_turnaround)
}

// Runs with no location but the base.
pub fn run_at_base(reports: Path = "reports") -> Ledger {
  run_with([("Stage 4", 0)], required_turnaround, reports)
}

pub fn run_with(
  locations: [(Text, Minutes)],
  lookup: readonly fn(Str) -> Minutes?,
  reports: Path = "reports",
) -> Ledger {
  forcedcalls.write_reports(
    grants.readable("sheets"),
    grants.writable(reports),
    TravelTable(locations),
    los_angeles(),
    (person, _) => lookup(person),
  )
}

pub fn saved_table(name: Str) -> List<List<Text>> {
  csv.rows(io.read_text("reports/{name}"), ',')[1..]
}

pub fn report(day: Int) -> List<List<Text>> { saved_table("turnaround-2027-03-0{day}.csv") }

pub fn summary() -> List<Text> { saved_table("summary.csv").map(row => row.join(",")) }

// A person's rows in a day's report, each as its status, shortfall, rest and note.
pub fn rows_of(person: Str, day: Int) -> List<Text> {
  report(day).filter(row => row[0] == person).map(row => "{row[1..4].join(",")},{row[10]}")
}

// The statuses in each day's report from 2 March on.
pub fn statuses() -> List<Text> {
  [2, 3, 4, 5].map(day => report(day).map(row => row[1]).join(" "))
}

// The names and contents of a folder's files.
pub fn files_in(folder: Path) -> List<(Text, List<u8>)> {
  io.list_names(folder).map(name => (name, io.read("{folder}/{name}")))
}

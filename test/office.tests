// The production office that every test of the whole package shares: its crew and their sheets, a
// run, and ways to read the reports.

import csv
import forcedcalls { Ledger, Minutes, TravelTable, Turnaround }
import grants
import io
import system { FakeDisk }
import time
import zone
import /src/samples { los_angeles }

// These helpers use the disk of the test that calls them, so each file needs this line too.
with Fs, Disk, FileInfo, FileControl = FakeDisk.new()

// Nobody else is known, and nor is any other spelling.
pub table required_turnaround(person: Str) -> Minutes? {
  "Ann"                   => 720
  "Bo" or "Cy" or "Cyrus" => 600
  else                    => none
}

pub const base_only: List<(Text, Minutes)> = [("Stage 4", 0)]
const base_and_ranch: List<(Text, Minutes)> = [("Stage 4", 0), ("Ranch", 45)]

pub const ann = "Ann,7:00,19:00,Stage 4"
pub const bo = "Bo,7:00,19:00,Stage 4"
pub const cy = "Cy,7:00,19:00,Stage 4"

// On 2 March, this makes Cy's next call forced by 120.
pub const late_cy = "Cy,7:00,23:00,Stage 4"

// Its quote is never closed, so it makes its whole sheet unreadable.
pub const torn_line = "\"Cy,7:00,19:00,Stage 4"

pub fn add_sheet(name: Str, lines: [Text]) {
  Fs.write_file("sheets/{name}", "person,call,wrap,location\n{lines.join("\n")}\n")
}

// Writes the sheet for a day in March 2027.
pub fn set_sheet(day: Int, lines: [Text]) { add_sheet("2027-03-{day.zero_pad(2)}.csv", lines) }

// Writes 1 to 5 March, on which everyone works from 7:00 to 19:00, except on the 2nd.
pub fn set_week(second_day: [Text] = [ann, bo, late_cy]) {
  for day in 1..=5 { set_sheet(day, [ann, bo, cy]) }
  set_sheet(2, second_day)
}

pub fn run_week(second_day: [Text]) -> Ledger {
  set_week(second_day)
  run()
}

pub fn run(
  locations: [(Text, Minutes)] = base_and_ranch,
  clocks: zone.Zone = los_angeles(),
  reports: Path = "reports",
) -> Ledger {
  run_with((person, _) => required_turnaround(person), locations, clocks, reports)
}

pub fn run_with<E>(
  lookup: readonly fn(Str, time.Date) -> Minutes? fails E,
  locations: [(Text, Minutes)] = base_and_ranch,
  clocks: zone.Zone = los_angeles(),
  reports: Path = "reports",
) -> Ledger {
  forcedcalls.write_reports(
    grants.readable("sheets"),
    grants.writable(reports),
    TravelTable(locations),
    clocks,
    lookup,
  )
}

pub fn calls_of(found: Ledger) -> List<Turnaround> { found.days.flat_map(day => day.turnarounds) }

// The names and contents of a folder's files. It works even while the disk's power is cut.
pub fn files_in(folder: Str) -> List<(Text, List<u8>)> {
  Fs.files
    .filter_map((path, bytes) => some((Text(try path.strip_prefix("{folder}/")), copy bytes)))
    .sorted()
}

// A saved report's lines, as they're written.
pub fn saved_lines(name: Str) -> List<Text> {
  text = io.read_text("reports/{name}")
  expect text.starts_with("\u{feff}")
  text.lines().map(line => copy line)
}

// The lines of a day's report, without its header.
pub fn report_lines(day: Int) -> List<Text> {
  saved_lines("turnaround-2027-03-{day.zero_pad(2)}.csv")[1..]
}

// A saved report's rows, without its header.
pub fn saved_table(name: Str) -> List<List<Text>> {
  csv.rows(io.read_text("reports/{name}"), ',')[1..]
}

pub fn report(day: Int) -> List<List<Text>> {
  saved_table("turnaround-2027-03-{day.zero_pad(2)}.csv")
}

pub fn summary() -> List<Text> { saved_table("summary.csv").map(row => row.join(",")) }

// A person's rows in a day's report, each as its status, shortfall, rest and note.
pub fn rows_of(person: Str, day: Int) -> List<Text> {
  report(day).filter(row => row[0] == person).map(row => "{row[1..4].join(",")},{row[10]}")
}

// The statuses in each day's report from 2 March on.
pub fn statuses() -> List<Text> {
  [2, 3, 4, 5].map(day => report(day).map(row => row[1]).join(" "))
}

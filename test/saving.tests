// What a run leaves in the report folder when the disk, the power or the lookup fails.

import csv
import file_details
import io
import system { FakeDisk }
import tasks
import ./office {
  add_sheet, bo, files_in, report_lines, run, run_with, saved_lines, saved_table, set_sheet,
  torn_line,
}

with Fs, Disk, FileInfo, FileControl = FakeDisk.new()

fn add_forced_call() {
  set_sheet(1, ["Bo,7:00,23:00,Stage 4"])
  set_sheet(2, [bo])
}

const forced_row =
  "Bo,FORCED,120,480,600,2027-03-02 07:00,2027-03-01 23:00,Stage 4,0,2027-03-02.csv,"

test "whatever the disk does, a run fails, reports the forced call or names what it couldn't read" {
  add_forced_call()
  found = simulate(() => some(run()) catch _ { none }) else return
  if found.unreadable.is_empty() { expect report_lines(2) == [forced_row] }
  for bad in found.unreadable {
    expect saved_lines("summary.csv").any(line => line.starts_with("{bad.name},UNREADABLE,"))
    expect not report_lines(2).any(row => row.starts_with("Bo,ok") or row.starts_with("Bo,first"))
  }
}

test "runs at the same time leave whole reports" {
  add_forced_call()
  _ = simulate(only: [], () => tasks.map_index(3, _ => run().days.size))
  expect report_lines(2) == [forced_row]
  expect saved_lines("summary.csv").size == 3
}

test "a link in the report folder can't lead a report out of it" {
  add_forced_call()
  Fs.write_file("payroll.csv", "untouched")
  io.make_folders("reports")
  file_details.make_symlink("../payroll.csv", "reports/turnaround-2027-03-02.csv")
  expect run() fails io.Error { reason: :denied, .. }
  expect io.read_text("payroll.csv") == "untouched"
}

// Runs three days with no forced call, and then corrects a wrap so that the second day has one.
fn run_and_correct_a_wrap() {
  for day in 1..=3 { set_sheet(day, [bo]) }
  _ = run()
  set_sheet(1, ["Bo,7:00,23:00,Stage 4"])
}

fn put_folder_in_place_of(name: Str) {
  io.remove("reports/{name}")
  io.make_folders("reports/{name}")
}

const unfinished_summary = "\u{feff}file,status,calls,forced,unchecked,repeats,note\r\n"
  + "summary.csv,UNFINISHED,,,,,the last run didn't finish\r\n"

fn says_unfinished() -> Bool {
  Fs.files.get("reports/summary.csv")?.utf8_lossy() == unfinished_summary
}

test "a run that can't save a day's report leaves a summary that says it didn't finish" {
  run_and_correct_a_wrap()
  put_folder_in_place_of("turnaround-2027-03-03.csv")
  expect run() fails io.Error { .. }
  expect says_unfinished()

  io.remove_tree("reports/turnaround-2027-03-03.csv")
  _ = run()
  expect saved_lines("summary.csv")[1..] == [
    "turnaround-2027-03-01.csv,written,1,0,0,0,",
    "turnaround-2027-03-02.csv,written,1,1,0,0,",
    "turnaround-2027-03-03.csv,written,1,0,0,0,",
  ]
}

test "a run that can't save the summary changes no report" {
  run_and_correct_a_wrap()
  put_folder_in_place_of("summary.csv")
  before = files_in("reports")
  expect before.size == 3
  expect run() fails io.Error { .. }
  expect files_in("reports") == before
}

type RulesAreDown {}

test "if the lookup fails, nothing is written" {
  set_sheet(1, [bo])
  set_sheet(2, [bo])
  expect run_with((_, when) => if when.day == 2 {
    fail RulesAreDown {}
  } else {
    600
  }) fails RulesAreDown {}

  expect not Fs.is_folder("reports")
}

test "a run whose lookup fails leaves the last run's reports and summary" {
  run_and_correct_a_wrap()
  before = files_in("reports")
  expect before.size == 4
  expect run_with((_, when) => if when.day == 3 {
    fail RulesAreDown {}
  } else {
    600
  }) fails RulesAreDown {}

  expect files_in("reports") == before
}

// The rows of the summary and the days' reports, less the reason that a sheet couldn't be read.
// A stopped save may leave a temporary file too.
fn saved_reports() -> List<Text> {
  saved = files_in("reports")
    .filter(((name, _)) => name.starts_with("summary") or name.starts_with("turnaround"))
  saved.flat_map(((name, bytes)) => {
    csv.rows(bytes.utf8_lossy(), ',').map(row => {
      "{name}: {if row.has("UNREADABLE") { row[..row.size - 1] } else { row[..] }}"
    })
  })
}

// Expects the folder to be marked, as it was `before`, or as a whole run leaves it.
fn expect_one_run_or_unfinished(before: [Text]) {
  left = saved_reports()
  if says_unfinished() or left == before { return }

  // A run can finish without a sheet that the disk failed to read.
  for row in saved_table("summary.csv") {
    if row[1] == "UNREADABLE" { add_sheet(row[0], [torn_line]) }
  }

  _ = run()
  expect left == saved_reports()
}

test "whatever the disk does, the reports are one run's or the summary says UNFINISHED" {
  run_and_correct_a_wrap()
  before = saved_reports()
  simulate(() => {
    _ = run() catch _ {}
  })

  expect_one_run_or_unfinished(before)
}

test "wherever a run is cut off, the reports are one run's or the summary says UNFINISHED" {
  run_and_correct_a_wrap()
  before = saved_reports()

  // The second run makes no more changes than the first, which also had to make the folders.
  Disk.power_loss_after = each(0..=Disk.changes_tried)
  _ = run() catch _ {}

  // A kill would leave the disk as it is now, and a power cut may lose what wasn't synced.
  (was_marked, at_kill) = (says_unfinished(), saved_reports())
  Disk.restart(each(0..4))
  expect_one_run_or_unfinished(before)

  _ = run()
  expect was_marked or at_kill == before or at_kill == saved_reports()
}

// Lays out the reports, as CSV for a spreadsheet.

part report_spec

import csv
import system
import time
import ./ledger { Day, Ledger }
import ./sheet { BadLine, UnreadableSheet }
import ./shift { ShiftTime }
import ./turnaround { Turnaround, Verdict }

// Without this, Excel garbles names that aren't ASCII.
const byte_order_mark = "\u{feff}"

// It doesn't begin with the date, so that a report can never replace a sheet or be taken for one.
pub fn day_name(date: time.Date) -> Text { "turnaround-{date}.csv" }

pub const summary_name = "summary.csv"

// Returns the date of the day's report that has this name.
fn date_of(name: Str) -> time.Date? {
  time.Date.parse(try (try name.strip_prefix("turnaround-")).strip_suffix(".csv"))
}

const day_columns: List<Text> = [
  "person", "status", "minutes_short", "rest_minutes", "required_minutes", "call", "previous_wrap",
  "previous_location", "travel_minutes", "sheet", "note",
]

// A sheet with no date could be any day's.
fn could_be_for(sheet: UnreadableSheet, day: Day) -> Bool {
  sheet.date is none or sheet.date == day.date
}

pub fn day_text(day: Day, unreadable: [UnreadableSheet]) -> Text {
  claim is_day_report(result, day, unreadable)

  csv_text(day_table(day, unreadable))
}

fn day_table(day: Day, unreadable: [UnreadableSheet]) -> List<List<Text>> {
  claim is_day_table(result, day, unreadable)
  claim csv.has_valid_row_sizes(result)

  var table: List<List<Text>> = [day_columns]
  table.append(unreadable.filter(found => could_be_for(found, day)).map(unreadable_row))
  table.append(day.bad_lines.map(bad_line_row))
  table.append(day.turnarounds.map(call_row))
  table
}

fn unreadable_row(sheet: UnreadableSheet) -> List<Text> {
  ["", "UNREADABLE", "", "", "", "", "", "", "", sheet.name, sheet.reason]
}

fn bad_line_row(bad: BadLine) -> List<Text> {
  [bad.person else "", "BAD LINE", "", "", "", "", "", "", "", bad.sheet, bad.reason]
}

fn call_row(measured: Turnaround) -> List<Text> {
  claim result.size == day_columns.size and shows_call(result, measured)

  verdict = measured.verdict()
  [
    measured.shift.person,
    status(verdict),
    if verdict is :forced(short) { "{short}" } else { "" },
    number_text(measured.rest()),
    number_text(measured.required),
    time_text(measured.shift.call),
    measured.previous?.wrap.map(time_text) else "",
    measured.previous?.location else "",
    number_text(measured.previous?.travel),
    measured.shift.sheet,
    note(measured),
  ]
}

fn number_text(number: Int?) -> Text { number.map(value => "{value}") else "" }

// Those in capitals need someone's attention.
table status(verdict: Verdict) -> Str {
  :rested     => "ok"
  :forced(_)  => "FORCED"
  :first_call => "first call"
  :repeat     => "REPEAT"
  :unchecked  => "UNCHECKED"
}

fn note(measured: Turnaround) -> Text {
  var notes = List<Text>()
  if measured.shift.is_open() { notes.push("no wrap yet") }
  if measured.is_repeat {
    notes.push("another line has the same person and call time")
  } else if measured.required is none {
    notes.push("no required turnaround is known for this person")
  }

  if measured.missing_sheet is some(name) {
    notes.push(match measured.missing_line {
      some(line) => "a later wrap may be on line {line} of {name}"
      none => "a later wrap may be on {name} (unreadable)"
    })
  }

  notes.join("; ")
}

fn time_text(at: ShiftTime) -> Text {
  "{at.local.date} {at.local.time.hour.zero_pad(2)}:{at.local.time.minute.zero_pad(2)}"
}

const summary_columns: List<Text> = [
  "file", "status", "calls", "forced", "unchecked", "repeats", "note",
]

const left_over_note = "that day has no sheet now, so it counts as a day off"

// Stands in for the summary while a run is saving the days' reports.
pub fn unfinished_summary_text() -> Text {
  claim is_unfinished_summary(result)

  csv_text([summary_columns, file_row(summary_name, "UNFINISHED", "the last run didn't finish")])
}

// Lists the unreadable sheets, which may have no day's report to appear in, then the bad lines, and
// then the days. `saved_names` is what's in the report folder. An earlier run may have left a
// report there whose sheet has since been moved or given another date, and nobody should pay from
// it by mistake.
pub fn summary_text(found: Ledger, saved_names: [Text]) -> Text {
  claim is_summary(result, found)

  csv_text(summary_table(found, saved_names))
}

fn summary_table(found: Ledger, saved_names: [Text]) -> List<List<Text>> {
  claim is_summary_table(result, found)
  claim csv.has_valid_row_sizes(result)

  dates = Set.of(found.days.map(day => day.date))
  left_over = saved_names.filter(name => date_of(name) is some(date) and not dates.has(date))

  var table: List<List<Text>> = [summary_columns]
  table.append(found.unreadable.map(sheet => file_row(sheet.name, "UNREADABLE", sheet.reason)))
  table.append(found.bad_lines.map(bad => file_row(bad.sheet, "BAD LINE", bad.reason)))
  table.append(found.days.map(day => summary_row(day, found.unreadable)))
  table.append(left_over.map(name => file_row(name, "LEFT OVER", left_over_note)))
  table
}

// A row of the summary that has no counts.
fn file_row(name: Str, status: Str, note: Str) -> List<Text> {
  [name, status, "", "", "", "", note]
}

fn summary_row(day: Day, unreadable: [UnreadableSheet]) -> List<Text> {
  claim result.size == summary_columns.size and shows_day(result, day, unreadable)

  calls = day.turnarounds
  is_incomplete = unreadable.any(sheet => could_be_for(sheet, day))
    or not day.bad_lines.is_empty()
    or calls.any(call => call.shift.is_open())
  [
    day_name(day.date),
    if is_incomplete { "INCOMPLETE" } else { "written" },
    "{calls.size}",
    "{calls.count(call => call.verdict() is :forced(_))}",
    "{calls.count(call => call.verdict() is :unchecked)}",
    "{calls.count(call => call.verdict() is :repeat)}",
    "",
  ]
}

fn csv_text(table: [List<Text>]) -> Text {
  proved require csv.has_valid_row_sizes(table)
  claim reads_as(result, table)

  var writer = csv.Writer.for_people(',')
  for at, row in table {
    // What's been written reads back as the rows that are done.
    invariant csv.is_written_table(writer.pending_text(), table[..at], ',', true)

    spec before = writer.pending_text()
    writer.write_row(row)
    proof csv.written_table_grows(writer.pending_text(), before, table, at, writer)
  }

  proof csv.written_table_reads_back(writer.pending_text(), table, ',', true)
  byte_order_mark + writer.take_text()
}

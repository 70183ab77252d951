// Lays out the reports, as CSV for a spreadsheet.

import csv
import time
import ./ledger { Day, Ledger }
import ./sheet { UnreadableSheet }
import ./shift { ShiftTime }
import ./turnaround { Turnaround, Verdict }

// Without this, Excel garbles names that aren't ASCII.
const byte_order_mark = "\u{feff}"

// It doesn't begin with the date, so that a report can never replace a sheet or be taken for one.
pub fn day_name(date: time.Date) -> Text { "turnaround-{date}.csv" }

pub const summary_name = "summary.csv"

pub proof fn names_differ(a: time.Date, b: time.Date) {
  claim day_name(a) != summary_name
  claim if a != b { day_name(a) != day_name(b) }

  time.date_text_round_trip(a, [])
  time.date_text_round_trip(b, [])
  prove day_name(a)[11..21] == time.date_text(a)
  prove day_name(b)[11..21] == time.date_text(b)
}

// Returns the date of the day's report that has this name.
fn date_of(name: Str) -> time.Date? {
  time.Date.parse(try (try name.strip_prefix("turnaround-")).strip_suffix(".csv"))
}

data CallRow {
  person: Text = "",
  status: Text,
  minutes_short: Int? = none,
  rest_minutes: Int? = none,
  required_minutes: Int? = none,
  call: Text = "",
  previous_wrap: Text? = none,
  previous_location: Text? = none,
  travel_minutes: Int? = none,
  sheet: Text,
  note: Text,
}

CallRow is csv.Csv

// A sheet with no date could be any day's.
fn could_be_for(sheet: UnreadableSheet, day: Day) -> Bool {
  sheet.date is none or sheet.date == day.date
}

pub fn day_text(day: Day, unreadable: [UnreadableSheet]) -> Text {
  var rows = unreadable
    .filter(found => could_be_for(found, day))
    .map(found => CallRow { status: "UNREADABLE", sheet: found.name, note: found.reason })
  for measured in day.turnarounds { rows.push(call_row(measured)) }
  csv_text(rows)
}

fn call_row(measured: Turnaround) -> CallRow {
  verdict = measured.verdict()
  CallRow {
    person: measured.shift.person,
    status: status(verdict),
    minutes_short: if verdict is :forced(short) { short } else { none },
    rest_minutes: measured.rest(),
    required_minutes: measured.required,
    call: time_text(measured.shift.call),
    previous_wrap: measured.previous.map(previous => time_text(previous.wrap)),
    previous_location: measured.previous?.location,
    travel_minutes: measured.previous?.travel,
    sheet: measured.shift.sheet,
    note: note(measured),
  }
}

// Those in capitals need someone's attention.
table status(verdict: Verdict) -> Str {
  :rested     => "ok"
  :forced(_)  => "FORCED"
  :first_call => "first call"
  :repeat     => "REPEAT"
  :unchecked  => "UNCHECKED"
}

fn note(measured: Turnaround) -> Text {
  if measured.is_repeat { return "an earlier line has the same person and call time" }
  var notes = List<Text>()
  if measured.required is none {
    notes.push("no required turnaround is known for this person")
  }

  if measured.missing_sheet is some(name) {
    notes.push("a later wrap may be on {name} (unreadable)")
  }

  notes.join("; ")
}

fn time_text(at: ShiftTime) -> Text {
  "{at.local.date} {at.local.time.hour.zero_pad(2)}:{at.local.time.minute.zero_pad(2)}"
}

data SummaryRow {
  file: Text,
  status: Text,
  calls: Int? = none,
  forced: Int? = none,
  unchecked: Int? = none,
  repeats: Int? = none,
  note: Text = "",
}

SummaryRow is csv.Csv

// Lists the unreadable sheets, which may have no day's report to appear in, and then the days.
// `saved_names` is what's in the report folder. An earlier run may have left a report there whose
// sheet has since been moved or given another date, and nobody should pay from it by mistake.
pub fn summary_text(found: Ledger, saved_names: [Text]) -> Text {
  var rows = found.unreadable.map(sheet => SummaryRow {
    file: sheet.name,
    status: "UNREADABLE",
    note: sheet.reason,
  })

  for day in found.days { rows.push(summary_row(day, found.unreadable)) }

  dates = Set.of(found.days.map(day => day.date))
  for name in saved_names {
    if date_of(name) is some(date) and not dates.has(date) {
      rows.push(SummaryRow { file: name, status: "LEFT OVER", note: "that day has no sheet now" })
    }
  }

  csv_text(rows)
}

fn summary_row(day: Day, unreadable: [UnreadableSheet]) -> SummaryRow {
  verdicts = day.turnarounds.map(measured => measured.verdict())
  SummaryRow {
    file: day_name(day.date),
    status: if unreadable.any(sheet => could_be_for(sheet, day)) {
      "INCOMPLETE"
    } else {
      "written"
    },
    calls: verdicts.size,
    forced: verdicts.count(verdict => verdict is :forced(_)),
    unchecked: verdicts.count(verdict => verdict is :unchecked),
    repeats: verdicts.count(verdict => verdict is :repeat),
  }
}

fn csv_text<Row: csv.Csv>(rows: [Row]) -> Text {
  // Left to itself, the writer would put a ' before each date and time.
  var writer =
    csv.Writer.for_people(',', csv.column_names<Row>().map(_ => csv.ColumnFormat.general))
  writer.write_header<Row>()
  for row in rows {
    writer.write_record(row) catch _ { panic("each field of a row fits in one cell") }
  }

  byte_order_mark + writer.take_text()
}

// Lays out the reports, as CSV for a spreadsheet.

import csv
import time
import ./ledger { Day }
import ./sheet { UnreadableSheet }
import ./shift { ShiftTime }
import ./turnaround { Turnaround, Verdict }

// Without this, Excel garbles names that aren't ASCII.
const byte_order_mark = "\u{feff}"

// It doesn't begin with the date, so that a report can never replace a sheet or be taken for one.
pub fn day_name(date: time.Date) -> Text { "turnaround-{date}.csv" }

data CallRow {
  person: Text = "",
  status: Text,
  minutes_short: Int? = none,
  rest_minutes: Int? = none,
  required_minutes: Int? = none,
  call: Text = "",
  previous_wrap: Text? = none,
  previous_location: Text? = none,
  travel_minutes: Int? = none,
  sheet: Text,
  note: Text,
}

CallRow is csv.Csv

// A sheet with no date could be any day's, so every day's report names it.
pub fn day_text(day: Day, unreadable: [UnreadableSheet]) -> Text {
  var rows = unreadable
    .filter(found => found.date is none or found.date == day.date)
    .map(found => CallRow { status: "UNREADABLE", sheet: found.name, note: found.reason })
  for measured in day.turnarounds { rows.push(call_row(measured)) }
  csv_text(rows)
}

fn call_row(measured: Turnaround) -> CallRow {
  verdict = measured.verdict()
  CallRow {
    person: measured.shift.person,
    status: status(verdict),
    minutes_short: if verdict is :forced(short) { short } else { none },
    rest_minutes: measured.rest(),
    required_minutes: measured.required,
    call: time_text(measured.shift.call),
    previous_wrap: measured.previous.map(previous => time_text(previous.wrap)),
    previous_location: measured.previous?.location,
    travel_minutes: measured.previous?.travel,
    sheet: measured.shift.sheet,
    note: note(measured),
  }
}

// Those in capitals need someone's attention.
table status(verdict: Verdict) -> Str {
  :rested     => "ok"
  :forced(_)  => "FORCED"
  :first_call => "first call"
  :repeat     => "REPEAT"
  :unchecked  => "UNCHECKED"
}

fn note(measured: Turnaround) -> Text {
  if measured.is_repeat { return "an earlier line has the same person and call time" }
  var notes = List<Text>()
  if measured.required is none {
    notes.push("no required turnaround is known for this person")
  }

  if measured.missing_sheet is some(name) {
    notes.push("a later wrap may be on {name} (unreadable)")
  }

  notes.join("; ")
}

fn time_text(at: ShiftTime) -> Text {
  "{at.local.date} {at.local.time.hour.zero_pad(2)}:{at.local.time.minute.zero_pad(2)}"
}

fn csv_text<Row: csv.Csv>(rows: [Row]) -> Text {
  // Left to itself, the writer would put a ' before each date and time.
  var writer =
    csv.Writer.for_people(',', csv.column_names<Row>().map(_ => csv.ColumnFormat.general))
  writer.write_header<Row>()
  for row in rows {
    writer.write_record(row) catch _ { panic("each field of a row fits in one cell") }
  }

  byte_order_mark + writer.take_text()
}

// Parses one call sheet. Here a row is a list of cells, an entry is what's read from a row, and a
// line is the number in the file at which a row begins.

part sheet_spec

import csv
import time
import zone
import ./clock_time { SheetMinute }
import ./names
import ./shift { Minutes, Shift }
import ./travel { TravelTable }

pub type Sheet {
  pub readonly name: Text,
  pub readonly date: time.Date,
  pub readonly shifts: List<Shift>,
  pub readonly bad_lines: List<BadLine>,
}
  // A shift belongs to its sheet's day, even if its call is after midnight.
  claim every shift in @shifts { shift.sheet == @name and shift.sheet_date == @date }
  claim every bad in @bad_lines { bad.sheet == @name and bad.sheet_date == @date }

// A line that couldn't be read, on a sheet that could.
pub data BadLine {
  sheet: Text,
  sheet_date: time.Date,
  line: Size,
  // This is none if the line could be anybody's.
  person: Text?,
  // Begins with the line's number.
  reason: Text,
}

// `date` is none if the file's name doesn't give one.
pub data UnreadableSheet { name: Text, date: time.Date?, reason: Text }

// Why a whole sheet was refused, in words for the person who has to correct it.
pub data BadSheet { reason: Text }

// Why one row was refused. It becomes a BadLine, and the sheet's other rows are still read.
data BadRow { reason: Text }

// `headings` has the keys of the names in the sheet's header.
data Row { cells: [Text], headings: [Text], line: Size }

type Entry = call(Shift) | bad(BadLine)

// The production's facts, which a sheet's lines leave out.
pub data Production { travel: read TravelTable, clocks: read zone.Zone }

const columns: List<Text> = ["person", "call", "wrap", "location"]

// Returns the date that a file's name begins with.
pub fn date_in_name(name: Str) -> time.Date? {
  if name.get(10) is some(next) and next.is_digit() { return none }
  time.Date.parse(name.first_bytes(10))
}

// Fails only if the header is wrong or the text isn't CSV. Otherwise each row stands alone.
pub fn parse(name: Str, date: time.Date, text: Str, production: Production) -> Sheet
    fails BadSheet {
  claim if succeeds { result.name == name and result.date == date }
  claim if succeeds { has_lines_of(result, text, production) }
  claim if succeeds {
    every shift in result.shifts { could_be_on(shift, date, production) }
  }

  entries = read_entries(name, date, text, production) catch csv.ParseError(error) {
    fail BadSheet { reason: "{error}" }
  }

  var shifts = List<Shift>(), bad_lines = List<BadLine>()
  spec all = entries
  for at, entry in take entries {
    invariant shifts == all[..at].filter_map(done => done.shift())
    invariant bad_lines == all[..at].filter_map(done => done.bad_line())

    match take entry {
      :call(shift) => shifts.push(shift)
      :bad(bad) => bad_lines.push(bad)
    }
  }

  Sheet { name, date, shifts, bad_lines }
}

fn read_entries(name: Str, date: time.Date, text: Str, production: Production) -> List<Entry> {
  claim if succeeds { are_entries_of(result, text, date, production) }
  claim if succeeds {
    every entry in result { is_on(entry, name, date, production) }
  }

  // `csv.named_reader` would refuse a sheet on which two columns that we ignore share a heading.
  var reader = csv.reader(text, ',')
  headings = read_header(edit reader)
  spec table = csv.table_of(csv.without_bom(text, true), ',')
  prove table.size >= 1 and csv.table_of(reader.remaining(), ',') == table[1..]
  prove headings == table[0].map(heading => key_of(heading))
  read_rows(edit reader, headings, name, date, production)
}

// Returns the keys of the header's names, if it has each of our columns just once.
fn read_header(edit reader: csv.Reader) -> List<Text> fails BadSheet | csv.ParseError {
  headings: List<Text> = if reader.next() {
    reader.row.map(heading => names.key(heading))
  } else {
    []
  }

  for column in columns {
    if not headings.has(column) { fail BadSheet { reason: "there is no {column} column" } }
    if headings.count(heading => heading == column) > 1 {
      fail BadSheet { reason: "there is more than one {column} column" }
    }
  }

  headings
}

fn read_rows(
  edit reader: csv.Reader,
  headings: [Text],
  name: Str,
  date: time.Date,
  production: Production,
) -> List<Entry> fails csv.ParseError {
  proved require reader.separator_byte() == ',' and not reader.is_exact()
  spec rows = csv.table_of((old reader).remaining(), ',')
  claim if succeeds {
    are_read_from(
      result,
      rows.filter(row => not is_skipped(row, headings)),
      headings,
      date,
      production,
    )
  }

  claim if succeeds {
    every entry in result { is_on(entry, name, date, production) }
  }

  spec var done = 0
  var entries = List<Entry>()
  while reader.next() {
    invariant reader.separator_byte() == ',' and not reader.is_exact()
    invariant 0 <= done <= rows.size and csv.table_of(reader.remaining(), ',') == rows[done..]
    invariant are_read_from(
      entries,
      rows[..done].filter(row => not is_skipped(row, headings)),
      headings,
      date,
      production,
    )

    prove reader.row == rows[done]
    spec done += 1
    row = Row { cells: reader.row, headings, line: reader.line }
    entry = parse_row(name, date, row, production) else continue
    entries.push(entry)
  }

  entries
}

// Returns none if the row is blank or off.
fn parse_row(name: Str, date: time.Date, row: Row, production: Production) -> Entry? {
  claim (result is none) == is_skipped(row.cells, row.headings)
  claim if result is some(entry) {
    is_on(entry, name, date, production)
      and is_entry_from(entry, row.cells, row.headings, date, production)
  }

  if may_hide_lines(row) {
    return :bad(bad_line(name, date, row, "a cell holds a line break, so look for a stray quote"))
  }

  if row.cells.all(cell => cell.is_blank()) or is_off(row) { return none }
  shift = parse_shift(name, date, row, production) catch BadRow { reason } {
    return :bad(bad_line(name, date, row, reason))
  }

  :call(shift)
}

fn bad_line(name: Str, date: time.Date, row: Row, reason: Str) -> BadLine {
  BadLine {
    sheet: name,
    sheet_date: date,
    line: row.line,
    person: person_named(row),
    reason: "line {row.line}: {reason}",
  }
}

// O/C isn't among these, since someone who was on call may have worked.
const off_words: List<Text> = ["off", "n/c", "hold"]

// True if the row says that its person wasn't called that day.
fn is_off(row: Row) -> Bool {
  claim result == is_off_row(row.cells, row.headings)

  row.cells.size == row.headings.size
    and cell_text(row, "wrap").is_empty()
    and off_words.has(cell_text(row, "call").lower_ascii())
    and not cell_text(row, "person").is_empty()
}

// Two stray quotes, such as ditto marks, make one cell of all the lines between them. So there are
// two rules about a line break in a cell. This one says when it's enough to make a row bad, and
// `person_named` says that a bad row with one anywhere could be anybody's.
//
// Nothing else would catch swallowed lines in a name or in an off row's location. In a time or a
// call's location they get the row refused anyway, and an ignored column may hold a real note.
fn may_hide_lines(row: Row) -> Bool {
  has_line_break_in(row, "person") or (has_line_break_in(row, "location") and is_off(row))
}

// Returns whose a bad row is, or none if it may be about someone else too. A missing comma can
// shift its cells, and a line break in any cell may hide other people's lines.
fn person_named(row: Row) -> Text? {
  claim result == only_person_on(row.cells, row.headings)

  if row.cells.size != row.headings.size { return none }
  if row.cells.any(text => has_line_break(text)) { return none }
  person = cell_text(row, "person")
  if person.is_empty() { none } else { person }
}

// The row may be too short to have that column.
fn has_line_break_in(row: Row, column: Str) -> Bool {
  claim result == is_broken(row.cells, row.headings, column)

  row.cells.get(position_of(row, column)) is some(text) and has_line_break(text)
}

fn has_line_break(text: Str) -> Bool { text.has('\n') or text.has('\r') }

fn parse_shift(name: Str, date: time.Date, row: Row, production: Production) -> Shift fails BadRow {
  claim if succeeds {
    is_read_from(result, row.cells, row.headings, date, production)
  }

  // A comma that's missing or unquoted would put cells under the wrong headings.
  if row.cells.size != row.headings.size {
    fail BadRow { reason: "it has a different number of cells than the header" }
  }

  person = cell(row, "person")
  call = time_cell("call", cell(row, "call"))
  check_night(call)
  wrap = wrap_minute(row, call)
  (location, travel) = location_and_travel(row, production, is_open: wrap is none)

  too_late = "the shift ends after the year 9999"
  called = clock_time.locate(:call, date, call.minute, production.clocks)
    else fail BadRow { reason: too_late }
  wrapped = wrap.map(
    minute => clock_time.locate(:wrap, date, minute, production.clocks)
      else fail BadRow { reason: too_late }
  )

  Shift {
    person,
    person_key: names.key(person),
    sheet: name,
    sheet_date: date,
    line: row.line,
    call: called,
    wrap: wrapped,
    location,
    travel,
  }
}

// Returns none if the wrap is blank.
fn wrap_minute(row: Row, call: TimeCell) -> SheetMinute? {
  text = cell_text(row, "wrap")
  if text.is_empty() { return none }
  written = time_cell("wrap", text)
  check_am_or_pm(call, written)
  check_am_or_pm(written, call)
  wrap = clock_time.wrap_after(call.minute, written.minute)
    else fail BadRow { reason: "the wrap isn't after the call" }
  wrap
}

fn location_and_travel(row: Row, production: Production, is_open: Bool) -> (Text, Minutes) {
  // A blank wrap is no fault in itself, but the reason for a bad location mentions it.
  opening = if is_open { "the wrap is blank, and " } else { "" }
  location = cell_text(row, "location")
  if location.is_empty() { fail BadRow { reason: "{opening}the location is blank" } }
  travel = production.travel.minutes_from(location)
    else fail BadRow { reason: "{opening}{location} isn't in the travel table" }
  (location, travel)
}

fn position_of(row: Row, column: Str) -> Size {
  row.headings.find_where(heading => heading == column) else panic("the header has been checked")
}

fn cell_text(row: Row, column: Str) -> Text {
  claim text_in(row.cells, row.headings, column) == result

  names.tidy(row.cells[position_of(row, column)])
}

fn cell(row: Row, column: Str) -> Text {
  claim if succeeds { text_in(row.cells, row.headings, column) == result }

  text = cell_text(row, column)
  if text.is_empty() { fail BadRow { reason: "the {column} is blank" } }
  text
}

data TimeCell { column: Str, text: Text, minute: SheetMinute }

fn time_cell(column: Str, take text: Text) -> TimeCell {
  claim if succeeds {
    result.text == old text and clock_time.parse(old text) == result.minute
  }

  minute = clock_time.parse(text)
    else fail BadRow { reason: "the {column} is {text}, and not a time such as 19:30 or 7:30 PM" }
  TimeCell { column, text, minute }
}

// If the call were put on the wrong night, the next rest would be out by a day.
fn check_night(call: TimeCell) {
  if clock_time.is_in_small_hours(call.minute) {
    mended = clock_time.text_on_day_before(call.minute)
    fail BadRow {
      reason: "the call is {call.text}, which could be on either of two nights, "
        + "so write it as {mended} on the sheet for the evening before it",
    }
  }
}

// Beside 7:00 AM, a plain 11:00 could be on the 24-hour clock, or be missing its PM.
fn check_am_or_pm(checked: TimeCell, other: TimeCell) {
  if clock_time.has_am_or_pm(other.text)
      and not clock_time.has_am_or_pm(checked.text)
      and clock_time.is_on_twelve_hour_clock(checked.minute) {
    fail BadRow {
      reason: "the {checked.column} is {checked.text}, which needs AM or PM "
        + "since the {other.column} has one",
    }
  }
}

// Says what a sheet's text means, for the claims about parsing it.

part of sheet

// True if the shift's times and travel are ones that a sheet for this date can have.
pub spec fn could_be_on(shift: Shift, date: time.Date, production: Production) -> Bool {
  (any minute: SheetMinute {
    clock_time.locate(:call, date, minute, production.clocks) == shift.call
  })
    and (shift.wrap is none or any minute: SheetMinute {
      clock_time.locate(:wrap, date, minute, production.clocks) == shift.wrap
    })
    and shift.travel <= production.travel.longest()
}

// True if each row below the header that isn't skipped gives the sheet either one shift that says
// the same, or one bad line.
pub spec fn has_lines_of(found: Sheet, text: Str, production: Production) -> Bool {
  opaque
  any entries: List<Entry> {
    are_entries_of(entries, text, found.date, production)
      and found.shifts == entries.filter_map(entry => entry.shift())
      and found.bad_lines == entries.filter_map(entry => entry.bad_line())
  }
}

spec fn Entry.shift(self) -> Shift? {
  if self is :call(shift) { shift } else { none }
}

spec fn Entry.bad_line(self) -> BadLine? {
  if self is :bad(bad) { bad } else { none }
}

spec fn are_entries_of(
  entries: [Entry],
  text: Str,
  date: time.Date,
  production: Production,
) -> Bool {
  opaque
  table = csv.table_of(csv.without_bom(text, true), ',')
  header = table.first() else return false
  headings = header.map(heading => key_of(heading))
  are_read_from(
    entries,
    table[1..].filter(row => not is_skipped(row, headings)),
    headings,
    date,
    production,
  )
}

spec fn are_read_from(
  entries: [Entry],
  rows: [List<List<u8>>],
  headings: [List<u8>],
  date: time.Date,
  production: Production,
) -> Bool {
  entries.size == rows.size
    and every i, entry in entries { is_entry_from(entry, rows[i], headings, date, production) }
}

spec fn is_entry_from(
  entry: Entry,
  row: [List<u8>],
  headings: [List<u8>],
  date: time.Date,
  production: Production,
) -> Bool {
  match entry {
    :call(shift) => not is_broken(row, headings, "person")
      and is_read_from(shift, row, headings, date, production)
    :bad(bad) => bad.person == only_person_on(row, headings)
  }
}

spec fn only_person_on(row: [List<u8>], headings: [List<u8>]) -> Text? {
  opaque
  is_intact = row.size == headings.size
    and every cell in row { not cell.has('\n') and not cell.has('\r') }
  person = text_in(row, headings, "person")
  if is_intact and person != "" { person } else { none }
}

spec fn is_on(entry: Entry, name: Str, date: time.Date, production: Production) -> Bool {
  match entry {
    :call(shift) =>
      shift.sheet == name and shift.sheet_date == date and could_be_on(shift, date, production)
    :bad(bad) => bad.sheet == name and bad.sheet_date == date
  }
}

spec fn is_filled(row: [List<u8>]) -> Bool {
  any cell in row {
    any code in utf8_chars(cell) { not is_blank_char(code) }
  }
}

spec fn is_off_row(row: [List<u8>], headings: [List<u8>]) -> Bool {
  opaque
  row.size == headings.size
    and text_in(row, headings, "person") is some(person)
    and person != ""
    and text_in(row, headings, "call") is some(call)
    and (call.lower_ascii() == "off" or call.lower_ascii() == "n/c" or call.lower_ascii() == "hold")
    and text_in(row, headings, "wrap") == ""
}

// Blank and off rows are skipped, but not with a line break in the name or an off row's location.
spec fn is_skipped(row: [List<u8>], headings: [List<u8>]) -> Bool {
  opaque
  not is_broken(row, headings, "person")
    and if is_off_row(row, headings) {
      not is_broken(row, headings, "location")
    } else {
      not is_filled(row)
    }
}

spec fn is_broken(row: [List<u8>], headings: [List<u8>], column: Str) -> Bool {
  headings.find_where(heading => heading == column) is some(at)
    and row.get(at) is some(cell)
    and (cell.has('\n') or cell.has('\r'))
}

spec fn key_of(heading: [u8]) -> List<u8> {
  if heading.size <= Size.max_items() and is_utf8(heading) and names.key(heading) returns _ {
    names.key(heading)
  } else {
    []
  }
}

// `headings` are the keys of the names in the header.
spec fn is_read_from(
  shift: Shift,
  row: [List<u8>],
  headings: [List<u8>],
  date: time.Date,
  production: Production,
) -> Bool {
  opaque
  text_in(row, headings, "person") == shift.person
    and names.key(shift.person) returns _
    and shift.person_key == names.key(shift.person)
    and text_in(row, headings, "location") == shift.location
    and production.travel.minutes_from(shift.location) == shift.travel
    and time_in(row, headings, "call") is some(call)
    and is_on_one_night(call)
    and clock_time.locate(:call, date, call, production.clocks) == shift.call
    and match shift.wrap {
      none => text_in(row, headings, "wrap") == ""
      some(wrapped) => time_in(row, headings, "wrap") is some(written)
        and is_on_one_clock(call, row, headings, "call", "wrap")
        and is_on_one_clock(written, row, headings, "wrap", "call")
        and clock_time.wrap_after(call, written) is some(wrap)
        and clock_time.locate(:wrap, date, wrap, production.clocks) == wrapped
    }
}

// A sheet's night runs to 26:59. A call has one meaning if the same time a day later is past that.
spec fn is_on_one_night(call: Int) -> Bool { call + 24 * 60 > 26 * 60 + 59 }

// Beside a time with AM or PM, one without it has to be a time that no 12-hour clock shows.
spec fn is_on_one_clock(
  minute: Int,
  row: [List<u8>],
  headings: [List<u8>],
  column: Str,
  other: Str,
) -> Bool {
  says_am_or_pm(row, headings, column)
    or not says_am_or_pm(row, headings, other)
    or minute / 60 == 0
    or minute / 60 > 12
}

spec fn says_am_or_pm(row: [List<u8>], headings: [List<u8>], column: Str) -> Bool {
  text_in(row, headings, column) is some(text) and clock_time.has_am_or_pm(text)
}

spec fn text_in(row: [List<u8>], headings: [List<u8>], column: Str) -> Text? {
  cell = try row.get(try headings.find_where(heading => heading == column))
  if cell.size <= Size.max_items() and is_utf8(cell) and names.tidy(cell) returns _ {
    names.tidy(cell)
  } else {
    none
  }
}

spec fn time_in(row: [List<u8>], headings: [List<u8>], column: Str) -> SheetMinute? {
  clock_time.parse(try text_in(row, headings, column))
}

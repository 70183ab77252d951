// Says what a saved report must show, for the claims about it. It spells out the columns and the
// statuses again on purpose, so that a slip in the code can't change them here too.

part of report

// True if a CSV reader finds `table` in the text, once the ' before any formula is taken off.
spec fn reads_as(text: [u8], table: [List<Text>]) -> Bool {
  opaque
  body = csv.without_bom(text, true)
  found = csv.table_of(body, ',')
  csv.is_table(body, ',', system.no_limit) and found.size == table.size and every i, row in table {
    found[i].size == row.size
      and every j, cell in row { csv.reads_back_as(found[i][j], cell, true) }
  }
}

// True if the text names the unreadable sheets that may be this day's, then its bad lines, and
// then has its calls.
pub spec fn is_day_report(text: [u8], day: Day, unreadable: [UnreadableSheet]) -> Bool {
  opaque
  any table: List<List<Text>> {
    reads_as(text, table) and is_day_table(table, day, unreadable)
  }
}

spec fn is_day_table(table: [List<Text>], day: Day, unreadable: [UnreadableSheet]) -> Bool {
  missing = unreadable.filter(sheet => sheet.date is none or sheet.date == day.date)
  first_bad = 1 + missing.size
  first_call = first_bad + day.bad_lines.size
  table.size == first_call + day.turnarounds.size
    and table[0] == [
      "person", "status", "minutes_short", "rest_minutes", "required_minutes", "call",
      "previous_wrap", "previous_location", "travel_minutes", "sheet", "note",
    ]
    and (every i, sheet in missing {
      table[1 + i] == ["", "UNREADABLE", "", "", "", "", "", "", "", sheet.name, sheet.reason]
    })
    and (every i, bad in day.bad_lines {
      table[first_bad + i]
        == [bad.person else "", "BAD LINE", "", "", "", "", "", "", "", bad.sheet, bad.reason]
    })
    and every i, measured in day.turnarounds { shows_call(table[first_call + i], measured) }
}

spec fn shows_call(row: [Text], measured: Turnaround) -> Bool {
  opaque
  [person, status, short, rest, required, _, _, location, travel, sheet, _] = row else return false
  shows_verdict(status, short, measured.verdict())
    and person == measured.shift.person
    and shows_number(rest, measured.rest())
    and shows_number(required, measured.required)
    and location == (measured.previous?.location else "")
    and shows_number(travel, measured.previous?.travel)
    and sheet == measured.shift.sheet
}

spec fn shows_verdict(status: Str, short: Str, verdict: Verdict) -> Bool {
  match verdict {
    :forced(minutes) => status == "FORCED" and short == signed_decimal(minutes)
    :rested => status == "ok" and short == ""
    :first_call => status == "first call" and short == ""
    :repeat => status == "REPEAT" and short == ""
    :unchecked => status == "UNCHECKED" and short == ""
  }
}

spec fn shows_number(cell: Str, number: Int?) -> Bool {
  if number is some(value) { cell == signed_decimal(value) } else { cell == "" }
}

// True if the text is a summary that only says that the run didn't finish.
pub spec fn is_unfinished_summary(text: [u8]) -> Bool {
  opaque
  reads_as(text, [
    ["file", "status", "calls", "forced", "unchecked", "repeats", "note"],
    ["summary.csv", "UNFINISHED", "", "", "", "", "the last run didn't finish"],
  ])
}

// True if the text names every unreadable sheet and bad line, and then counts each day's calls.
pub spec fn is_summary(text: [u8], found: Ledger) -> Bool {
  opaque
  any table: List<List<Text>> { reads_as(text, table) and is_summary_table(table, found) }
}

spec fn is_summary_table(table: [List<Text>], found: Ledger) -> Bool {
  first_bad = 1 + found.unreadable.size
  first_day = first_bad + found.bad_lines.size
  end = first_day + found.days.size
  table.size >= end
    and table[0] == ["file", "status", "calls", "forced", "unchecked", "repeats", "note"]
    and (every i, sheet in found.unreadable {
      table[1 + i] == [sheet.name, "UNREADABLE", "", "", "", "", sheet.reason]
    })
    and (every i, bad in found.bad_lines {
      table[first_bad + i] == [bad.sheet, "BAD LINE", "", "", "", "", bad.reason]
    })
    and (every i, day in found.days { shows_day(table[first_day + i], day, found.unreadable) })
    and every i in end..table.size { table[i].size > 1 and table[i][1] == "LEFT OVER" }
}

spec fn shows_day(row: [Text], day: Day, unreadable: [UnreadableSheet]) -> Bool {
  opaque
  [file, status, calls, forced, unchecked, repeats, _] = row else return false
  is_incomplete = day.bad_lines.size > 0
    or (any call in day.turnarounds { call.shift.wrap is none })
    or any sheet in unreadable { sheet.date is none or sheet.date == day.date }
  file == day_name(day.date)
    and status == (if is_incomplete { "INCOMPLETE" } else { "written" })
    and calls == signed_decimal(day.turnarounds.size)
    and forced == signed_decimal(day.turnarounds.count(call => call.verdict() is :forced(_)))
    and unchecked == signed_decimal(day.turnarounds.count(call => call.verdict() is :unchecked))
    and repeats == signed_decimal(day.turnarounds.count(call => call.verdict() is :repeat))
}

// How the style of a quote or a dash is treated, in names and locations.

import system { FakeDisk }
import ./week { ann, bo, cy, report, required_turnaround, rows_of, run_with, set_sheet, statuses }

with Fs, Disk, FileInfo, FileControl = FakeDisk.new()

// Cy's line, with its cells quoted as a spreadsheet would.
fn line_of(person: Str, wrap: Str, location: Str) -> Text {
  [person, "7:00", wrap, location].map(cell => "\"{cell.replace(`"`, `""`)}\"").join(",")
}

const usual_name = `Cy "Bud" O'Neil-Park`

// Runs a week in which Cy wraps at 23:00 on 2 March, under another spelling that the lookup knows.
fn run_respelled_week(spelling: Str) {
  for day in 1..=5 {
    set_sheet(day, [ann, bo, line_of(usual_name, "19:00", "Stage 4")])
  }

  set_sheet(2, [ann, bo, line_of(spelling, "23:00", "Stage 4")])
  _ = run_with([("Stage 4", 0)], person => if person == usual_name or person == spelling {
    600
  } else {
    required_turnaround(person)
  })
}

test "a style of quote or dash doesn't make two people of one, and each row keeps its spelling" {
  spelling = each("Cy „Bud“ O´Neil−Park", "Cy 'Bud' OʻNeil－Park")
  run_respelled_week(spelling)
  expect statuses() == ["ok ok ok", "ok ok FORCED", "ok ok ok", "ok ok ok"]
  expect rows_of(spelling, 2) + rows_of(usual_name, 3) == ["ok,,720,", "FORCED,120,480,"]
}

test "a mark that's missing, or a space beside it, makes another name" {
  spelling = each("Cy Bud ONeil Park", "Cy « Bud » O'Neil-Park", `Cy "Bud" O'Neil - Park`)
  run_respelled_week(spelling)
  expect rows_of(spelling, 2) + rows_of(usual_name, 3) == ["first call,,,", "ok,,2160,"]
}

test "a location is found whatever its style of quote" {
  for day in 1..=5 { set_sheet(day, [ann, bo, cy]) }
  set_sheet(2, [ann, bo, "Cy,7:00,23:00,Halle «A»"])
  expect run_with([("Stage 4", 0), (`Halle "A"`, 30)], required_turnaround).bad_lines == []
  expect rows_of("Cy", 3) == ["FORCED,150,450,"]
  expect report(3)[2][7] == "Halle «A»"
}

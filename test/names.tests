// How the spellings of a name or a location are matched, and what the lookup is asked.

import forcedcalls { Minutes, Verdict }
import sim
import system { FakeDisk }
import /src/samples { dashes, quotes }
import ./office {
  add_sheet, ann, base_only, bo, calls_of, report, report_lines, required_turnaround, rows_of, run,
  run_with, set_sheet, set_week, statuses,
}

with Fs, Disk, FileInfo, FileControl = FakeDisk.new()

test "a name that the lookup doesn't know puts nobody else in doubt" {
  set_sheet(1, [bo])
  set_sheet(2, ["Beau,7:00,23:00,Stage 4"])
  set_sheet(3, [bo])
  expect calls_of(run()).map(call => (call.verdict(), call.rest()))
    == [(:first_call, none), (:unchecked, none), (:rested, 2160)]
}

test "a call that's listed twice is judged by the spelling that the lookup knows" {
  set_sheet(1, ["Bo,7:00,23:00,Stage 4"])
  add_sheet("2027-03-02 A.csv", ["BO,7:00,19:00,Stage 4"])
  add_sheet("2027-03-02 B.csv", [bo])
  expect calls_of(run()).map(call => call.verdict()) == [:first_call, :repeat, :forced(120)]
}

test "a shift counts toward the next call however the name was typed" {
  (usual, other) = each(
    ("Ann Lee", "Ann Lee\u{200b}"),
    ("Ann Lee", "\u{202a}Ann Lee\u{202c}"),
    ("Pat O'Brien", "Pat O’Brien"),
    ("Jean-Luc Roy", "Jean\u{2011}Luc Roy"),
    ("Ali Yılmaz", "ALI YILMAZ"),
    ("Deniz Ak", "DENİZ AK"),
  )

  set_sheet(1, ["{usual},7:00,15:00,Stage 4"])
  set_sheet(2, ["{other},7:00,23:00,Stage 4"])
  set_sheet(3, ["{usual},7:00,15:00,Stage 4"])
  found = run_with((person, _) => if person == usual { 600 } else { none })
  expect calls_of(found).last()?.verdict() == :forced(120)
}

type NotOnASheet {}

test "the lookup is asked about the name as the sheet spells it, and the sheet's date" {
  set_sheet(1, ["Ann  McRae,24:30,5:00,Stage 4", "JOSÉ,18:00,6:00,Stage 4"])
  set_sheet(2, ["ANN MCRAE,14:00,19:00,Stage 4"])
  rules: List<((Text, Int), Minutes)> = [
    (("JOSÉ", 1), 540),
    (("Ann McRae", 1), 600),
    (("ANN MCRAE", 2), 660),
  ]
  found =
    run_with((person, when) => Map.of_pairs(rules).get((person, when.day)) else fail NotOnASheet {})

  expect found.days.map(day => day.turnarounds.map(call => call.required)) == [[540, 600], [660]]
  expect report_lines(2)[0].starts_with("ANN MCRAE,FORCED,120,540,660,")
}

// Cy's line, with its cells quoted as a spreadsheet would.
fn line_of(person: Str, wrap: Str, location: Str) -> Text {
  [person, "7:00", wrap, location].map(cell => "\"{cell.replace(`"`, `""`)}\"").join(",")
}

const usual_name = `Cy "Bud" O'Neil-Park`

// Runs a week in which Cy wraps at 23:00 on 2 March, under another spelling that the lookup knows.
fn run_respelled_week(spelling: Str) {
  for day in 1..=5 {
    set_sheet(day, [ann, bo, line_of(usual_name, "19:00", "Stage 4")])
  }

  set_sheet(2, [ann, bo, line_of(spelling, "23:00", "Stage 4")])
  _ = run_with(
    (person, _) => if person == usual_name or person == spelling {
      600
    } else {
      required_turnaround(person)
    },
    base_only,
  )
}

test "a style of quote or dash doesn't make two people of one, and each row keeps its spelling" {
  spelling = each("Cy „Bud“ O´Neil−Park", "Cy 'Bud' OʻNeil－Park")
  run_respelled_week(spelling)
  expect statuses() == ["ok ok ok", "ok ok FORCED", "ok ok ok", "ok ok ok"]
  expect rows_of(spelling, 2) + rows_of(usual_name, 3) == ["ok,,720,", "FORCED,120,480,"]
}

test "a mark that's missing, or a space beside it, makes another name" {
  spelling = each("Cy Bud ONeil Park", "Cy « Bud » O'Neil-Park", `Cy "Bud" O'Neil - Park`)
  run_respelled_week(spelling)
  expect rows_of(spelling, 2) + rows_of(usual_name, 3) == ["first call,,,", "ok,,2160,"]
}

test "a location is found whatever its style of quote" {
  set_week([ann, bo, "Cy,7:00,23:00,Halle «A»"])
  expect run([("Stage 4", 0), (`Halle "A"`, 30)]).bad_lines == []
  expect rows_of("Cy", 3) == ["FORCED,150,450,"]
  expect report(3)[2][7] == "Halle «A»"
}

// A capital sigma's lower case depends on what's beside it, and an accent may join what's before
// it.
type Piece = quote | dash | letter | sigma | accent | space

// Writes each mark in a style of its own.
fn spell(pieces: [Piece], style: fn(Str) -> Char) -> Text {
  "A"
    + pieces
      .map(piece => match piece {
        :quote => "{style(quotes)}"
        :dash => "{style(dashes)}"
        :letter => "i"
        :sigma => "Σ"
        :accent => "\u{301}"
        :space => " "
      })
      .join("")
}

fn any_style(marks: Str) -> Char { sim.one_of(marks.char_list()) }

test "however the quotes and dashes in a name and a location are swapped, the verdicts stay" (
  person: List<Piece>,
  location: List<Piece>,
) {
  for day in 1..=3 {
    wrap = if day == 2 { "23:00" } else { "19:00" }
    set_sheet(day, [line_of(spell(person, any_style), wrap, spell(location, any_style))])
  }

  found = run_with((_, _) => 600, [(spell(location, any_style), 30)])
  expect calls_of(found).map(call => call.verdict()) == [Verdict.first_call, :rested, :forced(150)]
}

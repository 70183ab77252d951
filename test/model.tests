// Generated shoots, checked against a plain model and against each other. The model is written
// from SPEC.md, README.md and NOTES.md, and must share no code with the package.

import forcedcalls { Ledger, Minutes, Turnaround, Verdict }
import io
import system { FakeDisk }
import time
import /src/samples { date }
import ./office { add_sheet, calls_of, run, saved_table, torn_line }

with Fs, Disk, FileInfo, FileControl = FakeDisk.new()

// Few people, days and times, so that shifts often tie and overlap.
table Person | label: Str | due: Int {
  ann        | "Ann"      | 720
  bo         | "Bo"       | 600
}

type ShootDay = Int where 0 <= it < 4
type QuarterHour = Int where 0 <= it < 192
type ShiftLength = Int where 1 <= it < 1440

table Place | travel: Int {
  stage     | 0
  ranch     | 45
  desert    | 150
}

const locations: List<(Text, Minutes)> = [("Stage", 0), ("Ranch", 45), ("Desert", 150)]

// The clocks change at 02:00 on a shoot's third day, unless it's in winter.
table Season | first_day: Str {
  winter     | "2027-02-27"
  spring     | "2027-03-12"
  fall       | "2027-11-05"
}

// How a line is written down, whatever was worked.
type Form =
  | whole
  | no_wrap
  | off
  | bad_wrap
  | bad_place
  | misspelled_and_bad
  | off_and_broken
  | broken_name

data Line {
  person: Person,
  day: ShootDay,
  start: QuarterHour,
  length: ShiftLength,
  place: Place,
  form: Form = :whole,
}

// The day of each sheet that can't be read, or none for a stray sheet with no date.
type TornSheets = List<ShootDay?> where it.size <= 2

// These two are as the clocks show them, in minutes since the shoot's first day began.
fn Line.call(self) -> Int { @day * 1440 + @start * 15 }

fn Line.wrap(self) -> Int { min(@call() + @length, @day * 1440 + 2879) }

// A call from 0:00 to 2:59 makes a bad line.
fn Line.is_refused(self) -> Bool { @start * 15 <= 2 * 60 + 59 }

fn Line.is_bad(self) -> Bool {
  match @form {
    :whole | :no_wrap => @is_refused()
    :off => false
    :bad_wrap | :bad_place | :misspelled_and_bad | :off_and_broken | :broken_name => true
  }
}

fn Line.is_call(self) -> Bool { @form is not :off and not @is_bad() }

fn Line.is_anybodys(self) -> Bool {
  @form is :misspelled_and_bad | :off_and_broken | :broken_name
}

fn Line.text(self) -> Text {
  (name, place) = (@person.label, @place.name)
  (call, wrap) = (hours_and_minutes(@start * 15), hours_and_minutes(@wrap() % 1440))
  match @form {
    :whole => "{name},{call},{wrap},{place}"
    :no_wrap => "{name},{call},,{place}"
    :off => "{name},OFF,,{place}"
    :bad_wrap => "{name},{call},TBD,{place}"
    :bad_place => "{name},{call},{wrap},Moon"
    :misspelled_and_bad => "{name}x,{call},TBD,{place}"
    :off_and_broken => "{name},OFF,,\"{place}\n\""
    :broken_name => "\"{name}\n\",{call},{wrap},{place}"
  }
}

// Writes out whole each line whose form isn't among those that are kept.
fn keeping_forms(lines: [Line], kept: [Form]) -> List<Line> {
  lines.map(line => if kept.has(line.form) { line } else { Line { ..line, form: :whole } })
}

// Rewrites a refused call from 24:00 on, as one in the night after its sheet's date, or else in the
// night before. The shoot's first day has no sheet before it.
fn Line.mended(self, is_night_after: Bool) -> Line {
  if not @is_refused() { return self }
  Line { ..self, start: @start + 96, day: if is_night_after { @day } else { max(@day - 1, 0) } }
}

const clock_change = 2 * 1440 + 120

// These two are in real minutes. In the odd hour, a call is taken early and a wrap late.
fn Season.called(self, line: Line) -> Int {
  line.call() + match self {
    :spring if line.call() >= clock_change => -60
    :fall if line.call() >= clock_change => 60
    else => 0
  }
}

fn Season.back(self, line: Line) -> Int {
  line.wrap() + line.place.travel + match self {
    :spring if line.wrap() >= clock_change + 60 => -60
    :fall if line.wrap() >= clock_change - 60 => 60
    else => 0
  }
}

fn Season.date(self, day: Int) -> time.Date {
  date(@first_day).plus_days(day) else panic("that's in 2027")
}

fn hours_and_minutes(minute: Int) -> Text {
  "{(minute / 60).zero_pad(2)}:{(minute % 60).zero_pad(2)}"
}

// Of the days on which nobody works, every other one has an empty sheet and the rest have none.
fn has_sheet(day: Int, lines: [Line], torn: [ShootDay?]) -> Bool {
  day % 2 == 0 or torn.has(day) or lines.any(line => line.day == day)
}

fn add_shoot(season: Season, lines: [Line], torn: [ShootDay?]) {
  io.remove_tree("sheets")
  io.make_folders("sheets")
  add_sheet("Thumbs.db", [])
  if torn.has(none) { add_sheet("stray.csv", []) }
  for day in 0..4 {
    var written = lines.filter(line => line.day == day).map(line => line.text())
    if torn.has(day) { written.push(torn_line) }
    if has_sheet(day, lines, torn) {
      add_sheet("{season.date(day)}.csv", written)

      // Like Thumbs.db, this copy has no place in the model.
      add_sheet("{season.date(day)}.xlsx", written)
    }
  }
}

// The status, shortfall and rest that the rules ask for, worked out the slow way.
// `lines` are the calls, in order of call time. `torn` has the days that may hide a shift.
fn model_cells(season: Season, lines: [Line], at: Size, torn: [ShootDay?]) -> List<Text> {
  line = lines[at]
  call = season.called(line)
  earlier = lines[..at].filter(other => other.person == line.person)
  if earlier.any(other => season.called(other) == call) { return ["REPEAT", "", ""] }

  previous =
    earlier.filter(other => other.form is :whole).sorted_by(other => season.back(other)).last()
  is_after_open_line = earlier.filter(other => other.form is :no_wrap).any(open => {
    known = previous else return true
    season.back(Line { ..open, start: 191, length: 14 }) > season.back(known)
  })

  is_in_doubt = is_after_open_line or torn.any(torn_day => {
    day = torn_day else return true
    if day * 1440 > line.call() { return false }
    known = previous else return true
    latest = Line { person: line.person, day, start: 191, length: 14, place: :desert }
    day >= min(known.day, line.day) or season.back(latest) > season.back(known)
  })

  back = previous.map(known => season.back(known))
    else return [if is_in_doubt { "UNCHECKED" } else { "first call" }, "", ""]
  required = line.person.due
  if call < back { return ["FORCED", "{required}", "0"] }
  rest = call - back
  if rest < required { return ["FORCED", "{required - rest}", "{rest}"] }
  [if is_in_doubt { "UNCHECKED" } else { "ok" }, "", "{rest}"]
}

// A day's rows, each as its person, status, shortfall, rest, call and sheet.
fn model_report(season: Season, lines: [Line], day: Int, torn: [ShootDay?]) -> List<List<Text>> {
  sheet = "{season.date(day)}.csv"
  var expected = List<List<Text>>()
  if torn.has(day) { expected.push(["", "UNREADABLE", "", "", "", sheet]) }
  if torn.has(none) { expected.push(["", "UNREADABLE", "", "", "", "stray.csv"]) }

  on_sheets = lines.filter(line => not torn.has(line.day))
  bad = on_sheets.filter(line => line.is_bad())
  for line in bad {
    if line.day == day {
      expected.push([
        if line.is_anybodys() { "" } else { line.person.label },
        "BAD LINE",
        "",
        "",
        "",
        sheet,
      ])
    }
  }

  readable =
    on_sheets.filter(line => line.is_call()).sorted_by(line => (season.called(line), line.day))
  for at, line in readable {
    if line.day != day { continue }
    var row: List<Text> = [line.person.label]
    bad_days = bad
      .filter(other => other.is_anybodys() or other.person == line.person)
      .map(other => some(other.day))
    row.append(model_cells(season, readable, at, torn + bad_days))
    row.push("{season.date(line.call() / 1440)} {hours_and_minutes(line.call() % 1440)}")
    row.push(sheet)
    expected.push(row)
  }

  expected
}

test "the saved reports agree with a plain model" (
  season: Season,
  lines: List<Line>,
  torn: TornSheets,
) {
  expect_model_reports(season, lines, torn)

  // A bad line puts days in doubt, so most busy shoots need these to have any call passed.
  mended = lines.map(line => line.mended(true))
  expect_model_reports(season, keeping_forms(mended, [:no_wrap, :off]), torn)
  expect_model_reports(season, keeping_forms(mended, []), torn)
}

fn expect_model_reports(season: Season, lines: [Line], torn: [ShootDay?]) {
  add_shoot(season, lines, torn)
  io.remove_tree("reports")
  _ = run(locations)

  bad_count = lines.count(line => line.is_bad() and not torn.has(line.day))
  summary = saved_table("summary.csv")
  days = [0, 1, 2, 3].filter(day => has_sheet(day, lines, torn))
  expect io.list_names("reports").size == days.size + 1
  expect summary.size == Set.of(torn).size + bad_count + days.size
  expect summary.count(row => row[1] == "BAD LINE") == bad_count
  for torn_day in torn {
    name = torn_day.map(day => "{season.date(day)}.csv") else "stray.csv"
    expect summary.any(row => row[0] == name and row[1] == "UNREADABLE")
  }

  for day in days {
    name = "turnaround-{season.date(day)}.csv"
    expected = model_report(season, lines, day, torn)
    expect saved_table(name).map(row => row[..4] + [row[5], row[9]]) == expected

    calls = expected.filter(row => row[1] is not "UNREADABLE" | "BAD LINE").map(row => row[1])
    has_open_line = lines.any(line => line.day == day and line.form is :no_wrap)
    state = if calls.size < expected.size or has_open_line { "INCOMPLETE" } else { "written" }
    counts =
      ["FORCED", "UNCHECKED", "REPEAT"].map(word => "{calls.count(status => status == word)}")
    expect summary.any(row => row.join(",") == "{name},{state},{calls.size},{counts.join(",")},")
  }
}

fn passed_calls(found: Ledger) -> List<Turnaround> {
  calls_of(found).filter(call => call.verdict() is :rested | :first_call)
}

test "correcting a sheet or filling in its wraps changes no call that was passed as fine" (
  season: Season,
  lines: List<Line>,
  torn: ShootDay,
  is_night_after: Bool,
) {
  mended = keeping_forms(lines, [:off]).map(line => line.mended(is_night_after))
  var passed = List<Turnaround>()
  for written in [lines[..], keeping_forms(lines, [:no_wrap, :off]), keeping_forms(lines, [:off])] {
    add_shoot(season, written, [])
    passed.append(passed_calls(run(locations)))
  }

  add_shoot(season, mended, [torn])
  passed.append(passed_calls(run(locations)))
  add_shoot(season, mended, [])
  judged = calls_of(run(locations)).filter(call => not call.is_repeat)

  expect passed.all(before => judged.any(after => {
    after.shift.person == before.shift.person
      and after.shift.call.utc_minute == before.shift.call.utc_minute
      and (after.verdict(), after.rest()) == (before.verdict(), before.rest())
  }))
}

fn anns_verdicts(season: Season, lines: [Line]) -> List<(Verdict, Int?, Text?)> {
  add_shoot(season, lines, [])
  calls_of(run(locations))
    .filter(call => call.shift.person == "Ann")
    .map(call => (call.verdict(), call.rest(), call.missing_sheet))
}

test "one person's open and bad lines change nobody else's verdict" (
  season: Season,
  lines: List<Line>,
) {
  anns = lines.filter(line => line.person is :ann)
  bos = lines.filter(line => line.person is :bo and not line.is_anybodys())
  expect anns_verdicts(season, bos + anns) == anns_verdicts(season, anns)
}

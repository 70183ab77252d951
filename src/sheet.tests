import ./samples { date, los_angeles }

fn parsed(text: Str, day: Str = "2027-03-01") -> Sheet {
  travel = TravelTable([("Stage", 0), ("Ranch", 45)])
  parse("{day}.csv", date(day), text, Production { travel, clocks: los_angeles() })
}

fn length_of(shift: Shift) -> Int {
  (shift.wrap else panic("it has a wrap")).utc_minute - shift.call.utc_minute
}

test "a sheet is read as a spreadsheet saves it" {
  text = "\u{feff}Role, Location ,PERSON,Call,Wrap\r\n"
    + "Grip,ranch,\"Lee,  Ann\",6:00 PM,4:30 AM\r\n,,,,\r\n\r\n"
    + ",Stage,Bo,07:00,19:00\r\n"
  [ann, bo] = parsed(text).shifts else panic("there are two lines")
  expect (ann.person, ann.person_key, ann.location, ann.travel)
    == ("Lee, Ann", "lee, ann", "ranch", 45)
  expect ann.call.local.date == date("2027-03-01") and ann.wrap?.local.date == date("2027-03-02")
  expect length_of(ann) == 630
  expect (bo.person, bo.travel, length_of(bo)) == ("Bo", 0, 720)
  expect (ann.line, bo.line) == (2, 5)
}

test "every line is a shift, even one that's the same as the last or has no line ending" {
  text = "person,call,wrap,location\nBo,7:00,9:00,Stage\nBo,7:00,9:00,Stage\n , , , \nAnn,7:00,9:00,Stage"
  expect parsed(text).shifts.map(shift => shift.person) == ["Bo", "Bo", "Ann"]
}

test "other columns are ignored even if they share a heading, as two meal breaks' do" {
  text = "person,call,out,in,out,in,wrap,location\nBo,7:00,13:00,13:30,19:00,19:30,22:00,Stage\n"
  expect parsed(text).shifts.map(shift => shift.wrap?.local.time.hour) == [22]
}

test "a blank line is skipped however many cells it has" {
  text = "person,call,wrap,location\nBo,7:00,9:00,Stage\n{each(" ", ",,", ",,,,,")}\n"
  expect parsed(text).shifts.size == 1 and parsed(text).bad_lines == []
}

expect parsed("person,call,wrap,location\n").shifts == []

test "an off line is skipped, whatever its location" {
  line = "Bo,{each("OFF", "off", " N/c ", "Hold")},{each("", " ")},{each("", "Stage", "Home")}"
  found = parsed("person,call,wrap,location\n{line}\n")
  expect found.shifts == [] and found.bad_lines == []
}

type OtherHeading = role | meal | unnamed
type BlankWidth = Int where 1 <= it <= 6

// A change to a sheet's layout, which leaves what it says alone. Positions wrap around.
type Relayout = add_column(OtherHeading) | swap_columns(u8, u8) | add_blank_line(u8, BlankWidth)

test "a sheet says the same however it's laid out" (changes: List<Relayout>) {
  plain = "person,call,wrap,location\nAnn,18:00,4:30,Ranch\nBo,7:00,19:00,Stage"
  var table = csv.rows(plain, ',')
  for change in changes {
    match change {
      :add_column(heading) => for at, edit row in table {
        row.push(if at > 0 { "13:00" } else if heading is :unnamed { "" } else { heading.name })
      }
      :swap_columns(a, b) => for edit row in table { row.swap(a % row.size, b % row.size) }
      :add_blank_line(_, _) => {}
    }
  }

  var lines = table.map(row => row.join(","))
  for change in changes {
    if change is :add_blank_line(at, width) {
      lines.insert(1 + at % lines.size, " " + ",".repeat(width - 1))
    }
  }

  // Only the lines' numbers change.
  expected = parsed(plain).shifts.map(shift => {
    at = lines.find_where(line => line.contains(shift.person)) else panic("no line was removed")
    Shift { ..shift, line: at + 1 }
  })

  expect parsed(lines.join("\n")).shifts == expected
}

// In minutes since the sheet's day began. A night shoot can call someone as late as 2:59 AM.
type RealCall = Int where 3 * 60 <= it < 27 * 60
type RealLength = Int where 1 <= it < 1440

// The ways that an office might write half past one in the night: 25:30, 01:30 or 1:30 AM.
type TimeStyle = past_24 | twenty_four_hour | twelve_hour

fn TimeStyle.write(self, minute: Int) -> Text {
  moment = Moment.from_seconds(minute * 60)
  match self {
    :past_24 => "{minute / 60}:{(minute % 60).zero_pad(2)}"
    :twenty_four_hour => zone.format("%H:%M", moment)
    :twelve_hour => zone.format("%I:%M %p", moment)
  }
}

// The call and the wrap that are read, in minutes since the sheet's day began, or none if refused.
fn times_read(call: Str, wrap: Str) -> (Int, Int)? {
  found = parsed("person,call,wrap,location\nBo,{call},{wrap},Stage")
  if not found.bad_lines.is_empty() { return none }
  midnight = date("2027-03-01").start_of_day().seconds() / 60 + 8 * 60
  called = found.shifts[0].call.utc_minute - midnight
  (called, called + length_of(found.shifts[0]))
}

test "however a shift is written, it's read as it was worked or else refused" (
  call: RealCall,
  length: RealLength,
) {
  wrap = min(call + length, 2879)
  expect times_read(TimeStyle.past_24.write(call), TimeStyle.past_24.write(wrap)) == (call, wrap)
  for call_style in TimeStyle.all {
    for wrap_style in TimeStyle.all {
      found = times_read(call_style.write(call), wrap_style.write(wrap))
      expect found is none or found == (call, wrap)
    }
  }
}

test "leaving the AM or PM off one of a line's times gets it refused, whatever the shift" (
  call: RealCall,
  length: RealLength,
) {
  (called, wrapped) =
    (TimeStyle.twelve_hour.write(call), TimeStyle.twelve_hour.write(call + length))
  expect times_read(called.cut(' ').0, wrapped) is none
  expect times_read(called, wrapped.cut(' ').0) is none
}

fn refusal(text: Str) -> Text {
  _ = parsed(text) catch BadSheet { reason } { return reason }
  "accepted"
}

test refusal {
  ""                        => "there is no person column"
  "person,call,location\n"  => "there is no wrap column"
  "person,call,Call,wrap\n" => "there is more than one call column"
}

test "a fault in the CSV refuses the whole sheet, even after a bad line" {
  start = "person,call,wrap,location\n{each("Bo,7:00,19:00,Stage", "Bo,7:00,TBD,Stage")}\n"
  expect refusal(start + "\"Ann,7:00,19:00,Stage\n") == "a quote isn't closed, on line 3"
  expect refusal(start + "Ann \"Red\" Lee,7:00,19:00,Stage\n").contains("a quote, on line 3")
}

// Expects the good lines around this one to be read.
fn refusal_of_line(line: Str) -> Text {
  found = parsed("person,call,wrap,location\nBo,7:00,19:00,Stage\n{line}\nCy,7:00,19:00,Stage\n")
  [bad] = found.bad_lines else return "accepted"
  expect found.shifts.map(shift => shift.person) == ["Bo", "Cy"] and bad.line == 3
  bad.reason
}

test "a line's number counts blank lines, and the line breaks in cells above it" {
  text = "person,call,wrap,location\n\nBo,7:00,19:00,\"Stage\n\"\nAnn,,,\nCy,,,"
  expect parsed(text).bad_lines.map(bad => bad.line) == [5, 6]
}

test refusal_of_line {
  " ,7:00,19:00,Stage"     => "line 3: the person is blank"
  ",,,Stage"               => "line 3: the person is blank"
  "Ann,,,"                 => "line 3: the call is blank"
  "Ann,7:00,,Stage"        => "accepted"
  "Ann,7:00,,Moon"         => "line 3: the wrap is blank, and Moon isn't in the travel table"
  "Ann,7:00,,"             => "line 3: the wrap is blank, and the location is blank"
  "Ann,O/C,19:00,Stage"    => "line 3: the call is O/C, and not a time such as 19:30 or 7:30 PM"
  "Ann,O/C,,Stage"         => "line 3: the call is O/C, and not a time such as 19:30 or 7:30 PM"
  "Ann,OFF,19:00,Stage"    => "line 3: the call is OFF, and not a time such as 19:30 or 7:30 PM"
  ",OFF,,Stage"            => "line 3: the person is blank"
  "Ann,OFF,"               => "line 3: it has a different number of cells than the header"
  "Ann,7:00,7:00,Stage"    => "line 3: the wrap isn't after the call"
  "Ann,7:00,19:00,Moon"    => "line 3: Moon isn't in the travel table"
  "Ann,7:00,19:00"         => "line 3: it has a different number of cells than the header"
  "Ann,7:00,19:00,Stage,4" => "line 3: it has a different number of cells than the header"
}

test "a line break in an off line's name or location makes a bad line that could be anybody's" {
  cut = each("\n", "\r", "\r\n")
  line = each(
    "\"Ann{cut}Lee\",OFF,,Stage",
    "\"Ann{cut}\",n/c,,",
    "Ann,Hold,,\"{cut}\"",
    "Ann,OFF,,\"{cut}Di,7:00,23:00,\"",
  )

  expect refusal_of_line(line) == "line 3: a cell holds a line break, so look for a stray quote"
  expect parsed("person,call,wrap,location\n{line}").bad_lines.map(bad => bad.person) == [none]
}

test "a line break in a name makes a bad line that could be anybody's, whatever else is on it" {
  cut = each("\n", "\r", "\r\n")
  name = each("{cut}Ann", "Ann{cut}Lee", "Ann{cut}", cut)
  rest = each(",7:00,19:00,Stage", ",7:00,,Stage", ",7:00,TBD,Moon", ",OFF,,", ",,,", ",7:00", "")
  line = "\"{name}\"{rest}"
  expect refusal_of_line(line) == "line 3: a cell holds a line break, so look for a stray quote"
  expect parsed("person,call,wrap,location\n{line}").bad_lines.map(bad => bad.person) == [none]
}

// The numbers of calls and of bad lines that a line gives.
fn counts_for(line: Str) -> (Int, Int) {
  found = parsed("location,notes,wrap,call,person\n{line}\n")
  (found.shifts.size, found.bad_lines.size)
}

test counts_for {
  "\"\n\",,,OFF,Ann"            => (0, 1)
  ",\"a\nb\",,OFF,Ann"          => (0, 0)
  ",,\"\n\",\"OFF\n\",Ann"      => (0, 0)
  "\"Stage\n\",,19:00,7:00,Ann" => (1, 0)
  "Stage,,,7:00,\"Ann\nLee\""   => (0, 1)
  "\"\n\",\"\n\",,,"            => (0, 0)
}

expect refusal_of_line("Ann,7:00,19:00,\"Moon\nBase\"")
  == "line 3: Moon Base isn't in the travel table"

fn refusal_of_times(call: Str, wrap: Str) -> Text { refusal_of_line("Bo,{call},{wrap},Stage") }

test "a call before 3:00 is refused, and the reason says how to write it" {
  (call, mended) = each(
    ("0:00", "24:00"),
    ("12:00 AM", "24:00"),
    ("1:05:00", "25:05"),
    ("02:59", "26:59"),
    ("2:59 AM", "26:59"),
  )

  expect refusal_of_times(call, "14:00")
    == "line 3: the call is {call}, which could be on either of two nights, so write it as "
      + "{mended} on the sheet for the evening before it"
}

test "a call from 3:00 on is read, and so is a wrap before 3:00" {
  expect times_read("3:00", "14:00") == (180, 840)
  expect times_read("3:00 AM", "14:00") == (180, 840)
  expect times_read("12:00 PM", "14:00") == (720, 840)
  expect times_read("24:00", "14:00") == (1440, 2280)
  expect times_read("26:59", "14:00") == (1619, 2280)
  expect times_read("14:00", "0:00") == (840, 1440)
  expect times_read("2:00 PM", "2:59 AM") == (840, 1619)
}

test refusal_of_times {
  "7:00", "4:00 AM"    => "line 3: the call is 7:00, which needs AM or PM since the wrap has one"
  "6:00 PM", "04:30"   => "line 3: the wrap is 04:30, which needs AM or PM since the call has one"
  "6:00 PM", "1:00:00" => "line 3: the wrap is 1:00:00, which needs AM or PM since the call has one"
  "7:00 AM", "12:59"   => "line 3: the wrap is 12:59, which needs AM or PM since the call has one"
  "7:00am", "7:00"     => "line 3: the wrap is 7:00, which needs AM or PM since the call has one"
}

expect refusal_of_times("1:30", "").contains("write it as 25:30 ")

// This line breaks both rules.
expect refusal_of_times("1:30", "6:00 AM").contains("write it as 25:30 ")

test "times that have one meaning are read, whatever clock the other lines use" {
  times = ["7:00 AM,13:00", "6:00 PM,0:59", "24:30,6:00 AM", "18:00,2:00 AM", "7:00,11:00"]
  text = "person,call,wrap,location\n" + times.map(pair => "Bo,{pair},Stage").join("\n")
  expect parsed(text).shifts.map(length_of) == [360, 419, 330, 480, 240]
}

expect parsed("person,call,wrap,location\nAnn,18:00,6:00,Stage", "9999-12-31").bad_lines[0].reason
  == "line 2: the shift ends after the year 9999"

test date_in_name {
  "2027-03-01.csv"             => date("2027-03-01")
  "2027-03-01 second unit.csv" => date("2027-03-01")
  "2027-03-011.csv"            => none
  "2027-02-29.csv"             => none
  "monday.csv"                 => none
  "2027-03-0é.csv"             => none
}

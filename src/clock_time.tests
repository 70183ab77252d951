import ./samples { date, los_angeles }

test parse {
  "0:00"       => 0
  "7:30"       => 450
  "07:30"      => 450
  "19:30"      => 1170
  "26:30:00"   => 1590
  "47:59"      => 2879
  "12:00 AM"   => 0
  "12:59am"    => 59
  "1:00 AM"    => 60
  "12:00 PM"   => 720
  "7:30:00 pm" => 1170
  ""           => none
  "7"          => none
  "7:3"        => none
  ":30"        => none
  "7.30"       => none
  "-7:30"      => none
  "7:+3"       => none
  "7:60"       => none
  "48:00"      => none
  "007:30"     => none
  "7:30:15"    => none
  "0:30 AM"    => none
  "13:00 PM"   => none
}

test "every time on either clock reads back" {
  for minute in 0..2880 {
    expect parse("{minute / 60}:{(minute % 60).zero_pad(2)}") == minute
    if minute >= 1440 { continue }
    twelve_hour = zone.format("%I:%M %p", Moment.from_seconds(minute * 60))
    expect parse(twelve_hour) == minute
  }
}

test has_am_or_pm {
  "7:30 AM"    => true
  "12:59am"    => true
  "7:30:00 pM" => true
  "7:30"       => false
  "19:30:00"   => false
}

test wrap_after {
  420, 1140  => 1140
  1080, 360  => 1800
  420, 0     => 1440
  420, 1860  => 1860
  1470, 360  => 1800
  420, 420   => none
  1470, 30   => none
  1500, 1470 => none
}

// The minutes from a wrap to a call, both of them as written on one day's sheet.
fn between(day: Str, wrap: SheetMinute, call: SheetMinute) -> Int? {
  wrapped = try locate(:wrap, date(day), wrap, los_angeles())
  called = try locate(:call, date(day), call, los_angeles())
  called.utc_minute - wrapped.utc_minute
}

// In 2027, the clocks go from 02:00 to 03:00 on March 14, and from 02:00 to 01:00 on November 7.
test between {
  "2027-03-12", 21 * 60, 31 * 60      => 600
  "2027-03-13", 21 * 60, 31 * 60      => 540
  "2027-11-06", 21 * 60, 31 * 60      => 660
  "2027-11-07", 90, 12 * 60           => 630
  "2027-11-06", 21 * 60, 25 * 60 + 30 => 270
  "2027-03-14", 150, 12 * 60          => 510
  "2027-03-13", 21 * 60, 26 * 60 + 30 => 270
  "0000-01-01", 0, 600                => 600
  "9999-12-31", 0, 1439               => 1439
  "9999-12-31", 0, 1440               => none
}

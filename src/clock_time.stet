// Reads the times on a call sheet, and works out which instants they stand for.

part clock_time_spec

import time
import zone
import ./shift { ShiftTime }

const minutes_per_day = 24 * 60

// Minutes on the clock since a sheet's day began. From 24:00 on, they're in the next day.
pub type SheetMinute = Int where 0 <= it < 2 * minutes_per_day

// Reads a time such as 7:30, 19:30, 7:30 PM or 26:30. Spreadsheets add :00 for the seconds.
pub fn parse(text: Str) -> SheetMinute? {
  lower = text.lower_ascii()
  if lower.strip_suffix("am") is some(clock) { return parse_twelve_hour(clock.trim_end()) }
  if lower.strip_suffix("pm") is some(clock) {
    return (try parse_twelve_hour(clock.trim_end())) + 12 * 60
  }

  parse_hours_and_minutes(lower)
}

pub fn has_am_or_pm(text: Str) -> Bool {
  ending = text.last_bytes(2)
  ending.equals_no_case_ascii("am") or ending.equals_no_case_ascii("pm")
}

// True from 1:00 to 12:59, which a 12-hour clock shows twice a day.
pub fn is_on_twelve_hour_clock(minute: SheetMinute) -> Bool { 60 <= minute < 13 * 60 }

// Returns the minutes since 12:00.
fn parse_twelve_hour(text: Str) -> Int? {
  minute = try parse_hours_and_minutes(text)
  if is_on_twelve_hour_clock(minute) { minute % (12 * 60) } else { none }
}

fn parse_hours_and_minutes(text: Str) -> SheetMinute? {
  (hour_text, rest) = text.cut(':')
  (minute_text, seconds) = (try rest).cut(':')
  if hour_text.size > 2 or minute_text.size != 2 or (seconds else "00") != "00" { return none }
  hour = try hour_text.to_u64()
  minute = try minute_text.to_u64()
  if hour >= 48 or minute >= 60 { return none }
  Int(hour) * 60 + Int(minute)
}

// A call before 3:00 could be early on its sheet's date, or late in the night that follows.
pub fn is_in_small_hours(minute: SheetMinute) -> Bool { minute < 3 * 60 }

// Writes a time as the sheet for the day before would have it, so that 0:30 is 24:30.
pub fn text_on_day_before(minute: SheetMinute) -> Text {
  "{24 + minute / 60}:{(minute % 60).zero_pad(2)}"
}

// A wrap that's written as earlier than its call is after midnight. Returns none if even that
// doesn't put it after the call, or if the two are equal, which could mean no work or a whole day.
pub fn wrap_after(call: SheetMinute, written: SheetMinute) -> SheetMinute? {
  claim if result is some(wrap) {
    wrap > call and wrap % minutes_per_day == written % minutes_per_day
  }

  claim if written > call { result == written }
  claim if written < call < minutes_per_day { result == written + minutes_per_day }

  if written > call { return written }
  if written == call or written >= minutes_per_day { return none }
  if written + minutes_per_day > call { written + minutes_per_day } else { none }
}

pub type Event = call | wrap

// A time that the clocks skip or repeat has two readings. The doubt goes to the crew, so a call
// gets the earlier one and a wrap the later. Returns none past the end of the year 9999.
pub fn locate(event: Event, day: time.Date, minute: SheetMinute, clocks: zone.Zone) -> ShiftTime? {
  claim (result is none) == (day.plus_days(minute / minutes_per_day) is none)
  claim if result is some(at) {
    (at.local.date.day_number() - day.day_number()) * 1440
        + at.local.time.hour * 60
        + at.local.time.minute
      == minute
  }

  // If the clocks ever show that time, they show it in the minute that's returned. A call gets the
  // first such minute, and a wrap the last. The zone library promises nothing of the end years.
  claim if result is some(at) and 0 < at.local.date.year < 9999 {
    every shown: Moment {
      if clocks.shows(shown, at.local) {
        (any found: Moment {
          clocks.shows(found, at.local) and minute_of(found) == at.utc_minute
        })
          and match event {
            :call => at.utc_minute <= minute_of(shown)
            :wrap => at.utc_minute >= minute_of(shown)
          }
      }
    }
  }

  local = zone.LocalTime {
    date: try day.plus_days(minute / minutes_per_day),
    time: time.TimeOfDay { hour: minute / 60 % 24, minute: minute % 60, second: 0, ms: 0 },
  }

  moment = match clocks.to_moment(local) {
    :unique(only) => only
    :ambiguous(earlier, later) | :skipped(earlier, later) => if event is :call {
      earlier
    } else {
      later
    }
  }

  ShiftTime { local, utc_minute: moment.seconds().floor_div(60) }
}

// Returns the UTC minutes of the earliest call and the latest wrap that a day's sheet can have. It
// tries every time, since a clock change can put them out of order.
pub fn extremes(day: time.Date, clocks: zone.Zone) -> (Int, Int) {
  claim every minute: SheetMinute {
    (if locate(:call, day, minute, clocks) is some(call) { result.0 <= call.utc_minute })
      and if locate(:wrap, day, minute, clocks) is some(wrap) { wrap.utc_minute <= result.1 }
  }

  var first_call = Int.max_value(), last_wrap = Int.min_value()
  for minute in 0..2 * minutes_per_day {
    if locate(:call, day, minute, clocks) is some(call) {
      first_call = min(first_call, call.utc_minute)
    }

    if locate(:wrap, day, minute, clocks) is some(wrap) {
      last_wrap = max(last_wrap, wrap.utc_minute)
    }
  }

  (first_call, last_wrap)
}

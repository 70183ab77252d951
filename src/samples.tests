// Values that several modules' tests share.

import time
import zone
import ./shift { Minutes, Shift, ShiftTime }

pub fn date(text: Str) -> time.Date { time.Date.parse(text) else panic("that's a date") }

pub fn los_angeles() -> zone.Zone {
  zone.parse_posix("PST8PDT,M3.2.0,M11.1.0") else panic("that's a zone")
}

// The time that's `minute` minutes into March 2027, in UTC.
fn march(minute: Int) -> ShiftTime {
  moment = date("2027-03-01").start_of_day() + 1m * minute
  ShiftTime { local: zone.Zone.new_utc().to_local(moment), utc_minute: moment.seconds() / 60 }
}

// A shift whose call and wrap are in minutes since March 2027 began.
pub fn shift_of(person: Str, call: Int, wrap: Int, travel: Minutes = 0) -> Shift {
  sheet_date = march(call).local.date
  Shift {
    person,
    person_key: person,
    sheet: "{sheet_date}.csv",
    sheet_date,
    line: 2,
    call: march(call),
    wrap: march(wrap),
    location: "Ranch",
    travel,
  }
}

// The marks that NOTES.md counts as one quote, and as one dash.
pub const quotes = "'\"‘’‚‛“”„\u{201f}«»‹›′\u{2033}＇\u{ff02}´ʼʻ`"
pub const dashes = "-\u{2010}\u{2011}‒–—―−﹘﹣－"

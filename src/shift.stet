// One person's line on a call sheet.

import time
import zone

// A length of time that's never negative.
pub type Minutes = Size

// Minutes since 1970 began in UTC. The range covers every year that a date can have.
pub type UtcMinute = Int where -5_000_000_000 <= it <= 5_000_000_000

// A call or a wrap. Rest is measured by `utc_minute`, since local clocks can change overnight.
pub data ShiftTime { local: zone.LocalTime, utc_minute: UtcMinute }

pub data Shift {
  person: Text,
  // Equal for all the spellings of one person's name.
  person_key: Text,
  sheet: Text,
  sheet_date: time.Date,
  // The line's number in its file.
  line: Size,
  call: ShiftTime,
  // This is none on an open line.
  wrap: ShiftTime?,
  location: Text,
  // From the location back to base.
  travel: Minutes,
}

// True if the line has no wrap yet.
pub fn Shift.is_open(self) -> Bool { @wrap is none }

// The minute at which the person is back at base, and their rest begins. It's none if that's open.
pub fn Shift.back_at(self) -> Int? { (try @wrap).utc_minute + @travel }

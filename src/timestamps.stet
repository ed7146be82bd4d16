// A date with a time of day. Model output needs one, since a daily mean is stamped at noon.

import ./calendars { Calendar, max_year }
import ./dates { Date, has_day_number }
import ./problems { Problem }
import ./syntax

pub type Hour = Int where 0 <= it <= 23
pub type MinuteOrSecond = Int where 0 <= it <= 59

const seconds_per_day = 86_400

// The length of the whole range of years, in the longest calendar. Any two timestamps are closer.
pub const seconds_in_all_years = (2 * max_year + 1) * 366 * 24 * 60 * 60

// The time is in UTC, unless it came from `Units.parse_local`. There are no leap seconds.
pub data Timestamp {
  date: Date,
  hour: Hour = 0,
  minute: MinuteOrSecond = 0,
  second: MinuteOrSecond = 0,
}

// Prints as 1850-01-16 12:00:00.
Timestamp is Shown {
  fn text(self) -> Text {
    "{@date} {@hour.zero_pad(2)}:{@minute.zero_pad(2)}:{@second.zero_pad(2)}"
  }
}

// Reads a date, which may be followed by a time and a zone, as in "1850-01-16 12:00",
// "1850-01-16T12:00:00Z" or "1992-10-8 15:15:42.0 -6:00". A time in another zone is moved to UTC.
pub fn Timestamp.parse(calendar: Calendar, text: Str) -> Timestamp fails Problem {
  claim if succeeds { result.date.calendar == calendar }

  // No part of a second is ever dropped.
  claim if syntax.has_nonzero_fraction(text) { fails }

  ZonedTime.parse(calendar, text).in_utc()
}

pub fn Timestamp.plus_seconds(self, seconds: Int) -> Timestamp fails Problem {
  claim succeeds == has_second_number(@date.calendar, second_number(self) + seconds)
  claim if succeeds {
    result.date.calendar == @date.calendar
      and second_number(result) == second_number(self) + seconds
  }

  total = @second_of_day().checked_add(seconds) else fail :out_of_range
  date = @date.plus_days(total.floor_div(seconds_per_day))
  time_on(date, total.floor_mod(seconds_per_day))
}

// The result is negative if the other timestamp is the earlier one.
pub fn Timestamp.seconds_until(self, other: Timestamp) -> Int fails Problem {
  claim succeeds == (@date.calendar == other.date.calendar)
  claim if succeeds { result == second_number(other) - second_number(self) }

  // So a count that's too large for `nearest_seconds` is outside the range of years.
  claim if succeeds { result.abs() < seconds_in_all_years }

  @date.days_until(other.date) * seconds_per_day + other.second_of_day() - @second_of_day()
}

fn Timestamp.second_of_day(self) -> Int { 3600 * @hour + 60 * @minute + @second }

fn time_on(date: Date, seconds: syntax.SecondOfDay) -> Timestamp {
  Timestamp { date, hour: seconds / 3600, minute: seconds % 3600 / 60, second: seconds % 60 }
}

// A time as its text gives it, with its zone's offset not yet taken off. The package's users never
// see one, since each call that reads text chooses a clock for it.
pub type ZonedTime {
  date: Date,
  second_of_day: syntax.SecondOfDay,
  pub readonly seconds_ahead_of_utc: syntax.Offset,
}

// `syntax.read_timestamp` only takes the text apart. This also finds its date in a calendar, and
// says why text is refused.
pub fn ZonedTime.parse(calendar: Calendar, text: Str) -> ZonedTime fails Problem {
  parts = syntax.read_timestamp(text.trim()) else fail :not_a_timestamp(text)
  date = Date.parse(calendar, parts.date)
  if parts.has_fraction { fail :fraction_of_a_second(text) }
  ZonedTime {
    date,
    second_of_day: parts.second_of_day,
    seconds_ahead_of_utc: parts.seconds_ahead_of_utc,
  }
}

pub fn ZonedTime.as_written(self) -> Timestamp { time_on(@date, @second_of_day) }

// This fails if the offset takes the time out of the range of years.
pub fn ZonedTime.in_utc(self) -> Timestamp fails Problem {
  Timestamp { date: @date }.plus_seconds(@second_of_day - @seconds_ahead_of_utc)
}

// The number of seconds since the start of year 0.
pub spec fn second_number(time: Timestamp) -> Int {
  ((time.date.day_number() * 24 + time.hour) * 60 + time.minute) * 60 + time.second
}

// Whether such a number falls within the range of Year.
pub spec fn has_second_number(calendar: Calendar, seconds: Int) -> Bool {
  has_day_number(calendar, seconds.floor_div(24 * 60 * 60))
}

pub spec fn has_same_time_of_day(a: Timestamp, b: Timestamp) -> Bool {
  a.hour == b.hour and a.minute == b.minute and a.second == b.second
}

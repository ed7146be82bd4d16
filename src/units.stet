// The units of a time axis, such as "days since 1850-01-01", which turn its numbers into timestamps
// and back.

import ./calendars { Calendar, month_length }
import ./dates { Date, has_month, has_moved_by }
import ./problems { Problem }
import ./syntax
import ./timestamps { Reading, Timestamp, has_second_number, parse_timestamp, second_number }

// An F64 holds every whole number up to this one.
const max_exact_in_float = 1 << 53

pub type Unit = days | hours | minutes | seconds | months | years

// The others are calendar months and years, which have no length in seconds.
pub type FixedUnit = Unit where it is :days | :hours | :minutes | :seconds

// The zone isn't kept. `parse` moves the epoch to UTC, so its date may not be the one that was
// written, and `parse_local` leaves it as it was written.
pub data Units { unit: Unit, epoch: Timestamp }

// Prints as "days since 1850-01-01", with the epoch's time unless that's midnight.
Units is Shown {
  fn text(self) -> Text {
    is_midnight = @epoch == Timestamp { date: @epoch.date }
    if is_midnight { "{@unit.name} since {@epoch.date}" } else { "{@unit.name} since {@epoch}" }
  }
}

// Reads "UNIT since EPOCH". The epoch is anything that `Timestamp.parse` reads, except that with
// months or years, a zone's offset has to be zero.
pub fn Units.parse(calendar: Calendar, text: Str) -> Units fails Problem {
  claim if succeeds { result.epoch.date.calendar == calendar }

  parse_units(calendar, text, :utc)
}

// Reads units as `parse` does, but on the file's own clock: the count 0 is the epoch as it's
// written, and days begin at midnight in its zone. Neither the units nor their timestamps say which
// zone that is, so don't mix them with times in UTC or another zone, and store new counts under the
// units' original text.
pub fn Units.parse_local(calendar: Calendar, text: Str) -> Units fails Problem {
  claim if succeeds { result.epoch.date.calendar == calendar }

  parse_units(calendar, text, :local)
}

fn parse_units(calendar: Calendar, text: Str, reading: Reading) -> Units fails Problem {
  (unit, epoch) = syntax.read_units(text.trim()) else fail :not_units(text)
  units = Units { unit: parse_unit(unit), epoch: parse_timestamp(calendar, epoch, reading) }

  // Moving the epoch to UTC can change its day of the month, and so where each count lands.
  if months_in(units.unit) is not none and syntax.has_offset(epoch) {
    fail :offset_not_zero(units.unit)
  }

  units
}

fn parse_unit(name: Str) -> Unit fails Problem {
  match name.lower_ascii() {
    "days" | "day" | "d" => :days
    "hours" | "hour" | "hrs" | "hr" | "h" => :hours
    "minutes" | "minute" | "mins" | "min" => :minutes
    "seconds" | "second" | "secs" | "sec" | "s" => :seconds
    "months" | "month" => :months
    "years" | "year" => :years
    else => fail :unknown_unit(name)
  }
}

table seconds_in(unit: FixedUnit) -> Int {
  :days             => 86_400
  :hours            => 3600
  :minutes          => 60
  :seconds          => 1
  :months or :years => never
}

table months_in(unit: Unit) -> Int? {
  :months                                 => 1
  :years                                  => 12
  :days or :hours or :minutes or :seconds => none
}

// Returns the timestamp that's this many units after the epoch. A count of months or years fails
// with `:would_clamp` if it lands in a month that lacks the epoch's day.
pub fn Units.decode(self, count: Int) -> Timestamp fails Problem {
  claim if has_fixed_length(@unit) {
    target = second_number(@epoch) + count * unit_length(@unit)
    succeeds == has_second_number(@epoch.date.calendar, target)
      and if succeeds {
        result.date.calendar == @epoch.date.calendar and second_number(result) == target
      }
  }

  claim if not has_fixed_length(@unit) {
    months = count * unit_months(@unit)
    if not has_month(12 * @epoch.date.year + @epoch.date.month + months) {
      fails :out_of_range
    } else if has_its_day_after(@epoch.date, months) {
      succeeds and is_months_after(@epoch, months, result)
    } else {
      fails :would_clamp(time)
        and has_moved_by(@epoch.date, months, :clamped(time.date))
        and time == Timestamp { ..@epoch, date: time.date }
    }
  }

  if months_in(@unit) is some(length) {
    return months_after(@epoch, count.checked_mul(length) else fail :out_of_range)
  }

  @epoch.plus_seconds(count.checked_mul(seconds_in(@unit)) else fail :out_of_range)
}

// A caller is always told when adding months clamps the day, and a Timestamp can't say so.
fn months_after(epoch: Timestamp, months: Int) -> Timestamp fails Problem {
  match epoch.date.plus_months(months) {
    :exact(date) => Timestamp { ..epoch, date }
    :clamped(date) => fail :would_clamp(Timestamp { ..epoch, date })
  }
}

// Returns the number of units from the epoch to a timestamp. It fails unless that's a whole number.
pub fn Units.encode(self, time: Timestamp) -> Int fails Problem {
  spec elapsed = second_number(time) - second_number(@epoch)

  claim if has_fixed_length(@unit) {
    succeeds == (time.date.calendar == @epoch.date.calendar and elapsed % unit_length(@unit) == 0)
      and if succeeds { result * unit_length(@unit) == elapsed }
  }

  claim if not has_fixed_length(@unit) {
    months = 12 * (time.date.year - @epoch.date.year) + time.date.month - @epoch.date.month
    if time.date.calendar != @epoch.date.calendar {
      fails :different_calendars(..)
    } else if months % unit_months(@unit) == 0 and is_months_after(@epoch, months, time) {
      succeeds and result * unit_months(@unit) == months
    } else {
      fails :not_a_whole_number(_)
    }
  }

  if months_in(@unit) is some(length) {
    months = @epoch.date.months_until(time.date)
    is_whole = months % length == 0
      and time.date.day == @epoch.date.day
      and time == Timestamp { ..@epoch, date: time.date }
    if not is_whole { fail :not_a_whole_number(@unit) }
    return months / length
  }

  seconds = @epoch.seconds_until(time)
  if seconds % seconds_in(@unit) != 0 { fail :not_a_whole_number(@unit) }
  seconds / seconds_in(@unit)
}

// Decodes a count that's stored as a float, such as 15.5 days. It rounds to the nearest second,
// since a float can't hold most times exactly, and half a second rounds away from the epoch. A
// count of months or years isn't rounded, and has to be whole.
pub fn Units.decode_rounded(self, count: F64) -> Timestamp fails Problem {
  claim if has_fixed_length(@unit) {
    succeeds
      == (nearest_seconds(count, @unit) is some(seconds)
        and has_second_number(@epoch.date.calendar, second_number(@epoch) + seconds))
  }

  claim if has_fixed_length(@unit) and succeeds {
    result.date.calendar == @epoch.date.calendar
      and nearest_seconds(count, @unit) is some(seconds)
      and second_number(result) == second_number(@epoch) + seconds
  }

  claim if not has_fixed_length(@unit) {
    if not count.is_finite() {
      fails :not_finite
    } else if count != count.trunc() {
      fails :fractional_count(_)
    } else if count.to_int() is some(whole) and @decode(whole) returns time {
      succeeds and result == time
    } else {
      fails
    }
  }

  if not count.is_finite() { fail :not_finite }
  if months_in(@unit) is not none {
    if count != count.trunc() { fail :fractional_count(@unit) }
    return @decode(count.to_int() else fail :out_of_range)
  }

  @epoch.plus_seconds(nearest_seconds(count, @unit) else fail :out_of_range)
}

// Returns the whole number of seconds that's nearest to a count, or none if that isn't an Int.
pub fn nearest_seconds(count: F64, unit: FixedUnit) -> Int? {
  spec seconds = count * F64(unit_length(unit))

  claim never panics

  // No two timestamps are as many as 7e18 seconds apart.
  claim if count.abs() <= F64(7_000_000_000_000_000_000 / unit_length(unit)) { result is not none }

  // Without this, the next claim would allow any answer where `seconds` overflows to infinity.
  claim if result is not none { count.abs() <= 1e19 }

  // What's allowed beyond half a second is for the rounding of floats, including the claim's own.
  claim if result is some(nearest) {
    (F64(nearest) - seconds).abs() <= 0.5 + 1e-9 + 1e-15 * seconds.abs()
  }

  // Only the fraction is multiplied as a float, so a large count loses no precision.
  whole = try count.to_int()
  prove count.trunc() == F64(whole)
  prove (count - count.trunc()).abs() <= 1.001
  prove (count - F64(whole)).abs() <= 1.001
  rounded = ((count - F64(whole)) * F64(seconds_in(unit))).round()
  prove -86_500.0 <= rounded <= 86_500.0
  fraction = rounded.to_int() else never
  prove -86_500 <= fraction <= 86_500
  whole.checked_mul(seconds_in(unit))?.checked_add(fraction)
}

// Returns the number of units from the epoch to a timestamp, as a float that `decode_rounded` turns
// back into the same second. It fails if there's no such float, but within 100 million years of the
// epoch there always is. Months and years are different, and fail just when `encode` does.
pub fn Units.encode_rounded(self, time: Timestamp) -> F64 fails Problem {
  claim if has_fixed_length(@unit) {
    succeeds
      == (@epoch.seconds_until(time) returns elapsed
        and nearest_seconds(float_count(elapsed, @unit), @unit) == elapsed)
  }

  claim if has_fixed_length(@unit) and succeeds {
    identical(result, float_count(@epoch.seconds_until(time), @unit))
  }

  claim if not has_fixed_length(@unit) {
    if @encode(time) returns whole { succeeds and identical(result, F64(whole)) } else { fails }
  }

  // The range of years has few enough months for a float to hold any count of them exactly.
  if months_in(@unit) is not none { return F64(@encode(time)) }

  seconds = @epoch.seconds_until(time)
  count = float_count(seconds, @unit)
  if nearest_seconds(count, @unit) != seconds { fail :too_far_for_a_float }
  count
}

// Returns a number of seconds as a count of units.
pub fn float_count(seconds: Int, unit: FixedUnit) -> F64 {
  claim if -max_exact_in_float <= seconds <= max_exact_in_float {
    identical(result, F64(seconds) / F64(unit_length(unit)))
  }

  length = seconds_in(unit)
  if -max_exact_in_float <= seconds <= max_exact_in_float { return F64(seconds) / F64(length) }

  // Making a float of this many seconds would round them, and the division would round them again.
  F64(seconds / length) + F64(seconds % length) / F64(length)
}

// These define the units for the claims, and share nothing with the code above.

pub spec fn has_fixed_length(unit: Unit) -> Bool { unit is not :months | :years }

// A unit's length in seconds.
pub spec fn unit_length(unit: FixedUnit) -> Int {
  match unit {
    :days => 24 * 60 * 60
    :hours => 60 * 60
    :minutes => 60
    :seconds => 1
    :months | :years => never
  }
}

// The length in months of a unit that has none in seconds.
pub spec fn unit_months(unit: Unit) -> Int {
  if unit is :years { 12 } else { 1 }
}

// Whether the month that's this many after a date's is long enough for the date's day.
pub spec fn has_its_day_after(date: Date, months: Int) -> Bool {
  passed = date.month - 1 + months
  date.day
    <= month_length(date.calendar, date.year + passed.floor_div(12), passed.floor_mod(12) + 1)
}

// Whether a time is this many months after the epoch, on the same day and at the same time of day.
pub spec fn is_months_after(epoch: Timestamp, months: Int, time: Timestamp) -> Bool {
  has_moved_by(epoch.date, months, :exact(time.date))
    and (time.hour, time.minute, time.second) == (epoch.hour, epoch.minute, epoch.second)
}

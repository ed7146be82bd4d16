// The units of a time axis, such as "days since 1850-01-01", which turn its numbers into timestamps
// and back. Each call here says what it promises, and hands the work to fixed_counts.stet or
// month_counts.stet.

part units_rules, units_text

import ./calendars { Calendar, month_length }
import ./dates { Date, has_month, has_moved_by }
import ./fixed_counts
import ./floats { float_count, nearest_seconds }
import ./month_counts
import ./problems { Problem }
import ./syntax
import ./timestamps { Timestamp, ZonedTime, has_same_time_of_day, has_second_number, second_number }

pub type Unit = days | hours | minutes | seconds | months | years

// A unit is either a fixed number of seconds or a number of calendar months.
pub type FixedUnit = Unit where it is :days | :hours | :minutes | :seconds
pub type MonthUnit = Unit where it is :months | :years

fn is_in_months(unit: Unit) -> Bool { unit is :months | :years }

// The zone isn't kept. `parse` moves the epoch to UTC, so its date may not be the one that was
// written, and `parse_local` leaves it as it was written.
pub data Units { unit: Unit, epoch: Timestamp }

// The code for each kind takes the whole units, since passing the epoch by itself would copy it.
pub type FixedUnits = Units where it.unit is :days | :hours | :minutes | :seconds
pub type MonthUnits = Units where it.unit is :months | :years

// Returns the timestamp that's this many units after the epoch. A count of months or years fails
// with `:would_clamp` if it lands in a month that lacks the epoch's day.
pub fn Units.decode(self, count: Int) -> Timestamp fails Problem {
  claim if has_fixed_length(@unit) {
    target = second_number(@epoch) + count * unit_length(@unit)
    succeeds == has_second_number(@epoch.date.calendar, target)
      and if succeeds {
        result.date.calendar == @epoch.date.calendar and second_number(result) == target
      }
  }

  claim if not has_fixed_length(@unit) {
    months = count * unit_months(@unit)
    if not has_month(12 * @epoch.date.year + @epoch.date.month + months) {
      fails :out_of_range
    } else if has_its_day_after(@epoch.date, months) {
      succeeds and is_months_after(@epoch, months, result)
    } else {
      fails :would_clamp(time)
        and has_moved_by(@epoch.date, months, :clamped(time.date))
        and time == Timestamp { ..@epoch, date: time.date }
    }
  }

  if is_in_months(@unit) {
    month_counts.decode(self, count)
  } else {
    fixed_counts.decode(self, count)
  }
}

// Returns the number of units from the epoch to a timestamp. It fails unless that's a whole number.
pub fn Units.encode(self, time: Timestamp) -> Int fails Problem {
  spec elapsed = second_number(time) - second_number(@epoch)

  claim if has_fixed_length(@unit) {
    succeeds == (time.date.calendar == @epoch.date.calendar and elapsed % unit_length(@unit) == 0)
      and if succeeds { result * unit_length(@unit) == elapsed }
  }

  claim if not has_fixed_length(@unit) {
    months = 12 * (time.date.year - @epoch.date.year) + time.date.month - @epoch.date.month
    if time.date.calendar != @epoch.date.calendar {
      fails :different_calendars(..)
    } else if months % unit_months(@unit) == 0 and is_months_after(@epoch, months, time) {
      succeeds and result * unit_months(@unit) == months
    } else {
      fails :not_a_whole_number(_)
    }
  }

  if is_in_months(@unit) {
    month_counts.encode(self, time)
  } else {
    fixed_counts.encode(self, time)
  }
}

// Decodes a count that's stored as a float, such as 15.5 days. It rounds to the nearest second,
// since a float can't hold most times exactly, and half a second rounds away from the epoch. A
// count of months or years isn't rounded, and has to be whole.
pub fn Units.decode_rounded(self, count: F64) -> Timestamp fails Problem {
  claim if has_fixed_length(@unit) {
    succeeds
      == (nearest_seconds(count, @unit) is some(seconds)
        and has_second_number(@epoch.date.calendar, second_number(@epoch) + seconds))
  }

  claim if has_fixed_length(@unit) and succeeds {
    result.date.calendar == @epoch.date.calendar
      and nearest_seconds(count, @unit) is some(seconds)
      and second_number(result) == second_number(@epoch) + seconds
  }

  claim if not has_fixed_length(@unit) {
    if not count.is_finite() {
      fails :not_finite
    } else if count != count.trunc() {
      fails :fractional_count(_)
    } else if count.to_int() is some(whole) and @decode(whole) returns time {
      succeeds and result == time
    } else {
      fails
    }
  }

  if not count.is_finite() { fail :not_finite }
  if is_in_months(@unit) {
    month_counts.decode_float(self, count)
  } else {
    fixed_counts.decode_rounded(self, count)
  }
}

// Returns the number of units from the epoch to a timestamp, as a float that `decode_rounded` turns
// back into the same second. It fails if there's no such float, but within 100 million years of the
// epoch there always is. Months and years are different, and fail just when `encode` does.
pub fn Units.encode_rounded(self, time: Timestamp) -> F64 fails Problem {
  claim if has_fixed_length(@unit) {
    succeeds
      == (@epoch.seconds_until(time) returns elapsed
        and nearest_seconds(float_count(elapsed, @unit), @unit) == elapsed)
  }

  claim if has_fixed_length(@unit) and succeeds {
    identical(result, float_count(@epoch.seconds_until(time), @unit))
  }

  claim if not has_fixed_length(@unit) {
    if @encode(time) returns whole { succeeds and identical(result, F64(whole)) } else { fails }
  }

  if is_in_months(@unit) {
    month_counts.encode_float(self, time)
  } else {
    fixed_counts.encode_rounded(self, time)
  }
}

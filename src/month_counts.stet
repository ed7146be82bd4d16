// Counts of calendar months and years. The calls in units.stet say what each has to do.

import ./problems { Problem }
import ./timestamps { Timestamp }
import ./units { MonthUnit }

table months_in(unit: MonthUnit) -> Int {
  :months                                 => 1
  :years                                  => 12
  :days or :hours or :minutes or :seconds => never
}

pub fn decode(epoch: Timestamp, unit: MonthUnit, count: Int) -> Timestamp fails Problem {
  months = count.checked_mul(months_in(unit)) else fail :out_of_range
  match epoch.date.plus_months(months) {
    :exact(date) => Timestamp { ..epoch, date }

    // A caller is always told when adding months clamps the day, and a Timestamp can't say so.
    :clamped(date) => fail :would_clamp(Timestamp { ..epoch, date })
  }
}

pub fn encode(epoch: Timestamp, unit: MonthUnit, time: Timestamp) -> Int fails Problem {
  months = epoch.date.months_until(time.date)
  is_whole = months % months_in(unit) == 0
    and time.date.day == epoch.date.day
    and time == Timestamp { ..epoch, date: time.date }
  if not is_whole { fail :not_a_whole_number(unit) }
  months / months_in(unit)
}

pub fn decode_float(epoch: Timestamp, unit: MonthUnit, count: F64) -> Timestamp fails Problem {
  if count != count.trunc() { fail :fractional_count(unit) }
  decode(epoch, unit, count.to_int() else fail :out_of_range)
}

// The range of years has few enough months for a float to hold any count of them exactly.
pub fn encode_float(epoch: Timestamp, unit: MonthUnit, time: Timestamp) -> F64 fails Problem {
  F64(encode(epoch, unit, time))
}

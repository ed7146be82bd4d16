// Counts of calendar months and years. The calls in units.stet say what each has to do.

import ./problems { Problem }
import ./timestamps { Timestamp }
import ./units { MonthUnit, MonthUnits }

table months_in(unit: MonthUnit) -> Int {
  :months                                 => 1
  :years                                  => 12
  :days or :hours or :minutes or :seconds => never
}

pub fn decode(units: MonthUnits, count: Int) -> Timestamp fails Problem {
  months = count.checked_mul(months_in(units.unit)) else fail :out_of_range
  match units.epoch.date.plus_months(months) {
    :exact(date) => Timestamp { ..units.epoch, date }

    // A caller is always told when adding months clamps the day, and a Timestamp can't say so.
    :clamped(date) => fail :would_clamp(Timestamp { ..units.epoch, date })
  }
}

pub fn encode(units: MonthUnits, time: Timestamp) -> Int fails Problem {
  months = units.epoch.date.months_until(time.date)
  is_whole = months % months_in(units.unit) == 0
    and time.date.day == units.epoch.date.day
    and time == Timestamp { ..units.epoch, date: time.date }
  if not is_whole { fail :not_a_whole_number(units.unit) }
  months / months_in(units.unit)
}

pub fn decode_float(units: MonthUnits, count: F64) -> Timestamp fails Problem {
  if count != count.trunc() { fail :fractional_count(units.unit) }
  decode(units, count.to_int() else fail :out_of_range)
}

// The range of years has few enough months for a float to hold any count of them exactly.
pub fn encode_float(units: MonthUnits, time: Timestamp) -> F64 fails Problem {
  F64(encode(units, time))
}

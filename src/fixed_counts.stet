// Counts of days, hours, minutes and seconds. The calls in units.stet say what each has to do.

import ./floats { float_count, nearest_seconds }
import ./problems { Problem }
import ./timestamps { Timestamp }
import ./units { FixedUnit, FixedUnits }

pub table seconds_in(unit: FixedUnit) -> Int {
  :days             => 86_400
  :hours            => 3600
  :minutes          => 60
  :seconds          => 1
  :months or :years => never
}

pub fn decode(units: FixedUnits, count: Int) -> Timestamp fails Problem {
  units.epoch.plus_seconds(count.checked_mul(seconds_in(units.unit)) else fail :out_of_range)
}

pub fn encode(units: FixedUnits, time: Timestamp) -> Int fails Problem {
  seconds = units.epoch.seconds_until(time)

  // Multiplying back is faster than taking the remainder.
  count = seconds / seconds_in(units.unit)
  if count * seconds_in(units.unit) != seconds { fail :not_a_whole_number(units.unit) }
  count
}

pub fn decode_rounded(units: FixedUnits, count: F64) -> Timestamp fails Problem {
  units.epoch.plus_seconds(nearest_seconds(count, units.unit) else fail :out_of_range)
}

pub fn encode_rounded(units: FixedUnits, time: Timestamp) -> F64 fails Problem {
  seconds = units.epoch.seconds_until(time)
  count = float_count(seconds, units.unit)
  if nearest_seconds(count, units.unit) != seconds { fail :too_far_for_a_float }
  count
}

// Counts of days, hours, minutes and seconds. The calls in units.stet say what each has to do.

import ./floats { float_count, nearest_seconds }
import ./problems { Problem }
import ./timestamps { Timestamp }
import ./units { FixedUnit }

pub table seconds_in(unit: FixedUnit) -> Int {
  :days             => 86_400
  :hours            => 3600
  :minutes          => 60
  :seconds          => 1
  :months or :years => never
}

pub fn decode(epoch: Timestamp, unit: FixedUnit, count: Int) -> Timestamp fails Problem {
  epoch.plus_seconds(count.checked_mul(seconds_in(unit)) else fail :out_of_range)
}

pub fn encode(epoch: Timestamp, unit: FixedUnit, time: Timestamp) -> Int fails Problem {
  seconds = epoch.seconds_until(time)
  if seconds % seconds_in(unit) != 0 { fail :not_a_whole_number(unit) }
  seconds / seconds_in(unit)
}

pub fn decode_rounded(epoch: Timestamp, unit: FixedUnit, count: F64) -> Timestamp fails Problem {
  epoch.plus_seconds(nearest_seconds(count, unit) else fail :out_of_range)
}

pub fn encode_rounded(epoch: Timestamp, unit: FixedUnit, time: Timestamp) -> F64 fails Problem {
  seconds = epoch.seconds_until(time)
  count = float_count(seconds, unit)
  if nearest_seconds(count, unit) != seconds { fail :too_far_for_a_float }
  count
}

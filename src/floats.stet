// Rounding between whole seconds and a float that counts days or shorter units.

import ./fixed_counts { seconds_in }
import ./timestamps { seconds_in_all_years }
import ./units { FixedUnit, unit_length }

// An F64 holds every whole number up to this one.
const max_exact_in_float = 1 << 53

// `nearest_seconds` has an answer this far from the epoch. That's further than any timestamp can
// be, with an eighth to spare for the rounding of floats.
pub const max_rounded_seconds = seconds_in_all_years + seconds_in_all_years / 8

// Returns the whole number of seconds that's nearest to a count, or none if that isn't an Int.
pub fn nearest_seconds(count: F64, unit: FixedUnit) -> Int? {
  spec seconds = count * F64(unit_length(unit))

  claim never panics
  claim if count.abs() <= F64(max_rounded_seconds / unit_length(unit)) { result is not none }

  // Without this, the next claim would allow any answer where `seconds` overflows to infinity.
  claim if result is not none { count.abs() <= 1e19 }

  // What's allowed beyond half a second is for the rounding of floats, including the claim's own.
  claim if result is some(nearest) {
    (F64(nearest) - seconds).abs() <= 0.5 + 1e-9 + 1e-15 * seconds.abs()
  }

  // Only the fraction is multiplied as a float, so a large count loses no precision.
  whole = try count.to_int()
  prove count.trunc() == F64(whole)
  prove (count - count.trunc()).abs() <= 1.001
  prove (count - F64(whole)).abs() <= 1.001
  rounded = ((count - F64(whole)) * F64(seconds_in(unit))).round()
  prove -86_500.0 <= rounded <= 86_500.0
  fraction = rounded.to_int() else never
  prove -86_500 <= fraction <= 86_500
  whole.checked_mul(seconds_in(unit))?.checked_add(fraction)
}

// Returns a number of seconds as a count of units.
pub fn float_count(seconds: Int, unit: FixedUnit) -> F64 {
  claim if -max_exact_in_float <= seconds <= max_exact_in_float {
    identical(result, F64(seconds) / F64(unit_length(unit)))
  }

  length = seconds_in(unit)
  if -max_exact_in_float <= seconds <= max_exact_in_float { return F64(seconds) / F64(length) }

  // Making a float of this many seconds would round them, and the division would round them again.
  F64(seconds / length) + F64(seconds % length) / F64(length)
}

// The laws of decoding and encoding a file's counts.

part of proved

pub proof fn decoded_count_encodes_back(units: Units, count: Int) {
  claim if units.decode(count) returns time { units.encode(time) == count }
}

pub proof fn larger_count_decodes_later(units: Units, smaller: Int, larger: Int) {
  require smaller < larger

  claim if units.decode(smaller) returns first and units.decode(larger) returns second {
    first.seconds_until(second) > 0
  }

  if units.decode(smaller) returns first and units.decode(larger) returns second {
    day_numbers_are_in_order(first.date, second.date)
  }
}

// The harm that counting months must never do is to move the day or the time without saying so.
pub proof fn months_keep_the_day_and_time(units: Units, count: Int, float: F64) {
  require units.unit is :months | :years

  claim if units.decode(count) returns time {
    time.date.day == units.epoch.date.day and has_same_time_of_day(time, units.epoch)
  }

  claim if units.decode_rounded(float) returns time {
    time.date.day == units.epoch.date.day and has_same_time_of_day(time, units.epoch)
  }
}

pub proof fn decoded_float_of_months_encodes_back(units: Units, count: F64) {
  require units.unit is :months | :years

  claim if units.decode_rounded(count) returns time { units.encode_rounded(time) == count }

  to_int_truncates(count)
}

pub proof fn encoded_timestamp_decodes_back(units: Units, time: Timestamp) {
  claim if units.encode(time) returns count { units.decode(count) == time }

  day_number_names_one_date(time.date)
}

pub proof fn encoded_float_decodes_back(units: Units, time: Timestamp) {
  claim if units.encode_rounded(time) returns count { units.decode_rounded(count) == time }

  day_number_names_one_date(time.date)
  if not has_fixed_length(units.unit) and units.encode(time) returns whole {
    float_holds_a_count_of_months(whole)
  }
}

// Encoding never fails this near. README.md promises that for ten times as far, where it's only
// tested. The prover allows for a rounding in each conversion between Int and F64, though those are
// exact here.
pub proof fn timestamp_survives_as_a_float(units: Units, time: Timestamp) {
  require has_fixed_length(units.unit), time.date.calendar == units.epoch.date.calendar
  require units.epoch.seconds_until(time).abs() <= 10_000_000 * 366 * 86_400

  claim units.decode_rounded(units.encode_rounded(time)) == time

  elapsed = units.epoch.seconds_until(time)
  count_rounds_back(elapsed, units.unit)
  day_number_names_one_date(time.date)
}

// The rest only helps to prove the laws above.

proof fn float_holds_a_count_of_months(count: Int) {
  require -24 * (max_year + 1) <= count <= 24 * (max_year + 1)

  claim F64(count).is_finite() and F64(count).to_int() == count
  claim F64(count).trunc() == F64(count)

  to_int_truncates(F64(count))
}

proof fn to_int_truncates(number: F64) {
  claim if number.to_int() is some(whole) { number.trunc() == F64(whole) }
}

proof fn count_rounds_back(seconds: Int, unit: FixedUnit) {
  require -10_000_000 * 366 * 86_400 <= seconds <= 10_000_000 * 366 * 86_400

  claim nearest_seconds(F64(seconds) / F64(unit_length(unit)), unit) == seconds

  count = F64(seconds) / F64(unit_length(unit))
  scaled = count * F64(unit_length(unit))
  prove count.abs() <= F64(max_rounded_seconds / unit_length(unit)) by { cases unit }
  prove (scaled - F64(seconds)).abs() <= 0.075 by { cases unit }
  if nearest_seconds(count, unit) is some(nearest) {
    prove scaled.abs() <= 3.2e14
    prove (F64(nearest) - scaled).abs() <= 0.83
    prove nearest == seconds by { cases unit }
  }
}

import ./calendars { Calendar }
import ./timestamps { Timestamp }
import ./units { Unit, Units }

// Decoding.

test "a float is rounded to the nearest second" {
  (count, expected) = each(
    (15.5, "1850-01-16 12:00:00"),
    (-0.25, "1849-12-31 18:00:00"),
    (0.041666666, "1850-01-01 01:00:00"),
    (58.9999999, "1850-03-01 00:00:00"),
    (60_209.5, "2014-12-16 12:00:00"),
  )
  expect "{Units.parse(:no_leap, "days since 1850-01-01").decode_rounded(count)}" == expected
}

test "a 32-bit float is widened, so it may decode to another time than the file meant" {
  units = Units.parse(:no_leap, "days since 1850-01-01")
  wide = 60_000.0 + 1.0 / 24.0
  narrow = F32(wide)
  expect F64(narrow) == 60_000.04296875
  expect "{units.decode_rounded(wide)}" == "2014-05-21 01:00:00"
  expect "{units.decode_rounded(narrow)}" == "2014-05-21 01:01:53"
}

test "half a second rounds away from the epoch" {
  units = Units.parse(:no_leap, "seconds since 1850-01-01")
  expect units.decode_rounded(2.5) == units.decode(3)
  expect units.decode_rounded(-2.5) == units.decode(-3)
}

type FineSteps = Int where -(1 << 45) <= it <= 1 << 45

test "a float is decoded as exact arithmetic would decode it" (unit: FixedUnit, steps: FineSteps) {
  // Dividing by a power of two is exact, so the count is just this fraction.
  denominator = each(2, 256, 1 << 30)
  units = Units { unit, epoch: Timestamp.parse(:no_leap, "1850-01-01 06:30:15") }
  length = units.epoch.seconds_until(units.decode(1))
  nearest = (2 * i128(steps.abs()) * i128(length) + i128(denominator)) / i128(2 * denominator)
  expect units.decode_rounded(F64(steps) / F64(denominator))
    == units.epoch.plus_seconds(steps.sign() * Int(nearest))
}

test "the floats on either side of half a second round apart" {
  units = Units.parse(:no_leap, "seconds since 1850-01-01")
  (whole, sign) = (each(0, 1, 2, 86_399, 4_000_000_000), each(1, -1))
  half = F64(whole) + 0.5
  just_below = F64.from_bits(half.bits() - 1)
  expect units.decode_rounded(F64(sign) * just_below) == units.decode(sign * whole)
  expect units.decode_rounded(F64(sign) * half) == units.decode(sign * (whole + 1))
}

test "a whole float is decoded exactly, however far from the epoch" {
  units = Units.parse(:no_leap, "days since 1850-01-01")
  expect units.decode_rounded(30_000_000_000_001.0) == units.decode(30_000_000_000_001)
}

// Encoding.

const hundred_million_years = 100_000_000 * 366 * 86_400

type Elapsed = Int where -hundred_million_years <= it <= hundred_million_years

test "a timestamp survives being stored as a float" (
  calendar: Calendar,
  unit: FixedUnit,
  seconds: Elapsed,
) {
  units = Units { unit, epoch: Timestamp.parse(calendar, "1850-01-01 06:30:15") }
  time = units.epoch.plus_seconds(seconds)
  expect units.decode_rounded(units.encode_rounded(time)) == time
}

// The proof stops at a tenth of this distance, and a float has the least to spare at the far end.
test "each second of the furthest day survives being stored as a float" {
  unit: Unit = each(:days, :hours, :minutes, :seconds)
  units = Units { unit, epoch: Timestamp.parse(:all_leap, "1850-01-01 06:30:15") }
  sign = each(1, -1)
  for seconds in hundred_million_years - 86_400..=hundred_million_years {
    time = units.epoch.plus_seconds(sign * seconds)
    expect units.decode_rounded(units.encode_rounded(time)) == time
  }
}

test "a count that's far from the epoch is written back as it was read" {
  (text, count) = each(
    ("days since 1850-01-01", 14_000_000_000_003.0),
    ("hours since 1850-01-01", 50_000_000_000_001.0),
  )
  units = Units.parse(:no_leap, text)
  expect units.encode_rounded(units.decode_rounded(count)) == count
}

type FloatDigits = Int where 1 << 52 <= it < 1 << 53

test "a time that was read from a float of any size is written back as the same time" (
  unit: FixedUnit,
  digits: FloatDigits,
) {
  units = Units { unit, epoch: Timestamp.parse(:all_leap, "1850-01-01 06:30:15") }
  var count = each(1.0, -1.0) * F64(digits) / 2.0.powi(70)
  loop {
    time = units.decode_rounded(count) catch :out_of_range { break }
    expect units.decode_rounded(units.encode_rounded(time)) == time
    expect units.encode_rounded(units.decode_rounded(count.trunc())) == count.trunc()
    count *= 2.0
  }
}

test "a second that no float holds isn't written as the next day" {
  units = Units.parse(:no_leap, "days since 1850-01-01")
  time = Timestamp.parse(:no_leap, "-540000000-01-01 23:59:59")
  expect units.encode_rounded(time) fails :too_far_for_a_float
  expect units.decode_rounded(units.encode_rounded(time.plus_seconds(1))) == time.plus_seconds(1)
}

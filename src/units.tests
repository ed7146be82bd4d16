import ./calendars { max_year }
import ./dates { Date }

test "the same count is a different date in each calendar" {
  text = "days since 1850-01-01"
  expect "{Units.parse(:day_360, text).decode(59).date}" == "1850-02-30"
  expect "{Units.parse(:no_leap, text).decode(59).date}" == "1850-03-01"
  expect "{Units.parse(:all_leap, text).decode(59).date}" == "1850-02-29"
  expect "{Units.parse(:proleptic_gregorian, text).decode(-1).date}" == "1849-12-31"
}

test "units from real files are read" {
  (text, count, expected) = each(
    ("days since 0001-01-01 00:00:00", 730_119, "2000-01-01 00:00:00"),
    ("hours since 1900-01-01 00:00:0.0", 1_051_902, "2020-01-01 06:00:00"),
    ("minutes since 1980-01-01 00:30:00", -60, "1979-12-31 23:30:00"),
    ("seconds since 1970-01-01T00:00:00Z", 1_000_000_000, "2001-09-09 01:46:40"),
    (" Day\tSINCE  1850-1-1 12:00 ", 1, "1850-01-02 12:00:00"),
  )
  units = Units.parse(:proleptic_gregorian, text)
  expect "{units.decode(count)}" == expected
  expect units.encode(units.decode(count)) == count
}

test "each name of a unit is read, in either case" {
  (names, expected) = each(
    ("days day d", "1850-01-02 00:00:00"),
    ("hours hour hrs hr h", "1850-01-01 01:00:00"),
    ("minutes minute mins min", "1850-01-01 00:01:00"),
    ("seconds second secs sec s", "1850-01-01 00:00:01"),
    ("months month", "1850-02-01 00:00:00"),
    ("years year", "1851-01-01 00:00:00"),
  )
  for name in "{names} {names.upper_ascii()}".words() {
    expect "{Units.parse(:no_leap, "{name} since 1850-01-01").decode(1)}" == expected
  }
}

test "a unit of another length isn't taken for one that starts like it" {
  name = each("m", "ms", "mon", "mo", "milliseconds", "decades", "ds", "weeks", "yr", "yrs", "y")
  expect Units.parse(:no_leap, "{name} since 1850-01-01") fails :unknown_unit(_)
}

test "the text of units reads back" (units: Units) {
  expect Units.parse(units.epoch.date.calendar, "{units}") == units
}

expect "{Units.parse(:no_leap, "d since 1850-1-1 0:0:0")}" == "days since 1850-01-01"
expect "{Units.parse(:no_leap, "h since 1850-1-1 6")}" == "hours since 1850-01-01 06:00:00"

test "other units are refused" {
  text = each("", "days", "days since", "days before 1850-01-01", "since 1850-01-01")
  expect Units.parse(:no_leap, text) fails :not_units(_)
  expect Units.parse(:day_360, "weeks since 1850-01-01") fails :unknown_unit("weeks")
  expect Units.parse(:no_leap, "days since Tuesday") fails :not_a_timestamp("Tuesday")
  expect Units.parse(:no_leap, "days since 2000-02-29") fails :no_such_date(..)
}

test "encoding drops no part of a unit, and crosses no calendars" {
  units = Units.parse(:no_leap, "days since 1850-01-01")
  expect units.encode(Timestamp.parse(:no_leap, "1849-12-31 12:00")) fails :not_a_whole_number(
    :days
  )
  expect units.encode(Timestamp {
    date: Date.new(:day_360, 1850, 1, 1),
  }) fails :different_calendars(..)

  expect units.encode_rounded(Timestamp {
    date: Date.new(:day_360, 1850, 1, 1),
  }) fails :different_calendars(..)
}

test "a huge count is refused, and doesn't overflow" {
  units = Units { unit: each(Unit.all), epoch: Timestamp.parse(:no_leap, "1850-01-01 12:00") }
  expect units.decode(each(Int.min_value(), Int.max_value())) fails :out_of_range
}

test "a float is rounded to the nearest second" {
  (count, expected) = each(
    (15.5, "1850-01-16 12:00:00"),
    (-0.25, "1849-12-31 18:00:00"),
    (0.041666666, "1850-01-01 01:00:00"),
    (58.9999999, "1850-03-01 00:00:00"),
    (60_209.5, "2014-12-16 12:00:00"),
  )
  expect "{Units.parse(:no_leap, "days since 1850-01-01").decode_rounded(count)}" == expected
}

test "a 32-bit float is widened, so it may decode to another time than the file meant" {
  units = Units.parse(:no_leap, "days since 1850-01-01")
  wide = 60_000.0 + 1.0 / 24.0
  narrow = F32(wide)
  expect F64(narrow) == 60_000.04296875
  expect "{units.decode_rounded(wide)}" == "2014-05-21 01:00:00"
  expect "{units.decode_rounded(narrow)}" == "2014-05-21 01:01:53"
}

test "half a second rounds away from the epoch" {
  units = Units.parse(:no_leap, "seconds since 1850-01-01")
  expect units.decode_rounded(2.5) == units.decode(3)
  expect units.decode_rounded(-2.5) == units.decode(-3)
}

type FineSteps = Int where -(1 << 45) <= it <= 1 << 45

test "a float is decoded as exact arithmetic would decode it" (unit: FixedUnit, steps: FineSteps) {
  // Dividing by a power of two is exact, so the count is just this fraction.
  denominator = each(2, 256, 1 << 30)
  units = Units { unit, epoch: Timestamp.parse(:no_leap, "1850-01-01 06:30:15") }
  length = units.epoch.seconds_until(units.decode(1))
  nearest = (2 * i128(steps.abs()) * i128(length) + i128(denominator)) / i128(2 * denominator)
  expect units.decode_rounded(F64(steps) / F64(denominator))
    == units.epoch.plus_seconds(steps.sign() * Int(nearest))
}

test "the floats on either side of half a second round apart" {
  units = Units.parse(:no_leap, "seconds since 1850-01-01")
  (whole, sign) = (each(0, 1, 2, 86_399, 4_000_000_000), each(1, -1))
  half = F64(whole) + 0.5
  just_below = F64.from_bits(half.bits() - 1)
  expect units.decode_rounded(F64(sign) * just_below) == units.decode(sign * whole)
  expect units.decode_rounded(F64(sign) * half) == units.decode(sign * (whole + 1))
}

test "a whole float is decoded exactly, however far from the epoch" {
  units = Units.parse(:no_leap, "days since 1850-01-01")
  expect units.decode_rounded(30_000_000_000_001.0) == units.decode(30_000_000_000_001)
}

test "a whole float is decoded as its count is, up to the ends of the range of years" {
  units = Units { unit: each(Unit.all), epoch: Timestamp.parse(:no_leap, "1850-01-01 06:30:15") }
  for count in [
    0,
    1,
    12_345,
    36_499_999_000_001,
    36_500_000_000_001,
    875_999_000_000_001,
    (1 << 53) - 1,
    1 << 61,
    1 << 62,
  ] {
    for signed in [count, -count] {
      exact = units.decode(signed) catch _ {
        expect units.decode_rounded(F64(signed)) fails :out_of_range
        continue
      }

      expect units.decode_rounded(F64(signed)) == exact
    }
  }
}

test "a file's marker for a missing value isn't taken for a time" {
  units = Units { unit: each(Unit.all), epoch: Timestamp.parse(:no_leap, "1850-01-01") }
  expect units.decode_rounded(each(0.0 / 0.0, F64.infinity(), -F64.infinity())) fails :not_finite
  expect units.decode_rounded(each(9.969209968386869e36, 1e20, -9e18)) fails :out_of_range
  expect units.decode_rounded(each(F64.max_value(), -F64.max_value())) fails :out_of_range
}

const hundred_million_years = 100_000_000 * 366 * 86_400

type Elapsed = Int where -hundred_million_years <= it <= hundred_million_years

test "a timestamp survives being stored as a float" (
  calendar: Calendar,
  unit: FixedUnit,
  seconds: Elapsed,
) {
  units = Units { unit, epoch: Timestamp.parse(calendar, "1850-01-01 06:30:15") }
  time = units.epoch.plus_seconds(seconds)
  expect units.decode_rounded(units.encode_rounded(time)) == time
}

// The proof stops at a tenth of this distance, and a float has the least to spare at the far end.
test "each second of the furthest day survives being stored as a float" {
  unit: Unit = each(:days, :hours, :minutes, :seconds)
  units = Units { unit, epoch: Timestamp.parse(:all_leap, "1850-01-01 06:30:15") }
  sign = each(1, -1)
  for seconds in hundred_million_years - 86_400..=hundred_million_years {
    time = units.epoch.plus_seconds(sign * seconds)
    expect units.decode_rounded(units.encode_rounded(time)) == time
  }
}

test "a count that's far from the epoch is written back as it was read" {
  (text, count) = each(
    ("days since 1850-01-01", 14_000_000_000_003.0),
    ("hours since 1850-01-01", 50_000_000_000_001.0),
  )
  units = Units.parse(:no_leap, text)
  expect units.encode_rounded(units.decode_rounded(count)) == count
}

type FloatDigits = Int where 1 << 52 <= it < 1 << 53

test "a time that was read from a float of any size is written back as the same time" (
  unit: FixedUnit,
  digits: FloatDigits,
) {
  units = Units { unit, epoch: Timestamp.parse(:all_leap, "1850-01-01 06:30:15") }
  var count = each(1.0, -1.0) * F64(digits) / 2.0.powi(70)
  loop {
    time = units.decode_rounded(count) catch :out_of_range { break }
    expect units.decode_rounded(units.encode_rounded(time)) == time
    expect units.encode_rounded(units.decode_rounded(count.trunc())) == count.trunc()
    count *= 2.0
  }
}

test "a second that no float holds isn't written as the next day" {
  units = Units.parse(:no_leap, "days since 1850-01-01")
  time = Timestamp.parse(:no_leap, "-540000000-01-01 23:59:59")
  expect units.encode_rounded(time) fails :too_far_for_a_float
  expect units.decode_rounded(units.encode_rounded(time.plus_seconds(1))) == time.plus_seconds(1)
}

test "a count of months steps through the calendar's months" {
  (count, date) =
    each((0, "1850-01-01"), (1, "1850-02-01"), (1979, "2014-12-01"), (-1, "1849-12-01"))
  units = Units.parse(:no_leap, "months since 1850-01-01")
  time = Timestamp.parse(:no_leap, date)
  expect units.decode(count) == time
  expect units.encode(time) == count
}

test "a count of months keeps the epoch's day and time" {
  units = Units.parse(:proleptic_gregorian, "Months since 2000-01-16 12:00")
  expect "{units}" == "months since 2000-01-16 12:00:00"
  expect "{units.decode(1)}" == "2000-02-16 12:00:00"
  expect "{units.decode(13)}" == "2001-02-16 12:00:00"

  time = Timestamp.parse(:proleptic_gregorian, each("2000-02-16 00:00", "2000-02-15 12:00"))
  expect units.encode(time) fails :not_a_whole_number(:months)
}

test "a year is twelve months" {
  units = Units.parse(:day_360, "year since 1601-07-01")
  expect "{units}" == "years since 1601-07-01"
  expect "{units.decode(413)}" == "2014-07-01 00:00:00"
  expect "{units.decode(-1602)}" == "-0001-07-01 00:00:00"
  expect units.encode(Timestamp.parse(:day_360, "2014-08-01")) fails :not_a_whole_number(:years)

  other = Timestamp.parse(:no_leap, each("2014-07-01", "2014-08-02"))
  expect units.encode(other) fails :different_calendars(:day_360, :no_leap)
  expect units.encode_rounded(other) fails :different_calendars(:day_360, :no_leap)
}

test "a float that counts months has to be whole" {
  calendar: Calendar = each(:all_leap, :day_360)
  units = Units.parse(calendar, "months since 1850-01-01")
  time = Timestamp.parse(calendar, "1851-03-01")
  expect units.decode_rounded(14.0) == time
  expect units.encode_rounded(time) == 14.0
  expect units.decode_rounded(14.5) fails :fractional_count(:months)
  expect units.decode_rounded(F64.infinity()) fails :not_finite

  middle = Timestamp.parse(calendar, "1851-03-16")
  expect units.encode_rounded(middle) fails :not_a_whole_number(:months)
}

test "a count of years reaches the end of the range of years, and no further" {
  units = Units.parse(:no_leap, "years since 0000-01-01")
  expect "{units.decode(99_999_999_999)}" == "99999999999-01-01 00:00:00"
  expect units.decode(each(100_000_000_000, 9_223_372_036_854_775_807)) fails :out_of_range
  expect units.decode_rounded(1e300) fails :out_of_range
}

test "a count whose month lacks the epoch's day isn't clamped silently" {
  (calendar, text, count, expected) = each(
    (Calendar.no_leap, "months since 1850-01-31 12:00", 1, "1850-02-28 12:00"),
    (Calendar.no_leap, "months since 1850-01-31", -2, "1849-11-30"),
    (Calendar.all_leap, "months since 1850-01-30", 1, "1850-02-29"),
    (Calendar.proleptic_gregorian, "years since 2000-02-29", 100, "2100-02-28"),
  )
  units = Units.parse(calendar, text)
  clamped = Timestamp.parse(calendar, expected)
  expect units.decode(count) fails :would_clamp(time) and time == clamped
  expect units.decode_rounded(F64(count)) fails :would_clamp(time) and time == clamped
  expect units.encode(clamped) fails :not_a_whole_number(_)
  expect units.encode_rounded(clamped) fails :not_a_whole_number(_)
}

test "an epoch late in its month works for each count whose month has that day" {
  (calendar, text, count, expected) = each(
    (Calendar.no_leap, "months since 1850-01-31", 2, "1850-03-31"),
    (Calendar.no_leap, "months since 1850-02-28", 1, "1850-03-28"),
    (Calendar.day_360, "months since 1850-01-30", 1, "1850-02-30"),
    (Calendar.proleptic_gregorian, "years since 2000-02-29", 4, "2004-02-29"),
  )
  units = Units.parse(calendar, text)
  expect units.decode(count) == Timestamp.parse(calendar, expected)
  expect units.encode(units.decode(count)) == count
}

test "months and years may have a zone whose offset is zero" {
  name = each("months", "years")
  time = each("T00:00Z", " 00:00 +00:00", " 00:00 -0000", " 0:0:0 0:00", " UTC")
  expect Units.parse(:no_leap, "{name} since 1850-01-01{time}")
    == Units.parse(:no_leap, "{name} since 1850-01-01")
}

test "any other offset is refused with months and years, and only with them" {
  unit = each(Unit.all)
  (zone, in_utc) = each((" +01:00", "11:00"), ("-6 ", "18:00"), (" +0001", "11:59"))
  text = "{unit.name} since 1850-01-01 12:00{zone}"
  if unit is :months | :years {
    expect Units.parse(:no_leap, text) fails :offset_not_zero(named) and named == unit
  } else {
    expect "{Units.parse(:no_leap, text)}" == "{unit.name} since 1850-01-01 {in_utc}:00"
  }
}

test "only ordinary reading moves the epoch to UTC" {
  text = "days since 1850-01-01 00:00 +01:00"
  expect "{Units.parse(:day_360, text).decode(0)}" == "1849-12-30 23:00:00"
  expect "{Units.parse_local(:day_360, text).decode(0)}" == "1850-01-01 00:00:00"
}

test "on a file's own clock, the epoch is as it's written" (unit: FixedUnit, epoch: Timestamp) {
  zone = each("", "Z", " UTC", " 0:00", "+01:00", " -6", " +0530", " +23:59", " -23:59")
  expect Units.parse_local(epoch.date.calendar, "{unit.name} since {epoch}{zone}")
    == Units { unit, epoch }
}

test "on a file's own clock, an epoch needn't be within the range of years in UTC" {
  (epoch, zone) = each(("{-max_year}-01-01 00:00", "+1"), ("{max_year}-12-31 23:59", "-1"))
  expect Units.parse(:no_leap, "days since {epoch} {zone}") fails :out_of_range
  expect Units.parse_local(:no_leap, "days since {epoch} {zone}")
    == Units.parse(:no_leap, "days since {epoch}")
}

test "what ordinary reading refuses is refused on a file's own clock too" {
  (text, expected) = each(
    ("days since 1850-01-01 00:00 +25:00", Problem.not_a_timestamp("1850-01-01 00:00 +25:00")),
    ("days since 1850-01-01 00:00 EST", Problem.not_a_timestamp("1850-01-01 00:00 EST")),
    ("days since 1850-01-01 -6:00", Problem.not_a_timestamp("1850-01-01 -6:00")),
    ("months since 1850-01-01 00:00 +01:00", Problem.offset_not_zero(:months)),
    ("years since 1850-01-01 12:00 -0001", Problem.offset_not_zero(:years)),
    ("days since 1850-1-1 0:0:0.5 +1", Problem.fraction_of_a_second("1850-1-1 0:0:0.5 +1")),
    ("days since 1850-02-29 00:00 +1", Problem.no_such_date(:no_leap, 1850, 2, 29)),
    ("weeks since Tuesday", Problem.unknown_unit("weeks")),
    ("days", Problem.not_units("days")),
  )
  expect Units.parse(:no_leap, text) fails problem and problem == expected
  expect Units.parse_local(:no_leap, text) fails problem and problem == expected
}

test "the unit and `since` may be in capitals, and T, Z and UTC have to be" {
  text = "DAYS SINCE 1850-01-01T00:00Z"
  expect "{Units.parse(:no_leap, text)}" == "days since 1850-01-01"
  expect "{Units.parse_local(:no_leap, text)}" == "days since 1850-01-01"

  epoch = each("1850-01-01 00:00 utc", "1850-01-01t00:00", "1850-01-01T00:00z")
  expect Units.parse(:no_leap, "days since {epoch}") fails :not_a_timestamp(_)
  expect Units.parse_local(:no_leap, "days since {epoch}") fails :not_a_timestamp(_)
}

test "an epoch is refused for its date, then for its fraction, and then for its offset" {
  (epoch, expected) = each(
    ("1850-02-30 00:00:00.5 +01:00", Problem.no_such_date(:no_leap, 1850, 2, 30)),
    ("1850-02-28 00:00:00.5 +01:00", Problem.fraction_of_a_second("1850-02-28 00:00:00.5 +01:00")),
    ("1850-02-28 00:00:00.0 +01:00", Problem.offset_not_zero(:months)),
  )
  expect Units.parse(:no_leap, "months since {epoch}") fails problem and problem == expected
  expect Units.parse_local(:no_leap, "months since {epoch}") fails problem and problem == expected
}

test "an epoch that's out of range in UTC is refused for that before its offset" {
  text = "months since -99999999999-01-01 00:00 +01:00"
  expect Units.parse(:no_leap, text) fails :out_of_range
  expect Units.parse_local(:no_leap, text) fails :offset_not_zero(:months)
}

test "units print their epoch on the clock that they were read on, with no zone" {
  text = "hours since 2000-02-28 18:00 -06:00"
  expect "{Units.parse(:no_leap, text)}" == "hours since 2000-03-01"
  expect "{Units.parse_local(:no_leap, text)}" == "hours since 2000-02-28 18:00:00"
}

test "on a file's own clock, a count that would clamp still fails" {
  units = Units.parse_local(:no_leap, "months since 1850-01-31{each("", " 00:00 +00:00")}")
  clamped = Timestamp.parse(:no_leap, "1850-02-28")
  expect units.decode(1) fails :would_clamp(time) and time == clamped
  expect units.encode(clamped) fails :not_a_whole_number(:months)
}

expect Units.parse(:no_leap, "months since 1850-01") fails :not_a_timestamp("1850-01")
expect Units.parse(:no_leap, "common_years since 1850-01-01") fails :unknown_unit("common_years")

// A slow model of a count, which turns the calendar's pages one at a time.
fn year_and_month_after(units: Units, count: Int) -> (Int, Int) {
  var year: Int = units.epoch.date.year, month: Int = units.epoch.date.month
  for _ in 0..count.abs() * if units.unit is :years { 12 } else { 1 } {
    month += count.sign()
    if month == 13 { (year, month) = (year + 1, 1) }
    if month == 0 { (year, month) = (year - 1, 12) }
  }

  (year, month)
}

test "months and years are decoded as a slow model decodes them" (epoch: Timestamp, count: i8) {
  units = Units { unit: each(:months, :years), epoch }
  (year, month) = year_and_month_after(units, count)
  date = Date.new(epoch.date.calendar, year, month, epoch.date.day) catch problem {
    if problem is :out_of_range {
      expect units.decode(count) fails :out_of_range
      expect units.decode_rounded(F64(count)) fails :out_of_range
    } else {
      expect units.decode(count) fails :would_clamp(_)
      expect units.decode_rounded(F64(count)) fails :would_clamp(_)
    }

    return
  }

  time = Timestamp { ..epoch, date }
  expect units.decode(count) == time and units.decode_rounded(F64(count)) == time
  expect units.encode(time) == count and units.encode_rounded(time) == F64(count)
}

test "of all the days around an epoch, just those that a count decodes to are encoded" {
  calendar = each(Calendar.all)
  epoch = Timestamp.parse(calendar, "{each("0-1-1", "0-2-28", "0-3-29", "-1-12-30")} 06:30:15")
  units = Units { unit: each(:months, :years), epoch }
  var counts = Map<Int, Int>()
  for count in -40..=40 {
    time = units.decode(count) catch :would_clamp(..) { continue }
    counts[time.date.day_number()] = count
  }

  for days in -1100..=1100 {
    time = epoch.plus_seconds(days * 86_400)
    if counts.get(time.date.day_number()) is some(count) {
      expect units.encode(time) == count
    } else {
      expect units.encode(time) fails :not_a_whole_number(_)
    }

    for seconds in [1, -60, 3600] {
      expect units.encode(time.plus_seconds(seconds)) fails :not_a_whole_number(_)
    }
  }
}

test "a count of months or years spans the whole range of years, even as a float" {
  calendar = each(Calendar.all)
  (unit, count, month) = each((Unit.months, 24 * max_year + 11, 12), (Unit.years, 2 * max_year, 1))
  first = Timestamp { date: Date.new(calendar, -max_year, 1, 28), hour: 23 }
  last = Timestamp { date: Date.new(calendar, max_year, month, 28), hour: 23 }
  (epoch, end, sign) = each((first, last, 1), (last, first, -1))
  units = Units { unit, epoch }
  expect units.decode(sign * count) == end and units.decode_rounded(F64(sign * count)) == end
  expect units.encode(end) == sign * count and units.encode_rounded(end) == F64(sign * count)
  expect units.decode(sign * (count + 1)) fails :out_of_range
  expect units.decode_rounded(F64(sign * (count + 1))) fails :out_of_range
}

test "no fraction of a month or a year is too small to be refused" {
  unit: Unit = each(:months, :years)
  units = Units { unit, epoch: Timestamp.parse(each(Calendar.all), "1850-01-01") }
  for count in [0.5, 1e-300, 0.9999999999999999, 14.000000000000002, 1e15 + 0.5] {
    expect units.decode_rounded(count) fails :fractional_count(named) and named == unit
    expect units.decode_rounded(-count) fails :fractional_count(named) and named == unit
  }

  expect units.decode_rounded(-0.0) == units.epoch
}

import ./calendars { Calendar, max_year }
import ./dates { Date }
import ./units { Unit, Units }

test "a count of months steps through the calendar's months" {
  (count, date) =
    each((0, "1850-01-01"), (1, "1850-02-01"), (1979, "2014-12-01"), (-1, "1849-12-01"))
  units = Units.parse(:no_leap, "months since 1850-01-01")
  time = Timestamp.parse(:no_leap, date)
  expect units.decode(count) == time
  expect units.encode(time) == count
}

test "a count of months keeps the epoch's day and time" {
  units = Units.parse(:proleptic_gregorian, "Months since 2000-01-16 12:00")
  expect "{units}" == "months since 2000-01-16 12:00:00"
  expect "{units.decode(1)}" == "2000-02-16 12:00:00"
  expect "{units.decode(13)}" == "2001-02-16 12:00:00"

  time = Timestamp.parse(:proleptic_gregorian, each("2000-02-16 00:00", "2000-02-15 12:00"))
  expect units.encode(time) fails :not_a_whole_number(:months)
}

test "a year is twelve months" {
  units = Units.parse(:day_360, "year since 1601-07-01")
  expect "{units}" == "years since 1601-07-01"
  expect "{units.decode(413)}" == "2014-07-01 00:00:00"
  expect "{units.decode(-1602)}" == "-0001-07-01 00:00:00"
  expect units.encode(Timestamp.parse(:day_360, "2014-08-01")) fails :not_a_whole_number(:years)

  other = Timestamp.parse(:no_leap, each("2014-07-01", "2014-08-02"))
  expect units.encode(other) fails :different_calendars(:day_360, :no_leap)
  expect units.encode_rounded(other) fails :different_calendars(:day_360, :no_leap)
}

test "of all the days around an epoch, just those that a count decodes to are encoded" {
  calendar = each(Calendar.all)
  epoch = Timestamp.parse(calendar, "{each("0-1-1", "0-2-28", "0-3-29", "-1-12-30")} 06:30:15")
  units = Units { unit: each(:months, :years), epoch }
  var counts = Map<Int, Int>()
  for count in -40..=40 {
    time = units.decode(count) catch :would_clamp(..) { continue }
    counts[time.date.day_number()] = count
  }

  for days in -1100..=1100 {
    time = epoch.plus_seconds(days * 86_400)
    if counts.get(time.date.day_number()) is some(count) {
      expect units.encode(time) == count
    } else {
      expect units.encode(time) fails :not_a_whole_number(_)
    }

    for seconds in [1, -60, 3600] {
      expect units.encode(time.plus_seconds(seconds)) fails :not_a_whole_number(_)
    }
  }
}

// An epoch late in its month.

test "a count whose month lacks the epoch's day isn't clamped silently" {
  (calendar, text, count, expected) = each(
    (Calendar.no_leap, "months since 1850-01-31 12:00", 1, "1850-02-28 12:00"),
    (Calendar.no_leap, "months since 1850-01-31", -2, "1849-11-30"),
    (Calendar.all_leap, "months since 1850-01-30", 1, "1850-02-29"),
    (Calendar.proleptic_gregorian, "years since 2000-02-29", 100, "2100-02-28"),
  )
  units = Units.parse(calendar, text)
  clamped = Timestamp.parse(calendar, expected)
  expect units.decode(count) fails :would_clamp(time) and time == clamped
  expect units.decode_rounded(F64(count)) fails :would_clamp(time) and time == clamped
  expect units.encode(clamped) fails :not_a_whole_number(_)
  expect units.encode_rounded(clamped) fails :not_a_whole_number(_)
}

test "on a file's own clock, a count that would clamp still fails" {
  units = Units.parse_local(:no_leap, "months since 1850-01-31{each("", " 00:00 +00:00")}")
  clamped = Timestamp.parse(:no_leap, "1850-02-28")
  expect units.decode(1) fails :would_clamp(time) and time == clamped
  expect units.encode(clamped) fails :not_a_whole_number(:months)
}

test "an epoch late in its month works for each count whose month has that day" {
  (calendar, text, count, expected) = each(
    (Calendar.no_leap, "months since 1850-01-31", 2, "1850-03-31"),
    (Calendar.no_leap, "months since 1850-02-28", 1, "1850-03-28"),
    (Calendar.day_360, "months since 1850-01-30", 1, "1850-02-30"),
    (Calendar.proleptic_gregorian, "years since 2000-02-29", 4, "2004-02-29"),
  )
  units = Units.parse(calendar, text)
  expect units.decode(count) == Timestamp.parse(calendar, expected)
  expect units.encode(units.decode(count)) == count
}

// Floats.

test "a float that counts months has to be whole" {
  calendar: Calendar = each(:all_leap, :day_360)
  units = Units.parse(calendar, "months since 1850-01-01")
  time = Timestamp.parse(calendar, "1851-03-01")
  expect units.decode_rounded(14.0) == time
  expect units.encode_rounded(time) == 14.0
  expect units.decode_rounded(14.5) fails :fractional_count(:months)
  expect units.decode_rounded(F64.infinity()) fails :not_finite

  middle = Timestamp.parse(calendar, "1851-03-16")
  expect units.encode_rounded(middle) fails :not_a_whole_number(:months)
}

test "no fraction of a month or a year is too small to be refused" {
  unit: Unit = each(:months, :years)
  units = Units { unit, epoch: Timestamp.parse(each(Calendar.all), "1850-01-01") }
  for count in [0.5, 1e-300, 0.9999999999999999, 14.000000000000002, 1e15 + 0.5] {
    expect units.decode_rounded(count) fails :fractional_count(named) and named == unit
    expect units.decode_rounded(-count) fails :fractional_count(named) and named == unit
  }

  expect units.decode_rounded(-0.0) == units.epoch
}

// The ends of the range of years.

test "a count of years reaches the end of the range of years, and no further" {
  units = Units.parse(:no_leap, "years since 0000-01-01")
  expect "{units.decode(99_999_999_999)}" == "99999999999-01-01 00:00:00"
  expect units.decode(each(100_000_000_000, 9_223_372_036_854_775_807)) fails :out_of_range
  expect units.decode_rounded(1e300) fails :out_of_range
}

test "a count of months or years spans the whole range of years, even as a float" {
  calendar = each(Calendar.all)
  (unit, count, month) = each((Unit.months, 24 * max_year + 11, 12), (Unit.years, 2 * max_year, 1))
  first = Timestamp { date: Date.new(calendar, -max_year, 1, 28), hour: 23 }
  last = Timestamp { date: Date.new(calendar, max_year, month, 28), hour: 23 }
  (epoch, end, sign) = each((first, last, 1), (last, first, -1))
  units = Units { unit, epoch }
  expect units.decode(sign * count) == end and units.decode_rounded(F64(sign * count)) == end
  expect units.encode(end) == sign * count and units.encode_rounded(end) == F64(sign * count)
  expect units.decode(sign * (count + 1)) fails :out_of_range
  expect units.decode_rounded(F64(sign * (count + 1))) fails :out_of_range
}

// A slow model of a count, which turns the calendar's pages one at a time.
fn year_and_month_after(units: Units, count: Int) -> (Int, Int) {
  var year: Int = units.epoch.date.year, month: Int = units.epoch.date.month
  for _ in 0..count.abs() * if units.unit is :years { 12 } else { 1 } {
    month += count.sign()
    if month == 13 { (year, month) = (year + 1, 1) }
    if month == 0 { (year, month) = (year - 1, 12) }
  }

  (year, month)
}

test "months and years are decoded as a slow model decodes them" (epoch: Timestamp, count: i8) {
  units = Units { unit: each(:months, :years), epoch }
  (year, month) = year_and_month_after(units, count)
  date = Date.new(epoch.date.calendar, year, month, epoch.date.day) catch problem {
    if problem is :out_of_range {
      expect units.decode(count) fails :out_of_range
      expect units.decode_rounded(F64(count)) fails :out_of_range
    } else {
      expect units.decode(count) fails :would_clamp(_)
      expect units.decode_rounded(F64(count)) fails :would_clamp(_)
    }

    return
  }

  time = Timestamp { ..epoch, date }
  expect units.decode(count) == time and units.decode_rounded(F64(count)) == time
  expect units.encode(time) == count and units.encode_rounded(time) == F64(count)
}

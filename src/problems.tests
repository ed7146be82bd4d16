// Each problem comes from a real call, so these also check what the call puts in it.
import ../modelcal
import ./dates { Date }
import ./timestamps { Timestamp }
import ./units { Units }

fn message_of<T>(call: fn() -> T fails Problem) -> Text {
  _ = call() catch problem { return "{problem}" }
  "no problem"
}

test "a date that doesn't exist is named with its day, month and year in their places" {
  expect message_of(() => Date.parse(:no_leap, "1850-02-30"))
    == "the noleap calendar has no day 30 in month 2 of year 1850"
  expect message_of(() => Date.new(:day_360, -7, 13, 1))
    == "the 360_day calendar has no day 1 in month 13 of year -7"
}

test "a year that's out of range is told the range" {
  expect message_of(() => Date.new(:no_leap, 100_000_000_000, 1, 1))
    == "the year isn't between -99999999999 and 99999999999"
}

test "two calendars are named in the order of their dates" {
  start = Date.new(:all_leap, 1850, 1, 1)
  end = Date.new(:day_360, 1850, 1, 1)
  expect message_of(() => start.days_until(end))
    == "a date in the all_leap calendar can't be counted against one in the 360_day calendar"
}

test "a calendar that's refused is quoted as it was written" {
  expect message_of(() => Calendar.parse("Lunar"))
    == "the calendar 'Lunar' isn't 360_day, noleap, all_leap or proleptic_gregorian"
  expect message_of(() => Calendar.parse("Standard"))
    == "the calendar 'Standard' is Julian before October 1582, so it isn't proleptic_gregorian"
}

test "the Julian calendar isn't said to stop being Julian in 1582" {
  expect message_of(() => Calendar.parse("julian"))
    == "the calendar 'julian' is Julian in every year, so it isn't proleptic_gregorian"
}

// A user who reads that the calendars agree after some year will rely on it.
test "only the calendars that turn Gregorian in 1582 are said to, however they're written" {
  (name, turns_gregorian) = each(
    ("standard", true),
    ("gregorian", true),
    ("julian", false),
    ("none", false),
    ("utc", false),
    ("tai", false),
  )
  for text in [name, name.upper_ascii(), " {name}\n"] {
    expect message_of(() => Calendar.parse(text)).contains("1582") == turns_gregorian
  }
}

test "text that can't be read is quoted" {
  expect message_of(() => Date.parse(:no_leap, "31/01/1850"))
    == "'31/01/1850' isn't a date like 1850-01-31"
  expect message_of(() => Timestamp.parse(:no_leap, "1850-01-31 noon"))
    == "'1850-01-31 noon' isn't a timestamp like 1850-01-31 12:00:00"
  expect message_of(() => Timestamp.parse(:no_leap, "1850-01-31 12:00:00.05"))
    == "'1850-01-31 12:00:00.05' has a fraction of a second, which would be lost"
  expect message_of(() => Units.parse(:no_leap, "days after 1850-01-01"))
    == "'days after 1850-01-01' isn't units like 'days since 1850-01-01'"
  expect message_of(() => Units.parse(:no_leap, "Weeks since 1850-01-01"))
    == "the unit 'Weeks' isn't years, months, days, hours, minutes or seconds"
}

test "a count that can't be written or read says why" {
  units = Units.parse(:no_leap, "hours since 1850-01-01")
  expect message_of(() => units.encode(units.epoch.plus_seconds(60)))
    == "the time isn't a whole number of hours from the epoch"
  expect message_of(() => units.decode_rounded(F64.infinity())) == "the count isn't a finite number"
  expect message_of(() => units.encode_rounded(units.epoch.plus_seconds((1 << 60) + 1)))
    == "the time is too far from the epoch for a float to hold its second"
}

test "a count of months or years that can't be written or read says why" {
  name = each("months", "years")
  units = Units.parse(:proleptic_gregorian, "{name} since 2000-02-29 06:00")
  expect message_of(() => units.encode(units.epoch.plus_seconds(60)))
    == "the time isn't a whole number of {name} from the epoch"
  expect message_of(() => units.decode_rounded(0.5))
    == "the count of {name} has a fraction, and readers disagree about how long that is"
  expect message_of(() => units.decode(12 * 25))
    == "the count lands in a month that lacks the epoch's day, and would be clamped to "
      + if name == "months" { "2025-02-28 06:00:00" } else { "2300-02-28 06:00:00" }
}

test "an offset that's refused says why" {
  expect message_of(() => Units.parse(:no_leap, "Year since 1850-03-01 00:00 +01:00"))
    == "years can't be counted from an epoch with a zone's offset, "
      + "since its day of the month may be another in UTC"
}

test "a step that's refused is named by its position" {
  step = Timestamp.parse(:no_leap, "1850-01-01")
  other = Timestamp.parse(:day_360, "1850-01-02")
  expect message_of(() => modelcal.align_lossy([step, step], :no_leap, :label, fill: false))
    == "the step at position 1 isn't later than the step before it"
  expect message_of(() => modelcal.align_lossy([step, other], :no_leap, :label, fill: false))
    == "the step at position 1 isn't in the same calendar as the steps before it"
}

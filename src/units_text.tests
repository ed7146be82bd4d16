import ./calendars { max_year }

test "units from real files are read" {
  (text, count, expected) = each(
    ("days since 0001-01-01 00:00:00", 730_119, "2000-01-01 00:00:00"),
    ("hours since 1900-01-01 00:00:0.0", 1_051_902, "2020-01-01 06:00:00"),
    ("minutes since 1980-01-01 00:30:00", -60, "1979-12-31 23:30:00"),
    ("seconds since 1970-01-01T00:00:00Z", 1_000_000_000, "2001-09-09 01:46:40"),
    (" Day\tSINCE  1850-1-1 12:00 ", 1, "1850-01-02 12:00:00"),
  )
  units = Units.parse(:proleptic_gregorian, text)
  expect "{units.decode(count)}" == expected
  expect units.encode(units.decode(count)) == count
}

test "each name of a unit is read, in either case" {
  (names, expected) = each(
    ("days day d", "1850-01-02 00:00:00"),
    ("hours hour hrs hr h", "1850-01-01 01:00:00"),
    ("minutes minute mins min", "1850-01-01 00:01:00"),
    ("seconds second secs sec s", "1850-01-01 00:00:01"),
    ("months month", "1850-02-01 00:00:00"),
    ("years year", "1851-01-01 00:00:00"),
  )
  for name in "{names} {names.upper_ascii()}".words() {
    expect "{Units.parse(:no_leap, "{name} since 1850-01-01").decode(1)}" == expected
  }
}

test "a unit of another length isn't taken for one that starts like it" {
  name = each("m", "ms", "mon", "mo", "milliseconds", "decades", "ds", "weeks", "yr", "yrs", "y")
  expect Units.parse(:no_leap, "{name} since 1850-01-01") fails :unknown_unit(_)
}

test "the unit and `since` may be in capitals, and T, Z and UTC have to be" {
  text = "DAYS SINCE 1850-01-01T00:00Z"
  expect "{Units.parse(:no_leap, text)}" == "days since 1850-01-01"
  expect "{Units.parse_local(:no_leap, text)}" == "days since 1850-01-01"

  epoch = each("1850-01-01 00:00 utc", "1850-01-01t00:00", "1850-01-01T00:00z")
  expect Units.parse(:no_leap, "days since {epoch}") fails :not_a_timestamp(_)
  expect Units.parse_local(:no_leap, "days since {epoch}") fails :not_a_timestamp(_)
}

test "the text of units reads back" (units: Units) {
  expect Units.parse(units.epoch.date.calendar, "{units}") == units
}

expect "{Units.parse(:no_leap, "d since 1850-1-1 0:0:0")}" == "days since 1850-01-01"
expect "{Units.parse(:no_leap, "h since 1850-1-1 6")}" == "hours since 1850-01-01 06:00:00"

test "other units are refused" {
  text = each("", "days", "days since", "days before 1850-01-01", "since 1850-01-01")
  expect Units.parse(:no_leap, text) fails :not_units(_)
  expect Units.parse(:day_360, "weeks since 1850-01-01") fails :unknown_unit("weeks")
  expect Units.parse(:no_leap, "days since Tuesday") fails :not_a_timestamp("Tuesday")
  expect Units.parse(:no_leap, "days since 2000-02-29") fails :no_such_date(..)
}

expect Units.parse(:no_leap, "months since 1850-01") fails :not_a_timestamp("1850-01")
expect Units.parse(:no_leap, "common_years since 1850-01-01") fails :unknown_unit("common_years")

// Zones, in UTC and on a file's own clock.

test "only ordinary reading moves the epoch to UTC" {
  text = "days since 1850-01-01 00:00 +01:00"
  expect "{Units.parse(:day_360, text).decode(0)}" == "1849-12-30 23:00:00"
  expect "{Units.parse_local(:day_360, text).decode(0)}" == "1850-01-01 00:00:00"
}

test "units print their epoch on the clock that they were read on, with no zone" {
  text = "hours since 2000-02-28 18:00 -06:00"
  expect "{Units.parse(:no_leap, text)}" == "hours since 2000-03-01"
  expect "{Units.parse_local(:no_leap, text)}" == "hours since 2000-02-28 18:00:00"
}

test "on a file's own clock, the epoch is as it's written" (unit: FixedUnit, epoch: Timestamp) {
  zone = each("", "Z", " UTC", " 0:00", "+01:00", " -6", " +0530", " +23:59", " -23:59")
  expect Units.parse_local(epoch.date.calendar, "{unit.name} since {epoch}{zone}")
    == Units { unit, epoch }
}

test "on a file's own clock, an epoch needn't be within the range of years in UTC" {
  (epoch, zone) = each(("{-max_year}-01-01 00:00", "+1"), ("{max_year}-12-31 23:59", "-1"))
  expect Units.parse(:no_leap, "days since {epoch} {zone}") fails :out_of_range
  expect Units.parse_local(:no_leap, "days since {epoch} {zone}")
    == Units.parse(:no_leap, "days since {epoch}")
}

test "what ordinary reading refuses is refused on a file's own clock too" {
  (text, expected) = each(
    ("days since 1850-01-01 00:00 +25:00", Problem.not_a_timestamp("1850-01-01 00:00 +25:00")),
    ("days since 1850-01-01 00:00 EST", Problem.not_a_timestamp("1850-01-01 00:00 EST")),
    ("days since 1850-01-01 -6:00", Problem.not_a_timestamp("1850-01-01 -6:00")),
    ("months since 1850-01-01 00:00 +01:00", Problem.offset_not_zero(:months)),
    ("years since 1850-01-01 12:00 -0001", Problem.offset_not_zero(:years)),
    ("days since 1850-1-1 0:0:0.5 +1", Problem.fraction_of_a_second("1850-1-1 0:0:0.5 +1")),
    ("days since 1850-02-29 00:00 +1", Problem.no_such_date(:no_leap, 1850, 2, 29)),
    ("weeks since Tuesday", Problem.unknown_unit("weeks")),
    ("days", Problem.not_units("days")),
  )
  expect Units.parse(:no_leap, text) fails problem and problem == expected
  expect Units.parse_local(:no_leap, text) fails problem and problem == expected
}

// Zones with months and years.

test "months and years may have a zone whose offset is zero" {
  name = each("months", "years")
  time = each("T00:00Z", " 00:00 +00:00", " 00:00 -0000", " 0:0:0 0:00", " UTC")
  expect Units.parse(:no_leap, "{name} since 1850-01-01{time}")
    == Units.parse(:no_leap, "{name} since 1850-01-01")
}

test "any other offset is refused with months and years, and only with them" {
  unit = each(Unit.all)
  (zone, in_utc) = each((" +01:00", "11:00"), ("-6 ", "18:00"), (" +0001", "11:59"))
  text = "{unit.name} since 1850-01-01 12:00{zone}"
  if unit is :months | :years {
    expect Units.parse(:no_leap, text) fails :offset_not_zero(named) and named == unit
  } else {
    expect "{Units.parse(:no_leap, text)}" == "{unit.name} since 1850-01-01 {in_utc}:00"
  }
}

test "an epoch is refused for its date, then for its fraction, and then for its offset" {
  (epoch, expected) = each(
    ("1850-02-30 00:00:00.5 +01:00", Problem.no_such_date(:no_leap, 1850, 2, 30)),
    ("1850-02-28 00:00:00.5 +01:00", Problem.fraction_of_a_second("1850-02-28 00:00:00.5 +01:00")),
    ("1850-02-28 00:00:00.0 +01:00", Problem.offset_not_zero(:months)),
  )
  expect Units.parse(:no_leap, "months since {epoch}") fails problem and problem == expected
  expect Units.parse_local(:no_leap, "months since {epoch}") fails problem and problem == expected
}

test "an epoch that's out of range in UTC is refused for that before its offset" {
  text = "months since -99999999999-01-01 00:00 +01:00"
  expect Units.parse(:no_leap, text) fails :out_of_range
  expect Units.parse_local(:no_leap, text) fails :offset_not_zero(:months)
}

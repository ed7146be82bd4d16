import ./dates { Date }
import ./units { Units }

test "the same count is a different date in each calendar" {
  text = "days since 1850-01-01"
  expect "{Units.parse(:day_360, text).decode(59).date}" == "1850-02-30"
  expect "{Units.parse(:no_leap, text).decode(59).date}" == "1850-03-01"
  expect "{Units.parse(:all_leap, text).decode(59).date}" == "1850-02-29"
  expect "{Units.parse(:proleptic_gregorian, text).decode(-1).date}" == "1849-12-31"
}

test "encoding drops no part of a unit, and crosses no calendars" {
  units = Units.parse(:no_leap, "days since 1850-01-01")
  expect units.encode(Timestamp.parse(:no_leap, "1849-12-31 12:00")) fails :not_a_whole_number(
    :days
  )
  expect units.encode(Timestamp {
    date: Date.new(:day_360, 1850, 1, 1),
  }) fails :different_calendars(..)

  expect units.encode_rounded(Timestamp {
    date: Date.new(:day_360, 1850, 1, 1),
  }) fails :different_calendars(..)
}

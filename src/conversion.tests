import ./calendars { max_year }
import ./samples { whole_year }

fn described(shifts: [Shift]) -> List<Text> {
  shifts.map(shift => "{shift.index}: {shift.before} to {shift.after}")
}

test "keeping labels moves the days that February lacks to its last day" {
  converted = convert_lossy(whole_year(:day_360, 2001), :no_leap, :label)
  expect converted.dates.size == 360
  expect described(converted.shifts)
    == ["58: 2001-02-29 to 2001-02-28", "59: 2001-02-30 to 2001-02-28"]
}

test "keeping labels moves each 31st to the 30th" {
  converted = convert_lossy(whole_year(:proleptic_gregorian, 2000), :day_360, :label)
  expect converted.shifts.map(shift => Int(shift.before.month)) == [1, 3, 5, 7, 8, 10, 12]
  expect converted.shifts.all(shift => shift.before.day == 31 and shift.after.day == 30)
}

test "keeping labels leaves a gap at an invented day, and shifts nothing" {
  converted = convert_lossy(whole_year(:no_leap, 2000), :proleptic_gregorian, :label)
  expect converted.shifts.is_empty()
  expect converted.dates[58].days_until(converted.dates[59]) == 2
}

test "keeping the day count shifts every date from the invented leap day on" {
  epoch = Date.new(:no_leap, 2000, 1, 1)
  converted = convert_lossy(whole_year(:no_leap, 2000), :proleptic_gregorian, :day_count(epoch))
  shifts = described(converted.shifts)
  expect shifts.size == 306
  expect shifts.first() == "59: 2000-03-01 to 2000-02-29"
  expect shifts.last() == "364: 2000-12-31 to 2000-12-30"
}

test "dates may be unsorted, repeated or before the epoch" {
  epoch = Date.new(:day_360, 1850, 1, 1)
  late = Date.new(:day_360, 2000, 1, 1)
  converted = convert_lossy([late, epoch, epoch.minus_days(1), late], :no_leap, :day_count(epoch))
  expect described(converted.shifts)
    == ["0: 2000-01-01 to 1997-12-12", "2: 1849-12-30 to 1849-12-31", "3: 2000-01-01 to 1997-12-12"]
}

test "no dates convert to no dates" {
  expect convert_lossy([], :day_360, :label) == Conversion { dates: [], shifts: [] }
}

test "with no dates, the new calendar needn't have the epoch" {
  epoch = Date.new(:day_360, 1850, 2, 30)
  expect convert_lossy([], :no_leap, :day_count(epoch)) == Conversion { dates: [], shifts: [] }
}

test "dates of two calendars convert together by label, but not by the day count" {
  mixed = [Date.new(:day_360, 2001, 2, 30), Date.new(:no_leap, 2001, 3, 31)]
  converted = convert_lossy(mixed, :all_leap, :label)
  expect converted.dates == [Date.new(:all_leap, 2001, 2, 29), Date.new(:all_leap, 2001, 3, 31)]
  expect described(converted.shifts) == ["0: 2001-02-30 to 2001-02-29"]

  keep = Keep.day_count(Date.new(:day_360, 2001, 1, 1))
  expect convert_lossy(mixed, :all_leap, keep) fails :different_calendars(:day_360, :no_leap)
}

test "an epoch has to be in the dates' calendar, and have a label that the new one has" {
  date = Date.new(:day_360, 1850, 2, 30)
  expect convert_lossy([date], :no_leap, :day_count(date)) fails :no_such_date(
    :no_leap,
    1850,
    2,
    30,
  )
  expect convert_lossy(
    [date],
    :no_leap,
    :day_count(Date.new(:no_leap, 1850, 1, 1)),
  ) fails :different_calendars(:no_leap, :day_360)
}

test "a day count that runs past the last year is refused" {
  epoch = Date.new(:all_leap, 1850, 1, 1)
  expect convert_lossy(
    [Date.new(:all_leap, max_year, 1, 1)],
    :day_360,
    :day_count(epoch),
  ) fails :out_of_range
}

// The last two tests read a zone with `Units.parse`, which README.md warns against for converting.
// modelcal.tests has the right way, with `parse_local`. A caller who wants dates in UTC has to pick
// the written epoch out by hand, as the first test does, and the second shows why.

test "dates in UTC keep their counts if the day count runs from the epoch as it's written" (
  source: Calendar,
  to: Calendar,
  hours: i32,
) {
  epoch = each("1850-01-01", "1850-02-28")
  text = "hours since {epoch} {each("00:00", "12:00", "00:00 +01:00", "20:00 -6:00")}"
  date = Units.parse(source, text).decode(hours).date
  expect convert_lossy([date], to, :day_count(Date.parse(source, epoch))).dates
    == [Units.parse(to, text).decode(hours).date]
}

test "a zone can move the epoch of units to a day that the calendars disagree about" {
  text = "days since 1850-01-01 00:00 +01:00"
  expect "{Units.parse(:day_360, text).epoch.date}" == "1849-12-30"
  expect "{Units.parse(:no_leap, text).epoch.date}" == "1849-12-31"
}

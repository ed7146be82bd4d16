fn month_lengths(calendar: Calendar, year: Int) -> List<Int> {
  List.filled_by(12, index => Int(calendar.days_in_month(year, index + 1)))
}

test "a model calendar's years are all alike" {
  year = each(-1, 0, 1850, 1900, 2000, 2024)
  expect month_lengths(:day_360, year) == [30, 30, 30, 30, 30, 30, 30, 30, 30, 30, 30, 30]
  expect month_lengths(:no_leap, year) == [31, 28, 31, 30, 31, 30, 31, 31, 30, 31, 30, 31]
  expect month_lengths(:all_leap, year) == [31, 29, 31, 30, 31, 30, 31, 31, 30, 31, 30, 31]
}

test "the Gregorian rule for leap years reaches back past 1582 and year 0" {
  gregorian = Calendar.proleptic_gregorian
  expect [-400, -4, 0, 1200, 2000, 2024].all(year => gregorian.days_in_year(year) == 366)
  expect [-100, -1, 1, 1500, 1900, 2023].all(year => gregorian.days_in_year(year) == 365)
}

test "a year is as long as its months" (calendar: Calendar, year: Year) {
  expect calendar.days_in_year(year) == month_lengths(calendar, year).sum()
}

test "a calendar's name reads back" {
  calendar = each(Calendar.all)
  expect Calendar.parse("{calendar}") == calendar
}

test "a calendar prints its name in the CF conventions" {
  expect Calendar.all.map(calendar => "{calendar}")
    == ["360_day", "noleap", "all_leap", "proleptic_gregorian"]
}

test "each name of a calendar is read, in either case and with white space around it" {
  (name, expected) = each(
    ("360_day", Calendar.day_360),
    ("noleap", Calendar.no_leap),
    ("no_leap", Calendar.no_leap),
    ("365_day", Calendar.no_leap),
    ("all_leap", Calendar.all_leap),
    ("366_day", Calendar.all_leap),
    ("proleptic_gregorian", Calendar.proleptic_gregorian),
  )
  expect Calendar.parse(name) == expected
  expect Calendar.parse(" \t{name.upper_ascii()} \r\n") == expected
}

test "a name that's only close to a calendar's isn't guessed at" {
  name =
    each("none", "leap", "365", "364_day", "360_days", "no leap", "proleptic", "proleptic_julian")
  expect Calendar.parse(name) fails :unknown_calendar(_)
}

expect Calendar.parse("") fails :unknown_calendar("")
expect Calendar.parse("360") fails :unknown_calendar("360")
expect Calendar.parse(each("standard", "gregorian", "julian")) fails :has_julian_dates(_)

import time

test "February ends where each calendar says" {
  expect "{Date.new(:day_360, 2001, 2, 30)}" == "2001-02-30"
  expect "{Date.new(:all_leap, 2001, 2, 29)}" == "2001-02-29"
  expect Date.new(:all_leap, 2001, 2, 30) fails :no_such_date(:all_leap, 2001, 2, 30)
  expect Date.new(:no_leap, 2000, 2, 29) fails :no_such_date(..)
  expect Date.new(:proleptic_gregorian, 1900, 2, 29) fails :no_such_date(..)
}

test "a label that no calendar has is refused" {
  (month, day) = each((0, 1), (13, 1), (1, 0), (1, 32), (-1, -1))
  expect Date.new(each(Calendar.all), 1850, month, day) fails :no_such_date(..)
}

test "a year prints with at least four digits" {
  expect "{Date.new(:no_leap, 1, 2, 3)}" == "0001-02-03"
  expect "{Date.new(:no_leap, -1, 2, 3)}" == "-0001-02-03"
  expect "{Date.new(:no_leap, 21_000, 2, 3)}" == "21000-02-03"
}

test "day numbers agree with a walk through the years -401 to 401" {
  calendar = each(Calendar.all)
  var day_number = Date.new(calendar, -401, 1, 1).day_number()
  for year in -401..=401 {
    if year == 0 { expect day_number == 0 }
    var day_of_year = 1
    for month in 1..=12 {
      for day in 1..=calendar.days_in_month(year, month) {
        date = Date.from_day_number(calendar, day_number)
        expect date.label() == (year, month, day)
        expect date.day_number() == day_number and date.day_of_year() == day_of_year
        day_number += 1
        day_of_year += 1
      }
    }
  }
}

test "Gregorian dates agree with the standard library's" (theirs: time.Date) {
  ours = Date.new(:proleptic_gregorian, theirs.year, theirs.month, theirs.day)
  expect ours.day_number() == theirs.day_number() + 719_528  // Theirs count from 1970.
  expect ours.day_of_year() == theirs.day_of_year()
}

test "the range ends with whole years" {
  calendar = each(Calendar.all)
  first = Date.new(calendar, -max_year, 1, 1)
  last = Date.new(calendar, max_year, 12, calendar.days_in_month(max_year, 12))
  expect Date.from_day_number(calendar, first.day_number()) == first
  expect Date.from_day_number(calendar, last.day_number()) == last
  expect Date.from_day_number(calendar, first.day_number() - 1) fails :out_of_range
  expect Date.from_day_number(calendar, last.day_number() + 1) fails :out_of_range
  expect Date.new(calendar, max_year + 1, 1, 1) fails :out_of_range
}

test "the same sum lands on a different date in each calendar" {
  expect "{Date.new(:day_360, 1850, 1, 1).plus_days(54_786)}" == "2002-03-07"
  expect "{Date.new(:no_leap, 1850, 1, 1).plus_days(54_786)}" == "2000-02-06"
  expect "{Date.new(:all_leap, 1850, 1, 1).plus_days(54_786)}" == "1999-09-09"
  expect "{Date.new(:proleptic_gregorian, 1850, 1, 1).plus_days(54_786)}" == "2000-01-01"
}

test "the proleptic calendar keeps the ten days that 1582 skipped" {
  start = Date.new(:proleptic_gregorian, 1582, 10, 4)
  end = Date.new(:proleptic_gregorian, 1582, 10, 15)
  expect start.days_until(end) == 11 and end.days_until(start) == -11
}

test "subtracting days crosses into year 0 and beyond" {
  expect "{Date.new(:day_360, 1, 1, 1).minus_days(1)}" == "0000-12-30"
  expect "{Date.new(:proleptic_gregorian, 1, 1, 1).minus_days(367)}" == "-0001-12-31"
}

test "a huge number of days is refused, and doesn't overflow" {
  date = Date.new(each(Calendar.all), each(-1850, 1850), 1, 1)
  days = each(Int.min_value(), Int.max_value())
  expect date.plus_days(days) fails :out_of_range
  expect date.minus_days(days) fails :out_of_range
}

test "days aren't counted between two calendars" {
  expect Date.new(:no_leap, 1850, 1, 1)
    .days_until(Date.new(:day_360, 1850, 1, 1)) fails :different_calendars(:no_leap, :day_360)
}

test "dates of two calendars aren't equal, even with the same label and day number" {
  (one, other) = (each(Calendar.all), each(Calendar.all))
  expect (Date.new(one, 0, 1, 1) == Date.new(other, 0, 1, 1)) == (one == other)
}

test "a date's text reads back" (date: Date) { expect Date.parse(date.calendar, "{date}") == date }

test "a date is read in the calendar that's named" {
  expect Date.parse(:day_360, "1850-02-30") == Date.new(:day_360, 1850, 2, 30)
  expect Date.parse(:no_leap, "1850-02-30") fails :no_such_date(:no_leap, 1850, 2, 30)
}

test "a short year is read as it's written" {
  expect Date.parse(:no_leap, " 1-2-3\n") == Date.new(:no_leap, 1, 2, 3)
  expect Date.parse(:no_leap, "-50-2-3") == Date.new(:no_leap, -50, 2, 3)
}

test "other text isn't a date" {
  text = each(
    "",
    "1850",
    "1850-01",
    "-01-01",
    "--1-01-01",
    "1850-01-01-01",
    "1850--1-01",
    "1850-+1-01",
    "31-01-1850",
    "1850/01/01",
    "1850-01-01 12:00",
    "1850-01-é",
  )
  expect Date.parse(:no_leap, text) fails :not_a_date(_)
}

test "a year with too many digits is out of range" {
  year = each("100000000000", "-100000000000", "99999999999999999999999")
  expect Date.parse(:no_leap, "{year}-01-01") fails :out_of_range
}

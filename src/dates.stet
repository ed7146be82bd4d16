// Dates, and the exact arithmetic on them.

part months

import ./calendars { Calendar, Day, Month, Year, max_year, month_length }
import ./problems { Problem }
import ./syntax

// A day in one calendar. It isn't Ordered, since `<` couldn't refuse dates of two calendars.
pub type Date {
  pub readonly calendar: Calendar,
  pub readonly year: Year,
  pub readonly month: Month,
  pub readonly day: Day,
}
  claim @day <= month_length(@calendar, @year, @month)

Date is Equal

// Prints as 1850-01-31. The year has at least four digits, after its minus sign if it has one.
Date is Shown {
  fn text(self) -> Text {
    sign = if @year < 0 { "-" } else { "" }
    "{sign}{@year.abs().zero_pad(4)}-{@month.zero_pad(2)}-{@day.zero_pad(2)}"
  }
}

pub fn Date.new(calendar: Calendar, year: Int, month: Int, day: Int) -> Date fails Problem {
  claim succeeds
    == (-max_year <= year <= max_year
      and 1 <= month <= 12
      and 1 <= day <= month_length(calendar, year, month))
  claim if succeeds {
    result.calendar == calendar and result.label() == (year, month, day)
  }

  if not (-max_year <= year <= max_year) { fail :out_of_range }
  if not (1 <= month <= 12 and 1 <= day <= calendar.days_in_month(year, month)) {
    fail :no_such_date(calendar, year, month, day)
  }

  Date { calendar, year, month, day }
}

// Reads 1850-01-31. Leading zeros are optional, as in 1-1-1, and the year may have a minus sign.
pub fn Date.parse(calendar: Calendar, text: Str) -> Date fails Problem {
  claim if succeeds { result.calendar == calendar }

  (year, month, day) = syntax.read_label(text.trim()) else fail :not_a_date(text)
  Date.new(calendar, year.to_int() else fail :out_of_range, month, day)
}

// The year, the month and the day, without their calendar.
pub fn Date.label(self) -> (Int, Int, Int) { (@year, @month, @day) }

// January 1 is day 1.
pub fn Date.day_of_year(self) -> Int {
  claim 1 <= result <= @calendar.days_in_year(@year)
  claim (result == 1) == (@month == 1 and @day == 1)
  claim (result == @calendar.days_in_year(@year))
    == (@month == 12 and @day == month_length(@calendar, @year, 12))

  @calendar.days_before_month(@year, @month) + @day
}

// The number of days since 0000-01-01 in the date's own calendar. The laws in laws/dates.stet show
// that it's the right one.
pub fn Date.day_number(self) -> Int {
  claim has_day_number(@calendar, result)

  @calendar.days_before_year(@year) + @day_of_year() - 1
}

pub fn Date.from_day_number(calendar: Calendar, day_number: Int) -> Date fails Problem {
  claim succeeds == has_day_number(calendar, day_number)
  claim if succeeds {
    result.calendar == calendar and result.day_number() == day_number
  }

  year = calendar.year_of(day_number) else fail :out_of_range
  Date.in_year(calendar, year, day_number - calendar.days_before_year(year))
}

// Returns the date that it is once this many days of the year have passed.
internal fn Date.in_year(calendar: Calendar, year: Year, days_passed: Int) -> Date {
  require 0 <= days_passed < calendar.days_in_year(year)

  claim result.calendar == calendar and result.year == year
  claim result.day_of_year() == days_passed + 1

  month = calendar.month_of(year, days_passed)
  Date { calendar, year, month, day: days_passed - calendar.days_before_month(year, month) + 1 }
}

pub fn Date.plus_days(self, days: Int) -> Date fails Problem {
  claim succeeds == has_day_number(@calendar, @day_number() + days)
  claim if succeeds {
    result.calendar == @calendar and result.day_number() == @day_number() + days
  }

  Date.from_day_number(@calendar, @day_number().checked_add(days) else fail :out_of_range)
}

pub fn Date.minus_days(self, days: Int) -> Date fails Problem {
  claim succeeds == has_day_number(@calendar, @day_number() - days)
  claim if succeeds {
    result.calendar == @calendar and result.day_number() == @day_number() - days
  }

  Date.from_day_number(@calendar, @day_number().checked_sub(days) else fail :out_of_range)
}

// The result is negative if the other date is the earlier one.
pub fn Date.days_until(self, other: Date) -> Int fails Problem {
  claim succeeds == (@calendar == other.calendar)
  claim if succeeds { result == other.day_number() - @day_number() }

  if @calendar != other.calendar { fail :different_calendars(@calendar, other.calendar) }
  other.day_number() - @day_number()
}

// Whether a day number falls within the range of Year.
pub spec fn has_day_number(calendar: Calendar, day_number: Int) -> Bool {
  calendar.days_before_year(-max_year) <= day_number < calendar.days_before_year(max_year + 1)
}

pub proof fn day_numbers_are_in_order(a: Date, b: Date) {
  require a.calendar == b.calendar

  claim if a.year < b.year { a.day_number() < b.day_number() }
  claim if a.year > b.year { a.day_number() > b.day_number() }
  claim if a.year == b.year and a.month < b.month { a.day_of_year() < b.day_of_year() }
  claim if a.year == b.year and a.month > b.month { a.day_of_year() > b.day_of_year() }
}

pub proof fn day_number_names_one_date(date: Date) {
  claim every other: Date {
    if other.calendar == date.calendar and other.day_number() == date.day_number() { other == date }
  } by {
    day_numbers_are_in_order(date, other)
  }
}

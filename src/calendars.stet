// The four calendars, and the lengths of their years and months.
//
// Years are numbered as astronomers and the CF conventions number them: year 0 comes before year 1,
// and year -1 before that.

import ./problems { Problem }

pub type Calendar = day_360 | no_leap | all_leap | proleptic_gregorian

// With eleven digits, the number of seconds between any two dates still fits in an Int.
pub const max_year = 99_999_999_999

pub type Year = Int where -max_year <= it <= max_year
pub type Month = Int where 1 <= it <= 12
pub type Day = Int where 1 <= it <= 31

// Prints the name that the CF conventions give the calendar.
Calendar is Shown {
  fn text(self) -> Text {
    match self {
      :day_360 => "360_day"
      :no_leap => "noleap"
      :all_leap => "all_leap"
      :proleptic_gregorian => "proleptic_gregorian"
    }
  }
}

// Reads any of a calendar's names in the CF conventions, in upper or lower case.
pub fn Calendar.parse(name: Str) -> Calendar fails Problem {
  match name.trim().lower_ascii() {
    "360_day" => :day_360
    "noleap" | "no_leap" | "365_day" => :no_leap
    "all_leap" | "366_day" => :all_leap
    "proleptic_gregorian" => :proleptic_gregorian

    // Taking these for proleptic_gregorian would put "days since 0001-01-01" two days out.
    "standard" | "gregorian" | "julian" => fail :has_julian_dates(name)
    else => fail :unknown_calendar(name)
  }
}

pub fn Calendar.days_in_year(self, year: Int) -> Int {
  claim result == match self {
    :day_360 => 360
    :no_leap => 365
    :all_leap => 366
    :proleptic_gregorian => if is_gregorian_leap_year(year) { 366 } else { 365 }
  }

  if self is :day_360 { 360 } else { 365 + @leap_days_in(year) }
}

pub fn Calendar.days_in_month(self, year: Int, month: Month) -> Day {
  claim result == month_length(self, year, month)

  @days_before_month(year, month + 1) - @days_before_month(year, month)
}

// Counts from the start of year 0, so it's negative for the years before that.
internal fn Calendar.days_before_year(self, year: Int) -> Int {
  require -max_year - 1 <= year <= max_year + 2

  match self {
    :day_360 => 360 * year
    :no_leap => 365 * year
    :all_leap => 366 * year
    :proleptic_gregorian => 365 * year + year.ceil_div(4) - year.ceil_div(100) + year.ceil_div(400)
  }
}

// Returns the year that a day number falls in, or none if that's beyond the range of Year.
internal fn Calendar.year_of(self, day_number: Int) -> Year? {
  claim (result is not none)
    == (@days_before_year(-max_year) <= day_number < @days_before_year(max_year + 1))
  claim if result is some(year) {
    @days_before_year(year) <= day_number < @days_before_year(year + 1)
  }

  if day_number < @days_before_year(-max_year) or day_number >= @days_before_year(max_year + 1) {
    return none
  }

  // Every calendar repeats after 400 years. Going by their mean length is at most a year out.
  guess = (400 * day_number).floor_div(@days_before_year(400))
  if day_number < @days_before_year(guess) { return guess - 1 }
  if day_number < @days_before_year(guess + 1) { guess } else { guess + 1 }
}

// Returns the month that it is once this many days of the year have passed.
internal fn Calendar.month_of(self, year: Int, days_passed: Int) -> Month {
  require 0 <= days_passed < @days_in_year(year)

  claim @days_before_month(year, result) <= days_passed < @days_before_month(year, result + 1)

  // No month has more than 31 days, and the shorter ones never add up to a whole month's lag.
  guess = days_passed / 31 + 1
  if days_passed < @days_before_month(year, guess + 1) { guess } else { guess + 1 }
}

// Counts from the start of the year. Month 13 stands for the year's end.
internal fn Calendar.days_before_month(self, year: Int, month: Int) -> Int {
  require 1 <= month <= 13

  if self is :day_360 { return 30 * (month - 1) }
  days_before_common_month(month) + if month > 2 { @leap_days_in(year) } else { 0 }
}

table days_before_common_month(month: Int) -> Int {
  1    => 0
  2    => 31
  3    => 59
  4    => 90
  5    => 120
  6    => 151
  7    => 181
  8    => 212
  9    => 243
  10   => 273
  11   => 304
  12   => 334
  else => 365
}

fn Calendar.leap_days_in(self, year: Int) -> Int {
  match self {
    :day_360 | :no_leap => 0
    :all_leap => 1
    :proleptic_gregorian => if year % 4 == 0 and (year % 100 != 0 or year % 400 == 0) {
      1
    } else {
      0
    }
  }
}

// These define the calendars for the claims. They share nothing with the code above, so that one
// slip can't change both.

pub spec fn month_length(calendar: Calendar, year: Int, month: Int) -> Int {
  match (calendar, month) {
    (:day_360, _) => 30
    (:no_leap, 2) => 28
    (:all_leap, 2) => 29
    (:proleptic_gregorian, 2) => if is_gregorian_leap_year(year) { 29 } else { 28 }
    (_, 4 | 6 | 9 | 11) => 30
    else => 31
  }
}

pub spec fn is_gregorian_leap_year(year: Int) -> Bool {
  if year % 100 == 0 { year % 400 == 0 } else { year % 4 == 0 }
}

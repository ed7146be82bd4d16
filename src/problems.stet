// The ways in which a call can fail.

import ./calendars { Calendar, max_year }

pub type Problem =
  | no_such_date(Calendar, Int, Int, Int)  // The numbers are the year, the month and the day.
  | out_of_range
  | different_calendars(Calendar, Calendar)

Problem is Shown {
  fn text(self) -> Text {
    match self {
      :no_such_date(calendar, year, month, day) =>
        "the {calendar} calendar has no day {day} in month {month} of year {year}"
      :out_of_range => "the year isn't between {-max_year} and {max_year}"
      :different_calendars(one, other) =>
        "a date in the {one} calendar can't be counted against one in the {other} calendar"
    }
  }
}

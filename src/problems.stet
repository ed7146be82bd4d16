// The ways in which a call can fail.

import ./calendars { Calendar, max_year }
import ./timestamps { Timestamp }
import ./units { Unit }

pub type Problem =
  | no_such_date(Calendar, Int, Int, Int)  // The numbers are the year, the month and the day.
  | out_of_range
  | different_calendars(Calendar, Calendar)
  | unknown_calendar(Text)
  | has_julian_dates(Text)  // The name is a real calendar's, but it isn't one of these four.
  | not_a_date(Text)
  | not_a_timestamp(Text)
  | fraction_of_a_second(Text)
  | not_units(Text)
  | unknown_unit(Text)
  | not_a_whole_number(Unit)
  | not_finite
  | too_far_for_a_float
  | step_in_another_calendar(Size)  // The number is the step's position in its axis, from 0.
  | step_not_later(Size)
  | would_clamp(Timestamp)  // The timestamp is the clamped one, on its month's last day.
  | fractional_count(Unit)
  | offset_not_zero(Unit)

Problem is Shown {
  fn text(self) -> Text {
    match self {
      :no_such_date(calendar, year, month, day) =>
        "the {calendar} calendar has no day {day} in month {month} of year {year}"
      :out_of_range => "the year isn't between {-max_year} and {max_year}"
      :different_calendars(one, other) =>
        "a date in the {one} calendar can't be counted against one in the {other} calendar"
      :unknown_calendar(name) =>
        "the calendar '{name}' isn't 360_day, noleap, all_leap or proleptic_gregorian"
      :has_julian_dates(name) if name.trim().equals_no_case_ascii("julian") =>
        "the calendar '{name}' is Julian in every year, so it isn't proleptic_gregorian"
      :has_julian_dates(name) =>
        "the calendar '{name}' is Julian before October 1582, so it isn't proleptic_gregorian"
      :not_a_date(text) => "'{text}' isn't a date like 1850-01-31"
      :not_a_timestamp(text) => "'{text}' isn't a timestamp like 1850-01-31 12:00:00"
      :fraction_of_a_second(text) => "'{text}' has a fraction of a second, which would be lost"
      :not_units(text) => "'{text}' isn't units like 'days since 1850-01-01'"
      :unknown_unit(name) =>
        "the unit '{name}' isn't years, months, days, hours, minutes or seconds"
      :not_a_whole_number(unit) => "the time isn't a whole number of {unit.name} from the epoch"
      :not_finite => "the count isn't a finite number"
      :too_far_for_a_float => "the time is too far from the epoch for a float to hold its second"
      :step_in_another_calendar(index) =>
        "the step at position {index} isn't in the same calendar as the steps before it"
      :step_not_later(index) => "the step at position {index} isn't later than the step before it"
      :would_clamp(time) =>
        "the count lands in a month that lacks the epoch's day, and would be clamped to {time}"
      :fractional_count(unit) =>
        "the count of {unit.name} has a fraction, and readers disagree about how long that is"
      :offset_not_zero(unit) => "{unit.name} can't be counted from an epoch with a zone's offset, "
        + "since its day of the month may be another in UTC"
    }
  }
}

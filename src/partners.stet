// Which day of one calendar stands for which day of another.
//
// These functions aren't methods of Date, since a user could then change a date's calendar without
// calling a marked function.

import ./calendars { Calendar }
import ./dates { Date }

// How a day finds its partner, which is always in the same year.
// - `label` pairs the days that have the same month and day.
// - `place_in_year` stretches the 360-day year to the other year's length, and pairs each of its
//   days with the day in which its noon then falls. Unless exactly one of the two calendars is
//   360_day, it's the same as `label`.
pub type Pairing = label | place_in_year

// Returns the day of another calendar that a date is paired with, if there is one.
pub fn partner(date: Date, to: Calendar, pairing: Pairing) -> Date? {
  if pairing is :label or (date.calendar is :day_360) == (to is :day_360) {
    if date.day > to.days_in_month(date.year, date.month) { return none }
    return Date.in_year(to, date.year, to.days_before_month(date.year, date.month) + date.day - 1)
  }

  old_length = date.calendar.days_in_year(date.year)
  new_length = to.days_in_year(date.year)
  old_place = date.day_of_year() - 1
  new_place = place_of_noon(old_place, old_length, new_length)

  // Two days of the longer year may have their noons in one day of the 360-day year. Only the one
  // in which that day's own noon falls is its partner.
  if to is :day_360 and place_of_noon(new_place, new_length, old_length) != old_place {
    return none
  }

  Date.in_year(to, date.year, new_place)
}

// Returns the day in which a day's noon falls once its year is scaled to a new length. Both days
// count from 0.
fn place_of_noon(place: Int, length: Int, new_length: Int) -> Int {
  (2 * place + 1) * new_length / (2 * length)
}

// Returns the days that directly follow a date and have no partner in the other calendar.
pub fn unpaired_days_after(date: Date, other: Calendar, pairing: Pairing) -> List<Date> {
  var days = List<Date>()

  // January 1 always has a partner, so there's no need to look beyond the year's end.
  for days_passed in date.day_of_year()..date.calendar.days_in_year(date.year) {
    day = Date.in_year(date.calendar, date.year, days_passed)
    if partner(day, other, pairing) is not none { break }
    days.push(day)
  }

  days
}

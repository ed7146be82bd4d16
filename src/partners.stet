// Which day of one calendar stands for which day of another.
//
// These functions aren't methods of Date, since a user could then change a date's calendar without
// calling a marked function.

import ./calendars { Calendar, max_year }
import ./dates { Date, day_number_names_one_date, day_numbers_are_in_order }

// How a day finds its partner, which is always in the same year.
// - `label` pairs the days that have the same month and day.
// - `place_in_year` stretches the 360-day year to the other year's length, and pairs each of its
//   days with the day in which its noon then falls. Unless exactly one of the two calendars is
//   360_day, it's the same as `label`.
pub type Pairing = label | place_in_year

// Returns the day of another calendar that a date is paired with, if there is one.
pub fn partner(date: Date, to: Calendar, pairing: Pairing) -> Date? {
  claim if result is some(other) { other.calendar == to and are_partners(date, other, pairing) }
  claim (result is not none) == has_partner(date, to, pairing)
  claim every other: Date {
    if other.calendar == to and are_partners(date, other, pairing) { result == other }
  }

  if pairing is :label or (date.calendar is :day_360) == (to is :day_360) {
    if date.day > to.days_in_month(date.year, date.month) { return none }
    return Date.in_year(to, date.year, to.days_before_month(date.year, date.month) + date.day - 1)
  }

  old_length = date.calendar.days_in_year(date.year)
  new_length = to.days_in_year(date.year)
  old_place = date.day_of_year() - 1
  new_place = place_of_noon(old_place, old_length, new_length)

  // Two days of the longer year may have their noons in one day of the 360-day year. Only the one
  // in which that day's own noon falls is its partner.
  if to is :day_360 and place_of_noon(new_place, new_length, old_length) != old_place {
    return none
  }

  Date.in_year(to, date.year, new_place)
}

// Returns the day in which a day's noon falls once its year is scaled to a new length. Both days
// count from 0.
fn place_of_noon(place: Int, length: Int, new_length: Int) -> Int {
  require 0 <= place < length, 360 <= length <= 366, 360 <= new_length <= 366

  (2 * place + 1) * new_length / (2 * length)
}

// Returns the days that directly follow a date and have no partner in the other calendar.
pub fn unpaired_days_after(date: Date, other: Calendar, pairing: Pairing) -> List<Date> {
  claim every i, day in result { day.day_number() == date.day_number() + 1 + i }
  claim every day in result { is_in_gap_after(date, day, other, pairing) }
  claim every day: Date {
    if is_in_gap_after(date, day, other, pairing) { result.has(day) }
  }

  var days = List<Date>()

  // January 1 always has a partner, so there's no need to look beyond the year's end.
  for days_passed in date.day_of_year()..date.calendar.days_in_year(date.year) {
    invariant days.size == days_passed - date.day_of_year()

    invariant every day: Date {
      if day.calendar == date.calendar
          and date.day_number() < day.day_number() <= date.day_number() + days.size {
        days.has(day) and not has_partner(day, other, pairing)
      }
    }

    day = Date.in_year(date.calendar, date.year, days_passed)
    proof day_number_names_one_date(day)
    if partner(day, other, pairing) is not none { break }
    days.push(day)
  }

  proof gap_stays_in_its_year(date, other, pairing)
  days
}

// The claims are written in terms of these definitions.

pub spec fn are_partners(a: Date, b: Date, pairing: Pairing) -> Bool {
  opaque
  a.year == b.year and match (pairing, a.calendar is :day_360, b.calendar is :day_360) {
    (:place_in_year, true, false) => has_stretched_noon_in(a, b)
    (:place_in_year, false, true) => has_stretched_noon_in(b, a)
    else => a.month == b.month and a.day == b.day
  }
}

pub spec fn has_partner(date: Date, to: Calendar, pairing: Pairing) -> Bool {
  opaque
  any other: Date { other.calendar == to and are_partners(date, other, pairing) }
}

// Both sides are in 720ths of a day of the longer year, from its start.
pub spec fn has_stretched_noon_in(short: Date, long: Date) -> Bool {
  noon = (2 * short.day_of_year() - 1) * long.calendar.days_in_year(long.year)
  720 * (long.day_of_year() - 1) <= noon < 720 * long.day_of_year()
}

// Whether a day comes after a date, and neither it nor any day between them has a partner.
pub spec fn is_in_gap_after(date: Date, day: Date, other: Calendar, pairing: Pairing) -> Bool {
  opaque
  day.calendar == date.calendar and date.day_number() < day.day_number() and every between: Date {
    if between.calendar == date.calendar
        and date.day_number() < between.day_number() <= day.day_number() {
      not has_partner(between, other, pairing)
    }
  }
}

pub proof fn gap_stays_in_its_year(date: Date, other: Calendar, pairing: Pairing) {
  claim every day: Date {
    if is_in_gap_after(date, day, other, pairing) {
      day.day_number() < date.calendar.days_before_year(date.year + 1)
    }
  }

  if date.year < max_year {
    new_year = Date.in_year(date.calendar, date.year + 1, 0)
    prove partner(new_year, other, pairing) is not none
    prove date.day_number() < new_year.day_number()
  }
}

pub proof fn partners_keep_their_order(
  a: Date,
  b: Date,
  new_a: Date,
  new_b: Date,
  pairing: Pairing,
) {
  require a.calendar == b.calendar, new_a.calendar == new_b.calendar
  require are_partners(a, new_a, pairing), are_partners(b, new_b, pairing)

  claim (a.day_number() < b.day_number()) == (new_a.day_number() < new_b.day_number())

  day_numbers_are_in_order(a, b)
  day_numbers_are_in_order(new_a, new_b)
}

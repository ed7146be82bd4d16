// Adding and subtracting months.

part of dates

// Where a date landed. It's clamped if that month is too short for its day, and is then the month's
// last day.
pub type Landing = exact(Date) | clamped(Date)

// The date, for a caller who doesn't mind whether it was clamped.
pub fn Landing.date(self) -> Date {
  match self {
    :exact(date) | :clamped(date) => date
  }
}

pub fn Date.plus_months(self, months: Int) -> Landing fails Problem {
  claim succeeds == has_month(12 * @year + @month + months)
  claim if succeeds { has_moved_by(self, months, result) }

  land_in_month(self, months_since_year_zero(self).checked_add(months) else fail :out_of_range)
}

pub fn Date.minus_months(self, months: Int) -> Landing fails Problem {
  claim succeeds == has_month(12 * @year + @month - months)
  claim if succeeds { has_moved_by(self, -months, result) }

  land_in_month(self, months_since_year_zero(self).checked_sub(months) else fail :out_of_range)
}

// Counts from this date's month to the other's, whatever their days.
internal fn Date.months_until(self, other: Date) -> Int fails Problem {
  if @calendar != other.calendar { fail :different_calendars(@calendar, other.calendar) }
  months_since_year_zero(other) - months_since_year_zero(self)
}

fn months_since_year_zero(date: Date) -> Int { 12 * date.year + date.month - 1 }

// Moves a date to the month that starts this many months after the start of year 0.
fn land_in_month(date: Date, month_number: Int) -> Landing fails Problem {
  year = month_number.floor_div(12)
  month = month_number.floor_mod(12) + 1
  day = min(date.day, date.calendar.days_in_month(year, month))
  landed = Date.new(date.calendar, year, month, day)
  if day == date.day { :exact(landed) } else { :clamped(landed) }
}

// Whether a month, written as 12 * year + month, is within the range of Year.
pub spec fn has_month(month: Int) -> Bool { 12 * -max_year + 1 <= month <= 12 * max_year + 12 }

pub spec fn has_moved_by(start: Date, months: Int, landing: Landing) -> Bool {
  end = landing.date()
  end.calendar == start.calendar
    and 12 * (end.year - start.year) + (end.month - start.month) == months
    and match landing {
      :exact(date) => date.day == start.day
      :clamped(date) =>
        date.day < start.day and date.day == month_length(date.calendar, date.year, date.month)
    }
}

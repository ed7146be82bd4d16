import time

test "a month after January 30 is clamped, unless February has 30 days" {
  expect "{Date.new(:day_360, 2000, 1, 30).plus_months(1)}" == "exact(2000-02-30)"
  expect "{Date.new(:no_leap, 2000, 1, 30).plus_months(1)}" == "clamped(2000-02-28)"
  expect "{Date.new(:all_leap, 2001, 1, 30).plus_months(1)}" == "clamped(2001-02-29)"
  expect "{Date.new(:proleptic_gregorian, 2000, 1, 30).plus_months(1)}" == "clamped(2000-02-29)"
}

test "short months on the way don't clamp, and a month's end doesn't stick" {
  expect "{Date.new(:no_leap, 1850, 1, 31).plus_months(2)}" == "exact(1850-03-31)"
  expect "{Date.new(:no_leap, 1850, 2, 28).plus_months(1)}" == "exact(1850-03-28)"
}

test "subtracting months crosses year 0" {
  expect "{Date.new(:no_leap, 0, 1, 31).minus_months(1)}" == "exact(-0001-12-31)"
  expect "{Date.new(:no_leap, 1, 1, 31).minus_months(14)}" == "clamped(-0001-11-30)"
}

test "a month beyond the range is refused" {
  expect Date.new(:day_360, max_year, 12, 1).plus_months(1) fails :out_of_range
  expect Date.new(:day_360, -max_year, 1, 1).minus_months(1) fails :out_of_range
  date = Date.new(each(Calendar.all), 1850, 1, 1)
  months = each(Int.min_value(), Int.max_value())
  expect date.plus_months(months) fails :out_of_range
  expect date.minus_months(months) fails :out_of_range
}

test "Gregorian sums agree with the standard library's" (start: time.Date, months: i16) {
  theirs = start.plus_months(months) else return
  ours = Date.new(:proleptic_gregorian, start.year, start.month, start.day).plus_months(months)
  expect "{ours.date()}" == "{theirs}"
}

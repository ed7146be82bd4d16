import ./samples { whole_year }

// The days of a year that have no partner, each as its month and day.
fn left_over(from: Calendar, year: Int, to: Calendar, pairing: Pairing) -> Text {
  whole_year(from, year)
    .filter(date => partner(date, to, pairing) is none)
    .map(date => "{date.month}-{date.day}")
    .join(" ")
}

test "by label, a day that the other calendar lacks has no partner" {
  expect left_over(:day_360, 2001, :no_leap, :label) == "2-29 2-30"
  expect left_over(:day_360, 2000, :proleptic_gregorian, :label) == "2-30"
  expect left_over(:no_leap, 2001, :day_360, :label) == "1-31 3-31 5-31 7-31 8-31 10-31 12-31"
  expect left_over(:all_leap, 1900, :proleptic_gregorian, :label) == "2-29"
  expect left_over(:no_leap, 2000, :all_leap, :label) == ""
}

test "by place in the year, five or six days of the longer year are left over" {
  expect left_over(:no_leap, 2001, :day_360, :place_in_year) == "2-6 4-20 7-2 9-13 11-25"
  expect left_over(:all_leap, 2001, :day_360, :place_in_year) == "1-31 4-1 6-1 8-1 10-1 12-1"
  expect left_over(:day_360, each(2000, 2001), each(Calendar.all), :place_in_year) == ""
}

test "by place in the year, February 30 is paired with a day in March" {
  date = Date.new(:day_360, 2001, 2, 30)
  expect partner(date, :no_leap, :place_in_year) == Date.new(:no_leap, 2001, 3, 2)
  expect partner(date, :all_leap, :place_in_year) == Date.new(:all_leap, 2001, 3, 1)
}

test "the two pairings are the same unless exactly one calendar is 360_day" {
  (from, to) = (each(Calendar.all), each(Calendar.all))
  is_same = whole_year(from, each(2000, 2001))
    .all(date => partner(date, to, :place_in_year) == partner(date, to, :label))
  expect is_same == ((from is :day_360) == (to is :day_360))
}

test "a day is its partner's partner" {
  (from, to, pairing) = (each(Calendar.all), each(Calendar.all), each(Pairing.all))
  for date in whole_year(from, each(-1, 2000)) {
    if partner(date, to, pairing) is some(other) {
      expect other.calendar == to and other.year == date.year
      expect partner(other, from, pairing) == date
    }
  }
}

// Whole years of dates and timestamps, for the tests of several modules.

import ./calendars { Calendar }
import ./dates { Date }
import ./timestamps { Timestamp }

pub fn whole_year(calendar: Calendar, year: Int) -> List<Date> {
  start = Date.new(calendar, year, 1, 1)
  var days = List<Date>()
  for count in 0..calendar.days_in_year(year) { days.push(start.plus_days(count)) }
  days
}

pub fn every_noon(calendar: Calendar, first_year: Int, last_year: Int) -> List<Timestamp> {
  var days = List<Date>()
  for year in first_year..=last_year { days.append(whole_year(calendar, year)) }
  days.map(date => Timestamp { date, hour: 12 })
}

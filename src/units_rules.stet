// The definitions in which the claims about counts are written. They share nothing with the code
// that counts.

part of units

pub spec fn has_fixed_length(unit: Unit) -> Bool { unit is not :months | :years }

// A unit's length in seconds.
pub spec fn unit_length(unit: FixedUnit) -> Int {
  match unit {
    :days => 24 * 60 * 60
    :hours => 60 * 60
    :minutes => 60
    :seconds => 1
    :months | :years => never
  }
}

// The length in months of a unit that has none in seconds.
pub spec fn unit_months(unit: Unit) -> Int {
  if unit is :years { 12 } else { 1 }
}

// Whether the month that's this many after a date's is long enough for the date's day.
pub spec fn has_its_day_after(date: Date, months: Int) -> Bool {
  passed = date.month - 1 + months
  date.day
    <= month_length(date.calendar, date.year + passed.floor_div(12), passed.floor_mod(12) + 1)
}

// Whether a time is this many months after the epoch, on the same day and at the same time of day.
pub spec fn is_months_after(epoch: Timestamp, months: Int, time: Timestamp) -> Bool {
  has_moved_by(epoch.date, months, :exact(time.date)) and has_same_time_of_day(time, epoch)
}

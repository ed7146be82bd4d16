// Reading and printing units.

part of units

// Prints as "days since 1850-01-01", with the epoch's time unless that's midnight.
Units is Shown {
  fn text(self) -> Text {
    is_midnight = @epoch == Timestamp { date: @epoch.date }
    if is_midnight { "{@unit.name} since {@epoch.date}" } else { "{@unit.name} since {@epoch}" }
  }
}

// Reads "UNIT since EPOCH". The epoch is anything that `Timestamp.parse` reads, except that with
// months or years, a zone's offset has to be zero.
pub fn Units.parse(calendar: Calendar, text: Str) -> Units fails Problem {
  claim if succeeds { result.epoch.date.calendar == calendar }

  (unit, zoned) = parse_unit_and_epoch(calendar, text)

  // An epoch that's out of range in UTC is refused for that, and not for its offset.
  epoch = zoned.in_utc()
  check_offset(unit, zoned)
  Units { unit, epoch }
}

// Reads units as `parse` does, but on the file's own clock: the count 0 is the epoch as it's
// written, and days begin at midnight in its zone. Neither the units nor their timestamps say which
// zone that is, so don't mix them with times in UTC or another zone, and store new counts under the
// units' original text.
pub fn Units.parse_local(calendar: Calendar, text: Str) -> Units fails Problem {
  claim if succeeds { result.epoch.date.calendar == calendar }

  (unit, zoned) = parse_unit_and_epoch(calendar, text)
  check_offset(unit, zoned)
  Units { unit, epoch: zoned.as_written() }
}

fn parse_unit_and_epoch(calendar: Calendar, text: Str) -> (Unit, ZonedTime) fails Problem {
  (unit, epoch) = syntax.read_units(text.trim()) else fail :not_units(text)
  (parse_unit(unit), ZonedTime.parse(calendar, epoch))
}

// Moving the epoch to UTC can change its day of the month, and so where each count of months lands.
fn check_offset(unit: Unit, epoch: ZonedTime) fails Problem {
  if is_in_months(unit) and epoch.seconds_ahead_of_utc != 0 { fail :offset_not_zero(unit) }
}

fn parse_unit(name: Str) -> Unit fails Problem {
  match name.lower_ascii() {
    "days" | "day" | "d" => :days
    "hours" | "hour" | "hrs" | "hr" | "h" => :hours
    "minutes" | "minute" | "mins" | "min" => :minutes
    "seconds" | "second" | "secs" | "sec" | "s" => :seconds
    "months" | "month" => :months
    "years" | "year" => :years
    else => fail :unknown_unit(name)
  }
}

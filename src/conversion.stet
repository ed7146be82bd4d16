// Moving dates from one calendar to another, each by itself. That's lossy.

part of modelcal

// What a conversion holds on to.
// - `label` keeps the year, the month and the day. A day that the new calendar lacks moves back to
//   its month's last day.
// - `day_count` keeps the number of days since an epoch, which is a date in the old calendar whose
//   label the new one has too.
pub type Keep = label | day_count(Date)

// A date whose label changed. Its index is its position in the input.
pub data Shift { index: Size, before: Date, after: Date }

// There's a date for each one that was given, in the same order, so they still line up with their
// data. The shifts are in that order too.
pub data Conversion { dates: List<Date>, shifts: List<Shift> }

pub restricted fn convert_lossy(dates: [Date], to: Calendar, keep: Keep) -> Conversion
    fails Problem {
  weakens "Days may be dropped or invented: dates can shift, become the same, or have a new gap between them."

  claim succeeds == dates.all(date => can_convert(date, to, keep))
  claim if succeeds { result.dates.size == dates.size }
  claim if succeeds {
    every i, date in dates { is_converted(date, result.dates[i], to, keep) }
  }

  claim if succeeds { reports_the_shifts(dates, result.dates, result.shifts) }

  converted = dates.map(date => convert_one(date, to, keep))
  Conversion { dates: converted, shifts: find_shifts(dates, converted) }
}

fn convert_one(date: Date, to: Calendar, keep: Keep) -> Date fails Problem {
  claim succeeds == can_convert(date, to, keep)
  claim if succeeds { is_converted(date, result, to, keep) }

  match keep {
    :label =>
      Date.new(to, date.year, date.month, min(date.day, to.days_in_month(date.year, date.month)))
    :day_count(epoch) =>
      Date.new(to, epoch.year, epoch.month, epoch.day).plus_days(epoch.days_until(date))
  }
}

fn find_shifts(before: [Date], after: [Date]) -> List<Shift> {
  require before.size == after.size

  claim reports_the_shifts(before, after, result)

  var shifts = List<Shift>()
  for index, date in before {
    if date.label() != after[index].label() {
      shifts.push(Shift { index, before: date, after: after[index] })
    }
  }

  shifts
}

// The claims above are written in terms of these definitions.

pub spec fn can_convert(date: Date, to: Calendar, keep: Keep) -> Bool {
  :day_count(epoch) = keep else return true
  epoch.calendar == date.calendar
    and epoch.day <= month_length(to, epoch.year, epoch.month)
    and Date.new(to, epoch.year, epoch.month, epoch.day) returns new_epoch
    and has_day_number(to, new_epoch.day_number() + date.day_number() - epoch.day_number())
}

pub spec fn is_converted(before: Date, after: Date, to: Calendar, keep: Keep) -> Bool {
  after.calendar == to and match keep {
    :label => after.year == before.year
      and after.month == before.month
      and after.day == min(before.day, month_length(to, before.year, before.month))
    :day_count(epoch) => Date.new(to, epoch.year, epoch.month, epoch.day) returns new_epoch
      and after.day_number() - new_epoch.day_number() == before.day_number() - epoch.day_number()
  }
}

// Each date whose label changed is reported once, in order, and no other is.
pub spec fn reports_the_shifts(before: [Date], after: [Date], shifts: [Shift]) -> Bool {
  before.size <= after.size
    and (every i, date in before {
      has_same_label(date, after[i]) or any shift in shifts { shift.index == i }
    })
    and (every shift in shifts {
      shift.index < before.size
        and shift.before == before[shift.index]
        and shift.after == after[shift.index]
        and not has_same_label(shift.before, shift.after)
    })
    and every i in 1..shifts.size { shifts[i - 1].index < shifts[i].index }
}

pub spec fn has_same_label(a: Date, b: Date) -> Bool {
  a.year == b.year and a.month == b.month and a.day == b.day
}

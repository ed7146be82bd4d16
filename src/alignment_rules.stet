// The definitions in which the claims of `align_lossy` are written.

part of modelcal

// The steps are in one calendar, and each is later than all those before it.
pub spec fn is_axis(steps: [Timestamp]) -> Bool {
  (every step in steps { step.date.calendar == steps[0].date.calendar })
    and every j in 0..steps.size {
      every i in 0..j { second_number(steps[i]) < second_number(steps[j]) }
    }
}

// To rise is to be strictly in order, with no repeats.

pub spec fn times_rise(steps: [NewStep]) -> Bool {
  every j in 0..steps.size {
    every i in 0..j { second_number(steps[i].time) < second_number(steps[j].time) }
  }
}

internal spec fn sources_rise(steps: [NewStep]) -> Bool {
  every j in 0..steps.size {
    every i in 0..j { steps[i].source < steps[j].source }
  }
}

pub spec fn dates_rise(dates: [Date]) -> Bool {
  every j in 0..dates.size {
    every i in 0..j { dates[i].day_number() < dates[j].day_number() }
  }
}

// What `is_axis` says of the input, for the new steps and a given calendar.
pub spec fn runs_forward(steps: [NewStep], calendar: Calendar) -> Bool {
  (every step in steps { step.time.date.calendar == calendar }) and times_rise(steps)
}

pub spec fn is_moved(before: Timestamp, after: Timestamp, to: Calendar, pairing: Pairing) -> Bool {
  after.date.calendar == to
    and are_partners(before.date, after.date, pairing)
    and has_same_time_of_day(before, after)
}

// Each step whose day has a partner is moved to it, and every other new step is marked as a copy.
pub spec fn keeps_the_paired_steps(
  steps: [Timestamp],
  new_steps: [NewStep],
  to: Calendar,
  pairing: Pairing,
) -> Bool {
  (every new in new_steps {
    new.source < steps.size and (new.is_copy or is_moved(steps[new.source], new.time, to, pairing))
  })
    and every i, step in steps {
      if has_partner(step.date, to, pairing) {
        any new in new_steps { new.source == i and not new.is_copy }
      }
    }
}

// Each step whose day has no partner is reported once, in order, and no other is.
pub spec fn reports_the_dropped_steps(
  steps: [Timestamp],
  dropped: [DroppedStep],
  to: Calendar,
  pairing: Pairing,
) -> Bool {
  (every i, step in steps {
    has_partner(step.date, to, pairing) or any lost in dropped { lost.index == i }
  })
    and (every lost in dropped {
      lost.index < steps.size
        and lost.time == steps[lost.index]
        and not has_partner(lost.time.date, to, pairing)
    })
    and every i in 1..dropped.size { dropped[i - 1].index < dropped[i].index }
}

// Each kept step whose label changed is reported once, in order, and no other step is.
pub spec fn reports_the_shifted_steps(
  steps: [Timestamp],
  new_steps: [NewStep],
  shifts: [Shift],
) -> Bool {
  (every new in new_steps {
    new.source < steps.size
      and (new.is_copy
        or has_same_label(steps[new.source].date, new.time.date)
        or any shift in shifts { shift.index == new.source })
  })
    and (every shift in shifts {
      shift.index < steps.size
        and shift.before == steps[shift.index].date
        and not has_same_label(shift.before, shift.after)
        and any new in new_steps {
          new.source == shift.index and not new.is_copy and new.time.date == shift.after
        }
    })
    and every i in 1..shifts.size { shifts[i - 1].index < shifts[i].index }
}

// Whether a day is among those that are invented after an input step's.
pub spec fn is_invented_after(step: Timestamp, day: Date, to: Calendar, pairing: Pairing) -> Bool {
  partner(step.date, to, pairing) is some(kept)
    and is_in_gap_after(kept, day, step.date.calendar, pairing)
}

// Each invented day is reported once, in order, and no other day is.
pub spec fn reports_the_invented_days(
  steps: [Timestamp],
  invented: [Date],
  to: Calendar,
  pairing: Pairing,
) -> Bool {
  (every day in invented {
    any step in steps { is_invented_after(step, day, to, pairing) }
  })
    and (every step in steps {
      every day: Date {
        if is_invented_after(step, day, to, pairing) { invented.has(day) }
      }
    })
    and dates_rise(invented)
}

// Each step is copied to the days that are invented after its own, and to no other.
pub spec fn fills_the_invented_days(
  steps: [Timestamp],
  new_steps: [NewStep],
  to: Calendar,
  pairing: Pairing,
) -> Bool {
  (every new in new_steps {
    if new.is_copy {
      new.source < steps.size
        and is_invented_after(steps[new.source], new.time.date, to, pairing)
        and has_same_time_of_day(steps[new.source], new.time)
    }
  })
    and every i, step in steps {
      every day: Date {
        if is_invented_after(step, day, to, pairing) {
          any new in new_steps { new.is_copy and new.source == i and new.time.date == day }
        }
      }
    }
}

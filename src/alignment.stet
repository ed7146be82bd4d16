// Lining a whole time axis up with another calendar, step by step. That's lossy.

part of modelcal

// A step of the new axis. It takes the data of the input step whose position is `source`. It's a
// copy if it fills an invented day.
pub data NewStep { time: Timestamp, source: Size, is_copy: Bool }

// An input step whose day has no partner.
pub data DroppedStep { index: Size, time: Timestamp }

// Each list is in order of time. The shifts are the kept steps whose year, month or day changed.
// The invented days are listed whether or not they were filled.
pub data Alignment {
  steps: List<NewStep>,
  dropped: List<DroppedStep>,
  shifts: List<Shift>,
  invented: List<Date>,
}

// Moves each step to its day's partner in another calendar, at the same time of day, or drops it if
// there's none. The steps have to be in one calendar, and each later than the one before.
//
// A day of the new calendar with no partner is invented if it directly follows a day with a kept
// step, or another invented day. With `fill`, it gets a copy of each step of the last kept day
// before it. That's meant for daily or finer steps.
pub restricted fn align_lossy(
  steps: [Timestamp],
  to: Calendar,
  pairing: Pairing,
  fill: Bool,
) -> Alignment fails Problem {
  weakens "Days may be dropped or invented: steps can be left out, shift, be copied, or have a new gap between them."

  check_axis(steps)
  first = steps.first() else return Alignment { steps: [], dropped: [], shifts: [], invented: [] }
  from = first.date.calendar
  kept = kept_steps(steps, to, pairing)
  Alignment {
    dropped: dropped_steps(steps, to, pairing),
    shifts: shifted_steps(steps, kept),
    invented: invented_days(kept, from, pairing),
    steps: if fill { with_copies(kept, from, pairing) } else { kept },
  }
}

fn check_axis(steps: [Timestamp]) fails Problem {
  for index in 1..steps.size {
    if steps[index].date.calendar != steps[0].date.calendar {
      fail :step_in_another_calendar(index)
    }

    if steps[index - 1].seconds_until(steps[index]) <= 0 { fail :step_not_later(index) }
  }
}

fn kept_steps(steps: [Timestamp], to: Calendar, pairing: Pairing) -> List<NewStep> {
  var kept = List<NewStep>()
  for source, step in steps {
    if partner(step.date, to, pairing) is some(date) {
      kept.push(NewStep { time: Timestamp { ..step, date }, source, is_copy: false })
    }
  }

  kept
}

fn dropped_steps(steps: [Timestamp], to: Calendar, pairing: Pairing) -> List<DroppedStep> {
  var dropped = List<DroppedStep>()
  for index, time in steps {
    if partner(time.date, to, pairing) is none { dropped.push(DroppedStep { index, time }) }
  }

  dropped
}

fn shifted_steps(steps: [Timestamp], kept: [NewStep]) -> List<Shift> {
  require every step in kept { step.source < steps.size }

  var shifts = List<Shift>()
  for step in kept {
    (before, after) = (steps[step.source].date, step.time.date)
    if before.label() != after.label() { shifts.push(Shift { index: step.source, before, after }) }
  }

  shifts
}

fn invented_days(kept: [NewStep], from: Calendar, pairing: Pairing) -> List<Date> {
  var invented = List<Date>()
  for day in kept.chunks_by(step => step.time.date) {
    invented.append(unpaired_days_after(day[0].time.date, from, pairing))
  }

  invented
}

fn with_copies(kept: [NewStep], from: Calendar, pairing: Pairing) -> List<NewStep> {
  var steps = List<NewStep>()
  for day in kept.chunks_by(step => step.time.date) {
    steps.extend(day)
    for date in unpaired_days_after(day[0].time.date, from, pairing) {
      for step in day {
        steps.push(NewStep { ..step, time: Timestamp { ..step.time, date }, is_copy: true })
      }
    }
  }

  steps
}

// Lining a whole time axis up with another calendar, step by step. That's lossy.

part of modelcal

// A step of the new axis. It takes the data of the input step whose position is `source`.
pub data NewStep { time: Timestamp, source: Size }

// An input step whose day has no partner.
pub data DroppedStep { index: Size, time: Timestamp }

// Each list is in order of time. The shifts are the kept steps whose year, month or day changed.
pub data Alignment { steps: List<NewStep>, dropped: List<DroppedStep>, shifts: List<Shift> }

// Moves each step to its day's partner in another calendar, at the same time of day, or drops it if
// there's none. The steps have to be in one calendar, and each later than the one before.
pub restricted fn align_lossy(steps: [Timestamp], to: Calendar, pairing: Pairing) -> Alignment
    fails Problem {
  weakens "Days may be dropped or invented: steps can be left out, shift, be copied, or have a new gap between them."

  check_axis(steps)
  kept = kept_steps(steps, to, pairing)
  Alignment {
    steps: kept,
    dropped: dropped_steps(steps, to, pairing),
    shifts: shifted_steps(steps, kept),
  }
}

fn check_axis(steps: [Timestamp]) fails Problem {
  for index in 1..steps.size {
    if steps[index].date.calendar != steps[0].date.calendar {
      fail :step_in_another_calendar(index)
    }

    if steps[index - 1].seconds_until(steps[index]) <= 0 { fail :step_not_later(index) }
  }
}

fn kept_steps(steps: [Timestamp], to: Calendar, pairing: Pairing) -> List<NewStep> {
  var kept = List<NewStep>()
  for source, step in steps {
    if partner(step.date, to, pairing) is some(date) {
      kept.push(NewStep { time: Timestamp { ..step, date }, source })
    }
  }

  kept
}

fn dropped_steps(steps: [Timestamp], to: Calendar, pairing: Pairing) -> List<DroppedStep> {
  var dropped = List<DroppedStep>()
  for index, time in steps {
    if partner(time.date, to, pairing) is none { dropped.push(DroppedStep { index, time }) }
  }

  dropped
}

fn shifted_steps(steps: [Timestamp], kept: [NewStep]) -> List<Shift> {
  require every step in kept { step.source < steps.size }

  var shifts = List<Shift>()
  for step in kept {
    (before, after) = (steps[step.source].date, step.time.date)
    if before.label() != after.label() { shifts.push(Shift { index: step.source, before, after }) }
  }

  shifts
}

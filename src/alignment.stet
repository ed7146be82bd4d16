// Lining a whole time axis up with another calendar, step by step. That's lossy.

part of modelcal

// A step of the new axis. It takes the data of the input step whose position is `source`. It's a
// copy if it fills an invented day.
pub data NewStep { time: Timestamp, source: Size, is_copy: Bool }

// An input step whose day has no partner.
pub data DroppedStep { index: Size, time: Timestamp }

// Each list is in order of time. The shifts are the kept steps whose year, month or day changed.
// The invented days are listed whether or not they were filled.
pub data Alignment {
  steps: List<NewStep>,
  dropped: List<DroppedStep>,
  shifts: List<Shift>,
  invented: List<Date>,
}

// Moves each step to its day's partner in another calendar, at the same time of day, or drops it if
// there's none. The steps have to be in one calendar, and each later than the one before.
//
// A day of the new calendar with no partner is invented if it directly follows a day with a kept
// step, or another invented day. With `fill`, it gets a copy of each step of the last kept day
// before it.
//
// With or without filling, this is for daily or finer steps. A monthly or yearly step may be
// dropped or change its month, so take those through `convert_lossy` by label instead.
pub restricted fn align_lossy(
  steps: [Timestamp],
  to: Calendar,
  pairing: Pairing,
  fill: Bool,
) -> Alignment fails Problem {
  weakens "Days may be dropped or invented: steps can be left out, shift, be copied, or have a new gap between them."

  claim succeeds == is_axis(steps)
  claim if fails :step_in_another_calendar(at) {
    0 < at < steps.size
      and is_axis(steps[..at])
      and steps[at].date.calendar != steps[0].date.calendar
  }

  claim if fails :step_not_later(at) {
    0 < at < steps.size
      and is_axis(steps[..at])
      and steps[at].date.calendar == steps[0].date.calendar
      and second_number(steps[at]) <= second_number(steps[at - 1])
  }

  claim if fails { fails :step_in_another_calendar(_) | :step_not_later(_) }
  claim if succeeds { keeps_the_paired_steps(steps, result.steps, to, pairing) }
  claim if succeeds {
    reports_the_dropped_steps(steps, result.dropped, to, pairing)
  }

  claim if succeeds {
    reports_the_shifted_steps(steps, result.steps, result.shifts)
  }

  claim if succeeds { runs_forward(result.steps, to) }
  claim if succeeds {
    reports_the_invented_days(steps, result.invented, to, pairing)
  }

  claim if succeeds and fill { fills_the_invented_days(steps, result.steps, to, pairing) }
  claim if succeeds and not fill {
    every new in result.steps { not new.is_copy }
  }

  check_axis(steps)
  first = steps.first() else return Alignment { steps: [], dropped: [], shifts: [], invented: [] }
  kept = kept_steps(steps, to, pairing)
  shifts = shifted_steps(steps, kept)
  (new_steps, invented) = invent_days(kept, first.date.calendar, pairing, fill)
  Alignment { steps: new_steps, dropped: dropped_steps(steps, to, pairing), shifts, invented }
}

fn check_axis(steps: [Timestamp]) fails Problem {
  for index in 1..steps.size {
    if steps[index].date.calendar != steps[0].date.calendar {
      fail :step_in_another_calendar(index)
    }

    if steps[index - 1].seconds_until(steps[index]) <= 0 { fail :step_not_later(index) }
  }
}

fn kept_steps(steps: [Timestamp], to: Calendar, pairing: Pairing) -> List<NewStep> {
  proved require is_axis(steps)

  claim keeps_the_paired_steps(steps, result, to, pairing)
  claim every step in result { step.source < steps.size }
  claim every step in result { not step.is_copy }
  claim sources_rise(result)
  claim runs_forward(result, to)

  var kept = List<NewStep>()
  for source, step in steps {
    if partner(step.date, to, pairing) is some(date) {
      kept.push(NewStep { time: Timestamp { ..step, date }, source, is_copy: false })
    }
  }

  proof sources_rise_with_times(steps, kept, to, pairing)
  kept
}

fn dropped_steps(steps: [Timestamp], to: Calendar, pairing: Pairing) -> List<DroppedStep> {
  claim reports_the_dropped_steps(steps, result, to, pairing)

  var dropped = List<DroppedStep>()
  for index, time in steps {
    if partner(time.date, to, pairing) is none { dropped.push(DroppedStep { index, time }) }
  }

  dropped
}

fn shifted_steps(steps: [Timestamp], kept: [NewStep]) -> List<Shift> {
  // The index below needs a plain `require`, since a user's build can't prove it from a proved one.
  require every step in kept { step.source < steps.size }
  proved require every step in kept { not step.is_copy }
  proved require sources_rise(kept)

  claim reports_the_shifted_steps(steps, kept, result)

  var shifts = List<Shift>()
  for step in kept {
    (before, after) = (steps[step.source].date, step.time.date)
    if before.label() != after.label() { shifts.push(Shift { index: step.source, before, after }) }
  }

  shifts
}

// Returns the new steps and the invented days. Without filling, those steps are just the kept ones.
fn invent_days(
  take kept: List<NewStep>,
  from: Calendar,
  pairing: Pairing,
  fill: Bool,
) -> (List<NewStep>, List<Date>) {
  proved require are_paired_in_order(kept, from, pairing)

  claim if fill { has_the_copies(kept, result.0, from, pairing) } else { result.0 == kept }
  claim times_rise(result.0)
  claim every date in result.1 {
    any step in kept { is_in_gap_after(step.time.date, date, from, pairing) }
  }

  claim every step in kept { has_the_gap_after(step.time.date, result.1, from, pairing) }
  claim dates_rise(result.1)

  days = kept.chunks_by(step => step.time.date)
  proof chunks_are_days(kept)
  var filled = List<NewStep>(), invented = List<Date>()
  for at, day in days {
    invariant every date in invented {
      any i in 0..at { is_in_gap_after(days[i][0].time.date, date, from, pairing) }
    }

    invariant every i in 0..at {
      has_the_gap_after(days[i][0].time.date, invented, from, pairing)
    }

    invariant dates_rise(invented)

    invariant every new in filled {
      any i in 0..at {
        new.time.date == days[i][0].time.date
          or is_in_gap_after(days[i][0].time.date, new.time.date, from, pairing)
      }
    }

    invariant every new in filled { is_kept_or_copied(new, kept, from, pairing) }
    invariant every i in 0..at {
      every step in days[i] {
        if fill { is_filled_from(step, filled, from, pairing) }
      }
    }

    invariant times_rise(filled)

    prove every date in invented { date.day_number() < day[0].time.date.day_number() }
    prove every new in filled { new.time.date.day_number() < day[0].time.date.day_number() }
    gap = unpaired_days_after(day[0].time.date, from, pairing)
    if fill { filled.append(day_with_copies(day, gap)) }
    invented.append(gap)
  }

  (if fill { filled } else { kept }, invented)
}

// Returns a day's steps, and then a copy of them on each of the dates that directly follow it.
fn day_with_copies(day: [NewStep], dates: [Date]) -> List<NewStep> {
  proved require is_one_day(day)
  proved require every i, date in dates {
    date.day_number() == day[0].time.date.day_number() + 1 + i
  }

  claim every new in result { is_step_or_copy(new, day, dates) }
  claim every step in day {
    result.has(step) and every date in dates { result.has(copy_on(step, date)) }
  }

  claim times_rise(result)

  var steps = copy day
  for at, date in dates {
    invariant every new in steps {
      is_step_or_copy(new, day, dates)
        and new.time.date.day_number() <= day[0].time.date.day_number() + at
    }

    steps.append(day.map(step => NewStep {
      ..step,
      time: Timestamp { ..step.time, date },
      is_copy: true,
    }))
  }

  steps
}

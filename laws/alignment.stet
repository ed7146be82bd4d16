// The laws of lining up a time axis with another calendar.

part of proved

// The harm that lining up must never do is to lose a step's data, or to count it twice, without
// saying so.
pub proof fn each_step_is_kept_once_or_dropped(
  steps: [Timestamp],
  to: Calendar,
  pairing: Pairing,
  fill: Bool,
  index: Size,
) {
  require index < steps.size

  claim if modelcal.align_lossy(steps, to, pairing, fill) returns aligned {
    (any new in aligned.steps { new.source == index and not new.is_copy })
      != (any lost in aligned.dropped { lost.index == index })
  }

  claim if modelcal.align_lossy(steps, to, pairing, fill) returns aligned {
    every j, later in aligned.steps {
      every new in aligned.steps[..j] {
        if new.source == index and later.source == index { later.is_copy }
      }
    }
  }

  prove if has_partner(steps[index].date, to, pairing) {
    partner(steps[index].date, to, pairing) is not none
  }

  if modelcal.align_lossy(steps, to, pairing, fill) returns aligned {
    if has_partner(steps[index].date, to, pairing) {
      prove any new in aligned.steps { new.source == index and not new.is_copy }
    }
  }
}

// Nor may it move data to another year or time of day. With the next law, this shows that whole
// years become exactly those whole years.
pub proof fn data_keeps_its_year_and_time_of_day(
  steps: [Timestamp],
  to: Calendar,
  pairing: Pairing,
  fill: Bool,
) {
  claim if modelcal.align_lossy(steps, to, pairing, fill) returns aligned {
    every new in aligned.steps {
      new.time.date.year == steps[new.source].date.year
        and has_same_time_of_day(new.time, steps[new.source])
    }
  }

  if modelcal.align_lossy(steps, to, pairing, fill) returns aligned {
    prove every new in aligned.steps { new.time.date.year == steps[new.source].date.year } by {
      if partner(steps[new.source].date, to, pairing) is some(kept) {
        gap_stays_in_its_year(kept, steps[new.source].date.calendar, pairing)
        day_numbers_are_in_order(kept, new.time.date)
      }
    }
  }
}

// If a time of day is on every day of a year, then after filling it still is.
pub proof fn filling_leaves_no_day_out(
  steps: [Timestamp],
  from: Calendar,
  pairing: Pairing,
  wanted: Timestamp,
) {
  require every date: Date {
    if date.calendar == from and date.year == wanted.date.year {
      steps.has(Timestamp { ..wanted, date })
    }
  }

  claim if modelcal.align_lossy(steps, wanted.date.calendar, pairing, true) returns aligned {
    any new in aligned.steps { new.time == wanted }
  }

  kept = last_paired_day(wanted.date, from, pairing)
  if partner(kept, from, pairing) is some(date) {
    prove partner(date, kept.calendar, pairing) == kept
    prove steps.has(Timestamp { ..wanted, date })
  }
}

pub proof fn lining_up_back_gives_the_kept_steps(
  steps: [Timestamp],
  to: Calendar,
  pairing: Pairing,
  times: [Timestamp],
) {
  require steps.size > 0

  claim if modelcal.align_lossy(steps, to, pairing, false) returns there
      and times == there.steps.map(new => new.time) {
    modelcal.is_axis(times)
  }

  claim if modelcal.align_lossy(steps, to, pairing, false) returns there
      and times == there.steps.map(new => new.time)
      and modelcal.align_lossy(times, steps[0].date.calendar, pairing, false) returns back {
    back.steps.map(new => new.time) == there.steps.map(new => steps[new.source])
  }

  from = steps[0].date.calendar
  if modelcal.align_lossy(steps, to, pairing, false) returns there
      and times == there.steps.map(new => new.time)
      and modelcal.align_lossy(times, from, pairing, false) returns back {
    prove every i, time in times {
      partner(time.date, from, pairing) == steps[there.steps[i].source].date
    }

    paired_steps_keep_their_positions(times, back.steps, from, pairing)
    prove every i, new in back.steps { new.time == steps[there.steps[i].source] }
  }
}

pub proof fn axis_in_the_new_calendar_is_unchanged(
  steps: [Timestamp],
  to: Calendar,
  pairing: Pairing,
  fill: Bool,
) {
  require every step in steps { step.date.calendar == to }

  claim if modelcal.align_lossy(steps, to, pairing, fill) returns aligned {
    aligned.steps.size == steps.size
      and (every i, new in aligned.steps {
        new.time == steps[i] and new.source == i and not new.is_copy
      })
      and aligned.dropped.is_empty()
      and aligned.shifts.is_empty()
      and aligned.invented.is_empty()
  }

  prove every day: Date {
    if day.calendar == to {
      partner(day, to, pairing) == day and has_partner(day, to, pairing)
    }
  }

  if modelcal.align_lossy(steps, to, pairing, fill) returns aligned {
    paired_steps_keep_their_positions(steps, aligned.steps, to, pairing)
    prove every i, new in aligned.steps { new.time == steps[i] }
  }
}

// The rest only helps to prove the laws above.

spec fn last_paired_day(day: Date, other: Calendar, pairing: Pairing) -> Date {
  decreases day.day_of_year()

  claim result.calendar == day.calendar and result.year == day.year
  claim has_partner(result, other, pairing)
  claim result == day or is_in_gap_after(result, day, other, pairing)

  if partner(day, other, pairing) is not none { return day }
  day_number_names_one_date(day)
  last_paired_day(day.minus_days(1) catch _ { never }, other, pairing)
}

proof fn paired_steps_keep_their_positions(
  steps: [Timestamp],
  kept: [NewStep],
  to: Calendar,
  pairing: Pairing,
) {
  require modelcal.is_axis(steps), every step in steps { has_partner(step.date, to, pairing) }
  require modelcal.keeps_the_paired_steps(steps, kept, to, pairing), modelcal.runs_forward(kept, to)
  require every new in kept { not new.is_copy }

  claim kept.size == steps.size and every i, new in kept { new.source == i }

  modelcal.sources_rise_with_times(steps, kept, to, pairing)
  rising_sources_count_up(kept, steps.size)
}

proof fn rising_sources_count_up(kept: [NewStep], size: Int) {
  require size >= 0, every new in kept { new.source < size }
  require every i in 0..size {
    any new in kept { new.source == i }
  }

  require modelcal.sources_rise(kept)
  decreases size

  claim kept.size == size and every i, new in kept { new.source == i }

  if size > 0 { rising_sources_count_up(kept[..kept.size - 1], size - 1) }
}

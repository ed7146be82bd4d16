// The definitions and lemmas that only the proofs about lining up need.

part of modelcal

spec fn are_paired_in_order(kept: [NewStep], from: Calendar, pairing: Pairing) -> Bool {
  times_rise(kept) and every step in kept {
    step.time.date.calendar == kept[0].time.date.calendar
      and has_partner(step.time.date, from, pairing)
  }
}

spec fn has_the_gap_after(kept: Date, dates: [Date], from: Calendar, pairing: Pairing) -> Bool {
  every date: Date {
    if is_in_gap_after(kept, date, from, pairing) { dates.has(date) }
  }
}

spec fn copy_on(step: NewStep, date: Date) -> NewStep {
  NewStep { ..step, time: Timestamp { ..step.time, date }, is_copy: true }
}

spec fn is_step_or_copy(new: NewStep, day: [NewStep], dates: [Date]) -> Bool {
  any step in day {
    new == step or (dates.has(new.time.date) and new == copy_on(step, new.time.date))
  }
}

spec fn is_kept_or_copied(new: NewStep, kept: [NewStep], from: Calendar, pairing: Pairing) -> Bool {
  any step in kept {
    new == step
      or (is_in_gap_after(step.time.date, new.time.date, from, pairing)
        and new == copy_on(step, new.time.date))
  }
}

spec fn is_filled_from(step: NewStep, steps: [NewStep], from: Calendar, pairing: Pairing) -> Bool {
  steps.has(step) and every date: Date {
    if is_in_gap_after(step.time.date, date, from, pairing) { steps.has(copy_on(step, date)) }
  }
}

spec fn has_the_copies(
  kept: [NewStep],
  steps: [NewStep],
  from: Calendar,
  pairing: Pairing,
) -> Bool {
  (every new in steps { is_kept_or_copied(new, kept, from, pairing) })
    and every step in kept { is_filled_from(step, steps, from, pairing) }
}

spec fn is_one_day(day: [NewStep]) -> Bool {
  day.size > 0 and times_rise(day) and every step in day { step.time.date == day[0].time.date }
}

// Moving steps to their partners keeps them in order.
internal proof fn sources_rise_with_times(
  steps: [Timestamp],
  kept: [NewStep],
  to: Calendar,
  pairing: Pairing,
) {
  require is_axis(steps)
  require every new in kept {
    new.source < steps.size and is_moved(steps[new.source], new.time, to, pairing)
  }

  claim sources_rise(kept) == times_rise(kept)

  prove every a in kept {
    every b in kept {
      (a.source < b.source) == (second_number(a.time) < second_number(b.time))
    }
  } by {
    partners_keep_their_order(
      steps[a.source].date,
      steps[b.source].date,
      a.time.date,
      b.time.date,
      pairing,
    )
  }
}

proof fn chunks_are_days(kept: [NewStep]) {
  require times_rise(kept),
    every step in kept { step.time.date.calendar == kept[0].time.date.calendar }
  decreases kept.size

  spec days = kept.chunks_by(step => step.time.date)

  claim every day in days {
    is_one_day(day) and every step in day { kept.has(step) }
  }

  claim every step in kept {
    any day in days { day.has(step) }
  }

  claim every j in 0..days.size {
    every i in 0..j {
      days[i][0].time.date.day_number() < days[j][0].time.date.day_number()
    }
  }

  if kept.size > 0 {
    end = days[0].size
    prove days[0] == kept[..end]
    prove days[1..] == kept[end..].chunks_by(step => step.time.date)
    chunks_are_days(kept[end..])
    prove is_one_day(days[0])
    if end < kept.size {
      day_number_names_one_date(kept[0].time.date)
      prove kept[0].time.date.day_number() < kept[end].time.date.day_number()
    }
  }
}

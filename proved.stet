// The laws that relate several calls. This file is only here for its proofs.

import ./modelcal { Calendar, Date, Keep, NewStep, Pairing, Timestamp, Units }
import ./src/calendars { max_year, month_length }
import ./src/dates { day_number_names_one_date, day_numbers_are_in_order }
import ./src/floats { max_rounded_seconds, nearest_seconds }
import ./src/partners {
  gap_stays_in_its_year, has_partner, is_in_gap_after, partner, partners_keep_their_order,
}
import ./src/syntax
import ./src/units { FixedUnit, has_fixed_length, unit_length }

pub proof fn day_number_round_trips(date: Date) {
  claim Date.from_day_number(date.calendar, date.day_number()) == date

  day_number_names_one_date(date)
}

pub proof fn later_date_has_larger_day_number(a: Date, b: Date) {
  require a.calendar == b.calendar

  claim is_earlier(a, b) == (a.day_number() < b.day_number())
}

// The two laws above would still hold if the count skipped a number. These two leave just one way
// to number the days.
pub proof fn counting_starts_at_year_zero(date: Date) {
  require date.year == 0, date.month == 1, date.day == 1

  claim date.day_number() == 0
}

pub proof fn next_day_counts_one_more(today: Date, tomorrow: Date) {
  require today.calendar == tomorrow.calendar, is_day_after(today, tomorrow)

  claim tomorrow.day_number() == today.day_number() + 1
  claim tomorrow.day_of_year()
    == if tomorrow.year == today.year { today.day_of_year() + 1 } else { 1 }
}

pub proof fn subtracting_days_undoes_adding_them(date: Date, days: Int) {
  claim if date.plus_days(days) returns moved { moved.minus_days(days) == date }
  claim if date.minus_days(days) returns moved { moved.plus_days(days) == date }

  day_number_names_one_date(date)
}

pub proof fn adding_the_days_between_reaches_the_other_date(start: Date, end: Date) {
  require start.calendar == end.calendar

  claim start.plus_days(start.days_until(end)) == end

  day_number_names_one_date(end)
}

// Clamping never makes two dates change places, as it would if it spilled into the next month.
pub proof fn adding_months_keeps_the_order(a: Date, b: Date, months: Int) {
  require a.calendar == b.calendar, is_earlier(a, b)

  claim if a.plus_months(months) returns from_a and b.plus_months(months) returns from_b {
    not is_earlier(from_b.date(), from_a.date())
  }
}

pub proof fn only_a_clamped_sum_cannot_be_undone(date: Date, months: Int) {
  claim if date.plus_months(months) returns landing {
    (landing is :exact(_)) == (landing.date().minus_months(months).date() == date)
  }
}

pub proof fn decoded_count_encodes_back(units: Units, count: Int) {
  claim if units.decode(count) returns time { units.encode(time) == count }
}

pub proof fn larger_count_decodes_later(units: Units, smaller: Int, larger: Int) {
  require smaller < larger

  claim if units.decode(smaller) returns first and units.decode(larger) returns second {
    first.seconds_until(second) > 0
  }

  if units.decode(smaller) returns first and units.decode(larger) returns second {
    day_numbers_are_in_order(first.date, second.date)
  }
}

// The harm that counting months must never do is to move the day or the time without saying so.
pub proof fn months_keep_the_day_and_time(units: Units, count: Int, float: F64) {
  require units.unit is :months | :years

  claim if units.decode(count) returns time {
    time.date.day == units.epoch.date.day and modelcal.has_same_time_of_day(time, units.epoch)
  }

  claim if units.decode_rounded(float) returns time {
    time.date.day == units.epoch.date.day and modelcal.has_same_time_of_day(time, units.epoch)
  }
}

pub proof fn decoded_float_of_months_encodes_back(units: Units, count: F64) {
  require units.unit is :months | :years

  claim if units.decode_rounded(count) returns time { units.encode_rounded(time) == count }

  to_int_truncates(count)
}

pub proof fn encoded_timestamp_decodes_back(units: Units, time: Timestamp) {
  claim if units.encode(time) returns count { units.decode(count) == time }

  day_number_names_one_date(time.date)
}

pub proof fn encoded_float_decodes_back(units: Units, time: Timestamp) {
  claim if units.encode_rounded(time) returns count { units.decode_rounded(count) == time }

  day_number_names_one_date(time.date)
  if not has_fixed_length(units.unit) and units.encode(time) returns whole {
    float_holds_a_count_of_months(whole)
  }
}

proof fn float_holds_a_count_of_months(count: Int) {
  require -24 * (max_year + 1) <= count <= 24 * (max_year + 1)

  claim F64(count).is_finite() and F64(count).to_int() == count
  claim F64(count).trunc() == F64(count)

  to_int_truncates(F64(count))
}

proof fn to_int_truncates(number: F64) {
  claim if number.to_int() is some(whole) { number.trunc() == F64(whole) }
}

// Encoding never fails this near. NOTES.md promises that for ten times as far, where it's only
// tested. The prover allows for a rounding in each conversion between Int and F64, though those are
// exact here.
pub proof fn timestamp_survives_as_a_float(units: Units, time: Timestamp) {
  require has_fixed_length(units.unit), time.date.calendar == units.epoch.date.calendar
  require units.epoch.seconds_until(time).abs() <= 10_000_000 * 366 * 86_400

  claim units.decode_rounded(units.encode_rounded(time)) == time

  elapsed = units.epoch.seconds_until(time)
  count_rounds_back(elapsed, units.unit)
  day_number_names_one_date(time.date)
}

proof fn count_rounds_back(seconds: Int, unit: FixedUnit) {
  require -10_000_000 * 366 * 86_400 <= seconds <= 10_000_000 * 366 * 86_400

  claim nearest_seconds(F64(seconds) / F64(unit_length(unit)), unit) == seconds

  count = F64(seconds) / F64(unit_length(unit))
  scaled = count * F64(unit_length(unit))
  prove count.abs() <= F64(max_rounded_seconds / unit_length(unit)) by { cases unit }
  prove (scaled - F64(seconds)).abs() <= 0.075 by { cases unit }
  if nearest_seconds(count, unit) is some(nearest) {
    prove scaled.abs() <= 3.2e14
    prove (F64(nearest) - scaled).abs() <= 0.83
    prove nearest == seconds by { cases unit }
  }
}

pub proof fn calendar_text_reads_back(calendar: Calendar) {
  claim Calendar.parse("{calendar}") == calendar
}

pub proof fn date_text_reads_back(date: Date) { claim Date.parse(date.calendar, "{date}") == date }

pub proof fn timestamp_text_reads_back(time: Timestamp) {
  claim Timestamp.parse(time.date.calendar, "{time}") == time
  claim not syntax.has_offset("{time}")

  date = "{time.date}"
  text = "{time}"
  printed_timestamp_is_plain(time)
  prove text.trim() == text
  prove date.trim() == date
  date_text_reads_back(time.date)
  prove syntax.read_label(date) is not none

  // The prover can find these two by itself, but takes several times as long.
  prove syntax.read_timestamp(text) is some(parts)
    and parts.date == date
    and syntax.is_in_utc_at(parts, 3600 * time.hour + 60 * time.minute + time.second)
  prove Timestamp { date: time.date }.plus_seconds(
    3600 * time.hour + 60 * time.minute + time.second
  ) == time by {
    day_number_names_one_date(time.date)
  }
}

proof fn printed_timestamp_is_plain(time: Timestamp) {
  spec text = "{time}"

  claim syntax.is_plain_timestamp(text)
  claim text.bytes[..text.size - 9] == "{time.date}"
  claim syntax.clock_seconds(text.bytes[text.size - 8..])
    == 3600 * time.hour + 60 * time.minute + time.second

  clock = text.bytes[text.size - 8..]

  // Each field is printed in two digits, which read back as its value.
  prove clock[..2] == time.hour.zero_pad(2)
  prove clock[3..5] == time.minute.zero_pad(2)
  prove clock[6..] == time.second.zero_pad(2)
  number_reads_back(time.hour, 2)
  number_reads_back(time.minute, 2)
  number_reads_back(time.second, 2)
}

pub proof fn date_reads_as_its_midnight(date: Date) {
  claim Timestamp.parse(date.calendar, "{date}") == Timestamp { date }
  claim not syntax.has_offset("{date}")

  text = "{date}"
  prove syntax.is_plain_date(text)
  prove text.trim() == text
  date_text_reads_back(date)
  prove syntax.read_label(text) is not none
  day_number_names_one_date(date)
}

pub proof fn units_text_reads_back(units: Units) {
  claim Units.parse(units.epoch.date.calendar, "{units}") == units

  text = "{units}"
  name = units.unit.name
  epoch = if units.epoch == Timestamp { date: units.epoch.date } {
    "{units.epoch.date}"
  } else {
    "{units.epoch}"
  }

  prove text == name.bytes + " since " + epoch.bytes
  prove syntax.is_plain_units(text, name.size)
  prove text.trim() == text
  prove name.lower_ascii() == name
  timestamp_text_reads_back(units.epoch)
  date_reads_as_its_midnight(units.epoch.date)
}

// The harm that a zone must never do on a file's own clock is to move a step. Units are all that
// decoding and encoding go by, so equal ones line up and convert alike.
pub proof fn zone_changes_nothing_on_its_own_clock(units: Units, zone: Str) {
  require zone.size > 0, syntax.is_start_of_zone(zone[0]), not zone[zone.size - 1].is_space()
  require "{units.unit.name} since {units.epoch}{zone}".size <= Size.max_items()

  spec text = "{units.unit.name} since {units.epoch}{zone}"

  claim if Units.parse_local(units.epoch.date.calendar, text) returns local { local == units }

  name = units.unit.name
  plain = "{units.epoch}"
  epoch = "{units.epoch}{zone}"
  prove text == name.bytes + " since " + epoch.bytes
  prove epoch.bytes[..plain.size] == plain
  prove epoch.size > 0 and not epoch[0].is_space() and not epoch[epoch.size - 1].is_space()
  prove syntax.is_plain_units(text, name.size)
  prove text.trim() == text
  prove epoch.trim() == epoch
  prove name.lower_ascii() == name
  printed_timestamp_is_plain(units.epoch)
  date_text_reads_back(units.epoch.date)
  prove if syntax.read_timestamp(epoch) is some(parts) {
    parts.date == "{units.epoch.date}"
      and parts.second_of_day
        == 3600 * units.epoch.hour + 60 * units.epoch.minute + units.epoch.second
  }

  day_number_names_one_date(units.epoch.date)
}

// So the law above doesn't hold just because `parse_local` refuses every zone.
pub proof fn what_reads_in_utc_reads_on_its_own_clock(calendar: Calendar, text: Str) {
  claim if Units.parse(calendar, text) returns units {
    Units.parse_local(calendar, text) returns local
      and syntax.read_units(text.trim()) is some((_, epoch))
      and (local == units) == not syntax.has_offset(epoch)
  }

  if Units.parse(calendar, text) returns units { day_number_names_one_date(units.epoch.date) }
}

// The harm that a conversion must never do is to change a date, or to merge two, without saying so.
pub proof fn merged_dates_are_reported(series: [Date], to: Calendar, keep: Keep, i: Size, j: Size) {
  require i < j < series.size, series[i].calendar == series[j].calendar, series[i] != series[j]

  claim if modelcal.convert_lossy(series, to, keep) returns converted
      and converted.dates[i] == converted.dates[j] {
    any shift in converted.shifts { shift.index == i or shift.index == j }
  }
}

pub proof fn conversion_keeps_the_order(
  series: [Date],
  to: Calendar,
  keep: Keep,
  i: Size,
  j: Size,
) {
  require i < series.size, j < series.size
  require series[i].calendar == series[j].calendar, is_earlier(series[i], series[j])

  claim if modelcal.convert_lossy(series, to, keep) returns converted {
    not is_earlier(converted.dates[j], converted.dates[i])
  }

  later_date_has_larger_day_number(series[i], series[j])
}

// The harm that lining up must never do is to lose a step's data, or to count it twice, without
// saying so.
pub proof fn each_step_is_kept_once_or_dropped(
  steps: [Timestamp],
  to: Calendar,
  pairing: Pairing,
  fill: Bool,
  index: Size,
) {
  require index < steps.size

  claim if modelcal.align_lossy(steps, to, pairing, fill) returns aligned {
    (any new in aligned.steps { new.source == index and not new.is_copy })
      != (any lost in aligned.dropped { lost.index == index })
  }

  claim if modelcal.align_lossy(steps, to, pairing, fill) returns aligned {
    every j, later in aligned.steps {
      every new in aligned.steps[..j] {
        if new.source == index and later.source == index { later.is_copy }
      }
    }
  }

  prove if has_partner(steps[index].date, to, pairing) {
    partner(steps[index].date, to, pairing) is not none
  }

  if modelcal.align_lossy(steps, to, pairing, fill) returns aligned {
    if has_partner(steps[index].date, to, pairing) {
      prove any new in aligned.steps { new.source == index and not new.is_copy }
    }
  }
}

// Nor may it move data to another year or time of day. With the next law, this shows that whole
// years become exactly those whole years.
pub proof fn data_keeps_its_year_and_time_of_day(
  steps: [Timestamp],
  to: Calendar,
  pairing: Pairing,
  fill: Bool,
) {
  claim if modelcal.align_lossy(steps, to, pairing, fill) returns aligned {
    every new in aligned.steps {
      new.time.date.year == steps[new.source].date.year
        and modelcal.has_same_time_of_day(new.time, steps[new.source])
    }
  }

  if modelcal.align_lossy(steps, to, pairing, fill) returns aligned {
    prove every new in aligned.steps { new.time.date.year == steps[new.source].date.year } by {
      if partner(steps[new.source].date, to, pairing) is some(kept) {
        gap_stays_in_its_year(kept, steps[new.source].date.calendar, pairing)
        day_numbers_are_in_order(kept, new.time.date)
      }
    }
  }
}

// If a time of day is on every day of a year, then after filling it still is.
pub proof fn filling_leaves_no_day_out(
  steps: [Timestamp],
  from: Calendar,
  pairing: Pairing,
  wanted: Timestamp,
) {
  require every date: Date {
    if date.calendar == from and date.year == wanted.date.year {
      steps.has(Timestamp { ..wanted, date })
    }
  }

  claim if modelcal.align_lossy(steps, wanted.date.calendar, pairing, true) returns aligned {
    any new in aligned.steps { new.time == wanted }
  }

  kept = last_paired_day(wanted.date, from, pairing)
  if partner(kept, from, pairing) is some(date) {
    prove partner(date, kept.calendar, pairing) == kept
    prove steps.has(Timestamp { ..wanted, date })
  }
}

spec fn last_paired_day(day: Date, other: Calendar, pairing: Pairing) -> Date {
  decreases day.day_of_year()

  claim result.calendar == day.calendar and result.year == day.year
  claim has_partner(result, other, pairing)
  claim result == day or is_in_gap_after(result, day, other, pairing)

  if partner(day, other, pairing) is not none { return day }
  day_number_names_one_date(day)
  last_paired_day(day.minus_days(1) catch _ { never }, other, pairing)
}

pub proof fn lining_up_back_gives_the_kept_steps(
  steps: [Timestamp],
  to: Calendar,
  pairing: Pairing,
  times: [Timestamp],
) {
  require steps.size > 0

  claim if modelcal.align_lossy(steps, to, pairing, false) returns there
      and times == there.steps.map(new => new.time) {
    modelcal.is_axis(times)
  }

  claim if modelcal.align_lossy(steps, to, pairing, false) returns there
      and times == there.steps.map(new => new.time)
      and modelcal.align_lossy(times, steps[0].date.calendar, pairing, false) returns back {
    back.steps.map(new => new.time) == there.steps.map(new => steps[new.source])
  }

  from = steps[0].date.calendar
  if modelcal.align_lossy(steps, to, pairing, false) returns there
      and times == there.steps.map(new => new.time)
      and modelcal.align_lossy(times, from, pairing, false) returns back {
    prove every i, time in times {
      partner(time.date, from, pairing) == steps[there.steps[i].source].date
    }

    paired_steps_keep_their_positions(times, back.steps, from, pairing)
    prove every i, new in back.steps { new.time == steps[there.steps[i].source] }
  }
}

pub proof fn axis_in_the_new_calendar_is_unchanged(
  steps: [Timestamp],
  to: Calendar,
  pairing: Pairing,
  fill: Bool,
) {
  require every step in steps { step.date.calendar == to }

  claim if modelcal.align_lossy(steps, to, pairing, fill) returns aligned {
    aligned.steps.size == steps.size
      and (every i, new in aligned.steps {
        new.time == steps[i] and new.source == i and not new.is_copy
      })
      and aligned.dropped.is_empty()
      and aligned.shifts.is_empty()
      and aligned.invented.is_empty()
  }

  prove every day: Date {
    if day.calendar == to {
      partner(day, to, pairing) == day and has_partner(day, to, pairing)
    }
  }

  if modelcal.align_lossy(steps, to, pairing, fill) returns aligned {
    paired_steps_keep_their_positions(steps, aligned.steps, to, pairing)
    prove every i, new in aligned.steps { new.time == steps[i] }
  }
}

proof fn paired_steps_keep_their_positions(
  steps: [Timestamp],
  kept: [NewStep],
  to: Calendar,
  pairing: Pairing,
) {
  require modelcal.is_axis(steps), every step in steps { has_partner(step.date, to, pairing) }
  require modelcal.keeps_the_paired_steps(steps, kept, to, pairing), modelcal.runs_forward(kept, to)
  require every new in kept { not new.is_copy }

  claim kept.size == steps.size and every i, new in kept { new.source == i }

  modelcal.sources_rise_with_times(steps, kept, to, pairing)
  rising_sources_count_up(kept, steps.size)
}

proof fn rising_sources_count_up(kept: [NewStep], size: Int) {
  require size >= 0, every new in kept { new.source < size }
  require every i in 0..size {
    any new in kept { new.source == i }
  }

  require modelcal.sources_rise(kept)
  decreases size

  claim kept.size == size and every i, new in kept { new.source == i }

  if size > 0 { rising_sources_count_up(kept[..kept.size - 1], size - 1) }
}

spec fn is_earlier(a: Date, b: Date) -> Bool {
  if a.year != b.year { return a.year < b.year }
  if a.month != b.month { a.month < b.month } else { a.day < b.day }
}

spec fn is_day_after(today: Date, tomorrow: Date) -> Bool {
  if today.day < month_length(today.calendar, today.year, today.month) {
    tomorrow.year == today.year and tomorrow.month == today.month and tomorrow.day == today.day + 1
  } else if today.month < 12 {
    tomorrow.year == today.year and tomorrow.month == today.month + 1 and tomorrow.day == 1
  } else {
    tomorrow.year == today.year + 1 and tomorrow.month == 1 and tomorrow.day == 1
  }
}

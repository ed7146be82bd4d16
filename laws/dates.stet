// The laws of day numbers, and of adding days and months.

part of proved

// The laws are written in terms of these definitions.

spec fn is_earlier(a: Date, b: Date) -> Bool {
  if a.year != b.year { return a.year < b.year }
  if a.month != b.month { a.month < b.month } else { a.day < b.day }
}

spec fn is_day_after(today: Date, tomorrow: Date) -> Bool {
  if today.day < month_length(today.calendar, today.year, today.month) {
    tomorrow.year == today.year and tomorrow.month == today.month and tomorrow.day == today.day + 1
  } else if today.month < 12 {
    tomorrow.year == today.year and tomorrow.month == today.month + 1 and tomorrow.day == 1
  } else {
    tomorrow.year == today.year + 1 and tomorrow.month == 1 and tomorrow.day == 1
  }
}

// These are the laws.

pub proof fn day_number_round_trips(date: Date) {
  claim Date.from_day_number(date.calendar, date.day_number()) == date

  day_number_names_one_date(date)
}

pub proof fn later_date_has_larger_day_number(a: Date, b: Date) {
  require a.calendar == b.calendar

  claim is_earlier(a, b) == (a.day_number() < b.day_number())
}

// The two laws above would still hold if the count skipped a number. These two leave just one way
// to number the days.
pub proof fn counting_starts_at_year_zero(date: Date) {
  require date.year == 0, date.month == 1, date.day == 1

  claim date.day_number() == 0
}

pub proof fn next_day_counts_one_more(today: Date, tomorrow: Date) {
  require today.calendar == tomorrow.calendar, is_day_after(today, tomorrow)

  claim tomorrow.day_number() == today.day_number() + 1
  claim tomorrow.day_of_year()
    == if tomorrow.year == today.year { today.day_of_year() + 1 } else { 1 }
}

pub proof fn subtracting_days_undoes_adding_them(date: Date, days: Int) {
  claim if date.plus_days(days) returns moved { moved.minus_days(days) == date }
  claim if date.minus_days(days) returns moved { moved.plus_days(days) == date }

  day_number_names_one_date(date)
}

pub proof fn adding_the_days_between_reaches_the_other_date(start: Date, end: Date) {
  require start.calendar == end.calendar

  claim start.plus_days(start.days_until(end)) == end

  day_number_names_one_date(end)
}

// Clamping never makes two dates change places, as it would if it spilled into the next month.
pub proof fn adding_months_keeps_the_order(a: Date, b: Date, months: Int) {
  require a.calendar == b.calendar, is_earlier(a, b)

  claim if a.plus_months(months) returns from_a and b.plus_months(months) returns from_b {
    not is_earlier(from_b.date(), from_a.date())
  }
}

pub proof fn only_a_clamped_sum_cannot_be_undone(date: Date, months: Int) {
  claim if date.plus_months(months) returns landing {
    (landing is :exact(_)) == (landing.date().minus_months(months).date() == date)
  }
}

// The laws of converting dates to another calendar. `is_earlier` is defined in laws/dates.stet.

part of proved

// The harm that a conversion must never do is to change a date, or to merge two, without saying so.
pub proof fn merged_dates_are_reported(series: [Date], to: Calendar, keep: Keep, i: Size, j: Size) {
  require i < j < series.size, series[i].calendar == series[j].calendar, series[i] != series[j]

  claim if modelcal.convert_lossy(series, to, keep) returns converted
      and converted.dates[i] == converted.dates[j] {
    any shift in converted.shifts { shift.index == i or shift.index == j }
  }
}

pub proof fn conversion_keeps_the_order(
  series: [Date],
  to: Calendar,
  keep: Keep,
  i: Size,
  j: Size,
) {
  require i < series.size, j < series.size
  require series[i].calendar == series[j].calendar, is_earlier(series[i], series[j])

  claim if modelcal.convert_lossy(series, to, keep) returns converted {
    not is_earlier(converted.dates[j], converted.dates[i])
  }

  later_date_has_larger_day_number(series[i], series[j])
}

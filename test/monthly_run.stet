// Takes the monthly time axis of a 100,000-year run through the built package.
import modelcal { Calendar, Units }
import ./checking { check }

fn main() {
  for calendar in Calendar.all {
    months = Units.parse(calendar, "months since 0000-01-16 12:00")
    years = Units.parse(calendar, "years since 0000-01-16 12:00")
    var count = 12 * -50_000
    for year in -50_000..50_000 {
      check(years.decode(year) == months.decode(count), "a year isn't twelve months")
      for month in 1..=12 {
        time = months.decode_rounded(F64(count))
        check(time.date.label() == (year, month, 16) and time.hour == 12, "a step is out of place")
        check(months.encode_rounded(time) == F64(count), "a count didn't encode back")
        count += 1
      }
    }
  }
}

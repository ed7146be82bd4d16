// Takes the daily time axis of a 10,000-year run through the built package.
import modelcal { Date, Units }
import ./checking { check }

const years = 10_000

fn main() {
  units = Units.parse(:day_360, "days since 0001-01-01")
  var dates = List<Date>()
  for day in 0..years * 360 {
    noon = F64(day) + 0.5
    time = units.decode_rounded(noon)
    check(units.encode_rounded(time) == noon, "a count didn't encode back")
    check(Date.parse(:day_360, "{time.date}") == time.date, "a date didn't read back")
    dates.push(time.date)
  }

  by_label = modelcal.convert_lossy(dates, :no_leap, :label)
  check(by_label.shifts.size == 2 * years, "February 29 and 30 should shift each year")

  by_count = modelcal.convert_lossy(dates, :proleptic_gregorian, :day_count(units.epoch.date))
  check(
    by_count.dates.last() == Date.new(:proleptic_gregorian, 9857, 6, 19),
    "the run ends on the wrong date",
  )
}

// A program that uses the package. It reads the time axis of a run with 360-day years, and lines it
// up with a run that has no leap days.
import modelcal { Calendar, Date, Keep, Units }

fn compare_with_no_leap(heading: Str, dates: [Date], keep: Keep)
    uses Console, modelcal.convert_lossy {
  converted = modelcal.convert_lossy(dates, :no_leap, keep)
  Console.print("{heading}: {converted.shifts.size} of {dates.size} dates shifted")
  for shift in converted.shifts { Console.print("  {shift.before} became {shift.after}") }
}

fn main() {
  // A netCDF file has these as its time variable's attributes and values.
  units = Units.parse_local(Calendar.parse("360_day"), "days since 1850-01-01")
  counts = [57.5, 58.5, 59.5, 60.5]

  times = counts.map(count => units.decode_rounded(count))
  for i, time in times { Console.print("{counts[i]} {units} is {time}") }

  dates = times.map(time => time.date)
  compare_with_no_leap("Keeping the labels", dates, :label)
  compare_with_no_leap("Keeping the day count", dates, :day_count(units.epoch.date))

  start = Date.parse(:no_leap, "2000-01-31")
  match start.plus_months(1) {
    :exact(date) => Console.print("A month after {start} is {date}")
    :clamped(date) => Console.print("A month after {start} is clamped to {date}")
  }
}

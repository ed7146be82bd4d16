# modelcal

Date arithmetic in the calendars of climate models, as a Stet package. It reads time units such as
`days since 1850-01-01`, adds and subtracts days and months, counts the days between dates and
prints the results. Moving dates to another calendar drops or invents days, so that has one marked
function of its own, which reports every date that it shifted.

| Calendar | Names in a file | Days in a year |
|-|-|-|
| `:day_360` | `360_day` | 360, with 30 in every month |
| `:no_leap` | `noleap`, `no_leap`, `365_day` | 365 |
| `:all_leap` | `all_leap`, `366_day` | 366 |
| `:proleptic_gregorian` | `proleptic_gregorian` | 365 or 366, by the Gregorian rule in every year |

## Using it
Add it to your project with `stet add DIR climate/modelcal`, where DIR is this folder.

```stet
import climate/modelcal { Calendar, Date, Units }

fn main() {
  units = Units.parse(Calendar.parse("360_day"), "days since 1850-01-01")
  date = units.decode(59).date
  Console.print("{date}")  // 1850-02-30
  Console.print("{date.plus_days(1)}")  // 1850-03-01
  Console.print("{date.days_until(Date.parse(:day_360, "1851-02-30"))}")  // 360
  Console.print("{units.decode_rounded(15.5)}")  // 1850-01-16 12:00:00

  match Date.parse(:no_leap, "2000-01-31").plus_months(1) {
    :exact(landed) => Console.print("{landed}")
    :clamped(landed) => Console.print("clamped to {landed}")  // clamped to 2000-02-28
  }

  converted = modelcal.convert_lossy([date], :no_leap, :label)
  for shift in converted.shifts {
    Console.print("{shift.before} became {shift.after}")  // 1850-02-30 became 1850-02-28
  }
}
```

demo/main.stet is a longer example, which `stet run demo/main.stet` builds and runs.

| Type | Calls |
|-|-|
| `Calendar` | `parse`, `days_in_year`, `days_in_month` |
| `Date` | `new`, `parse`, `label`, `day_of_year`, `day_number`, `from_day_number`, `plus_days`, `minus_days`, `plus_months`, `minus_months`, `days_until` |
| `Timestamp`, a date with a time of day | `parse`, `plus_seconds`, `seconds_until` |
| `Units` | `parse`, `decode` and `encode` for whole counts, and `decode_rounded` and `encode_rounded` for 64-bit floats, to the nearest second |

Each of these prints as text that its `parse` reads. A call that can't give a right answer fails
with a `Problem`, as when a date doesn't exist or two dates are in different calendars. Dates have
no `<`, so compare them with `days_until`, or sort one calendar's by `day_number`. Years run from
-99,999,999,999 to 99,999,999,999, and there is a year 0.

## Converting between calendars
`convert_lossy(dates, to, keep)` returns a date for each one that it's given, and a `Shift` for each
whose year, month or day changed.

- `:label` keeps the year, the month and the day. A day that the new calendar lacks moves to its
  month's last day, so two dates may become the same. A day that only the new calendar has is left
  as a gap, which shifts no date.
- `:day_count(epoch)` keeps the number of days since a date. A daily series stays daily, but its
  dates drift through the seasons.

To keep a file's counts, pass the epoch's date as the file writes it. That's `units.epoch.date`,
unless the units have a zone's offset. `units.epoch` is in UTC, so `1850-01-01 00:00 +01:00` puts it
on the last day of 1849, and counting from there can leave every date a day out.

It converts dates, and knows nothing of their times. If several steps a day land on one date, as
February 28, 29 and 30 may, their times of day repeat and run backward. Use the shifts to find them.

It's a `restricted` function, so a function's `uses` list has to name it, and a program can ban it
with `nobody may use climate/modelcal.convert_lossy` in its limits.

## What's proved
These hold in all four calendars, for every date in the range of years.

- A date exists in its calendar, and its day of the year is between 1 and that year's length.
- Turning a date into a day count and back gives the same date.
- A later date has a larger day count, and the next day's is larger by exactly one.
- Adding n days and then subtracting n days gives the original date. Adding the days between two
  dates to the first gives the second. Counting between two calendars is refused.
- Adding months lands in the right month. It keeps the day, or else gives the month's last day and
  says that it clamped.
- Adding days, months or seconds fails only if the answer is outside the range of years.
- A whole count decodes to exactly that many units after the epoch, and encodes back to itself.
- A conversion keeps the label or the day count as described above, and never makes two dates of
  one calendar change places. It reports exactly the dates that shifted.
- The text that's printed for a calendar, a date, a timestamp or units reads back as the same value.
  A printed date that's read as a timestamp gives that day's midnight.
- Text with a fraction of a second other than zero is never accepted as a timestamp.
- A float decodes to the nearest second. The proof allows half a second for that, plus a nanosecond
  and one part in 10^15 of the time from the epoch, which is 0.03 s after a million years. A finite
  float is refused only if it lands outside the range of years.
- A timestamp that's encoded as an F64 decodes to the same second. That's checked on every call,
  which fails if it wouldn't, and the check always passes within 10 million years of the epoch.
- Nothing in the package panics or overflows.

These are only tested:

- That the printed text looks as it does above, and the message of each problem.
- Reading spellings that the package doesn't print, such as the other names of calendars and units,
  short fields, a `T` and zones, and refusing text that's malformed.
- That a timestamp can be encoded as a float between 10 and 100 million years from the epoch, and at
  any distance if it was decoded from one.
- That half a second rounds away from the epoch, and that a whole float decodes exactly however
  large it is.
- That Gregorian dates agree with the standard library's.

The compiler refuses code that sets a date's `calendar`, compares dates with `<`, or leaves
`convert_lossy` out of a `uses` list. test/misuse.sh checks that it still does. But a day number, a
count or a date's text doesn't carry its calendar, so nothing stops you from reading it in another.

The month that you pass to `days_in_month`, and the time of day in a `Timestamp` that you build
yourself, are checked at run time, and your code panics if they're out of range.

# modelcal

Climate models stamp their output in calendars where every month has thirty days, or February never
has a 29th, or always has one. This Stet package does date arithmetic in those calendars, and takes
a run from one of them to another so that it can be compared with other runs. It reads time units
such as `days since 1850-01-01`, adds and subtracts days and months, counts the days between dates
and prints the results. It doesn't open files, so you give it the text and numbers from one.

Changing calendar drops or invents days. So only two marked functions do it, `align_lossy` and
`convert_lossy`, and both report every date that they shifted.

| Calendar | Names in a file | Days in a year |
|-|-|-|
| `:day_360` | `360_day` | 360, with 30 in every month |
| `:no_leap` | `noleap`, `no_leap`, `365_day` | 365 |
| `:all_leap` | `all_leap`, `366_day` | 366 |
| `:proleptic_gregorian` | `proleptic_gregorian` | 365 or 366, by the Gregorian rule in every year |

The date arithmetic and both ways of changing calendar are proved. Most spellings of text, some
details of floats, the messages and the speed are only tested. [What's proved](#whats-proved) and
[What's only tested](#whats-only-tested) draw the line exactly.

## Taking a file to another calendar
Add the package to your project with `stet add DIR climate/modelcal`, where DIR is this folder. Then
put this program in src/main.stet, and run it with `stet run`. It takes three days of temperatures
from the 360-day calendar to the Gregorian one.

```stet
import climate/modelcal { Calendar, Units }

fn main() {
  // These come from the file.
  calendar = Calendar.parse("360_day")
  units_text = "days since 1850-01-01"
  counts = [28.5, 29.5, 30.5]
  temperatures = [271.3, 272.8, 270.1]

  units = Units.parse_local(calendar, units_text)
  steps = counts.map(count => units.decode_rounded(count))
  aligned = modelcal.align_lossy(steps, :proleptic_gregorian, :label, fill: true)

  new_units = Units.parse_local(:proleptic_gregorian, units_text)
  new_counts = aligned.steps.map(step => new_units.encode_rounded(step.time))
  new_temperatures = aligned.steps.map(step => temperatures[step.source])
  Console.print("{new_counts}")  // [28.5, 29.5, 30.5, 31.5]
  Console.print("{new_temperatures}")  // [271.3, 272.8, 272.8, 270.1]

  for step in aligned.dropped { Console.print("dropped {step.time}") }
  for shift in aligned.shifts { Console.print("{shift.before} became {shift.after}") }
  for date in aligned.invented { Console.print("invented {date}") }  // invented 1850-01-31
}
```

The program decodes the file's counts into timestamps, lines those up with the new calendar, and
encodes the new steps. Each new step's `source` says which old step's data it takes. January 31 is
new, so it gets a copy of January 30. For counts that are integers, use `decode` and `encode`.

Choose the calls by what your file holds.

- **Line up daily or finer steps,** with `align_lossy`, as above.
  [How lining up works](#how-lining-up-works) has its choices and its rules.
- **Convert monthly or yearly steps by label,** with `convert_lossy`, as
  [Monthly and yearly files](#monthly-and-yearly-files) shows. Don't line them up, with or without
  filling. Lining up goes by the day that a step is stamped on, and a stamp doesn't say what period
  it stands for. So a monthly or yearly mean may be dropped, moved to another month or copied, and
  the call still succeeds.
- **Read both the old units and the new with `Units.parse_local`** whenever you line up or convert.
  It keeps data on the file's own days if the units have a zone. `Units.parse` gives UTC, which is
  for comparing the instants of different files. See [Files with a zone](#files-with-a-zone).

Check these before you rely on the answer.

- **The new units have to be in the file's zone,** if it has one. They can have any epoch, and need
  another if the new calendar lacks the file's.
- **A 32-bit float count is widened silently,** so it may decode to another time than the file
  meant. In noleap `days since 1850-01-01`, 60,000 days and one hour decodes to 2014-05-21 01:00:00
  from a 64-bit float, but to 01:01:53 from a 32-bit one.
- **A step that's stamped at the end of its interval may be paired by the next day,** so move it
  back first. See [Steps that are stamped at their ends](#steps-that-are-stamped-at-their-ends).
- **Filling from a partial day copies only that day's times, and the hole isn't reported.** If a
  six-hourly run starts at noon on January 30, an invented January 31 gets only 12:00 and 18:00.
- **A program that begins with `must not panic` needs `temperatures.get(step.source)`** in place of
  `temperatures[step.source]`, since its own indexes have to be proved too.

## How lining up works
`align_lossy(steps, to, pairing, fill)` takes a run's timestamps to another calendar, and says which
step's data goes with each new one. It's only for daily or finer steps.

A day has at most one partner in the other calendar, in the same year. Days begin at midnight on the
steps' clock, which is the file's own with `Units.parse_local`, and UTC with `Units.parse`.

- `:label` pairs the days that have the same month and day. Nothing is clamped.
- `:place_in_year` stretches the 360-day year to the other year's length, and pairs each of its days
  with the day in which its noon then falls. The five or six days left over are the same in both
  directions. Unless exactly one of the two calendars is `360_day`, it's the same as `:label`.

A step moves to its day's partner and keeps its time of day. If its day has none, it's dropped.

A day of the new calendar with no partner is *invented* if it directly follows a day with a kept
step, or another invented day, even at the end of the axis. Without filling, it stays empty. With
filling, it gets a copy of every step of the last kept day before it, at the same times of day, even
if those cover only a part of the day. A hole that the input already had is neither reported nor
filled.

The answer has four lists, each in order. Positions count from 0.

| List | What it holds | Fields |
|-|-|-|
| `steps` | The new steps | `time`, `source`, which is the position of the input step whose data it takes, and `is_copy` |
| `dropped` | The steps that were dropped | `index`, which is its position, and `time` |
| `shifts` | The kept steps whose year, month or day changed, and no copies | `index`, and the dates `before` and `after` |
| `invented` | The invented days, whether or not they were filled | Each is a `Date` |

The call fails with `:step_in_another_calendar(position)` or `:step_not_later(position)` at the
first step that isn't in the first one's calendar, or isn't later than the one before it. An empty
axis gives an empty answer, and one that's already in the new calendar comes back unchanged.

### Steps that are stamped at their ends
If daily means are stamped at the next midnight, the step on February 29 holds February 28's data.
Lining it up with noleap as it is would drop that, and keep the leap day's data in its place. So
move each step back by its interval, line the steps up, and move the new ones forward again.

```stet
import climate/modelcal { Calendar, Units }

fn main() {
  // These come from the file. They're the means of February 28, February 29 and March 1.
  units = Units.parse_local(Calendar.parse("proleptic_gregorian"), "days since 2000-02-28")
  counts = [1, 2, 3]
  interval_seconds = 86_400

  starts = counts.map(count => units.decode(count).plus_seconds(-interval_seconds))
  aligned = modelcal.align_lossy(starts, :no_leap, :label, fill: false)
  ends = aligned.steps.map(step => step.time.plus_seconds(interval_seconds))
  Console.print("{ends}")  // [2000-03-01 00:00:00, 2000-03-02 00:00:00]
  Console.print("from {aligned.steps.map(step => step.source)}")  // from [0, 2]
}
```

## How converting works
`convert_lossy(dates, to, keep)` returns a date for each one that it's given, and a `Shift` for each
whose year, month or day changed.

- `:label` keeps the year, the month and the day. A day that the new calendar lacks moves to its
  month's last day, so two dates may become the same. A day that only the new calendar has is left
  as a gap, which shifts no date.
- `:day_count(epoch)` keeps the number of days since a date. A daily series stays daily, but its
  dates drift through the seasons.

To keep a file's counts of days or shorter units, read its units with `Units.parse_local`, decode
the dates with those, and pass `units.epoch.date`. See [Files with a zone](#files-with-a-zone).
Counts of months or years go by the label, so use `:label` for those.

It converts dates, and knows nothing of their times. If several steps a day land on one date, as
February 28, 29 and 30 may, their times of day repeat and run backward. To compare runs of daily or
finer steps, line up the axis instead.

## Monthly and yearly files
### Taking one to another calendar
Convert its dates by `:label`, and give each its time of day back. Every step keeps its year, its
month and its position, so the data needn't move. A day that the new month lacks becomes that
month's last, and is reported as shifted. This works whichever unit the file counts in.

```stet
import climate/modelcal { Calendar, Timestamp, Units }

fn main() {
  // These come from the file. Its steps are at noon on the last day of each month.
  calendar = Calendar.parse("noleap")
  units_text = "days since 1850-01-01"
  counts = [30.5, 58.5, 89.5]

  units = Units.parse_local(calendar, units_text)
  steps = counts.map(count => units.decode_rounded(count))
  converted = modelcal.convert_lossy(steps.map(time => time.date), :day_360, :label)

  var times = List<Timestamp>()
  for i, date in converted.dates { times.push(Timestamp { ..steps[i], date }) }
  Console.print("{times}")  // [1850-01-30 12:00:00, 1850-02-28 12:00:00, 1850-03-30 12:00:00]
  Console.print("shifted {converted.shifts.map(shift => shift.index)}")  // shifted [0, 2]

  new_units = Units.parse_local(:day_360, units_text)
  Console.print("{times.map(time => new_units.encode_rounded(time))}")  // [29.5, 57.5, 89.5]
}
```

The file's own units won't do for the new counts if the new calendar lacks their epoch, as 360_day
lacks that of `years since 1850-12-31`, or if they count months or years and a step isn't on the
epoch's day. Those calls fail. Count in days instead, from an epoch that the new calendar has, and
in the file's zone.

### Counting in months or years
Units may be `months` or `years`, as well as `days`, `hours`, `minutes` and `seconds`. These are
calendar months, so a count of n is the epoch with n months added, at the same time of day. A year
is twelve months, and a count may be negative.

```stet
import climate/modelcal { Calendar, Timestamp, Units }

fn main() {
  // These come from the file.
  calendar = Calendar.parse("noleap")
  units = Units.parse(calendar, "months since 1850-01-01")
  counts = [0.0, 1.0, 1979.0]

  dates = counts.map(count => units.decode_rounded(count).date)
  Console.print("{dates}")  // [1850-01-01, 1850-02-01, 2014-12-01]
  Console.print("{units.encode(Timestamp.parse(calendar, "1849-12-01"))}")  // -1
}
```

These two units have limits that the others don't.

- **Counts are whole, even as floats.** `decode_rounded` refuses any fraction with
  `:fractional_count`, in every calendar, since readers disagree about what half a month is.
  `encode` and `encode_rounded` fail with `:not_a_whole_number` unless some count decodes to the
  timestamp.
- **A zone's offset has to be zero.** `Units.parse` and `Units.parse_local` refuse any other with
  `:offset_not_zero`, since the epoch's day of the month may be another in UTC.
- **A day is never clamped silently.** If a count lands in a month that lacks the epoch's day,
  decoding it fails with `:would_clamp(time)`. So in `months since 1850-01-31`, 2 is March 31, but 1
  fails. To read such a file, catch the problem and take its `time`, which is on the month's last
  day. No count encodes that time. An epoch on one of the first 28 days never meets this.

```stet
time = units.decode(count) catch :would_clamp(clamped) { clamped }
```

## Files with a zone
There are two ways to read units such as `days since 1850-01-01 00:00 +01:00`. They refuse the same
malformed zones, and give the same units if there's no zone or its offset is zero.

| Call | Days begin at midnight | The 360_day count 0 is |
|-|-|-|
| `Units.parse` | in UTC | 1849-12-30 23:00:00 |
| `Units.parse_local` | in the units' zone, on the file's own clock | 1850-01-01 00:00:00, as it's written |

**To line a file up or convert its dates, use `parse_local` for both the old units and the new.**
Its counts then go just where they would if its units had no zone. With `parse`, the days that are
paired or counted are UTC's, so data can move to another of the file's days with no shift reported.

```stet
import climate/modelcal { Calendar, Units }

fn main() {
  // These come from the file.
  calendar = Calendar.parse("360_day")
  units_text = "days since 1850-01-01 00:00 +01:00"
  counts = [0, 1, 2, 9]

  units = Units.parse_local(calendar, units_text)
  steps = counts.map(count => units.decode(count))
  aligned = modelcal.align_lossy(steps, :no_leap, :label, fill: false)

  new_units = Units.parse_local(:no_leap, units_text)
  new_counts = aligned.steps.map(step => new_units.encode(step.time))
  Console.print("{new_counts} {units_text}")  // [0, 1, 2, 9] days since 1850-01-01 00:00 +01:00

  // Or keep the day count from the file's epoch.
  dates = steps.map(time => time.date)
  converted = modelcal.convert_lossy(dates, :no_leap, :day_count(units.epoch.date))
  Console.print("{converted.dates}")  // [1850-01-01, 1850-01-02, 1850-01-03, 1850-01-10]
}
```

**Don't mix a file's own clock with times in UTC or another zone.** Units, timestamps and dates
don't carry their zone, so nothing stops you, and the answer is out by the offset or by a day. That
goes for the units from `parse_local`, their epoch, what they decode, and all that you get by lining
that up or converting it.

- Don't compare those times with others, count between them or put them in one axis, unless the
  others are on the same clock. `Units.parse` gives UTC, and so does `Timestamp.parse` of text with
  a zone. To compare the instants of files in different zones, read both with `Units.parse`.
- Encode them only with units that `parse_local` read from text with the same offset, and give those
  units no time in UTC.
- Store new counts under the text that you read their units from. Don't use `"{new_units}"`, which
  has no zone, so that a reader would take it for UTC. A printed timestamp has none either.

## Dates, timestamps and counts
This program decodes counts, does arithmetic within one calendar, and converts a single date.

```stet
import climate/modelcal { Calendar, Date, Units }

fn main() {
  units = Units.parse(Calendar.parse("360_day"), "days since 1850-01-01")
  date = units.decode(59).date
  Console.print("{date}")  // 1850-02-30
  Console.print("{date.plus_days(1)}")  // 1850-03-01
  Console.print("{date.days_until(Date.parse(:day_360, "1851-02-30"))}")  // 360
  Console.print("{units.decode_rounded(15.5)}")  // 1850-01-16 12:00:00

  match Date.parse(:no_leap, "2000-01-31").plus_months(1) {
    :exact(landed) => Console.print("{landed}")
    :clamped(landed) => Console.print("clamped to {landed}")  // clamped to 2000-02-28
  }

  converted = modelcal.convert_lossy([date], :no_leap, :label)
  for shift in converted.shifts {
    Console.print("{shift.before} became {shift.after}")  // 1850-02-30 became 1850-02-28
  }
}
```

demo/main.stet is a longer example, which `stet run demo/main.stet` builds and runs.

| Type | Calls |
|-|-|
| `Calendar` | `parse`, `days_in_year`, `days_in_month` |
| `Date` | `new`, `parse`, `label`, `day_of_year`, `day_number`, `from_day_number`, `plus_days`, `minus_days`, `plus_months`, `minus_months`, `days_until` |
| `Timestamp`, a date with a time of day | `parse`, `plus_seconds`, `seconds_until` |
| `Units` | `parse`, `parse_local` for a file's own clock, `decode` and `encode` for whole counts, and `decode_rounded` and `encode_rounded` for 64-bit floats, to the nearest second unless they count months or years |

Each of these prints as text that its `parse` reads. A call that can't give a right answer fails
with a `Problem`, as when a date doesn't exist or two dates are in different calendars. Dates have
no `<`, so compare them with `days_until`, or sort one calendar's by `day_number`. Years run from
-99,999,999,999 to 99,999,999,999, and there is a year 0.

`encode` fails unless the time is a whole number of units from the epoch. `encode_rounded` fails if
no float would read back as the same second, but with days or shorter units, that never happens
within 100 million years of the epoch.

## Banning the lossy functions
Both are `restricted`, so a function's `uses` list has to name each one that it calls. A program can
ban both in its package.stet. Banning one doesn't ban the other.

A new project's package.stet already has a block that begins with `limits src/main.stet`, and a
second one is an error. So add just this line to that block, indented like the others in it:

```
  nobody may use climate/modelcal.convert_lossy, climate/modelcal.align_lossy
```

## What's proved
The compiler proves these in all four calendars, for every date in the range of years. The claims
about one call are on its function in src/, and those that relate several calls are in laws/.

**Dates**

- A date exists in its calendar, and its day of the year is between 1 and that year's length.
- Turning a date into a day count and back gives the same date.
- A later date has a larger day count, and the next day's is larger by exactly one.
- Adding n days and then subtracting n days gives the original date. Adding the days between two
  dates to the first gives the second. Counting between two calendars is refused.
- Adding months lands in the right month. It keeps the day, or else gives the month's last day and
  says that it clamped.
- Adding days, months or seconds fails only if the answer is outside the range of years.

**Counts**

- An integer count decodes to exactly that many units after the epoch, and encodes back to itself.
  With the same units, a larger integer decodes to a later time. A timestamp can be encoded as an
  integer just when some integer decodes to it.
- A count of months or years keeps the epoch's day and time of day. It fails only if it lands
  outside the range of years, or in a month that lacks that day. In that second case, the problem
  holds the clamped time.
- A float of months or years is refused if it has a fraction. A whole one decodes as its integer
  does, and encodes back to itself. Encoding as a float gives the whole count, or fails if there's
  none.
- A float of days or shorter units decodes to the nearest second, and a finite one is refused only
  if it lands outside the range of years. Beyond half a second, the proof allows an error of a
  nanosecond plus one part in 10^15 of the time from the epoch, which is 0.03 s after a million
  years.
- A timestamp that's encoded as a float decodes to the same second. With days or shorter units,
  that's checked on every call, and the call fails if the check does. The check is proved to pass
  within 10 million years of the epoch.

**Changing calendars**

- A conversion keeps the label or the day count as described above, and never makes two dates of
  one calendar change places. It reports exactly the dates that shifted.
- Lining up an axis fails just when a step is in another calendar or isn't later than the one before
  it, and gives the first such position. Otherwise it pairs, moves, drops, invents and fills as
  described above, and reports exactly the dropped steps, shifts, copies and invented days, in
  order.
- When an axis is lined up, each step is either kept once or reported as dropped, and the new steps
  run strictly forward. No data moves to another year or time of day. With filling, a time of day
  that's on every day of a year is on every day of that year in the new calendar.
- Lining an axis up without filling, and the result back in the same way, gives exactly the steps
  that were kept. An axis that's already in the new calendar comes back unchanged.

**Text**

- The text that's printed for a calendar, a date, a timestamp or units reads back as the same value.
  A printed date that's read as a timestamp gives that day's midnight.
- `Timestamp.parse` never accepts a fraction of a second other than zero. `Units.parse` reads its
  epoch with the same code, as does `Units.parse_local`, but the proof doesn't cover that step.
- If `Units.parse_local` accepts units that are spelled like `days since 1850-01-01 00:00:00`, with
  any offset after them, it gives that very unit and epoch. So the offset can't change how their
  counts decode, line up or convert. Other spellings are only tested.
- `Units.parse_local` accepts all that `Units.parse` does, and the two give the same units just when
  the offset that was read is zero.

**Panics**

- Nothing in the package panics or overflows. But your own code panics if it passes `days_in_month`
  a month that's out of range, or builds a `Timestamp` with an impossible time of day.

## What's only tested
These are checked on examples and generated inputs, and not for every input.

- Text means what it should. For example, `noleap` names the 365-day calendar, and the month comes
  before the day. The proofs show only that reading undoes printing.
- Each problem has the right message, and the range of years ends where this page says.
- Spellings that the package doesn't print are read, such as the other names of calendars and units,
  short fields, a `T` and zones. Text that's malformed is refused.
- A zone's offset is refused with months and years, and a whole float of them fails with the same
  problem as its integer.
- A timestamp can be encoded as a float of days or shorter units between 10 and 100 million years
  from the epoch, and at any distance if it was decoded from one.
- Half a second rounds away from the epoch, and a whole float of days or shorter units decodes
  exactly however large it is.
- The programs on this page print what they say, and its way of converting a monthly or yearly axis
  gives each step its time of day back.
- Gregorian dates agree with the standard library's.
- A program that begins with `must not panic` is released, whichever of the package's calls it
  makes. slow/no_panic.sh, which is run by hand, releases one that makes them all.
- Lining up is quick, both for 165 years of hourly steps, which take seconds at most, and for a few
  steps that are far apart.

The compiler refuses code that sets a date's `calendar`, compares dates with `<`, or leaves
`convert_lossy` or `align_lossy` out of a `uses` list. test/misuse.sh checks that it still does. But
a day number, a count or a date's text doesn't carry its calendar, so nothing stops you from reading
it in another.

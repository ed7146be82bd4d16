// Whole jobs, from a file's counts to new ones, done as README.md says.

fn read_file(calendar: Calendar, text: Str, counts: [Int]) -> List<Timestamp> {
  file = Units.parse_local(calendar, text)
  counts.map(count => file.decode(count))
}

fn Alignment.counts(self, text: Str) -> List<Int> {
  @steps.map(step => Units.parse_local(step.time.date.calendar, text).encode(step.time))
}

// test/readme.sh runs README.md's own copy of this job. This one holds the answer still when that
// page is rewritten, and is the only job here with floats and data.
test "a file's float counts become counts in the new calendar, with their data" {
  text = "days since 1850-01-01"
  (units, new_units) =
    (Units.parse_local(:day_360, text), Units.parse_local(:proleptic_gregorian, text))
  temperatures = [271.3, 272.8, 270.1]
  steps = [28.5, 29.5, 30.5].map(count => units.decode_rounded(count))
  aligned = align_lossy(steps, :proleptic_gregorian, :label, fill: true)
  expect aligned.steps.map(step => new_units.encode_rounded(step.time)) == [28.5, 29.5, 30.5, 31.5]
  expect aligned.steps.map(step => temperatures[step.source]) == [271.3, 272.8, 272.8, 270.1]
  expect aligned.invented == [Date.new(:proleptic_gregorian, 1850, 1, 31)]
}

const ahead_of_utc = "days since 1850-01-01 00:00 +01:00"

test "a file with a zone keeps each day's data on that day" {
  aligned = align_lossy(read_file(:day_360, ahead_of_utc, [0, 1, 2]), :no_leap, :label, fill: false)
  expect aligned.counts(ahead_of_utc) == [0, 1, 2]
  expect aligned.dropped.is_empty() and aligned.shifts.is_empty() and aligned.invented.is_empty()
}

test "a file with a zone has its own days dropped and filled" {
  steps = read_file(:day_360, ahead_of_utc, [29, 30, 57, 58, 59, 60])
  aligned = align_lossy(steps, :no_leap, :label, fill: true)
  expect aligned.counts(ahead_of_utc) == [29, 30, 31, 58, 59]
  expect aligned.steps.map(step => step.source) == [0, 0, 1, 2, 5]
  expect aligned.steps.map(step => step.is_copy) == [false, true, false, false, false]
  expect aligned.dropped.map(step => step.index) == [3, 4]
  expect aligned.shifts.is_empty()
  expect aligned.invented == [Date.new(:no_leap, 1850, 1, 31)]
}

test "a file that's behind UTC loses its own leap day" {
  text = "hours since 2000-02-28 18:00 -06:00"
  steps = read_file(:proleptic_gregorian, text, [0, 24, 48])
  aligned = align_lossy(steps, :no_leap, :label, fill: false)
  expect aligned.steps.map(step => step.source) == [0, 2]
  expect aligned.counts(text) == [0, 24]
  expect aligned.dropped.map(step => step.index) == [1]
}

test "a day count runs from the epoch of a file with a zone" {
  dates = read_file(:day_360, ahead_of_utc, [9, 59]).map(time => time.date)
  epoch = Units.parse_local(:day_360, ahead_of_utc).epoch.date
  converted = convert_lossy(dates, :no_leap, :day_count(epoch))
  expect converted.dates.map(date => "{date}") == ["1850-01-10", "1850-03-01"]
  expect dates.map(date => "{date}") == ["1850-01-10", "1850-02-30"]
  expect converted.shifts.map(shift => shift.index) == [1]
}

test "means that are stamped at their ends lose the leap day's only if they're moved back first" {
  ends = ["2000-02-29", "2000-03-01", "2000-03-02"].map(
    text => Timestamp.parse(:proleptic_gregorian, text)
  )
  expect align_lossy(ends, :no_leap, :label, fill: false).dropped.map(step => step.index) == [0]

  starts = ends.map(time => time.plus_seconds(-86_400))
  aligned = align_lossy(starts, :no_leap, :label, fill: false)
  expect aligned.dropped.map(step => step.index) == [1]
  expect aligned.steps.map(step => "{step.time.plus_seconds(86_400)} from {step.source}")
    == ["2000-03-01 00:00:00 from 0", "2000-03-02 00:00:00 from 2"]
}

type MinutesAhead = Int where -24 * 60 < it < 24 * 60

fn zone_text(minutes: MinutesAhead) -> Text {
  sign = if minutes < 0 { "-" } else { "+" }
  "{sign}{(minutes.abs() / 60).zero_pad(2)}:{(minutes.abs() % 60).zero_pad(2)}"
}

type DayInEveryMonth = Int where 1 <= it <= 28

test "a file's counts line up and convert as they would if its units had no zone" (
  from: Calendar,
  to: Calendar,
  pairing: Pairing,
  fill: Bool,
  year: i16,
  month: Month,
  day: DayInEveryMonth,
  hour: Hour,
  minutes_ahead: MinutesAhead,
) {
  plain = "hours since {year}-{month}-{day} {hour}:00"
  zoned = "{plain} {zone_text(minutes_ahead)}"

  // These cover more than a year, around the epoch and at every hour of the day.
  counts = List.filled_by(800, i => 13 * (i - 400))
  plain_steps = counts.map(count => Units.parse(from, plain).decode(count))
  zoned_steps = read_file(from, zoned, counts)

  aligned = align_lossy(zoned_steps, to, pairing, fill)
  expected = align_lossy(plain_steps, to, pairing, fill)
  expect aligned.counts(zoned)
    == expected.steps.map(step => Units.parse(to, plain).encode(step.time))
  expect aligned == expected

  dates = zoned_steps.map(time => time.date)
  plain_dates = plain_steps.map(time => time.date)
  expect convert_lossy(dates, to, :label) == convert_lossy(plain_dates, to, :label)
  expect convert_lossy(dates, to, :day_count(Units.parse_local(from, zoned).epoch.date))
    == convert_lossy(plain_dates, to, :day_count(Date.new(from, year, month, day)))
}

// Takes a monthly or yearly axis to another calendar.
fn move_long_steps(steps: [Timestamp], to: Calendar) -> (List<Timestamp>, List<Shift>) {
  converted = convert_lossy(steps.map(time => time.date), to, :label)
  var times = List<Timestamp>()
  for i, date in converted.dates { times.push(Timestamp { ..steps[i], date }) }
  (times, converted.shifts)
}

test "a yearly file keeps one step in each year" {
  (stamp, new_stamp, shift_count) = each(("07-02", "07-02", 0), ("12-31", "12-30", 165))
  steps = read_file(:no_leap, "years since 1850-{stamp} 12:00", List.filled_by(165, i => i))
  (times, shifts) = move_long_steps(steps, :day_360)
  expect times.size == 165
  for i, time in times {
    expect time == Timestamp.parse(:day_360, "{1850 + i}-{new_stamp} 12:00")
  }

  expect shifts.size == shift_count
}

test "the first of each month stays in its month, even in a file with a zone" {
  steps = each(
    read_file(:no_leap, "months since 1850-01-01", List.filled_by(12, i => i)),
    read_file(:no_leap, ahead_of_utc, [0, 31, 59, 90, 120, 151, 181, 212, 243, 273, 304, 334]),
  )
  (times, shifts) = move_long_steps(steps, :day_360)
  expect times.map(time => Int(time.date.month)) == [1, 2, 3, 4, 5, 6, 7, 8, 9, 10, 11, 12]
  for i, time in times { expect time == Timestamp.parse(:day_360, "1850-{i + 1}-01") }
  expect shifts.is_empty()
}

test "the last day of each month stays in its month" {
  counts = [30, 58, 89, 119, 150, 180, 211, 242, 272, 303, 333, 364]
  steps = read_file(:no_leap, "days since 1850-01-01 12:00", counts)
  (times, shifts) = move_long_steps(steps, :day_360)
  expect times.size == 12
  for i, time in times {
    expect time == Timestamp.parse(:day_360, "1850-{i + 1}-{if i == 1 { 28 } else { 30 }} 12:00")
  }

  expect shifts.map(shift => shift.index) == [0, 2, 4, 6, 7, 9, 11]
}

test "a monthly or yearly step keeps its month and time of day, whichever day it's stamped on" (
  from: Calendar,
  to: Calendar,
  year: i16,
  hour: Hour,
  minute: MinuteOrSecond,
  second: MinuteOrSecond,
) {
  (months_apart, first_month) = each((1, 1), (12, 2), (12, 7), (12, 12))
  for day in 1..=31 {
    steps = List.filled_by(24, i => {
      first = Date.new(from, year, first_month, 1).plus_months(i * months_apart).date()
      date = first.plus_days(min(day, from.days_in_month(first.year, first.month)) - 1)
      Timestamp { date, hour, minute, second }
    })

    (times, shifts) = move_long_steps(steps, to)
    expect times.size == steps.size
    for i, time in times {
      before = steps[i].date
      expect (time.date.calendar, time.date.year, time.date.month)
        == (to, before.year, before.month)
      expect (time.hour, time.minute, time.second) == (hour, minute, second)
      expect shifts.any(shift => shift.index == i) == (time.date.day != before.day)
    }
  }
}

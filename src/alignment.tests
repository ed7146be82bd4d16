import random
import ./calendars { max_year }
import ./samples { every_noon, whole_year }

fn axis(calendar: Calendar, times: [Str]) -> List<Timestamp> {
  times.map(time => Timestamp.parse(calendar, time))
}

fn Alignment.times(self) -> List<Timestamp> { @steps.map(step => step.time) }

fn Alignment.described(self) -> List<Text> {
  @steps.map(
    step => "{step.time} {if step.is_copy { "copied from" } else { "from" }} {step.source}"
  )
}

fn Alignment.invented_text(self) -> List<Text> { @invented.map(date => "{date}") }

test "by label, the steps of a day that the new calendar lacks are dropped" {
  steps = axis(:day_360, [
    "2001-02-28 00:00", "2001-02-28 12:00", "2001-02-29 00:00", "2001-02-30 12:00",
    "2001-03-01 00:00",
  ])
  aligned = align_lossy(steps, :no_leap, :label, fill: true)
  expect aligned.described()
    == ["2001-02-28 00:00:00 from 0", "2001-02-28 12:00:00 from 1", "2001-03-01 00:00:00 from 4"]
  expect aligned.dropped
    == [DroppedStep { index: 2, time: steps[2] }, DroppedStep { index: 3, time: steps[3] }]
  expect aligned.shifts.is_empty() and aligned.invented.is_empty()
}

test "by place in the year, a 360-day year is spread over a Gregorian one" {
  steps = every_noon(:day_360, 2001, 2001)
  aligned = align_lossy(steps, :proleptic_gregorian, :place_in_year, fill: false)
  expect aligned.steps.size == 360 and aligned.dropped.is_empty()
  expect aligned.described()[59] == "2001-03-02 12:00:00 from 59"
  expect aligned.described()[359] == "2001-12-31 12:00:00 from 359"
  expect aligned.shifts.size == 272
  expect aligned.shifts.has(Shift {
    index: 59,
    before: steps[59].date,
    after: Date.new(:proleptic_gregorian, 2001, 3, 2),
  })
}

test "by place in the year, a leap year loses six days" {
  steps = every_noon(:proleptic_gregorian, 2000, 2000)
  aligned = align_lossy(steps, :day_360, :place_in_year, fill: true)
  expect aligned.times() == every_noon(:day_360, 2000, 2000)
  expect aligned.invented.is_empty()
  expect aligned.dropped.map(step => "{step.index}: {step.time.date}") == [
    "30: 2000-01-31",
    "91: 2000-04-01",
    "152: 2000-06-01",
    "213: 2000-08-01",
    "274: 2000-10-01",
    "335: 2000-12-01",
  ]
}

test "invented days stay empty, or each gets every step of the day before them" {
  steps = axis(:no_leap, ["2001-02-28 06:00", "2001-02-28 18:00", "2001-03-01 06:00"])
  unfilled = align_lossy(steps, :day_360, :label, fill: false)
  expect unfilled.invented_text() == ["2001-02-29", "2001-02-30"]
  expect unfilled.described()
    == ["2001-02-28 06:00:00 from 0", "2001-02-28 18:00:00 from 1", "2001-03-01 06:00:00 from 2"]

  filled = align_lossy(steps, :day_360, :label, fill: true)
  expect filled.invented == unfilled.invented
  expect filled.described() == [
    "2001-02-28 06:00:00 from 0",
    "2001-02-28 18:00:00 from 1",
    "2001-02-29 06:00:00 copied from 0",
    "2001-02-29 18:00:00 copied from 1",
    "2001-02-30 06:00:00 copied from 0",
    "2001-02-30 18:00:00 copied from 1",
    "2001-03-01 06:00:00 from 2",
  ]
}

test "filling from a partial day copies only its times, and the hole isn't reported" {
  steps = axis(:day_360, ["1850-01-30 12:00", "1850-01-30 18:00", "1850-02-01 00:00"])
  aligned = align_lossy(steps, :no_leap, :label, fill: true)
  expect aligned.described() == [
    "1850-01-30 12:00:00 from 0",
    "1850-01-30 18:00:00 from 1",
    "1850-01-31 12:00:00 copied from 0",
    "1850-01-31 18:00:00 copied from 1",
    "1850-02-01 00:00:00 from 2",
  ]
  expect aligned.invented_text() == ["1850-01-31"]
  expect aligned.dropped.is_empty() and aligned.shifts.is_empty()
}

test "a leap day is invented only after a day with a kept step" {
  steps = axis(:no_leap, ["2000-02-28 06:00", "2000-03-01 06:00"])
  aligned = align_lossy(steps, :proleptic_gregorian, :place_in_year, fill: false)
  expect aligned.described() == ["2000-02-28 06:00:00 from 0", "2000-03-01 06:00:00 from 1"]
  expect aligned.invented_text() == ["2000-02-29"]
  expect align_lossy(steps[1..], :proleptic_gregorian, :place_in_year, fill: false).invented
    .is_empty()
}

test "a hole in the input is neither reported nor filled" {
  aligned = align_lossy(axis(:day_360, ["2001-01-29", "2001-02-01"]), :no_leap, :label, fill: true)
  expect aligned.described() == ["2001-01-29 00:00:00 from 0", "2001-02-01 00:00:00 from 1"]
  expect aligned.invented.is_empty()
}

test "a day is invented at the end of the axis, even in the last year" {
  steps = axis(:day_360, ["1850-01-16 00:00", "99999999999-12-30 00:00"])
  aligned = align_lossy(steps, :proleptic_gregorian, :label, fill: true)
  expect aligned.described() == [
    "1850-01-16 00:00:00 from 0",
    "99999999999-12-30 00:00:00 from 1",
    "99999999999-12-31 00:00:00 copied from 1",
  ]
  expect aligned.invented_text() == ["99999999999-12-31"]
}

test "an axis may run from the first day to the last" {
  (from, to) = (each(Calendar.all), each(Calendar.all))
  last_day = Date.new(from, max_year, 12, from.days_in_month(max_year, 12))
  steps = [Timestamp { date: Date.new(from, -max_year, 1, 1) }, Timestamp { date: last_day }]
  expect align_lossy(steps, to, :place_in_year, fill: true).described() == [
    "-99999999999-01-01 00:00:00 from 0",
    "99999999999-12-{if to is :day_360 { 30 } else { 31 }} 00:00:00 from 1",
  ]
}

test "a daily 360-day run from 1850 to 2014 is filled to every Gregorian day" {
  (pairing, counts) =
    each((Pairing.label, (290, 0, 1155)), (Pairing.place_in_year, (0, 43_640, 865)))
  steps = every_noon(:day_360, 1850, 2014)
  aligned = align_lossy(steps, :proleptic_gregorian, pairing, fill: true)
  expect steps.size == 59_400 and aligned.steps.size == 60_265
  expect aligned.times() == every_noon(:proleptic_gregorian, 1850, 2014)
  expect (aligned.dropped.size, aligned.shifts.size, aligned.invented.size) == counts
}

// README.md warns against this, since a monthly step can be dropped or change its month. But
// nothing stops a caller, and where no day is at risk, the answer has to stay right in both units.
test "a monthly axis isn't refused, and is kept if each of its days has a partner" {
  units = Units.parse(:no_leap, "months since 2000-01-01")
  steps = [0, 1, 2].map(count => units.decode(count))
  aligned = align_lossy(steps, :proleptic_gregorian, :label, fill: false)

  days = Units.parse(:proleptic_gregorian, "days since 2000-01-01")
  months = Units.parse(:proleptic_gregorian, "months since 2000-01-01")
  expect aligned.steps.map(step => days.encode(step.time)) == [0, 31, 60]
  expect aligned.steps.map(step => months.encode(step.time)) == [0, 1, 2]
}

test "an empty axis gives an empty answer" {
  expect align_lossy([], each(Calendar.all), each(Pairing.all), each(false, true))
    == Alignment { steps: [], dropped: [], shifts: [], invented: [] }
}

test "an axis that's already in the new calendar comes back unchanged" {
  calendar = each(Calendar.all)
  steps = every_noon(calendar, 2000, 2001)
  aligned = align_lossy(steps, calendar, each(Pairing.all), each(false, true))
  expect aligned.times() == steps
  for index, step in aligned.steps { expect step.source == index and not step.is_copy }
  expect aligned.dropped.is_empty() and aligned.shifts.is_empty() and aligned.invented.is_empty()
}

test "a repeated step is refused, whatever the new calendar is" {
  steps = axis(:no_leap, ["2001-01-01 00:00", "2001-01-02 00:00", "2001-01-02 00:00"])
  expect align_lossy(
    steps,
    each(Calendar.all),
    each(Pairing.all),
    each(false, true),
  ) fails :step_not_later(2)
}

test "a step that runs backward is refused, even if it would be dropped" {
  steps = axis(:day_360, ["2001-02-30 00:00:01", "2001-02-30 00:00:00"])
  expect align_lossy(steps, :no_leap, :label, fill: false) fails :step_not_later(1)
}

test "a step in another calendar is refused as that, whatever its label" {
  steps = axis(:no_leap, ["2001-01-02"]) + axis(:day_360, [each("2001-01-03", "2001-01-01")])
  expect align_lossy(
    steps,
    each(Calendar.all),
    :label,
    fill: false,
  ) fails :step_in_another_calendar(1)
}

test "the first bad step is the one that's reported, whichever way it's bad" {
  (early, late) = (axis(:no_leap, ["2001-01-01"]), axis(:no_leap, ["2001-01-02"]))
  other = axis(:day_360, ["2001-01-03"])
  expect align_lossy(late + early + other, :no_leap, :label, fill: false) fails :step_not_later(1)
  expect align_lossy(
    early + late + other + other,
    :no_leap,
    :label,
    fill: false,
  ) fails :step_in_another_calendar(2)
}

// A slow model, written from the rules. It finds a partner by searching the whole year, and walks
// through every day of the new calendar.

fn model_pairs(a: Date, b: Date, pairing: Pairing) -> Bool {
  if pairing is :label or (a.calendar is :day_360) == (b.calendar is :day_360) {
    return a.label() == b.label()
  }

  (short, long) = if a.calendar is :day_360 { (a, b) } else { (b, a) }
  noon = (F64(short.day_of_year()) - 0.5) / 360.0 * F64(long.calendar.days_in_year(long.year))
  a.year == b.year and F64(long.day_of_year() - 1) <= noon < F64(long.day_of_year())
}

fn model_align(steps: [Timestamp], to: Calendar, pairing: Pairing, fill: Bool) -> Alignment {
  var model = Alignment { steps: [], dropped: [], shifts: [], invented: [] }
  first = steps.first() else return model
  var last_kept = List<Size>()
  for year in first.date.year..=steps[steps.size - 1].date.year + 1 {
    old_days = whole_year(first.date.calendar, year)
    for date in whole_year(to, year) {
      old_day = old_days.first_where(day => model_pairs(day, date, pairing))
      if old_day is some(before) {
        last_kept.clear()
        for index, step in steps {
          if step.date != before { continue }
          last_kept.push(index)
          if before.label() != date.label() {
            model.shifts.push(Shift { index, before, after: date })
          }
        }
      } else if not last_kept.is_empty() {
        model.invented.push(date)
      }

      if old_day is none and not fill { continue }
      for source in last_kept {
        model.steps.push(NewStep {
          time: Timestamp { ..steps[source], date },
          source,
          is_copy: old_day is none,
        })
      }
    }
  }

  for index, time in steps {
    if not model.steps.any(step => step.source == index) {
      model.dropped.push(DroppedStep { index, time })
    }
  }

  model
}

// From one second to a few days, so that an axis has several steps in some days and none in others.
fn uneven_axis(calendar: Calendar, year: Int, seed: u64) -> List<Timestamp> {
  gaps = [1, 3599, 21_600, 21_600, 43_200, 86_400, 86_400, 200_000]
  var rng = random.new(seed), steps = List<Timestamp>()
  var time = Timestamp { date: Date.new(calendar, year, 1, 1).plus_days(rng.below(360)) }
  for _ in 0..rng.below(400) {
    steps.push(time)
    time = time.plus_seconds(gaps[rng.below(gaps.size)])
  }

  steps
}

test "an uneven axis lines up as in the slow model" (
  from: Calendar,
  to: Calendar,
  pairing: Pairing,
  fill: Bool,
  year: i16,
  seed: u64,
) {
  steps = uneven_axis(from, year, seed)
  expect align_lossy(steps, to, pairing, fill) == model_align(steps, to, pairing, fill)
}

test "every day of a common and a leap year lines up as in the slow model" {
  (from, to, pairing) = (each(Calendar.all), each(Calendar.all), each(Pairing.all))
  steps = every_noon(from, 1999, 2000)
  expect align_lossy(steps, to, pairing, fill: true) == model_align(steps, to, pairing, fill: true)
}

test "lining an unfilled axis up back again gives the steps that were kept" (year: i16, seed: u64) {
  (from, to, pairing) = (each(Calendar.all), each(Calendar.all), each(Pairing.all))
  steps = uneven_axis(from, year, seed)
  there = align_lossy(steps, to, pairing, fill: false)
  back = align_lossy(there.times(), from, pairing, fill: false)
  expect back.times() == there.steps.map(step => steps[step.source])
}

fn thrice_daily(calendar: Calendar, first_year: Int, last_year: Int) -> List<Timestamp> {
  every_noon(calendar, first_year, last_year)
    .flat_map(noon => [noon.plus_seconds(-43_200), noon, noon.plus_seconds(43_199)])
}

test "with filling, whole years become those whole years" {
  (from, to, pairing) = (each(Calendar.all), each(Calendar.all), each(Pairing.all))
  (first_year, last_year) = each((-1, 0), (1899, 1900))
  expect align_lossy(thrice_daily(from, first_year, last_year), to, pairing, fill: true).times()
    == thrice_daily(to, first_year, last_year)
}

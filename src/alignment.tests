fn axis(calendar: Calendar, times: [Str]) -> List<Timestamp> {
  times.map(time => Timestamp.parse(calendar, time))
}

fn every_noon(calendar: Calendar, first_year: Int, last_year: Int) -> List<Timestamp> {
  start = Date.new(calendar, first_year, 1, 1)
  var steps = List<Timestamp>()
  for count in 0..start.days_until(Date.new(calendar, last_year + 1, 1, 1)) {
    steps.push(Timestamp { date: start.plus_days(count), hour: 12 })
  }

  steps
}

fn Alignment.times(self) -> List<Timestamp> { @steps.map(step => step.time) }

fn Alignment.described(self) -> List<Text> { @steps.map(step => "{step.time} from {step.source}") }

test "by label, the steps of a day that the new calendar lacks are dropped" {
  steps = axis(:day_360, [
    "2001-02-28 00:00", "2001-02-28 12:00", "2001-02-29 00:00", "2001-02-30 12:00",
    "2001-03-01 00:00",
  ])
  aligned = align_lossy(steps, :no_leap, :label)
  expect aligned.described()
    == ["2001-02-28 00:00:00 from 0", "2001-02-28 12:00:00 from 1", "2001-03-01 00:00:00 from 4"]
  expect aligned.dropped
    == [DroppedStep { index: 2, time: steps[2] }, DroppedStep { index: 3, time: steps[3] }]
  expect aligned.shifts.is_empty()
}

test "by place in the year, a 360-day year is spread over a Gregorian one" {
  steps = every_noon(:day_360, 2001, 2001)
  aligned = align_lossy(steps, :proleptic_gregorian, :place_in_year)
  expect aligned.steps.size == 360 and aligned.dropped.is_empty()
  expect aligned.described()[59] == "2001-03-02 12:00:00 from 59"
  expect aligned.described()[359] == "2001-12-31 12:00:00 from 359"
  expect aligned.shifts.size == 272
  expect aligned.shifts.has(Shift {
    index: 59,
    before: steps[59].date,
    after: Date.new(:proleptic_gregorian, 2001, 3, 2),
  })
}

test "by place in the year, a leap year loses six days" {
  aligned = align_lossy(every_noon(:proleptic_gregorian, 2000, 2000), :day_360, :place_in_year)
  expect aligned.times() == every_noon(:day_360, 2000, 2000)
  expect aligned.dropped.map(step => "{step.index}: {step.time.date}") == [
    "30: 2000-01-31",
    "91: 2000-04-01",
    "152: 2000-06-01",
    "213: 2000-08-01",
    "274: 2000-10-01",
    "335: 2000-12-01",
  ]
}

test "an empty axis gives an empty answer" {
  expect align_lossy([], each(Calendar.all), each(Pairing.all))
    == Alignment { steps: [], dropped: [], shifts: [] }
}

test "an axis that's already in the new calendar comes back unchanged" {
  calendar = each(Calendar.all)
  steps = every_noon(calendar, 2000, 2001)
  aligned = align_lossy(steps, calendar, each(Pairing.all))
  expect aligned.times() == steps
  for index, step in aligned.steps { expect step.source == index }
  expect aligned.dropped.is_empty() and aligned.shifts.is_empty()
}

test "a repeated step is refused, whatever the new calendar is" {
  steps = axis(:no_leap, ["2001-01-01 00:00", "2001-01-02 00:00", "2001-01-02 00:00"])
  expect align_lossy(steps, each(Calendar.all), each(Pairing.all)) fails :step_not_later(2)
}

test "a step that runs backward is refused, even if it would be dropped" {
  steps = axis(:day_360, ["2001-02-30 00:00:01", "2001-02-30 00:00:00"])
  expect align_lossy(steps, :no_leap, :label) fails :step_not_later(1)
}

test "a step in another calendar is refused as that, whatever its label" {
  steps = axis(:no_leap, ["2001-01-02"]) + axis(:day_360, [each("2001-01-03", "2001-01-01")])
  expect align_lossy(steps, each(Calendar.all), :label) fails :step_in_another_calendar(1)
}

test "the first bad step is the one that's reported, whichever way it's bad" {
  (early, late) = (axis(:no_leap, ["2001-01-01"]), axis(:no_leap, ["2001-01-02"]))
  other = axis(:day_360, ["2001-01-03"])
  expect align_lossy(late + early + other, :no_leap, :label) fails :step_not_later(1)
  expect align_lossy(
    early + late + other + other,
    :no_leap,
    :label,
  ) fails :step_in_another_calendar(2)
}

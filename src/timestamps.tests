import ./calendars { max_year }

fn reprinted(text: Str) -> Text { "{Timestamp.parse(:day_360, text)}" }

test "a timestamp's text reads back" (time: Timestamp) {
  expect Timestamp.parse(time.date.calendar, "{time}") == time
}

test "midnight is read however a file spells it" {
  text = each(
    "1850-01-01",
    "1850-1-1 0:0:0",
    "1850-01-01 00",
    "1850-01-01  00:00 ",
    "1850-01-01T00:00:00Z",
    "1850-01-01 00:00:0.0",
    "1850-01-01 UTC",
    "1850-01-01 00:00:00 GMT",
    "1850-1-1 0:00:00 0:00",
    "1850-01-01T00:00:00.000000+00:00",
  )
  expect reprinted(text) == "1850-01-01 00:00:00"
}

test "a zone's offset is taken off in the timestamp's own calendar" {
  expect reprinted("1992-10-8 15:15:42 -6:00") == "1992-10-08 21:15:42"
  expect reprinted("1850-03-01T02:00{each("+05:30", "+0530", " +5:30")}") == "1850-02-30 20:30:00"
  expect reprinted("1850-12-30 23:00 -1") == "1851-01-01 00:00:00"
  expect reprinted("1850-01-01 00:00 -00:30") == "1850-01-01 00:30:00"
}

test "a time that can't be read isn't taken for midnight" {
  time = each(
    "T",
    " noon",
    " 24:00",
    " 12:60",
    " 23:59:60",
    " 12:",
    " 1200",
    " 1:2:3:4",
    " 12.5",
    " 12:30.0",
    " 0:0:0.",
    " 0:0:0.0.0",
    " -6:00",
    " 12 15",
    " 12:00 PM",
    " 12:00 EST",
    " 12:00 +24",
    " 12:00 -+1",
    " 12:00 +é1",
    "12:00",
    " 12:00 UTC+1",
  )
  expect reprinted("1850-01-01{time}") fails :not_a_timestamp(_)
}

expect reprinted("1992-10-8 15:15:42.5") fails :fraction_of_a_second(_)
expect reprinted("1850-01-31 12:00") fails :no_such_date(:day_360, 1850, 1, 31)

test "the seconds from the first timestamp to the last fit in an Int" {
  first = Timestamp { date: Date.new(:all_leap, -max_year, 1, 1) }
  last = Timestamp.parse(:all_leap, "{max_year}-12-31 23:59:59")
  expect first.seconds_until(last) == (2 * max_year + 1) * 366 * 86_400 - 1
  expect first.plus_seconds(first.seconds_until(last)) == last
  expect last.plus_seconds(each(1, Int.max_value(), Int.min_value())) fails :out_of_range
  expect first.plus_seconds(-1) fails :out_of_range
}

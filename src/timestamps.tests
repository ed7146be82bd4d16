import ./calendars { max_year }

fn reprinted(text: Str) -> Text { "{Timestamp.parse(:day_360, text)}" }

test "a timestamp's text reads back" (time: Timestamp) {
  expect Timestamp.parse(time.date.calendar, "{time}") == time
}

test "midnight is read however a file spells it" {
  text = each(
    "1850-01-01",
    "1850-1-1 0:0:0",
    "1850-01-01 00",
    "1850-01-01  00:00 ",
    "1850-01-01T00:00:00Z",
    "1850-01-01 00:00:0.0",
    "1850-01-01 UTC",
    "1850-01-01 00:00:00 GMT",
    "1850-1-1 0:00:00 0:00",
    "1850-01-01T00:00:00.000000+00:00",
  )
  expect reprinted(text) == "1850-01-01 00:00:00"
}

test "a zone's offset is taken off in the timestamp's own calendar" {
  expect reprinted("1992-10-8 15:15:42 -6:00") == "1992-10-08 21:15:42"
  expect reprinted("1850-03-01T02:00{each("+05:30", "+0530", " +5:30")}") == "1850-02-30 20:30:00"
  expect reprinted("1850-12-30 23:00 -1") == "1851-01-01 00:00:00"
  expect reprinted("1850-01-01 00:00 -00:30") == "1850-01-01 00:30:00"
}

test "every way to write a time gives that hour, minute and second" (time: Timestamp) {
  width = each(1, 2)
  hour = time.hour.zero_pad(width)
  minute = time.minute.zero_pad(width)
  second = time.second.zero_pad(width)
  (clock, expected) = each(
    (hour, Timestamp { ..time, minute: 0, second: 0 }),
    ("{hour}:{minute}", Timestamp { ..time, second: 0 }),
    ("{hour}:{minute}:{second}", time),
    ("{hour}:{minute}:{second}.000", time),
  )
  for separator in ["T", " ", "\t "] {
    for zone in ["", "Z", " Z", " UTC", " GMT", "+00", " -0000", " 0:00"] {
      expect Timestamp.parse(time.date.calendar, "\n{time.date}{separator}{clock}{zone} ")
        == expected
    }
  }
}

test "every offset is taken off, however it's written" {
  noon = Timestamp { date: Date.new(:day_360, 1850, 1, 1), hour: 12 }
  (sign, direction) = each(("+", 1), (" +", 1), ("-", -1), (" -", -1))
  for hours in 0..24 {
    for minutes in 0..60 {
      var offsets: List<Text> = [
        "{hours}:{minutes}",
        "{hours.zero_pad(2)}:{minutes.zero_pad(2)}",
        "{hours.zero_pad(2)}{minutes.zero_pad(2)}",
      ]
      if minutes == 0 { offsets.append(["{hours}", hours.zero_pad(2)]) }
      for offset in offsets {
        time = Timestamp.parse(:day_360, "{noon}{sign}{offset}")
        expect time.seconds_until(noon) == direction * (hours * 60 + minutes) * 60
      }
    }
  }
}

test "an offset that can't be read isn't taken for UTC" {
  zone = each(
    "+",
    "-",
    "+1:",
    "+:30",
    "+530",
    "+05300",
    "+0560",
    "+2400",
    "+5:60",
    "+5:30:00",
    "+5.5",
    "0530",
    "5:30",
    "0:01",
    "+1Z",
    "Z+1",
    "ZZ",
  )
  expect reprinted("1850-01-01 12:00:00 {zone}") fails :not_a_timestamp(_)
}

test "a fraction is refused wherever it has a digit other than zero" {
  zeros_before = "0".repeat(each(0, 1, 2, 8, 30))
  zeros_after = "0".repeat(each(0, 1, 30))
  expect reprinted("1850-01-01 12:00:00.{zeros_before}0{zeros_after}") == "1850-01-01 12:00:00"
  for digit in 1..=9 {
    for zone in ["", "Z", " -6:00"] {
      text = "1850-01-01 12:00:00.{zeros_before}{digit}{zeros_after}{zone}"
      expect reprinted(text) fails :fraction_of_a_second(_)
    }
  }
}

test "a time that can't be read isn't taken for midnight" {
  time = each(
    "T",
    " noon",
    " 24:00",
    " 12:60",
    " 23:59:60",
    " 12:",
    " 1200",
    " 1:2:3:4",
    " 12.5",
    " 12:30.0",
    " 0:0:0.",
    " 0:0:0.0.0",
    " -6:00",
    " 12 15",
    " 12:00 PM",
    " 12:00 EST",
    " 12:00 +24",
    " 12:00 -+1",
    " 12:00 +é1",
    "12:00",
    " 12:00 UTC+1",
  )
  expect reprinted("1850-01-01{time}") fails :not_a_timestamp(_)
}

test "a field with three digits is refused, even if its value would fit" {
  text = each(
    "1850-001-01",
    "1850-01-001",
    "1850-1-1 012",
    "1850-1-1 0:030",
    "1850-1-1 0:0:030",
    "1850-1-1 0:0 +001",
  )
  expect reprinted(text) fails :not_a_timestamp(_)
}

test "text that doesn't start with a whole date isn't a timestamp" {
  expect reprinted(
    each("", "UTC", "1850", "1850-01 12:00", "T12:00", "1850-01-01-06")
  ) fails :not_a_timestamp(_)
}

expect reprinted("1992-10-8 15:15:42.5") fails :fraction_of_a_second(_)
expect reprinted("1850-01-31 12:00") fails :no_such_date(:day_360, 1850, 1, 31)

test "the seconds from the first timestamp to the last fit in an Int" {
  first = Timestamp { date: Date.new(:all_leap, -max_year, 1, 1) }
  last = Timestamp.parse(:all_leap, "{max_year}-12-31 23:59:59")
  expect first.seconds_until(last) == (2 * max_year + 1) * 366 * 86_400 - 1
  expect first.plus_seconds(first.seconds_until(last)) == last
  expect last.plus_seconds(each(1, Int.max_value(), Int.min_value())) fails :out_of_range
  expect first.plus_seconds(-1) fails :out_of_range
}

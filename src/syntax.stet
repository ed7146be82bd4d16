// Takes the text of dates, timestamps and units apart. Nothing here knows about calendars.

const word_bytes = ascii_set_where(byte => not byte.is_space())
const date_bytes = ascii_set("0123456789-")
const time_bytes = ascii_set("0123456789:.")

pub type SecondOfDay = Int where 0 <= it < 86_400
pub type Offset = Int where -86_400 < it < 86_400

pub data TimestampParts {
  date: Str,
  second_of_day: SecondOfDay = 0,
  has_fraction: Bool = false,  // A fraction that's all zeros doesn't count.
  seconds_ahead_of_utc: Offset = 0,
}

// Splits YEAR-MONTH-DAY. The year stays as text, since it may have too many digits for an Int.
pub fn read_label(text: Str) -> (Str, Int, Int)? {
  (year_and_month, day) = text.cut_last('-')
  (year, month) = year_and_month.cut_last('-')
  if not is_digits(year.trim_prefix("-")) { return none }
  (year, try read_field(try month), try read_field(try day))
}

// Splits DATE [TIME] [ZONE], where a T or white space comes before the time.
pub fn read_timestamp(text: Str) -> TimestampParts? {
  claim if is_plain_date(text) and read_label(text) is not none {
    result is some(parts) and parts.date == text and is_in_utc_at(parts, 0)
  }

  claim if is_plain_timestamp(text) and read_label(text[..text.size - 9]) is not none {
    result is some(parts)
      and parts.date == text[..text.size - 9]
      and is_in_utc_at(parts, clock_seconds(text.bytes[text.size - 8..]))
  }

  // Whatever zone follows a plain timestamp, its date and time are read as they're written.
  claim every size in 0..text.size {
    if is_plain_timestamp(text.bytes[..size])
        and is_start_of_zone(text[size])
        and result is some(parts) {
      parts.date == text.bytes[..size - 9]
        and parts.second_of_day == clock_seconds(text.bytes[size - 8..size])
    }
  }

  claim if result is some(parts) and has_nonzero_fraction(text) { parts.has_fraction }

  (date, after_date) = split_after(text, date_bytes)
  _ = try read_label(date)
  if is_utc(after_date.trim_start()) { return TimestampParts { date } }

  (time, zone) = split_after(after_date.strip_prefix("T") else after_date.trim_start(), time_bytes)
  (clock, fraction) = time.cut('.')
  if fraction is some(digits) and not (is_digits(digits) and clock.count(":") == 2) { return none }

  TimestampParts {
    date,
    second_of_day: try read_clock(clock),
    has_fraction: fraction is some(digits) and digits.bytes.any(digit => digit != '0'),
    seconds_ahead_of_utc: try read_zone(zone.trim_start()),
  }
}

// Splits UNIT since EPOCH.
pub fn read_units(text: Str) -> (Str, Str)? {
  claim every unit_size in 1..text.size {
    if is_plain_units(text, unit_size) {
      result is some((unit, epoch))
        and unit == text.bytes[..unit_size]
        and epoch == text.bytes[unit_size + 7..]
    }
  }

  (unit, after_unit) = split_after(text, word_bytes)
  (since, epoch) = split_after(after_unit.trim_start(), word_bytes)
  if not since.equals_no_case_ascii("since") or epoch.is_empty() { return none }
  (unit, epoch.trim_start())
}

// Reads HOUR[:MINUTE[:SECOND]].
fn read_clock(text: Str) -> SecondOfDay? {
  claim if is_plain_clock(text) { result == clock_seconds(text) }

  (hour, after_hour) = text.cut(':')
  (minute, second) = (after_hour else "0").cut(':')
  to_second_of_day(hour, minute, second else "0")
}

// Reads a name for UTC, or an offset such as -6, +05:30 or +0530.
fn read_zone(text: Str) -> Int? {
  claim if result is not none {
    every byte in text.bytes { byte != '.' }
  }

  if is_utc(text) { return 0 }
  offset = text.strip_prefix("-") else text.trim_prefix("+")
  (hour, minute) = offset.cut(':')
  seconds = if offset.size == 4 and is_digits(offset) {
    try to_second_of_day(offset.first_bytes(2), offset.last_bytes(2), "0")
  } else {
    try to_second_of_day(hour, minute else "0", "0")
  }

  // Some files write UTC as 0:00. Any other number with no sign could be a part of the time.
  if text.starts_with("-") { return -seconds }
  if text.starts_with("+") or seconds == 0 { seconds } else { none }
}

fn is_utc(zone: Str) -> Bool { zone is "" | "Z" | "UTC" | "GMT" }

fn to_second_of_day(hour: Str, minute: Str, second: Str) -> SecondOfDay? {
  (hours, minutes, seconds) = (try read_field(hour), try read_field(minute), try read_field(second))
  if hours > 23 or minutes > 59 or seconds > 59 { return none }
  3600 * hours + 60 * minutes + seconds
}

// Returns the bytes at the start that are in the set, and the rest.
fn split_after(text: Str, set: AsciiSet) -> (Str, Str) {
  end = text.skip(0, set)
  (text[..end], text[end..])
}

// Reads a number of one or two digits.
fn read_field(text: Str) -> Int? {
  if text.size <= 2 { text.parse_digits(10) } else { none }
}

fn is_digits(text: Str) -> Bool {
  not text.is_empty() and text.bytes.all(byte => byte.is_digit())
}

// These definitions are for the claims above and the laws about text.

// Whether a decimal point anywhere in the text is followed by a number other than zero.
pub spec fn has_nonzero_fraction(text: [u8]) -> Bool {
  any point in 0..text.size {
    text[point] == '.' and any at in point + 1..text.size {
      '1' <= text[at] <= '9' and every i in point + 1..at { text[i] == '0' }
    }
  }
}

// Whether text is a timestamp whose zone is ahead of UTC or behind it.
pub spec fn has_offset(text: Str) -> Bool {
  read_timestamp(text.trim()) is some(parts) and parts.seconds_ahead_of_utc != 0
}

// Whether a zone can begin with this byte, straight after a time.
pub spec fn is_start_of_zone(byte: u8) -> Bool { byte is ' ' | '+' | '-' | 'Z' }

// The rest define the plain forms, which are the ones that the package prints. None has a zone.

// Whether text has only the bytes that a date is written with.
pub spec fn is_plain_date(text: [u8]) -> Bool {
  every byte in text { '0' <= byte <= '9' or byte == '-' }
}

// Whether text is such a date, a space and HH:MM:SS.
pub spec fn is_plain_timestamp(text: [u8]) -> Bool {
  text.size > 9
    and is_plain_date(text[..text.size - 9])
    and text[text.size - 9] == ' '
    and is_plain_clock(text[text.size - 8..])
}

// Whether text is a lowercase word of this size, " since " and an epoch.
pub spec fn is_plain_units(text: [u8], unit_size: Int) -> Bool {
  0 < unit_size < text.size - 7
    and (every letter in text[..unit_size] { 'a' <= letter <= 'z' })
    and text[unit_size..unit_size + 7] == " since "
    and not text[unit_size + 7].is_space()
}

pub spec fn is_plain_clock(text: [u8]) -> Bool {
  text.size == 8
    and text[2] == ':'
    and text[5] == ':'
    and is_number_below(text[..2], 24)
    and is_number_below(text[3..5], 60)
    and is_number_below(text[6..], 60)
}

pub spec fn is_number_below(digits: [u8], limit: Int) -> Bool {
  (every digit in digits { '0' <= digit <= '9' }) and value_of_digits(digits, 10) < limit
}

// The second of the day that HH:MM:SS stands for.
pub spec fn clock_seconds(text: [u8]) -> Int {
  require text.size == 8

  minutes = value_of_digits(text[..2], 10) * 60 + value_of_digits(text[3..5], 10)
  minutes * 60 + value_of_digits(text[6..], 10)
}

pub spec fn is_in_utc_at(parts: TimestampParts, second_of_day: Int) -> Bool {
  parts.second_of_day == second_of_day
    and not parts.has_fraction
    and parts.seconds_ahead_of_utc == 0
}

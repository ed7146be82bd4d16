// Takes the text of dates apart. Nothing here knows about calendars.

// Splits YEAR-MONTH-DAY. The year stays as text, since it may have too many digits for an Int.
pub fn read_label(text: Str) -> (Str, Int, Int)? {
  (year_and_month, day) = text.cut_last('-')
  (year, month) = year_and_month.cut_last('-')
  if not is_digits(year.trim_prefix("-")) { return none }
  (year, try read_field(try month), try read_field(try day))
}

// Reads a number of one or two digits.
fn read_field(text: Str) -> Int? {
  if text.size <= 2 { text.parse_digits(10) } else { none }
}

fn is_digits(text: Str) -> Bool {
  not text.is_empty() and text.bytes.all(byte => byte.is_digit())
}

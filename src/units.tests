// What holds for every unit. The tests of one kind of unit are beside its code.

test "a huge count is refused, and doesn't overflow" {
  units = Units { unit: each(Unit.all), epoch: Timestamp.parse(:no_leap, "1850-01-01 12:00") }
  expect units.decode(each(Int.min_value(), Int.max_value())) fails :out_of_range
}

test "a whole float is decoded as its count is, up to the ends of the range of years" {
  units = Units { unit: each(Unit.all), epoch: Timestamp.parse(:no_leap, "1850-01-01 06:30:15") }
  for count in [
    0,
    1,
    12_345,
    36_499_999_000_001,
    36_500_000_000_001,
    875_999_000_000_001,
    (1 << 53) - 1,
    1 << 61,
    1 << 62,
  ] {
    for signed in [count, -count] {
      exact = units.decode(signed) catch _ {
        expect units.decode_rounded(F64(signed)) fails :out_of_range
        continue
      }

      expect units.decode_rounded(F64(signed)) == exact
    }
  }
}

test "a file's marker for a missing value isn't taken for a time" {
  units = Units { unit: each(Unit.all), epoch: Timestamp.parse(:no_leap, "1850-01-01") }
  expect units.decode_rounded(each(0.0 / 0.0, F64.infinity(), -F64.infinity())) fails :not_finite
  expect units.decode_rounded(each(9.969209968386869e36, 1e20, -9e18)) fails :out_of_range
  expect units.decode_rounded(each(F64.max_value(), -F64.max_value())) fails :out_of_range
}

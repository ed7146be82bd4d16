#!/bin/sh
# A separate program that adds the package and begins with `must not panic` has to be released. The
# package's own line doesn't show that, since a user's build proves the guards again from outside.
# Run this from the package's folder. It takes over a minute with an empty cache.
set -eu

package=$PWD
project=$(mktemp -d)
trap 'rm -rf "$project"' EXIT
cd "$project"
mkdir -p src/one_step
head -n 1 "$package/package.stet" > package.stet
stet add "$package" climate/modelcal

cat > src/one_step/main.stet <<'END'
must not panic

import climate/modelcal { Timestamp }

fn main() {
  steps = [Timestamp.parse(:day_360, "1850-01-30 12:00")]
  aligned = modelcal.align_lossy(steps, :no_leap, :label, fill: true)
  Console.print("{aligned.steps.map(step => step.time)}")
}
END

cat > src/main.stet <<'END'
must not panic

import climate/modelcal { Calendar, Date, Month, Pairing, Timestamp, Units }

fn use_date(date: Date, other: Date, count: Int) {
  calendar = date.calendar
  Console.print("{calendar} {calendar.days_in_year(count)} {date.label()} {date == other}")
  if Month.of(count) is some(month) { Console.print("{calendar.days_in_month(count, month)}") }
  Console.print("{Date.new(calendar, count, count, count)} {Date.from_day_number(calendar, count)}")
  Console.print("{date.day_of_year()} {date.day_number()} {date.days_until(other)}")
  Console.print("{date.plus_days(count)} {date.minus_days(count)}")
  Console.print("{date.plus_months(count).date()} {date.minus_months(count)}")
}

fn use_units(units: Units, time: Timestamp, count: Int, float: F64) {
  Console.print("{units} {units.decode(count)} {units.decode_rounded(float)}")
  Console.print("{units.encode(time)} {units.encode_rounded(time)}")
  Console.print("{time.plus_seconds(count)} {time.seconds_until(units.epoch)}")
}

fn use_axis(steps: [Timestamp], to: Calendar, epoch: Date, fill: Bool) {
  dates = steps.map(time => time.date)
  Console.print("{modelcal.convert_lossy(dates, to, :label).dates}")
  Console.print("{modelcal.convert_lossy(dates, to, :day_count(epoch)).shifts.size}")
  for pairing in Pairing.all {
    aligned = modelcal.align_lossy(steps, to, pairing, fill)
    Console.print("{aligned.steps.map(step => step.time)} {aligned.invented}")
  }
}

fn run(lines: [Str]) -> Bool {
  [from, to, units_text, date_text, number, ..] = lines else return false
  calendar = Calendar.parse(from)
  count = number.to_int() else return false
  float = number.to_float() else return false
  date = Date.parse(calendar, date_text)
  steps = lines[5..].map(line => Timestamp.parse(calendar, line))
  for units in [Units.parse(calendar, units_text), Units.parse_local(calendar, units_text)] {
    use_date(date, units.epoch.date, count)
    for time in steps { use_units(units, time, count, float) }
  }

  use_axis(steps, Calendar.parse(to), date, fill: count > 0)
  true
}

// Makes every public call, on input that it reads as it runs.
fn main() -> u8 {
  args = Env.args()
  is_done = run(args.map(arg => arg[..])) catch problem {
    Log.line("{problem}")
    return 1
  }

  if is_done { 0 } else { 2 }
}
END

stet release
test "$(out/one_step)" = "[1850-01-30 12:00:00, 1850-01-31 12:00:00]"
out/main 360_day noleap 'hours since 1850-01-01 00:00 +01:00' 1850-01-01 3 1850-01-30 1850-02-30

# A call that's added to the package has to be added to that program.
stet doc climate/modelcal --quiet > calls
names=$(sed -n 's/^| *pub \(restricted \)\{0,1\}fn \([A-Za-z_.]*\)(.*/\2/p' calls)
test -n "$names"
for name in $names; do
  grep -qF ".${name#*.}(" src/main.stet || { echo "the program doesn't call $name"; exit 1; }
done

#!/bin/sh
# A date changes calendar only in a marked function, and is never compared with another calendar's
# by `<`. The compiler enforces that, so this checks that it refuses a user who tries.
set -eu

mkdir -p tmp
folder=$(mktemp -d tmp/misuse.XXXXXX)
trap 'rm -rf "$folder"' EXIT

# Checks a program that has this declaration.
check() {
  printf 'import modelcal { Date, Timestamp }\n\n%s\n' "$1" > "$folder/user.stet"
  stet check "$folder/user.stet" > "$folder/log" 2>&1
}

accepted() {
  check "$1" || { echo "wrongly refused: $1"; cat "$folder/log"; exit 1; }
}

# The first argument is the error's code, so that a typo here can't pass for a refusal.
refused() {
  if check "$2" || ! grep -q "error: $1:" "$folder/log"; then
    echo "should be refused as $1: $2"
    cat "$folder/log"
    exit 1
  fi
}

convert='{ modelcal.convert_lossy(dates, :no_leap, :label).dates }'
accepted "pub fn f(dates: [Date]) -> List<Date> uses modelcal.convert_lossy $convert"
refused missing-uses "pub fn f(dates: [Date]) -> List<Date> uses nothing $convert"
align='{ modelcal.align_lossy(steps, :no_leap, :label, fill: true).steps.size }'
accepted "pub fn f(steps: [Timestamp]) -> Int uses modelcal.align_lossy $align"
refused missing-uses "pub fn f(steps: [Timestamp]) -> Int uses nothing $align"
refused missing-uses "pub fn f(steps: [Timestamp]) -> Int uses modelcal.convert_lossy $align"
refused not-public 'pub fn f(steps: [Timestamp]) { _ = modelcal.kept_steps(steps, :no_leap, :label) }'
refused not-public 'pub fn f(date: Date) -> Date { modelcal.convert_one(date, :no_leap, :label) }'
refused private-field 'pub fn f(edit date: Date) { date.calendar = :all_leap }'
refused private-field 'pub fn f(date: Date) -> Date { Date { ..date, calendar: :all_leap } }'
refused not-comparable 'pub fn f(a: Date, b: Date) -> Bool { a < b }'
refused not-comparable 'pub fn f(a: Timestamp, b: Timestamp) -> Bool { a < b }'

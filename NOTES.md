# Notes

## Open questions
- **Which calendars are "proleptic"?** Only the proleptic Gregorian, the one whose year length the
  spec gives. The names `standard` and `gregorian` are refused, since in climate files they mean a
  calendar that is Julian before October 1582. So is `julian`.
- **What is a "shifted" date?** One whose year, month or day differs after a conversion. So when
  labels are kept, the days that only the new calendar has, such as January 31, aren't reported: no
  date moved, though a daily series now has a gap there.
- **What becomes of a label that the new calendar lacks?** It moves to its month's last day and is
  reported, and isn't left out. So the dates still line up with their data, but two may be the same,
  and then a series with several steps a day runs backward there.
- **Should units remember their zone?** They don't, so `days since 1850-01-01 00:00 +01:00` has its
  epoch on the last day of 1849. Keeping the day count from that date, and not from the written one,
  puts 360-day dates a day early in `noleap`, and fails the other way. README.md warns of it. The
  alternative is to keep the written date in `Units`, which changes a public type.
- **Should a day number carry its calendar?** It's a plain Int, as a file's counts are. So
  `Date.from_day_number(:no_leap, date.day_number())` takes the 360-day 2000-01-01 to 1972-08-09,
  without the marked conversion. A type of its own would stop that, though not for counts.

## What must always hold
1. A date that I turn into a day count and back is the same date, in every calendar.
2. If I add n days and then subtract n days, I'm back at the date that I started from.
3. I never get a date that my calendar lacks. The day of the year is between 1 and the year's length.
4. Within one calendar, a later date has a larger day count, and the next day's is larger by one.
5. Adding months lands in the right month, and tells me whenever it had to clamp the day.
6. My dates never change calendar, or get counted against another calendar's, unless I call the
   marked conversion. That tells me of every date that it shifted.
7. A date or a time value that I write out reads back as the same one.

## Other rules
- A day number counts from 0000-01-01 in the date's own calendar.
- `==` is false for dates of different calendars, even if their labels match.
- Names of calendars and units may be in either case, but `T`, `Z`, `UTC` and `GMT` have to be in
  capitals. ASCII spaces, tabs and line breaks around any text are ignored.
- A date needs its year, month and day, and a zone's offset needs a time before it.
- A short year is read as it's written, so `50-1-1` is in year 50.
- The units are days, hours, minutes and seconds, their singulars, and the short forms `d`, `h`,
  `hr`, `hrs`, `min`, `mins`, `s`, `sec` and `secs`. `months since` and `years since` are refused,
  since readers disagree about their lengths.
- Times are in whole seconds of UTC. A zone's offset is taken off as the text is read. Text with a
  fraction of a second other than zero, with a leap second or with 24:00 is refused.
- `encode` fails if the time isn't a whole number of units from the epoch.
- `decode_rounded` rounds half a second away from the epoch.
- `encode_rounded` fails if no float would read back as the same second. That never happens within
  100 million years of the epoch.
- Keeping the day count fails if the epoch isn't in the dates' calendar, or if the new calendar lacks
  its label. If one date can't be converted, the whole call fails. An empty list never does.

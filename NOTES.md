# Notes

## Open questions
None.

## What must always hold
1. A date that I turn into a day count and back is the same date, in every calendar.
2. If I add n days and then subtract n days, I'm back at the date that I started from.
3. I never get a date that my calendar lacks. The day of the year is between 1 and the year's
  length.
4. Within one calendar, a later date has a larger day count, and the next day's is larger by one.
5. Adding months lands in the right month, and tells me whenever it had to clamp the day.
6. My dates never change calendar, or get counted against another calendar's, unless I call one of
   the two marked functions, to convert dates or to line up an axis. Each tells me of every date
   that it shifted.
7. A date or a time value that I write out reads back as the same one.
8. When I line up an axis, every step that I give is either kept once, with its time of day, or
   reported as dropped. I'm told of every step that shifted, every copy and every invented day.
9. The new steps always run strictly forward. With filling, whole years with the same times on every
   day become exactly those whole years in the new calendar.
10. If I line an axis up without filling, and line the result up back again in the same way, I get
    exactly the steps that were kept.
11. A count of months or years that I decode encodes back to the same count.
12. With the same units, a larger count of months or years decodes to a later time.
13. On a file's own clock, its counts line up and convert just as they would if its units had no
    zone.
14. Nothing in the package keeps my program from being released if it promises not to panic.

## Other rules
- The calendar names `standard`, `gregorian` and `julian` are refused, since in climate files they
  mean calendars with Julian dates.
- A day number counts from 0000-01-01 in the date's own calendar.
- `==` is false for dates of different calendars, even if their labels match.
- Names of calendars and units may be in either case, but `T`, `Z`, `UTC` and `GMT` have to be in
  capitals. ASCII spaces, tabs and line breaks around any text are ignored.
- A date needs its year, month and day, and a zone's offset needs a time before it.
- A short year is read as it's written, so `50-1-1` is in year 50.
- The units are years, months, days, hours, minutes and seconds, their singulars, and the short
  forms `d`, `h`, `hr`, `hrs`, `min`, `mins`, `s`, `sec` and `secs`.
- A count of n months is the epoch with n calendar months added, at the same time of day, and a year
  is twelve months. If that would clamp the day, decoding fails, and no count encodes the clamped
  time.
- With months or years, a zone's offset other than zero is refused, and so is a float with any
  fraction, even one that's also outside the range of years.
- Times are in whole seconds. Except on a file's own clock, they're in UTC, and a zone's offset is
  taken off as the text is read. Text with a fraction of a second other than zero, with a leap
  second or with 24:00 is refused.
- On a file's own clock, the epoch has to be in the range of years as it's written, and not in UTC.
- `encode` fails if the time isn't a whole number of units from the epoch.
- With days or shorter units, `decode_rounded` rounds half a second away from the epoch.
- `encode_rounded` fails if no float would read back as the same second. With days or shorter units,
  that never happens within 100 million years of the epoch. With months or years, it fails just when
  `encode` does.
- Keeping the day count fails if the epoch isn't in the dates' calendar, or if the new calendar
  lacks its label. If one date can't be converted, the whole call fails. An empty list never does.
- Lining up an axis checks its steps even if they're already in the new calendar, and checks those
  that it would drop. A step in another calendar than the first is reported as that, whatever its
  label.
- An invented day is filled with just the steps that the last kept day has, even if that's only part
  of a day.
- Lining up takes time in proportion to the number of steps, however far apart they are.

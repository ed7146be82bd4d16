# Notes

## Open questions
- **Which calendars are "proleptic"?** Only the proleptic Gregorian, the one whose year length the
  spec gives. The names `standard` and `gregorian` are refused, since in climate files they mean a
  calendar that is Julian before October 1582. So is `julian`.
- **What is a "shifted" date?** One whose year, month or day differs after a conversion. So when
  labels are kept, the days that only the new calendar has, such as January 31, aren't reported: no
  date moved, though a daily series now has a gap there.
- **What becomes of a label that the new calendar lacks?** It moves to its month's last day and is
  reported, and isn't left out. So the dates still line up with their data, but two may be the same.

## What must always hold
1. A date that I turn into a day count and back is the same date, in every calendar.
2. If I add n days and then subtract n days, I'm back at the date that I started from.
3. I never get a date that my calendar lacks. The day of the year is between 1 and the year's length.
4. Within one calendar, a later date has a larger day count, and the next day's is larger by one.
5. Adding months lands in the right month, and tells me whenever it had to clamp the day.
6. My dates never change calendar, or get counted against another calendar's, unless I call the
   marked conversion. That tells me of every date that it shifted.
7. A date or a time value that I write out reads back as the same one.

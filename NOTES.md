# Notes

## Open questions
None.

## What must always hold
1. A date that I turn into a day count and back is the same date, in every calendar.
2. If I add n days and then subtract n days, I'm back at the date that I started from.
3. I never get a date that my calendar lacks. The day of the year is between 1 and the year's
   length.
4. Larger numbers mean later times. Within one calendar, a later date has a larger day count, and
   the next day's is larger by one. With the same units, a larger count of months or years decodes
   to a later time.
5. Adding months lands in the right month, and tells me whenever it had to clamp the day.
6. My dates never change calendar, or get counted against another calendar's, unless I call one of
   the two marked functions, to convert dates or to line up an axis. Each tells me of every date
   that it shifted.
7. A date or a time value that I write out reads back as the same one, and a count of months or
   years that I decode encodes back to the same count.
8. When I line up an axis, every step that I give is either kept once, with its time of day, or
   reported as dropped. I'm told of every copy and every invented day.
9. The new steps always run strictly forward. With filling, whole years with the same times on every
   day become exactly those whole years in the new calendar.
10. If I line an axis up without filling, and line the result up back again in the same way, I get
    exactly the steps that were kept.
11. On a file's own clock, its counts line up and convert just as they would if its units had no
    zone.
12. Nothing in the package keeps my program from being released if it promises not to panic.

## Other rules
- The calendar names `standard`, `gregorian` and `julian` are refused, since in climate files they
  mean calendars with Julian dates.
- A day number counts from 0000-01-01 in the date's own calendar.
- `==` is false for dates of different calendars, even if their labels match.
- Names of calendars and units may be in either case, but `T`, `Z`, `UTC` and `GMT` have to be in
  capitals. ASCII spaces, tabs and line breaks around any text are ignored.
- A date needs its year, month and day, and a zone's offset needs a time before it.
- A short year is read as it's written, so `50-1-1` is in year 50.
- Text with a leap second or with 24:00 is refused.
- A unit may be named in the singular, or as `d`, `h`, `hr`, `hrs`, `min`, `mins`, `s`, `sec` or
  `secs`.
- On a file's own clock, the epoch has to be in the range of years as it's written, and not in UTC.
- An epoch with several faults is refused for the first of these: its spelling, its date, its
  fraction of a second, being out of range once it's moved to UTC, and its offset.
- A float of months or years that has a fraction is refused for that, even if it's also outside the
  range of years.
- Keeping the day count fails if the epoch isn't in each date's calendar, or if the new calendar
  lacks its label. Keeping the label accepts dates of several calendars. If one date can't be
  converted, the whole call fails. An empty list never does.
- Lining up an axis checks its steps even if they're already in the new calendar, and checks those
  that it would drop. A step in another calendar than the first is reported as that, whatever its
  label.
- Lining up takes time in proportion to the number of steps, however far apart they are.

# Reviews

## 2027-01-07, after units in months and years
**No bug found.**

### What I tried
All of it went through a separate program that added the package with `stet add`.

- About 770,000 calls against a model in Python with exact arithmetic, in all four calendars and out
  to both ends of the range of years: adding days and months, zones, all six units as integers and
  floats, conversions, and 2,500 uneven axes lined up with and without filling. They all agreed, but
  for which refusal comes first: a monthly epoch whose offset takes it out of the range of years
  fails as out of range, and not for its offset.
- 51,000 times that were decoded from floats of every size all encoded again, to the same second.
- About 60 odd spellings of units and calendars, such as run-together fields, other separators,
  non-ASCII digits and a trailing NUL. Each was read as NOTES.md says, or refused.
- Lining up and converting 2 million steps, from a second to 1,000 years apart. Each took under half
  a second, and about four times as long as a quarter of the steps.
- README.md's examples print what they say. The ban in package.stet stops both lossy functions, and
  their helpers can't be reached from outside.

### For the owner to decide
These follow README.md or NOTES.md, so I don't count them as bugs, but each could hurt a user.

1. **Lining up a file whose units have a zone can move a step by a day, with no shift reported.**
   Take the 360_day counts 0, 1 and 2 in `days since 1850-01-01 00:00 +01:00`, line them up with
   noleap by label, and encode them with the same text, as README.md's example does. They become -1,
   1 and 2, so January 1's data is on December 31 in the file's own zone. `shifts` is empty, and the
   only sign is the invented day 1849-12-31. That's because days begin at midnight UTC.
2. **A file that's stamped at each month's end can be read, but not written back.** In noleap
   `months since 1850-01-31`, 1 fails with `:would_clamp`, and README.md's catch gives 1850-02-28,
   but encoding that fails as not a whole number. The ticket, read by itself, has 1 decode to that
   date and encode back. This is the open question in NOTES.md. With an epoch at the end of a short
   month there's no failure: 1 in `months since 1850-04-30` is May 30, and not May 31.
3. **A 32-bit count is taken for a 64-bit one.** The compiler widens an F32 that's passed to
   `decode_rounded`. The F32 nearest to 60000 days and one hour, in noleap `days since 1850-01-01`,
   decodes to 2014-05-21 01:01:53. That's the float's own value, but it isn't the hour that the file
   meant, and README.md gives no warning beyond saying that the call is for 64-bit floats.
4. **Filling doesn't refuse a monthly axis.** The 360_day steps 1850-01-30, 02-30 and 03-30, lined
   up with noleap by label and filled, become January 30 and 31 and March 30 and 31. February is
   dropped and the other two count twice. All of that is reported, but only in the lists.
5. **A conversion by label doesn't report the gap that it leaves.** The noleap 2000-02-28 and
   2000-03-01 convert to proleptic_gregorian with no shifts, though they're now two days apart.
6. **A day count from `units.epoch.date` is a day out if the units have a zone.** With the units in
   item 1, that date is 1849-12-30, and from there the 360_day 1850-01-10 converts to the noleap
   1850-01-09. The shift is reported, and README.md warns of it.

## 2027-01-07, a second look at the same code
**No bug found.**

### What I tried
I looked where the review above didn't, again through separate programs that added the package.

- 2.2 million texts, each read as a timestamp and as the epoch of units, against a reader written
  separately in Python. They were every short string of digits and punctuation, alone or after a
  date, an hour or a full time, and 700,000 real spellings with typos. There was no difference in
  what was refused, or in what the rest meant.
- The same 200,000 calls that decode, encode, convert and line up, with counts out to 2^63, in
  native, development, JavaScript, Wasm and Python builds. All five gave the same answers.
- Lining up and converting 1.6 million steps under `stet run`, `stet build` and `stet release`, in
  under a second each, and 400,000 in a user's `stet test`. No check of the axis makes one slow.
- About 30 uses and misuses of the types, such as sorting dates, editing one inside a timestamp,
  reading one from JSON, and calling a lossy function from a closure, a constant or a stored
  function. The compiler refused every misuse. The ban also stops a call through a second package.
- The stamps that real files have: a month's or a year's start, middle or end, the end of an
  interval, and partial days. Also fill values, and units inside units.

### For the owner to decide
These are new, and the six above still stand. None breaks a rule in README.md or NOTES.md.

7. **Lining up a yearly or monthly axis can drop most or all of it, even without filling.** Yearly
   means are often stamped mid-year. In noleap that's July 2 at noon, one of the five days with no
   partner in 360_day by `:place_in_year`. So the 165 steps from 1850 to 2014 give an empty axis,
   and the call succeeds. `:label` keeps those, but drops seven of the twelve noleap month ends, and
   every step stamped December 31. It's all in `dropped`, but README.md says only that *filling* is
   meant for daily or finer steps.
8. **By `:place_in_year`, a monthly mean that's stamped on the 1st can move to the month before.**
   Of the twelve noleap firsts of 1850, eight do so in 360_day. February, September and November
   then have two steps each, and August, October and December have none. The shifts are reported,
   but README.md says only that steps move "to other days of the month".
9. **A program with `must not panic` can't be released if it calls `align_lossy`.** One call on one
   step is enough. `stet release` says that "`align_lossy` may panic", at src/alignment.stet:170 and
   one other place, even after `stet prove deps` passes. README.md says that nothing in the package
   panics, and I saw no panic. A program that parses, decodes, encodes and calls `convert_lossy` is
   released with that line, and so is the failing one with `must only panic explicitly` instead.
10. **A step that's stamped at the end of its interval is paired by the wrong day.** If daily means
    are stamped at the next midnight, the proleptic_gregorian 2000-02-29 00:00 holds February 28's
    data. Lining up with noleap by label drops it, and keeps the leap day's data in its place. The
    report names only the leap day. README.md doesn't say to move such stamps back first.
11. **Filling from a partial day leaves a hole that isn't reported.** The six-hourly 360_day steps
    from 1850-01-30 12:00, lined up with noleap by label and filled, give January 31 only 12:00 and
    18:00. So an even axis gets an 18-hour gap, on a day that looks filled. NOTES.md has the rule.

# modelcal

Date arithmetic in the calendars of climate models: 360-day, no-leap, all-leap and proleptic
Gregorian.

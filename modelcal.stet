// Date arithmetic in the calendars of climate models.

pub module

must be proved
must not panic

part src/alignment, src/alignment_lemmas, src/alignment_rules, src/conversion

import ./src/calendars { month_length }
import ./src/dates { day_number_names_one_date, has_day_number }
import ./src/partners {
  are_partners, has_partner, is_in_gap_after, partner, partners_keep_their_order,
  unpaired_days_after,
}
import ./src/problems
import ./src/timestamps { has_same_time_of_day, second_number }
import ./src/units

pub type Calendar = calendars.Calendar
pub type Year = calendars.Year
pub type Month = calendars.Month
pub type Day = calendars.Day
pub type Date = dates.Date
pub type Landing = dates.Landing
pub type Timestamp = timestamps.Timestamp
pub type Hour = timestamps.Hour
pub type MinuteOrSecond = timestamps.MinuteOrSecond
pub type Unit = units.Unit
pub type Units = units.Units
pub type Pairing = partners.Pairing
pub type Problem = problems.Problem

// The laws that relate several calls. This module is only here for its proofs.
//
// Each part has one subject. Its `pub` proofs are the laws that users rely on, and the private ones
// at its end are lemmas.

part laws/alignment, laws/conversion, laws/counts, laws/dates, laws/text

import ./modelcal { Calendar, Date, Keep, NewStep, Pairing, Timestamp, Units }
import ./src/calendars { max_year, month_length }
import ./src/dates { day_number_names_one_date, day_numbers_are_in_order }
import ./src/floats { max_rounded_seconds, nearest_seconds }
import ./src/partners {
  gap_stays_in_its_year, has_partner, is_in_gap_after, partner, partners_keep_their_order,
}
import ./src/syntax
import ./src/timestamps { has_same_time_of_day }
import ./src/units { FixedUnit, has_fixed_length, unit_length }

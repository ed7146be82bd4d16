// The laws of printing and reading text, with or without a zone.

part of proved

pub proof fn calendar_text_reads_back(calendar: Calendar) {
  claim Calendar.parse("{calendar}") == calendar
}

pub proof fn date_text_reads_back(date: Date) { claim Date.parse(date.calendar, "{date}") == date }

pub proof fn timestamp_text_reads_back(time: Timestamp) {
  claim Timestamp.parse(time.date.calendar, "{time}") == time

  // Months and years refuse an epoch with an offset, so `units_text_reads_back` needs this too.
  claim not syntax.has_offset("{time}")

  date = "{time.date}"
  text = "{time}"
  printed_timestamp_is_plain(time)
  prove text.trim() == text
  prove date.trim() == date
  date_text_reads_back(time.date)
  prove syntax.read_label(date) is not none

  // The prover can find these two by itself, but takes several times as long.
  prove syntax.read_timestamp(text) is some(parts)
    and parts.date == date
    and syntax.is_in_utc_at(parts, seconds_since_midnight(time))
  prove Timestamp { date: time.date }.plus_seconds(seconds_since_midnight(time)) == time by {
    day_number_names_one_date(time.date)
  }
}

pub proof fn date_reads_as_its_midnight(date: Date) {
  claim Timestamp.parse(date.calendar, "{date}") == Timestamp { date }

  // `units_text_reads_back` needs this for the same reason, when the epoch prints as just a date.
  claim not syntax.has_offset("{date}")

  text = "{date}"
  prove syntax.is_plain_date(text)
  prove text.trim() == text
  date_text_reads_back(date)
  prove syntax.read_label(text) is not none
  day_number_names_one_date(date)
}

pub proof fn units_text_reads_back(units: Units) {
  claim Units.parse(units.epoch.date.calendar, "{units}") == units

  text = "{units}"
  name = units.unit.name
  epoch = if units.epoch == Timestamp { date: units.epoch.date } {
    "{units.epoch.date}"
  } else {
    "{units.epoch}"
  }

  prove text == name.bytes + " since " + epoch.bytes
  prove syntax.is_plain_units(text, name.size)
  prove text.trim() == text
  prove name.lower_ascii() == name
  timestamp_text_reads_back(units.epoch)
  date_reads_as_its_midnight(units.epoch.date)
}

// The harm that a zone must never do on a file's own clock is to move a step. Units are all that
// decoding and encoding go by, so equal ones line up and convert alike.
pub proof fn zone_changes_nothing_on_its_own_clock(units: Units, zone: Str) {
  require zone.size > 0, syntax.is_start_of_zone(zone[0]), not zone[zone.size - 1].is_space()
  require "{units.unit.name} since {units.epoch}{zone}".size <= Size.max_items()

  spec text = "{units.unit.name} since {units.epoch}{zone}"

  claim if Units.parse_local(units.epoch.date.calendar, text) returns local { local == units }

  name = units.unit.name
  epoch = "{units.epoch}{zone}"
  prove syntax.is_plain_units(text, name.size)
  prove text.trim() == text
  prove epoch.trim() == epoch
  prove name.lower_ascii() == name
  printed_timestamp_is_plain(units.epoch)
  date_text_reads_back(units.epoch.date)
  prove if syntax.read_timestamp(epoch) is some(parts) {
    parts.date == "{units.epoch.date}"
      and parts.second_of_day == seconds_since_midnight(units.epoch)
  }
}

// So the law above doesn't hold just because `parse_local` refuses every zone.
pub proof fn what_reads_in_utc_reads_on_its_own_clock(calendar: Calendar, text: Str) {
  claim if Units.parse(calendar, text) returns units {
    Units.parse_local(calendar, text) returns local
      and syntax.read_units(text.trim()) is some((_, epoch))
      and (local == units) == not syntax.has_offset(epoch)
  }

  if Units.parse(calendar, text) returns units { day_number_names_one_date(units.epoch.date) }
}

// The rest only helps to prove the laws above.

spec fn seconds_since_midnight(time: Timestamp) -> Int {
  3600 * time.hour + 60 * time.minute + time.second
}

proof fn printed_timestamp_is_plain(time: Timestamp) {
  spec text = "{time}"

  claim syntax.is_plain_timestamp(text)
  claim text.bytes[..text.size - 9] == "{time.date}"
  claim syntax.clock_seconds(text.bytes[text.size - 8..]) == seconds_since_midnight(time)

  clock = text.bytes[text.size - 8..]

  // Each field is printed in two digits, which read back as its value.
  prove clock[..2] == time.hour.zero_pad(2)
  prove clock[3..5] == time.minute.zero_pad(2)
  prove clock[6..] == time.second.zero_pad(2)
  number_reads_back(time.hour, 2)
  number_reads_back(time.minute, 2)
  number_reads_back(time.second, 2)
}

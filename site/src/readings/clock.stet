// Hours are numbered in UTC, so that a change of the clocks never doubles or skips one. They are
// read and shown in Norwegian time, wherever the reader is.
import time
import zone { Zone }

const norway: Zone = zone.parse_posix("CET-1CEST,M3.5.0,M10.5.0/3") else panic("the rule is valid")

const hour_ms = 3_600_000

// The number of the hour that a moment falls in.
pub fn hour_of(moment: Moment) -> Int { moment.ms().floor_div(hour_ms) }

pub fn first_hour_of(date: time.Date) -> Int { hour_of(norway.start_of_day(date)) }

fn start_of(hour: Int) -> Moment {
  Moment.checked_from_ms(hour * hour_ms) else panic("hours come from moments")
}

pub fn local(hour: Int) -> zone.LocalTime { norway.to_local(start_of(hour)) }

// Writes the start of an hour by a strftime pattern.
pub fn format(pattern: Str, hour: Int) -> Text { norway.format(pattern, start_of(hour)) }

// When the clocks go back in October, a time between 02:00 and 03:00 happens twice.
pub type Stamp = once(Moment) | twice(Moment, Moment)

pub fn is_repeated(hour: Int) -> Bool { norway.to_moment(local(hour)) is :ambiguous(_, _) }

const norwegian_patterns: List<Text> = ["%d.%m.%Y %H:%M", "%d.%m.%Y %H:%M:%S", "%d.%m.%Y %H.%M"]

// How many minutes a file's clock is ahead of UTC.
pub type UtcOffset = Int where -12 * 60 <= it <= 14 * 60

// A row's time, and the offset from UTC in seconds if one was written with it.
pub data RowTime { stamp: Stamp, own_offset: Int? }

// Reads 2026-07-14 13:00 or 14.07.2026 13:00. A date alone doesn't say which hour it's about, and
// a time that the clocks skipped never happened, so both are none.
pub fn read(text: Str, offset: UtcOffset?) -> RowTime? {
  if not text.has(' ') and not text.has('T') { return none }
  parsed = try parse(text)
  stamp = match parsed.moment_in(
    if offset is some(minutes) { fixed_zone(minutes) } else { norway }
  ) {
    :unique(moment) => Stamp.once(moment)
    :ambiguous(first, second) => Stamp.twice(first, second)
    :skipped(_, _) => return none
  }

  RowTime { stamp, own_offset: parsed.offset }
}

fn fixed_zone(minutes: UtcOffset) -> Zone {
  Zone.from_changes(zone.Offset { seconds: 60 * minutes, name: "" }, [])
}

fn parse(text: Str) -> zone.ParsedTime? {
  if zone.parse_iso8601(text) is some(parsed) { return parsed }
  for pattern in norwegian_patterns {
    if zone.parse(pattern, text) is some(parsed) { return parsed }
  }

  none
}

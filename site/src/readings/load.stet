// Reading a logger's CSV file into a season.
import csv
import unicode
import ../rules/probes { Depth, Probe, Profile }
import ../rules/water { Hour }
import ./clock
import ./header { Header, read_header }
import ./joins { Seams }
import ./logbook { Logbook, ProbeId }
import ./oxygen_unit
import ./placing { Placer }
import ./season { Quantity, Season }
import ./stuck
import ./unusable { Unusable }

const most_days = 400
const most_title_lines = 30

// How many hours of a probe's values were set aside, and the clock's number for the first.
pub data StuckProbe { quantity: Quantity, depth: Depth, hours: Size, first_hour: Int }

// A season, and what had to be left out of it. `skipped_lines` are rows that couldn't be placed at
// a time and a depth, and `bad_values` counts cells that held something other than a reading.
pub data Loaded {
  season: Season,
  unused_columns: List<Text> = [],
  skipped_lines: List<Int> = [],
  bad_values: Int = 0,
  stuck_probes: List<StuckProbe> = [],
}

pub fn load(text: Str) -> Loaded fails Unusable {
  // Each of the exports in a file may have brought a byte-order mark.
  plain = text.replace("\u{feff}", "")
  read_rows(plain) catch csv.ParseError(_) {
    read_rows(trimmed_at_quotes(plain)) catch csv.ParseError(problem) {
      fail Unusable { reason: "It can't be read as CSV at line {problem.line}." }
    }
  }
}

// Strict CSV allows no space outside a name's quotes. This is slow, so it's only a second try.
fn trimmed_at_quotes(text: Str) -> Text {
  var trimmed = ""
  for index, part in text.split('"') {
    if index > 0 { trimmed.push('"') }
    trimmed.add(unicode.trim_where(part, c => c.is_space() and c is not '\t' | '\n' | '\r'))
  }

  trimmed
}

fn read_rows(text: Str) -> Loaded {
  var reader = csv.reader(text, csv.guess_separator(text))
  header = find_header(edit reader)
  var log = Logbook(), placer = Placer(header), seams = Seams(header)
  while reader.next() {
    if reader.row.all(cell => cell.is_blank()) { continue }
    fate = placer.place(reader.row, reader.line, edit log)
    seams.follow(reader.row, reader.line, is_left_out: fate == :left_out)
  }

  placer.place_held_rows(edit log)
  (first, last) = first_and_last(log.hours_with_rows())
  stuck_probes = blank_stuck_hours(edit log)
  season = season_of(log, first, last)
  oxygen_unit.check(season.hours, log.oxygen_clues(), header.says_percent)
  Loaded {
    season,
    unused_columns: header.unused,
    skipped_lines: placer.skipped_lines.sorted(),
    bad_values: log.bad_values,
    stuck_probes,
  }
}

fn find_header(edit reader: csv.Reader) -> Header {
  for _ in 0..=most_title_lines {
    if not reader.next() { break }
    if read_header(reader.row) is some(header) { return header }
  }

  fail Unusable {
    reason: "It has no row of column names such as time, depth, temperature, oxygen.",
  }
}

fn first_and_last(hours: [Int]) -> (Int, Int) {
  (some(first), some(last)) = (hours.min(), hours.max())
    else fail Unusable { reason: "It has no row with a depth and a time such as 2026-07-14 13:00." }

  if last - first >= most_days * 24 {
    dates = "{clock.format("%-d %b %Y", first)} to {clock.format("%-d %b %Y", last)}"
    fail Unusable { reason: "It runs from {dates}, and the most is {most_days} days." }
  }

  (first, last)
}

// All that a probe wrote in those hours is forgotten, so that it can't sway the guess at the unit.
fn blank_stuck_hours(edit log: Logbook) -> List<StuckProbe> {
  var found = List<StuckProbe>()
  for probe in Quantity.all.flat_map(quantity => log.probes_of(quantity)) {
    values = log.values(probe)
    believed = stuck.believed(values)
    if believed.size == values.size { continue }
    kept = Set.of(believed.map(value => value.hour))
    lost = values.map(value => value.hour).filter(hour => not kept.has(hour))
    log.forget(probe, lost)
    ProbeId { quantity, depth } = probe
    found.push(StuckProbe { quantity, depth, hours: lost.size, first_hour: lost[0] })
  }

  found
}

fn season_of(log: Logbook, first: Int, last: Int) -> Season {
  (thermometers, oxygen_probes) = (log.probes_of(:temperature), log.probes_of(:oxygen))
  hours = List.filled_by(last - first + 1, index => Hour {
    temperature: profile(log, thermometers, first + index),
    oxygen: profile(log, oxygen_probes, first + index),
  })

  Season { first_hour: first, hours }
}

fn profile(log: Logbook, probes: [ProbeId], hour: Int) -> Profile {
  probes.map(probe => Probe { depth: probe.depth, reading: log.reading(probe, hour) })
}

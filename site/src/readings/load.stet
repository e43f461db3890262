// Reading a logger's CSV file into a season.
import csv
import unicode
import ../rules/probes { Depth, Probe, Profile, Reading }
import ../rules/water { Hour }
import ./cells { as_reading, cell, read_depth, read_number }
import ./clock
import ./header { Header, read_header }
import ./joins { Seams }
import ./oxygen_unit { UnitClues }
import ./season { Quantity, Season }
import ./stuck
import ./unusable { Unusable }

const most_days = 400
const most_probes = 80
const most_title_lines = 30

// How many hours of a probe's values were set aside, and the clock's number for the first.
pub data StuckProbe { quantity: Quantity, depth: Depth, hours: Size, first_hour: Int }

// A season, and what had to be left out of it. `skipped_lines` are rows that couldn't be placed at
// a time and a depth, and `bad_values` counts cells that held something other than a reading.
pub data Loaded {
  season: Season,
  unused_columns: List<Text> = [],
  skipped_lines: List<Int> = [],
  bad_values: Int = 0,
  stuck_probes: List<StuckProbe> = [],
}

pub fn load(text: Str) -> Loaded fails Unusable {
  // Each of the exports in a file may have brought a byte-order mark.
  plain = text.replace("\u{feff}", "")
  read_rows(plain) catch csv.ParseError(_) {
    read_rows(trimmed_at_quotes(plain)) catch csv.ParseError(problem) {
      fail Unusable { reason: "It can't be read as CSV at line {problem.line}." }
    }
  }
}

// Strict CSV allows no space outside a name's quotes. This is slow, so it's only a second try.
fn trimmed_at_quotes(text: Str) -> Text {
  var trimmed = ""
  for index, part in text.split('"') {
    if index > 0 { trimmed.push('"') }
    trimmed.add(unicode.trim_where(part, c => c.is_space() and c is not '\t' | '\n' | '\r'))
  }

  trimmed
}

fn read_rows(text: Str) -> Loaded {
  var reader = csv.reader(text, csv.guess_separator(text))
  header = find_header(edit reader)
  var log = Logbook {}, seams = Seams(header)
  while reader.next() {
    if reader.row.all(cell => cell.is_blank()) { continue }
    log.add_row(reader.row, reader.line, header)
    seams.follow(reader.row, reader.line, is_left_out: log.skipped_lines.last() == reader.line)
  }

  log.place_repeated_rows(header)
  (first, last) = log.first_and_last_hours()
  stuck_probes = log.blank_stuck_hours()
  season = log.season(first, last)
  oxygen_unit.check(season.hours, log.oxygen_clues(), header.says_percent)
  Loaded {
    season,
    unused_columns: header.unused,
    skipped_lines: log.skipped_lines.sorted(),
    bad_values: log.bad_values,
    stuck_probes,
  }
}

fn find_header(edit reader: csv.Reader) -> Header {
  for _ in 0..=most_title_lines {
    if not reader.next() { break }
    if read_header(reader.row) is some(header) { return header }
  }

  fail Unusable {
    reason: "It has no row of column names such as time, depth, temperature, oxygen.",
  }
}

// One probe's readings in one hour. Its `clues` also take in numbers that were impossible.
data Sum { total: Int = 0, count: Int = 0, clues: UnitClues = UnitClues {} }

fn Sum.reading(self) -> Reading? {
  if @count > 0 { @mean() } else { none }
}

// The mean, to the nearest hundredth. Half a hundredth goes up.
fn Sum.mean(self) -> Reading {
  require @count > 0
  claim -@count < 2 * (result * @count - @total) <= @count

  (2 * @total + @count).floor_div(2 * @count)
}

// A row in October's repeated hour, which can't be placed until the rest of the file has been seen.
data HeldRow { row: List<Text>, line: Int, moment: Moment }

// The rows so far. Each probe has a sum for each hour in which it wrote a number.
data Logbook {
  probes: Map<(Quantity, Depth), Map<Int, Sum>> = Map(),
  hours: Set<Int> = Set(),
  offsets_behind: Set<Int> = Set(),
  pen_by_column: Map<Int, Text> = Map(),
  trails: Map<Depth?, clock.Trail> = Map(),
  repeated: Map<(Depth?, Int), List<HeldRow>> = Map(),
  skipped_lines: List<Int> = [],
  skipped_depths: Set<Depth> = Set(),
  bad_values: Int = 0,
}

// A row with cells to spare has been split in the wrong places, as by a decimal comma, so none of
// its readings can be trusted.
fn Logbook.add_row(edit self, row: [Text], line: Int, header: Header) {
  written = header.times.map(column => Text(cell(row, column))).join(" ")
  time = clock.read(written, header.offset)
  if time?.own_offset is some(offset) { @check_offset(offset, written) }
  row_depth = header.depths.map(column => read_depth(cell(row, column))) else none
  has_spare_cells = row[min(header.width, row.size)..].any(spare => not spare.is_blank())
  if has_spare_cells or (header.depths is not none and row_depth is none) {
    @leave_out(line, row_depth, header)
    return
  }

  stamp = time?.stamp else {
    @leave_out(line, row_depth, header)
    return
  }

  @check_pen(row, header)
  (:once(moment) | :twice(moment, _)) = stamp
  hour = clock.hour_of(moment)
  @trails.get_or_insert(row_depth, clock.Trail()).follow(hour)
  if stamp is :twice(_, _) {
    @repeated.get_or_insert((row_depth, hour), []).push(HeldRow { row, line, moment })
  } else {
    @add_readings(row, row_depth, hour, header)
  }
}

// "04:00-05:00" reads as a time five hours behind UTC. A real clock has at most two offsets, for
// summer and winter, while ranges give a new one in each row.
fn Logbook.check_offset(edit self, seconds: Int, written: Str) {
  if seconds >= 0 { return }
  @offsets_behind.add(seconds)
  if @offsets_behind.size >= 3 {
    fail Unusable {
      reason: "It has times such as “{written}”, but each row needs one time and not a range.",
    }
  }
}

// The mean of a warm pen and a cold one would pass for a comfortable pen.
fn Logbook.check_pen(edit self, row: [Text], header: Header) {
  for column in header.pens {
    pen = cell(row, column)
    if pen.is_empty() { continue }
    first = @pen_by_column.get_or_insert(column, pen)
    if pen != first {
      fail Unusable {
        reason: "It has readings from more than one pen, such as “{first}” and “{pen}”. Load one at a time.",
      }
    }
  }
}

fn Logbook.place_repeated_rows(edit self, header: Header) {
  for (row_depth, hour), rows in replace(edit @repeated, Map()) {
    trail = @trails.get(row_depth) else panic("a row is followed before it's held")
    which = trail.which_are_later(rows.map(held => held.moment))
    for i, held in rows {
      if which is some(is_later) {
        @add_readings(held.row, row_depth, if is_later[i] { hour + 1 } else { hour }, header)
      } else {
        @leave_out(held.line, row_depth, header)
      }
    }
  }
}

fn Logbook.add_readings(edit self, row: [Text], row_depth: Depth?, hour: Int, header: Header) {
  @hours.add(hour)
  for source in header.sources {
    depth = source.depth else row_depth else panic("a source has a depth of its own or its row's")
    @add_cell(cell(row, source.column), source.quantity, depth, hour)
  }
}

// A sensor is listed even if none of its rows can be placed, or the line would be drawn across it.
// It takes two rows to show that it's there, since one may be a total at the foot of the file.
fn Logbook.leave_out(edit self, line: Int, row_depth: Depth?, header: Header) {
  @skipped_lines.push(line)
  depth = row_depth else return
  if @skipped_depths.has(depth) {
    for source in header.sources { @list_probe(source.quantity, source.depth else depth) }
  }

  @skipped_depths.add(depth)
}

fn Logbook.list_probe(edit self, quantity: Quantity, depth: Depth) {
  _ = @probes.get_or_insert((quantity, depth), Map())
  if @probes.size > most_probes {
    fail Unusable { reason: "It has over {most_probes} probes. Give each sensor one fixed depth." }
  }
}

fn Logbook.add_cell(edit self, text: Str, quantity: Quantity, depth: Depth, hour: Int) {
  // A probe is listed even if it never reads, or the line would be drawn across it.
  @list_probe(quantity, depth)
  edit sums = @probes.get((quantity, depth)) else panic("it has just been listed")
  value = read_number(text) else {
    if not text.is_empty() { @bad_values += 1 }
    return
  }

  edit sum = sums.get_or_insert(hour, Sum {})
  if quantity == :oxygen { sum.clues.add(value) }
  if as_reading(value, quantity) is some(reading) {
    sum.total += reading
    sum.count += 1
  } else {
    @bad_values += 1
  }
}

// All that a probe wrote in those hours is forgotten, so that it can't sway the guess at the unit.
fn Logbook.blank_stuck_hours(edit self) -> List<StuckProbe> {
  var found = List<StuckProbe>()
  for (quantity, depth) in @probes.keys().sorted_by(((kind, at)) => (Int(kind), at)) {
    edit sums = @probes[(quantity, depth)]
    values = sums.keys()
      .sorted()
      .filter_map(hour => stuck.Value { hour, reading: try sums[hour].reading() })
    believed = stuck.believed(values)
    if believed.size == values.size { continue }
    kept = Set.of(believed.map(value => value.hour))
    lost = values.filter(value => not kept.has(value.hour))
    for value in lost { sums.swap_remove(value.hour) }
    found.push(StuckProbe { quantity, depth, hours: lost.size, first_hour: lost[0].hour })
  }

  found
}

fn Logbook.oxygen_clues(self) -> UnitClues {
  var all = UnitClues {}
  for _, sums in @probes {
    for _, sum in sums { all.add_all(sum.clues) }
  }

  all
}

fn Logbook.first_and_last_hours(self) -> (Int, Int) {
  numbers = @hours.keys()
  (some(first), some(last)) = (numbers.min(), numbers.max())
    else fail Unusable { reason: "It has no row with a depth and a time such as 2026-07-14 13:00." }

  if last - first >= most_days * 24 {
    dates = "{clock.format("%-d %b %Y", first)} to {clock.format("%-d %b %Y", last)}"
    fail Unusable { reason: "It runs from {dates}, and the most is {most_days} days." }
  }

  (first, last)
}

fn Logbook.season(self, first: Int, last: Int) -> Season {
  keys = @probes.keys().sorted_by(((_, depth)) => depth)
  hours = List.filled_by(last - first + 1, index => Hour {
    temperature: @profile(keys, :temperature, first + index),
    oxygen: @profile(keys, :oxygen, first + index),
  })

  Season { first_hour: first, hours }
}

fn Logbook.profile(self, keys: [(Quantity, Depth)], quantity: Quantity, hour: Int) -> Profile {
  var found = List<Probe>()
  for key in keys {
    if key.0 == quantity and @probes.get(key) is some(sums) {
      found.push(Probe { depth: key.1, reading: sums.get(hour)?.reading() })
    }
  }

  found
}

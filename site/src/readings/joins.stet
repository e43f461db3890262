// Exports that were joined each bring a row of names, and the whole file is read by the first. So
// a table with other columns has to be noticed, or its readings would be put in the wrong places.
import unicode
import ../rules/probes { Depth }
import ./cells { read_number }
import ./clock
import ./depths { depth_in, mentions_depth }
import ./header { Header, read_header }
import ./name { Name }
import ./roles { Role, role_of }
import ./season { Quantity }
import ./unusable { Unusable }
import ./vocabulary

// Follows the rows after the first names. `unclear_line` names probes, but isn't plainly a header.
// It starts a table only if readings follow it, since a title or a footer can list probes too.
pub type Seams { first: Header, unclear_line: Int? = none }

pub fn Seams.new(first: Header) -> Seams { Seams { first } }

// An export names a time, a depth and both quantities, but its time may not be recognised.
const fewest_things_named = 3

// Fails once the rows are known to be those of a table with other columns.
pub fn Seams.follow(edit self, row: [Text], line: Int, is_left_out: Bool) {
  if @unclear_line is some(start) and has_readings(row, is_left_out) { refuse(start) }
  if not may_have_names(row, is_left_out) { return }
  if ends_in_names_of(@first, row) {
    @unclear_line = none
  } else if is_left_out and is_header(row) {
    refuse(line)
  } else if count_things_named(row) >= fewest_things_named {
    @unclear_line = line
  }
}

// Every table has a column for each quantity, and at least one for the time.
const fewest_quantities = Quantity.all.size
const fewest_columns = fewest_quantities + 1

// Another table's rows may well be left out under the first one's names, but they still have a
// number for each quantity.
fn has_readings(row: [Text], is_left_out: Bool) -> Bool {
  not is_left_out or row.count(cell => read_number(cell) is not none) >= fewest_quantities
}

// A time may have a T and a Z in it.
const word_bytes = ascii_set_where(c => c is 'a'..='z' | 'A'..='S' | 'U'..='Y')

// A name for the time and one for a quantity make a header, even if it's one that can't be used.
const fewest_names = 2

// Reading names is slow, so this passes over the rows that have too few cells with words in them.
fn may_have_names(row: [Text], is_left_out: Bool) -> Bool {
  words = row.count(cell => cell.bytes.find_in(word_bytes) is not none)
  if is_left_out { return words >= fewest_names }

  // A row that was read can only hold names if it left off its last cells and its line break, and a
  // whole export's names ran on from it. Of those, only the temperature's has a stem to count on.
  words >= fewest_columns
    and row.any(cell => cell.lower_ascii().contains(vocabulary.temperature_stem))
}

fn refuse(line: Int) {
  fail Unusable {
    reason: "Line {line} starts a table with other columns. Give the whole file the same ones.",
  }
}

fn is_header(row: [Text]) -> Bool {
  (read_header(row) catch Unusable(_) { return true }) is not none
}

const number_bytes = ascii_set("0123456789.,:+- ")

// Where an export has no last line break, the next one's first name runs on from its last cell.
fn ends_in_names_of(first: Header, row: [Text]) -> Bool {
  seam = row.size - first.width
  if not 0 <= seam < first.width { return false }
  var names: List<Text> = row[seam..]
  if seam > 0 {
    names[0] = names[0].bytes[names[0].bytes.skip(0, number_bytes)..].utf8_lossy()
    if names[0].is_empty() or not starts_readings(row[..seam]) { return false }
  }

  (read_header(names, usual_times: first.times) catch Unusable(_) { return false }) == first
}

// Whether these cells are the start of a row of readings, with none of a wider table's names.
fn starts_readings(cells: [Text]) -> Bool {
  cells.any(cell => read_number(cell) is not none or clock.read(cell.trim(), none) is not none)
    and not cells.any(cell => mentions_time(cell))
}

// How many different things a row's cells name. Each quantity counts, and so do a time, a date, a
// column of depths and each probe's depth.
fn count_things_named(row: [Text]) -> Int {
  var roles = Set<Role>(), depths = Set<Depth>()
  for cell in row {
    role = role_within(unicode.trim(cell))
    if role is :date | :time | :depth | :reading(_) { roles.add(role) }
    if role is :reading(_) and (depth_in(cell) catch Unusable(_) { none }) is some(depth) {
      depths.add(depth)
    }
  }

  roles.size + depths.size
}

// At a seam, a name can have run on from the cell before it, as in "90time". So here the words that
// must otherwise start a name are looked for as stems.
fn role_within(text: Str) -> Role {
  role = role_of(text)
  if role != :other { return role }
  name = Name(text)
  if name.has_stem(vocabulary.depth_words) { return :depth }
  if name.has_stem(vocabulary.do_words) and mentions_depth(text) {
    :reading(:oxygen)
  } else {
    :other
  }
}

fn mentions_time(text: Str) -> Bool {
  name = Name(text)
  name.has_stem(vocabulary.time_words) or name.has_stem(vocabulary.date_words)
}

// Working out what a file's columns hold from their names, in English or Norwegian.
import unicode
import ../rules/probes { Depth }
import ./cells { read_depth, read_number }
import ./clock { UtcOffset }
import ./season { Quantity }
import ./unusable { Unusable }

// A column of readings. Its name gives its depth, unless the file has a column of depths.
pub data Source { column: Size, quantity: Quantity, depth: Depth? }

// `times` is one column, or else a date's and then a time's. Their names may give an offset.
pub data Header {
  width: Size,
  times: List<Size>,
  offset: UtcOffset?,
  depths: Size?,
  pens: List<Int>,  // The columns that say which pen a row is from.
  sources: List<Source>,
  says_percent: Bool,  // Whether each column of oxygen has % in its name.
  unused: List<Text>,  // The names of the columns that look like a probe's, but aren't read.
}

pub const oxygen_unit_advice =
  "This page needs oxygen as percent saturation, and not in another unit such as mg/L."

pub type Role =
  | date
  | time
  | depth
  | pen
  | reading(Quantity)
  | oxygen_in_other_unit
  | other_temperature
  | lookalike
  | other

const oxygen_words: List<Text> = ["oxygen", "oksygen", "o2", "o₂", "metning", "saturation"]
const other_units: List<Text> = ["mg", "mol", "ppm", "/l", "µm", "μm"]

// These only count as whole words, since "um" is in "minimum" too.
const other_unit_words: List<Text> = ["um", "ppb", "hpa", "kpa", "mbar", "torr", "mmhg"]
const other_lengths: List<Text> = ["ft", "feet", "fot", "dm", "cm", "mm"]
const lengths: List<Text> = ["m", "meter", "meters", "metre", "metres"] + other_lengths

pub fn role_of(name: Str) -> Role {
  role = apparent_role(name)
  if role is :reading(_) | :oxygen_in_other_unit and is_never_a_probe(name) {
    :lookalike
  } else {
    role
  }
}

// Norwegian joins its words, so most of these count anywhere in a name. README.md lists them.
const barred_stems: List<Text> = [
  "gass", "totalgas", "tgp", "tdg", "nitrogen", "batter", "alarm", "limit", "grense",
]

const barred_words: List<Text> = ["gas", "gases", "batt"]

// Gas, nitrogen, a battery, an alarm and a limit can all be in percent, and named after oxygen.
fn is_never_a_probe(name: Str) -> Bool {
  lower = name.lower_ascii()
  formulas = lower.replace("₂", "2").replace("metning", " ").replace("saturation", " ")
  barred_stems.any(stem => lower.contains(stem))
    or parts_of(name).any(part => barred_words.has(part))
    or unicode.split_where(formulas, c => not unicode.is_letter(c) and not c.is_digit()).has("n2")
}

fn apparent_role(name: Str) -> Role {
  lower = name.lower_ascii()
  if lower.contains("co2") { return :other }
  if is_pen(lower) { return :pen }
  if is_other_temperature(lower) { return :other_temperature }
  if oxygen_words.any(word => lower.contains(word)) or starts_with_do(name) {
    return if other_units.any(unit => lower.contains(unit)) or has_word(lower, other_unit_words) {
      :oxygen_in_other_unit
    } else {
      :reading(:oxygen)
    }
  }

  if lower.contains("temp") { return :reading(:temperature) }
  match first_word(lower) {
    "depth" | "dybde" | "dyp" => :depth
    "date" | "dato" => :date
    "time" | "timestamp" | "datetime" | "tid" | "tidspunkt" | "klokkeslett" => :time
    else => :other
  }
}

// "Do" is an everyday word too, so it only counts at the start of a name, or after a depth there.
// "ODO" is an optical probe's.
fn starts_with_do(name: Str) -> Bool {
  if first_word(name.lower_ascii()) is "do" | "odo" { return true }
  parts = parts_of(name)
  at = parts.find_where(part => not part[0].is_digit()) else return false
  at > 0 and lengths.has(parts[at]) and parts.get(at + 1) is some("do" | "odo")
}

// This takes in depths that `depth_in` can't read, such as "5 meter" and "500 cm".
pub fn mentions_depth(name: Str) -> Bool {
  parts = parts_of(name)
  any i in 1..parts.size { parts[i - 1][0].is_digit() and lengths.has(parts[i]) }
}

// A name's runs of digits and of letters, in lower case. "5mDO" has three.
fn parts_of(name: Str) -> List<Text> {
  var spaced = "", before = u8(' ')
  for byte in name.bytes {
    if byte.is_digit() != before.is_digit() or (letters.has(before) and byte is 'A'..='Z') {
      spaced.push(' ')
    }

    spaced.push(if byte is '0'..='9' | 'a'..='z' | 'A'..='Z' { byte } else { ' ' })
    before = byte
  }

  spaced.lower_ascii().words().list().map(part => Text(part))
}

// The air's temperature, or that of an oxygen probe, as in "Lufttemperatur" or "O2 sensor temp".
fn is_other_temperature(lower: Str) -> Bool {
  if not lower.contains("temp") or lower.has('%') { return false }
  rest = lower.replace("temperature", " ").replace("temperatur", " ").replace("temp", " ")
  has_word(rest, ["air", "luft", "do", "odo"]) or oxygen_words.any(word => rest.contains(word))
}

// Spaces and signs don't matter, so "PenID" and "Merd nr." both count.
fn is_pen(lower: Str) -> Bool {
  bare = lower.bytes.filter(byte => letters.has(byte) or byte.is_digit()).utf8_lossy()
  ["pen", "cage", "merd"].any(word => bare.strip_prefix(word) is some("" | "id" | "no" | "nr"))
}

const letters = ascii_set_where(c => c is 'a'..='z')

fn first_word(name: Str) -> Str { name.first_bytes(name.bytes.skip(0, letters)) }

fn has_word(name: Str, wanted: [Text]) -> Bool {
  spaced = name.lower_ascii().bytes.map(byte => if letters.has(byte) { byte } else { u8(' ') })
  spaced.words().list().any(word => wanted.any(each => each.bytes == word))
}

// Finds the depth in a name such as "Temp 2,5 m" or "o2_10m". "Temp_0_5m" could be at half a metre,
// or be probe 0 at 5 m, so it's refused, and so is "Temp 2 m 10 m".
pub fn depth_in(name: Str) -> Depth? {
  bytes = without_formulas(name)
  var from = 0, found: Text? = none
  for at, byte in bytes {
    if byte == 'm' and from < at and not runs_on(bytes[at + 1..]) {
      number = bytes[from..at].utf8_lossy()
      is_second = found is some(first) and read_number(first) != read_number(number)
      if is_second or (from >= 2 and bytes[from - 1] == '_' and bytes[from - 2].is_digit()) {
        fail Unusable { reason: "“{name}” doesn't give a clear depth. Write it like “Temp 0.5 m”." }
      }

      found = number
    }

    // A point belongs to the number in "2.5m" and "temp .5m", but not in "temp.5m".
    is_point = byte is '.' | ',' and (from < at or (bytes.get(at - 1) else ' ') == ' ')
    is_before_unit = byte == ' ' and from < at and bytes.get(at + 1) == 'm'
    is_in_number = byte.is_digit() or is_point or is_before_unit
    if not is_in_number { from = at + 1 }
  }

  read_depth(try found)
}

// Whether a word goes on after an "m", as in "målt" and "M3", so that it isn't metres.
fn runs_on(rest: [u8]) -> Bool {
  match rest[..min(rest.size, 8)].utf8_lossy().chars.list() {
    // A file that wasn't saved as UTF-8 has lost its å and ø, but also the ° of "5m°C".
    ['\u{fffd}', next, ..] => next != 'c' and unicode.is_letter(next)
    [next, ..] => unicode.is_letter(next) or unicode.is_digit(next) or next is '²' | '³'
    [] => false
  }
}

// The name in lower case, with "ox" for "O2", whose 2 is no part of a number. That of "DO20m" is,
// unless the D ends another word, as in "DissolvedO2".
fn without_formulas(name: Str) -> List<u8> {
  var bytes = name.lower_ascii().into_bytes()
  for at in 0..bytes.size {
    if not bytes[..=at].ends_with("o2") { continue }
    ends_word = bytes[..at].ends_with("dissolvedo")
      or (at >= 3 and letters.has(bytes[at - 3]) and name.bytes[..at].ends_with("dO"))
    if ends_word or not bytes[..at].ends_with("do") { bytes[at] = 'x' }
  }

  bytes
}

const offset_bytes = ascii_set("0123456789:")

// Finds the offset in a name such as "Time (UTC)", "Time UTC+2" or "Time, GMT+02:00".
fn offset_in(name: Str) -> UtcOffset? {
  plain = name.lower_ascii().replace("gmt", "utc").replace(" ", "")
  rest = try plain.cut_text("utc").1
  unsigned = rest.strip_prefix("+") else rest.strip_prefix("-") else return 0
  digits = unsigned.first_bytes(unsigned.bytes.skip(0, offset_bytes)).replace(":", "")
  number = if digits.size <= 4 { digits.to_int() else 0 } else { 9999 }
  minutes = if digits.size <= 2 { 60 * number } else { 60 * (number / 100) + number % 100 }
  UtcOffset.of(if rest.starts_with("-") { -minutes } else { minutes })
    else fail Unusable { reason: "“{name}” doesn't name an offset from UTC that exists." }
}

// Returns none for a row that isn't a header, such as a logger's title line. If it names no time,
// that's taken to be in the columns `usual_times`.
pub fn read_header(row: [Text], usual_times: [Size] = []) -> Header? {
  names = row.map(cell => Text(unicode.trim(cell)))
  roles = names.map(name => role_of(name))
  named: List<Size> = [roles.find(:date), roles.find(:time)].filter_map(column => column)
  times: List<Size> = if named.is_empty() { usual_times } else { named }
  if times.is_empty()
      or not roles.any(role => role is :reading(_) | :oxygen_in_other_unit | :lookalike) {
    return none
  }

  depths = roles.find(:depth)
  if depths is some(column) and has_word(names[column], other_lengths) {
    fail Unusable { reason: "This page needs depths in metres, which “{names[column]}” isn't." }
  }

  sources = find_sources(names, roles, has_depths: depths is not none)
  for quantity in Quantity.all {
    if sources.any(source => source.quantity == quantity) { continue }
    fail Unusable { reason: why_missing(quantity, roles) }
  }

  offset = times.filter_map(column => offset_in(names[column])).first()
  says_percent = sources.all(source => source.quantity != :oxygen or names[source.column].has('%'))
  unused = unused_names(names, roles, sources)
  pens = List.filled_by(roles.size, column => column).filter(column => roles[column] == :pen)
  Header { width: names.size, times, offset, depths, pens, sources, says_percent, unused }
}

fn unused_names(names: [Text], roles: [Role], sources: [Source]) -> List<Text> {
  var unused = List<Text>()
  for column, role in roles {
    is_lost = match role {
      :reading(_) => not sources.any(source => source.column == column)

      // Many loggers give each probe in two units, and then nothing is lost.
      :oxygen_in_other_unit => not sources.any(
        source => source.quantity == :oxygen and source.depth == depth_in(names[column])
      )
      :other_temperature | :lookalike => true
      :other => mentions_depth(names[column])
      :date | :time | :depth | :pen => false
    }

    if is_lost { unused.push(names[column]) }
  }

  unused
}

fn find_sources(names: [Text], roles: [Role], has_depths: Bool = false) -> List<Source> {
  var sources = List<Source>()
  for column, role in roles {
    :reading(quantity) = role else continue
    depth = depth_in(names[column])
    if depth is none and not has_depths { continue }
    if sources.first_where(other => other.quantity == quantity and other.depth == depth)
        is some(twin) {
      fail Unusable {
        reason: "“{names[twin.column]}” and “{names[column]}” look like the same probe. Remove one.",
      }
    }

    sources.push(Source { column, quantity, depth })
  }

  sources
}

fn why_missing(quantity: Quantity, roles: [Role]) -> Text {
  if roles.has(:reading(quantity)) {
    "It doesn't say how deep the {quantity.label} was measured. Add a column called depth."
  } else if quantity == :oxygen and roles.has(:oxygen_in_other_unit) {
    oxygen_unit_advice
  } else {
    "It has no column for {quantity.label}."
  }
}

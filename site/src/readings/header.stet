// Working out from a row of names which columns are read, and how.
import unicode
import ../rules/probes { Depth }
import ./clock { UtcOffset }
import ./depths { depth_in, mentions_depth }
import ./name { Name }
import ./oxygen_unit
import ./roles { Role, role_of }
import ./season { Quantity }
import ./unusable { Unusable }
import ./vocabulary

// A column of readings. Its name gives its depth, unless the file has a column of depths.
pub data Source { column: Size, quantity: Quantity, depth: Depth? }

// `times` is one column, or else a date's and then a time's. Their names may give an offset.
pub data Header {
  width: Size,
  times: List<Size>,
  offset: UtcOffset?,
  depths: Size?,
  pens: List<Int>,  // The columns that say which pen a row is from.
  sources: List<Source>,
  says_percent: Bool,  // Whether each column of oxygen has % in its name.
  unused: List<Text>,  // The names of the columns that look like a probe's, but aren't read.
}

const offset_bytes = ascii_set("0123456789:")

// Finds the offset in a name such as "Time (UTC)", "Time UTC+2" or "Time, GMT+02:00".
fn offset_in(name: Str) -> UtcOffset? {
  plain = name.lower_ascii().replace("gmt", "utc").replace(" ", "")
  rest = try plain.cut_text("utc").1
  unsigned = rest.strip_prefix("+") else rest.strip_prefix("-") else return 0
  digits = unsigned.first_bytes(unsigned.bytes.skip(0, offset_bytes)).replace(":", "")
  number = if digits.size <= 4 { digits.to_int() else 0 } else { 9999 }
  minutes = if digits.size <= 2 { 60 * number } else { 60 * (number / 100) + number % 100 }
  UtcOffset.of(if rest.starts_with("-") { -minutes } else { minutes })
    else fail Unusable { reason: "“{name}” doesn't name an offset from UTC that exists." }
}

// Returns none for a row that isn't a header, such as a logger's title line. If it names no time,
// that's taken to be in the columns `usual_times`.
pub fn read_header(row: [Text], usual_times: [Size] = []) -> Header? {
  names = row.map(cell => Text(unicode.trim(cell)))
  roles = names.map(name => role_of(name))
  named: List<Size> = [roles.find(:date), roles.find(:time)].filter_map(column => column)
  times: List<Size> = if named.is_empty() { usual_times } else { named }
  if times.is_empty()
      or not roles.any(role => role is :reading(_) | :oxygen_in_other_unit | :lookalike) {
    return none
  }

  depths = roles.find(:depth)
  if depths is some(column) and Name(names[column]).has_word(vocabulary.other_length_words) {
    fail Unusable { reason: "This page needs depths in metres, which “{names[column]}” isn't." }
  }

  sources = find_sources(names, roles, has_depths: depths is not none)
  for quantity in Quantity.all {
    if sources.any(source => source.quantity == quantity) { continue }
    fail Unusable { reason: why_missing(quantity, roles) }
  }

  offset = times.filter_map(column => offset_in(names[column])).first()
  says_percent = sources.all(source => source.quantity != :oxygen or names[source.column].has('%'))
  unused = unused_names(names, roles, sources)
  pens = List.filled_by(roles.size, column => column).filter(column => roles[column] == :pen)
  Header { width: names.size, times, offset, depths, pens, sources, says_percent, unused }
}

fn unused_names(names: [Text], roles: [Role], sources: [Source]) -> List<Text> {
  var unused = List<Text>()
  for column, role in roles {
    is_lost = match role {
      :reading(_) => not sources.any(source => source.column == column)

      // Many loggers give each probe in two units, and then nothing is lost.
      :oxygen_in_other_unit => not sources.any(
        source => source.quantity == :oxygen and source.depth == depth_in(names[column])
      )
      :other_temperature | :lookalike => true
      :other => mentions_depth(names[column])
      :date | :time | :depth | :pen => false
    }

    if is_lost { unused.push(names[column]) }
  }

  unused
}

fn find_sources(names: [Text], roles: [Role], has_depths: Bool = false) -> List<Source> {
  var sources = List<Source>()
  for column, role in roles {
    :reading(quantity) = role else continue
    depth = depth_in(names[column])
    if depth is none and not has_depths { continue }
    if sources.first_where(other => other.quantity == quantity and other.depth == depth)
        is some(twin) {
      fail Unusable {
        reason: "“{names[twin.column]}” and “{names[column]}” look like the same probe. Remove one.",
      }
    }

    sources.push(Source { column, quantity, depth })
  }

  sources
}

fn why_missing(quantity: Quantity, roles: [Role]) -> Text {
  if roles.has(:reading(quantity)) {
    "It doesn't say how deep the {quantity.label} was measured. Add a column called depth."
  } else if quantity == :oxygen and roles.has(:oxygen_in_other_unit) {
    oxygen_unit.advice
  } else {
    "It has no column for {quantity.label}."
  }
}

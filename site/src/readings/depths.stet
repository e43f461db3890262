// The depth in a column's name.
import unicode
import ../rules/probes { Depth }
import ./cells { read_depth, read_number }
import ./name { Name }
import ./unusable { Unusable }
import ./vocabulary

// This takes in depths that `depth_in` can't read, such as "5 meter" and "500 cm".
pub fn mentions_depth(written: Str) -> Bool {
  name = Name(written)
  parts = name.parts()
  any i in 1..parts.size {
    parts[i - 1][0].is_digit() and vocabulary.length_words.has(parts[i])
  }
}

// Finds the depth in a name such as "Temp 2,5 m" or "o2_10m". "Temp_0_5m" could be at half a metre,
// or be probe 0 at 5 m, so it's refused, and so is "Temp 2 m 10 m". This goes a byte at a time,
// since a name's parts have lost the points, commas and underscores that decide it.
pub fn depth_in(name: Str) -> Depth? {
  bytes = without_formulas(name)
  var from = 0, found: Text? = none
  for at, byte in bytes {
    if byte == 'm' and from < at and not runs_on(bytes[at + 1..]) {
      number = bytes[from..at].utf8_lossy()
      is_second = found is some(first) and read_number(first) != read_number(number)
      if is_second or (from >= 2 and bytes[from - 1] == '_' and bytes[from - 2].is_digit()) {
        fail Unusable { reason: "“{name}” doesn't give a clear depth. Write it like “Temp 0.5 m”." }
      }

      found = number
    }

    // A point belongs to the number in "2.5m" and "temp .5m", but not in "temp.5m".
    is_point = byte is '.' | ',' and (from < at or (bytes.get(at - 1) else ' ') == ' ')
    is_before_unit = byte == ' ' and from < at and bytes.get(at + 1) == 'm'
    is_in_number = byte.is_digit() or is_point or is_before_unit
    if not is_in_number { from = at + 1 }
  }

  read_depth(try found)
}

// Whether a word goes on after an "m", as in "målt" and "M3", so that it isn't metres.
fn runs_on(rest: [u8]) -> Bool {
  match rest[..min(rest.size, 8)].utf8_lossy().chars.list() {
    // A file that wasn't saved as UTF-8 has lost its å and ø, but also the ° of "5m°C".
    ['\u{fffd}', next, ..] => next != 'c' and unicode.is_letter(next)
    [next, ..] => unicode.is_letter(next) or unicode.is_digit(next) or next is '²' | '³'
    [] => false
  }
}

// The name in lower case, with "ox" for "O2", whose 2 is no part of a number. That of "DO20m" is,
// unless the D ends another word, as in "DissolvedO2".
fn without_formulas(name: Str) -> List<u8> {
  var bytes = name.lower_ascii().into_bytes()
  for at in 0..bytes.size {
    if not bytes[..=at].ends_with("o2") { continue }
    ends_word = bytes[..at].ends_with("dissolvedo")
      or (at >= 3 and bytes[at - 3] is 'a'..='z' and name.bytes[..at].ends_with("dO"))
    is_after_do = vocabulary.do_words.any(word => bytes[..at].ends_with(word))
    if ends_word or not is_after_do { bytes[at] = 'x' }
  }

  bytes
}

// A column's name, and the ways to look for a word in it. What is looked for is written in lower
// case, and is found in either.
import unicode

const digits = ascii_set_where(c => c is '0'..='9')
const capitals = ascii_set_where(c => c is 'A'..='Z')
const small_letters = ascii_set_where(c => c is 'a'..='z')

pub type Name { pub readonly written: Str, lower: Text }

pub fn Name.new(written: Str) -> Name { Name { written, lower: written.lower_ascii() } }

// A stem counts anywhere, since Norwegian joins its words, as in "Sjøtemperatur".
pub fn Name.has_stem(self, stems: [Text]) -> Bool { stems.any(stem => @lower.contains(stem)) }

// A word is a whole run of a to z. That suits one that is also inside others, as "um" is in
// "minimum". A capital doesn't start a word, or "hPa" and "uM" would be cut in two.
pub fn Name.has_word(self, wanted: [Text]) -> Bool {
  unicode.split_where(@lower, c => c is not 'a'..='z').any(word => wanted.has(word))
}

// Some words only say what a column is when they come first, as in "Depth" but not "Pen depth".
pub fn Name.starts_with_word(self, wanted: [Text]) -> Bool {
  wanted.has(@lower[..@lower.bytes.skip(0, small_letters)])
}

// Parts are for what loggers run together. Unlike words, they take in the numbers, and a capital
// starts one after a small letter. So "5mDO" has three, and "DissolvedGas" has two.
pub fn Name.parts(self) -> List<Str> {
  bytes = @written.bytes
  var parts = List<Str>(), from = 0
  while from < bytes.size {
    to = max(bytes.skip(from, digits), bytes.skip(bytes.skip(from, capitals), small_letters))
    if to > from { parts.push(@lower[from..to]) }
    from = max(to, from + 1)
  }

  parts
}

// Puts a space for each stem, so that a word that was joined to it stands alone, as in "lufttemp".
pub fn Name.without(self, stems: [Text]) -> Text {
  var rest = copy @lower
  for stem in stems { rest = rest.replace(stem, " ") }

  rest
}

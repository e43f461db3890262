// What a column holds, going by its name.
import unicode
import ./name { Name }
import ./season { Quantity }
import ./vocabulary

// A `lookalike` would have passed for a probe, but for a word that bars it.
pub type Role =
  | date
  | time
  | depth
  | pen
  | reading(Quantity)
  | oxygen_in_other_unit
  | other_temperature
  | lookalike
  | other

pub fn role_of(written: Str) -> Role {
  name = Name(written)
  role = apparent_role(name)
  if role is :reading(_) | :oxygen_in_other_unit and is_never_a_probe(name) {
    :lookalike
  } else {
    role
  }
}

// The first that fits wins, so "O2 %, temp. corrected" is oxygen.
fn apparent_role(name: Name) -> Role {
  if name.has_stem(vocabulary.carbon_dioxide_stems) { return :other }
  if is_pen(name) { return :pen }

  // A name with % in it is of saturation, whatever it says of the air and the temperature.
  has_temperature = name.has_stem([vocabulary.temperature_stem])
  if has_temperature and not name.written.has('%') and is_of_air_or_oxygen_probe(name) {
    return :other_temperature
  }

  if name.has_stem(vocabulary.oxygen_stems) or starts_with_do(name) {
    return if has_other_unit(name) { :oxygen_in_other_unit } else { :reading(:oxygen) }
  }

  if has_temperature { return :reading(:temperature) }
  if name.starts_with_word(vocabulary.depth_words) { return :depth }
  if name.starts_with_word(vocabulary.date_words) { return :date }
  if name.starts_with_word(vocabulary.time_words) { :time } else { :other }
}

// Spaces and signs don't matter, so "PenID" and "Merd nr." both count.
fn is_pen(name: Name) -> Bool {
  joined = name.parts().join("")
  vocabulary.pen_words.any(word => {
    joined.strip_prefix(word) is some(ending) and vocabulary.pen_endings.has(ending)
  })
}

// Whose temperature it is in "Lufttemperatur" or "O2 sensor temp". Beside a word for temperature,
// "DO" is a probe wherever it stands.
fn is_of_air_or_oxygen_probe(name: Name) -> Bool {
  owner = name.without(vocabulary.temperature_spellings)
  rest = Name(owner)
  rest.has_word(vocabulary.air_words)
    or rest.has_word(vocabulary.do_words)
    or rest.has_stem(vocabulary.oxygen_stems)
}

// Elsewhere "DO" counts only at the start of a name, or after a depth there, and not in "To do".
fn starts_with_do(name: Name) -> Bool {
  if name.starts_with_word(vocabulary.do_words) { return true }
  parts = name.parts()
  at = parts.find_where(part => not part[0].is_digit()) else return false
  next = parts.get(at + 1) else return false
  at > 0 and vocabulary.length_words.has(parts[at]) and vocabulary.do_words.has(next)
}

fn has_other_unit(name: Name) -> Bool {
  name.has_stem(vocabulary.other_unit_stems) or name.has_word(vocabulary.other_unit_words)
}

fn is_never_a_probe(name: Name) -> Bool {
  name.has_stem(vocabulary.barred_stems)
    or name.parts().any(part => vocabulary.barred_parts.has(part))
    or has_barred_formula(name)
}

// Words and parts both cut "N2" from its 2, and as a stem it's in "Oxygen2". So a formula is a
// whole run of letters and digits, in any alphabet, though it may be joined to saturation:
// "N2metning".
fn has_barred_formula(name: Name) -> Bool {
  rest = name.without(vocabulary.saturation_stems).replace("₂", "2")
  unicode
    .split_where(rest, c => not unicode.is_letter(c) and not c.is_digit())
    .any(run => vocabulary.barred_formulas.has(run))
}

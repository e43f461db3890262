// The words that are known in a column's name, in English or Norwegian. A new one goes here, in
// lower case. Stems count anywhere in a name, and words only when they're whole (see name.stet).

// These count at the start of a name.
pub const date_words: List<Text> = ["date", "dato"]
pub const depth_words: List<Text> = ["depth", "dybde", "dyp"]

pub const time_words: List<Text> = [
  "time", "timestamp", "datetime", "tid", "tidspunkt", "klokkeslett",
]

// A pen's column has one of these words for its whole name, with one of these endings.
pub const pen_words: List<Text> = ["pen", "cage", "merd"]
pub const pen_endings: List<Text> = ["", "id", "no", "nr"]

// Every name for a temperature has this in it. Its spellings are listed longest first, so that
// taking them out of a name leaves no ending behind.
pub const temperature_stem = "temp"
pub const temperature_spellings: List<Text> = ["temperature", "temperatur", temperature_stem]
pub const air_words: List<Text> = ["air", "luft"]

pub const saturation_stems: List<Text> = ["metning", "saturation"]
pub const oxygen_stems: List<Text> = ["oxygen", "oksygen", "o2", "o₂"] + saturation_stems

// Dissolved oxygen, and an optical probe's. "Do" is an everyday word too, so it's no stem.
pub const do_words: List<Text> = ["do", "odo"]

// This has an oxygen stem in it, but is another gas.
pub const carbon_dioxide_stems: List<Text> = ["co2"]

// Oxygen's units, apart from percent.
pub const other_unit_stems: List<Text> = ["mg", "mol", "ppm", "/l", "µm", "μm"]
pub const other_unit_words: List<Text> = ["um", "ppb", "hpa", "kpa", "mbar", "torr", "mmhg"]

pub const other_length_words: List<Text> = ["ft", "feet", "fot", "dm", "cm", "mm"]

pub const length_words: List<Text> =
  ["m", "meter", "meters", "metre", "metres"] + other_length_words

// Gas, nitrogen, a battery, an alarm and a limit can all be in percent, and named after oxygen, so
// these bar a column from being a probe. README.md lists them.
pub const barred_stems: List<Text> = [
  "gass", "totalgas", "tgp", "tdg", "nitrogen", "batter", "alarm", "limit", "grense",
]

// As stems they would bar "Langasund", and as words they would miss "DissolvedGas".
pub const barred_parts: List<Text> = ["gas", "gases", "batt"]
pub const barred_formulas: List<Text> = ["n2"]

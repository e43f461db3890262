// Reading what one cell holds.
import ../rules/probes { Depth, Reading, layers_per_metre }
import ./season { Quantity }

// A row may leave off its last cells, which are then blank.
pub fn cell(row: [Text], column: Size) -> Str {
  if column < row.size { row[column].trim() } else { "" }
}

// Reads a number that has a decimal point or a decimal comma.
pub fn read_number(text: Str) -> F64? {
  number = try text.trim().replace(",", ".").to_float()
  if number.is_finite() { number } else { none }
}

// Reads metres, which some loggers write as negative, to the nearest decimetre.
pub fn read_depth(text: Str) -> Depth? {
  metres = try read_number(text.trim().strip_suffix("m") else text)
  Depth.of(try (metres.abs() * F64(layers_per_metre)).round().to_int())
}

// Loggers write codes such as -999 for a failed probe, and a failed oxygen probe often says 0.
pub fn as_reading(value: F64, quantity: Quantity) -> Reading? {
  is_possible = if quantity == :temperature { -2.5 <= value <= 35.0 } else { 0.0 < value <= 250.0 }
  if is_possible { Reading.of(try (value * 100.0).round().to_int()) } else { none }
}

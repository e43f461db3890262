test "any kind of space may stand between thousands" (number: u32, decimals: u8) {
  spaced = Int(number).with_commas().replace(",", each(" ", "\u{a0}", "\u{202f}", "\u{2009}", ""))
  expect plain_whole(" {spaced} ") == "{number}" and plain_decimal(spaced) == "{number}"
  expect plain_decimal("{spaced}{each(",", ".")}{decimals}") == "{number}.{decimals}"
}

test "a comma is between thousands in a whole number, and is the decimal mark in any other" {
  expect plain_whole("180,000") == "180000" and plain_whole("1,180,000") == "1180000"
  expect plain_decimal("4,140") == "4.140" and plain_decimal(",5") == ".5"
}

test "a mark in the wrong place doesn't make another number" {
  for typed in ["", "4 5", "4,5", "18 0000", "1800 000", "0,500", "180.000", "1 000,000", ",500"] {
    expect plain_whole(typed).to_int() is none
  }

  for typed in ["", "4 5", "4, 5", "4 ,5", "0 500", "1,000.5", "4,1 4"] {
    expect plain_decimal(typed).to_float() is none
  }
}

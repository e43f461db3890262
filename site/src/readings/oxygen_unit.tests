import ./reader_helpers { refusal, shown }

test "oxygen that is called percent is taken for mg/L just when no probe is ever above 20" {
  head = "time,temp 1m,o2 % 1m,o2 % 5m,o2 % 9m\n"
  low = "2026-07-01 10:00,12,8,20,-999\n"
  expect refusal(head + low) == advice
  expect refusal(head + low + "2026-07-01 11:00,12,8,20.01,8\n2026-07-01 12:00,12,8,8,8") == "none"

  // With every oxygen probe dead, there's no unit to doubt.
  expect shown(head + "2026-07-01 10:00,12,,0,") == ["10:1200 10:-1 50:-1 90:-1"]
}

test "unless it's called percent, most of its numbers must be above 25 and up to 150" {
  head = "time,temp 1m,o2 1m,o2 % 5m,o2 9m\n2026-07-01 10:00,12,"
  for cells in ["25.01,150,8", "90,0,-999", "90,500.01,9999", ",0,"] {
    expect refusal(head + cells) == "none"
  }

  for cells in ["25,150,8", "25.01,150.01,8", "90,500,"] {
    expect refusal(head + cells)
      == "Its oxygen doesn't look like percent saturation. If it is, put % in each oxygen column's name."
  }
}

test "oxygen or depth in another unit is refused, even with an error code among the readings" {
  in_mg = "time,temp 1m,o2 1m\n2026-07-01 10:00,12,8.4\n2026-07-01 11:00,12,99.99\n"
  expect refusal(in_mg + "2026-07-01 12:00,12,8.2") != "none"

  // 140 µM is about half of saturation, and 30 feet is 9 m.
  expect refusal("time,depth,temp,O2Concentration[uM]\n2026-07-01 10:00,20,11,140") != "none"
  expect refusal("time,depth (ft),temp,o2\n2026-07-01 10:00,30,11,90") != "none"
}

// What 1% of saturation is in each unit that loggers write, in sea water at about 10 °C.
table Unit    | written: Str | per_percent: F64 {
  percent     | "%"          | 1.0
  fraction    | "fraction"   | 0.01
  milligrams  | "mg/L"       | 0.09
  micromolar  | "µM"         | 2.8
  hectopascal | "hPa"        | 2.1
  kilopascal  | "kPa"        | 0.21
}

type Saturation = Int where 72 <= it <= 110

test "a season is loaded just when its oxygen is in percent, whether or not it says so" (
  unit: Unit,
  is_labelled: Bool,
  usual: Saturation,
  others: List<Saturation>,
  stray: u16,
) {
  // One hour has any number at all, as a failing probe may write.
  values = ([usual, usual] + others).map(percent => F64(percent) * unit.per_percent)
  var text = "time,temp 1m,o2 1m {if is_labelled { unit.written } else { "" }}\n"
  for hour, value in values + [F64(stray) / 100.0] {
    text.add("2026-07-01 {(hour % 24).zero_pad(2)}:00,12,{value.to_fixed(2)}\n")
  }

  expect (refusal(text) == "none") == (unit == :percent)
}

import test_tabs { css }
import ../helpers {
  drop_file, figures, open_deep_farm, page_refusal, room, room_and_crowding, text_of,
}
import ./header { probes }
import ./load { load }
import ./oxygen_unit
import ./reader_helpers { refusal, shown }

test role_of {
  "Timestamp"                      => :time
  "DateTime"                       => :time
  "Date"                           => :date
  "Dyp"                            => :depth
  "Metning"                        => :reading(:oxygen)
  "Saturation"                     => :reading(:oxygen)
  "O₂ %"                           => :reading(:oxygen)
  "Oxygen ppm"                     => :oxygen_in_other_unit
  "Oxygen mg"                      => :oxygen_in_other_unit
  "O2 [uM]"                        => :oxygen_in_other_unit
  "O2 µM"                          => :oxygen_in_other_unit
  "pO2 (hPa)"                      => :oxygen_in_other_unit
  "O2 minimum"                     => :reading(:oxygen)
  "Lufttemperatur"                 => :other_temperature
  "Temp, pair 2"                   => :reading(:temperature)
  "O2 % air sat., temp. corrected" => :reading(:oxygen)
  "2.5m_DO (%)"                    => :reading(:oxygen)
  "5m DO mg/L"                     => :oxygen_in_other_unit
  "5m ODO"                         => :reading(:oxygen)
  "ODO mg/L"                       => :oxygen_in_other_unit
  "ODO temp"                       => :other_temperature
  "Odometer"                       => :other
  "5m Door"                        => :other
  "To do"                          => :other
  "Totalgassmetning"               => :lookalike
  "DissolvedGas saturation"        => :lookalike
  "N2metning"                      => :lookalike
  "Oksygengrense mg/L"             => :lookalike
  "Oksygen Langasund"              => :reading(:oxygen)
  "Oxygen2 5m"                     => :reading(:oxygen)
  "O2 N 2 m"                       => :reading(:oxygen)
  "Battery (V)"                    => :other
  "Cage_ID"                        => :pen
  "Pen 2"                          => :other
  "Pen depth"                      => :other
  "Open"                           => :other
  "Door"                           => :other
}

test "neither carbon dioxide nor oxygen in another unit is taken for saturation" {
  expect probes(["time", "depth", "temp", "CO2", "O2 µmol/kg", "O2 ml/L", "O2"])
    == ["2 temperature -1", "6 oxygen -1"]
}

test "neither the air's temperature nor an oxygen probe's own is taken for a probe" {
  names = "time,temp 1m,Air temp 2 m,temp 5m,o2 1m,o2 5m,O2 sensor temp 3 m"
  expect shown("{names}\n2026-07-01 10:00,19,11,18,90,90,18.5")
    == ["10:1900 50:1800 10:9000 50:9000"]
}

// Every way to put two words together in a name.
fn each_name(one: Str, other: Str) -> Text {
  (first, second) = each((one, other), (other, one))
  "{first}{each(" ", "_", ". ", "-")}{second}"
}

// The names and the cells of one sensor, with a column for each probe and with a row for each
// depth.
const layouts: List<(Text, Text)> = [("temp 1m;o2 % 1m", "19;90"), ("depth;temp;o2 %", "1;19;90")]

test "a temperature that isn't the water's changes nothing, in either layout" {
  words = each_name(
    each("Air", "Luft", "O2 sensor", "DO probe"),
    each("temp", "Temperature", "temperatur (°C)", "TEMP"),
  )
  name = words + each("", " 2 m")
  for (names, cells) in layouts {
    expect shown("time;{name};{names}\n2026-07-01 10:00;11;{cells}") == ["10:1900 10:9000"]
  }
}

const not_probes: List<Text> = [
  "gas", "Total gas", "Totalgass", "Gass", "TGP", "TDG", "nitrogen", "N2", "N₂", "battery",
  "Batteri", "batt", "alarm", "Alarmer", "limit", "Limits", "grense", "Grenseverdi",
]

test "a column that names gas, nitrogen, a battery, an alarm or a limit is only named" {
  plain = each_name(each(not_probes), each("Oxygen", "Metning", "Saturation", "Temp"))
  ending = each(" (%)", " 2 m (%)")
  for name in [plain + ending, plain.upper_ascii() + ending] {
    for (names, cells) in layouts {
      text = "time;{name};{names}\n2026-07-01 10:00;31;{cells}"
      expect shown(text) == ["10:1900 10:9000"] and load(text).unused_columns == [name]
      expect refusal(text.replace("o2 %", "o2 mg/L")) == oxygen_unit.advice
    }
  }
}

// One hour at 1, 10 and 20 m, with these two columns after the temperature.
fn with_two_columns(names: Str, cells: Str) -> Text {
  "Tid;Dybde;Temperatur;{names}\n"
    + [1, 10, 20].map(depth => "01.07.2026 10:00;{depth};12;{cells}\n").join("")
}

test "oxygen in mg/L is refused, though a column beside it is in percent" with test_tabs {
  name = each("Totalgassmetning (%)", "DO sensor battery (%)", "Oxygen alarm limit (%)")
  expect page_refusal(with_two_columns("Oksygen (mg/l);{name}", "3,5;101"))
    == "This page needs oxygen as percent saturation, and not in another unit such as mg/L."
}

test "plain saturation is oxygen, and total gas is named as left out" with test_tabs {
  plain = open_deep_farm(with_two_columns("Oksygen (mg/l);Metning (%)", "3,5;40"))
  expect figures(plain, room) == "Crowded | no known depth | 0 m³"
  gas = open_deep_farm(with_two_columns("Oksygen (%);Totalgassmetning (%)", "40;101"))
  expect figures(gas, room) == "Crowded | no known depth | 0 m³"
  expect text_of(gas, ".notice").starts_with("Left out “Totalgassmetning (%)”.")
}

test "“5m DO” is read as “DO 5m” is, and “Sat 5m” is named as left out" with test_tabs {
  file = "time,temp 1m,temp 10m,temp 20m,DO 1m,5m DO,DO 10m,DO 20m\n2026-07-01 10:00,12,12,12,90,30,90,90"
  tab = open_deep_farm(file)
  expect figures(tab, room_and_crowding)
    == "Crowded | 0–2.3 m, 8.3–20 m | 11,141 m³ | 0 m³ | 26.9 kg/m³"
  expect tab.count(css(".notice")) == 0
  drop_file(tab, "sat.csv", file.replace("5m DO", "Sat 5m"))
  expect text_of(tab, ".verdict") == "Roomy"
  expect text_of(tab, ".notice").starts_with("Left out “Sat 5m”.")
}

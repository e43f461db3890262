fn probes(names: [Text]) -> List<Text> {
  found = read_header(names) else return []
  found.sources.map(source => "{source.column} {source.quantity.name} {source.depth else -1}")
}

test "a file may have a row for each depth" {
  expect read_header(["Tidspunkt", "Dybde (m)", "Temperatur (°C)", "Oksygenmetning (%)"])?.depths
    == 1
  expect probes(["time", "depth", "O2 mg/L", "DO %", "temp"]) == ["3 oxygen -1", "4 temperature -1"]
}

test "or a column for each probe" {
  expect probes(["Dato", "Tid", "Air temp", "Temp 0,5 m", "o2_10m", "Temp. 12.5m (°C)", "O2 3 m"])
    == ["3 temperature 5", "4 oxygen 100", "5 temperature 125", "6 oxygen 30"]
  expect read_header(["Tid", "Dato", "temp 1m", "o2 1m"])?.times == [1, 0]
}

expect read_header(["Time (UTC)", "temp 1m", "o2 1m"])?.offset == 0
expect read_header(["time", "Air temp 2 m", "temp 1m", "o2 1m"])?.unused == ["Air temp 2 m"]
expect read_header(["Logger 7", "Temperature string"]) is none

test "a header that can't be used says why" {
  expect read_header(["time", "depth", "temp"]) fails Unusable {
    reason: "It has no column for oxygen.",
  }

  expect read_header(["time", "depth", "temp", "Oxygen mg/l"]) fails Unusable {
    reason: oxygen_unit_advice,
  }

  expect read_header(["time", "temp", "oxygen"]) fails Unusable {
    reason: "It doesn't say how deep the temperature was measured. Add a column called depth.",
  }

  expect read_header(["time", "depth", "Temp A", "Temp B", "oxygen"]) fails Unusable {
    reason: "“Temp A” and “Temp B” look like the same probe. Remove one.",
  }
}

test "neither carbon dioxide nor oxygen in another unit is taken for saturation" {
  expect probes(["time", "depth", "temp", "CO2", "O2 µmol/kg", "O2 ml/L", "O2"])
    == ["2 temperature -1", "6 oxygen -1"]
}

test role_of {
  "Timestamp"                      => :time
  "DateTime"                       => :time
  "Date"                           => :date
  "Dyp"                            => :depth
  "Metning"                        => :reading(:oxygen)
  "Saturation"                     => :reading(:oxygen)
  "O₂ %"                           => :reading(:oxygen)
  "Oxygen ppm"                     => :oxygen_in_other_unit
  "Oxygen mg"                      => :oxygen_in_other_unit
  "O2 [uM]"                        => :oxygen_in_other_unit
  "O2 µM"                          => :oxygen_in_other_unit
  "pO2 (hPa)"                      => :oxygen_in_other_unit
  "O2 minimum"                     => :reading(:oxygen)
  "Lufttemperatur"                 => :other_temperature
  "Temp, pair 2"                   => :reading(:temperature)
  "O2 % air sat., temp. corrected" => :reading(:oxygen)
  "2.5m_DO (%)"                    => :reading(:oxygen)
  "5m DO mg/L"                     => :oxygen_in_other_unit
  "5m ODO"                         => :reading(:oxygen)
  "ODO mg/L"                       => :oxygen_in_other_unit
  "ODO temp"                       => :other_temperature
  "Odometer"                       => :other
  "5m Door"                        => :other
  "To do"                          => :other
  "Totalgassmetning"               => :lookalike
  "DissolvedGas saturation"        => :lookalike
  "N2metning"                      => :lookalike
  "Oksygengrense mg/L"             => :lookalike
  "Oksygen Langasund"              => :reading(:oxygen)
  "Oxygen2 5m"                     => :reading(:oxygen)
  "O2 N 2 m"                       => :reading(:oxygen)
  "Battery (V)"                    => :other
  "Cage_ID"                        => :pen
  "Pen 2"                          => :other
  "Pen depth"                      => :other
  "Open"                           => :other
  "Door"                           => :other
}

test depth_in {
  "Temp .5 m"             => 5
  "Temp.5m"               => 50
  "Temp 10 min mean, 3 m" => 30
  "Temp 5 m mean"         => 50
  "Temp 50 cm"            => none
  "DO2 5m"                => 50
  "O220m"                 => 200
  "O25m"                  => 50
  "dO20m"                 => 200
  "Temp 5m°C"             => 50
  "Temp 5m\u{fffd}C"      => 50
  "Temp 5 m (16 ft)"      => 50
  "Oksygen 2 målt"        => none
  "Temp 5m2"              => none
  "Probe1_temp_5m"        => 50
  "O2 100m"               => 1000
}

expect depth_in("DO2_5m") fails Unusable { .. }
expect depth_in("Temp 150m 10m") fails Unusable { .. }
expect read_header(["time", "temp 1m", "o2 5m", "o2_mg_0_5m"]) fails Unusable { .. }
expect read_header(["time", "temp 1m", "o2 5m", "Sat_0_5m"])?.unused == ["Sat_0_5m"]

test mentions_depth {
  "Sat5m"           => true
  "SAT_5_M"         => true
  "Sat 16 ft"       => true
  "CO2 mg/L"        => false
  "Wind, 10 min"    => false
  "Wave height (m)" => false
  ""                => false
}

test offset_in {
  "Tid"                  => none
  "time_utc"             => 0
  "Time UTC+2"           => 120
  "Time (UTC - 3)"       => -180
  "Date Time, GMT+01:00" => 60
  "Time UTC+0530"        => 330
}

expect offset_in("Time UTC+15") fails Unusable { .. }
expect offset_in("Time UTC+99999999999999999999") fails Unusable { .. }

type Pick = Int where 0 <= it <= 2
type Decimetres = Int where 0 <= it <= 300

test "a probe is never put at another depth than was meant, and only an underscore is refused" (
  depth: Decimetres,
  joint: Pick,
  mark: Pick,
  is_depth_first: Bool,
) {
  word = each(
    "Temp",
    "O2",
    "O₂",
    "DO",
    "do",
    "ODO",
    "Oxygen_DO",
    "OxygenDO",
    "Oxygen ODO",
    "Oxygen RDO",
    "Dissolved_O2",
    "DissolvedO2",
    "DISSOLVEDO2",
    "MeasuredO2",
    "Oksygen",
  )
  (between, point) = ([" ", "_", ""][joint], [".", ",", "_"][mark])
  metres = if depth % 10 == 0 { "{depth / 10}m" } else { "{depth / 10}{point}{depth % 10}m" }
  name = if is_depth_first { "{metres} {word}" } else { "{word}{between}{metres}" }
  names: List<Text> = ["time", name, "temp 99m", "o2 99m"]
  if metres.has('_') {
    expect read_header(names) fails Unusable {
      reason: "“{name}” doesn't give a clear depth. Write it like “Temp 0.5 m”.",
    }
  } else {
    expect read_header(names)?.sources[0].depth == depth
  }
}

test "a probe with another number in its name is at its one depth, or is refused for having two" (
  depth: Decimetres,
  number: Pick,
  is_spaced: Bool,
  is_depth_first: Bool,
) {
  // The last two are “målt” and “MÅLER” from a file that wasn't saved as UTF-8.
  after = each(
    "",
    "m",
    "M",
    "min",
    "målt",
    "MÅLT",
    "møre",
    "mètre",
    "M3",
    "m³",
    "m\u{fffd}lt",
    "M\u{fffd}LER",
  )
  gap = if is_spaced { " " } else { "" }
  (metres, other) = ("{depth / 10},{depth % 10}{gap}m", "{number}{gap}{after}")
  name = if is_depth_first { "Oksygen {metres} ({other})" } else { "Oksygen {other} på {metres}" }
  names: List<Text> = ["time", name, "temp 99m"]
  if after is "m" | "M" and 10 * number != depth {
    expect read_header(names) fails Unusable {
      reason: "“{name}” doesn't give a clear depth. Write it like “Temp 0.5 m”.",
    }
  } else {
    expect read_header(names)?.sources[0].depth == depth
  }
}

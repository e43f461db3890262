import ./header { read_header }

test depth_in {
  "Temp .5 m"             => 5
  "Temp.5m"               => 50
  "Temp 10 min mean, 3 m" => 30
  "Temp 5 m mean"         => 50
  "Temp 50 cm"            => none
  "DO2 5m"                => 50
  "O220m"                 => 200
  "O25m"                  => 50
  "dO20m"                 => 200
  "Temp 5m°C"             => 50
  "Temp 5m\u{fffd}C"      => 50
  "Temp 5 m (16 ft)"      => 50
  "Oksygen 2 målt"        => none
  "Temp 5m2"              => none
  "Probe1_temp_5m"        => 50
  "O2 100m"               => 1000
}

expect depth_in("DO2_5m") fails Unusable { .. }
expect depth_in("Temp 150m 10m") fails Unusable { .. }
expect read_header(["time", "temp 1m", "o2 5m", "o2_mg_0_5m"]) fails Unusable { .. }
expect read_header(["time", "temp 1m", "o2 5m", "Sat_0_5m"])?.unused == ["Sat_0_5m"]

test mentions_depth {
  "Sat5m"           => true
  "SAT_5_M"         => true
  "Sat 16 ft"       => true
  "CO2 mg/L"        => false
  "Wind, 10 min"    => false
  "Wave height (m)" => false
  ""                => false
}

type Pick = Int where 0 <= it <= 2
type Decimetres = Int where 0 <= it <= 300

test "a probe is never put at another depth than was meant, and only an underscore is refused" (
  depth: Decimetres,
  joint: Pick,
  mark: Pick,
  is_depth_first: Bool,
) {
  word = each(
    "Temp",
    "O2",
    "O₂",
    "DO",
    "do",
    "ODO",
    "Oxygen_DO",
    "OxygenDO",
    "Oxygen ODO",
    "Oxygen RDO",
    "Dissolved_O2",
    "DissolvedO2",
    "DISSOLVEDO2",
    "MeasuredO2",
    "Oksygen",
  )
  (between, point) = ([" ", "_", ""][joint], [".", ",", "_"][mark])
  metres = if depth % 10 == 0 { "{depth / 10}m" } else { "{depth / 10}{point}{depth % 10}m" }
  name = if is_depth_first { "{metres} {word}" } else { "{word}{between}{metres}" }
  names: List<Text> = ["time", name, "temp 99m", "o2 99m"]
  if metres.has('_') {
    expect read_header(names) fails Unusable {
      reason: "“{name}” doesn't give a clear depth. Write it like “Temp 0.5 m”.",
    }
  } else {
    expect read_header(names)?.sources[0].depth == depth
  }
}

test "a probe with another number in its name is at its one depth, or is refused for having two" (
  depth: Decimetres,
  number: Pick,
  is_spaced: Bool,
  is_depth_first: Bool,
) {
  // The last two are “målt” and “MÅLER” from a file that wasn't saved as UTF-8.
  after = each(
    "",
    "m",
    "M",
    "min",
    "målt",
    "MÅLT",
    "møre",
    "mètre",
    "M3",
    "m³",
    "m\u{fffd}lt",
    "M\u{fffd}LER",
  )
  gap = if is_spaced { " " } else { "" }
  (metres, other) = ("{depth / 10},{depth % 10}{gap}m", "{number}{gap}{after}")
  name = if is_depth_first { "Oksygen {metres} ({other})" } else { "Oksygen {other} på {metres}" }
  names: List<Text> = ["time", name, "temp 99m"]
  if after is "m" | "M" and 10 * number != depth {
    expect read_header(names) fails Unusable {
      reason: "“{name}” doesn't give a clear depth. Write it like “Temp 0.5 m”.",
    }
  } else {
    expect read_header(names)?.sources[0].depth == depth
  }
}

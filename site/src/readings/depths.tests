import test_tabs { css }
import ../helpers { figures, open_deep_farm, page_refusal, room, text_of }
import ./header { read_header }
import ./load { load }
import ./reader_helpers { refusal, shown }

test depth_in {
  "Temp .5 m"             => 5
  "Temp.5m"               => 50
  "Temp 10 min mean, 3 m" => 30
  "Temp 5 m mean"         => 50
  "Temp 50 cm"            => none
  "DO2 5m"                => 50
  "O220m"                 => 200
  "O25m"                  => 50
  "dO20m"                 => 200
  "Temp 5m°C"             => 50
  "Temp 5m\u{fffd}C"      => 50
  "Temp 5 m (16 ft)"      => 50
  "Oksygen 2 målt"        => none
  "Temp 5m2"              => none
  "Probe1_temp_5m"        => 50
  "O2 100m"               => 1000
}

expect depth_in("DO2_5m") fails Unusable { .. }
expect depth_in("Temp 150m 10m") fails Unusable { .. }
expect read_header(["time", "temp 1m", "o2 5m", "o2_mg_0_5m"]) fails Unusable { .. }
expect read_header(["time", "temp 1m", "o2 5m", "Sat_0_5m"])?.unused == ["Sat_0_5m"]

test mentions_depth {
  "Sat5m"           => true
  "SAT_5_M"         => true
  "Sat 16 ft"       => true
  "CO2 mg/L"        => false
  "Wind, 10 min"    => false
  "Wave height (m)" => false
  ""                => false
}

test "a depth in a column's name counts before the row's" {
  expect shown("time,depth,temp,temp 0m,o2\n2026-07-01 10:00,5,12,18,90")
    == ["0:1800 50:1200 50:9000"]
}

test "an underscore isn't taken for a decimal point, or for the end of another number" {
  text = "time,Temp_0_5m,Temp_10m,O2_1m,O2_10m\n2026-07-01 10:00,12,12,90,90"
  expect refusal(text) == "“Temp_0_5m” doesn't give a clear depth. Write it like “Temp 0.5 m”."
  expect load(text.replace("0_5m", "0.5m")).season.sensor_depths() == [5, 10, 100]
}

test "the first digit of a depth isn't taken for the 2 of O2" {
  expect shown("time,temp 1m,DO2.5m,DO20m\n2026-07-01 10:00,12,90,30")
    == ["10:1200 25:9000 200:3000"]
}

type Decimetres = Int where 0 <= it <= 300
type SensorNumber = Int where 0 <= it <= 2

table Joint  | text: Str {
  space      | " "
  underscore | "_"
  nothing    | ""
}

table DecimalMark | text: Str {
  point           | "."
  comma           | ","
  underscore      | "_"
}

test "a probe is never put at another depth than was meant, and only an underscore is refused" (
  depth: Decimetres,
  joint: Joint,
  mark: DecimalMark,
  is_depth_first: Bool,
) {
  word = each(
    "Temp",
    "O2",
    "O₂",
    "DO",
    "do",
    "ODO",
    "Oxygen_DO",
    "OxygenDO",
    "Oxygen ODO",
    "Oxygen RDO",
    "Dissolved_O2",
    "DissolvedO2",
    "DISSOLVEDO2",
    "MeasuredO2",
    "Oksygen",
  )
  (between, point) = (joint.text, mark.text)
  metres = if depth % 10 == 0 { "{depth / 10}m" } else { "{depth / 10}{point}{depth % 10}m" }
  name = if is_depth_first { "{metres} {word}" } else { "{word}{between}{metres}" }
  names: List<Text> = ["time", name, "temp 99m", "o2 99m"]
  if metres.has('_') {
    expect read_header(names) fails Unusable {
      reason: "“{name}” doesn't give a clear depth. Write it like “Temp 0.5 m”.",
    }
  } else {
    expect read_header(names)?.sources[0].depth == depth
  }
}

test "a probe with another number in its name is at its one depth, or is refused for having two" (
  depth: Decimetres,
  number: SensorNumber,
  is_spaced: Bool,
  is_depth_first: Bool,
) {
  // The last two are “målt” and “MÅLER” from a file that wasn't saved as UTF-8.
  after = each(
    "",
    "m",
    "M",
    "min",
    "målt",
    "MÅLT",
    "møre",
    "mètre",
    "M3",
    "m³",
    "m\u{fffd}lt",
    "M\u{fffd}LER",
  )
  gap = if is_spaced { " " } else { "" }
  (metres, other) = ("{depth / 10},{depth % 10}{gap}m", "{number}{gap}{after}")
  name = if is_depth_first { "Oksygen {metres} ({other})" } else { "Oksygen {other} på {metres}" }
  names: List<Text> = ["time", name, "temp 99m"]
  if after is "m" | "M" and 10 * number != depth {
    expect read_header(names) fails Unusable {
      reason: "“{name}” doesn't give a clear depth. Write it like “Temp 0.5 m”.",
    }
  } else {
    expect read_header(names)?.sources[0].depth == depth
  }
}

test "a probe called DO or ODO is at the depth that it names, with or without spaces"
    with test_tabs {
  set_time_limit(2m)
  (names, deepest) = each(
    ("DO1m, DO10m, DO15m, DO20m", 20),
    ("ODO1m, ODO10m, ODO15m, ODO20m", 20),
    ("DO1m, DO10m, DO15m, Oxygen_DO20m", 20),
    ("DO1m, DO10m, DO15m, DO25m", 25),
  )
  file = "time, Temp1m, Temp10m, Temp20m, {names}\n2026-07-01 10:00, 12, 12, 12, 90, 90, 70, 20"
  tab = open_deep_farm(file.replace(", ", each(", ", ",")))
  expect figures(tab, room) == "Crowded | 0–15 m | 11,937 m³" and tab.count(css(".notice")) == 0
  expect text_of(tab, ".provenance span").ends_with("1 m to {deepest} m")
}

fn with_middle_probe(name: Str, oxygen: Int) -> Text {
  "Tid;Temp 1 m;Temp 10 m;Temp 20 m;Oksygen 1 m;{name};Oksygen 20 m\n01.07.2026 10:00;12;12;12;90;{oxygen};90"
}

test "a sensor's number isn't its depth" with test_tabs {
  set_time_limit(2m)
  name = each("Oksygen 2 målt på 10 m", "Oksygen 2 M3 10 m")
  expect figures(open_deep_farm(with_middle_probe(name, 90)), room) == "Roomy | 0–20 m | 15,915 m³"
  expect figures(open_deep_farm(with_middle_probe(name, 40)), room)
    == "Crowded | 0–4.6 m, 16–20 m | 6,844 m³"
}

test "a probe whose name gives two depths is refused" with test_tabs {
  expect page_refusal(with_middle_probe("Oksygen 2 m 10 m", 90))
    == "“Oksygen 2 m 10 m” doesn't give a clear depth. Write it like “Temp 0.5 m”."
}

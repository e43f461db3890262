fn probes(names: [Text]) -> List<Text> {
  found = read_header(names) else return []
  found.sources.map(source => "{source.column} {source.quantity.name} {source.depth else -1}")
}

test "a file may have a row for each depth" {
  expect read_header(["Tidspunkt", "Dybde (m)", "Temperatur (°C)", "Oksygenmetning (%)"])?.depths
    == 1
  expect probes(["time", "depth", "O2 mg/L", "DO %", "temp"]) == ["3 oxygen -1", "4 temperature -1"]
}

test "or a column for each probe" {
  expect probes(["Dato", "Tid", "Air temp", "Temp 0,5 m", "o2_10m", "Temp. 12.5m (°C)", "O2 3 m"])
    == ["3 temperature 5", "4 oxygen 100", "5 temperature 125", "6 oxygen 30"]
  expect read_header(["Tid", "Dato", "temp 1m", "o2 1m"])?.times == [1, 0]
}

expect read_header(["Time (UTC)", "temp 1m", "o2 1m"])?.offset == 0
expect read_header(["time", "Air temp 2 m", "temp 1m", "o2 1m"])?.unused == ["Air temp 2 m"]
expect read_header(["Logger 7", "Temperature string"]) is none

test "a header that can't be used says why" {
  expect read_header(["time", "depth", "temp"]) fails Unusable {
    reason: "It has no column for oxygen.",
  }

  expect read_header(["time", "depth", "temp", "Oxygen mg/l"]) fails Unusable {
    reason: oxygen_unit.advice,
  }

  expect read_header(["time", "temp", "oxygen"]) fails Unusable {
    reason: "It doesn't say how deep the temperature was measured. Add a column called depth.",
  }

  expect read_header(["time", "depth", "Temp A", "Temp B", "oxygen"]) fails Unusable {
    reason: "“Temp A” and “Temp B” look like the same probe. Remove one.",
  }
}

test "neither carbon dioxide nor oxygen in another unit is taken for saturation" {
  expect probes(["time", "depth", "temp", "CO2", "O2 µmol/kg", "O2 ml/L", "O2"])
    == ["2 temperature -1", "6 oxygen -1"]
}

test offset_in {
  "Tid"                  => none
  "time_utc"             => 0
  "Time UTC+2"           => 120
  "Time (UTC - 3)"       => -180
  "Date Time, GMT+01:00" => 60
  "Time UTC+0530"        => 330
}

expect offset_in("Time UTC+15") fails Unusable { .. }
expect offset_in("Time UTC+99999999999999999999") fails Unusable { .. }

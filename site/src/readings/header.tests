import test_tabs { open_tab }
import ../helpers { drop_file, text_of }
import ./load { Loaded, load }
import ./notes { notes_about }

pub fn probes(names: [Text]) -> List<Text> {
  found = read_header(names) else return []
  found.sources.map(source => "{source.column} {source.quantity.name} {source.depth else -1}")
}

test "a file may have a row for each depth" {
  expect read_header(["Tidspunkt", "Dybde (m)", "Temperatur (°C)", "Oksygenmetning (%)"])?.depths
    == 1
  expect probes(["time", "depth", "O2 mg/L", "DO %", "temp"]) == ["3 oxygen -1", "4 temperature -1"]
}

test "or a column for each probe" {
  expect probes(["Dato", "Tid", "Air temp", "Temp 0,5 m", "o2_10m", "Temp. 12.5m (°C)", "O2 3 m"])
    == ["3 temperature 5", "4 oxygen 100", "5 temperature 125", "6 oxygen 30"]
  expect read_header(["Tid", "Dato", "temp 1m", "o2 1m"])?.times == [1, 0]
}

expect read_header(["Time (UTC)", "temp 1m", "o2 1m"])?.offset == 0
expect read_header(["time", "Air temp 2 m", "temp 1m", "o2 1m"])?.unused == ["Air temp 2 m"]
expect read_header(["Logger 7", "Temperature string"]) is none

test "a header that can't be used says why" {
  expect read_header(["time", "depth", "temp"]) fails Unusable {
    reason: "It has no column for oxygen.",
  }

  expect read_header(["time", "depth", "temp", "Oxygen mg/l"]) fails Unusable {
    reason: oxygen_unit.advice,
  }

  expect read_header(["time", "temp", "oxygen"]) fails Unusable {
    reason: "It doesn't say how deep the temperature was measured. Add a column called depth.",
  }

  expect read_header(["time", "depth", "Temp A", "Temp B", "oxygen"]) fails Unusable {
    reason: "“Temp A” and “Temp B” look like the same probe. Remove one.",
  }
}

test offset_in {
  "Tid"                  => none
  "time_utc"             => 0
  "Time UTC+2"           => 120
  "Time (UTC - 3)"       => -180
  "Date Time, GMT+01:00" => 60
  "Time UTC+0530"        => 330
}

expect offset_in("Time UTC+15") fails Unusable { .. }
expect offset_in("Time UTC+99999999999999999999") fails Unusable { .. }

table Padding    | text: Str {
  nothing        | ""
  space          | " "
  spaces         | "   "
  no_break_space | "\u{a0}"
}

const padded_names: List<Text> = [
  "Tid", "Merd", "Temp 0,5 m", "Air temp", "DO25m", "O220m", "ODO1m",
]

test "spaces around the columns' names change nothing, in any export of a join" (
  before: [Padding; 14],
  after: [Padding; 14],
  is_quoted: Bool,
) {
  (separator, quote) = (each(";", "\t"), if is_quoted { "\"" } else { "" })
  var plain = "", padded = ""
  for export in 0..2 {
    row = "\n2026-07-01 1{export}:00;7;12;20;40;60;90\n".replace(";", separator)
    plain.add(padded_names.join(separator) + row)
    names = List.filled_by(7, i => {
      at = 7 * export + i
      "{before[at].text}{quote}{padded_names[i]}{quote}{after[at].text}"
    })

    padded.add(names.join(separator) + row)
  }

  expect load(padded) == load(plain)
}

fn each_gap() -> Str { each(" ", "", "_", ", ", " @ ", "\u{a0}") }

// One hour with a sensor at 1 m, and with 30 in a column of this name.
fn load_with_column(name: Str) -> Loaded {
  load("time;temp 1m;o2 % 1m;{name}\n2026-07-01 10:00;12;90;30")
}

fn is_in_note(loaded: Loaded, name: Str) -> Bool {
  notes_about(loaded).any(note => note.contains("“{name}”"))
}

test "however a probe's column is named, it's read at its depth or the person is told" {
  kind = each("Temp", "Sjøtemperatur", "O2", "Oksygen %", "DO mg/L", "Oxygen (µM)")
  name = kind + each_gap() + each("5m", "5,0 m", "5", "5 meter", "500 cm", "middle")
  loaded = load_with_column(name)
  hour = loaded.season.hours[0]
  of_its_kind = if kind is "Temp" | "Sjøtemperatur" { hour.temperature } else { hour.oxygen }
  is_read = of_its_kind.any(probe => probe.depth == 50 and probe.reading == 3000)
  expect is_read != is_in_note(loaded, name)
}

test "a column with a depth in its name is read or named, and alike at whichever end that is" {
  word = each("DO", "Do %", "DO mg/L", "DO temp", "O2", "Temp", "Sat", "Salinity", "CO2", "Løst")
  (gap, depth) = (each_gap(), each("5m", "5,0 m", ".5m", "5 meter", "500 cm", "150m"))
  names: List<Text> = ["{word} {depth}", depth + gap + word]
  files = names.map(name => load_with_column(name))
  for i, loaded in files {
    is_read = loaded.season.sensor_depths().size == 2
    expect is_read != is_in_note(loaded, names[i])
  }

  // Where a word runs on from the depth, as in “5mDO”, it's enough that the column is named.
  if gap != "" { expect files[0].season == files[1].season }
}

test "a column of readings that isn't used is named" with test_tabs {
  tab = open_tab("/")
  names = "time,temp 1m,Temp 5 meter,temp 9m,o2 1m,o2 1m mg/L,o2 5m mg/L,o2 9m,Salinity 5m"
  drop_file(tab, "mixed.csv", "{names}\n2026-07-01 10:00,12,19,12,90,8,3,90,33")
  expect text_of(tab, ".notice")
    == "Left out “Temp 5 meter”, “o2 5m mg/L”, “Salinity 5m”. A probe's column needs a name like “temp 5 m” or “oxygen % 5 m”."
}

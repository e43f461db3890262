type Choice = Int where 0 <= it <= 5

const kinds: List<Text> = ["Temp", "Sjøtemperatur", "O2", "Oksygen %", "DO mg/L", "Oxygen (µM)"]
const gaps: List<Text> = [" ", "", "_", ", ", " @ ", "\u{a0}"]
const depths: List<Text> = ["5m", "5,0 m", "5", "5 meter", "500 cm", "middle"]

test "however a probe's column is named, it's read at its depth or the person is told" (
  kind: Choice,
  gap: Choice,
  depth: Choice,
) {
  name = kinds[kind] + gaps[gap] + depths[depth]
  loaded = load("time;temp 1m;o2 % 1m;{name}\n2026-07-01 10:00;12;90;30")
  hour = loaded.season.hours[0]
  probes = if kind < 2 { hour.temperature } else { hour.oxygen }
  is_read = probes.any(probe => probe.depth == 50 and probe.reading == 3000)
  expect is_read != warnings_about(loaded).any(note => note.contains("“{name}”"))
}

test "each stuck probe is named once, with the hours of all its runs and the first of them" {
  var text = "time,o2 2.5m,temp 9m,temp 1m"
  for hour in 0..120 {
    at = "2026-07-0{1 + hour / 24} {(hour % 24).zero_pad(2)}:00"
    air = if hour < 2 { 80 } else if hour < 60 { 81 } else if hour < 70 { 82 } else { 83 }
    text.add("\n{at},{air},{if hour < 30 { 12 } else { 11 }},12.{hour % 2}")
  }

  expect warnings_about(load(text)) == [
    "Treated as dead where a value didn't change for 48 hours or more: "
      + "temperature at 9 m (90 hours, first on 2 Jul 06:00), "
      + "oxygen at 2.5 m (108 hours, first on 1 Jul 02:00).",
  ]
}

type Word = Int where 0 <= it <= 9

const any_words: List<Text> = [
  "DO", "Do %", "DO mg/L", "DO temp", "O2", "Temp", "Sat", "Salinity", "CO2", "Løst",
]

const any_depths: List<Text> = ["5m", "5,0 m", ".5m", "5 meter", "500 cm", "150m"]

test "a column with a depth in its name is read or named, and alike at whichever end that is" (
  word: Word,
  gap: Choice,
  depth: Choice,
) {
  names: List<Text> = [
    "{any_words[word]} {any_depths[depth]}",
    any_depths[depth] + gaps[gap] + any_words[word],
  ]
  files = names.map(name => load("time;temp 1m;o2 % 1m;{name}\n2026-07-01 10:00;12;90;30"))
  for i, loaded in files {
    is_read = loaded.season.sensor_depths().size == 2
    expect is_read != warnings_about(loaded).any(note => note.contains("“{names[i]}”"))
  }

  // Where a word runs on from the depth, as in “5mDO”, it's enough that the column is named.
  if gaps[gap] != "" { expect files[0].season == files[1].season }
}

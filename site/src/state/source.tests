type Choice = Int where 0 <= it <= 5

const kinds: List<Text> = ["Temp", "Sjøtemperatur", "O2", "Oksygen %", "DO mg/L", "Oxygen (µM)"]
const gaps: List<Text> = [" ", "", "_", ", ", " @ ", "\u{a0}"]
const depths: List<Text> = ["5m", "5,0 m", "5", "5 meter", "500 cm", "middle"]

test "however a probe's column is named, it's read at its depth or the person is told" (
  kind: Choice,
  gap: Choice,
  depth: Choice,
) {
  name = kinds[kind] + gaps[gap] + depths[depth]
  loaded = load("time;temp 1m;o2 % 1m;{name}\n2026-07-01 10:00;12;90;30")
  hour = loaded.season.hours[0]
  probes = if kind < 2 { hour.temperature } else { hour.oxygen }
  is_read = probes.any(probe => probe.depth == 50 and probe.reading == 3000)
  expect is_read != notes_about(loaded).any(note => note.contains("“{name}”"))
}

type Word = Int where 0 <= it <= 9

const any_words: List<Text> = [
  "DO", "Do %", "DO mg/L", "DO temp", "O2", "Temp", "Sat", "Salinity", "CO2", "Løst",
]

const any_depths: List<Text> = ["5m", "5,0 m", ".5m", "5 meter", "500 cm", "150m"]

test "a column with a depth in its name is read or named, and alike at whichever end that is" (
  word: Word,
  gap: Choice,
  depth: Choice,
) {
  names: List<Text> = [
    "{any_words[word]} {any_depths[depth]}",
    any_depths[depth] + gaps[gap] + any_words[word],
  ]
  files = names.map(name => load("time;temp 1m;o2 % 1m;{name}\n2026-07-01 10:00;12;90;30"))
  for i, loaded in files {
    is_read = loaded.season.sensor_depths().size == 2
    expect is_read != notes_about(loaded).any(note => note.contains("“{names[i]}”"))
  }

  // Where a word runs on from the depth, as in “5mDO”, it's enough that the column is named.
  if gaps[gap] != "" { expect files[0].season == files[1].season }
}

type Choice = Int where 0 <= it <= 5

const kinds: List<Text> = ["Temp", "Sjøtemperatur", "O2", "Oksygen %", "DO mg/L", "Oxygen (µM)"]
const gaps: List<Text> = [" ", "", "_", ", ", " @ ", "\u{a0}"]
const depths: List<Text> = ["5m", "5,0 m", "5", "5 meter", "500 cm", "middle"]

test "however a probe's column is named, it's read at its depth or the person is told" (
  kind: Choice,
  gap: Choice,
  depth: Choice,
) {
  name = kinds[kind] + gaps[gap] + depths[depth]
  loaded = load("time;temp 1m;o2 % 1m;{name}\n2026-07-01 10:00;12;90;30")
  hour = loaded.season.hours[0]
  probes = if kind < 2 { hour.temperature } else { hour.oxygen }
  is_read = probes.any(probe => probe.depth == 50 and probe.reading == 3000)
  expect is_read != warnings_about(loaded).any(note => note.contains("“{name}”"))
}

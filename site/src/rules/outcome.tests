// The whole chain from readings to verdicts, against a slow model that shares none of its code.
import math { pi }
import ./net { Net }
import ./probes { Probe, Profile }
import ./water { Hour, Limits }

type Gap = Int where 1 <= it <= 120
type Offset = Int where -300 <= it <= 300

// The readings are drawn close to the limits, so that most strings cross them.
data Sensor { gap: Gap, heat: Offset?, air: Offset? }

const limits = Limits { warmest: 1600, least_oxygen: 7000 }
const tapering = Net { ring: 160, wall: 120, taper: 150, bottom_ring: 30 }

fn hour_from(sensors: [Sensor]) -> Hour {
  var temperature = List<Probe>(), oxygen = List<Probe>(), depth = -1
  for sensor in sensors[..min(sensors.size, 8)] {
    depth += sensor.gap
    temperature.push(Probe { depth, reading: sensor.heat.map(by => 1600 + by) })
    oxygen.push(Probe { depth, reading: sensor.air.map(by => 7000 + by) })
  }

  Hour { temperature, oxygen }
}

fn model_value(probes: Profile, at: F64) -> F64? {
  above = probes.last_where(probe => F64(probe.depth) < at)
  below = probes.first_where(probe => F64(probe.depth) > at)
  if above is some(a) and below is some(b) {
    if at - F64(a.depth) > 50.0 and F64(b.depth) - at > 50.0 { return none }
    (from, to) = (F64(try a.reading), F64(try b.reading))
    return from + (to - from) * (at - F64(a.depth)) / F64(b.depth - a.depth)
  }

  nearest = try (if above is none { below } else { above })
  if (F64(nearest.depth) - at).abs() > 10.0 { none } else { F64(try nearest.reading) }
}

// The litres that are comfortable, and those that may be.
fn model_room(hour: Hour) -> (F64, F64) {
  var comfortable = 0.0, possible = 0.0
  for layer in 0..270 {
    at = F64(layer) + 0.5
    radius = (1600.0 - 1300.0 * max(at - 120.0, 0.0) / 150.0) / (2.0 * pi)
    (heat, air) = (model_value(hour.temperature, at), model_value(hour.oxygen, at))
    if (heat else 0.0) > 1600.0 + 1e-9 or (air else 1e4) < 7000.0 - 1e-9 { continue }
    litres = pi * radius * radius
    if heat is none or air is none { possible += litres } else { comfortable += litres }
  }

  (comfortable, possible)
}

fn outcome_of(hour: Hour, tonnes: Int) -> Outcome {
  stock = Stock { fish: tonnes * 250, grams_each: 4000, most_per_litre: 25 }
  Outcome([Column(hour, limits)], Pen(tapering), [stock])
}

test "the room is within a cubic metre of the model's" (sensors: List<Sensor>) {
  hour = hour_from(sensors)
  (room, (comfortable, possible)) = (outcome_of(hour, 1).rooms[0], model_room(hour))
  expect (F64(room.comfortable) - comfortable).abs() < 1000.0
  expect (F64(room.possible) - possible).abs() < 1000.0
}

test "a probe's death can leave an hour undecided, but never changes it otherwise" (
  sensors: List<Sensor>,
  which: u8,
  is_oxygen: Bool,
  load: u8,
) {
  if sensors.is_empty() { return }
  var damaged = copy sensors
  edit sensor = damaged[Int(which) % min(sensors.size, 8)]
  if is_oxygen { sensor.air = none } else { sensor.heat = none }
  tonnes = 1 + 4 * Int(load)
  after = outcome_of(hour_from(damaged), tonnes).verdicts[0]
  expect after == :undecided or after == outcome_of(hour_from(sensors), tonnes).verdicts[0]
}

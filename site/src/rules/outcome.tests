// The whole chain from readings to verdicts, against a slow model that shares none of its code.
import math { pi }
import ./net { Net }
import ./probes { Probe, Profile }
import ./water { Cold, Hour, Limits }

type Gap = Int where 1 <= it <= 120
type Offset = Int where -300 <= it <= 300

// The readings are drawn close to the limits, so that most strings cross them.
data Sensor { gap: Gap, heat: Offset?, air: Offset? }

// So are the cold limits, whose temperature may be on either side of the warmest.
type Drop = Int where 1 <= it <= 300
data Allowance { heat: Offset, air: Drop }

const tapering = Net { ring: 160, wall: 120, taper: 150, bottom_ring: 30 }

fn limits_from(allowance: Allowance?) -> Limits {
  cold = allowance.map(by => Cold { up_to: 1600 + by.heat, least_oxygen: 7000 - by.air })
  Limits { warmest: 1600, least_oxygen: 7000, cold }
}

fn hour_from(sensors: [Sensor]) -> Hour {
  var temperature = List<Probe>(), oxygen = List<Probe>(), depth = -1
  for sensor in sensors[..min(sensors.size, 8)] {
    depth += sensor.gap
    temperature.push(Probe { depth, reading: sensor.heat.map(by => 1600 + by) })
    oxygen.push(Probe { depth, reading: sensor.air.map(by => 7000 + by) })
  }

  Hour { temperature, oxygen }
}

fn model_value(probes: Profile, at: F64) -> F64? {
  above = probes.last_where(probe => F64(probe.depth) < at)
  below = probes.first_where(probe => F64(probe.depth) > at)
  if above is some(a) and below is some(b) {
    if at - F64(a.depth) > 50.0 and F64(b.depth) - at > 50.0 { return none }
    (from, to) = (F64(try a.reading), F64(try b.reading))
    return from + (to - from) * (at - F64(a.depth)) / F64(b.depth - a.depth)
  }

  nearest = try (if above is none { below } else { above })
  if (F64(nearest.depth) - at).abs() > 10.0 { none } else { F64(try nearest.reading) }
}

// The litres that are comfortable, and those that may be. An unknown value is given its best
// chance.
fn model_room(hour: Hour, allowance: Allowance?) -> (F64, F64) {
  var comfortable = 0.0, possible = 0.0
  for layer in 0..270 {
    at = F64(layer) + 0.5
    radius = (1600.0 - 1300.0 * max(at - 120.0, 0.0) / 150.0) / (2.0 * pi)
    (heat, air) = (model_value(hour.temperature, at), model_value(hour.oxygen, at))
    var needed = 7000.0
    if allowance is some(by) and (heat else 0.0) <= F64(1600 + by.heat) + 1e-9 {
      needed -= F64(by.air)
    }

    if (heat else 0.0) > 1600.0 + 1e-9 or (air else 1e4) < needed - 1e-9 { continue }
    litres = pi * radius * radius
    if heat is none or air is none { possible += litres } else { comfortable += litres }
  }

  (comfortable, possible)
}

fn outcome_of(hour: Hour, allowance: Allowance?, tonnes: Int) -> Outcome {
  stock = Stock { fish: tonnes * 250, grams_each: 4000, most_per_litre: 25 }
  Outcome([Column(hour, limits_from(allowance))], Pen(tapering), [stock])
}

test "the room is within a cubic metre of the model's" (sensors: List<Sensor>, allowed: Allowance) {
  hour = hour_from(sensors)
  for allowance in [none, some(allowed)] {
    room = outcome_of(hour, allowance, 1).rooms[0]
    (comfortable, possible) = model_room(hour, allowance)
    expect (F64(room.comfortable) - comfortable).abs() < 1000.0
    expect (F64(room.possible) - possible).abs() < 1000.0
  }
}

test "a probe's death can leave an hour undecided, but never changes it otherwise" (
  sensors: List<Sensor>,
  which: u8,
  is_oxygen: Bool,
  load: u8,
  allowed: Allowance,
) {
  if sensors.is_empty() { return }
  var damaged = copy sensors
  edit sensor = damaged[Int(which) % min(sensors.size, 8)]
  if is_oxygen { sensor.air = none } else { sensor.heat = none }
  tonnes = 1 + 4 * Int(load)
  for allowance in [none, some(allowed)] {
    before = outcome_of(hour_from(sensors), allowance, tonnes).verdicts[0]
    after = outcome_of(hour_from(damaged), allowance, tonnes).verdicts[0]
    expect after == :undecided or after == before
  }
}

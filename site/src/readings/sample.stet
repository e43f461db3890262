// An invented summer in a fjord, so that there's something to explore before a file is loaded.
import math { tau }
import ../rules/probes { Depth, Probe, Reading }
import ../rules/water { Hour }
import ./season { Season }

// 1 June to 30 September 2026, from midnight in Norway.
const first_hour = 494_518
const days = 122
const depths: List<Depth> = [10, 30, 50, 70, 100, 130, 160, 200, 250, 300, 360]

pub fn summer() -> Season {
  Season { first_hour, hours: List.filled_by(days * 24, hour_at) }
}

fn hour_at(hour: Int) -> Hour {
  day = F64(hour) / 24.0
  (heat, air) = (heat_on(day), air_on(day))
  Hour {
    temperature: depths.map(depth => probe(depth, heat, is_down(day, depth))),
    oxygen: depths.map(depth => probe(depth, air, is_down(day, depth) or is_fouled(day, depth))),
  }
}

// Two layers of water, which blend over `blend` metres on each side of their boundary.
data Layers { upper: F64, lower: F64, boundary: F64, blend: F64 }

// Three warm spells push the surface layer down, and the tide rocks it twice a day.
fn heat_on(day: F64) -> Layers {
  spells = 1.25 * swell(day, 22.0, 3.6) + swell(day, 46.0, 6.0) + 1.08 * swell(day, 74.0, 8.5)
  Layers {
    upper: 12.6
      + 3.4 * swell(day, 62.0, 42.0)
      + 4.4 * spells
      + 0.3 * wave(day - 0.4, 1.0)
      + 0.5 * weather(day),
    lower: 8.2 + day / 60.0,
    boundary: 9.3 + day / 60.0 + 3.4 * spells + 0.3 * tide(day) + 0.7 * weather(day + 40.0),
    blend: 2.6,
  }
}

// Old basin water creeps up through the summer, and wells up twice.
fn air_on(day: F64) -> Layers {
  upwelling = 11.0 * swell(day, 76.5, 6.5) + 19.0 * swell(day, 104.0, 4.6)
  Layers {
    upper: 104.0 - day / 9.0 + 4.0 * wave(day - 0.45, 1.0),
    lower: 62.0 - day / 14.0,
    boundary: 38.0 - day / 8.0 - upwelling + 0.45 * tide(day) + 1.1 * weather(day + 90.0),
    blend: 3.0,
  }
}

// The sensor at 13 m fails for four days in July, and the whole logger for a night in September.
fn is_down(day: F64, depth: Depth) -> Bool {
  (depth == 130 and 54.3 <= day < 58.5) or 93.8 <= day < 94.4
}

// Weed grows over the top oxygen probe during the August heat.
fn is_fouled(day: F64, depth: Depth) -> Bool { depth == 10 and 70.0 <= day < 75.4 }

fn probe(depth: Depth, layers: Layers, is_dead: Bool) -> Probe {
  if is_dead { return Probe { depth, reading: none } }
  share_of_upper = 1.0 / (1.0 + ((F64(depth) / 10.0 - layers.boundary) / layers.blend).exp())
  value = layers.lower + (layers.upper - layers.lower) * share_of_upper
  Probe { depth, reading: Reading((value * 100.0).round().to_int_clamped(0, 20_000)) }
}

// Rises from 0 to 1 on the day `peak`, and falls again.
fn swell(day: F64, peak: F64, width: F64) -> F64 {
  distance = (day - peak) / width
  (-distance * distance).exp()
}

fn wave(day: F64, period: F64) -> F64 { (tau * day / period).sin() }

fn tide(day: F64) -> F64 { wave(day, 0.5175) * (1.0 + 0.4 * wave(day, 14.77)) }

fn weather(day: F64) -> F64 {
  0.6 * wave(day, 9.3) + 0.5 * wave(day, 4.1) + 0.25 * wave(day, 2.3)
}

expect summer().format("%F %H:%M", 0) == "2026-06-01 00:00"

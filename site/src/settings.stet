// What the farm manager enters, in the units that they enter it in.
import json { Json }
import ./rules/net { Net }
import ./rules/probes { layer_count }
import ./rules/room { Stock }
import ./rules/water { Cold, Limits }

pub type Tenths = Decimal(1)
pub type Hundredths = Decimal(2)

pub type Celsius = Tenths where 5 <= it <= 25, "Enter 5 to 25 °C."
pub type Saturation = Int where 30 <= it <= 110, "Enter a whole number from 30 to 110."
pub type FishCount = Int where 1 <= it <= 5_000_000, "Enter 1 to 5,000,000 fish."
pub type Kilograms = Hundredths where 0.01 <= it <= 20, "Enter 0.01 to 20 kg."
pub type Density = Int where 1 <= it <= 200, "Enter a whole number from 1 to 200."
pub type TopRing = Int where 10 <= it <= 400, "Enter 10 to 400 whole metres."
pub type BottomRing = Int where 0 <= it <= 400, "Enter 0 to 400 whole metres."
pub type Metres = Tenths where 0 <= it <= 80, "Enter 0 to 80 m."

// Each field is in its own range, but together they may still not describe a net.
pub data Draft {
  warmest: Celsius = 16.0,
  least_oxygen: Saturation = 70,
  allows_less_when_cold: Bool = false,
  cold_up_to: Celsius = 12.0,
  least_when_cold: Saturation = 55,
  fish: FishCount = 150_000,
  weight: Kilograms = 3.0,
  most_density: Density = 25,
  ring: TopRing = 160,
  wall: Metres = 12.0,
  taper: Metres = 12.0,
  bottom_ring: BottomRing = 20,
}

Draft is Json

pub type Settings = Draft where it.problem() is none

// There has to be space under the net for the deepest trial.
const deepest_net = layer_count - net.most_extra

pub fn Draft.problem(self) -> Text? {
  depth = @wall.units + @taper.units
  if @bottom_ring > @ring { return "The bottom can't be wider than the top ring." }
  if depth < 10 or depth > deepest_net { return "The wall and the taper must add up to 1 to 80 m." }
  none
}

pub fn limits_of(settings: Settings) -> Limits {
  claim result.warmest == settings.warmest.units * 10
  claim result.least_oxygen == settings.least_oxygen * 100

  // Unticked, or with a limit that is no lower, the rules are told nothing of cold water.
  claim (result.cold is none)
    == (not settings.allows_less_when_cold or settings.least_when_cold >= settings.least_oxygen)
  claim if result.cold is some(lower) {
    lower.up_to == settings.cold_up_to.units * 10
      and lower.least_oxygen == settings.least_when_cold * 100
  }

  cold = Cold {
    up_to: settings.cold_up_to.units * 10,
    least_oxygen: settings.least_when_cold * 100,
  }

  is_in_use = settings.allows_less_when_cold and settings.least_when_cold < settings.least_oxygen
  Limits {
    warmest: settings.warmest.units * 10,
    least_oxygen: settings.least_oxygen * 100,
    cold: if is_in_use { cold } else { none },
  }
}

pub fn stock_of(settings: Settings) -> Stock {
  Stock {
    fish: settings.fish,
    grams_each: settings.weight.units * 10,
    most_per_litre: settings.most_density,
  }
}

pub fn net_of(settings: Settings) -> Net {
  claim result.depth() + net.most_extra <= layer_count

  Net {
    ring: settings.ring,
    wall: settings.wall.units,
    taper: settings.taper.units,
    bottom_ring: settings.bottom_ring,
  }
}

expect limits_of(Draft { warmest: 16.5 }) == Limits { warmest: 1650, least_oxygen: 7000 }
expect limits_of(Draft { allows_less_when_cold: true, least_when_cold: 70 }).cold is none

expect limits_of(Draft { allows_less_when_cold: true, cold_up_to: 10.5, least_when_cold: 69 }).cold
  == Cold { up_to: 1050, least_oxygen: 6900 }

expect stock_of(Draft { fish: 1000, weight: 2.45 })
  == Stock { fish: 1000, grams_each: 2450, most_per_litre: 25 }

expect net_of(Draft { wall: 7.5 }) == Net { ring: 160, wall: 75, taper: 120, bottom_ring: 20 }
expect Draft { bottom_ring: 160 }.problem() is none
expect Draft { bottom_ring: 161 }.problem() is not none
expect Draft { wall: 0.5, taper: 0.5 }.problem() is none
expect Draft { wall: 40.0, taper: 40.0 }.problem() is none
expect Draft { wall: 0.4, taper: 0.5 }.problem() is not none
expect Draft { wall: 40.0, taper: 40.1 }.problem() is not none

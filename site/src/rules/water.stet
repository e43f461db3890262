// Which water is comfortable, in each hour.
import ./probes {
  Depth, Estimate, Layer, Profile, Reading, crosses_once, end_of_line, estimate, estimate_at_depth,
  is_uncovered, layer_count,
}

pub data Hour { temperature: Profile, oxygen: Profile }

// Water that is no warmer than `up_to` needs only this much oxygen.
pub data Cold { up_to: Reading, least_oxygen: Reading }

// A value that is exactly on its limit is comfortable. A cold limit can only ask for less oxygen.
pub data Limits { warmest: Reading, least_oxygen: Reading, cold: Cold? = none }
  where cold is not some(lower) or lower.least_oxygen < least_oxygen

// Water of unknown temperature may be cold, so only the cold limit can rule it out.
fn Limits.oxygen_needed(self, heat: Estimate?) -> Reading {
  cold = @cold else return @least_oxygen
  is_warmer = heat is some(known) and not known.is_at_most(cold.up_to)
  if is_warmer { @least_oxygen } else { cold.least_oxygen }
}

// Where only one kind of probe is dead, the layer is still shown as unknown. But if the other kind
// rules it out, it can't be room for the fish, whatever the dead one would have said.
pub table Water    | label: Str                            | is_unknown: Bool {
  comfortable      | "Comfortable"                         | false
  warm             | "Too warm"                            | false
  low_oxygen       | "Low oxygen"                          | false
  warm_and_low     | "Too warm and low oxygen"             | false
  unknown          | "Unknown"                             | true
  unknown_but_warm | "Oxygen unknown, but too warm"        | true
  unknown_but_low  | "Temperature unknown, but low oxygen" | true
}

type Check = met | missed | silent

table combine(temperature: Check, oxygen: Check) -> Water {
  :met    | :met    => :comfortable
  :missed | :met    => :warm
  :met    | :missed => :low_oxygen
  :missed | :missed => :warm_and_low
  :missed | :silent => :unknown_but_warm
  :silent | :missed => :unknown_but_low
  _       | _       => :unknown
}

fn check(value: Estimate?, is_met: fn(Estimate) -> Bool) -> Check {
  known = value else return :silent
  if is_met(known) { :met } else { :missed }
}

pub fn water_at(hour: Hour, limits: Limits, layer: Layer) -> Water {
  spec heat = estimate(hour.temperature, layer)
  spec air = estimate(hour.oxygen, layer)
  spec is_too_warm = heat is some(t) and t.total > limits.warmest * t.weight
  spec is_too_low = air is some(o) and is_surely_low(o, heat, limits)

  // Water is comfortable just when both limits are known to be met at this one depth.
  claim result.is_unknown == (heat is none or air is none)
  claim (result == :comfortable) == not (result.is_unknown or is_too_warm or is_too_low)
  claim (result == :unknown) == (result.is_unknown and not is_too_warm and not is_too_low)
  claim (result is :warm | :warm_and_low | :unknown_but_warm) == is_too_warm
  claim (result is :low_oxygen | :warm_and_low | :unknown_but_low) == is_too_low

  temperature = estimate(hour.temperature, layer)
  needed = limits.oxygen_needed(temperature)
  combine(
    check(temperature, value => value.is_at_most(limits.warmest)),
    check(estimate(hour.oxygen, layer), value => value.is_at_least(needed)),
  )
}

// Whether an oxygen probe's reading is low for the temperature at its depth.
pub fn is_low_reading(oxygen: Reading, depth: Depth, temperature: Profile, limits: Limits) -> Bool {
  claim result == is_surely_low(
    Estimate { total: oxygen, weight: 1 },
    estimate_at_depth(temperature, depth),
    limits,
  )

  oxygen < limits.oxygen_needed(estimate_at_depth(temperature, depth))
}

// Oxygen under the usual limit is low, unless it meets a cold limit in water that is or may be
// cold.
spec fn is_surely_low(air: Estimate, heat: Estimate?, limits: Limits) -> Bool {
  is_excused = limits.cold is some(cold)
    and air.total >= cold.least_oxygen * air.weight
    and (heat is not some(t) or t.total <= cold.up_to * t.weight)
  air.total < limits.least_oxygen * air.weight and not is_excused
}

// Fish are never counted on to live with less than the usual oxygen in water that may not be cold,
// nor with less than the cold limit anywhere.
pub proof fn comfortable_water_has_its_oxygen(hour: Hour, limits: Limits, layer: Layer) {
  claim if water_at(hour, limits, layer) == :comfortable {
    estimate(hour.temperature, layer) is some(heat)
      and estimate(hour.oxygen, layer) is some(air)
      and heat.total <= limits.warmest * heat.weight
      and (air.total >= limits.least_oxygen * air.weight
        or (limits.cold is some(cold)
          and heat.total <= cold.up_to * heat.weight
          and air.total >= cold.least_oxygen * air.weight))
  }
}

pub proof fn uncovered_water_is_unknown(hour: Hour, limits: Limits, layer: Layer) {
  claim if is_uncovered(hour.temperature, layer) or is_uncovered(hour.oxygen, layer) {
    water_at(hour, limits, layer).is_unknown
  }
}

// A run of layers that hold the same kind of water.
pub data Band { top: Depth, bottom: Depth, water: Water } where top < bottom

// One hour's water, as bands that go from the surface to 100 m with no gap and no overlap.
pub type Column { pub readonly bands: List<Band> }
  claim not @bands.is_empty() and @bands[0].top == 0
  claim @bands[@bands.size - 1].bottom == layer_count
  claim every i in 1..@bands.size { @bands[i - 1].bottom == @bands[i].top }

pub fn Column.new(hour: Hour, limits: Limits) -> Column {
  claim never panics
  claim terminates
  claim every band in result.bands {
    every layer in band.top..band.bottom { band.water == water_at(hour, limits, layer) }
  }

  var bands = List<Band>(), top: Depth = 0, water = water_at(hour, limits, 0)
  var layer = end_of_run(hour, limits, 0, water)
  while layer < layer_count {
    decreases layer_count - layer

    // The finished bands reach down to `top`, and the one that is growing reaches `layer`.
    invariant bands.size <= top
    invariant top < layer and (every each in top..layer { water == water_at(hour, limits, each) })

    // Each finished band holds the water that it names.
    invariant every band in bands {
      every each in band.top..band.bottom { band.water == water_at(hour, limits, each) }
    }

    here = water_at(hour, limits, layer)
    if here != water {
      bands.push(Band { top, bottom: layer, water })
      top = layer
      water = here
    }

    layer = end_of_run(hour, limits, layer, here)
  }

  bands.push(Band { top, bottom: layer_count, water })
  Column { bands }
}

// Every net's room is measured from these bands, so none counts water that no probe was near.
pub proof fn comfortable_water_is_near_probes(hour: Hour, limits: Limits, layer: Layer) {
  claim every band in Column(hour, limits).bands {
    if band.water == :comfortable and band.top <= layer < band.bottom {
      is_near_a_live_probe(hour.temperature, layer) and is_near_a_live_probe(hour.oxygen, layer)
    }
  }

  // Comfortable water has a value from each kind of probe.
  known_values_are_near_probes(hour.temperature, layer)
  known_values_are_near_probes(hour.oxygen, layer)
}

proof fn known_values_are_near_probes(profile: Profile, layer: Layer) {
  claim estimate(profile, layer) is none or is_near_a_live_probe(profile, layer)
}

// Whether all of the layer, from its top to its bottom, is within 5 m of one.
spec fn is_near_a_live_probe(profile: Profile, layer: Layer) -> Bool {
  any probe in profile {
    probe.reading is not none and probe.depth - 50 <= layer and layer + 1 <= probe.depth + 50
  }
}

// Skips layers that hold the same water as `top`, so that a slider can redraw a season as it moves.
// Between probes, each value follows a straight line, and crosses a limit at most once. So if two
// layers there are alike, and on the same side of the cold's edge, so is every layer between them.
fn end_of_run(hour: Hour, limits: Limits, top: Layer, water: Water) -> Depth {
  proved require water == water_at(hour, limits, top)
  claim result > top and every layer in top..result { water_at(hour, limits, layer) == water }

  var end = min(end_of_line(hour.temperature, top), end_of_line(hour.oxygen, top))
  while water_at(hour, limits, end - 1) != water or crosses_cold_edge(hour, limits, top, end - 1) {
    decreases end - top

    end = top + (end - top) / 2
  }

  prove every layer in top..end { water_at(hour, limits, layer) == water } by {
    crosses_once(hour.temperature, limits.warmest, top, layer, end - 1)
    crosses_once(hour.oxygen, limits.least_oxygen, top, layer, end - 1)
    if limits.cold is some(cold) {
      crosses_once(hour.temperature, cold.up_to, top, layer, end - 1)
      crosses_once(hour.oxygen, cold.least_oxygen, top, layer, end - 1)
    }
  }

  end
}

// Whether one of two layers needs less oxygen than the other.
fn crosses_cold_edge(hour: Hour, limits: Limits, upper: Layer, lower: Layer) -> Bool {
  if limits.cold is none { return false }
  limits.oxygen_needed(estimate(hour.temperature, upper))
    != limits.oxygen_needed(estimate(hour.temperature, lower))
}

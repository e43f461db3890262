// Proofs that losing probes only ever adds doubt. None of this is built.
//
// Read backwards, they say that a roomy or crowded hour would have had that verdict whatever its
// dead probes might have read.
import ./net { Net, Pen }
import ./probes { Depth, Layer, Probe, Profile, estimate, layer_count }
import ./room { Stock, judge, measure }
import ./room_proofs { plain_litres, room_is_the_sum_of_its_layers }
import ./water { Column, Hour, Limits, water_at }

// The same string of probes, of which any number have died.
spec fn has_only_deaths(before: [Probe], after: [Probe]) -> Bool {
  after.size == before.size and every i in 0..before.size {
    after[i].depth == before[i].depth
      and (after[i].reading is none or after[i].reading == before[i].reading)
  }
}

spec fn has_only_lost_probes(before: Hour, after: Hour) -> Bool {
  has_only_deaths(before.temperature, after.temperature)
    and has_only_deaths(before.oxygen, after.oxygen)
}

pub proof fn deaths_never_flip_a_verdict(
  before: Hour,
  after: Hour,
  limits: Limits,
  net: Net,
  stock: Stock,
) {
  require has_only_lost_probes(before, after)

  spec was = measure(Column(before, limits), Pen(net))
  spec now = measure(Column(after, limits), Pen(net))

  // The room that the fish really had is within the range that the page gives.
  claim now.comfortable <= was.comfortable
  claim now.comfortable + now.possible >= was.comfortable + was.possible
  claim judge(now, stock) == :undecided or judge(now, stock) == judge(was, stock)

  room_is_the_sum_of_its_layers(before, limits, net)
  room_is_the_sum_of_its_layers(after, limits, net)
  doubt_only_grows(before, after, limits, net, layer_count)
}

// A layer keeps its kind of water or is shown as unknown, and is never ruled out by a death.
pub proof fn deaths_only_hide_water(before: Hour, after: Hour, limits: Limits, layer: Layer) {
  require has_only_lost_probes(before, after)

  spec (was, now) = (water_at(before, limits, layer), water_at(after, limits, layer))
  claim now == was or now.is_unknown
  claim if was is :comfortable | :unknown { now is :comfortable | :unknown }

  // Each kind of probe gives the same value as before, or none.
  deaths_only_hide_values(before.temperature, after.temperature, layer)
  deaths_only_hide_values(before.oxygen, after.oxygen, layer)
}

proof fn deaths_only_hide_values(before: Profile, after: Profile, layer: Layer) {
  require has_only_deaths(before, after)
  claim estimate(after, layer) is none or estimate(after, layer) == estimate(before, layer)
}

proof fn doubt_only_grows(before: Hour, after: Hour, limits: Limits, net: Net, depth: Depth) {
  require has_only_lost_probes(before, after)

  spec was = plain_litres(:comfortable, before, limits, net, depth)
  spec now = plain_litres(:comfortable, after, limits, net, depth)
  claim now <= was
  claim now + plain_litres(:unknown, after, limits, net, depth)
    >= was + plain_litres(:unknown, before, limits, net, depth)

  if depth > 0 {
    doubt_only_grows(before, after, limits, net, depth - 1)
    deaths_only_hide_water(before, after, limits, depth - 1)
  }
}

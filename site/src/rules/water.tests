import ./probes { Probe }

const usual = Limits { warmest: 1600, least_oxygen: 7000 }
const with_cold = Limits { ..usual, cold: Cold { up_to: 1200, least_oxygen: 5500 } }

// Probes at 1, 5, 10 and 20 m, with readings in whole degrees or percent.
fn profile(readings: [Int?]) -> Profile {
  depths = [10, 50, 100, 200]
  List.filled_by(4, i => Probe { depth: depths[i], reading: readings[i].map(n => n * 100) })
}

fn bands(temperature: [Int?], oxygen: [Int?], limits: Limits = usual) -> List<Text> {
  hour = Hour { temperature: profile(temperature), oxygen: profile(oxygen) }
  Column(hour, limits).bands.map(band => "{band.top}-{band.bottom} {band.water.name}")
}

test "the comfortable layer lies between the warm water and the low oxygen" {
  expect bands([19, 18, 14, 10], [100, 95, 80, 60])
    == ["0-75 warm", "75-150 comfortable", "150-210 low_oxygen", "210-1000 unknown"]
}

test "cool water at one depth and good oxygen at another leave no comfortable water" {
  expect bands([19, 18, 14, 10], [90, 70, 60, 50])
    == ["0-50 warm", "50-75 warm_and_low", "75-210 low_oxygen", "210-1000 unknown"]
}

test "water that is exactly on both limits is comfortable" {
  expect bands([16, 16, 16, 16], [70, 70, 70, 70]) == ["0-210 comfortable", "210-1000 unknown"]
}

test "a dead sensor leaves the water between its neighbours unknown" {
  expect bands([12, 12, none, 12], [90, 90, none, 90])
    == ["0-50 comfortable", "50-200 unknown", "200-210 comfortable", "210-1000 unknown"]
}

test "a live thermometer can rule out water whose oxygen is unknown" {
  expect bands([19, 18, 14, 10], [100, none, 90, 90]) == [
    "0-10 warm",
    "10-75 unknown_but_warm",
    "75-100 unknown",
    "100-210 comfortable",
    "210-1000 unknown",
  ]
}

test "one probe speaks for a metre each way, and no probes say nothing" {
  probe = Probe { depth: 50, reading: 1000 }
  hour = Hour { temperature: [probe], oxygen: [Probe { ..probe, reading: 9000 }] }
  expect Column(hour, usual).bands.filter(band => band.water == :comfortable)
    == [Band { top: 40, bottom: 60, water: :comfortable }]
  expect Column(Hour { temperature: [], oxygen: [] }, usual).bands
    == [Band { top: 0, bottom: layer_count, water: :unknown }]
}

test "each kind of probe has its own gaps, and keeps its line for 5 m from each end" {
  hour = Hour {
    temperature: [Probe { depth: 0, reading: 2000 }, Probe { depth: 200, reading: 0 }],
    oxygen: [0, 101, 200].map(depth => Probe {
      depth,
      reading: if depth < 200 { 9000 } else { 10 },
    }),
  }

  expect Column(hour, usual).bands.map(band => "{band.bottom} {band.water.name}") == [
    "40 warm",
    "50 comfortable",
    "123 unknown",
    "150 unknown_but_low",
    "210 low_oxygen",
    "1000 unknown",
  ]
}

test "water that is exactly cold enough needs only the cold limit, and may be exactly on it" {
  expect bands([14, 12, 12, 12], [55, 55, 55, 54], limits: with_cold)
    == ["0-50 low_oxygen", "50-100 comfortable", "100-210 low_oxygen", "210-1000 unknown"]
}

test "between two probes, the water can be comfortable, then low, then comfortable again" {
  // The oxygen falls to 70% at 12 m, and the temperature to 12 °C at 15 m.
  expect bands([14, 14, 14, 10], [72, 72, 72, 62], limits: with_cold)
    == ["0-120 comfortable", "120-150 low_oxygen", "150-210 comfortable", "210-1000 unknown"]
}

test "between two probes, a thin layer can be comfortable with low oxygen above and below it" {
  // The temperature falls to 12 °C at 15 m, and the oxygen to 55% at 16 m.
  expect bands([14, 14, 14, 10], [61, 61, 61, 51], limits: with_cold)
    == ["0-150 low_oxygen", "150-160 comfortable", "160-210 low_oxygen", "210-1000 unknown"]
}

test "water of unknown temperature may be cold, so only the cold limit rules it out" {
  expect bands([14, 14, 14, none], [60, 60, 60, 50], limits: with_cold)
    == ["0-100 low_oxygen", "100-150 unknown", "150-210 unknown_but_low", "210-1000 unknown"]
}

test "water can be too warm, and yet cold enough for its oxygen" {
  limits = Limits { ..usual, cold: Cold { up_to: 1800, least_oxygen: 5500 } }
  expect bands([20, 20, 20, 15], [60, 60, 60, 60], limits: limits)
    == ["0-140 warm_and_low", "140-180 warm", "180-210 comfortable", "210-1000 unknown"]
}

// The depths, of these, at which 60% is a low reading.
fn low_depths(depths: [Depth], temperature: Profile) -> List<Depth> {
  depths.filter(depth => is_low_reading(6000, depth, temperature, with_cold))
}

test "a reading goes by the temperature at its very depth, and not by a layer beside it" {
  expect low_depths([99, 100, 101], profile([14, 14, 12, 14])) == [99, 101]
  expect low_depths([149, 150, 151], profile([14, 14, 14, 10])) == [149]
  expect low_depths([149, 150, 151], profile([10, 10, 10, 14])) == [151]
}

test "where the temperature is unknown, a reading is low only if it's below both limits" {
  expect low_depths([10, 11, 50, 99, 100, 101, 200], profile([14, none, 14, none])) == [10, 100]
  far_apart: Profile = [20, 220].map(depth => Probe { depth, reading: 1400 })
  expect low_depths([9, 10, 70, 71, 169, 170, 230, 231], far_apart) == [10, 70, 170, 230]
  expect is_low_reading(5499, 0, [], with_cold) and not is_low_reading(5500, 0, [], with_cold)
  expect is_low_reading(6999, 0, [], usual) and not is_low_reading(7000, 0, [], usual)
}

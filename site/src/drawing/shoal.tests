import ../rules/net { Net }
import ../rules/probes { Probe }
import ../rules/water { Hour, Limits }

// The water cools by a degree a metre, from 20 °C at the surface.
fn fish_below(warmest: Int, net: Net) -> List<Fish> {
  hour = Hour {
    temperature: [0, 100, 200].map(depth => Probe { depth, reading: 2000 - 10 * depth }),
    oxygen: [0, 100, 200].map(depth => Probe { depth, reading: 9000 }),
  }

  shoal(Column(hour, Limits { warmest: warmest * 100, least_oxygen: 7000 }), Pen(net), 4)
}

const cylinder = Net { ring: 100, wall: 80, taper: 0, bottom_ring: 0 }

test "the fish share the comfortable water evenly, or else the whole net faintly" {
  expect fish_below(16, cylinder).map(fish => (fish.layer, fish.is_faint))
    == [(45, false), (55, false), (65, false), (75, false)]
  expect fish_below(5, cylinder).map(fish => (fish.layer, fish.is_faint))
    == [(10, true), (30, true), (50, true), (70, true)]
}

test "no fish is outside the net" (net: Net, warmest: u8) {
  for fish in fish_below(Int(warmest) % 25, net) {
    expect fish.layer < net.depth() and fish.across.abs() <= 1.0
  }
}

import ./net { Net }
import ./probes { Probe, Profile }
import ./water { Hour, Limits }

const stock = Stock { fish: 125_000, grams_each: 4000, most_per_litre: 25 }

expect judge(Room { comfortable: 20_000_000 }, stock) == :roomy
expect judge(Room { comfortable: 19_999_999 }, stock) == :crowded
expect judge(Room { comfortable: 19_999_999, possible: 1 }, stock) == :undecided
expect judge(Room { comfortable: 5, possible: 19_999_994 }, stock) == :crowded
expect judge(Room {}, stock) == :crowded
expect judge(Room {}, Stock { ..stock, fish: 0 }) == :roomy

test "the heaviest fish in the largest net are compared to the gram" {
  heaviest = Crowding { grams: 5_000_000 * 20_000, litres: 1_273_239_000 }
  lighter = Crowding { ..heaviest, grams: heaviest.grams - 1 }
  expect heaviest.exceeds(lighter) and not lighter.exceeds(heaviest)
}

fn profile(at_0m: Int, at_10m: Int, at_20m: Int?) -> Profile {
  [
    Probe { depth: 0, reading: at_0m * 100 },
    Probe { depth: 100, reading: at_10m * 100 },
    Probe { depth: 200, reading: at_20m.map(n => n * 100) },
  ]
}

test "only the water inside the net is measured" {
  hour = Hour { temperature: profile(20, 12, 10), oxygen: profile(90, 90, none) }
  column = Column(hour, Limits { warmest: 1600, least_oxygen: 7000 })

  // A layer of a 100 m ring holds 79,577 litres. It's comfortable from 5 to 10 m.
  pen = Pen(Net { ring: 100, wall: 120, taper: 0, bottom_ring: 0 })
  expect measure(column, pen) == Room { comfortable: 50 * 79_577, possible: 20 * 79_577 }
}

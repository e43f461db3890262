import ./rules/net { Net }
import ./rules/probes { Probe, Profile, Reading }
import ./rules/room { Room }
import ./rules/water { Hour, Limits }

// A cylinder 10 m deep, whose 100 layers each hold 79,577 litres.
const cylinder = Pen(Net { ring: 100, wall: 100, taper: 0, bottom_ring: 0 })
const limits = Limits { warmest: 1600, least_oxygen: 7000 }
const full_stock = Stock { grams: 7_957_700 * 25, most_per_litre: 25 }

fn line(at_0m: Reading?, at_10m: Reading?) -> Profile {
  [Probe { depth: 0, reading: at_0m }, Probe { depth: 100, reading: at_10m }]
}

// An hour that is too warm in its top layers, and low in oxygen in its bottom ones. None means that
// the probes of that kind are dead.
fn hour(warm: Int?, low: Int?) -> Column {
  temperature = line(warm.map(layers => 1600 + layers), warm.map(layers => 1500 + layers))
  oxygen = line(low.map(layers => 7100 - layers), low.map(layers => 7000 - layers))
  Column(Hour { temperature, oxygen }, limits)
}

fn cause_of(hours: [Column]) -> Cause { cause(hours, cylinder, full_stock) }

test "a limit is named from exactly a quarter of the other's water" {
  expect cause_of([hour(40, 10)]) == :both
  expect cause_of([hour(41, 10)]) == :warmth
  expect cause_of([hour(10, 40)]) == :both
  expect cause_of([hour(10, 41)]) == :oxygen
}

test "water that misses both limits counts against each" {
  expect cause_of([hour(100, 25)]) == :both
  expect cause_of([hour(100, 24)]) == :warmth
  expect cause_of([hour(25, 100)]) == :both
  expect cause_of([hour(24, 100)]) == :oxygen
}

test "water that one probe rules out counts, though the other is dead, in any of the hours" {
  expect cause_of([hour(41, none), hour(0, 10)]) == :warmth
  expect cause_of([hour(40, none), hour(0, 10)]) == :both
  expect cause_of([hour(10, 0), hour(none, 41)]) == :oxygen
  expect cause_of([hour(10, 0), hour(none, 40)]) == :both
}

test "the fish are blamed from the first gram that the whole net can't hold" {
  expect cause_of([hour(1, 0)]) == :warmth
  expect cause([hour(1, 0)], cylinder, Stock { ..full_stock, grams: full_stock.grams + 1 })
    == :overstocking
}

// The worst of a squeeze with these rooms, between hours with these verdicts.
fn worst_of(rooms: [Room], before: Verdict = :roomy, after: Verdict = :roomy) -> Worst {
  beside: List<Room> = [Room { comfortable: 100 }]
  verdicts: List<Verdict> = [before] + List.filled(rooms.size, Verdict.crowded) + [after]
  outcome = Outcome { rooms: beside + rooms + beside, verdicts }
  worst(outcome, Span { from: 1, to: 1 + rooms.size }, verdicts)
}

test "the worst hour is exact unless doubt could make some hour tighter" {
  rooms: List<Room> = [
    Room { comfortable: 49, possible: 11 },
    Room { comfortable: 50 },
    Room { comfortable: 50, possible: 20 },
  ]
  expect worst_of(rooms) == Worst { litres: 50, is_exact: false }
  expect worst_of(rooms[1..]) == Worst { litres: 50, is_exact: true }
  expect worst_of(rooms[2..]) == Worst { litres: 70, is_exact: false }
  expect worst_of(rooms[1..], before: :undecided) == Worst { litres: 50, is_exact: false }
  expect worst_of([Room {}], after: :undecided) == Worst { litres: 0, is_exact: true }
}

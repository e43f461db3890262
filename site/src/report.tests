import ./rules/net { Net }
import ./rules/probes { Probe, Profile, Reading }
import ./rules/room { Room }
import ./rules/water { Hour, Limits }

// A cylinder 10 m deep, whose 100 layers each hold 79,577 litres.
const cylinder = Pen(Net { ring: 100, wall: 100, taper: 0, bottom_ring: 0 })
const limits = Limits { warmest: 1600, least_oxygen: 7000 }
const full_stock = Stock { fish: 7_957_700 * 25, grams_each: 1, most_per_litre: 25 }

fn line(at_0m: Reading?, at_10m: Reading?) -> Profile {
  [Probe { depth: 0, reading: at_0m }, Probe { depth: 100, reading: at_10m }]
}

// An hour that is too warm in its top layers, and low in oxygen in its bottom ones. None means that
// the probes of that kind are dead.
fn hour(warm: Int?, low: Int?) -> Column {
  temperature = line(warm.map(layers => 1600 + layers), warm.map(layers => 1500 + layers))
  oxygen = line(low.map(layers => 7100 - layers), low.map(layers => 7000 - layers))
  Column(Hour { temperature, oxygen }, limits)
}

fn cause_of(hours: [Column]) -> Cause {
  cause(hours, cylinder, List.filled(hours.size, full_stock))
}

test "a limit is named from exactly a quarter of the other's water" {
  expect cause_of([hour(40, 10)]) == :both
  expect cause_of([hour(41, 10)]) == :warmth
  expect cause_of([hour(10, 40)]) == :both
  expect cause_of([hour(10, 41)]) == :oxygen
}

test "water that misses both limits counts against each" {
  expect cause_of([hour(100, 25)]) == :both
  expect cause_of([hour(100, 24)]) == :warmth
  expect cause_of([hour(25, 100)]) == :both
  expect cause_of([hour(24, 100)]) == :oxygen
}

test "water that one probe rules out counts, though the other is dead, in any of the hours" {
  expect cause_of([hour(41, none), hour(0, 10)]) == :warmth
  expect cause_of([hour(40, none), hour(0, 10)]) == :both
  expect cause_of([hour(10, 0), hour(none, 41)]) == :oxygen
  expect cause_of([hour(10, 0), hour(none, 40)]) == :both
}

test "the fish are blamed from the first gram that the whole net can't hold" {
  expect cause_of([hour(1, 0)]) == :warmth
  too_many = Stock { ..full_stock, fish: full_stock.fish + 1 }
  expect cause([hour(1, 0)], cylinder, [too_many]) == :overstocking
  expect cause(List.filled(3, hour(1, 0)), cylinder, [full_stock, too_many, full_stock])
    == :overstocking
}

// The worst of a squeeze with these rooms, between hours with these verdicts.
fn worst_of(rooms: [Room], before: Verdict = :roomy, after: Verdict = :roomy) -> Worst {
  beside: List<Room> = [Room { comfortable: 100 }]
  verdicts: List<Verdict> = [before] + List.filled(rooms.size, Verdict.crowded) + [after]
  stocks = List.filled(verdicts.size, full_stock)
  outcome = Outcome { rooms: beside + rooms + beside, stocks, verdicts }
  worst(outcome, Span { from: 1, to: 1 + rooms.size }, verdicts)
}

test "the worst hour is exact unless doubt could make some hour tighter" {
  rooms: List<Room> = [
    Room { comfortable: 49, possible: 11 },
    Room { comfortable: 50 },
    Room { comfortable: 50, possible: 20 },
  ]
  expect worst_of(rooms) == Worst { crowding: full_stock.crowding_in(50), is_exact: false }
  expect worst_of(rooms[1..]) == Worst { crowding: full_stock.crowding_in(50), is_exact: true }
  expect worst_of(rooms[2..]) == Worst { crowding: full_stock.crowding_in(70), is_exact: false }
  expect worst_of(rooms[1..], before: :undecided)
    == Worst { crowding: full_stock.crowding_in(50), is_exact: false }
  expect worst_of([Room {}], after: :undecided)
    == Worst { crowding: full_stock.crowding_in(0), is_exact: true }
}

// A season whose hours have these grams of fish, and these comfortable and unknown litres.
fn season_of(hours: [(Int, Int, Int)]) -> Outcome {
  Outcome {
    rooms: hours.map(((_, comfortable, possible)) => Room { comfortable, possible }),
    stocks: hours.map(((fish, _, _)) => Stock { ..full_stock, fish }),
    verdicts: List.filled(hours.size, Verdict.roomy),
  }
}

test "the worst hour has the most weight for its water, and is the earlier in a tie" {
  outcome = season_of([(0, 0, 0), (300, 10, 0), (900, 20, 0), (450, 10, 0), (1, 0, 0), (9, 0, 0)])
  expect [1, 2, 4, 6].map(to => outcome.tightest(Span { from: 0, to })) == [0, 1, 2, 4]
}

test "doubt in a lighter hour only matters if that hour's own fish could be more crowded" {
  for (grams, is_exact) in [(225, true), (226, false)] {
    outcome = season_of([(0, 0, 0), (900, 20, 0), (grams, 5, 1), (0, 0, 0)])
    expect worst(outcome, Span { from: 1, to: 3 }, outcome.verdicts)
      == Worst { crowding: Crowding { grams: 900, litres: 20 }, is_exact }
  }
}

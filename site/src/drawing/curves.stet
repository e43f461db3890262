// The hourly figures as SVG paths, in which x is in hours and y runs down from 0 to `full_height`.
import ../rules/outcome { Outcome }
import ../rules/room { Room, Stock, Verdict }
import ./water_paths { rectangle }

pub const full_height = 1000

// The chart of crowding goes up to this many times the limit, and is cut off there.
pub const crowding_range = 3

// A rectangle one unit high for each run of hours with this verdict.
pub fn verdict_path(verdicts: [Verdict], kind: Verdict) -> Text {
  var path = "", from = 0
  for hour, verdict in verdicts {
    if verdicts.get(hour + 1) == verdict { continue }
    if verdict == kind { path.add(rectangle(from, 0, hour + 1 - from, 1)) }
    from = hour + 1
  }

  path
}

// A staircase with a level step for each hour. It starts and ends on the axis, so it can be filled.
pub fn staircase(outcome: Outcome, height_of: fn(Room, Stock) -> Int) -> Text {
  var path = "M0 {full_height}", level = 0
  for hour, room in outcome.rooms {
    height = height_of(room, outcome.stocks[hour])
    if height != level { path.add("H{hour}V{full_height - height}") }
    level = height
  }

  path + "H{outcome.rooms.size}V{full_height}"
}

// The same steps as a line, which doesn't come down to the axis at its ends.
pub fn step_line(heights: [Int]) -> Text {
  var path = "M0 {full_height - heights[0]}"
  for hour in 1..heights.size {
    if heights[hour] != heights[hour - 1] { path.add("H{hour}V{full_height - heights[hour]}") }
  }

  path + "H{heights.size}"
}

pub fn volume_height(litres: Int, most_litres: Int) -> Int {
  min(litres * full_height / max(most_litres, 1), full_height)
}

pub fn crowding_height(litres: Int, stock: Stock) -> Int {
  if stock.fish == 0 { return 0 }
  if litres <= 0 { return full_height }
  min(stock.grams() * full_height / (litres * stock.most_per_litre * crowding_range), full_height)
}

pub data Level { key height: Int, label: Text }

// Zero, and up to three round numbers of cubic metres.
pub fn volume_scale(most_litres: Int) -> List<Level> {
  var power = 1000
  while 20 * power <= most_litres { power *= 10 }

  step = if 4 * power > most_litres {
    power
  } else if 8 * power > most_litres {
    2 * power
  } else {
    5 * power
  }

  List.filled_by(most_litres / step + 1, i => Level {
    height: volume_height(i * step, most_litres),
    label: abbreviated(i * step / 1000),
  })
}

// A phone's margin only has space for four figures.
fn abbreviated(number: Int) -> Text {
  if number >= 1_000_000 { return "{F64(number) / 1e6}M" }
  if number >= 1000 { "{F64(number) / 1e3}k" } else { "{number}" }
}

pub fn crowding_scale(limit: Int) -> List<Level> {
  List.filled_by(crowding_range + 1, i => Level {
    height: i * full_height / crowding_range,
    label: "{i * limit}",
  })
}

test "the volume's scale has round numbers, from the smallest net to the heaviest stock" {
  scales = [3300, 1_999_999, 7_999_999, 42_176_000, 125_000_000_000].map(volume_scale)
  expect scales.map(scale => scale.map(level => level.label).join(" "))
    == ["0 1 2 3", "0 500 1k 1.5k", "0 2k 4k 6k", "0 20k 40k", "0 50M 100M"]
}

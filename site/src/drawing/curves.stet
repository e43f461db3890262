// The hourly figures as SVG paths, in which x is in hours and y runs down from 0 to `full_height`.
import ../rules/outcome { Outcome }
import ../rules/room { Room, Stock, Verdict }
import ./water_paths { rectangle }

pub const full_height = 1000

// The chart of crowding goes up to this many times the limit, and is cut off there.
pub const crowding_range = 3

// A rectangle one unit high for each run of hours with this verdict.
pub fn verdict_path(verdicts: [Verdict], kind: Verdict) -> Text {
  var path = "", from = 0
  for hour, verdict in verdicts {
    if verdicts.get(hour + 1) == verdict { continue }
    if verdict == kind { path.add(rectangle(from, 0, hour + 1 - from, 1)) }
    from = hour + 1
  }

  path
}

// A staircase with a level step for each hour. It starts and ends on the axis, so it can be filled.
pub fn staircase(outcome: Outcome, height_of: fn(Room, Stock) -> Int) -> Text {
  var path = "M0 {full_height}", level = 0
  for hour, room in outcome.rooms {
    height = height_of(room, outcome.stocks[hour])
    if height != level { path.add("H{hour}V{full_height - height}") }
    level = height
  }

  path + "H{outcome.rooms.size}V{full_height}"
}

pub fn volume_height(litres: Int, most_litres: Int) -> Int {
  min(litres * full_height / max(most_litres, 1), full_height)
}

pub fn crowding_height(litres: Int, stock: Stock) -> Int {
  if stock.fish == 0 { return 0 }
  if litres <= 0 { return full_height }
  min(stock.grams() * full_height / (litres * stock.most_per_litre * crowding_range), full_height)
}

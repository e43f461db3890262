import ../rules/probes { Probe, Profile }
import ../rules/water { Hour, Limits, water_at }

// With so few readings, neighbouring hours are often painted alike.
type Level = below | on | above
data Levels { top: Level?, middle: Level?, bottom: Level? }
type Hours = List<(Levels, Levels)> where it.size <= 6
type Floor = Int where 1 <= it <= 60

const limits = Limits { warmest: 1600, least_oxygen: 7000 }

fn profile(levels: Levels, depths: [Int], limit: Int) -> Profile {
  readings = [levels.top, levels.middle, levels.bottom]
  List.filled_by(3, i => Probe {
    depth: depths[i],
    reading: readings[i].map(level => limit + 100 * (Int(level) - 1)),
  })
}

// Each hour and layer that a path's rectangles cover, as often as they cover it.
fn cells_in(path: Str) -> List<(Int, Int)> {
  var cells = List<(Int, Int)>()
  for shape in path.split('z') {
    if shape.is_empty() { continue }
    spaced = shape.replace("M", "").replace("h", " ").replace("v", " ")
    numbers = spaced.words().list().filter_map(word => word.to_int())
    [x, y, width, height, _] = numbers else panic("it isn't a rectangle")
    for hour in x..x + width {
      for layer in y..y + height { cells.push((hour, layer)) }
    }
  }

  cells.sorted()
}

test "a coat covers each layer of its water once, in its own hour, and nothing else" (
  levels: Hours,
  floor: Floor,
) {
  hours = levels.map(((heat, air)) => Hour {
    temperature: profile(heat, [0, 15, 30], 1600),
    oxygen: profile(air, [12, 20, 41], 7000),
  })

  columns = hours.map(hour => Column(hour, limits))
  for coat in Coat.all {
    var cells = List<(Int, Int)>()
    for index, hour in hours {
      for layer in 0..floor {
        if is_in_coat(coat, water_at(hour, limits, layer)) { cells.push((index, layer)) }
      }
    }

    expect cells_in(coat_path(coat, columns, floor)) == cells
  }
}

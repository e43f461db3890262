// The season's water as SVG paths, in which x is in hours and y is in layers.
import ../rules/water { Column, Water }

pub fn rectangle(x: Int, y: Int, width: Int, height: Int) -> Text {
  "M{x} {y}h{width}v{height}h-{width}z"
}

// The picture is painted in coats over a comfortable background. An unknown layer that the other
// probe rules out gets that probe's colour first, and the hatching goes over it.
pub type Coat = warm | low | both | blank | hatch

pub table is_in_coat(coat: Coat, water: Water) -> Bool {
  :warm  | :warm or :unknown_but_warm      => true
  :low   | :low_oxygen or :unknown_but_low => true
  :both  | :warm_and_low                   => true
  :blank | :unknown                        => true
  :hatch | :unknown or :unknown_but_warm or :unknown_but_low => true
  _      | _                               => false
}

// Unknown water is always hatched and no other is, and only comfortable water is left unpainted.
claim every water: Water { is_in_coat(:hatch, water) == water.is_unknown }

claim every water: Water {
  (water == :comfortable) == every coat: Coat { not is_in_coat(coat, water) }
}

// One coat, down to `floor`. Neighbouring hours that would be painted alike share their rectangles.
pub fn coat_path(coat: Coat, columns: [Column], floor: Int) -> Text {
  painted = columns.map(column => stretches(coat, column, floor))
  var path = "", from = 0
  for hour, here in painted {
    if painted.get(hour + 1) == here { continue }
    for (top, bottom) in here {
      path.add(rectangle(from, top, hour + 1 - from, bottom - top))
    }

    from = hour + 1
  }

  path
}

// The depths that a coat covers in one hour. Bands that touch are joined, so that no seam shows.
fn stretches(coat: Coat, column: Column, floor: Int) -> List<(Int, Int)> {
  var found = List<(Int, Int)>()
  for band in column.bands {
    if band.top >= floor or not is_in_coat(coat, band.water) { continue }
    bottom = min(band.bottom, floor)
    if found.last() is some((top, end)) and end == band.top {
      found[found.size - 1] = (top, bottom)
    } else {
      found.push((band.top, bottom))
    }
  }

  found
}

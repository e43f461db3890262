// Where to draw the fish. They are spread evenly by volume through the water that they could use,
// which shows the crowding but doesn't claim to be where real fish swam.
import ../rules/net { Pen }
import ../rules/probes { Layer }
import ../rules/water { Column }

const golden_ratio = 1.618033988749895

// `across` runs from -1 to 1 over the top ring's width. A fish is faint unless its water is known
// to be comfortable.
pub data Fish { layer: Layer, across: F64, is_faint: Bool }

data Place { layer: Layer, litres_to_bottom: Int, is_faint: Bool }

pub fn shoal(column: Column, pen: Pen, count: Size) -> List<Fish> {
  var places = places_in(column, pen, anywhere: false)
  if places.is_empty() { places = places_in(column, pen, anywhere: true) }
  total = places.last()?.litres_to_bottom else return []
  List.filled_by(count, i => {
    litres = total * (2 * i + 1) / (2 * count)
    place = places[places.partition_point(each => each.litres_to_bottom <= litres)]
    turn = F64(i) * golden_ratio
    across = (2.0 * (turn - turn.floor()) - 1.0) * share_of_ring(pen, place.layer)
    Fish { layer: place.layer, across, is_faint: place.is_faint }
  })
}

fn share_of_ring(pen: Pen, layer: Layer) -> F64 {
  F64(pen.net.millimetres_round(layer)) / F64(pen.net.ring * 1000)
}

fn places_in(column: Column, pen: Pen, anywhere: Bool = false) -> List<Place> {
  var places = List<Place>(), litres = 0
  for band in column.bands {
    if not anywhere and band.water is not :comfortable | :unknown { continue }
    for layer in band.top..min(band.bottom, pen.net.depth()) {
      here = pen.litres_between(layer, layer + 1)
      if here == 0 { continue }
      litres += here
      places.push(Place { layer, litres_to_bottom: litres, is_faint: band.water != :comfortable })
    }
  }

  places
}

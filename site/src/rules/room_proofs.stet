// Proofs that tie the fast measure of room to its plain meaning. None of this is built.
import ./net { Extra, Net, Pen, deeper_net_is_no_narrower }
import ./probes { Depth, layer_count }
import ./room { litres_in_band, measure }
import ./water { Column, Hour, Limits, Water, water_at }

// The net's volume in each layer above `depth` that holds this kind of water.
pub spec fn plain_litres(kind: Water, hour: Hour, limits: Limits, net: Net, depth: Depth) -> Int {
  claim result >= 0

  if depth == 0 { return 0 }
  layer = depth - 1
  here = if water_at(hour, limits, layer) == kind { net.litres_in(layer) } else { 0 }
  plain_litres(kind, hour, limits, net, layer) + here
}

// Measuring by bands gives the same room as adding up the layers one at a time.
pub proof fn room_is_the_sum_of_its_layers(hour: Hour, limits: Limits, net: Net) {
  spec room = measure(Column(hour, limits), Pen(net))
  claim room.comfortable == plain_litres(:comfortable, hour, limits, net, layer_count)
  claim room.possible == plain_litres(:unknown, hour, limits, net, layer_count)

  column = Column(hour, limits)
  bands_add_up(:comfortable, hour, limits, column, Pen(net), column.bands.size)
  bands_add_up(:unknown, hour, limits, column, Pen(net), column.bands.size)
}

// A deeper net never takes room away, and so it never makes a roomy hour worse.
pub proof fn deeper_net_loses_no_room(hour: Hour, limits: Limits, net: Net, extra: Extra) {
  require net.depth() + extra <= layer_count

  spec before = measure(Column(hour, limits), Pen(net))
  spec after = measure(Column(hour, limits), Pen(net.deepened(extra)))
  claim after.comfortable >= before.comfortable and after.possible >= before.possible

  room_is_the_sum_of_its_layers(hour, limits, net)
  room_is_the_sum_of_its_layers(hour, limits, net.deepened(extra))
  layers_only_grow(:comfortable, hour, limits, net, extra, layer_count)
  layers_only_grow(:unknown, hour, limits, net, extra, layer_count)
}

proof fn bands_add_up(kind: Water, hour: Hour, limits: Limits, column: Column, pen: Pen, n: Int) {
  require 1 <= n <= column.bands.size
  require every band in column.bands {
    every layer in band.top..band.bottom { band.water == water_at(hour, limits, layer) }
  }

  claim column.bands[..n].sum(each => litres_in_band(kind, each, pen))
    == plain_litres(kind, hour, limits, pen.net, column.bands[n - 1].bottom)

  band = column.bands[n - 1]
  if n > 1 { bands_add_up(kind, hour, limits, column, pen, n - 1) }
  layers_add_up(kind, hour, limits, pen, band.water, band.top, band.bottom)
}

proof fn layers_add_up(
  kind: Water,
  hour: Hour,
  limits: Limits,
  pen: Pen,
  water: Water,
  top: Depth,
  bottom: Depth,
) {
  require top <= bottom and every layer in top..bottom { water == water_at(hour, limits, layer) }
  claim plain_litres(kind, hour, limits, pen.net, bottom)
    == plain_litres(kind, hour, limits, pen.net, top)
      + (if water == kind { pen.litres_between(top, bottom) } else { 0 })

  if top < bottom {
    layers_add_up(kind, hour, limits, pen, water, top, bottom - 1)
  }
}

proof fn layers_only_grow(
  kind: Water,
  hour: Hour,
  limits: Limits,
  net: Net,
  extra: Extra,
  depth: Depth,
) {
  require net.depth() + extra <= layer_count
  claim plain_litres(kind, hour, limits, net.deepened(extra), depth)
    >= plain_litres(kind, hour, limits, net, depth)

  if depth > 0 {
    layers_only_grow(kind, hour, limits, net, extra, depth - 1)
    deeper_net_is_no_narrower(net, extra, depth - 1)
  }
}

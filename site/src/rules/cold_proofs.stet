// Proofs that a cold limit only ever adds room. None of this is built.
import ./net { Net, Pen }
import ./probes { Depth, Layer, layer_count }
import ./room { Stock, judge, measure }
import ./room_proofs { plain_litres, room_is_the_sum_of_its_layers }
import ./water { Column, Hour, Limits, water_at }

spec fn without_cold(limits: Limits) -> Limits { Limits { ..limits, cold: none } }

pub proof fn cold_limit_loses_no_room(hour: Hour, limits: Limits, net: Net, stock: Stock) {
  spec was = measure(Column(hour, without_cold(limits)), Pen(net))
  spec now = measure(Column(hour, limits), Pen(net))
  claim now.comfortable >= was.comfortable
  claim now.comfortable + now.possible >= was.comfortable + was.possible

  // So a roomy hour stays roomy, and no hour becomes crowded.
  claim if judge(was, stock) == :roomy { judge(now, stock) == :roomy }
  claim if judge(now, stock) == :crowded { judge(was, stock) == :crowded }

  room_is_the_sum_of_its_layers(hour, without_cold(limits), net)
  room_is_the_sum_of_its_layers(hour, limits, net)
  room_only_grows(hour, limits, net, layer_count)
}

// A layer that was comfortable, or in doubt, still is.
pub proof fn cold_limit_spoils_no_layer(hour: Hour, limits: Limits, layer: Layer) {
  spec was = water_at(hour, without_cold(limits), layer)
  claim if was is :comfortable | :unknown { water_at(hour, limits, layer) == was }
}

proof fn room_only_grows(hour: Hour, limits: Limits, net: Net, depth: Depth) {
  claim plain_litres(:comfortable, hour, limits, net, depth)
    >= plain_litres(:comfortable, hour, without_cold(limits), net, depth)
  claim plain_litres(:unknown, hour, limits, net, depth)
    >= plain_litres(:unknown, hour, without_cold(limits), net, depth)

  if depth > 0 { room_only_grows(hour, limits, net, depth - 1) }
}

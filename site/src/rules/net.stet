// The net's shape, and how much water it holds at each depth.
import ./probes { Depth, Layer, layer_count }

// A circumference in metres, which is how pens are sold.
pub type Ring = Int where 0 <= it <= 400

// How much deeper a trial net is, in decimetres. It moves in half metres, up to 20 m.
pub const extra_step = 5
pub const most_extra = 200

pub type Extra = Int where 0 <= it <= most_extra

// A round net hangs straight down for `wall` layers, and then narrows for `taper` more, to a flat
// bottom or a point.
pub data Net { ring: Ring, wall: Depth, taper: Depth, bottom_ring: Ring }
  where bottom_ring <= ring and wall + taper <= layer_count

pub fn Net.depth(self) -> Depth { @wall + @taper }

// A deeper net has a longer wall, with the same taper under it.
pub fn Net.deepened(self, extra: Extra) -> Net {
  require @depth() + extra <= layer_count
  claim result.wall == @wall + extra and result.taper == @taper
  claim result.ring == @ring and result.bottom_ring == @bottom_ring

  Net { ..self, wall: @wall + extra }
}

// The circumference at the middle of a layer, in millimetres.
pub fn Net.millimetres_round(self, layer: Layer) -> Int {
  claim 0 <= result <= @ring * 1000
  claim if layer < @wall { result == @ring * 1000 }
  claim if layer >= @depth() { result == 0 }

  // The taper narrows evenly from the top ring to the bottom one, to within a millimetre.
  claim if @wall <= layer < @depth() {
    lost = (@ring - @bottom_ring) * 1000 * (2 * (layer - @wall) + 1)
    0 <= @ring * 1000 * 2 * @taper - lost - result * 2 * @taper < 2 * @taper
  }

  if layer < @wall { return @ring * 1000 }
  if layer >= @depth() { return 0 }
  half_layers_left = 2 * (@depth() - layer) - 1
  @bottom_ring * 1000 + (@ring - @bottom_ring) * 500 * half_layers_left / @taper
}

// A layer of the widest net holds a little less than this, so no total can overflow.
const most_litres_in_layer = 1_300_000

// A circle's area is its circumference squared over 4π, and 355/113 is π to seven figures.
pub fn Net.litres_in(self, layer: Layer) -> Int {
  claim 0 <= result <= most_litres_in_layer
  claim if layer >= @depth() { result == 0 }

  // It's 100 mm of that circle, to within two litres, since π is from 3.141592 to 3.141593.
  spec squared = @millimetres_round(layer) * @millimetres_round(layer)
  claim result * 4 * 3_141_593 <= squared * 100 + 4 * 3_141_593
  claim squared * 100 < (result + 2) * 4 * 3_141_592

  round = @millimetres_round(layer)
  round * round * 113 / (4 * 355 * 10_000)
}

pub proof fn deeper_net_is_no_narrower(net: Net, extra: Extra, layer: Layer) {
  require net.depth() + extra <= layer_count
  claim net.deepened(extra).litres_in(layer) >= net.litres_in(layer)
}

// A net with running totals of its volume, so that a band of water is measured by one subtraction.
pub type Pen { pub readonly net: Net, litres_above: List<Size> }
  claim @litres_above.size == layer_count + 1 and @litres_above[0] == 0
  claim every layer in 0..layer_count {
    @litres_above[layer + 1] == @litres_above[layer] + @net.litres_in(layer)
  }

pub fn Pen.new(net: Net) -> Pen {
  claim never panics
  claim result.net == net

  var litres_above: List<Size> = [0]
  for layer in 0..layer_count {
    invariant litres_above.size == layer + 1 and litres_above[layer] <= layer * most_litres_in_layer

    litres_above.push(litres_above[layer] + net.litres_in(layer))
  }

  Pen { net, litres_above }
}

pub fn Pen.litres_between(self, top: Depth, bottom: Depth) -> Int {
  claim if top <= bottom { result >= 0 }

  @litres_above[bottom] - @litres_above[top]
}

pub fn Pen.litres(self) -> Int {
  claim result == range_list(0, layer_count).sum(layer => @net.litres_in(layer))

  proof totals_add_up(self, layer_count)
  @litres_between(0, layer_count)
}

proof fn totals_add_up(pen: Pen, depth: Depth) {
  claim pen.litres_above[depth] == range_list(0, depth).sum(layer => pen.net.litres_in(layer))

  if depth > 0 { totals_add_up(pen, depth - 1) }
}

// The depth scale, which the season's chart and the picture of the pen share.
import ../rules/net { most_extra }
import ../rules/probes { layer_count, layers_per_metre }
import ../state/farm

// The height of both, in pixels.
pub const height = 340.0

// It leaves space for the deepest trial net, so that the scale holds still while that's dragged.
pub live floor = min(farm.shape.depth() + most_extra + 15, layer_count)
pub live pixels_per_layer = height / F64(@floor)

pub fn pixels(depth: Int) -> F64 { F64(depth) * @pixels_per_layer }

pub view DepthAxis() {
  live step = if @floor > 600 { 100 } else { 50 }

  <div class="axis depth-axis" aria-hidden="true">
    for depth in 0..@floor - 10 by @step {
      <span style.top="{pixels(depth)}px">"{depth / layers_per_metre} m"</span>
    }
  </div>
}

// The pen from the side in one hour, with the fish and the sensors' readings.
import ../drawing/shoal { shoal }
import ../drawing/water_paths { Coat }
import ../readings/season { Quantity, profile_of }
import ../rules/net { Net }
import ../rules/probes { Depth }
import ../rules/water { Hour, is_low_reading }
import ../state/farm
import ../state/focus
import ../state/trial
import ./depth_scale { height, pixels }
import ./hatch { Stripes }

const water_width = 176.0
const middle = 88.0
const radius = 80.0
const string_x = 186.0
const fish_drawn = 84

pub view PenPicture() {
  live column = farm.columns[focus.hour]
  live shoal_size = if farm.stocks[focus.hour].fish == 0 { 0 } else { fish_drawn }

  <svg class="pen" width="268" height={height} role="img" aria-label="The pen from the side">
    <Stripes id="pen-hatch"/>
    <rect class="sea" width={water_width} height={height}/>
    for band in @column.bands.filter(each => each.top < depth_scale.floor) key band.top {
      for coat in Coat.all.filter(each => water_paths.is_in_coat(each, band.water)) {
        <rect
          class="coat-{coat.name}"
          y={pixels(band.top)}
          width={water_width}
          height={pixels(min(band.bottom, depth_scale.floor) - band.top)}
        />
      }
    }
    <path class="veil" d="M0 0H{water_width}V{height}H0z{outline(trial.shape)}z"/>
    for i, fish in shoal(@column, trial.pen, @shoal_size) key i {
      <path
        class="fish"
        class.faint={fish.is_faint}
        d={if i % 3 == 0 { fish_facing_left } else { fish_facing_right }}
        style.translate="{(middle + (radius - 8.0) * fish.across).round_to(1)}px {pixels(fish.layer).round_to(1)}px"
      />
    }
    if trial.is_on { <path class="old-net" d={outline(farm.shape)}/> }
    <path class="net" d={outline(trial.shape)}/>
    <path class="collar" d="M{middle - radius - 3.0} 0h{2.0 * radius + 6.0}"/>
    <SensorString/>
  </svg>
}

const fish_facing_right = "M6 0C3-3-1-2.6-4-.5L-6.5-2.2V2.2L-4 .5C-1 2.6 3 3 6 0"
const fish_facing_left = "M-6 0C-3-3 1-2.6 4-.5L6.5-2.2V2.2L4 .5C1 2.6-3 3-6 0"

// The top ring always fills the picture's width, so only the depths are to scale.
fn outline(net: Net) -> Text {
  bottom_radius = (radius * F64(net.bottom_ring) / F64(net.ring)).round_to(1)
  (wall, bottom) = (pixels(net.wall).round_to(1), pixels(net.depth()).round_to(1))
  if net.taper == 0 { return "M{middle - radius} 0V{wall}H{middle + radius}V0" }
  "M{middle - radius} 0V{wall}L{middle - bottom_radius} {bottom}H{middle + bottom_radius}"
    + "L{middle + radius} {wall}V0"
}

view SensorString() {
  live depths = farm.season.sensor_depths().filter(depth => depth < depth_scale.floor)
  live labelled = spaced_out(@depths)
  live hour = farm.season.hours[focus.hour]

  <path class="string" d="M{string_x} 0V{pixels(@depths.last() else 0)}"/>
  for depth in @depths {
    <circle class="sensor" cx={string_x} cy={pixels(depth)} r="2.5"/>
  }
  for depth in @labelled {
    <g class="reading" transform="translate({string_x} {max(pixels(depth), 5.0)})">
      <Value x={40.0} hour={@hour} depth={depth} quantity={:temperature}/>
      <Value x={80.0} hour={@hour} depth={depth} quantity={:oxygen}/>
    </g>
  }
}

// Leaves out any sensor whose label would overlap the one above.
fn spaced_out(depths: [Depth]) -> List<Depth> {
  var kept = List<Depth>()
  for depth in depths {
    if kept.last() is some(above) and pixels(depth) - max(pixels(above), 5.0) < 11.0 { continue }
    kept.push(depth)
  }

  kept
}

view Value(x: F64, hour: Hour, depth: Depth, quantity: Quantity) {
  probe = profile_of(hour, quantity).first_where(each => each.depth == depth) else return

  match probe.reading {
    none => <text x={x} class="dead">"dead"</text>
    some(reading) if quantity == :oxygen => <text
      x={x}
      class.too-low={is_low_reading(reading, depth, hour.temperature, farm.limits)}
    >
      "{reading / 100}%"
    </text>
    some(reading) => <text x={x} class.too-warm={reading > farm.limits.warmest}>
      "{(F64(reading) / 100.0).to_fixed(1)}°"
    </text>
  }
}

// The water by depth and time.
import ../drawing/water_paths { Coat, coat_path }
import ../state/farm
import ../state/focus
import ./depth_scale
import ./hatch { Hatch }
import ./net_trial { NetLine }

pub view WaterChart() {
  live view_box = "{focus.viewport.from} 0 {focus.viewport.width} {depth_scale.floor}"

  <div class="plot water" style.height="{depth_scale.height}px">
    <svg
      viewBox={@view_box}
      preserveAspectRatio="none"
      role="img"
      aria-label="Water by depth and time"
    >
      <Hatch id="water-hatch" down={1.0 / depth_scale.pixels_per_layer}/>
      for coat in Coat.all { <CoatOfPaint coat={coat}/> }
    </svg>
    <NetLine/>
  </div>
}

view CoatOfPaint(coat: Coat) {
  live path = coat_path(coat, farm.columns, depth_scale.floor)

  <path class="coat-{coat.name}" d={@path}/>
}

pub view Legend() {
  <ul class="legend" aria-label="Key">
    <li><i class="swatch comfortable"></i>"Comfortable"</li>
    <li><i class="swatch warm"></i>"Above {farm.entered.warmest} °C"</li>
    <li>
      <i class="swatch low"></i>"Oxygen below {farm.entered.least_oxygen}%"
      if farm.limits.cold is not none {
        " ({farm.entered.least_when_cold}% up to {farm.entered.cold_up_to} °C)"
      }
    </li>
    <li><i class="swatch both"></i>"Both"</li>
    <li><i class="swatch undecided"></i>"Unknown"</li>
  </ul>
}

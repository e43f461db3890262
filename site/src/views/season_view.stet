// The season's charts, one above another on the same time axis.
import ../drawing/ticks { ticks }
import ../state/farm
import ../state/focus
import ./curve_charts { CrowdingChart, VerdictStrip, VolumeChart }
import ./depth_scale { DepthAxis }
import ./water_chart { Legend, WaterChart }

pub view SeasonView() {
  <section class="season panel" aria-label="The season">
    <Legend/>
    <div class="charts">
      <DepthAxis/>
      <div class="plots">
        <WaterChart/>
        <VerdictStrip
          id="verdicts"
          verdicts={farm.outcome.verdicts}
          from={focus.viewport.from}
          width={focus.viewport.width}
        />
        <TimeAxis/>
        <VolumeChart/>
        <CrowdingChart/>
      </div>
    </div>
  </section>
}

view TimeAxis() {
  <div class="time-axis" aria-hidden="true">
    for tick in ticks(farm.calendar, focus.viewport) {
      <span style.left="{focus.viewport.percent_at(F64(tick.hour))}%">{tick.label}</span>
    }
  </div>
}

// The season's charts, one above another on the same time axis.
import extra/zoomable/buttons
import ../drawing/ticks { ticks }
import ../rules/room { Verdict }
import ../state/farm
import ../state/focus
import ../state/trial
import ./curve_charts { CrowdingChart, VerdictStrip, VolumeChart }
import ./depth_scale { DepthAxis }
import ./hour_panel { HourPanel }
import ./overview { Overview }
import ./timeline { Timeline }
import ./water_chart { Legend, WaterChart }

pub view SeasonView() {
  <section class="season panel" aria-label="The season">
    <div class="over-time">
      <div class="toolbar">
        <Legend/>
        <buttons.Buttons
          can_zoom_in={focus.viewport.can_zoom_in()}
          can_zoom_out={focus.viewport.can_zoom_out()}
          on.zoom={focus.zoom(value)}
        />
      </div>
      <div class="charts">
        <DepthAxis/>
        <Timeline>
          <WaterChart/>
          <Verdicts
            id="verdicts"
            verdicts={farm.outcome.verdicts}
            label={if trial.is_on { "As built" } else { "Verdict" }}
          />
          if trial.is_on {
            <Verdicts id="trial-verdicts" verdicts={trial.outcome.verdicts} label="Deeper"/>
          }
          <TimeAxis/>
          <VolumeChart/>
          <CrowdingChart/>
        </Timeline>
        <Overview/>
      </div>
      <p class="help" id="timeline-help">
        "Drag across the chart to select hours, or use Shift and the arrow keys. "
        "Pinch or Ctrl-scroll to zoom."
      </p>
    </div>
    <HourPanel/>
  </section>
}

view Verdicts(verdicts: [Verdict], label: Str, ...div) {
  <div class="verdicts" ...>
    <span>{label}</span>
    <VerdictStrip verdicts={verdicts} from={focus.viewport.from} width={focus.viewport.width}/>
  </div>
}

view TimeAxis() {
  <div class="time-axis" aria-hidden="true">
    for tick in ticks(farm.calendar, focus.viewport) {
      <span style.left="{focus.viewport.percent_at(F64(tick.hour))}%">{tick.label}</span>
    }
  </div>
}

// Volume, crowding and the verdict, hour by hour. Hatching is what unknown water leaves in doubt.
import ../drawing/curves {
  Level, crowding_height, crowding_range, full_height, staircase, step_line, volume_height,
}
import ../rules/room { Verdict }
import ../state/farm
import ../state/focus
import ../state/trial
import ../words
import ./hatch { Hatch }

const chart_pixels = 88.0

pub view VolumeChart() {
  live most = max(trial.pen.litres(), farm.heaviest.litres_needed()) * 5 / 4
  live known = staircase(farm.outcome, (room, _) => volume_height(room.comfortable, @most))
  live at_most = staircase(farm.outcome, (room, _) => volume_height(room.at_most(), @most))
  live is_steady = farm.stocks.all(stock => stock.grams() == farm.heaviest.grams())
  live most_needed = words.cubic_metres(farm.heaviest.litres_needed())

  <Curves
    id="volume"
    title="Comfortable water in the net, m³"
    scale={curves.volume_scale(@most)}
    limit={step_line(farm.stocks.map(stock => volume_height(stock.litres_needed(), @most)))}
    limit_label={if @is_steady { "needs {@most_needed}" } else { "needs up to {@most_needed}" }}
  >
    <path class="doubt" d={@at_most}/>
    <path class="known" d={@known}/>
    if trial.is_on {
      <path
        class="deeper"
        d={staircase(trial.outcome, (room, _) => volume_height(room.comfortable, @most))}
      />
    }
  </Curves>
}

pub view CrowdingChart() {
  live at_least = staircase(farm.outcome, (room, stock) => crowding_height(room.at_most(), stock))
  live at_most = staircase(farm.outcome, (room, stock) => crowding_height(room.comfortable, stock))

  <Curves
    id="crowding"
    title="Crowding, shown up to {farm.entered.most_density * crowding_range} kg/m³"
    scale={curves.crowding_scale(farm.entered.most_density)}
    limit={step_line(List.filled(farm.stocks.size, full_height / crowding_range))}
    limit_label="limit {farm.entered.most_density} kg/m³"
  >
    <linearGradient id="over-limit" gradientUnits="userSpaceOnUse" x2="0" y2={full_height}>
      <stop class="over" offset={1.0 - 1.0 / F64(crowding_range)}/>
      <stop class="under" offset={1.0 - 1.0 / F64(crowding_range)}/>
    </linearGradient>
    <path class="doubt" d={@at_most}/>
    <path class="known" d={@at_least}/>
    if trial.is_on {
      <path
        class="deeper"
        d={staircase(trial.outcome, (room, stock) => crowding_height(room.comfortable, stock))}
      />
    }
  </Curves>
}

view Curves(
  id: HtmlName,
  title: Str,
  scale: [Level],
  limit: Str,
  limit_label: Str,
  children: view(),
) {
  <p class="caption">
    <strong>{title}</strong>
    if trial.is_on { <span class="deeper-key">"deeper net"</span> }
    <span class="limit-key">{limit_label}</span>
  </p>
  <div class="plot curves" id={id} style.height="{chart_pixels}px">
    <svg
      viewBox="{focus.viewport.from} 0 {focus.viewport.width} {full_height}"
      preserveAspectRatio="none"
      role="img"
      aria-label={title}
    >
      <Hatch id="{id}-hatch" down={F64(full_height) / chart_pixels}/>
      children()
      <path class="limit" d={limit}/>
    </svg>
    <div class="scale" aria-hidden="true">
      for level in scale {
        <span style.bottom="{F64(100 * level.height) / F64(full_height)}%">{level.label}</span>
      }
    </div>
  </div>
}

// The strip is hatched underneath, which shows wherever an hour is undecided.
pub view VerdictStrip(verdicts: [Verdict], from: F64, width: F64) {
  live roomy = curves.verdict_path(verdicts, :roomy)
  live crowded = curves.verdict_path(verdicts, :crowded)

  <div class="plot strip undecided">
    <svg viewBox="{from} 0 {width} 1" preserveAspectRatio="none" aria-hidden="true">
      <path class="roomy" d={@roomy}/>
      <path class="crowded" d={@crowded}/>
    </svg>
  </div>
}

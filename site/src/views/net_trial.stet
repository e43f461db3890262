// The ways to try a deeper net.
import icons { Icon }
import ../rules/net { Extra, extra_step, most_extra }
import ../rules/squeezes { Relief, relief }
import ../state/farm
import ../state/trial
import ../words
import ./depth_scale

// Where the net was picked up, which is where it goes back to if the drag is interrupted.
data Hold { pointer: Int, client_y: F64, extra: Extra }

// A handle on the bottom of the net. It keeps its events from the timeline that it may be on.
pub view Grip(children: view(), ...div) {
  var hold: Hold? = none

  fn put_back() {
    if @hold is some(hold) { trial.deepen_by(F64(hold.extra)) }
    @hold = none
  }

  task put_back_at_escape {
    run while @hold is not none

    await Window.wait_for_key("Escape")
    put_back()
  }

  <div
    class="grip"
    aria-hidden="true"
    style.top="{depth_scale.pixels(trial.shape.depth())}px"
    on.pointerdown={
      event.stop_propagation()
      if event.button == 0 and @hold is none {
        @hold = Hold { pointer: event.id, client_y: event.client_y, extra: trial.extra }
      }
    }
    on.pointermove={
      event.stop_propagation()
      if @hold is some(hold) and hold.pointer == event.id {
        moved = (event.client_y - hold.client_y) / depth_scale.pixels_per_layer
        trial.deepen_by(F64(hold.extra) + moved)
      }
    }
    on.pointerup={if @hold?.pointer == event.id { @hold = none }}
    on.pointercancel={put_back()}
    ...
  >
    <Icon name={icons.chevrons_up_down}/>
    children()
  </div>
}

// The bottom of the net across the season's chart, with the water below it veiled.
pub view NetLine() {
  <div class="outside" style.top="{depth_scale.pixels(trial.shape.depth())}px"></div>
  if trial.is_on {
    <div class="as-built" style.top="{depth_scale.pixels(farm.shape.depth())}px"></div>
  }
  <Grip id="chart-grip">
    if trial.is_on { "Net to {words.metres(trial.shape.depth())}" } else { "Drag the net deeper" }
  </Grip>
}

pub view TrialControls() {
  <div class="trial">
    <header>
      <h3>"Try a deeper net"</h3>
      if trial.is_on {
        <button class="link" on.click={trial.deepen_by(0.0)}>"Put it back"</button>
      }
    </header>
    <input
      type="range"
      aria-label="Extra depth"
      aria-valuetext="{words.metres(trial.extra)} deeper"
      min="0"
      max={most_extra}
      step={extra_step}
      value={trial.extra}
      on.input={trial.deepen_by(F64(value))}
    />
    <p role="status">{summary()}</p>
  </div>
}

fn summary() -> Text {
  if not trial.is_on {
    return "Lengthen the wall by up to {words.metres(most_extra)} to see which squeezes would have eased."
  }

  lead = "With {words.metres(trial.extra)} more wall"
  if farm.ranked.is_empty() {
    if farm.outcome.verdicts.has(:undecided) {
      return "{lead}, still no hour is known to be crowded."
    }

    return "{lead}, there are still no squeezes."
  }

  reliefs = farm.ranked.map(span => relief(trial.outcome.verdicts, span))
  parts = Relief.all.filter(kind => reliefs.has(kind)).map(kind => {
    "{reliefs.count(each => each == kind)} {kind.label.lower_ascii()}"
  })

  "{lead}, of {farm.ranked.size.with_noun("squeeze", "squeezes")}: {parts.join(", ")}."
}

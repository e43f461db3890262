// The comfort limits, the fish and the net. A typed value counts once it's entered, so that the
// season isn't redrawn for half a number.
import ../settings { Draft }
import ../state/farm
import ../words

var problem: Text? = none

fn enter(draft: Draft) { @problem = farm.enter(draft) }

pub view SettingsPanel() {
  <aside class="settings" aria-label="Settings">
    <Comfort now={farm.entered}/>
    <Fish now={farm.entered}/>
    <NetShape now={farm.entered}/>
  </aside>
}

view Comfort(now: Draft) {
  <section>
    <h2>"Comfort limits"</h2>
    <Field label="Warmest" unit="°C">
      <input
        inputmode="decimal"
        value={now.warmest}
        on.change={enter(Draft { ..now, warmest: value })}
      />
    </Field>
    <input
      type="range"
      aria-label="Slide the temperature limit"
      min="5"
      max="25"
      step="0.1"
      value={now.warmest}
      on.input={enter(Draft { ..now, warmest: value })}
    />
    <Field label="Least oxygen" unit="% sat.">
      <input
        inputmode="numeric"
        value={now.least_oxygen}
        on.change={enter(Draft { ..now, least_oxygen: value })}
      />
    </Field>
    <input
      type="range"
      aria-label="Slide the oxygen limit"
      min="30"
      max="110"
      value={now.least_oxygen}
      on.input={enter(Draft { ..now, least_oxygen: value })}
    />
  </section>
}

view Fish(now: Draft) {
  <section>
    <h2>"The fish"</h2>
    <Field label="Number" unit="fish">
      <input inputmode="numeric" value={now.fish} on.change={enter(Draft { ..now, fish: value })}/>
    </Field>
    <Field label="Mean weight" unit="kg">
      <input
        inputmode="decimal"
        value={now.weight}
        on.change={enter(Draft { ..now, weight: value })}
      />
    </Field>
    <Field label="Crowded above" unit="kg/m³">
      <input
        inputmode="numeric"
        value={now.most_density}
        on.change={enter(Draft { ..now, most_density: value })}
      />
    </Field>
    <p class="muted" id="needs">
      "{(F64(farm.stock.grams) / 1e6).to_fixed(1)} tonnes of fish need "
      "{words.cubic_metres(farm.stock.litres_needed())} of comfortable water."
    </p>
  </section>
}

view NetShape(now: Draft) {
  <section>
    <h2>"The net"</h2>
    <Field label="Top ring" unit="m round">
      <input inputmode="numeric" value={now.ring} on.change={enter(Draft { ..now, ring: value })}/>
    </Field>
    <Field label="Straight wall" unit="m down">
      <input inputmode="decimal" value={now.wall} on.change={enter(Draft { ..now, wall: value })}/>
    </Field>
    <Field label="Taper below it" unit="m down">
      <input
        inputmode="decimal"
        value={now.taper}
        on.change={enter(Draft { ..now, taper: value })}
      />
    </Field>
    <Field label="Bottom ring" unit="m round">
      <input
        inputmode="numeric"
        value={now.bottom_ring}
        on.change={enter(Draft { ..now, bottom_ring: value })}
      />
    </Field>
    if @problem is some(problem) { <p class="danger" role="alert">{problem}</p> }
    <p class="muted" id="holds">
      "It's {words.metres(farm.shape.depth())} deep and holds {words.cubic_metres(farm.pen.litres())}. "
      "Spread through all of it, the fish are at {words.density(farm.stock.density_in(farm.pen.litres()))}."
    </p>
  </section>
}

view Field(label: Str, unit: Str, children: view()) {
  <label>
    {label}
    <span class="input">children()<span class="unit">{unit}</span></span>
  </label>
}

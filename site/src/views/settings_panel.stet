// The comfort limits, the fish and the net. A typed value counts once it's entered, so that the
// season isn't redrawn for half a number.
import ../settings {
  BottomRing, Celsius, Density, Draft, FishCount, Kilograms, Metres, Saturation, TopRing,
}
import ../state/farm
import ../words

var problem: Text? = none

// Enter sends a field's form twice, and the second time mustn't clear the first one's problem.
fn enter(draft: Draft) {
  if draft != farm.entered { @problem = farm.enter(draft) }
}

// A form reads each parameter from the field of that name, and shows its type's message if it
// can't.
fn set_warmest(warmest: Celsius) { enter(Draft { ..farm.entered, warmest }) }
fn set_least_oxygen(least_oxygen: Saturation) { enter(Draft { ..farm.entered, least_oxygen }) }
fn set_fish(fish: FishCount) { enter(Draft { ..farm.entered, fish }) }
fn set_weight(weight: Kilograms) { enter(Draft { ..farm.entered, weight }) }
fn set_most_density(most_density: Density) { enter(Draft { ..farm.entered, most_density }) }
fn set_ring(ring: TopRing) { enter(Draft { ..farm.entered, ring }) }
fn set_wall(wall: Metres) { enter(Draft { ..farm.entered, wall }) }
fn set_taper(taper: Metres) { enter(Draft { ..farm.entered, taper }) }
fn set_bottom_ring(bottom_ring: BottomRing) { enter(Draft { ..farm.entered, bottom_ring }) }

pub view SettingsPanel() {
  <aside class="settings" aria-label="Settings">
    <Comfort now={farm.entered}/>
    <Fish now={farm.entered}/>
    <NetShape now={farm.entered}/>
  </aside>
}

view Comfort(now: Draft) {
  // A slide starts the fields afresh, so that refused text never stands in for the slider's value.
  var slides = 0

  <section>
    <h2>"Comfort limits"</h2>
    <Field
      key={@slides}
      label="Warmest"
      unit="°C"
      on.submit={
        set_warmest(form)
        form.reset()
      }
    >
      <input name="warmest" inputmode="decimal" value={now.warmest}/>
    </Field>
    <input
      type="range"
      aria-label="Slide the temperature limit"
      min="5"
      max="25"
      step="0.1"
      value={now.warmest}
      on.input={
        set_warmest(value)
        @slides += 1
      }
    />
    <Field
      key={@slides}
      label="Least oxygen"
      unit="% sat."
      on.submit={
        set_least_oxygen(form)
        form.reset()
      }
    >
      <input name="least_oxygen" inputmode="numeric" value={now.least_oxygen}/>
    </Field>
    <input
      type="range"
      aria-label="Slide the oxygen limit"
      min="30"
      max="110"
      value={now.least_oxygen}
      on.input={
        set_least_oxygen(value)
        @slides += 1
      }
    />
  </section>
}

view Fish(now: Draft) {
  <section>
    <h2>"The fish"</h2>
    <Field
      label="Number"
      unit="fish"
      on.submit={
        set_fish(form)
        form.reset()
      }
    >
      <input name="fish" inputmode="numeric" value={now.fish}/>
    </Field>
    <Field
      label="Mean weight"
      unit="kg"
      on.submit={
        set_weight(form)
        form.reset()
      }
    >
      <input name="weight" inputmode="decimal" value={now.weight}/>
    </Field>
    <Field
      label="Crowded above"
      unit="kg/m³"
      on.submit={
        set_most_density(form)
        form.reset()
      }
    >
      <input name="most_density" inputmode="numeric" value={now.most_density}/>
    </Field>
    <p class="muted" id="needs">
      "{(F64(farm.stock.grams) / 1e6).to_fixed(1)} tonnes of fish need "
      "{words.cubic_metres(farm.stock.litres_needed())} of comfortable water."
    </p>
  </section>
}

view NetShape(now: Draft) {
  <section>
    <h2>"The net"</h2>
    <Field
      label="Top ring"
      unit="m round"
      on.submit={
        set_ring(form)
        form.reset()
      }
    >
      <input name="ring" inputmode="numeric" value={now.ring}/>
    </Field>
    <Field
      label="Straight wall"
      unit="m down"
      on.submit={
        set_wall(form)
        form.reset()
      }
    >
      <input name="wall" inputmode="decimal" value={now.wall}/>
    </Field>
    <Field
      label="Taper below it"
      unit="m down"
      on.submit={
        set_taper(form)
        form.reset()
      }
    >
      <input name="taper" inputmode="decimal" value={now.taper}/>
    </Field>
    <Field
      label="Bottom ring"
      unit="m round"
      on.submit={
        set_bottom_ring(form)
        form.reset()
      }
    >
      <input name="bottom_ring" inputmode="numeric" value={now.bottom_ring}/>
    </Field>
    if @problem is some(problem) { <p class="danger" role="alert">{problem}</p> }
    <p class="muted" id="holds">
      "It's {words.metres(farm.shape.depth())} deep and holds {words.cubic_metres(farm.pen.litres())}. "
      "Spread through all of it, the fish are at {words.density(farm.stock.density_in(farm.pen.litres()))}."
    </p>
  </section>
}

// Each field has a form of its own, since only a form says why an entry was refused. Its handler
// resets it, so that the field goes back to showing the value that is in use.
view Field(label: Str, unit: Str, children: view(), ...form) {
  // allow(form-timing): the form has one field, so there are no others to hold up or write over.
  <form on.change={form.submit()} ...>
    <label>
      {label}
      <span class="input">children()<span class="unit">{unit}</span></span>
    </label>
  </form>
}

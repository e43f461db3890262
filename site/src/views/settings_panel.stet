// The comfort limits, the fish and the net. A typed value counts once it's entered, so that the
// season isn't redrawn for half a number.
import ../settings {
  BottomRing, Celsius, Density, Draft, FishCount, Kilograms, Metres, Saturation, TopRing,
}
import ../spelling { plain_decimal, plain_whole }
import ../state/farm
import ../words
import ./stock_records { StockRecords }

var problem: Text? = none

// Enter sends a field's form twice, and the second time mustn't clear the first one's problem.
fn enter(draft: Draft) {
  if draft != farm.entered { @problem = farm.enter(draft) }
}

// A form reads each parameter from the field of that name, and shows its type's message if it
// can't.
fn set_warmest(warmest: Celsius) { enter(Draft { ..farm.entered, warmest }) }
fn set_least_oxygen(least_oxygen: Saturation) { enter(Draft { ..farm.entered, least_oxygen }) }
fn set_cold_up_to(cold_up_to: Celsius) { enter(Draft { ..farm.entered, cold_up_to }) }

fn set_least_when_cold(least_when_cold: Saturation) {
  enter(Draft { ..farm.entered, least_when_cold })
}

fn set_fish(fish: FishCount) { enter(Draft { ..farm.entered, fish }) }
fn set_weight(weight: Kilograms) { enter(Draft { ..farm.entered, weight }) }
fn set_most_density(most_density: Density) { enter(Draft { ..farm.entered, most_density }) }
fn set_ring(ring: TopRing) { enter(Draft { ..farm.entered, ring }) }
fn set_wall(wall: Metres) { enter(Draft { ..farm.entered, wall }) }
fn set_taper(taper: Metres) { enter(Draft { ..farm.entered, taper }) }
fn set_bottom_ring(bottom_ring: BottomRing) { enter(Draft { ..farm.entered, bottom_ring }) }

pub view SettingsPanel() {
  var are_records_open = false

  <aside class="settings" aria-label="Settings">
    <Comfort now={farm.entered}/>
    <Fish now={farm.entered} on.open_records={@are_records_open = true}/>
    <NetShape now={farm.entered}/>
  </aside>
  if @are_records_open { <StockRecords on.close={@are_records_open = false}/> }
}

view Comfort(now: Draft) {
  // A slide starts the fields afresh, so that refused text never stands in for the slider's value.
  var slides = 0

  <section>
    <h2>"Comfort limits"</h2>
    <Field
      key={@slides}
      label="Warmest"
      unit="°C"
      on.submit={
        set_warmest(form)
        form.reset()
      }
    >
      <NumberInput name="warmest" in_use="{now.warmest}" has_decimals={true}/>
    </Field>
    <input
      type="range"
      aria-label="Slide the temperature limit"
      min="5"
      max="25"
      step="0.1"
      value={now.warmest}
      on.input={
        set_warmest(value)
        @slides += 1
      }
    />
    <Field
      key={@slides}
      label="Least oxygen"
      unit="% sat."
      on.submit={
        set_least_oxygen(form)
        form.reset()
      }
    >
      <NumberInput name="least_oxygen" in_use="{now.least_oxygen}"/>
    </Field>
    <input
      type="range"
      aria-label="Slide the oxygen limit"
      min="30"
      max="110"
      value={now.least_oxygen}
      on.input={
        set_least_oxygen(value)
        @slides += 1
      }
    />
    <ColdWater now={now}/>
  </section>
}

view ColdWater(now: Draft) {
  <label class="tick">
    <input
      type="checkbox"
      checked={now.allows_less_when_cold}
      on.change={enter(Draft { ..farm.entered, allows_less_when_cold: checked })}
    />
    "Less will do in cold water"
  </label>
  if now.allows_less_when_cold {
    <Field
      label="Cold up to"
      unit="°C"
      on.submit={
        set_cold_up_to(form)
        form.reset()
      }
    >
      <NumberInput name="cold_up_to" in_use="{now.cold_up_to}" has_decimals={true}/>
    </Field>
    <Field
      label="Least when cold"
      unit="% sat."
      on.submit={
        set_least_when_cold(form)
        form.reset()
      }
    >
      <NumberInput name="least_when_cold" in_use="{now.least_when_cold}"/>
    </Field>
  }
}

view Fish(now: Draft, on.open_records) {
  <section>
    <h2>"The fish"</h2>
    if farm.records.is_empty() {
      <Field
        label="Number"
        unit="fish"
        on.submit={
          set_fish(form)
          form.reset()
        }
      >
        <NumberInput name="fish" in_use="{now.fish}"/>
      </Field>
      <Field
        label="Mean weight"
        unit="kg"
        on.submit={
          set_weight(form)
          form.reset()
        }
      >
        <NumberInput name="weight" in_use="{now.weight}" has_decimals={true}/>
      </Field>
    } else {
      <p id="in-use">
        "Using " <strong>{farm.records.size.with_noun("stock record", "stock records")}</strong>
        " instead of Number and Mean weight."
      </p>
    }
    <button on.click={on.open_records()}>
      if farm.records.is_empty() { "Add stock records" } else { "Edit stock records" }
    </button>
    <Field
      label="Crowded above"
      unit="kg/m³"
      on.submit={
        set_most_density(form)
        form.reset()
      }
    >
      <NumberInput name="most_density" in_use="{now.most_density}"/>
    </Field>
    <p class="muted" id="needs">
      if farm.heaviest.fish == 0 {
        "There are no fish in any hour of these readings."
      } else {
        if not farm.records.is_empty() {
          "In the heaviest hour ({words.moment(farm.season, farm.heaviest_hour)}), "
        }
        "{words.in_tonnes(farm.heaviest.grams())} tonnes of fish need "
        "{words.cubic_metres(farm.heaviest.litres_needed())} of comfortable water."
      }
    </p>
  </section>
}

view NetShape(now: Draft) {
  <section>
    <h2>"The net"</h2>
    <Field
      label="Top ring"
      unit="m round"
      on.submit={
        set_ring(form)
        form.reset()
      }
    >
      <NumberInput name="ring" in_use="{now.ring}"/>
    </Field>
    <Field
      label="Straight wall"
      unit="m down"
      on.submit={
        set_wall(form)
        form.reset()
      }
    >
      <NumberInput name="wall" in_use="{now.wall}" has_decimals={true}/>
    </Field>
    <Field
      label="Taper below it"
      unit="m down"
      on.submit={
        set_taper(form)
        form.reset()
      }
    >
      <NumberInput name="taper" in_use="{now.taper}" has_decimals={true}/>
    </Field>
    <Field
      label="Bottom ring"
      unit="m round"
      on.submit={
        set_bottom_ring(form)
        form.reset()
      }
    >
      <NumberInput name="bottom_ring" in_use="{now.bottom_ring}"/>
    </Field>
    if @problem is some(problem) { <p class="danger" role="alert">{problem}</p> }
    <p class="muted" id="holds">
      "It's {words.metres(farm.shape.depth())} deep and holds {words.cubic_metres(farm.pen.litres())}."
      if farm.heaviest.fish > 0 {
        " Spread through all of it, the fish are at {words.density(farm.heaviest.density_in(farm.pen.litres()))}"
        if farm.records.is_empty() { "." } else { " in the heaviest hour." }
      }
    </p>
  </section>
}

// Each field has a form of its own, since only a form says why an entry was refused. Its handler
// resets it, so that the field goes back to showing the value that is in use.
view Field(label: Str, unit: Str, children: view(), ...form) {
  // allow(form-timing): the form has one field, so there are no others to hold up or write over.
  <form on.change={form.submit()} ...>
    <label>
      {label}
      <span class="input">children()<span class="unit">{unit}</span></span>
    </label>
  </form>
}

// The form reads a plain spelling of what was typed, while the field keeps the person's own.
view NumberInput(in_use: Text, has_decimals: Bool = false, ...input) {
  var typed: Text? = none
  live text = @typed else in_use

  <input
    inputmode={if has_decimals { "decimal" } else { "numeric" }}
    value={@text}
    form-value={if has_decimals { plain_decimal(@text) } else { plain_whole(@text) }}
    on.input={@typed = value}
    on.reset={@typed = none}
    ...
  />
}

// The comfort limits, the fish and the net. A typed value counts once it's entered, so that the
// season isn't redrawn for half a number.
import ../settings {
  BottomRing, Celsius, Density, Draft, FishCount, Kilograms, Metres, Saturation, TopRing,
}
import ../spelling { plain_decimal, plain_whole }
import ../state/farm
import ../words
import ./stock_records { StockRecords }

var problem: Text? = none

// Enter sends a field's form twice, and the second time mustn't clear the first one's problem.
fn enter(draft: Draft) {
  if draft != farm.entered { @problem = farm.enter(draft) }
}

// A form can't be generic in what it reads, but it can build a case from its name, which is the
// only way that most of these are made. It refuses a value in the words of that case's type.
type Setting =
  | warmest(Celsius)
  | least_oxygen(Saturation)
  | cold_up_to(Celsius)
  | least_when_cold(Saturation)
  | fish(FishCount)
  | weight(Kilograms)
  | most_density(Density)
  | ring(TopRing)
  | wall(Metres)
  | taper(Metres)
  | bottom_ring(BottomRing)

fn set(setting: Setting) {
  var draft: Draft = copy farm.entered
  match setting {
    :warmest(value) => draft.warmest = value
    :least_oxygen(value) => draft.least_oxygen = value
    :cold_up_to(value) => draft.cold_up_to = value
    :least_when_cold(value) => draft.least_when_cold = value
    :fish(value) => draft.fish = value
    :weight(value) => draft.weight = value
    :most_density(value) => draft.most_density = value
    :ring(value) => draft.ring = value
    :wall(value) => draft.wall = value
    :taper(value) => draft.taper = value
    :bottom_ring(value) => draft.bottom_ring = value
  }

  enter(draft)
}

pub view SettingsPanel() {
  var are_records_open = false

  <aside class="settings" aria-label="Settings">
    <Comfort now={farm.entered}/>
    <Fish now={farm.entered} on.open_records={@are_records_open = true}/>
    <NetShape now={farm.entered}/>
  </aside>
  if @are_records_open { <StockRecords on.close={@are_records_open = false}/> }
}

view Comfort(now: Draft) {
  // A slide starts the fields afresh, so that refused text never stands in for the slider's value.
  var slides = 0

  <section>
    <h2>"Comfort limits"</h2>
    <Field
      key={@slides}
      name="warmest"
      label="Warmest"
      unit="°C"
      in_use="{now.warmest}"
      has_decimals
    />
    <input
      type="range"
      aria-label="Slide the temperature limit"
      min="5"
      max="25"
      step="0.1"
      value={now.warmest}
      on.input={
        set(:warmest(value))
        @slides += 1
      }
    />
    <Field
      key={@slides}
      name="least_oxygen"
      label="Least oxygen"
      unit="% sat."
      in_use="{now.least_oxygen}"
    />
    <input
      type="range"
      aria-label="Slide the oxygen limit"
      min="30"
      max="110"
      value={now.least_oxygen}
      on.input={
        set(:least_oxygen(value))
        @slides += 1
      }
    />
    <ColdWater now={now}/>
  </section>
}

view ColdWater(now: Draft) {
  <label class="tick">
    <input
      type="checkbox"
      checked={now.allows_less_when_cold}
      on.change={enter(Draft { ..farm.entered, allows_less_when_cold: checked })}
    />
    "Less will do in cold water"
  </label>
  if now.allows_less_when_cold {
    <Field name="cold_up_to" label="Cold up to" unit="°C" in_use="{now.cold_up_to}" has_decimals/>
    <Field
      name="least_when_cold"
      label="Least when cold"
      unit="% sat."
      in_use="{now.least_when_cold}"
    />
  }
}

view Fish(now: Draft, on.open_records) {
  <section>
    <h2>"The fish"</h2>
    if farm.records.is_empty() {
      <Field name="fish" label="Number" unit="fish" in_use="{now.fish}"/>
      <Field name="weight" label="Mean weight" unit="kg" in_use="{now.weight}" has_decimals/>
    } else {
      <p id="in-use">
        "Using " <strong>{farm.records.size.with_noun("stock record", "stock records")}</strong>
        " instead of Number and Mean weight."
      </p>
    }
    <button on.click={on.open_records()}>
      if farm.records.is_empty() { "Add stock records" } else { "Edit stock records" }
    </button>
    <Field name="most_density" label="Crowded above" unit="kg/m³" in_use="{now.most_density}"/>
    <p class="muted" id="needs">
      if farm.heaviest.fish == 0 {
        "There are no fish in any hour of these readings."
      } else {
        if not farm.records.is_empty() {
          "In the heaviest hour ({words.moment(farm.season, farm.heaviest_hour)}), "
        }
        "{words.in_tonnes(farm.heaviest.grams())} tonnes of fish need "
        "{words.cubic_metres(farm.heaviest.litres_needed())} of comfortable water."
      }
    </p>
  </section>
}

view NetShape(now: Draft) {
  <section>
    <h2>"The net"</h2>
    <Field name="ring" label="Top ring" unit="m round" in_use="{now.ring}"/>
    <Field name="wall" label="Straight wall" unit="m down" in_use="{now.wall}" has_decimals/>
    <Field name="taper" label="Taper below it" unit="m down" in_use="{now.taper}" has_decimals/>
    <Field name="bottom_ring" label="Bottom ring" unit="m round" in_use="{now.bottom_ring}"/>
    if @problem is some(problem) { <p class="danger" role="alert">{problem}</p> }
    <p class="muted" id="holds">
      "It's {words.metres(farm.shape.depth())} deep and holds {words.cubic_metres(farm.pen.litres())}."
      if farm.heaviest.fish > 0 {
        " Spread through all of it, the fish are at {words.density(farm.heaviest.density_in(farm.pen.litres()))}"
        if farm.records.is_empty() { "." } else { " in the heaviest hour." }
      }
    </p>
  </section>
}

// `name` is a case of Setting. Each field has a form of its own, since only a form says why an
// entry was refused. Once one is read, the reset has the field show the value that is in use.
view Field(name: Literal, label: Str, unit: Str, in_use: Text, has_decimals: Bool = false) {
  // allow(form-timing): the form has one field, so there are no others to hold up or write over.
  <form
    on.change={form.submit()}
    on.submit={
      set(form)
      form.reset()
    }
  >
    <input type="hidden" name="setting" value={name}/>
    <label>
      {label}
      <span class="input">
        <NumberInput name="setting.{name}" in_use={in_use} has_decimals={has_decimals}/>
        <span class="unit">{unit}</span>
      </span>
    </label>
  </form>
}

// The form reads a plain spelling of what was typed, while the field keeps the person's own.
view NumberInput(in_use: Text, has_decimals: Bool = false, ...input) {
  var typed: Text? = none
  live text = @typed else in_use

  <input
    inputmode={if has_decimals { "decimal" } else { "numeric" }}
    value={@text}
    form-value={if has_decimals { plain_decimal(@text) } else { plain_whole(@text) }}
    on.input={@typed = value}
    on.reset={@typed = none}
    ...
  />
}

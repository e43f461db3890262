// One hour in detail, and a button that plays through the hours.
import icons { Icon }
import ../rules/room { Room, Stock }
import ../state/farm
import ../state/focus
import ../state/trial
import ../words
import ./net_trial { Grip, TrialControls }
import ./pen_picture { PenPicture }

// Playing crosses whatever is in view in about this long, but never skips along too slowly to see.
const crossing_seconds = 25.0
const slowest_hours_a_second = 4.0

var is_playing = false

task play {
  run while @is_playing

  var last_frame = await Window.next_frame(), hours_due = 0.0
  while focus.resting_hour < farm.season.hours.size - 1 {
    now = await Window.next_frame()
    speed = max(focus.viewport.width / crossing_seconds, slowest_hours_a_second)
    hours_due += speed * min(now - last_frame, 250.0) / 1000.0
    last_frame = now
    whole = hours_due.floor()
    hours_due -= whole
    if whole > 0.0 { focus.advance(whole.to_int_clamped(0, 1000)) }
  }

  @is_playing = false
}

fn toggle_play() {
  if not @is_playing and focus.resting_hour == farm.season.hours.size - 1 {
    focus.advance(-focus.resting_hour)
  }

  @is_playing = not @is_playing
}

pub view HourPanel() {
  live room = trial.outcome.rooms[focus.hour]
  live stock = farm.stocks[focus.hour]
  live verdict = trial.outcome.verdicts[focus.hour]

  <div class="hour">
    <header>
      <h2>{words.moment(farm.season, focus.hour)}</h2>
      <button class="ghost small" on.click={toggle_play()}>
        if @is_playing {
          <Icon name={icons.pause}/>"Pause"
        } else {
          <Icon name={icons.play}/>"Play"
        }
      </button>
    </header>
    <div class="pen-frame"><PenPicture/><Grip id="pen-grip">""</Grip></div>
    <div class="figures">
      <p class="verdict">
        <i class="swatch {@verdict.name}"></i>{@verdict.label}
        if trial.is_on { <small>"with the deeper net"</small> }
      </p>
      <dl>
        <dt>"Comfortable at"</dt><dd>{comfortable_depths()}</dd>
        <dt>"Volume"</dt><dd>{words.cubic_metres(@room.comfortable)}</dd>
        <dt>"Water in doubt"</dt><dd>{words.cubic_metres(@room.possible)}</dd>
        <dt>"Crowding"</dt><dd>{crowding(@room, @stock)}</dd>
      </dl>
    </div>
    <dl id="hour-stock">
      <dt>"Fish"</dt>
      <dd>"{@stock.fish.with_commas()} of {words.in_kilograms(@stock.grams_each)} kg"</dd>
      <dt>"Total weight"</dt><dd>"{words.in_tonnes(@stock.grams())} tonnes"</dd>
    </dl>
    <TrialControls/>
  </div>
}

fn comfortable_depths() -> Text {
  bottom = trial.shape.depth()
  bands =
    farm.columns[focus.hour].bands.filter(band => band.water == :comfortable and band.top < bottom)
  if bands.is_empty() { return "no known depth" }
  bands.map(band => words.depths(band.top, min(band.bottom, bottom))).join(", ")
}

// A range has to end in a figure, and not in “over 1,000”. So ranges stop at the last whole number
// that `words.density` writes out, and from there on only the lower end is given.
const range_ceiling = 999.0

fn crowding(room: Room, stock: Stock) -> Text {
  if stock.fish == 0 { return "no fish" }
  (least, most) = (stock.density_in(room.at_most()), stock.density_in(room.comfortable))
  if room.possible == 0 { return words.density(most) }
  if least is some(low) and most is some(high) and high < range_ceiling {
    return "{low.to_fixed(1)} to {words.density(high)}"
  }

  "{words.density(least)} or more"
}

// What the pointer, the wheel and the keys do on the charts.
import extra/gestures { Motion }
import ../rules/tally { Span }
import ../state/farm
import ../state/focus
import ../state/trial
import ../words

// A drag that is selecting hours. `before` comes back if it's interrupted.
data Sweep { anchor: Size, before: Span? }

var pointers = gestures.Pointers.new()
var sweep: Sweep? = none

// What a screen reader says when a key moves the cursor.
var spoken = ""

pub view Timeline(children: view()) {
  // A new file can arrive during a drag, whose hours may not be in it.
  task forget_the_drag {
    restart on farm.season

    (@pointers, @sweep) = (gestures.Pointers.new(), none)
  }

  <div
    class="plots"
    id="timeline"
    tabindex="0"
    role="group"
    aria-label="Timeline"
    aria-describedby="timeline-help"
    on.pointerdown={press(event)}
    on.pointermove={move(event)}
    on.pointerup={lift(event)}
    on.pointercancel={
      @pointers.cancel(event)
      abandon_sweep()
    }
    on.pointerleave={focus.hover(none)}
    on.wheel={turn_wheel(event)}
    on.keydown={press_key(event)}
  >
    children()
    <Marks/>
    <p class="sr-only" id="spoken" role="status">{@spoken}</p>
  </div>
}

view Marks() {
  <div class="marks" aria-hidden="true">
    if focus.selection is some(span) { <Mark class="selected" span={span}/> }
    <Mark class="cursor" span={Span.through(focus.hour, focus.hour)}/>
  </div>
}

view Mark(span: Span, ...div) {
  live left = focus.viewport.percent_at(F64(span.from))
  live right = focus.viewport.percent_at(F64(span.to))

  <div style.left="{@left.round_to(3)}%" style.width="{(@right - @left).round_to(3)}%" ...></div>
}

fn hour_under(event: PointerEvent) -> Size {
  focus.viewport.hour_at(event.x / max(event.width, 1.0))
}

// One pointer selects. With Shift held it pans instead, as two fingers do.
fn press(event: PointerEvent) {
  if event.button != 0 { return }
  @pointers.press(event)
  abandon_sweep()
  if @pointers.count() == 1 and not event.shift {
    @sweep = Sweep { anchor: hour_under(event), before: focus.selection }
  }
}

fn move(event: PointerEvent) {
  if @pointers.move(event) is some(motion) {
    if @sweep is some(sweep) {
      focus.select(Span.through(sweep.anchor, hour_under(event)))
    } else {
      follow(motion, event.width)
    }
  }

  if not event.touch { focus.hover(hour_under(event)) }
}

fn lift(event: PointerEvent) {
  if @pointers.lift(event) { focus.pin(hour_under(event)) }
  @sweep = none
}

fn abandon_sweep() {
  if @sweep is some(sweep) { focus.select(sweep.before) }
  @sweep = none
}

// Escape takes back the drag that is under way, or else the selection.
fn escape() {
  if @sweep is none { focus.select(none) }
  abandon_sweep()
  @pointers = gestures.Pointers.new()
}

fn follow(motion: Motion, width: F64) {
  if width <= 0.0 { return }
  focus.look(focus.viewport.zoomed(motion.scale, (motion.x - motion.dx) / width, motion.x / width))
}

// A plain turn of the wheel is left to scroll the page.
fn turn_wheel(event: PointerEvent) {
  motion = gestures.wheel(event)
  if motion.scale == 1.0 and motion.dx.abs() <= motion.dy.abs() { return }
  event.prevent_default()
  follow(motion, event.width)
}

fn press_key(event: KeyEvent) {
  if event.ctrl or event.meta or event.alt { return }
  match event.key {
    "ArrowLeft" => step(-1, event)
    "ArrowRight" => step(1, event)
    "PageUp" => step(-24, event)
    "PageDown" => step(24, event)
    "Home" => step(-focus.hour, event)
    "End" => step(farm.season.hours.size, event)
    "Escape" => escape()
    "+" | "=" => focus.zoom(2.0)
    "-" => focus.zoom(0.5)
    "0" => focus.zoom(0.0)
    else => return
  }

  event.prevent_default()
}

fn step(hours: Int, event: KeyEvent) {
  if event.shift { focus.extend(hours) } else { focus.step(hours) }
  @spoken = "{words.moment(farm.season, focus.hour)}, {trial.outcome.verdicts[focus.hour].label}"
}

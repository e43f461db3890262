// What the pointer, the wheel and the keys do on the charts.
import extra/gestures { Motion }
import ../state/focus

pub view Timeline(children: view()) {
  var pointers = gestures.Pointers.new()

  <div
    class="plots"
    id="timeline"
    tabindex="0"
    role="group"
    aria-label="Timeline"
    on.pointerdown={if event.button == 0 { @pointers.press(event) }}
    on.pointermove={if @pointers.move(event) is some(motion) { follow(motion, event.width) }}
    on.pointerup={@pointers.lift(event)}
    on.pointercancel={@pointers.cancel(event)}
    on.wheel={turn_wheel(event)}
    on.keydown={press_key(event)}
  >
    children()
  </div>
}

fn follow(motion: Motion, width: F64) {
  if width <= 0.0 { return }
  focus.look(focus.viewport.zoomed(motion.scale, (motion.x - motion.dx) / width, motion.x / width))
}

// A plain turn of the wheel is left to scroll the page.
fn turn_wheel(event: PointerEvent) {
  motion = gestures.wheel(event)
  if motion.scale == 1.0 and motion.dx.abs() <= motion.dy.abs() { return }
  event.prevent_default()
  follow(motion, event.width)
}

fn press_key(event: KeyEvent) {
  if event.ctrl or event.meta or event.alt { return }
  match event.key {
    "+" | "=" => focus.zoom(2.0)
    "-" => focus.zoom(0.5)
    "0" => focus.zoom(0.0)
    else => return
  }

  event.prevent_default()
}

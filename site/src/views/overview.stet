// The whole season in small, with a frame round the part that is in view.
import widgets/range_slider { Range }
import ../state/farm
import ../state/focus
import ./curve_charts { VerdictStrip }

pub view Overview() {
  var is_held = false
  var thumbs = thumbs_for_view()
  live total = F64(farm.season.hours.size)

  task follow_the_view {
    restart on focus.viewport

    @thumbs = thumbs_for_view()
  }

  fn centre_on(event: PointerEvent) {
    focus.look(focus.viewport.centred_on(@total * event.x / max(event.width, 1.0)))
  }

  fn follow_the_thumbs() {
    focus.look(focus.viewport.moved_to(F64(@thumbs.low), F64(@thumbs.high - @thumbs.low)))
    @thumbs = thumbs_for_view()
  }

  <div class="overview">
    <div
      class="minimap"
      on.pointerdown={
        @is_held = event.button == 0
        if @is_held { centre_on(event) }
      }
      on.pointermove={if @is_held { centre_on(event) }}
      on.pointerup={@is_held = false}
      on.pointercancel={@is_held = false}
    >
      <VerdictStrip verdicts={farm.outcome.verdicts} from={0.0} width={@total}/>
      <div
        class="frame"
        style.left="{100.0 * focus.viewport.from / @total}%"
        style.width="{100.0 * focus.viewport.width / @total}%"
      ></div>
    </div>
    <range_slider.Slider
      aria-label="Hours in view"
      low_label="Start of the view"
      high_label="End of the view"
      max={farm.season.hours.size}
      value={edit @thumbs}
      on.input={follow_the_thumbs()}
    />
  </div>
}

fn thumbs_for_view() -> Range {
  Range { low: focus.viewport.hour_at(0.0), high: focus.viewport.hour_at(1.0) + 1 }
}

// The count of roomy, crowded and undecided hours.
import ../rules/room { Verdict }
import ../rules/tally { tally }
import ../state/farm
import ../state/focus
import ../words

pub view SelectionPanel() {
  <section class="panel" id="selection">
    <header>
      <h2>
        if focus.selection is none { "The whole season" } else { "Your selection" }
      </h2>
      <p>"{words.period(farm.season, focus.counted)} · {words.hours(focus.counted.hours())}"</p>
      if focus.selection is some(span) {
        <button class="ghost small" on.click={focus.look(focus.viewport.framing(span))}>
          "Zoom to it"
        </button>
        <button class="ghost small" on.click={focus.select(none)}>"Clear"</button>
      }
    </header>
    <Count id="count" verdicts={farm.outcome.verdicts}/>
    <p class="help">
      "An hour is undecided when unknown water inside the net could tip it either way."
    </p>
  </section>
}

view Count(verdicts: [Verdict], ...div) {
  live counts = tally(verdicts, focus.counted)

  <div class="count" ...>
    <dl>
      for verdict in Verdict.all {
        <div>
          <dt><i class="swatch {verdict.name}"></i>{verdict.label}</dt>
          <dd>"{@counts.of(verdict).with_commas()} h"</dd>
        </div>
      }
    </dl>
    <div class="bar" aria-hidden="true">
      for verdict in Verdict.all {
        <i class={verdict.name} style.flex-grow={@counts.of(verdict)}></i>
      }
    </div>
  </div>
}

// The count of roomy, crowded and undecided hours. It keeps one height whatever it says, so that
// the chart below it holds still during a drag.
import browser
import ../downloads
import ../rules/room { Verdict }
import ../rules/tally { tally }
import ../state/farm
import ../state/focus
import ../state/trial
import ../words

pub view SelectionPanel() {
  live counts = tally(farm.outcome.verdicts, focus.counted)
  live deeper = tally(trial.outcome.verdicts, focus.counted)
  live is_ever_empty = farm.stocks.any(stock => stock.fish == 0)
  live empty = farm.stocks[focus.counted.from..focus.counted.to].count(stock => stock.fish == 0)

  <section class="panel selection" id="selection">
    <header>
      <h2>
        if focus.selection is none { "The whole season" } else { "Your selection" }
      </h2>
      if focus.selection is some(span) {
        <button class="link" on.click={focus.look(focus.viewport.framing(span))}>
          "Zoom to it"
        </button>
        <button class="link" on.click={focus.select(none)}>"Clear"</button>
      }
      <button class="link" data-tip="These hours as CSV, in the net as built" on.click={download()}>
        "Download"
      </button>
      <p>"{words.period(farm.season, focus.counted)} · {words.hours(focus.counted.hours())}"</p>
    </header>
    <dl id="count">
      for verdict in Verdict.all {
        <div>
          <dt tabindex="0" data-tip={tip(verdict)}>
            <i class="swatch {verdict.name}"></i>{verdict.label}
          </dt>
          <dd>
            "{@counts.of(verdict).with_commas()} h"
            if trial.is_on {
              <span class="deeper">" → {@deeper.of(verdict).with_commas()} h"</span>
            }
          </dd>
        </div>
      }
    </dl>
    if @is_ever_empty {
      <p id="no-fish">"Roomy includes {@empty.with_commas()} h with no fish."</p>
    }
    <div class="bar" aria-hidden="true">
      for verdict in Verdict.all {
        <i class={verdict.name} style.flex-grow={@counts.of(verdict)}></i>
      }
    </div>
  </section>
}

fn download() {
  text = downloads.hours_csv(farm.season, farm.outcome, focus.counted)
  Files.download(File([text], "room-by-hour.csv"))
}

fn tip(verdict: Verdict) -> Text {
  if trial.is_on {
    "{meaning(verdict)} The figure after the arrow is for the deeper net."
  } else {
    Text(meaning(verdict))
  }
}

table meaning(verdict: Verdict) -> Str {
  :roomy     => "The water that is known to be comfortable was enough."
  :crowded   => "There was too little, even if all the unknown water was comfortable."
  :undecided => "Unknown water inside the net could tip the hour either way."
}

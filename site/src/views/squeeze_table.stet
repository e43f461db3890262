// The squeezes, longest first.
import fields
import extra/data_table
import ../report { Cause }
import ../rules/harvest { Harvest, harvest_to_end }
import ../rules/outcome { Outcome }
import ../rules/probes { Depth }
import ../rules/squeezes { may_be_longer, relief }
import ../rules/tally { Span, tally }
import ../state/farm
import ../state/focus
import ../state/trial
import ../words

// The table sorts by these fields, so each is a number that rises with what its cell shows.
data Row {
  rank: Int,
  start: Size,
  hours: Size,
  tightness: F64,
  cause: Cause,
  gone_at: Depth?,
  harvest: Int,
}

Row is fields.Fields

fn Row.span(self) -> Span { Span { from: @start, to: @start + @hours } }

live rows = List.filled_by(farm.ranked.size, i => row_for(farm.ranked[i], i + 1))

fn row_for(span: Span, rank: Int) -> Row {
  (columns, stocks) = (farm.columns[span.from..span.to], farm.stocks[span.from..span.to])
  worst = report.worst(farm.outcome, span, farm.outcome.verdicts)
  harvest = harvest_to_end(farm.outcome, span)
  Row {
    rank,
    start: span.from,
    hours: span.hours(),
    tightness: worst.crowding.density() else F64.max_value(),
    cause: report.cause(columns, farm.pen, stocks),
    gone_at: trial.all_nets.depth_to_lift(columns, stocks),
    harvest: if harvest.takes_all { Int.max_value() } else { harvest.fish },
  }
}

pub view SqueezeTable() {
  live trial_heading = if trial.is_on {
    "With a net of {words.metres(trial.shape.depth())}"
  } else {
    "With a deeper net"
  }

  live columns = [
    data_table.column("rank", "Rank"),
    data_table.column("start", "When"),
    data_table.column("hours", "Length"),
    data_table.column("tightness", "At its worst"),
    data_table.column("cause", "Cause"),
    data_table.column("gone_at", "Gone with a net of"),
    data_table.column("trial", @trial_heading, has_data: false),
    data_table.column("harvest", "Gone with a harvest of"),
  ]
  live table = data_table.table(@rows, row => "{row.start}", @columns, default_sort: "rank")

  <section class="squeezes">
    <header>
      <h2>"The squeezes"</h2>
      <p>"Unbroken runs of crowded hours, longest first. Choose one to see it."</p>
    </header>
    <data_table.Table
      table={@table}
      label="Squeezes"
      class="in-pane"
      empty="No hour is known to be crowded. Try stricter limits or heavier fish."
    >
      view cell(row, field) {
        <div class="card-line">
          if @table.column_for(field) is some(column) {
            <span class="card-label">{column.label}</span>
          }
          <div><Cell row={row} field={field}/></div>
        </div>
      }
    </data_table.Table>
    if @table.page_count > 1 { <data_table.Footer table={@table}/> }
    if farm.ranked.any(span => may_be_longer(farm.outcome.verdicts, span)) {
      <p class="help">
        "“At least” marks a squeeze that meets an undecided hour or an end of the readings."
      </p>
    }
  </section>
}

view Cell(row: Row, field: Str) {
  live span = row.span()

  match field {
    "rank" => "{row.rank}"
    "start" => <button
      class="link row-link"
      aria-current={focus.selection == @span}
      on.click={go_to(@span)}
    >
      {words.period(farm.season, @span)}
    </button>
    "hours" => <Length span={@span}/>
    "tightness" => <Worst span={@span}/>
    "gone_at" => <GoneAt depth={row.gone_at} span={@span}/>
    "trial" => <Eased span={@span}/>
    "harvest" => <Harvests span={@span}/>
    else => <span class="cause">
      <i class="swatch cause-{row.cause.name}"></i>{row.cause.label}
    </span>
  }
}

view Length(span: Span) {
  live longest = farm.ranked.first()?.hours() else span.hours()

  <span class="length">
    if may_be_longer(farm.outcome.verdicts, span) { "at least " }
    {words.duration(span.hours())}
    <i class="crowded" style.width="{100 * span.hours() / @longest}%"></i>
  </span>
}

view GoneAt(depth: Depth?, span: Span) {
  (columns, stocks) = (farm.columns[span.from..span.to], farm.stocks[span.from..span.to])

  if depth is some(needed) {
    "{words.metres(needed)}"
  } else if trial.all_nets.are_all_in_vain(columns, stocks) {
    <span class="muted">"none up to {words.metres(trial.all_nets.deepest())}"</span>
  } else {
    <span class="muted">"the sensors can't tell"</span>
  }
}

view Eased(span: Span) {
  if not trial.is_on {
    <span class="muted">"Drag the net to see"</span>
    return
  }

  eased = relief(trial.outcome.verdicts, span)
  after = tally(trial.outcome.verdicts, span)

  <span
    class="badge"
    class.success={eased == :lifted}
    class.primary={eased == :shortened}
    class.danger={eased == :unchanged}
  >
    {eased.label}
  </span>
  <small class="muted">
    if after.crowded > 0 { " {after.crowded} h crowded" }
    if after.undecided > 0 { " {after.undecided} h undecided" }
  </small>
}

// A deeper net can ease a squeeze without shortening it, which only shows here.
view Worst(span: Span) {
  "{at_its_worst(farm.outcome, span)}"
  if trial.is_on {
    <small class="deeper">" → {at_its_worst(trial.outcome, span)}"</small>
  }
}

fn at_its_worst(outcome: Outcome, span: Span) -> Text {
  worst = report.worst(outcome, span, farm.outcome.verdicts)
  density = words.density(worst.crowding.density())
  if worst.is_exact { density } else { "{density} or more" }
}

view Harvests(span: Span) {
  <Amount harvest={harvest_to_end(farm.outcome, span)}/>
  if trial.is_on {
    <small class="deeper">" → "<Amount harvest={harvest_to_end(trial.outcome, span)}/></small>
  }
}

view Amount(harvest: Harvest) {
  if harvest.fish == 0 {
    "none needed"
  } else if harvest.takes_all {
    "all the fish"
  } else {
    "{harvest.fish.with_commas()} fish "
    <span class="tonnes">"({words.in_tonnes(harvest.grams)} t)"</span>
  }
  if harvest.may_be_fewer { " or fewer" }
}

fn go_to(span: Span) {
  focus.select(span)
  focus.look(focus.viewport.framing(span))
  focus.pin(farm.outcome.tightest(span))
  Window.scroll_into_view("selection")
}

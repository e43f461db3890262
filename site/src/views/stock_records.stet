// A dialog that lists the stock records, and adds, changes, removes and pastes them.
import icons { Icon }
import extra/data_table
import widgets/dialog
import ../records { Record, read_paste, read_record }
import ../state/farm
import ../words

pub view StockRecords(on.close) {
  // The record that is in the form, unless that is adding a new one.
  var changing: Record? = none

  task stop_changing_what_has_gone {
    restart on farm.records

    if not farm.records.any(record => record.date == @changing?.date) { @changing = none }
  }

  fn fill_form(record: Record?) {
    @changing = record
    Window.focus("record-form")
  }

  // A spreadsheet copies a picture of its cells too, which the page mustn't take for readings.
  <dialog.Dialog
    class="records"
    aria-label="Stock records"
    on.close={on.close()}
    on.paste={event.stop_propagation()}
  >
    <header class="row">
      <h2 tabindex="-1" autofocus>"Stock records"</h2>
      <button class="end" on.click={on.close()}>"Close"</button>
    </header>
    <p class="muted">
      "Records are used instead of Number and Mean weight, and stay in this browser. A number holds "
      "from 00:00 until the next record, and the weight follows a straight line between them. "
      "A record of 0 fish needs no weight."
    </p>
    <RecordForm key={@changing} before={@changing} on.done={fill_form(none)}/>
    <PasteForm on.done={@changing = none}/>
    <RecordTable on.change={fill_form(value)}/>
  </dialog.Dialog>
}

view RecordForm(before: Record?, on.done) {
  var date = before.map(record => "{record.date}") else ""
  var fish = before.map(record => "{record.fish}") else ""
  var weight = before?.weight.map(kilograms => "{kilograms}") else ""
  var problem: Text? = none

  fn save() {
    farm.save_record(read_record(@date, @fish, @weight), before?.date) catch refusal {
      @problem = refusal.reason
      return
    }

    (@date, @fish, @weight, @problem) = ("", "", "", none)
    on.done()
  }

  <form id="record-form" tabindex="-1" on.submit={save()}>
    <h3>
      if before is some(record) {
        "Change the record of {words.date(record.date)}"
      } else {
        "Add a record"
      }
    </h3>
    <label>"Date" <input type="date" value={edit @date}/></label>
    <label>"Number of fish" <input inputmode="numeric" value={edit @fish}/></label>
    <label>"Mean weight, kg" <input inputmode="decimal" value={edit @weight}/></label>
    <div class="row">
      <button class="primary">
        if before is none { "Add" } else { "Save" }
      </button>
      if before is not none {
        <button type="button" on.click={on.done()}>"Cancel"</button>
      }
    </div>
    if @problem is some(problem) { <p class="danger" role="alert">{problem}</p> }
  </form>
}

view PasteForm(on.done) {
  var lines = ""
  var problem: Text? = none

  fn replace_list() {
    farm.replace_records(read_paste(@lines)) catch refusal {
      @problem = "Nothing was replaced. {refusal.reason}"
      return
    }

    (@lines, @problem) = ("", none)
    on.done()
  }

  <form id="paste-form" on.submit={replace_list()}>
    <h3>"Or paste from a spreadsheet"</h3>
    <label>
      "A date, number and weight on each line"
      <textarea
        placeholder="14.07.2026;180 000;4,5"
        spellcheck="false"
        value={edit @lines}
      ></textarea>
    </label>
    <button>"Replace the list"</button>
    if @problem is some(problem) { <p class="danger" role="alert">{problem}</p> }
  </form>
}

view RecordTable(on.change: Record) {
  live columns = [
    data_table.column("date", "From", sortable: false),
    data_table.column("fish", "Fish", sortable: false),
    data_table.column("weight", "Mean kg", sortable: false),
    data_table.actions_column("Change or remove", width: 80),
  ]
  live table = data_table.table(farm.records, record => "{record.date}", @columns)

  <data_table.Table
    table={@table}
    label="Records by date"
    cards={false}
    empty="With no records, Number and Mean weight hold all season."
  >
    view cell(record, field) {
      match field {
        "date" => "{words.date(record.date)}"
        "fish" => "{record.fish.with_commas()}"
        "weight" => if record.weight is some(weight) { "{weight}" } else { "–" }
        else => {
          <button
            class="ghost icon small"
            aria-label="Change {words.date(record.date)}"
            on.click={on.change(record)}
          >
            <Icon name={icons.pencil}/>
          </button>
          <button
            class="ghost icon small"
            aria-label="Remove {words.date(record.date)}"
            on.click={farm.remove_record(record.date)}
          >
            <Icon name={icons.trash}/>
          </button>
        }
      }
    }
  </data_table.Table>
  if farm.records.size > data_table.Query {}.page_size { <data_table.Footer table={@table}/> }
  if farm.records.size > 1 {
    <button class="link" on.click={await remove_all()}>"Remove all the records"</button>
  }
  <dialog.ConfirmDialog/>
}

fn remove_all() {
  question = "Remove all {farm.records.size} records?"
  if await dialog.confirm(question, accept: "Remove", is_destructive: true) {
    farm.replace_records([])
  }
}

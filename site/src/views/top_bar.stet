// The page's name, the readings that are showing, and the way to load others.
import icons { Icon }
import uploads
import ../state/farm
import ../state/source
import ../words
import ./guide { Guide }

pub view TopBar() {
  var is_guide_open = false

  <header class="top">
    <h1><Icon name={icons.fish}/>"Room in the Pen"</h1>
    <Provenance/>
    <div class="row">
      if source.file_name is not none {
        <button class="ghost" on.click={source.change(:use_sample)}>"Back to the sample"</button>
      }
      <button class="ghost" on.click={@is_guide_open = true}>"How it works"</button>
      <uploads.FileButton
        class="primary"
        accept=".csv,.tsv,.txt,text/csv"
        multiple={false}
        on.files={source.change(:open(value))}
      >
        <Icon name={icons.upload}/>"Load readings"
      </uploads.FileButton>
    </div>
  </header>
  if @is_guide_open { <Guide on.close={@is_guide_open = false}/> }
}

view Provenance() {
  live depths = farm.season.sensor_depths()
  live range = "{words.metres(@depths.first() else 0)} to {words.metres(@depths.last() else 0)}"

  <p class="provenance">
    <strong>{source.file_name else "An invented sample"}</strong>
    <span>
      "{words.dates(farm.season)} · {@depths.size.with_noun("sensor", "sensors")}, {@range}"
    </span>
  </p>
}

pub view Notices() {
  if source.refusal is some(refusal) {
    <div class="alert danger notice" role="alert">
      <span>{refusal}</span>
      <button class="ghost small" on.click={source.dismiss_refusal()}>"Dismiss"</button>
    </div>
  }
  if not source.warnings.is_empty() {
    <p class="alert warning notice" role="status">{source.warnings.join(" ")}</p>
  }
  if farm.hours_beyond_records > 0 {
    <p class="alert notice" role="status">
      "The nearest stock record is used for {words.hours(farm.hours_beyond_records)} of readings "
      "before the first record's date or after the last's."
    </p>
  }
}

// Where the readings come from: the sample, or a file that is kept in this browser.
import ../readings/load { Loaded, StuckProbe, load }
import ../readings/sample
import ../readings/season { Season }
import ../readings/stuck
import ../words
import ./farm
import ./focus

const storage_key = "readings"
const most_megabytes = 30

// The name is none while the sample is showing.
pub var file_name: Text? = none
pub var warnings: List<Text> = []
pub var refusal: Text? = none

// Nothing is drawn until storage has answered, or the sample would flash before a kept file.
pub var is_ready = false

pub type Request = restore | open(List<File>) | use_sample

task restore_last_file { change(:restore) }

// One queue for all three means that the last request wins, however slow an earlier one is.
pub action change(request: Request) {
  queue if running

  match request {
    :restore => {
      if await Storage.get_file(storage_key) is :found(file) { _ = await open(file) }
      @is_ready = true
    }
    :open(files) => if files is [file] {
      if await open(file) { await keep(file) }
    } else if files.size > 1 {
      @refusal =
        "None of the {files.size} files was loaded. Join them into one file, or drop just one."
    }
    :use_sample => {
      show(sample.summer(), none, [])
      _ = await Storage.set_file(storage_key, none)
    }
  }
}

pub fn dismiss_refusal() { @refusal = none }

// Returns false, and leaves the readings as they were, if the file can't be used.
fn open(file: File) -> Bool {
  name = Files.name(file)
  if Files.size(file) > most_megabytes * 1_000_000 {
    return refuse(name, "It's over {most_megabytes} MB.")
  }

  // Excel may not save as UTF-8, but only signs such as ° are lost by reading it that way.
  bytes = await Files.read_bytes(file) else return refuse(name, "The browser couldn't read it.")
  loaded = load(bytes.utf8_lossy()) catch problem { return refuse(name, problem.reason) }
  show(loaded.season, name, warnings_about(loaded))
  true
}

fn refuse(name: Str, reason: Str) -> Bool {
  @refusal = "{name} wasn't loaded. {reason}"
  false
}

fn keep(file: File) {
  if await Storage.set_file(storage_key, file) { return }

  // An older file mustn't come back in this one's place.
  _ = await Storage.set_file(storage_key, none)
  @warnings.push("This browser couldn't keep the file, so load it again next time.")
}

fn show(season: Season, name: Text?, notes: List<Text>) {
  farm.set_season(season)
  focus.start_over()
  (@file_name, @warnings, @refusal) = (name, notes, none)
}

fn warnings_about(loaded: Loaded) -> List<Text> {
  var notes = List<Text>()
  if not loaded.unused_columns.is_empty() {
    names = loaded.unused_columns.map(name => "“{name}”").join(", ")
    notes.push("Left out {names}. A probe's column needs a name like “temp 5 m” or “oxygen % 5 m”.")
  }

  if loaded.skipped_lines.first() is some(line) {
    rows = loaded.skipped_lines.size.with_noun("row", "rows")
    notes.push("Left out {rows} with no clear time, depth or columns, starting at line {line}.")
  }

  if loaded.bad_values > 0 {
    values = loaded.bad_values.with_noun("impossible value", "impossible values")
    notes.push("Treated {values} as missing.")
  }

  if not loaded.stuck_probes.is_empty() {
    probes = loaded.stuck_probes.map(probe => describe(probe, loaded.season)).join(", ")
    run = words.hours(stuck.shortest_run)
    notes.push("Treated as dead where a value didn't change for {run} or more: {probes}.")
  }

  notes
}

fn describe(probe: StuckProbe, season: Season) -> Text {
  first = words.moment(season, probe.first_hour - season.first_hour)
  "{probe.quantity.label} at {words.metres(probe.depth)} ({words.hours(probe.hours)}, first on {first})"
}

// Where the readings come from: the sample, or a file that is kept in this browser.
import ../readings/load { load }
import ../readings/notes { notes_about }
import ../readings/sample
import ../readings/season { Season }
import ./farm
import ./focus

const storage_key = "readings"
const most_megabytes = 30

// The name is none while the sample is showing.
pub var file_name: Text? = none
pub var warnings: List<Text> = []
pub var refusal: Text? = none

// Nothing is drawn until storage has answered, or the sample would flash before a kept file.
pub var is_ready = false

pub type Request = restore | open(List<File>) | use_sample

task restore_last_file { change(:restore) }

// One queue for all three means that the last request wins, however slow an earlier one is.
pub action change(request: Request) {
  queue if running

  match request {
    :restore => {
      if await Storage.get_file(storage_key) is :found(file) { _ = await open(file) }
      @is_ready = true
    }
    :open(files) => if files is [file] {
      if await open(file) { await keep(file) }
    } else if files.size > 1 {
      @refusal =
        "None of the {files.size} files was loaded. Join them into one file, or drop just one."
    }
    :use_sample => {
      show(sample.summer(), none, [])
      _ = await Storage.set_file(storage_key, none)
    }
  }
}

pub fn dismiss_refusal() { @refusal = none }

// Returns false, and leaves the readings as they were, if the file can't be used.
fn open(file: File) -> Bool {
  name = Files.name(file)
  if Files.size(file) > most_megabytes * 1_000_000 {
    return refuse(name, "It's over {most_megabytes} MB.")
  }

  // Excel may not save as UTF-8, but only signs such as ° are lost by reading it that way.
  bytes = await Files.read_bytes(file) else return refuse(name, "The browser couldn't read it.")
  loaded = load(bytes.utf8_lossy()) catch problem { return refuse(name, problem.reason) }
  show(loaded.season, name, notes_about(loaded))
  true
}

fn refuse(name: Str, reason: Str) -> Bool {
  @refusal = "{name} wasn't loaded. {reason}"
  false
}

fn keep(file: File) {
  if await Storage.set_file(storage_key, file) { return }

  // An older file mustn't come back in this one's place.
  _ = await Storage.set_file(storage_key, none)
  @warnings.push("This browser couldn't keep the file, so load it again next time.")
}

fn show(season: Season, name: Text?, notes: List<Text>) {
  farm.set_season(season)
  focus.start_over()
  (@file_name, @warnings, @refusal) = (name, notes, none)
}

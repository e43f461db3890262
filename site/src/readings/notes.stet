// Telling the person what was left out of their file.
import ../words
import ./load { Loaded, StuckProbe }
import ./season { Season }
import ./stuck

pub fn notes_about(loaded: Loaded) -> List<Text> {
  var notes = List<Text>()
  if not loaded.unused_columns.is_empty() {
    names = loaded.unused_columns.map(name => "“{name}”").join(", ")
    notes.push("Left out {names}. A probe's column needs a name like “temp 5 m” or “oxygen % 5 m”.")
  }

  if loaded.skipped_lines.first() is some(line) {
    rows = loaded.skipped_lines.size.with_noun("row", "rows")
    notes.push("Left out {rows} with no clear time, depth or columns, starting at line {line}.")
  }

  if loaded.bad_values > 0 {
    values = loaded.bad_values.with_noun("impossible value", "impossible values")
    notes.push("Treated {values} as missing.")
  }

  if not loaded.stuck_probes.is_empty() {
    probes = loaded.stuck_probes.map(probe => describe(probe, loaded.season)).join(", ")
    run = words.hours(stuck.shortest_run)
    notes.push("Treated as dead where a value didn't change for {run} or more: {probes}.")
  }

  notes
}

fn describe(probe: StuckProbe, season: Season) -> Text {
  first = words.moment(season, probe.first_hour - season.first_hour)
  "{probe.quantity.label} at {words.metres(probe.depth)} ({words.hours(probe.hours)}, first on {first})"
}

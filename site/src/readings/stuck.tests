import test_tabs
import ../helpers { deep_file, drop_file, figures, open_deep_farm, room_and_doubt, text_of }
import ./clock
import ./load { StuckProbe, load }
import ./notes { notes_about }
import ./oxygen_unit
import ./reader_helpers { hour_at, refusal, shown }

// A probe says one thing, or nothing, for some hours. The lengths add up to either side of 48.
table Length | hours: Int {
  one        | 1
  short_day  | 23
  day        | 24
  nearly     | 47
  two_days   | 48
}

// As oxygen, the low ones look like mg/L and the high ones like percent.
table Level   | hundredths: Int {
  low         | 800
  nearly_low  | 801
  high        | 3000
  nearly_high | 3001
}

data Stretch { level: Level?, length: Length }
type Stretches = List<Stretch> where it.size <= 8

const midnight = hour_at("2026-07-01T00:00:00+02:00")

// The probes at 5 m have these values. Beside them is one that goes to and fro from `beside`.
fn hourly_file(heat: [Int?], air: [Int?], beside: Int) -> Text {
  var text = "time,temp 5m,o2 5m,o2 9m\n"
  for hour in 0..heat.size {
    cells = [heat[hour], air[hour], some(beside + hour % 2)].map(
      value => value.map(hundredths => (F64(hundredths) / 100.0).to_fixed(2)) else ""
    )
    text.add("{clock.format("%F %H:%M", midnight + hour)},{cells.join(",")}\n")
  }

  text
}

// Blanks each value that is among 48 equal ones in a row, until there are none.
fn model_without_stuck(values: [Int?]) -> List<Int?> {
  hours = List.filled_by(values.size, hour => hour).filter(hour => values[hour] is not none)
  var kept: List<Int?> = values
  for from in 0..=hours.size - 48 {
    window = hours[from..from + 48]
    if window.all(hour => values[hour] == values[window[0]]) {
      for hour in window { kept[hour] = none }
    }
  }

  if kept == values { kept } else { model_without_stuck(kept) }
}

fn values_in(stretches: [Stretch]) -> List<Int?> {
  stretches.flat_map(each => List.filled(each.length.hours, each.level?.hundredths))
}

test "a probe loses just its stuck hours, and the file is read as if those were blank" (
  stretches: Stretches,
  is_beside_in_percent: Bool,
) {
  written = values_in(stretches) + [none]
  (heat, air) = (written, written.reversed())
  beside = if is_beside_in_percent { 9000 } else { 900 }
  text = hourly_file(heat, air, beside)
  blanked = hourly_file(model_without_stuck(heat), model_without_stuck(air), beside)
  expect refusal(text) == refusal(blanked)
  if refusal(text) != "none" { return }
  expect shown(text) == shown(blanked)
  hours = load(text).season.hours
  expect hours.map(hour => hour.temperature[0].reading.map(value => Int(value)))
    == model_without_stuck(heat)
  expect hours.map(hour => hour.oxygen[0].reading.map(value => Int(value)))
    == model_without_stuck(air)
}

fn stretch(level: Level?, length: Length) -> Stretch { Stretch { level, length } }

test "equal values on each side of a stuck run are one run, as they would be around blanks" {
  heat = values_in([
    stretch(:low, :day), stretch(:nearly_low, :two_days), stretch(:low, :day), stretch(:high, :one),
  ])
  loaded = load(hourly_file(heat, List.filled(97, none), 9000))
  expect loaded.season.hours.filter_map(hour => hour.temperature[0].reading) == [3000]
  expect loaded.stuck_probes
    == [StuckProbe { quantity: :temperature, depth: 50, hours: 96, first_hour: midnight }]
}

test "a stuck oxygen probe neither passes mg/L off as percent nor spoils a file in percent" {
  nothing: List<Int?> = List.filled(48, none)
  expect refusal(hourly_file(nothing, List.filled(48, 9999), 900).replace("o2", "o2 %"))
    == oxygen_unit.advice
  expect refusal(hourly_file(nothing, List.filled(48, 1), 9000)) == "none"
}

test "it's the hours' means that have to be equal, in the order of time" {
  rows = List.filled_by(48, i => "{clock.format("%F %H", midnight + i * 7 % 48)}")
  text = "time,depth,temp,o2\n"
    + rows.map(at => "{at}:00,1,12,90\n{at}:30,1,13,\n{at}:45,1,-999,\n").join("")
  expect load(text).stuck_probes.map(probe => (probe.hours, probe.first_hour))
    == [(48, midnight), (48, midnight)]
}

test "each stuck probe is named once, with the hours of all its runs and the first of them" {
  var text = "time,o2 2.5m,temp 9m,temp 1m"
  for hour in 0..120 {
    at = "2026-07-0{1 + hour / 24} {(hour % 24).zero_pad(2)}:00"
    air = if hour < 2 { 80 } else if hour < 60 { 81 } else if hour < 70 { 82 } else { 83 }
    text.add("\n{at},{air},{if hour < 30 { 12 } else { 11 }},12.{hour % 2}")
  }

  expect notes_about(load(text)) == [
    "Treated as dead where a value didn't change for 48 hours or more: "
      + "temperature at 9 m (90 hours, first on 2 Jul 06:00), "
      + "oxygen at 2.5 m (108 hours, first on 1 Jul 02:00).",
  ]
}

// Sixty hours at 1, 10 and 20 m. Each probe goes to and fro, except that the thermometer at 10 m
// says 13.0 in the first `frozen` hours, and nothing in the hour `blank`.
fn freezing_file(frozen: Int, blank: Int? = none) -> Text {
  hours = List.filled_by(60, hour => {
    (heat, air) = ("12.{hour % 2}", ",9{hour % 2}".repeat(3))
    middle: Text = if hour == blank { "" } else if hour < frozen { "13.0" } else { heat }
    "{heat},{middle},{heat}{air}"
  })

  deep_file("2026-07-01T00:00", hours.map(cells => cells[..]))
}

const note_on_48_hours = "Treated as dead where a value didn't change for 48 hours or more: temperature at 10 m (48 hours, first on 1 Jul 00:00)."

test "a probe that says the same for 48 hours is dead from the first of them, and not for 47"
    with test_tabs {
  tab = open_deep_farm(freezing_file(48))
  expect text_of(tab, "#count dd") == "12 h | 0 h | 48 h"
  tab.press_in("Timeline", "home")
  expect figures(tab, room_and_doubt) == "Undecided | 0–1 m | 796 m³ | 15,120 m³"
  expect text_of(tab, ".notice") == note_on_48_hours
  drop_file(tab, "47.csv", freezing_file(47))
  expect text_of(tab, "#count dd, .notice") == "60 h | 0 h | 0 h"
}

test "a blank hour neither breaks a stuck probe's run nor counts towards it" with test_tabs {
  tab = open_deep_farm(freezing_file(49, blank: 20))
  expect text_of(tab, "#count dd") == "11 h | 0 h | 49 h"
  expect text_of(tab, ".notice") == note_on_48_hours
  drop_file(tab, "47.csv", freezing_file(48, blank: 20))
  expect text_of(tab, "#count dd, .notice") == "59 h | 0 h | 1 h"
}

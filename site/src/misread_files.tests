// The whole page, with files whose readings could be taken from the wrong column, depth or hour.
import test_tabs { css }
import ./helpers { figures, go_to_hour, open_deep_farm, page_refusal, room, text_of, usual_names }

with test_tabs

const mark = "\u{feff}"
const first_export = "{usual_names}\n2026-07-01 10:00,12,12,12,90,90,90"

test "a join is refused at the line where a table with other columns starts" {
  set_time_limit(2m)
  rest = ",temp 10m,temp 20m,temp 30m,o2 10m,o2 20m,o2 30m\n2026-07-01 11:00,19,12,12,90,90,90"
  (file, line) = each(
    ("{mark}{first_export}\n{mark}time{rest}", 3),
    ("{first_export}\nLogged at{rest}", 3),
    ("{first_export}time{rest}", 2),
  )
  expect page_refusal(file)
    == "Line {line} starts a table with other columns. Give the whole file the same ones."
}

test "exports with the same columns are joined, though each has a byte-order mark" {
  tab = open_deep_farm(
    "{mark}{first_export}\n{mark}{usual_names}\n2026-07-01 11:00,19,19,12,90,90,90"
  )
  expect figures(tab, room) == "Crowded | 14.3–20 m | 4,536 m³"
  go_to_hour(tab, 0)
  expect figures(tab, room) == "Roomy | 0–20 m | 15,915 m³"
}

// One hour at 1, 10 and 20 m, with these two columns after the temperature.
fn with_two_columns(names: Str, cells: Str) -> Text {
  "Tid;Dybde;Temperatur;{names}\n"
    + [1, 10, 20].map(depth => "01.07.2026 10:00;{depth};12;{cells}\n").join("")
}

test "oxygen in mg/L is refused, though a column beside it is in percent" {
  name = each("Totalgassmetning (%)", "DO sensor battery (%)", "Oxygen alarm limit (%)")
  expect page_refusal(with_two_columns("Oksygen (mg/l);{name}", "3,5;101"))
    == "This page needs oxygen as percent saturation, and not in another unit such as mg/L."
}

test "plain saturation is oxygen, and total gas is named as left out" {
  plain = open_deep_farm(with_two_columns("Oksygen (mg/l);Metning (%)", "3,5;40"))
  expect figures(plain, room) == "Crowded | no known depth | 0 m³"
  gas = open_deep_farm(with_two_columns("Oksygen (%);Totalgassmetning (%)", "40;101"))
  expect figures(gas, room) == "Crowded | no known depth | 0 m³"
  expect text_of(gas, ".notice").starts_with("Left out “Totalgassmetning (%)”.")
}

test "a probe called DO or ODO is at the depth that it names, with or without spaces" {
  set_time_limit(2m)
  (names, deepest) = each(
    ("DO1m, DO10m, DO15m, DO20m", 20),
    ("ODO1m, ODO10m, ODO15m, ODO20m", 20),
    ("DO1m, DO10m, DO15m, Oxygen_DO20m", 20),
    ("DO1m, DO10m, DO15m, DO25m", 25),
  )
  file = "time, Temp1m, Temp10m, Temp20m, {names}\n2026-07-01 10:00, 12, 12, 12, 90, 90, 70, 20"
  tab = open_deep_farm(file.replace(", ", each(", ", ",")))
  expect figures(tab, room) == "Crowded | 0–15 m | 11,937 m³" and tab.count(css(".notice")) == 0
  expect text_of(tab, ".provenance span").ends_with("1 m to {deepest} m")
}

fn with_middle_probe(name: Str, oxygen: Int) -> Text {
  "Tid;Temp 1 m;Temp 10 m;Temp 20 m;Oksygen 1 m;{name};Oksygen 20 m\n01.07.2026 10:00;12;12;12;90;{oxygen};90"
}

test "a sensor's number isn't its depth" {
  set_time_limit(2m)
  name = each("Oksygen 2 målt på 10 m", "Oksygen 2 M3 10 m")
  expect figures(open_deep_farm(with_middle_probe(name, 90)), room) == "Roomy | 0–20 m | 15,915 m³"
  expect figures(open_deep_farm(with_middle_probe(name, 40)), room)
    == "Crowded | 0–4.6 m, 16–20 m | 6,844 m³"
}

test "a probe whose name gives two depths is refused" {
  expect page_refusal(with_middle_probe("Oksygen 2 m 10 m", 90))
    == "“Oksygen 2 m 10 m” doesn't give a clear depth. Write it like “Temp 0.5 m”."
}

// Four crowded hours from 04:00 on 1 July, whose times end in these ways.
fn four_hours(endings: [Text]) -> Text {
  usual_names
    + List.filled_by(4, i => "\n2026-07-01 0{4 + i}:00{endings[i]},12,12,12,40,40,40").join("")
}

test "hours that are written as ranges are refused, and one offset behind UTC is read" {
  expect page_refusal(four_hours(["-05:00", "-06:00", "-07:00", "-08:00"]))
    .contains("each row needs one time and not a range")
  tab = open_deep_farm(four_hours(List.filled(4, "-05:00")))
  expect text_of(tab, ".row-link") == "1 Jul 11:00 – 1 Jul 15:00"
}

test "a span that starts or ends in October's repeated hour says which of the two it is" {
  set_time_limit(2m)
  tab = open_deep_farm(
    "{usual_names}\n2026-10-25T00:00Z,12,12,12,40,40,40\n2026-10-25T01:00Z,12,12,12,90,90,90"
  )
  expect text_of(tab, ".row-link") == "25 Oct 02:00 CEST – 25 Oct 02:00 CET"
  expect text_of(tab, "#selection header p") == "25 Oct 02:00 CEST – 25 Oct 03:00 · 2 hours"
  for width in [320, 390, 601, 801, 900, 1141, 1300] {
    tab.resize(width, 800)
    (table, section) =
      (tab.bounding_box(css(".squeezes table")), tab.bounding_box(css(".squeezes")))
    expect table.width <= section.width and not tab.overflows_horizontally(css("html"))
    expect not tab.overflows_horizontally(css("#selection header p"))
  }
}

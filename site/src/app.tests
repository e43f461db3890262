import test_tabs { css, open_tab }
import time { Date }
import ./helpers {
  cold_box, drop_file, figures, fill_in, open_deep_farm, open_emptied_farm, open_small_farm,
  paste_records, room_and_crowding, squeezes, text_of,
}

with test_tabs

test "the page opens on the whole of the sample summer" {
  tab = open_tab("/")
  expect tab.texts(css(".time-axis span"))
    == ["1 Jun", "15 Jun", "1 Jul", "15 Jul", "1 Aug", "15 Aug", "1 Sep", "15 Sep"]
  expect tab.attribute(css(".water > svg"), "viewBox") == "0 0 2928 455"
}

// README.md has this file, these settings and these figures.
test "the first example works as it's written" {
  set_time_limit(2m)
  file = """
    time,temp 1m,temp 10m,temp 20m,temp 30m,o2 1m,o2 10m,o2 20m,o2 30m
    2026-07-01 10:00,14,13,12,11,95,90,85,80
    2026-07-01 11:00,18,15,12,11,95,90,85,80
    2026-07-01 12:00,20,16,12,11,95,90,85,80
    2026-07-01 13:00,15,13,12,11,95,90,85,80
    2026-07-01 14:00,15,,12,11,95,90,85,80
    """
  tab = open_tab("/")
  drop_file(tab, "pen.csv", file)
  for (label, typed) in [
    ("Number fish", "75000"),
    ("Mean weight kg", "4"),
    ("Top ring m round", "100"),
    ("Straight wall m down", "20"),
    ("Taper below it m down", "0"),
  ] {
    fill_in(tab, label, typed)
  }

  expect text_of(tab, "#needs") == "300.0 tonnes of fish need 12,000 m³ of comfortable water."
  expect text_of(tab, ".headline h2")
    == "The fish were crowded for at least 2 hours, in one squeeze."
  expect text_of(tab, "#count dd, .notice") == "2 h | 2 h | 1 h"
  expect figures(tab, [:time] + room_and_crowding)
    == "1 Jul 12:00 | Crowded | 10–20 m | 7,958 m³ | 0 m³ | 37.7 kg/m³"
  expect squeezes(tab, [:period, :cause, :net, :harvest])
    == ["1 Jul 11:00 – 1 Jul 13:00 | Warm water | 25.5 m | 25,265 fish (101.1 t)"]
  tab.type("Extra depth", "55")
  expect text_of(tab, "#chart-grip") == "Net to 25.5 m" and squeezes(tab, [:trial]) == ["Gone"]
}

test "nothing is cut off, and the chart holds still when hours are selected or the net is moved" {
  set_time_limit(2m)
  tab = open_tab("/")
  tab.resize(each(360, 768, 801, 900, 1000, 1300, 1501), 800)
  gap = tab.bounding_box(css(".water")).y - tab.bounding_box(css("h1")).y
  tab.press_in("Timeline", "shift+end")
  tab.type("Extra depth", "200")
  expect tab.bounding_box(css(".water")).y - tab.bounding_box(css("h1")).y == gap
  expect not tab.overflows_horizontally(css("html"))
  expect not tab.overflows_horizontally(css("#count"))
  expect tab.bounding_box(css(".squeezes table")).width <= tab.bounding_box(css("main")).width
}

test "every tooltip is on something that the keyboard can reach" {
  tab = open_small_farm()
  tab.press_in("Timeline", "shift+right")
  tab.type("Extra depth", "50")
  tips = tab.count(css("[data-tip]"))
  expect tips > 0 and tab.count(css("button[data-tip], [tabindex='0'][data-tip]")) == tips
}

test "no run of clicks and keys breaks the page" {
  set_time_limit(5m)
  tab = open_small_farm()
  tab.run_random_steps(150)
}

// An hour of 12 °C and 90% at each of these depths.
fn cool_hour(depths: [Int]) -> Text {
  "time,depth,temp,o2\n" + depths.map(depth => "2026-07-01 10:00,{depth},12,90\n").join("")
}

test "the middle of a gap of over 10 m between sensors is unknown" {
  tab = open_deep_farm(cool_hour([1, 20]))

  // Geometry gives 8,753.52 m³, but each of the 110 layers is rounded down to 79,577 litres.
  expect figures(tab, room_and_crowding)
    == "Undecided | 0–6 m, 15–20 m | 8,753 m³ | 7,162 m³ | 18.8 to 34.3 kg/m³"
  drop_file(tab, "near.csv", cool_hour([1, 12, 20]))
  expect figures(tab, room_and_crowding)
    == "Roomy | 0–6 m, 7–20 m | 15,120 m³ | 796 m³ | 18.8 to 19.8 kg/m³"
  drop_file(tab, "nearer.csv", cool_hour([1, 11, 20]))
  expect figures(tab, room_and_crowding) == "Roomy | 0–20 m | 15,915 m³ | 0 m³ | 18.8 kg/m³"
}

// 400 days from 80 probes, in which every tenth hour is too warm all the way down.
fn largest_file() -> Text {
  depths = List.filled_by(40, i => 2 * i + 1)
  var text = "time," + depths.map(depth => "temp {depth}m,o2 {depth}m").join(",")
  start = time.parse("2026-06-01T00:00:00+02:00") else panic("it's a time")
  for hour in 0..400 * 24 {
    heat = if hour % 10 == 0 { 19.5 } else { 12.5 }
    text.add("\n{start + 1h * hour}" + ",{heat},9{hour % 2}".repeat(40))
  }

  text
}

test "the largest season is counted in full" {
  set_time_limit(3m)
  tab = open_tab("/")
  drop_file(tab, "long.csv", largest_file())
  expect text_of(tab, "#count dd") == "8,640 h | 960 h | 0 h"
  tab.type("Extra depth", "100")
  expect text_of(tab, ".trial p") == "With 10 m more wall, of 960 squeezes: 960 no shorter."
  tab.type("Slide the temperature limit", "20")
  expect text_of(tab, ".headline h2") == "The fish had room in every hour."

  // Now only the cold limit can be met, and the warm hours aren't cold enough for it.
  tab.click(cold_box)
  fill_in(tab, "Cold up to °C", "12.5")
  tab.type("Slide the oxygen limit", "95")
  expect text_of(tab, "#count dd") == "8,640 h → 8,640 h | 960 h → 960 h | 0 h → 0 h"
}

test "the largest season takes the most records of the heaviest fish, and they fit a phone" {
  set_time_limit(4m)
  tab = open_tab("/")
  tab.resize(320, 700)
  drop_file(tab, "long.csv", largest_file())
  tab.click("Add stock records")

  // The pen is empty on every second day.
  first_day = Date { year: 2026, month: 6, day: 1 }.day_number()
  lines = List.filled_by(
    400,
    day => "{Date.from_day_number(first_day + day)};{5_000_000 * (1 - day % 2)};20",
  )
  paste_records(tab, lines.join("\n"))
  expect not tab.overflows_horizontally(css(".records"))
  expect tab.bounding_box(css(".records table")).width <= tab.bounding_box(css(".records")).width
  tab.click("Close")

  // The day with 25 hours has fish, and so does the one with 23.
  expect text_of(tab, "#count dd, #no-fish, .notice")
    == "4,800 h | 4,800 h | 0 h | Roomy includes 4,800 h with no fish."
  tab.type("Extra depth", "100")
  expect text_of(tab, ".trial p") == "With 10 m more wall, of 200 squeezes: 200 no shorter."
  expect not tab.overflows_horizontally(css("html"))
}

test "the chart holds still whether or not a selection has hours with no fish" {
  set_time_limit(2m)
  tab = open_emptied_farm()
  tab.resize(each(360, 1300), 800)
  gap = tab.bounding_box(css(".water")).y - tab.bounding_box(css("h1")).y
  for key in ["home", "shift+right"] { tab.press_in("Timeline", key) }
  expect text_of(tab, "#no-fish") == "Roomy includes 0 h with no fish."
  expect tab.bounding_box(css(".water")).y - tab.bounding_box(css("h1")).y == gap
}

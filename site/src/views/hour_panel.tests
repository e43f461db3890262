import test_tabs { css, wait }
import ../helpers {
  Figure, cold_box, deep_file, drop_file, figures, fill_in, open_cold_farm, open_deep_farm,
  open_small_farm, path_of, room_and_crowding, squeezes, text_of, x_of,
}

with test_tabs

const whole_hour: List<Figure> = [:time] + room_and_crowding

test "the page opens on the worst hour of the longest squeeze" {
  expect figures(open_small_farm(".X.wWw."), whole_hour)
    == "1 Jul 04:00 | Crowded | 7–10 m | 2,387 m³ | 0 m³ | 41.9 kg/m³"
}

test "each hour shows its own figures and readings" {
  tab = open_small_farm(".?bX")
  tab.press_in("Timeline", "home")
  expect figures(tab, whole_hour) == "1 Jul 00:00 | Roomy | 0–10 m | 7,958 m³ | 0 m³ | 12.6 kg/m³"
  tab.press("right")
  expect figures(tab, whole_hour)
    == "1 Jul 01:00 | Undecided | 8–10 m | 1,592 m³ | 6,366 m³ | 12.6 to 62.8 kg/m³"
  expect text_of(tab, ".pen .dead") == "dead | dead"
  tab.press("right")
  expect figures(tab, whole_hour)
    == "1 Jul 02:00 | Crowded | no known depth | 0 m³ | 0 m³ | no room"
  expect text_of(tab, ".reading text")
    == "19.0° | 90% | 18.0° | 75% | 14.0° | 55% | 12.0° | 55% | 12.0° | 55%"
  expect text_of(tab, ".too-warm") == "19.0° | 18.0°"
  expect text_of(tab, ".too-low") == "55% | 55% | 55%"
  expect tab.count(css(".fish.faint")) == tab.count(css(".fish"))
}

test "the picture has the net's shape, and the hour's water, to the depth scale" {
  // A net of 12.5 m gives a scale of 34 m, which is a pixel for each layer.
  tab = open_small_farm("w")
  fill_in(tab, "Taper below it m down", "2.5")
  fill_in(tab, "Bottom ring m round", "25")
  expect path_of(tab, ".pen .net") == "M8 0V100L68 125H108L168 100V0"
  expect tab.attribute(css(".pen .coat-warm"), "height") == "60"
  expect tab.attribute(css(".pen .coat-blank"), "y") == "170"
}

test "the pointer previews an hour, and a click keeps it" {
  tab = open_small_farm()
  tab.point_at(css("#timeline"), x_of(tab, 30), 30.0)
  expect text_of(tab, ".hour h2") == "2 Jul 06:00"
  tab.hover(css("h1"))
  expect text_of(tab, ".hour h2") == "1 Jul 08:00"
  tab.point_at(css("#timeline"), x_of(tab, 20), 30.0)
  tab.pointer_down()
  tab.pointer_up()
  tab.hover(css("h1"))
  expect text_of(tab, ".hour h2") == "1 Jul 20:00"
}

test "playing pauses, stops at the end, and starts again from the beginning" {
  tab = open_small_farm("w.......")
  tab.click("Play")
  wait(900ms)
  tab.click("Pause")
  wait(1s)
  expect text_of(tab, ".hour h2") == "1 Jul 03:00"
  tab.click("Play")
  wait(3s)
  expect text_of(tab, ".hour h2") == "1 Jul 07:00"
  tab.click("Play")
  expect text_of(tab, ".hour h2") == "1 Jul 00:00"
}

test "an hour with no known room is at least as crowded as all of its doubt would make it" {
  tab = open_small_farm("?")
  fill_in(tab, "Straight wall m down", "8")
  expect figures(tab, whole_hour)
    == "1 Jul 00:00 | Undecided | no known depth | 0 m³ | 6,366 m³ | 15.7 kg/m³ or more"
}

test "a sliver of room is over 1,000 kg/m³, and with water in doubt only the least is given" {
  tab = open_deep_farm(deep_file("2026-07-01T10:00", ["20,20,15.96,90,90,90"]))
  expect figures(tab, room_and_crowding) == "Crowded | 19.9–20 m | 80 m³ | 0 m³ | over 1,000 kg/m³"
  expect squeezes(tab, [:harvest]) == ["74,503 fish (298.0 t)"]
  drop_file(tab, "doubt.csv", deep_file("2026-07-01T10:00", ["12,20,15.96,,90,90"]))
  expect figures(tab, room_and_crowding)
    == "Crowded | 19.9–20 m | 80 m³ | 4,377 m³ | 67.3 kg/m³ or more"
  expect squeezes(tab, [:harvest]) == ["74,503 fish (298.0 t) or fewer"]
}

test "crowding is a range only while its upper end is under 999 kg/m³" {
  sliver = Room { comfortable: 1000, possible: 9000 }
  stock = Stock { fish: 9989, grams_each: 100, most_per_litre: 25 }
  expect crowding(sliver, stock) == "99.9 to 998.9 kg/m³"
  expect crowding(sliver, Stock { ..stock, fish: 9990 }) == "99.9 kg/m³ or more"
}

test "the hour's verdict is for the net that is drawn, and says so" {
  tab = open_small_farm("w")
  tab.type("Extra depth", "15")
  expect text_of(tab, ".verdict").starts_with("Roomy")
  expect text_of(tab, ".verdict small") == "with the deeper net"
}

test "a reading that is exactly on its limit isn't marked" {
  tab = open_small_farm("b")
  fill_in(tab, "Warmest °C", "18")
  fill_in(tab, "Least oxygen % sat.", "75")
  expect text_of(tab, ".too-warm") == "19.0°"
  expect text_of(tab, ".too-low") == "55% | 55% | 55%"
}

test "a reading that is just beyond its limit is marked, however it's rounded" {
  tab = open_deep_farm(deep_file("2026-07-01T10:00", ["16.04,16.04,16.04,69.99,69.99,69.99"]))
  expect text_of(tab, ".reading .too-warm") == "16.0° | 16.0° | 16.0°"
  expect text_of(tab, ".reading .too-low") == "69% | 69% | 69%"
  expect squeezes(tab, [:cause]) == ["Both"]
}

test "an oxygen reading is marked by the limit for the temperature at its depth" {
  tab = open_cold_farm(["12.01,12,10,60,61,54"])
  expect text_of(tab, ".too-low") == "60% | 54%"
  tab.click(cold_box)
  expect text_of(tab, ".too-low") == "60% | 61% | 54%"
  tab.click(cold_box)

  // It's 13 °C at 3 m and 11 °C at 7 m, and the temperature at 15 m is unknown.
  names = "time,temp 1m,temp 9m,temp 15m,o2 3m,o2 7m,o2 15m"
  drop_file(tab, "apart.csv", "{names}\n2026-07-01 10:00,14,10,,60,61,62")
  expect text_of(tab, ".too-low") == "60%"
}

import test_tabs { css, open_tab }
import ../helpers {
  SqueezeColumn, drop_file, fill_in, in_view, logger_file, open_deep_farm, open_emptied_farm,
  open_growing_farm, open_small_farm, open_thinned_farm, squeezes, store_records, text_of,
}

with test_tabs

const ranking: List<SqueezeColumn> = [:rank, :period, :length, :worst, :cause]

test "the squeezes are ranked by length, with their worst hour and their cause" {
  expect squeezes(open_small_farm(), ranking) == [
    "1 | 1 Jul 08:00 – 1 Jul 13:00 | at least 5 hours | 62.8 kg/m³ or more | Low oxygen",
    "2 | 1 Jul 02:00 – 1 Jul 05:00 | 3 hours | 41.9 kg/m³ | Warm water",
    "3 | 2 Jul 04:00 – 2 Jul 06:00 | at least 2 hours | no room | Both",
    "4 | 1 Jul 20:00 – 1 Jul 21:00 | 1 hour | no room | Warm water",
  ]
}

test "choosing a squeeze selects it, zooms to it and shows its worst hour" {
  tab = open_small_farm()
  tab.click("1 Jul 02:00 – 1 Jul 05:00")
  expect text_of(tab, "#count dd, .hour h2") == "0 h | 3 h | 0 h | 1 Jul 04:00"
  expect in_view(tab) == (0, 41)
}

test "the table can be put in order of time or crowding, and keeps its ranks" {
  tab = open_small_farm()
  tab.click("When")
  expect squeezes(tab, [:rank]) == ["2", "1", "4", "3"]
  tab.click("At its worst")
  expect squeezes(tab, [:worst]) == ["41.9 kg/m³", "62.8 kg/m³ or more", "no room", "no room"]
}

test "a season without squeezes says so, and a net that is too small is blamed" {
  tab = open_small_farm("..?")
  expect tab.is_visible("No hour is known to be crowded. Try stricter limits or heavier fish.")
  fill_in(tab, "Mean weight kg", "8")

  // The last hour is crowded even if all of its unknown water was comfortable.
  expect squeezes(tab, ranking)
    == ["1 | 1 Jul 00:00 – 1 Jul 03:00 | at least 3 hours | 25.1 kg/m³ or more | Too many fish"]
}

test "a shorter file replaces the rows" {
  tab = open_small_farm()
  drop_file(tab, "short.csv", logger_file(".o."))
  expect squeezes(tab, ranking)
    == ["1 | 1 Jul 01:00 – 1 Jul 02:00 | 1 hour | 62.8 kg/m³ | Low oxygen"]
}

test "each squeeze says what the deeper net does to it, and how deep a net would end it" {
  // Under the last squeeze's warm water, only 14 to 17 m is known to be comfortable.
  tab = open_small_farm("oooo.wWw.ww.X")
  expect squeezes(tab, [:net, :trial])[0] == "the sensors can't tell | Drag the net to see"
  tab.type("Extra depth", "15")
  expect squeezes(tab, [:net, :trial]) == [
    "the sensors can't tell | No shorter 4 h crowded",
    "12.5 m | Shorter 1 h crowded",
    "11.5 m | Gone",
    "the sensors can't tell | No shorter 1 h crowded",
  ]
  expect squeezes(tab, [:worst])[..3] == [
    "62.8 kg/m³ or more → 62.8 kg/m³ or more",
    "41.9 kg/m³ → 27.9 kg/m³",
    "31.4 kg/m³ → 22.8 kg/m³",
  ]

  // Below 17 m no sensor reaches, so a net that goes there earns doubt and not credit.
  tab.type("Extra depth", "110")
  expect squeezes(tab, [:trial])
    == ["Uncertain 4 h undecided", "Gone", "Gone", "Uncertain 1 h undecided"]
  expect text_of(tab, ".trial p") == "With 11 m more wall, of 4 squeezes: 2 gone, 2 uncertain."
}

test "the first and the last of the deeper nets are both tried, and none beyond them" {
  // The fish need 5.03 m. The water cools by a degree in 2 m, so every other hour is too warm down
  // to 5.2, 17.2, 24.7 and 25.2 m.
  var text = "time,depth,temp,o2\n"
  for hour, surface in [18.6, 18.0, 24.6, 18.0, 28.35, 18.0, 28.6] {
    for depth in 0..=40 by 10 {
      text.add("2026-07-01 0{hour}:00,{depth},{(surface - F64(depth) / 2.0).to_fixed(2)},90\n")
    }
  }

  tab = open_small_farm()
  drop_file(tab, "deep.csv", text)
  expect squeezes(tab, [:net]) == ["10.5 m", "22.5 m", "30 m", "none up to 30 m"]

  // Dragging the net to the depth that is named ends the squeeze, and half a metre less doesn't.
  tab.type("Extra depth", "195")
  expect squeezes(tab, [:trial])[2] == "No shorter 1 h crowded"
  tab.type("Extra depth", "200")
  expect squeezes(tab, [:trial]) == ["Gone", "Gone", "Gone", "No shorter 1 h crowded"]
}

test "a squeeze's length and cause are those of the net as built, whatever is being tried" {
  // In a net of 30 m, the undecided hour would be roomy, and heavier fish would fit.
  tab = open_small_farm(".ww?.oo.")
  tab.type("Extra depth", "200")
  expect squeezes(tab, [:length]) == ["at least 2 hours", "2 hours"]
  fill_in(tab, "Mean weight kg", "8")
  expect squeezes(tab, [:cause]) == ["Too many fish"]
}

test "a deeper net isn't ruled out where no sensor reaches" {
  // It's too warm down to 14 m and comfortable to 17 m, and nothing is known below that.
  expect squeezes(open_small_farm(".X."), [:net]) == ["the sensors can't tell"]
}

test "every net is ruled out just when the deepest leaves an hour that is known to be crowded" {
  set_time_limit(2m)
  tab = open_small_farm(each("w", "X", "o", "b", "f", "g", "wb", "Xo"))
  tab.type("Extra depth", "200")

  // These need 5, 14 and 19 m of water, and 13 m of the deepest net is below the sensors.
  for kilograms in ["4", "11", "15"] {
    fill_in(tab, "Mean weight kg", kilograms)
    row = squeezes(tab, [:net, :trial])[0]
    expect row.starts_with("none") == row.contains("h crowded")
  }
}

test "a squeeze that may be longer may have been worse" {
  // With its sensor alive, the third hour might have had no room at all.
  tab = open_small_farm(".ww?.")
  expect squeezes(tab, [:length, :worst]) == ["at least 2 hours | 31.4 kg/m³ or more"]

  // In this net the third hour is roomy, but it may still be the tightest.
  tab.type("Extra depth", "40")
  expect squeezes(tab, [:worst]) == ["31.4 kg/m³ or more → 15.7 kg/m³ or more"]
}

test "on a phone, each figure on a squeeze's card has its label" {
  tab = open_tab("/")
  tab.resize(390, 800)
  expect text_of(tab, ".squeezes tbody tr:nth-child(2) td")
    == "Rank 2 | When 12 Jul 10:00 – 22 Jul 02:00 | Length 9 days 16 hours | At its worst 63.8 kg/m³ | "
      + "Cause Warm water | Gone with a net of 29.5 m | With a deeper net Drag the net to see | "
      + "Gone with a harvest of 91,188 fish (273.6 t)"

  // Each label is to the left of its figure, and on its line.
  for pair in tab.bounding_boxes(css(".squeezes tr:nth-child(2) .card-line > *")).chunks(2) {
    expect pair[0].x + pair[0].width <= pair[1].x and (pair[0].y - pair[1].y).abs() < 8.0
  }
}

test "at any width, a figure is under its column's heading or has those words beside it" {
  set_time_limit(2m)
  tab = open_small_farm(".ww.")
  tab.type("Extra depth", "15")
  tab.resize(1300, 800)
  (headings, figures) = (tab.texts(css(".squeezes th")), tab.texts(css(".squeezes td")))
  expect headings[6] == "With a net of 11.5 m" and figures.size == 8

  // The table turns into cards between 800 and 801.
  for width in [320, 390, 601, 768, 800, 801, 900] {
    tab.resize(width, 800)
    cells = tab.bounding_boxes(css(".squeezes td"))
    is_card = cells[6].y > cells[0].y
    expect tab.texts(css(".squeezes td"))
      == List.filled_by(8, i => if is_card { "{headings[i]} {figures[i]}" } else { figures[i] })
  }
}

test "a harvest is enough for the fish at their heaviest, and is weighed in the first hour" {
  expect squeezes(open_growing_farm(), [:harvest]) == ["3,893 fish (15.5 t)"]
  expect squeezes(open_emptied_farm(), [:harvest]) == ["3,777 fish (15.0 t)"]
}

test "a deeper net needs a smaller harvest, but its unknown water earns no credit" {
  tab = open_thinned_farm()
  expect squeezes(tab, [:harvest]) == ["40,265 fish (161.1 t)"]
  tab.type("Extra depth", "10")
  expect squeezes(tab, [:harvest]) == ["40,265 fish (161.1 t) → 35,291 fish (141.2 t)"]
  tab.type("Extra depth", "50")
  expect squeezes(tab, [:harvest]) == ["40,265 fish (161.1 t) → 35,291 fish (141.2 t) or fewer"]
}

test "a dead sensor may hide a smaller harvest, and with no known room it's all the fish" {
  names = "time,temp 1m,temp 10m,temp 15m,temp 20m,o2 1m,o2 10m,o2 15m,o2 20m\n2026-07-01 10:00"
  tab = open_deep_farm("{names},20,16,12,,90,90,90,90")
  expect squeezes(tab, [:harvest]) == ["50,133 fish (200.5 t) or fewer"]
  drop_file(tab, "warm.csv", "{names},20,20,20,20,90,90,90,90")
  expect squeezes(tab, [:harvest]) == ["all the fish"]
  drop_file(tab, "doubt.csv", "{names},20,20,20,,90,90,90,90")
  expect squeezes(tab, [:harvest]) == ["all the fish or fewer"]
}

test "the sample's squeezes have their harvests, as built and in a deeper net" {
  tab = open_tab("/")
  expect text_of(tab, "#count dd") == "2,056 h | 803 h | 69 h"
  expect squeezes(tab, [:harvest])[..2] == ["109,283 fish (327.8 t)", "91,188 fish (273.6 t)"]
  tab.type("Extra depth", "55")
  expect squeezes(tab, [:harvest])[..2]
    == ["109,283 fish (327.8 t) → 61,011 fish (183.0 t)", "91,188 fish (273.6 t) → none needed"]
}

test "harvests sort by their fish with “all the fish” last, and worst hours by their own kg/m³" {
  // The last squeeze has the fewest fish, and the one before it has less water than the first.
  tab = open_small_farm("w.W.....................o.X")
  store_records(tab, ["2026-07-01 25000 4", "2026-07-02 10000 4"])
  tab.click("Gone with a harvest of")
  expect squeezes(tab, [:harvest])
    == ["53 fish (0.2 t)", "5,106 fish (20.4 t)", "10,080 fish (40.3 t)", "all the fish"]
  tab.click("At its worst")
  expect squeezes(tab, [:worst]) == ["25.1 kg/m³", "31.4 kg/m³ or more", "41.9 kg/m³", "no room"]
}

// The page with a stock that changes.
import test_tabs { css, open_tab }
import ../helpers {
  Figure, SqueezeColumn, cool, deep_file, figures, go_to_hour, open_deep_farm, open_emptied_farm,
  open_growing_farm, open_small_farm, open_thinned_farm, squeezes, store_records, text_of,
}

with test_tabs

const hour_and_stock: List<Figure> = [:time, :verdict, :crowding, :fish, :tonnes]
const story: List<SqueezeColumn> = [:period, :length, :worst, :cause, :net]

test "fish that outgrow the net are crowded from the hour in which they do" {
  tab = open_growing_farm()
  expect text_of(tab, "#count dd, #no-fish, .notice") == "16 h | 56 h | 0 h"
  go_to_hour(tab, 15)
  expect figures(tab, hour_and_stock)
    == "1 Jul 15:00 | Roomy | 25.0 kg/m³ | 100,000 of 3.975 kg | 397.5 tonnes"
  tab.press("right")
  expect figures(tab, hour_and_stock)
    == "1 Jul 16:00 | Crowded | 25.0 kg/m³ | 100,000 of 3.980 kg | 398.0 tonnes"
  tab.click("Download")
  expect tab.downloads()[0].text().lines()[17]
    == "2026-07-01T16:00+02:00,crowded,15915,0,25.0,25.0,100000,3.980"
  expect squeezes(tab, story)[0]
    == "1 Jul 16:00 – 4 Jul 00:00 | at least 2 days 8 hours | 26.0 kg/m³ or more | Too many fish | 21 m"

  // Half a metre more holds fish of up to 4.078 kg, which they pass on 2 Jul at 12:00.
  tab.type("Extra depth", "5")
  expect text_of(tab, "#count dd") == "16 h → 36 h | 56 h → 36 h | 0 h → 0 h"
}

test "the settings say that records are in use, and speak of the heaviest hour" {
  tab = open_emptied_farm()
  expect tab.texts(css("#in-use, #needs, #holds")) == [
    "Using 2 stock records instead of Number and Mean weight.",
    "In the heaviest hour (2 Jul 23:00), 413.5 tonnes of fish need 16,540 m³ of comfortable water.",
    "It's 20 m deep and holds 15,915 m³. Spread through all of it, the fish are at 26.0 kg/m³ in the heaviest hour.",
  ]
  expect not tab.is_visible("Number fish") and not tab.is_visible("Mean weight kg")
  store_records(tab, [])
  expect tab.is_visible("Number fish") and tab.is_visible("Mean weight kg")
}

test "an hour with no fish is roomy, though every sensor is dead" {
  tab = open_emptied_farm()
  expect text_of(tab, "#count dd, #no-fish")
    == "40 h | 32 h | 0 h | Roomy includes 24 h with no fish."
  expect squeezes(tab, story)[0]
    == "1 Jul 16:00 – 3 Jul 00:00 | 32 hours | 26.0 kg/m³ | Too many fish | 21 m"
  expect figures(tab, hour_and_stock)
    == "2 Jul 23:00 | Crowded | 26.0 kg/m³ | 100,000 of 4.135 kg | 413.5 tonnes"
  expect tab.count(css(".fish")) > 0
  for _ in 0..2 { tab.press_in("Timeline", "shift+right") }
  expect figures(tab, hour_and_stock)
    == "3 Jul 01:00 | Roomy | no fish | 0 of 4.140 kg | 0.0 tonnes"
  expect tab.count(css(".fish")) == 0
  expect text_of(tab, "#count dd, #no-fish") == "2 h | 1 h | 0 h | Roomy includes 2 h with no fish."
  tab.click("Download")
  expect tab.downloads()[0].text().lines()[2]
    == "2026-07-03T00:00+02:00,roomy,0,15915,0.0,0.0,0,4.140"
}

test "a pen that is empty all season is roomy even where no water is comfortable" {
  tab = open_small_farm("X?.")
  store_records(tab, ["2026-07-01 0 4"])
  expect figures(tab, hour_and_stock)
    == "1 Jul 00:00 | Roomy | no fish | 0 of 4.000 kg | 0.0 tonnes"
  expect text_of(tab, "#count dd, #needs, #holds")
    == "3 h | 0 h | 0 h | There are no fish in any hour of these readings. | It's 10 m deep and holds 7,958 m³."
}

test "a squeeze's worst hour has the most kg/m³, and needn't have the least water" {
  tab = open_thinned_farm()
  expect squeezes(tab, story)[0]
    .starts_with("1 Jul 23:00 – 2 Jul 01:00 | 2 hours | 45.2 kg/m³ | Warm water")
  go_to_hour(tab, 0)
  tab.click("1 Jul 23:00 – 2 Jul 01:00")
  expect figures(tab, hour_and_stock)
    == "1 Jul 23:00 | Crowded | 45.2 kg/m³ | 90,000 of 4.000 kg | 360.0 tonnes"
}

test "the fish are the cause if they overfill the net in any hour of a squeeze" {
  expect squeezes(open_thinned_farm(fish_at_first: 100_000), story)[0].starts_with(
    "1 Jul 22:00 – 2 Jul 01:00 | at least 3 hours | 50.3 kg/m³ or more | Too many fish"
  )
}

test "records start at Norwegian midnight, and the day that the clocks go back has 25 hours" {
  tab = open_deep_farm(deep_file("2026-10-24T22:00", cool(53)))
  store_records(tab, ["2026-10-25 50000 4", "2026-10-26 40000 4.25"])
  for (hour, shown) in [
    (0, "24 Oct 22:00 | 50,000 of 4.000 kg"),
    (15, "25 Oct 12:00 | 50,000 of 4.130 kg"),
    (26, "25 Oct 23:00 | 50,000 of 4.240 kg"),
    (27, "26 Oct 00:00 | 40,000 of 4.250 kg"),
  ] {
    go_to_hour(tab, hour)
    expect figures(tab, [:time, :fish]) == shown
  }

  expect text_of(tab, ".notice")
    == "The nearest stock record is used for 4 hours of readings before the first record's date or after the last's."
}

test "half a gram goes up, and records may be at the ends of the calendar" {
  tab = open_small_farm("..")
  go_to_hour(tab, 1)
  store_records(tab, ["2026-07-01 1000 3", "2026-07-02 1000 3.012"])
  expect figures(tab, [:fish, :tonnes]) == "1,000 of 3.001 kg | 3.0 tonnes"
  store_records(tab, ["0000-01-01 5000000 10", "9999-12-31 0 20"])
  expect text_of(tab, "#hour-stock dd, .notice") == "5,000,000 of 12.026 kg | 60130.0 tonnes"
}

test "the sample is followed through growth, deaths and two harvests" {
  tab = open_tab("/")
  store_records(tab, [
    "2026-06-01 160000 2",
    "2026-07-15 157000 2.8",
    "2026-08-12 90000 3.4",
    "2026-09-13 0 4.1",
  ])
  expect text_of(tab, "#count dd, #no-fish")
    == "2,131 h | 722 h | 75 h | Roomy includes 432 h with no fish."
  expect text_of(tab, ".notice").contains(" 408 hours ")
  expect squeezes(tab, story)[0]
    .starts_with("4 Aug 08:00 – 19 Aug 22:00 | 15 days 14 hours | 77.3 kg/m³ |")
  expect figures(tab, hour_and_stock)
    == "11 Aug 14:00 | Crowded | 77.3 kg/m³ | 157,000 of 3.391 kg | 532.4 tonnes"
}

// The whole page, where less oxygen will do in cold water.
import test_tabs { BrowserTab, css, open_tab }
import ./helpers {
  SqueezeColumn, cold_box, figures, fill_in, go_to_hour, open_cold_farm, room_and_doubt, squeezes,
  store_records, text_of,
}

with test_tabs

fn key(tab: BrowserTab) -> Text { text_of(tab, ".legend li:nth-child(3)") }

const remedies: List<SqueezeColumn> = [:length, :cause, :net, :harvest]

fn verdicts(tab: BrowserTab, hours: Size) -> List<Text> {
  List.filled_by(hours, hour => {
    go_to_hour(tab, hour)
    text_of(tab, ".verdict")
  })
}

test "cold water with 60% oxygen is room only while the box is ticked" {
  tab = open_cold_farm(["11,11,11,60,60,60"])
  expect figures(tab, room_and_doubt) == "Roomy | 0–20 m | 15,915 m³ | 0 m³"
  expect key(tab) == "Oxygen below 70% (55% up to 12.0 °C)"
  tab.click("Download")
  expect tab.downloads()[0].text().lines()[1]
    == "2026-07-01T23:00+02:00,roomy,15915,0,18.8,18.8,75000,4.000"
  tab.click(cold_box)
  expect figures(tab, room_and_doubt) == "Crowded | no known depth | 0 m³ | 0 m³"
  expect key(tab) == "Oxygen below 70%"
}

test "exactly on a limit meets it, and a hundredth beyond doesn't" {
  tab = open_cold_farm([
    "12.00,12.00,12.00,55,55,55",
    "12.01,12.01,12.01,55,55,55",
    "12.00,12.00,12.00,54.99,54.99,54.99",
    "12.01,12.01,12.01,70,70,70",
  ])
  expect verdicts(tab, 4) == ["Roomy", "Crowded", "Crowded", "Roomy"]
  expect squeezes(tab, remedies) == ["2 hours | Low oxygen | the sensors can't tell | all the fish"]
}

test "each layer goes by its own temperature" {
  tab = open_cold_farm(["14,14,10,60,60,60"])
  expect figures(tab, room_and_doubt) == "Crowded | 15–20 m | 3,979 m³ | 0 m³"
  expect squeezes(tab, remedies)[0].ends_with("| 50,133 fish (200.5 t)")
  expect text_of(tab, ".reading:has(.too-low) text") == "14.0° | 60% | 14.0° | 60%"
  fill_in(tab, "Cold up to °C", "13")
  expect figures(tab, room_and_doubt) == "Crowded | 12.5–20 m | 5,968 m³ | 0 m³"
  expect squeezes(tab, remedies)[0].ends_with("| 37,699 fish (150.8 t)")
}

test "cold water never needs more oxygen than warm" {
  tab = open_cold_farm(["11,11,11,52,52,52"])
  fill_in(tab, "Least oxygen % sat.", "50")
  expect text_of(tab, ".verdict, .too-low") == "Roomy" and key(tab) == "Oxygen below 50%"
}

test "Warmest still applies to water that counts as cold" {
  tab = open_cold_farm(["17,17,17,60,60,60"])
  fill_in(tab, "Cold up to °C", "18")
  expect figures(tab, room_and_doubt) == "Crowded | no known depth | 0 m³ | 0 m³"
  expect text_of(tab, ".cause") == "Warm water"
  tab.click(cold_box)
  expect text_of(tab, ".cause") == "Both"
}

test "with dead thermometers, oxygen between the two limits leaves the hour undecided" {
  tab = open_cold_farm([",,,55,55,69", ",,,54,54,54", "14,14,14,60,60,60"])
  expect verdicts(tab, 3) == ["Undecided", "Crowded", "Crowded"]
  go_to_hour(tab, 0)
  expect figures(tab, room_and_doubt) == "Undecided | no known depth | 0 m³ | 15,915 m³"
  tab.click(cold_box)
  expect figures(tab, room_and_doubt) == "Crowded | no known depth | 0 m³ | 0 m³"
}

test "the sample loses its September squeezes" {
  set_time_limit(2m)
  tab = open_tab("/")
  expect text_of(tab, "#count dd") == "2,056 h | 803 h | 69 h"
  expect text_of(tab, ".row-link").contains("Sep")
  tab.click(cold_box)
  expect text_of(tab, "#count dd") == "2,136 h | 723 h | 69 h"
  expect squeezes(tab, remedies).size == 5 and not text_of(tab, ".row-link").contains("Sep")
  expect squeezes(tab, [:period, :worst])[0] == "5 Aug 08:00 – 21 Aug 00:00 | 84.1 kg/m³"
  expect squeezes(tab, remedies)[0]
    == "15 days 16 hours | Warm water | 31 m | 105,410 fish (316.2 t)"
  tab.type("Extra depth", "55")
  expect text_of(tab, "#count dd") == "2,136 h → 2,857 h | 723 h → 57 h | 69 h → 14 h"
}

test "cold water is judged with each hour's own stock" {
  tab = open_cold_farm(["11,11,11,60,60,60", "11,11,11,60,60,60", "14,14,10,60,60,60"])
  store_records(tab, ["2026-07-01 130000 4", "2026-07-02 30000 4"])
  expect verdicts(tab, 3) == ["Crowded", "Roomy", "Crowded"]
  expect squeezes(tab, remedies) == [
    "at least 1 hour | Too many fish | the sensors can't tell | 30,529 fish (122.1 t)",
    "at least 1 hour | Low oxygen | the sensors can't tell | 5,133 fish (20.5 t)",
  ]
}

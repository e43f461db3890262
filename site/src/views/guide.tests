import test_tabs { css }
import ../helpers { drop_file, open_small_farm, text_of }
import ../settings { Draft }

with test_tabs

test "the guide's example and its sample can both be loaded" {
  tab = open_small_farm()
  tab.click("How it works")
  shown = text_of(tab, ".guide pre")
  tab.click("Download the sample")
  tab.click("Close")
  expect shown.words().list() == example.words().list()
  drop_file(tab, "example.csv", example)
  expect text_of(tab, ".provenance span") == "14 Jul – 14 Jul 2026 · 4 sensors, 1 m to 20 m"
  drop_file(tab, "sample.csv", tab.downloads()[0].body)
  expect text_of(tab, ".provenance span") == "1 Jun – 30 Sep 2026 · 11 sensors, 1 m to 36 m"
}

test "the guide gives the cold water's starting values as examples" {
  tab = open_small_farm()
  tab.click("How it works")
  start = Draft {}
  expect tab.is_visible(
    "The starting values, {start.cold_up_to} °C and {start.least_when_cold}%, are examples and not advice."
  )
}

import test_tabs { css, open_tab, role }
import ../helpers { fill_in, open_small_farm, path_of, text_of }

with test_tabs

test "the limits move the edges of the comfortable water, and are remembered" {
  tab = open_small_farm("wo")
  fill_in(tab, "Warmest °C", "17.5")
  tab.type("Slide the oxygen limit", "65")
  tab.reload()
  expect path_of(tab, ".water .coat-warm") == "M0 0h1v45h-1z"
  expect path_of(tab, ".water .coat-low") == "M1 30h1v140h-1z"
  expect tab.value("Least oxygen % sat.") == "65"
  expect tab.is_visible("Above 17.5 °C") and tab.is_visible("Oxygen below 65%")
}

test "the fish and the net are turned into volumes" {
  tab = open_small_farm("w")
  fill_in(tab, "Number fish", "30000")
  fill_in(tab, "Mean weight kg", "2.5")
  fill_in(tab, "Crowded above kg/m³", "20")
  expect text_of(tab, "#needs") == "75.0 tonnes of fish need 3,750 m³ of comfortable water."

  // A ring of 200 m has 3,183.1 m². The wall holds 6 m of that, and the taper 7/12 of 12 m.
  fill_in(tab, "Top ring m round", "200")
  fill_in(tab, "Straight wall m down", "6")
  fill_in(tab, "Taper below it m down", "12")
  fill_in(tab, "Bottom ring m round", "100")
  expect text_of(tab, "#holds")
    == "It's 18 m deep and holds 41,380 m³. Spread through all of it, the fish are at 1.8 kg/m³."
  expect text_of(tab, ".headline h2") == "The fish had room in every hour."
}

test "an entry that makes no sense changes nothing" {
  tab = open_small_farm("w")
  before = text_of(tab, ".settings p.muted")
  fill_in(tab, "Bottom ring m round", "101")
  expect tab.is_visible("The bottom can't be wider than the top ring.")
  expect tab.value("Bottom ring m round") == "0"
  fill_in(tab, "Straight wall m down", "0")
  expect tab.is_visible("The wall and the taper must add up to 1 to 80 m.")
  for typed in ["", "0", "-3", "heavy"] { fill_in(tab, "Mean weight kg", typed) }
  expect text_of(tab, ".settings p.muted") == before
  fill_in(tab, "Straight wall m down", "11")
  expect tab.count(css(".settings .danger")) == 0
}

test "saved settings that aren't a net are ignored, and another tab's changes are followed" {
  tab = open_small_farm("w")
  tab.store(:local, "settings", `{"ring":50,"bottom_ring":60}`)
  tab.reload()
  expect tab.value("Top ring m round") == "160"
  tab.store(:local, "settings", `{"ring":120}`)
  expect tab.value("Top ring m round") == "120"
}

test "the sample follows the temperature slider" {
  tab = open_tab("/")
  tab.type("Slide the temperature limit", "25")
  expect path_of(tab, ".water .coat-warm") == ""
}

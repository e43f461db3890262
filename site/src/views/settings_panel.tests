import test_tabs { BrowserTab, css, open_blank_tab, open_tab }
import ../helpers { cold_box, fill_in, open_small_farm, path_of, text_of }

with test_tabs

test "the limits move the edges of the comfortable water, and are remembered" {
  tab = open_small_farm("wo")
  fill_in(tab, "Warmest °C", "17.5")
  tab.type("Slide the oxygen limit", "65")
  tab.reload()
  expect path_of(tab, ".water .coat-warm") == "M0 0h1v45h-1z"
  expect path_of(tab, ".water .coat-low") == "M1 30h1v140h-1z"
  expect tab.value("Least oxygen % sat.") == "65"
  expect tab.is_visible("Above 17.5 °C") and tab.is_visible("Oxygen below 65%")
}

test "the fish and the net are turned into volumes" {
  tab = open_small_farm("w")
  fill_in(tab, "Number fish", "30000")
  fill_in(tab, "Mean weight kg", "2.5")
  fill_in(tab, "Crowded above kg/m³", "20")
  expect text_of(tab, "#needs") == "75.0 tonnes of fish need 3,750 m³ of comfortable water."

  // A ring of 200 m has 3,183.1 m². The wall holds 6 m of that, and the taper 7/12 of 12 m.
  fill_in(tab, "Top ring m round", "200")
  fill_in(tab, "Straight wall m down", "6")
  fill_in(tab, "Taper below it m down", "12")
  fill_in(tab, "Bottom ring m round", "100")
  expect text_of(tab, "#holds")
    == "It's 18 m deep and holds 41,380 m³. Spread through all of it, the fish are at 1.8 kg/m³."
  expect text_of(tab, ".headline h2") == "The fish had room in every hour."
}

test "an entry that makes no sense changes nothing" {
  tab = open_small_farm("w")
  before = text_of(tab, ".settings p.muted")
  fill_in(tab, "Bottom ring m round", "101")
  expect tab.is_visible("The bottom can't be wider than the top ring.")
  expect tab.value("Bottom ring m round") == "0"
  fill_in(tab, "Straight wall m down", "0")
  expect tab.is_visible("The wall and the taper must add up to 1 to 80 m.")
  for typed in ["", "0", "-3", "heavy"] { fill_in(tab, "Mean weight kg", typed) }
  expect text_of(tab, ".settings p.muted") == before
  fill_in(tab, "Straight wall m down", "11")
  expect tab.count(css(".settings .danger")) == 0
}

test "saved settings that aren't a net are ignored, and another tab's changes are followed" {
  tab = open_small_farm("w")
  tab.store(:local, "settings", `{"ring":50,"bottom_ring":60}`)
  tab.reload()
  expect tab.value("Top ring m round") == "160"
  tab.store(:local, "settings", `{"ring":120}`)
  expect tab.value("Top ring m round") == "120"
}

test "the sample follows the temperature slider" {
  tab = open_tab("/")
  tab.type("Slide the temperature limit", "25")
  expect path_of(tab, ".water .coat-warm") == ""
}

// The two ends of a field's range, the nearest value beyond each, and what it says about those.
table Entry | label: Str               | accepted: Str | refused: Str   | message: Str {
  warmest   | "Warmest °C"             | "5.0 25.0"    | "4.9 25.1"     | "Enter 5 to 25 °C."
  oxygen    | "Least oxygen % sat."    | "30 110"      | "29 111"       | "Enter a whole number from 30 to 110."
  cold      | "Cold up to °C"          | "5.0 25.0"    | "4.9 25.1"     | "Enter 5 to 25 °C."
  when_cold | "Least when cold % sat." | "30 110"      | "29 111"       | "Enter a whole number from 30 to 110."
  fish      | "Number fish"            | "1 5000000"   | "0 5000001"    | "Enter 1 to 5,000,000 fish."
  weight    | "Mean weight kg"         | "0.01 20.00"  | "0 20.01 3500" | "Enter 0.01 to 20 kg."
  density   | "Crowded above kg/m³"    | "1 200"       | "0 201"        | "Enter a whole number from 1 to 200."
  ring      | "Top ring m round"       | "10 400"      | "9 401"        | "Enter 10 to 400 whole metres."
  wall      | "Straight wall m down"   | "1.0 80.0"    | "-0.1 80.1"    | "Enter 0 to 80 m."
  taper     | "Taper below it m down"  | "70.0 0.0"    | "-0.1 80.1"    | "Enter 0 to 80 m."
  bottom    | "Bottom ring m round"    | "100 0"       | "-1 401"       | "Enter 0 to 400 whole metres."
}

fn complaints(tab: BrowserTab) -> Text { text_of(tab, ".field-error, .danger, #notices") }

test "each field refuses a value beyond its range in its own words, and takes one at its end" {
  set_time_limit(2m)
  tab = open_small_farm("w")
  tab.click(cold_box)
  for entry in Entry.all {
    (before, saved) = (tab.value(entry.label), tab.stored(:local, "settings"))
    for typed in entry.refused.words() {
      fill_in(tab, entry.label, typed)
      expect complaints(tab) == entry.message and tab.stored(:local, "settings") == saved
    }

    for typed in entry.accepted.words() {
      fill_in(tab, entry.label, typed)
      expect complaints(tab) == "" and tab.value(entry.label) == typed
    }

    fill_in(tab, entry.label, before)
  }
}

test "an entry counts when its field is left, and a refused one holds up no other" {
  tab = open_small_farm("w")
  tab.type("Mean weight kg", "3500")
  tab.type("Number fish", "50000")
  tab.focus("Warmest °C")
  expect complaints(tab) == "Enter 0.01 to 20 kg."
  expect tab.attribute("Mean weight kg", "aria-invalid") == "true"
  expect text_of(tab, "#needs") == "200.0 tonnes of fish need 8,000 m³ of comfortable water."
  tab.type("Mean weight kg", "4")
  tab.type("Bottom ring m round", "101")
  tab.focus("Warmest °C")
  expect complaints(tab) == "The bottom can't be wider than the top ring."
}

test "text that isn't a number says what is wanted" {
  tab = open_small_farm("w")
  fill_in(tab, "Mean weight kg", "heavy")
  expect complaints(tab) == "Enter a plain number such as 1.50, with at most 2 decimal places."
  fill_in(tab, "Mean weight kg", "")
  expect complaints(tab) == "This is required."
}

test "a Norwegian may use a decimal comma" {
  tab = open_blank_tab()
  tab.set_language("nb")
  tab.visit("/")
  fill_in(tab, "Mean weight kg", "2,5")
  expect text_of(tab, "#needs") == "375.0 tonnes of fish need 15,000 m³ of comfortable water."
}

test "a field that was typed in still follows its slider, and another tab" {
  tab = open_small_farm("w")
  fill_in(tab, "Warmest °C", "30")
  tab.type("Slide the temperature limit", "18")
  expect tab.value("Warmest °C") == "18.0" and complaints(tab) == ""
  fill_in(tab, "Warmest °C", "17")
  expect tab.value("Slide the temperature limit") == "17" and tab.is_focused("Warmest °C")
  tab.store(:local, "settings", `{"warmest":12.5}`)
  expect tab.value("Warmest °C") == "12.5"
}

test "spaces between thousands and a decimal comma are read in any language" {
  set_time_limit(2m)
  tab = open_blank_tab()
  tab.set_language(each("en", "nb", "de"))
  tab.visit("/")
  fill_in(tab, "Number fish", "180 000")
  fill_in(tab, "Mean weight kg", "4,5")
  expect text_of(tab, "#needs") == "810.0 tonnes of fish need 32,400 m³ of comfortable water."
  tab.click(cold_box)
  for label in ["Warmest °C", "Cold up to °C", "Straight wall m down", "Taper below it m down"] {
    fill_in(tab, label, "17,5")
    expect complaints(tab) == "" and tab.value(label) == "17.5"
  }

  fill_in(tab, "Number fish", "190,000")
  fill_in(tab, "Number fish", "18 00")
  expect complaints(tab) == "Enter a whole number." and tab.value("Number fish") == "18 00"
  expect text_of(tab, "#needs").starts_with("855.0 tonnes")
}

fn cold_values(tab: BrowserTab) -> Text {
  "{tab.value("Cold up to °C")} {tab.value("Least when cold % sat.")}"
}

test "the cold water's fields show while its box is ticked, and all three are remembered" {
  tab = open_tab("/")
  expect not tab.is_checked(cold_box)
  expect not tab.is_visible("Cold up to °C") and not tab.is_visible("Least when cold % sat.")
  tab.click(cold_box)
  expect cold_values(tab) == "12.0 55" and tab.count(css(".settings [type=range]")) == 2
  fill_in(tab, "Cold up to °C", "10,5")
  fill_in(tab, "Least when cold % sat.", "60")
  fill_in(tab, "Least when cold % sat.", "111")
  tab.click(cold_box)
  expect complaints(tab) == "" and not tab.is_visible("Cold up to °C")
  tab.reload()
  expect not tab.is_checked(cold_box)
  tab.click(cold_box)
  expect cold_values(tab) == "10.5 60"
  tab.reload()
  expect tab.is_checked(cold_box) and cold_values(tab) == "10.5 60"
  expect tab.is_visible("Oxygen below 70% (60% up to 10.5 °C)")
}

test "settings from before the cold water's box keep their values, and leave it unticked" {
  saved = """
    \{"warmest":17.5,"least_oxygen":65,"fish":25000,"weight":4.50,"most_density":20,
    "ring":100,"wall":10.0,"taper":2.5,"bottom_ring":30}
    """
  tab = open_blank_tab()
  tab.store(:local, "settings", saved)
  tab.visit("/")
  expect not tab.is_checked(cold_box)
  tab.click(cold_box)
  expect Entry.all.map(entry => tab.value(entry.label)).join(" ")
    == "17.5 65 12.0 55 25000 4.50 20 100 10.0 2.5 30"
}

test "two tabs share the cold water's settings, and a value still being typed survives unticking" {
  (first, second) = (open_small_farm("o"), open_tab("/"))
  first.click(cold_box)
  fill_in(second, "Cold up to °C", "13")
  first.type("Least when cold % sat.", "60")
  first.click(cold_box)
  expect not second.is_checked(cold_box)
  second.click(cold_box)
  expect cold_values(first) == "13.0 60" and cold_values(second) == "13.0 60"
}

import test_tabs { css }
import ../helpers { cold_box, open_cold_farm, open_small_farm, path_of, style_of, text_of, fill_in }

with test_tabs

test "each kind of water is painted at its own hours and depths" {
  tab = open_small_farm(".wwWob?")
  expect path_of(tab, ".water .coat-warm") == "M1 0h2v60h-2zM3 0h1v70h-1zM5 0h1v50h-1z"
  expect path_of(tab, ".water .coat-low") == "M4 20h1v150h-1zM5 60h1v110h-1z"
  expect path_of(tab, ".water .coat-both") == "M5 50h1v10h-1z"

  // Below the last sensor's reach everything is unknown, and so is the dead sensor's water.
  expect path_of(tab, ".water .coat-blank") == "M0 170h6v145h-6zM6 0h1v80h-1zM6 170h1v145h-1z"
  expect path_of(tab, ".water .coat-hatch") == path_of(tab, ".water .coat-blank")
}

test "water that one probe rules out is coloured, and hatched because the other is dead" {
  tab = open_small_farm("fg")
  expect path_of(tab, ".water .coat-warm") == "M0 0h1v60h-1z"
  expect path_of(tab, ".water .coat-low") == "M1 20h1v150h-1z"
  expect path_of(tab, ".water .coat-blank")
    == "M0 60h1v20h-1zM0 170h1v145h-1zM1 0h1v20h-1zM1 170h1v145h-1z"
  expect path_of(tab, ".water .coat-hatch") == "M0 0h2v80h-2zM0 170h2v145h-2z"
  expect text_of(tab, "#count dd") == "0 h | 2 h | 0 h"
}

test "the depth axis and the net's bottom are on the chart's scale" {
  // A net of 12.5 m gives a scale of 34 m, which is a pixel for each layer.
  tab = open_small_farm("w")
  fill_in(tab, "Straight wall m down", "12.5")
  expect text_of(tab, ".depth-axis span") == "0 m | 5 m | 10 m | 15 m | 20 m | 25 m | 30 m"
  expect style_of(tab, ".depth-axis span:last-child") == "top: 300px;"
  tab.type("Extra depth", "30")
  expect style_of(tab, ".as-built") == "top: 125px;"
  expect style_of(tab, ".outside") == "top: 155px;"
    and style_of(tab, "#chart-grip") == "top: 155px;"
}

test "the key and the paint have the cold limit just while it's ticked and the lower" {
  tab = open_cold_farm(["14,14,10,60,60,60"])
  key = ".legend li:nth-child(3)"
  expect text_of(tab, key) == "Oxygen below 70% (55% up to 12.0 °C)"
  expect path_of(tab, ".water .coat-low") == "M0 0h1v150h-1z"
  for (typed, shown) in [("69", " (69% up to 12.0 °C)"), ("70", ""), ("71", "")] {
    fill_in(tab, "Least when cold % sat.", typed)
    expect text_of(tab, key) == "Oxygen below 70%{shown}"
  }

  fill_in(tab, "Least when cold % sat.", "55")
  tab.click(cold_box)
  expect text_of(tab, key) == "Oxygen below 70%"
  expect path_of(tab, ".water .coat-low") == "M0 0h1v210h-1z"
}

test "the longest key fits a phone, and leaves the chart level with the pen" {
  set_time_limit(2m)
  tab = open_cold_farm(["14,14,10,60,60,60"])
  fill_in(tab, "Least oxygen % sat.", "110")
  fill_in(tab, "Least when cold % sat.", "109")
  tab.resize(320, 800)
  for part in ["html", ".toolbar", ".settings"] { expect not tab.overflows_horizontally(css(part)) }
  for width in [821, 900, 1141, 1300] {
    tab.resize(width, 800)
    expect tab.bounding_box(css(".water")).y == tab.bounding_box(css(".pen")).y
  }
}

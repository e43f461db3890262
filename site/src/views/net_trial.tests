import test_tabs { BrowserTab, css }
import ../helpers { figures, fill_in, open_small_farm, path_of, style_of, text_of }

with test_tabs

// The small farm's scale has 31.5 m in 340 pixels.
const metre = 340.0 / 31.5

// Holds a grip, and moves it down by some metres.
fn pull(tab: BrowserTab, grip: Str, metres: F64) {
  (box, page) = (tab.bounding_box(css(grip)), tab.bounding_box(css(".season")))
  (x, y) = (box.x - page.x + 14.0, box.y - page.y + 14.0)
  tab.point_at(css(".season"), x, y)
  tab.pointer_down()
  tab.point_at(css(".season"), x, y + metres * metre)
}

test "dragging the net deeper recounts the hours, and leaves the net as built alone" {
  tab = open_small_farm()
  pull(tab, each("#chart-grip", "#pen-grip"), 1.6)
  tab.pointer_up()
  tab.hover(css("h1"))
  expect text_of(tab, "#chart-grip") == "Net to 11.5 m"

  // The two hours that were warm to 6 m now have 5.5 m, and the one warm to 7 m has 4.5 m.
  expect text_of(tab, "#count dd") == "34 h → 36 h | 11 h → 9 h | 3 h → 3 h"
  expect text_of(tab, ".trial p") == "With 1.5 m more wall, of 4 squeezes: 1 shorter, 3 no shorter."
  expect text_of(tab, "#selection h2") == "The whole season"
  expect tab.value("Straight wall m down") == "10.0"
  tab.click("Put it back")
  expect text_of(tab, "#count dd") == "34 h | 11 h | 3 h"
}

test "the net can't be dragged shallower than it was built, and Escape puts it back" {
  tab = open_small_farm()
  pull(tab, "#chart-grip", -4.0)
  tab.pointer_up()
  expect tab.value("Extra depth") == "0"
  tab.type("Extra depth", "20")
  pull(tab, "#chart-grip", 5.0)
  expect tab.value("Extra depth") == "70"
  tab.press("escape")
  tab.point_at(css(".season"), 100.0, 300.0)
  tab.pointer_up()
  expect tab.value("Extra depth") == "20"
}

test "a touch that is cancelled puts the net back" {
  tab = open_small_farm()
  tab.finger_down(css("#pen-grip"), 14.0, 14.0)
  tab.finger_move(css("#pen-grip"), 14.0, 14.0 + 3.0 * metre)
  expect tab.value("Extra depth") == "30"
  tab.cancel_touch()
  expect tab.value("Extra depth") == "0"
}

test "the strip, the curves and the pen all show the deeper net" {
  tab = open_small_farm("wWo")
  tab.type("Extra depth", "20")
  expect text_of(tab, ".verdicts > span") == "As built | Deeper"
  expect path_of(tab, "#verdicts .crowded") == "M0 0h3v1h-3z"
  expect path_of(tab, "#trial-verdicts .crowded") == "M1 0h2v1h-2z"

  // The hours have 6, 5 and 2 m, on a scale of 15 m. That's 20.9, 25.1 and 62.8 kg/m³.
  expect path_of(tab, "#volume .deeper") == "M0 1000H0V600H1V667H2V867H3V1000"
  expect path_of(tab, "#crowding .deeper") == "M0 1000H0V721H1V665H2V163H3V1000"
  tab.press_in("Timeline", "home")
  expect figures(tab, [:depths, :volume, :doubt, :crowding])
    == "6–12 m | 4,775 m³ | 0 m³ | 20.9 kg/m³"
  expect path_of(tab, ".pen .net") == "M8 0V129.5H168V0"

  // The last fish is in the new bottom layer, at 11.9 m, and the bar is still of the net as built.
  expect style_of(tab, ".fish:nth-last-of-type(5)").ends_with(" 128.4px;")
  expect style_of(tab, ".bar .crowded") == "flex-grow: 3;"
}

test "the deepest net can still be tried deeper" {
  tab = open_small_farm("w")
  tab.type("Extra depth", "200")
  fill_in(tab, "Straight wall m down", "80")
  expect text_of(tab, "#chart-grip") == "Net to 100 m"
  expect text_of(tab, ".trial p") == "With 20 m more wall, there are still no squeezes."
}

test "Escape during a drag of the net leaves the selection alone" {
  tab = open_small_farm()
  tab.press_in("Timeline", "shift+right")
  pull(tab, "#chart-grip", 5.0)
  tab.press("escape")
  tab.pointer_up()
  expect tab.value("Extra depth") == "0"
  expect text_of(tab, "#selection h2") == "Your selection"
}

test "the deeper net's curves give it no credit for unknown water" {
  // Of its 12 m, 8 are unknown. The other 4 are at 31.4 kg/m³, on a scale of 15 m.
  tab = open_small_farm("?")
  tab.type("Extra depth", "20")
  expect path_of(tab, "#volume .deeper") == "M0 1000H0V734H1V1000"
  expect path_of(tab, "#crowding .deeper") == "M0 1000H0V582H1V1000"
}

test "a selection is recounted in the deeper net, and the headline keeps to the season as built" {
  tab = open_small_farm(".wW?w.o")
  tab.type("Extra depth", "15")
  for key in ["home", "right", "shift+right", "shift+right"] { tab.press_in("Timeline", key) }
  expect text_of(tab, "#count dd") == "0 h → 1 h | 2 h → 1 h | 1 h → 1 h"
  expect text_of(tab, ".headline h2")
    == "The fish were crowded for at least 4 hours, and for at least 2 hours without a break."
}

test "a season that can't be judged isn't said to have no squeezes" {
  tab = open_small_farm("???")
  tab.type("Extra depth", "5")
  expect text_of(tab, ".trial p") == "With 0.5 m more wall, still no hour is known to be crowded."
}

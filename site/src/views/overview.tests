import test_tabs { css, open_tab }
import ../helpers { drop_file, in_view, logger_file, open_small_farm, text_of, x_of }

with test_tabs

test "the buttons, the keys and the slider zoom, and the axis follows" {
  tab = open_small_farm()
  tab.click("Zoom in")
  expect in_view(tab) == (12, 24)
  expect text_of(tab, ".time-axis span")
    == "12:00 | 15:00 | 18:00 | 21:00 | 2 Jul | 03:00 | 06:00 | 09:00"
  expect tab.value("Start of the view") == "12" and tab.value("End of the view") == "36"
  tab.type("Start of the view", "3")
  expect in_view(tab) == (3, 33)
  tab.press_in("Timeline", "0")
  expect in_view(tab) == (0, 48)
  tab.press_in("Timeline", "+")
  tab.click("Show all")
  expect in_view(tab) == (0, 48)
}

test "the sample's axis marks weeks, then every third day, and then each day" {
  tab = open_tab("/")
  (axis, thirds) = (".time-axis span", "25 Jul | 28 Jul | 1 Aug | 4 Aug | 7 Aug")
  tab.press_in("Timeline", "=")
  expect text_of(tab, axis) == "8 Jul | 15 Jul | 22 Jul | 1 Aug | 8 Aug | 15 Aug | 22 Aug"
  for _ in 0..2 { tab.press("=") }
  expect text_of(tab, axis) == thirds
  tab.press("=")
  expect text_of(tab, axis) == "29 Jul | 30 Jul | 31 Jul | 1 Aug | 2 Aug | 3 Aug | 4 Aug"
  tab.press("-")
  expect text_of(tab, axis) == thirds
}

test "the overview and a sideways wheel move the view, and a new file starts it over" {
  tab = open_small_farm()
  tab.click("Zoom in")
  tab.point_at(css(".minimap"), 2.0, 5.0)
  tab.pointer_down()
  tab.pointer_up()
  tab.point_at(css(".minimap"), 400.0, 5.0)
  expect in_view(tab) == (0, 24)
  tab.scroll_by(css(".water"), tab.bounding_box(css("#timeline")).width / 4.0, 0.0)
  expect in_view(tab) == (6, 24)
  drop_file(tab, "short.csv", logger_file("..w"))
  expect in_view(tab) == (0, 3)
}

test "a pinch zooms about the fingers" {
  tab = open_small_farm()
  timeline = css("#timeline")
  tab.finger_down(timeline, x_of(tab, 18), 50.0)
  tab.finger_down(timeline, x_of(tab, 29), 50.0, finger: 2)
  tab.finger_move(timeline, x_of(tab, 15), 50.0)
  tab.finger_move(timeline, x_of(tab, 32), 50.0, finger: 2)
  tab.finger_up()
  tab.finger_up(finger: 2)

  // The fingers went from 11 hours apart to 17, and 48 × 11 / 17 is 31.06.
  expect in_view(tab) == (8, 31)
}

test "a drag with Shift held pans without selecting" {
  tab = open_small_farm()
  tab.click("Zoom in")
  tab.key_down("shift")
  tab.point_at(css("#timeline"), x_of(tab, 30), 30.0)
  tab.pointer_down()
  tab.point_at(css("#timeline"), x_of(tab, 20), 30.0)
  tab.pointer_up()
  expect in_view(tab) == (17, 24)
  expect text_of(tab, "#selection h2") == "The whole season"
}

test "the view follows the cursor a day on, and can be zoomed to the selection" {
  tab = open_small_farm()
  tab.press_in("Timeline", "home")
  tab.press("+")
  tab.press("shift+right")
  expect in_view(tab) == (1, 24)
  tab.press("pagedown")
  expect in_view(tab) == (2, 24) and text_of(tab, ".hour h2") == "2 Jul 01:00"
  tab.click("Zoom to it")
  expect in_view(tab) == (0, 39)
}

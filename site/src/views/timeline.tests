import test_tabs { BrowserTab, css }
import ../helpers { drop_file, logger_file, open_small_farm, text_of, x_of }

with test_tabs

const whole = "1 Jul 00:00 – 3 Jul 00:00 · 48 hours | 34 h | 11 h | 3 h"

fn counted(tab: BrowserTab) -> Text { text_of(tab, "#selection header p, #count dd") }

fn point(tab: BrowserTab, hour: Int) { tab.point_at(css("#timeline"), x_of(tab, hour), 30.0) }

fn start_sweep(tab: BrowserTab, from: Int, to: Int) {
  point(tab, from)
  tab.pointer_down()
  point(tab, to)
}

test "a drag in either direction counts each of its hours once" {
  tab = open_small_farm()
  expect counted(tab) == whole
  expect text_of(tab, "#count dt") == "Roomy | Crowded | Undecided"
  for (from, to) in [(3, 14), (14, 3)] {
    start_sweep(tab, from, to)
    tab.pointer_up()
    point(tab, 40)
    expect counted(tab) == "1 Jul 03:00 – 1 Jul 15:00 · 12 hours | 3 h | 7 h | 2 h"
    expect tab.attribute(css(".selected"), "style") == "left: 6.25%; width: 25%;"
    tab.click("Clear")
    expect counted(tab) == whole
  }
}

test "a drag past the edge stops at the last hour, and one in a zoomed view is in its hours" {
  tab = open_small_farm()
  start_sweep(tab, 46, 48)
  tab.pointer_up()
  expect counted(tab) == "2 Jul 22:00 – 3 Jul 00:00 · 2 hours | 2 h | 0 h | 0 h"
  tab.click("Zoom in")
  start_sweep(tab, 0, 16)
  tab.pointer_up()
  expect counted(tab) == "1 Jul 12:00 – 1 Jul 21:00 · 9 hours | 5 h | 2 h | 2 h"
}

test "Escape takes back a drag, and then the selection before it" {
  tab = open_small_farm()
  start_sweep(tab, 2, 4)
  tab.pointer_up()
  before = counted(tab)
  start_sweep(tab, 10, 30)
  tab.press("escape")
  point(tab, 35)
  tab.pointer_up()
  expect counted(tab) == before and before != whole
  tab.press("escape")
  expect counted(tab) == whole
}

test "a touch that is cancelled, or joined by a second finger, selects nothing" {
  tab = open_small_farm()
  timeline = css("#timeline")
  tab.finger_down(timeline, x_of(tab, 5), 30.0)
  tab.finger_move(timeline, x_of(tab, 15), 30.0)
  expect counted(tab) != whole
  if each(true, false) {
    tab.cancel_touch()
  } else {
    tab.finger_down(timeline, x_of(tab, 30), 30.0, finger: 2)
  }

  expect counted(tab) == whole
}

test "the keys select from the cursor, in both directions" {
  tab = open_small_farm()
  for key in ["home", "left", "right", "right", "shift+right", "shift+right"] {
    tab.press_in("Timeline", key)
  }

  expect counted(tab) == "1 Jul 02:00 – 1 Jul 05:00 · 3 hours | 0 h | 3 h | 0 h"
  for _ in 0..3 { tab.press("shift+left") }
  expect counted(tab) == "1 Jul 01:00 – 1 Jul 03:00 · 2 hours | 1 h | 1 h | 0 h"
  expect text_of(tab, "#spoken") == "1 Jul 01:00, Roomy"
  tab.press("shift+end")
  expect counted(tab) == "1 Jul 02:00 – 3 Jul 00:00 · 46 hours | 32 h | 11 h | 3 h"
}

test "a shorter file drops the selection" {
  tab = open_small_farm()
  start_sweep(tab, 30, 40)
  tab.pointer_up()
  drop_file(tab, "short.csv", logger_file(".w?"))
  expect counted(tab) == "1 Jul 00:00 – 1 Jul 03:00 · 3 hours | 1 h | 1 h | 1 h"
}

test "Page Down and Page Up move a day, and stop at the season's ends" {
  tab = open_small_farm()
  for key in ["home", "right", "pagedown"] { tab.press_in("Timeline", key) }
  expect text_of(tab, "#spoken") == "2 Jul 01:00, Roomy"
  tab.press("pagedown")
  expect text_of(tab, "#spoken") == "2 Jul 23:00, Roomy"
  tab.press("pageup")
  expect text_of(tab, "#spoken") == "1 Jul 23:00, Roomy"
  tab.press("pageup")
  expect text_of(tab, "#spoken") == "1 Jul 00:00, Roomy"
}

// A small farm whose every figure can be worked out by hand.
//
// The net is a cylinder 100 m round and 10 m deep, so each metre of it holds 795.77 m³. Its 100
// tonnes of fish need 4,000 m³ at 25 kg/m³, which is a little over 5 m of it.
import test_tabs { BrowserTab, css, open_blank_tab }

const small_farm = """
  \{"warmest":16.0,"least_oxygen":70,"fish":25000,"weight":4.0,"most_density":25,
  "ring":100,"wall":10.0,"taper":0.0,"bottom_ring":0}
  """

// Each kind of hour has temperatures and then oxygen, at 0, 4, 8, 12 and 16 m.
table readings(kind: u8) -> Str {
  // Comfortable all the way down.
  '.'  => "12,12,12,12,12,90,90,90,90,90"
  // Too warm down to 6 m.
  'w'  => "19,18,14,12,12,90,90,90,90,90"
  // Too warm down to 7 m.
  'W'  => "20,19,15,12,12,90,90,90,90,90"
  // Too warm down to 14 m, which is all of the net.
  'X'  => "20,20,20,18,14,90,90,90,90,90"
  // Low oxygen below 2 m.
  'o'  => "12,12,12,12,12,80,60,60,60,60"
  // Too warm down to 6 m, with low oxygen below 5 m.
  'b'  => "19,18,14,12,12,90,75,55,55,55"
  // Too warm down to 6 m, and the oxygen probe at 4 m is dead.
  'f'  => "19,18,14,12,12,90,,90,90,90"

  // Low oxygen below 2 m, and the thermometer at 4 m is dead.
  'g'  => "12,,12,12,12,80,60,60,60,60"

  // The sensor at 4 m is dead, so 0 to 8 m is unknown.
  else => "12,,12,12,12,90,,90,90,90"
}

// 48 hours from midnight on 1 July, a letter for each.
pub const two_days = "..wwW...ooooo??.....X.......bb?................."

pub fn logger_file(hours: Str) -> Text {
  var text = "time,temp 0m,temp 4m,temp 8m,temp 12m,temp 16m,o2 0m,o2 4m,o2 8m,o2 12m,o2 16m\n"
  for hour, kind in hours.bytes {
    text.add(
      "2026-07-{(1 + hour / 24).zero_pad(2)} {(hour % 24).zero_pad(2)}:00,{readings(kind)}\n"
    )
  }

  text
}

pub fn drop_file(tab: BrowserTab, name: Str, contents: [u8]) {
  tab.add_file(name, "text/csv", contents)
  tab.drop_files(css(".app"), [name])
}

pub fn open_small_farm(hours: Str = two_days) -> BrowserTab {
  tab = open_blank_tab()
  tab.store(:local, "settings", small_farm)
  tab.visit("/")
  tab.store_file("readings", logger_file(hours).bytes)
  tab.reload()
  tab
}

// The same ring with a wall of 20 m, which holds 15,915 m³. Its fish need 12,000 m³.
pub fn open_deep_farm(file: Str) -> BrowserTab {
  tab = open_blank_tab()
  tab.store(:local, "settings", small_farm.replace("25000", "75000").replace("10.0", "20.0"))
  tab.visit("/")
  drop_file(tab, "deep.csv", file)
  tab
}

pub fn text_of(tab: BrowserTab, selector: Str) -> Text { tab.texts(css(selector)).join(" | ") }

pub fn path_of(tab: BrowserTab, selector: Str) -> Text {
  tab.attribute(css(selector), "d") else panic("it has no path")
}

pub fn fill_in(tab: BrowserTab, label: Str, text: Str) {
  tab.type(label, text)
  tab.press_in(label, "enter")
}

// The first hour in view, and how many hours are.
pub fn in_view(tab: BrowserTab) -> (Int, Int) {
  view_box = tab.attribute(css(".water > svg"), "viewBox") else panic("the chart has a viewBox")
  numbers = view_box.split(' ')
    .list()
    .filter_map(word => word.to_float()?.round())
    .filter_map(number => number.to_int())
  (numbers[0], numbers[2])
}

// How far across the timeline the middle of an hour is, while all of `two_days` is in view.
pub fn x_of(tab: BrowserTab, hour: Int) -> F64 {
  tab.bounding_box(css("#timeline")).width * (F64(hour) + 0.5) / 48.0
}

pub fn style_of(tab: BrowserTab, selector: Str) -> Text {
  tab.attribute(css(selector), "style") else panic("it has no style")
}

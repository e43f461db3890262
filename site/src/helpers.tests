// What the page's tests share: two farms whose every figure can be worked out by hand, and the ways
// to work the page and to read it back.
//
// Both farms have fish of 4 kg, and limits of 16 °C, 70% and 25 kg/m³. Their nets are cylinders
// 100 m round, so each metre holds 795.77 m³.
// - The small farm's net is 10 m deep. Its 25,000 fish need 4,000 m³, or a little over 5 m of it.
// - The deep farm's is 20 m deep, and holds 15,915 m³. Its 75,000 fish need 12,000 m³.
import test_tabs { BrowserTab, css, open_blank_tab }
import time

fn open_farm(fish: Int, wall_metres: Int) -> BrowserTab {
  settings = """
    \{"warmest":16.0,"least_oxygen":70,"fish":{fish},"weight":4.0,"most_density":25,
    "ring":100,"wall":{wall_metres}.0,"taper":0.0,"bottom_ring":0}
    """
  tab = open_blank_tab()
  tab.store(:local, "settings", settings)
  tab.visit("/")
  tab
}

// Each of the small farm's kinds of hour has temperatures and then oxygen, at 0, 4, 8, 12 and 16 m.
table readings(kind: u8) -> Str {
  // Comfortable all the way down.
  '.'  => "12,12,12,12,12,90,90,90,90,90"
  // Too warm down to 6 m.
  'w'  => "19,18,14,12,12,90,90,90,90,90"
  // Too warm down to 7 m.
  'W'  => "20,19,15,12,12,90,90,90,90,90"
  // Too warm down to 14 m, which is all of the net.
  'X'  => "20,20,20,18,14,90,90,90,90,90"
  // Low oxygen below 2 m.
  'o'  => "12,12,12,12,12,80,60,60,60,60"
  // Too warm down to 6 m, with low oxygen below 5 m.
  'b'  => "19,18,14,12,12,90,75,55,55,55"
  // Too warm down to 6 m, and the oxygen probe at 4 m is dead.
  'f'  => "19,18,14,12,12,90,,90,90,90"

  // Low oxygen below 2 m, and the thermometer at 4 m is dead.
  'g'  => "12,,12,12,12,80,60,60,60,60"

  // The sensor at 4 m is dead, so 0 to 8 m is unknown.
  else => "12,,12,12,12,90,,90,90,90"
}

// 48 hours from midnight on 1 July, a letter for each.
pub const two_days = "..wwW...ooooo??.....X.......bb?................."

pub fn logger_file(hours: Str) -> Text {
  var text = "time,temp 0m,temp 4m,temp 8m,temp 12m,temp 16m,o2 0m,o2 4m,o2 8m,o2 12m,o2 16m\n"
  for hour, kind in hours.bytes {
    text.add(
      "2026-07-{(1 + hour / 24).zero_pad(2)} {(hour % 24).zero_pad(2)}:00,{readings(kind)}\n"
    )
  }

  text
}

pub fn drop_file(tab: BrowserTab, name: Str, contents: [u8]) {
  tab.add_file(name, "text/csv", contents)
  tab.drop_files(css(".app"), [name])
}

pub fn open_small_farm(hours: Str = two_days) -> BrowserTab {
  tab = open_farm(25_000, 10)
  tab.store_file("readings", logger_file(hours).bytes)
  tab.reload()
  tab
}

pub fn open_deep_farm(file: Str) -> BrowserTab {
  tab = open_farm(75_000, 20)
  drop_file(tab, "deep.csv", file)
  tab
}

// Why the page refuses a file.
pub fn page_refusal(file: Str) -> Text {
  notice = text_of(open_deep_farm(file), ".notice span")
  Text(notice.strip_prefix("deep.csv wasn't loaded. ") else "none")
}

pub const cold_box = "Less will do in cold water"

// The deep farm from 1 July at 23:00, in which 55% oxygen will do up to 12 °C.
pub fn open_cold_farm(hours: [Str]) -> BrowserTab {
  tab = open_deep_farm(deep_file("2026-07-01T23:00", hours))
  tab.click(cold_box)
  tab
}

// Saves records, each of which is written as "2026-07-01 100000 3.9".
pub fn store_records(tab: BrowserTab, records: [Str]) {
  objects = records.map(record => {
    [date, fish, weight] = record.split(' ').list() else panic("a record has three parts")
    "\{\"date\":\"{date}\",\"fish\":{fish},\"weight\":{weight}}"
  })

  tab.store(:local, "stock", "[{objects.join(",")}]")
}

// The dialog of stock records has to be open.
pub fn paste_records(tab: BrowserTab, lines: Str) {
  tab.type(css("textarea"), "")
  tab.paste(css("textarea"), lines)
  tab.click("Replace the list")
}

pub const usual_names = "time,temp 1m,temp 10m,temp 20m,o2 1m,o2 10m,o2 20m"

// Each hour has its cells under the usual names. `start` is in Norwegian summer time.
pub fn deep_file(start: Str, hours: [Str]) -> Text {
  first = time.parse("{start}:00+02:00") else panic("it's a time")
  var text = "{usual_names}\n"
  for hour, cells in hours { text.add("{first + 1h * hour},{cells}\n") }

  text
}

pub fn cool(hours: Size) -> List<Str> {
  List.filled_by(hours, hour => if hour % 2 == 0 {
    "12,12,12,90,90,90"
  } else {
    "12.1,12.1,12.1,91,91,91"
  })
}

// Three cool days, in which the fish outgrow the net.
pub fn open_growing_farm() -> BrowserTab {
  tab = open_deep_farm(deep_file("2026-07-01T00:00", cool(72)))
  store_records(tab, ["2026-07-01 100000 3.9", "2026-07-03 100000 4.14"])
  tab
}

// The same, but the third day has no fish and no readings.
pub fn open_emptied_farm() -> BrowserTab {
  tab = open_deep_farm(deep_file("2026-07-01T00:00", cool(48) + List<Str>.filled(24, ",,,,,")))
  store_records(tab, ["2026-07-01 100000 3.9", "2026-07-03 0 4.14"])
  tab
}

// Four hours, with 20, 10, 5 and 20 m of comfortable water. There are 30,000 fish in the last two.
pub fn open_thinned_farm(fish_at_first: Int = 90_000) -> BrowserTab {
  hours = ["12,12,12,90,90,90", "20,16,12,90,90,90", "20,18,14,90,90,90", "12,12,12,90,90,90"]
  tab = open_deep_farm(deep_file("2026-07-01T22:00", hours))
  store_records(tab, ["2026-07-01 {fish_at_first} 4", "2026-07-02 30000 4"])
  tab
}

// Moves the cursor to an hour, counted from the first.
pub fn go_to_hour(tab: BrowserTab, hour: Int) {
  tab.press_in("Timeline", "home")
  for _ in 0..hour / 24 { tab.press("pagedown") }
  for _ in 0..hour % 24 { tab.press("right") }
}

pub fn text_of(tab: BrowserTab, selector: Str) -> Text { tab.texts(css(selector)).join(" | ") }

// What the panel beside the charts says of its hour. All but the first two stand beside a label.
pub table Figure | label: Str {
  time           | ""
  verdict        | ""
  depths         | "Comfortable at"
  volume         | "Volume"
  doubt          | "Water in doubt"
  crowding       | "Crowding"
  fish           | "Fish"
  tonnes         | "Total weight"
}

pub const room: List<Figure> = [:verdict, :depths, :volume]
pub const room_and_doubt: List<Figure> = room + [:doubt]
pub const room_and_crowding: List<Figure> = room_and_doubt + [:crowding]

pub fn figures(tab: BrowserTab, wanted: [Figure]) -> Text {
  (labels, values) = (tab.texts(css(".hour dt")), tab.texts(css(".hour dd")))
  shown = wanted.map(figure => match figure {
    :time => text_of(tab, ".hour h2")
    :verdict => text_of(tab, ".verdict")
    else => values[labels.find(figure.label) else panic("no figure has that label")]
  })

  shown.join(" | ")
}

// The columns of the table of squeezes, with the words that their headings start with.
pub table SqueezeColumn | heading: Str {
  rank                  | "Rank"
  period                | "When"
  length                | "Length"
  worst                 | "At its worst"
  cause                 | "Cause"
  net                   | "Gone with a net of"
  trial                 | "With a "
  harvest               | "Gone with a harvest of"
}

// Each of the table's rows, from the top.
pub fn squeezes(tab: BrowserTab, wanted: [SqueezeColumn]) -> List<Text> {
  headings = tab.texts(css(".squeezes th"))
  places = wanted.map(column => {
    headings.find_where(heading => heading.starts_with(column.heading))
      else panic("no column has that heading")
  })

  tab.texts(css(".squeezes tbody td"))
    .chunks(headings.size)
    .map(cells => places.map(place => cells[place]).join(" | "))
}

pub fn path_of(tab: BrowserTab, selector: Str) -> Text {
  tab.attribute(css(selector), "d") else panic("it has no path")
}

pub fn fill_in(tab: BrowserTab, label: Str, text: Str) {
  tab.type(label, text)
  tab.press_in(label, "enter")
}

// The first hour in view, and how many hours are.
pub fn in_view(tab: BrowserTab) -> (Int, Int) {
  view_box = tab.attribute(css(".water > svg"), "viewBox") else panic("the chart has a viewBox")
  numbers = view_box.split(' ')
    .list()
    .filter_map(word => word.to_float()?.round())
    .filter_map(number => number.to_int())
  (numbers[0], numbers[2])
}

// How far across the timeline the middle of an hour is, while all of `two_days` is in view.
pub fn x_of(tab: BrowserTab, hour: Int) -> F64 {
  tab.bounding_box(css("#timeline")).width * (F64(hour) + 0.5) / 48.0
}

pub fn style_of(tab: BrowserTab, selector: Str) -> Text {
  tab.attribute(css(selector), "style") else panic("it has no style")
}

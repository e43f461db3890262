import sim
import test_tabs { open_tab }
import time
import zone
import ../helpers { drop_file, open_deep_farm, page_refusal, text_of, usual_names }
import ./load { load }
import ./reader_helpers { hour_at, refusal }

// The first two are one pen, and the last is blank.
table PenCell | text: Str {
  seven       | "7"
  spaced      | " 7 "
  other       | "B"
  blank       | " "
}

type Metres = Int where 0 <= it <= 3

// A row that starts an export has a row of names before it, and a row of means after it.
data PenRow { pen: PenCell, depth: Metres, starts_export: Bool }

test "readings are never mixed from two pens, and those of one are read as if it had no name" (
  first: PenRow,
  others: List<PenRow>,
) {
  column = sim.one_of(["pen", "Cage", "MERD", " Pen"])
    + sim.one_of(["", " ", "_", "-"])
    + sim.one_of(["", "ID", "no", "Nr."])
  names = "{column},time,depth,temp,o2\n"
  var text = copy names, pens = Set<Text>()
  for row in [first] + others {
    line = "{row.pen.text},2026-07-01 10:00,{row.depth},1{Int(row.pen)},90\n"
    text.add(if row.starts_export { "{names}{line}All,Mean,,12,90\n" } else { line })
    if row.pen != :blank { pens.add(row.pen.text.trim()) }
  }

  if pens.keys() is [one, other, ..] {
    expect refusal(text).contains("“{one}” and “{other}”")
  } else {
    expect load(text) == load(text.replace(column, "remark"))
  }
}

test "each column for the pen is checked by itself, even in October's repeated hour" {
  head = "time,pen,cage id,temp 1m,o2 1m\n2026-10-25 02:00,North,7,12,90\n"
  expect refusal(head + "2026-10-25 02:00,North,7,12,90") == "none"
  expect refusal(head + "2026-10-25 02:00,North,8,12,90").contains("“7” and “8”")
}

// How a row's time ends, and how many minutes that is ahead of UTC. Norway's are 120 in July.
table Ending    | text: Str | minutes: Int {
  nothing       | ""        | 120
  utc           | "Z"       | 0
  minus_zero    | "-00:00"  | 0
  one_ahead     | "+01:00"  | 60
  two_ahead     | "+02:00"  | 120
  three_ahead   | "+03:00"  | 180
  five_behind   | "-05:00"  | -300
  without_colon | "-0500"   | -300
  four_behind   | "-04:00"  | -240
  half_hour     | "-04:30"  | -270
  far_behind    | "-23:00"  | -1380
}

test "each row is in the hour that its offset gives, unless three different ones are behind UTC" (
  first: Ending,
  others: List<Ending>,
) {
  chosen = [first] + others
  text =
    "time,temp 1m,o2 1m\n" + chosen.map(ending => "2026-07-01 10:00{ending.text},12,90\n").join("")
  if Set.of(chosen.map(ending => ending.minutes).filter(minutes => minutes < 0)).size >= 3 {
    expect refusal(text).contains("each row needs one time and not a range")
    return
  }

  season = load(text).season
  ten_in_utc = hour_at("2026-07-01T10:00:00Z")
  for index, hour in season.hours {
    is_written = chosen.any(
      ending => ten_in_utc + (-ending.minutes).floor_div(60) == season.first_hour + index
    )
    expect (hour.oxygen[0].reading is not none) == is_written
  }
}

test "four ranges in a row are refused, whenever they start and however long they are" {
  (start, minutes) = (each(0..24), each(10, 60, 180))
  midnight = time.parse("2026-07-01T00:00:00Z") else panic("it's a time")
  times = List.filled_by(5, i => midnight + 1h * start + 1m * (i * minutes))
  rows = List.filled_by(
    4,
    i => "{zone.format("%F %H:%M", times[i])}-{zone.format("%H:%M", times[i + 1])},12,90",
  )
  expect refusal("time,temp 1m,o2 1m\n{rows.join("\n")}").contains("one time and not a range")
}

test "a file with two pens is refused, and two exports of one pen are loaded" with test_tabs {
  names = "time,{each("pen", "Merd nr")},depth,temperature,oxygen\n"
  tab = open_tab("/")
  drop_file(tab, "one.csv", "{names}2026-07-01 10:00,A,1,20,90\n{names}2026-07-02 10:00,A,1,20,90")
  drop_file(tab, "two.csv", "{names}2026-07-01 10:00,A,1,20,90\n2026-07-01 10:00,B,1,11,90")
  expect text_of(tab, ".provenance > *") == "one.csv | 1 Jul – 2 Jul 2026 · 1 sensor, 1 m to 1 m"
  expect text_of(tab, ".notice span")
    == "two.csv wasn't loaded. It has readings from more than one pen, such as “A” and “B”. Load one at a time."
}

// Four crowded hours from 04:00 on 1 July, whose times end in these ways.
fn four_hours(endings: [Text]) -> Text {
  usual_names
    + List.filled_by(4, i => "\n2026-07-01 0{4 + i}:00{endings[i]},12,12,12,40,40,40").join("")
}

test "hours that are written as ranges are refused, and one offset behind UTC is read"
    with test_tabs {
  expect page_refusal(four_hours(["-05:00", "-06:00", "-07:00", "-08:00"]))
    .contains("each row needs one time and not a range")
  tab = open_deep_farm(four_hours(List.filled(4, "-05:00")))
  expect text_of(tab, ".row-link") == "1 Jul 11:00 – 1 Jul 15:00"
}

import test_tabs
import zone
import ../helpers { open_deep_farm, page_refusal, text_of, usual_names }
import ./reader_helpers { hour_at, refusal, shown }

test "rows may come in any order, and an hour without any is still an hour" {
  text = """
    time,depth,temperature,oxygen
    2026-07-01 12:00,5,14.25,88
    2026-07-01 10:00,1,17,101.5
    2026-07-01 10:00,5,13,
    """

  expect shown(text)
    == ["10:1700 50:1300 10:10150 50:-1", "10:-1 50:-1 10:-1 50:-1", "10:-1 50:1425 10:-1 50:8800"]
  expect load(text).season.format("%F %H:%M", 0) == "2026-07-01 10:00"
}

test "a Norwegian export is read, and the readings in one hour are averaged" {
  text = """
    \u{feff}Merd 7;;;;
    Dato;Klokkeslett;Temp 1 m;Temp 5 m;Oksygen 3 m
    01.07.2026;10:00;17,0;12,5;90
    01.07.2026;10:30;18,0;-999;95
    ;;;;
    """

  expect shown(text) == ["10:1750 50:1250 30:9250"]
  expect load(text).bad_values == 1 and load(text).skipped_lines.is_empty()
}

test "a probe that never gives a reading is dead, and not absent" {
  text = "time,temp 1m,temp 5m,temp 9m,o2 1m,o2 5m\n2026-07-01 10:00,12,NaN,85,90,0"
  expect shown(text) == ["10:1200 50:-1 90:-1 10:9000 50:-1"]
}

test "so is one whose rows are all left out, though a row of means makes no probe" {
  text = """
    time,depth,temp,o2
    2026-07-01 10:00,1,12,90
    2026-07-01 10:00,5,ERR,ERR,no reply
    2026-07-01 10:00,9,12,90
    ,5,,
    Mean,4.3,12,90
    """

  expect shown(text) == ["10:1200 50:-1 90:1200 10:9000 50:-1 90:9000"]
}

fn first_hour(time_column: Str, written: Str) -> Text {
  load("{time_column},temp 1m,o2 1m\n{written},12,90").season.format("%H:%M", 0)
}

test "a time is Norwegian unless it has an offset, or its column's name has" {
  expect first_hour("Time", "2026-07-01 10:00") == "10:00"
  expect first_hour("Time (UTC)", "2026-07-01 10:00") == "12:00"
  expect first_hour("Time (UTC+1)", "2026-07-01 10:00") == "11:00"
  expect first_hour("Time GMT+02:00", "2026-07-01 10:00") == "10:00"
  expect first_hour("Time (UTC+1)", "2026-07-01T10:00+02:00") == "10:00"
}

// One probe of each kind, with these cells in one hour.
fn one_hour(cells: [Text]) -> Text {
  "time,temp 1m,o2 % 1m\n" + cells.map(pair => "2026-07-01 10:00,{pair}\n").join("")
}

test "a value on the edge of the possible is a reading, and the next one out is a dead probe" {
  expect shown(one_hour(["-2.5,250"])) == ["10:-250 10:25000"]
  expect shown(one_hour(["-2.51,250.01"])) == ["10:-1 10:-1"]
  expect shown(one_hour(["35,0"])) == ["10:3500 10:-1"]
  expect shown(one_hour(["35.01,-0.01"])) == ["10:-1 10:-1"]
  expect shown(one_hour(["0,0.01", "0,90.01"])) == ["10:0 10:4501"]
}

test "an impossible value is counted and kept out of the mean, and a blank is only kept out" {
  text = one_hour(["12,90", "35.01,250.01", "-2.51,0", "ERR,inf", ", "])
  expect shown(text) == ["10:1200 10:9000"]
  expect load(text).bad_values == 6
}

test "a reading and an hour's mean both go to the nearest hundredth" {
  expect shown(one_hour(["16.006,69.994"])) == ["10:1601 10:6999"]
  expect shown(one_hour(["16,70", "16.01,69.99"])) == ["10:1601 10:7000"]
  expect shown(one_hour(["16,70", "16,70", "16.01,69.99"])) == ["10:1600 10:7000"]
  expect shown(one_hour(["16,70", "16.01,69.99", "16.01,69.99"])) == ["10:1601 10:6999"]
  expect shown(one_hour(["-1,90", "-1.01,90", "-1.01,90"])) == ["10:-101 10:9000"]
}

test "a file may have 400 days and 80 probes, down to 100 m, and no more" {
  head = "time,depth,temp,o2\n2026-01-01 00:00,100,12,90\n"
  expect load(head + "2027-02-04 23:59,100,12,90").season.hours.size == 9600
  expect refusal(head + "2027-02-05 00:00,100,12,90")
    == "It runs from 1 Jan 2026 to 5 Feb 2027, and the most is 400 days."
  names = "time" + List.filled_by(40, i => ",temp {i}m,o2 {i}m").join("")
  expect refusal("{names}\n2026-07-01 10:00") == "none"
  expect refusal("{names},o2 50m\n2026-07-01 10:00")
    == "It has over 80 probes. Give each sensor one fixed depth."
}

test "rows that can't be placed are left out, and their lines are named" {
  text = """
    time,depth,temp,o2
    2026-07-01 10:00,1,12,90
    yesterday,1,12,90
    2026-07-01 10:00,deep,12,90
    2026-07-01 10:00,1,12,5,90
    """

  expect shown(text) == ["10:1200 10:9000"]
  expect load(text).skipped_lines == [3, 4, 5]
}

test "30 title lines may come before the names, and no more" with test_tabs {
  file = "{usual_names}\n2026-07-01 10:00,12,12,12,90,90,90"
  expect text_of(open_deep_farm("Report\n".repeat(30) + file), ".notice, .verdict") == "Roomy"
  expect page_refusal("Report\n".repeat(31) + file)
    == "It has no row of column names such as time, depth, temperature, oxygen."
}

test "a file that can't be used says why" {
  head = "time,depth,temp,o2\n"
  expect refusal("") == "It has no row of column names such as time, depth, temperature, oxygen."
  expect refusal(head) == "It has no row with a depth and a time such as 2026-07-14 13:00."
  expect refusal(head + "\"2026") == "It can't be read as CSV at line 2."
  expect refusal(head + "2026-07-01 10:00,1,12,8.4") == oxygen_unit.advice
  expect refusal(head + "1970-01-01 10:00,1,12,90\n2026-07-01 10:00,1,12,90")
    == "It runs from 1 Jan 1970 to 1 Jul 2026, and the most is 400 days."
  expect refusal(head + List.filled_by(41, i => "2026-07-01 10:00,{i},12,90\n").join(""))
    == "It has over 80 probes. Give each sensor one fixed depth."
}

test "no text makes the reader panic" (cells: List<Text>, year: u16) {
  _ = refusal(cells.join(","))
  _ = refusal("time,depth,temp,o2\n{year.zero_pad(4)}-12-31 23:00,{cells.join(",")}")
  _ = refusal("time,temp 1m,o2 1m\n{year.zero_pad(4)}-01-01T00:00+14,{cells.join(",")}")
}

// The reader against a plain model. With few hours and sensors, visits often share both.
type Slot = Int where 0 <= it <= 3
type Minute = Int where 0 <= it <= 59
type Heat = Int where -250 <= it <= 3500
type Air = Int where 2001 <= it <= 25_000

// What one sensor said at one time. A failed probe leaves a blank, or else writes a code.
data Visit { hour: Slot, minute: Minute, sensor: Slot, heat: Heat?, air: Air?, writes_code: Bool }

// They are out of order, as a file's may be.
const sensor_depths: List<Depth> = [125, 5, 1000, 30]

fn written(value: Int?, visit: Visit) -> Text {
  hundredths = value else return if visit.writes_code { "-999" } else { "" }
  (F64(hundredths) / 100.0).to_fixed(2)
}

fn metres_of(sensor: Slot) -> Text { (F64(sensor_depths[sensor]) / 10.0).to_fixed(1) }

fn with_a_row_for_each_depth(visits: [Visit]) -> Text {
  var text = "oxygen %,depth,time,temperature\n"
  for visit in visits {
    at = "2026-07-01 1{visit.hour}:{visit.minute.zero_pad(2)}"
    (heat, air) = (written(visit.heat, visit), written(visit.air, visit))
    text.add("{air},{metres_of(visit.sensor)},{at},{heat}\n")
  }

  text
}

fn in_norwegian_columns(visits: [Visit], sensors: [Slot]) -> Text {
  names = sensors.map(sensor => ";Temp {metres_of(sensor)} m;Oksygen % {metres_of(sensor)} m")
  var text = "Tid" + names.join("").replace(".", ",")
  for visit in visits {
    own = ";{written(visit.heat, visit)};{written(visit.air, visit)}".replace(".", ",")
    text.add("\n01.07.2026 1{visit.hour}:{visit.minute.zero_pad(2)}")
    for sensor in sensors {
      text.add(if sensor == visit.sensor { own } else { ";;" })
    }
  }

  text
}

fn model_profile(visits: [Visit], hour: Int, value_of: fn(Visit) -> Int?) -> Profile {
  var probes = List<Probe>()
  for sensor in [1, 3, 0, 2] {
    if not visits.any(visit => visit.sensor == sensor) { continue }
    values =
      visits.filter(visit => visit.sensor == sensor and visit.hour == hour).filter_map(value_of)
    mean = (F64(values.sum()) / F64(max(values.size, 1)) + 0.5).floor().to_int_clamped(-999, 25_000)
    probes.push(Probe {
      depth: sensor_depths[sensor],
      reading: if values.is_empty() { none } else { mean },
    })
  }

  probes
}

test "either layout, in any order, gives every hour the mean of each probe or its death" (
  first: Visit,
  others: List<Visit>,
) {
  visits: List<Visit> = [first] + others
  hours = visits.map(visit => visit.hour).sorted()
  (from, to) = (hours[0], hours[hours.size - 1])

  // Hour 495,248 began at 10:00 on 1 July 2026 in Norway.
  season = Season {
    first_hour: 495_248 + from,
    hours: List.filled_by(to - from + 1, i => Hour {
      temperature: model_profile(visits, from + i, visit => visit.heat.map(value => Int(value))),
      oxygen: model_profile(visits, from + i, visit => visit.air.map(value => Int(value))),
    }),
  }

  coded = visits.filter(visit => visit.writes_code)
  bad_values = coded.count(visit => visit.heat is none) + coded.count(visit => visit.air is none)
  sensors = Set.of(visits.map(visit => visit.sensor)).keys()
  expect load(with_a_row_for_each_depth(visits)) == Loaded { season, bad_values }
  expect load(in_norwegian_columns(visits, sensors)) == Loaded { season, bad_values }
}

table Fault     | time: Str          | ending: Str {
  no_time       | ""                 | ""
  unset_clock   | "0000-00-00 00:00" | ""
  date_alone    | "2026-07-01"       | ""
  error_message | "2026-07-01 10:00" | ",no reply"
}

test "a sensor whose rows are spoilt is as dead as one whose readings are blank" (
  first: Visit,
  others: List<Visit>,
  faults: [Fault; 2],
) {
  text = with_a_row_for_each_depth([first] + others)
  spoilt = faults.map(fault => "90,7,{fault.time},12{fault.ending}\n").join("")
  blank = ",7,2026-07-01 1{first.hour}:00,\n"
  expect load(text + spoilt).season == load(text + blank).season
}

type Pick = Int where 0 <= it <= 3

const pen_words: List<Text> = ["pen", "Cage", "MERD", " Pen"]
const pen_endings: List<Text> = ["", "ID", "no", "Nr."]
const pen_joints: List<Text> = ["", " ", "_", "-"]

// The first two are one pen, and the last is blank.
const pen_cells: List<Text> = ["7", " 7 ", "B", " "]

// A row that starts an export has a row of names before it, and a row of means after it.
data PenRow { pen: Pick, sensor: Slot, starts_export: Bool }

test "readings are never mixed from two pens, and those of one are read as if it had no name" (
  name: [Pick; 3],
  first: PenRow,
  others: List<PenRow>,
) {
  column = pen_words[name[0]] + pen_joints[name[1]] + pen_endings[name[2]]
  names = "{column},time,depth,temp,o2\n"
  var text = copy names, pens = Set<Text>()
  for row in [first] + others {
    line = "{pen_cells[row.pen]},2026-07-01 10:00,{row.sensor},1{row.pen},90\n"
    text.add(if row.starts_export { "{names}{line}All,Mean,,12,90\n" } else { line })
    if row.pen < 3 { pens.add(pen_cells[row.pen].trim()) }
  }

  if pens.keys() is [one, other, ..] {
    expect refusal(text).contains("“{one}” and “{other}”")
  } else {
    expect load(text) == load(text.replace(column, "remark"))
  }
}

test "each column for the pen is checked by itself, even in October's repeated hour" {
  head = "time,pen,cage id,temp 1m,o2 1m\n2026-10-25 02:00,North,7,12,90\n"
  expect refusal(head + "2026-10-25 02:00,North,7,12,90") == "none"
  expect refusal(head + "2026-10-25 02:00,North,8,12,90").contains("“7” and “8”")
}

// Each has its minutes ahead of UTC. Norway's are 120 in July.
const offsets: List<(Text, Int)> = [
  ("", 120), ("Z", 0), ("-00:00", 0), ("+01:00", 60), ("+02:00", 120), ("+03:00", 180),
  ("-05:00", -300), ("-0500", -300), ("-04:00", -240), ("-04:30", -270), ("-23:00", -1380),
]

type OffsetPick = Int where 0 <= it <= 10

test "each row is in the hour that its offset gives, unless three different ones are behind UTC" (
  first: OffsetPick,
  others: List<OffsetPick>,
) {
  chosen = ([first] + others).map(pick => offsets[pick])
  text = "time,temp 1m,o2 1m\n"
    + chosen.map(((ending, _)) => "2026-07-01 10:00{ending},12,90\n").join("")
  if Set.of(chosen.map(each => each.1).filter(minutes => minutes < 0)).size >= 3 {
    expect refusal(text).contains("each row needs one time and not a range")
    return
  }

  season = load(text).season
  for index, hour in season.hours {
    // Hour 495,250 began at 10:00 UTC.
    is_written =
      chosen.any(((_, minutes)) => 495_250 + (-minutes).floor_div(60) == season.first_hour + index)
    expect (hour.oxygen[0].reading is not none) == is_written
  }
}

test "four ranges in a row are refused, whenever they start and however long they are" {
  (start, minutes) = (each(0..24), each(10, 60, 180))
  times = List.filled_by(
    5,
    i => Moment.checked_from_ms((60 * (495_240 + start) + i * minutes) * 60_000)
      else panic("it's in 2026"),
  )
  rows = List.filled_by(
    4,
    i => "{zone.format("%F %H:%M", times[i])}-{zone.format("%H:%M", times[i + 1])},12,90",
  )
  expect refusal("time,temp 1m,o2 1m\n{rows.join("\n")}").contains("one time and not a range")
}

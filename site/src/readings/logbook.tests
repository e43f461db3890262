import ../rules/probes { Probe, Profile }
import ../rules/water { Hour }
import ./load { Loaded, load }
import ./reader_helpers { hour_at, one_hour, shown }
import ./season { Season }

test "an impossible value is counted and kept out of the mean, and a blank is only kept out" {
  text = one_hour(["12,90", "35.01,250.01", "-2.51,0", "ERR,inf", ", "])
  expect shown(text) == ["10:1200 10:9000"]
  expect load(text).bad_values == 6
}

test "a reading and an hour's mean both go to the nearest hundredth" {
  expect shown(one_hour(["16.006,69.994"])) == ["10:1601 10:6999"]
  expect shown(one_hour(["16,70", "16.01,69.99"])) == ["10:1601 10:7000"]
  expect shown(one_hour(["16,70", "16,70", "16.01,69.99"])) == ["10:1600 10:7000"]
  expect shown(one_hour(["16,70", "16.01,69.99", "16.01,69.99"])) == ["10:1601 10:6999"]
  expect shown(one_hour(["-1,90", "-1.01,90", "-1.01,90"])) == ["10:-101 10:9000"]
}

test "a probe that never gives a reading is dead, and not absent" {
  text = "time,temp 1m,temp 5m,temp 9m,o2 1m,o2 5m\n2026-07-01 10:00,12,NaN,85,90,0"
  expect shown(text) == ["10:1200 50:-1 90:-1 10:9000 50:-1"]
}

test "so is one whose rows are all left out, though a row of means makes no probe" {
  text = """
    time,depth,temp,o2
    2026-07-01 10:00,1,12,90
    2026-07-01 10:00,5,ERR,ERR,no reply
    2026-07-01 10:00,9,12,90
    ,5,,
    Mean,4.3,12,90
    """

  expect shown(text) == ["10:1200 50:-1 90:1200 10:9000 50:-1 90:9000"]
}

// The reader against a plain model. With few hours and sensors, visits often share both.
type HoursAfterTen = Int where 0 <= it <= 3
type Minute = Int where 0 <= it <= 59
type Heat = Int where -250 <= it <= 3500
type Air = Int where 2001 <= it <= 25_000

// What one sensor said at one time. A failed probe leaves a blank, or else writes a code.
data Visit {
  hour: HoursAfterTen,
  minute: Minute,
  sensor: Sensor,
  heat: Heat?,
  air: Air?,
  writes_code: Bool,
}

// They are out of order, as a file's may be.
table Sensor | depth: Depth {
  lower      | 125
  top        | 5
  bottom     | 1000
  upper      | 30
}

fn written(value: Int?, visit: Visit) -> Text {
  hundredths = value else return if visit.writes_code { "-999" } else { "" }
  (F64(hundredths) / 100.0).to_fixed(2)
}

fn metres_of(sensor: Sensor) -> Text { (F64(sensor.depth) / 10.0).to_fixed(1) }

fn with_a_row_for_each_depth(visits: [Visit]) -> Text {
  var text = "oxygen %,depth,time,temperature\n"
  for visit in visits {
    at = "2026-07-01 1{visit.hour}:{visit.minute.zero_pad(2)}"
    (heat, air) = (written(visit.heat, visit), written(visit.air, visit))
    text.add("{air},{metres_of(visit.sensor)},{at},{heat}\n")
  }

  text
}

fn in_norwegian_columns(visits: [Visit], sensors: [Sensor]) -> Text {
  names = sensors.map(sensor => ";Temp {metres_of(sensor)} m;Oksygen % {metres_of(sensor)} m")
  var text = "Tid" + names.join("").replace(".", ",")
  for visit in visits {
    own = ";{written(visit.heat, visit)};{written(visit.air, visit)}".replace(".", ",")
    text.add("\n01.07.2026 1{visit.hour}:{visit.minute.zero_pad(2)}")
    for sensor in sensors {
      text.add(if sensor == visit.sensor { own } else { ";;" })
    }
  }

  text
}

fn model_profile(visits: [Visit], hour: Int, value_of: fn(Visit) -> Int?) -> Profile {
  var probes = List<Probe>()
  for sensor in Sensor.all.sorted_by(each => each.depth) {
    if not visits.any(visit => visit.sensor == sensor) { continue }
    values =
      visits.filter(visit => visit.sensor == sensor and visit.hour == hour).filter_map(value_of)
    mean = (F64(values.sum()) / F64(max(values.size, 1)) + 0.5).floor().to_int_clamped(-999, 25_000)
    probes.push(Probe { depth: sensor.depth, reading: if values.is_empty() { none } else { mean } })
  }

  probes
}

test "either layout, in any order, gives every hour the mean of each probe or its death" (
  first: Visit,
  others: List<Visit>,
) {
  visits: List<Visit> = [first] + others
  hours = visits.map(visit => visit.hour).sorted()
  (from, to) = (hours[0], hours[hours.size - 1])

  season = Season {
    first_hour: hour_at("2026-07-01T10:00:00+02:00") + from,
    hours: List.filled_by(to - from + 1, i => Hour {
      temperature: model_profile(visits, from + i, visit => visit.heat.map(value => Int(value))),
      oxygen: model_profile(visits, from + i, visit => visit.air.map(value => Int(value))),
    }),
  }

  coded = visits.filter(visit => visit.writes_code)
  bad_values = coded.count(visit => visit.heat is none) + coded.count(visit => visit.air is none)
  sensors = Set.of(visits.map(visit => visit.sensor)).keys()
  expect load(with_a_row_for_each_depth(visits)) == Loaded { season, bad_values }
  expect load(in_norwegian_columns(visits, sensors)) == Loaded { season, bad_values }
}

table Fault     | time: Str          | ending: Str {
  no_time       | ""                 | ""
  unset_clock   | "0000-00-00 00:00" | ""
  date_alone    | "2026-07-01"       | ""
  error_message | "2026-07-01 10:00" | ",no reply"
}

test "a sensor whose rows are spoilt is as dead as one whose readings are blank" (
  first: Visit,
  others: List<Visit>,
  faults: [Fault; 2],
) {
  text = with_a_row_for_each_depth([first] + others)
  spoilt = faults.map(fault => "90,7,{fault.time},12{fault.ending}\n").join("")
  blank = ",7,2026-07-01 1{first.hour}:00,\n"
  expect load(text + spoilt).season == load(text + blank).season
}

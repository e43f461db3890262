import ./load { load }
import ./reader_helpers { shown }

test "the hour that is repeated in October counts twice, and March's missing one not at all" {
  head = "time,depth,temp,o2\n"
  autumn = ["01:00,1,1,90", "02:00,1,2,90", "02:00,1,3,90", "03:00,1,4,90"]
  expect shown(head + autumn.map(row => "2026-10-25 {row}\n").join(""))
    == ["10:100 10:9000", "10:200 10:9000", "10:300 10:9000", "10:400 10:9000"]
  expect shown(head + "2026-03-29 01:00,1,5,90\n2026-03-29 03:00,1,6,90").size == 2
}

// A file of 25 October with a row for each time, depth and temperature, such as "02:00,5,12".
fn october(rows: [Text]) -> Text {
  "time,depth,temp,o2\n" + rows.map(row => "2026-10-25 {row},90\n").join("")
}

fn temperatures(text: Str) -> List<Text> {
  load(text).season.hours
    .map(hour => hour.temperature.map(probe => "{probe.reading else -1}").join(" "))
}

test "each depth has its own two turns in the repeated hour, oldest first or newest first" {
  times: List<Text> = ["01:00", "02:00", "02:00", "03:00"]
  top = List.filled_by(4, i => "{times[i]},1,{11 + i}")
  bottom = List.filled_by(4, i => "{times[i]},5,{1 + i}")
  by_time = List.filled_by(8, i => if i % 2 == 0 { top[i / 2] } else { bottom[i / 2] })
  by_depth = top + bottom
  for rows in [by_time, by_depth, by_time.reversed(), by_depth.reversed()] {
    expect temperatures(october(rows)) == ["1100 100", "1200 200", "1300 300", "1400 400"]
  }
}

test "the repeated hour starts where the clock turns back, even if no time is written twice" {
  rows: List<Text> = [
    "01:30:01,1,1", "02:00:01,1,2", "02:30:01,1,3", "02:00:02,1,20", "02:30:02,1,21",
    "03:00:02,1,4",
  ]
  expect temperatures(october(rows)) == ["100", "250", "2050", "400"]
  expect temperatures(october(rows.reversed())) == ["100", "250", "2050", "400"]
}

test "a file that was sorted by its written times keeps the two hours apart" {
  expect temperatures(october(["02:00,1,2", "02:00,1,20", "02:30,1,3", "02:30,1,21"]))
    == ["250", "2050"]
}

test "a row that could be in either of the repeated hours is in neither" {
  // The sensor at 5 m wrote nothing in the first of them.
  text = october([
    "01:00,1,1", "01:00,5,1", "02:00,1,2", "02:00,1,3", "02:00,5,3", "03:00,1,4", "03:00,5,4",
  ])
  expect temperatures(text) == ["100 100", "200 -1", "300 -1", "400 400"]
  expect load(text).skipped_lines == [6]
}

test "so are rows that are out of order, or that share a time more than twice" {
  shuffled = october(["03:00,1,4", "02:00,1,2", "02:00,1,3", "01:00,1,1", "04:00,1,5", "soon,1,6"])
  expect temperatures(shuffled) == ["100", "-1", "-1", "400", "500"]
  expect load(shuffled).skipped_lines == [3, 4, 7]
  copied = october(["01:00,1,1", "02:00,1,2", "02:00,1,2", "02:00,1,3", "02:00,1,3", "03:00,1,4"])
  expect temperatures(copied) == ["100", "-1", "-1", "400"]
}

test "a file that has the newest first may begin in the repeated hour" {
  expect temperatures(october(["02:00,1,3", "02:00,1,2", "01:00,1,1"])) == ["100", "200", "300"]
}

type Layout = oldest_first | newest_first | sorted_as_written

test "whichever rows are missing on that night, no reading is put in another hour" (
  is_missing: [Bool; 12],
  layout: Layout,
) {
  // There's a row every 20 minutes, whose temperature is the number of its hour, from 1 to 4.
  var rows = List<Text>()
  for i in 0..12 {
    if not is_missing[i] {
      rows.push("0{[1, 2, 2, 3][i / 3]}:{2 * (i % 3)}0,1,{1 + i / 3}")
    }
  }

  rows.push("04:00,1,5")
  if layout == :newest_first { rows.reverse() }
  if layout == :sorted_as_written { rows.sort() }
  for i, heat in temperatures(october(rows)).reversed() {
    expect heat == "{5 - i}00" or (heat == "-1" and is_missing.has(true))
  }
}

test "a season with two Octobers has both repeated hours" {
  earlier = ["02:00,1,1", "02:30,1,1", "02:00,1,2", "03:00,1,3"].map(row => "2025-10-26 {row},90\n")
  text = october(["02:00,1,4", "02:00,1,5"]).replace("o2\n", "o2\n" + earlier.join(""))
  hours = temperatures(text)
  expect hours[..3] == ["100", "200", "300"] and hours[hours.size - 3..] == ["-1", "400", "500"]
}

// Exports that were joined as they came, with whatever lies at the seams.
import test_tabs
import ../helpers { figures, go_to_hour, open_deep_farm, page_refusal, room, usual_names }
import ./load { load }
import ./reader_helpers { refusal, shown }
import ./season { Quantity, profile_of }

// A row of names and a row of cells, with @ for the time. Those of one `kind` mean the same.
table Columns           | kind: Int | names: Str                      | cells: Str {
  usual                 | 1         | "@,temp 1m,o2 1m"               | "@,26,31"
  respelled             | 1         | "@,Temperatur 1 m,Oksygen 1 m"  | "@,26,31"
  swapped               | 2         | "@,o2 1m,temp 1m"               | "@,31,26"
  moved                 | 3         | "@,temp 9m,o2 9m"               | "@,26,31"
  wider                 | 4         | "@,temp 9m,o2 9m,temp 1m,o2 1m" | "@,26,31,27,32"
  numbered              | 5         | "@,id,temp 1m,o2 1m"            | "@,7,26,"
  time_last             | 6         | "temp 1m,o2 1m,@"               | "26,31,@"
  by_depth              | 7         | "depth,@,temp,o2"               | "1,@,26,31"
  by_depth_swapped      | 8         | "depth,@,o2,temp"               | "1,@,31,26"
  oxygen_first          | 9         | "DO 1m,@,temp 1m"               | "31,@,26"
  deep_oxygen_first     | 10        | "DO 9m,@,temp 1m"               | "31,@,26"
  with_remarks          | 11        | "@,temp 1m,o2 1m,a,b,c"         | "@,26,31,,,OK"
  with_remarks_left_off | 11        | "@,temp 1m,o2 1m,a,b,c"         | "@,26,31"
}

table Ending | text: Str {
  line_break | "\n"
  windows    | "\r\n"
  nothing    | ""
  footer     | "\nEnd of report"
}

data Export { columns: Columns, has_mark: Bool, has_title: Bool, is_time_odd: Bool, ending: Ending }

// It has two rows, in hours that no other export has.
fn Export.text(self, place: Int) -> Text {
  mark = if @has_mark { "\u{feff}" } else { "" }
  title = if @has_title { "Probes:,temp 1m,o2 1m,temp 9m\n" } else { "" }
  names = @columns.names.replace("@", if @is_time_odd { "Logged at" } else { "time" })
  rows = [0, 1].map(row => @columns.cells.replace("@", "2026-07-01 1{2 * place + row}:00"))
  "{mark}{title}{names}\n{rows.join("\n")}{@ending.text}"
}

// Every reading, with its hour, its quantity and its depth.
fn readings_in(text: Str) -> List<Text> {
  season = load(text).season
  var found = List<Text>()
  for index, hour in season.hours {
    for quantity in Quantity.all {
      for probe in profile_of(hour, quantity) {
        reading = probe.reading else continue
        found.push("{season.first_hour + index} {quantity.name} {probe.depth} {reading}")
      }
    }
  }

  found
}

test "a second table's readings aren't put under the first one's names" {
  june = "time,temp 1m,o2 1m\n2026-06-30 23:00,18,90\n"
  expect refusal(june + "time,temp 9m,o2 9m\n2026-07-01 00:00,11,90\n")
    == "Line 3 starts a table with other columns. Give the whole file the same ones."
}

test "any number of exports are joined, until one has other columns, units or times" (
  are_respelled: List<Bool>,
  later: List<Export>,
) {
  var text = ""
  for is_respelled in [false] + are_respelled {
    text.add(if is_respelled { "Tid,Temperatur 1 m,Oksygen 1 m" } else { "time,temp 1m,o2 1m" })
    text.add("\n2026-07-01 10:00,12,90\n")
  }

  expect shown(text) == ["10:1200 10:9000"]
  other = each(
    "time,o2 1m,temp 1m\n@,90,12\n",
    "time,temp 9m,o2 9m\n@,12,90\n",
    "time,temp 1m,o2 1m mg/L\n@,12,8\n",
    "time,depth,temp,o2\n@,1,12,90\n",
    "time (UTC),temp 1m,o2 1m\n@,12,90\n",
  )
  rest = other.replace("@", "2026-07-01 10:00") + later.map(export => export.text(0)).join("")
  expect refusal(text + rest).starts_with("Line {text.lines().size + 1} starts a table")
}

test "a join loads just when its columns are the same, and then moves no reading" (
  first: Export,
  second: Export,
  third: Export?,
) {
  exports: List<Export> = [
    Export { ..first, is_time_odd: false },
    Export { ..second, columns: each(first.columns, second.columns) },
  ] + [third].filter_map(export => export)
  var text = "", alone = List<Text>(), other_line: Int? = none
  for place, export in exports {
    line = text.bytes.count(byte => byte == '\n') + if export.has_title { 2 } else { 1 }

    // Nothing shows whether “End of reportdepth” is the name of a column of depths.
    is_garbled = text.ends_with("report")
      and not export.has_title
      and (export.columns.names.starts_with("depth") or export.columns.names.starts_with("DO"))
    if other_line is none and (is_garbled or export.columns.kind != first.columns.kind) {
      other_line = line
    }

    text.add(export.text(place))
    alone.append(readings_in(Export { ..export, is_time_odd: false }.text(place)))
  }

  joined = readings_in(text) catch problem {
    expect other_line is some(line) and problem.reason.starts_with("Line {line} starts a table")
    return
  }

  expect other_line is none
  if exports.all(export => export.ending is :line_break | :windows) { expect joined == alone }
  expect joined.all(reading => alone.has(reading)) and 2 * joined.size >= alone.size
}

test "byte-order marks never change a file's hours, even before quoted names" (
  columns: Columns,
  is_quoted: Bool,
  marks: [Bool; 4],
) {
  names = if is_quoted { "\"{columns.names.replace(",", "\",\"")}\"" } else { Text(columns.names) }
  lines = [names, columns.cells, names, columns.cells]
  var plain = "", marked = ""
  for i, line in lines {
    written = line.replace("@", if i % 2 == 0 { "time" } else { "2026-07-01 1{i}:00" })
    plain.add("{written}\n")
    marked.add("{"\u{feff}".repeat(if marks[i] { 2 - i / 2 } else { 0 })}{written}\n")
  }

  expect load(marked) == load(plain)
}

test "remarks, units and summaries that mention probes start no table" {
  rows = ["2026-07-01 10:00,26,31,", "2026-07-01 11:00,26,31,"]
  names = "time,temp 1m,o2 1m,remark"
  between = each(
    "2026-07-01 10:30,26,31,Cleaned temp 1m and o2 1m in good time",
    "2026-07-01 10:30,Temp error,O2 error,",
    ",Temp °C,O2 % saturation,",
    "Oxygen probe at 1 m replaced",
    "Statistic,temp 1m,o2 1m,\nMean,26,31,",
  )
  expect readings_in("{names}\n{rows[0]}\n{between}\n{rows[1]}\nProbes:,temp 1m,temp 9m,o2 1m")
    == readings_in("{names}\n{rows.join("\n")}")
}

test "names that could end the same in another table are refused after a missing line break" {
  for (names, cells, other_names) in [
    ("1m temp,time,o2 1m", "26,@,31", "11m temp,time,o2 1m"),
    ("o2 1m,time,temp 1m", "31,@,26", "co2 1m,time,temp 1m"),
    ("time,id,temp 1m,o2 1m", "@,7,26,", "Logged at,temp 1m,o2 1m"),
    ("time,temp 1m,o2 1m", "@,NaN", "time,id,temp 1m,o2 1m"),
  ] {
    row = cells.replace("@", "2026-07-01 10:00")
    expect load("{names}\n{row}\n{row}{other_names}\n{row}") fails Unusable {
      reason: "Line 3 starts a table with other columns. Give the whole file the same ones.",
    }
  }
}

test "a wider table isn't taken for the first one's names after a row of readings" {
  names = each("Logged at,id,temp 1m,o2 1m", "id,time,temp 1m,o2 1m")
  expect load(
    "time,temp 1m,o2 1m\n2026-07-01 10:00,26,31\n{names}\n2026-07-01 11:00,7,26,"
  ) fails Unusable { .. }
}

test "an unknown name is taken for the time where the first has it, and rows without one are left out" {
  first = "id,time,temp 1m,o2 1m\n7,2026-07-01 10:00,26,31\n"
  text = first + "Logged at,id,temp 1m,o2 1m\n2026-07-01 11:00,7,27,32"
  expect readings_in(text) == readings_in(first) and load(text).skipped_lines == [3, 4]
  expect load(first + "id,Logged at (UTC),temp 1m,o2 1m\n7,2026-07-01 11:00,27,32") fails Unusable {
    ..,
  }
}

test "a single table whose rows name their probes is taken for a join, until that column goes" {
  names = "Tid;Lokalitet;Sensor;Status;Dybde;Temperatur;Oksygen (%)"
  rows = "\n01.07.2026 10:00;Dypvika;Temp 1 m;OK;1;12;90".repeat(2)
  expect load(names + rows) fails Unusable {
    reason: "Line 2 starts a table with other columns. Give the whole file the same ones.",
  }

  expect readings_in(names.replace("Sensor;", "") + rows.replace("Temp 1 m;", "")).size == 2
}

const byte_order_mark = "\u{feff}"
const first_export = "{usual_names}\n2026-07-01 10:00,12,12,12,90,90,90"

test "a join is refused at the line where a table with other columns starts" with test_tabs {
  set_time_limit(2m)
  rest = ",temp 10m,temp 20m,temp 30m,o2 10m,o2 20m,o2 30m\n2026-07-01 11:00,19,12,12,90,90,90"
  (file, line) = each(
    ("{byte_order_mark}{first_export}\n{byte_order_mark}time{rest}", 3),
    ("{first_export}\nLogged at{rest}", 3),
    ("{first_export}time{rest}", 2),
  )
  expect page_refusal(file)
    == "Line {line} starts a table with other columns. Give the whole file the same ones."
}

test "exports with the same columns are joined, though each has a byte-order mark" with test_tabs {
  tab = open_deep_farm(
    "{byte_order_mark}{first_export}\n{byte_order_mark}{usual_names}\n2026-07-01 11:00,19,19,12,90,90,90"
  )
  expect figures(tab, room) == "Crowded | 14.3–20 m | 4,536 m³"
  go_to_hour(tab, 0)
  expect figures(tab, room) == "Roomy | 0–20 m | 15,915 m³"
}

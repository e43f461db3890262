// Exports that were joined as they came, with whatever lies at the seams.
import ./load { load }
import ./season { profile_of }
import ./header { Quantity }

// A row of names and a row of cells, with @ for the time. Those of one `kind` mean the same.
table Columns           | kind: Int | names: Str                      | cells: Str {
  usual                 | 1         | "@,temp 1m,o2 1m"               | "@,26,31"
  respelled             | 1         | "@,Temperatur 1 m,Oksygen 1 m"  | "@,26,31"
  swapped               | 2         | "@,o2 1m,temp 1m"               | "@,31,26"
  moved                 | 3         | "@,temp 9m,o2 9m"               | "@,26,31"
  wider                 | 4         | "@,temp 9m,o2 9m,temp 1m,o2 1m" | "@,26,31,27,32"
  numbered              | 5         | "@,id,temp 1m,o2 1m"            | "@,7,26,"
  by_depth              | 6         | "depth,@,temp,o2"               | "1,@,26,31"
  by_depth_swapped      | 7         | "depth,@,o2,temp"               | "1,@,31,26"
  oxygen_first          | 8         | "DO 1m,@,temp 1m"               | "31,@,26"
  deep_oxygen_first     | 9         | "DO 9m,@,temp 1m"               | "31,@,26"
  with_remarks          | 10        | "@,temp 1m,o2 1m,a,b,c"         | "@,26,31,,,OK"
  with_remarks_left_off | 10        | "@,temp 1m,o2 1m,a,b,c"         | "@,26,31"
}

table Ending | text: Str {
  line_break | "\n"
  windows    | "\r\n"
  nothing    | ""
  footer     | "\nEnd of report"
}

data Export { columns: Columns, has_mark: Bool, has_title: Bool, is_time_odd: Bool, ending: Ending }

// It has two rows, in hours that no other export has.
fn Export.text(self, place: Int) -> Text {
  mark = if @has_mark { "\u{feff}" } else { "" }
  title = if @has_title { "Probes:,temp 1m,o2 1m,temp 9m\n" } else { "" }
  names = @columns.names.replace("@", if @is_time_odd { "Logged at" } else { "time" })
  rows = [0, 1].map(row => @columns.cells.replace("@", "2026-07-01 1{2 * place + row}:00"))
  "{mark}{title}{names}\n{rows.join("\n")}{@ending.text}"
}

// Every reading, with its hour, its quantity and its depth.
fn readings_in(text: Str) -> List<Text> {
  season = load(text).season
  var found = List<Text>()
  for index, hour in season.hours {
    for quantity in Quantity.all {
      for probe in profile_of(hour, quantity) {
        reading = probe.reading else continue
        found.push("{season.first_hour + index} {quantity.name} {probe.depth} {reading}")
      }
    }
  }

  found
}

test "a join loads just when its columns are the same, and then moves no reading" (
  first: Export,
  second: Export,
  third: Export?,
) {
  exports: List<Export> = [
    Export { ..first, is_time_odd: false },
    Export { ..second, columns: each(first.columns, second.columns) },
  ] + [third].filter_map(export => export)
  var text = "", alone = List<Text>(), others_lines = List<Int>()
  for place, export in exports {
    if export.columns.kind != first.columns.kind {
      others_lines.push(
        text.bytes.count(byte => byte == '\n') + if export.has_title { 2 } else { 1 }
      )
    }

    text.add(export.text(place))
    alone.append(readings_in(Export { ..export, is_time_odd: false }.text(place)))
  }

  joined = readings_in(text) catch problem {
    expect others_lines.first() is some(line) and problem.reason.starts_with("Line {line} starts a")
    return
  }

  expect others_lines.is_empty()
  if exports.all(export => export.ending is :line_break | :windows) { expect joined == alone }
  expect joined.all(reading => alone.has(reading)) and 2 * joined.size >= alone.size
}

test "byte-order marks never change a file's hours, even before quoted names" (
  columns: Columns,
  is_quoted: Bool,
  marks: [Bool; 4],
) {
  names = if is_quoted { "\"{columns.names.replace(",", "\",\"")}\"" } else { Text(columns.names) }
  lines = [names, columns.cells, names, columns.cells]
  var plain = "", marked = ""
  for i, line in lines {
    written = line.replace("@", if i % 2 == 0 { "time" } else { "2026-07-01 1{i}:00" })
    plain.add("{written}\n")
    marked.add("{"\u{feff}".repeat(if marks[i] { 2 - i / 2 } else { 0 })}{written}\n")
  }

  expect load(marked) == load(plain)
}

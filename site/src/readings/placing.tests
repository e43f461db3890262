import ./load { load }
import ./reader_helpers { shown }

fn first_hour(time_column: Str, written: Str) -> Text {
  load("{time_column},temp 1m,o2 1m\n{written},12,90").season.format("%H:%M", 0)
}

test "a time is Norwegian unless it has an offset, or its column's name has" {
  expect first_hour("Time", "2026-07-01 10:00") == "10:00"
  expect first_hour("Time (UTC)", "2026-07-01 10:00") == "12:00"
  expect first_hour("Time (UTC+1)", "2026-07-01 10:00") == "11:00"
  expect first_hour("Time GMT+02:00", "2026-07-01 10:00") == "10:00"
  expect first_hour("Time (UTC+1)", "2026-07-01T10:00+02:00") == "10:00"
}

test "rows that can't be placed are left out, and their lines are named" {
  text = """
    time,depth,temp,o2
    2026-07-01 10:00,1,12,90
    yesterday,1,12,90
    2026-07-01 10:00,deep,12,90
    2026-07-01 10:00,1,12,5,90
    """

  expect shown(text) == ["10:1200 10:9000"]
  expect load(text).skipped_lines == [3, 4, 5]
}

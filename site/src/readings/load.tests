import test_tabs
import ../helpers { open_deep_farm, page_refusal, text_of, usual_names }
import ./reader_helpers { refusal, shown }

test "rows may come in any order, and an hour without any is still an hour" {
  text = """
    time,depth,temperature,oxygen
    2026-07-01 12:00,5,14.25,88
    2026-07-01 10:00,1,17,101.5
    2026-07-01 10:00,5,13,
    """

  expect shown(text)
    == ["10:1700 50:1300 10:10150 50:-1", "10:-1 50:-1 10:-1 50:-1", "10:-1 50:1425 10:-1 50:8800"]
  expect load(text).season.format("%F %H:%M", 0) == "2026-07-01 10:00"
}

test "a Norwegian export is read, and the readings in one hour are averaged" {
  text = """
    \u{feff}Merd 7;;;;
    Dato;Klokkeslett;Temp 1 m;Temp 5 m;Oksygen 3 m
    01.07.2026;10:00;17,0;12,5;90
    01.07.2026;10:30;18,0;-999;95
    ;;;;
    """

  expect shown(text) == ["10:1750 50:1250 30:9250"]
  expect load(text).bad_values == 1 and load(text).skipped_lines.is_empty()
}

test "a file may have 400 days and 80 probes, down to 100 m, and no more" {
  head = "time,depth,temp,o2\n2026-01-01 00:00,100,12,90\n"
  expect load(head + "2027-02-04 23:59,100,12,90").season.hours.size == 9600
  expect refusal(head + "2027-02-05 00:00,100,12,90")
    == "It runs from 1 Jan 2026 to 5 Feb 2027, and the most is 400 days."
  names = "time" + List.filled_by(40, i => ",temp {i}m,o2 {i}m").join("")
  expect refusal("{names}\n2026-07-01 10:00") == "none"
  expect refusal("{names},o2 50m\n2026-07-01 10:00")
    == "It has over 80 probes. Give each sensor one fixed depth."
}

test "30 title lines may come before the names, and no more" with test_tabs {
  file = "{usual_names}\n2026-07-01 10:00,12,12,12,90,90,90"
  expect text_of(open_deep_farm("Report\n".repeat(30) + file), ".notice, .verdict") == "Roomy"
  expect page_refusal("Report\n".repeat(31) + file)
    == "It has no row of column names such as time, depth, temperature, oxygen."
}

test "a file that can't be used says why" {
  head = "time,depth,temp,o2\n"
  expect refusal("") == "It has no row of column names such as time, depth, temperature, oxygen."
  expect refusal(head) == "It has no row with a depth and a time such as 2026-07-14 13:00."
  expect refusal(head + "\"2026") == "It can't be read as CSV at line 2."
  expect refusal(head + "2026-07-01 10:00,1,12,8.4") == oxygen_unit.advice
  expect refusal(head + "1970-01-01 10:00,1,12,90\n2026-07-01 10:00,1,12,90")
    == "It runs from 1 Jan 1970 to 1 Jul 2026, and the most is 400 days."
  expect refusal(head + List.filled_by(41, i => "2026-07-01 10:00,{i},12,90\n").join(""))
    == "It has over 80 probes. Give each sensor one fixed depth."
}

test "no text makes the reader panic" (cells: List<Text>, year: u16) {
  _ = refusal(cells.join(","))
  _ = refusal("time,depth,temp,o2\n{year.zero_pad(4)}-12-31 23:00,{cells.join(",")}")
  _ = refusal("time,temp 1m,o2 1m\n{year.zero_pad(4)}-01-01T00:00+14,{cells.join(",")}")
}

import test_tabs { css, open_tab, role }
import ../helpers {
  drop_file, logger_file, open_deep_farm, squeezes, text_of, two_days, usual_names,
}

with test_tabs

test "a dropped file is shown, and is still there after a reload" {
  tab = open_tab("/")
  expect text_of(tab, ".provenance > *")
    == "An invented sample | 1 Jun – 30 Sep 2026 · 11 sensors, 1 m to 36 m"
  drop_file(tab, "pen 7.csv", logger_file(two_days))
  tab.reload()
  expect text_of(tab, ".provenance > *")
    == "pen 7.csv | 1 Jul – 2 Jul 2026 · 5 sensors, 0 m to 16 m"
  tab.click("Back to the sample")
  tab.reload()
  expect text_of(tab, ".provenance strong") == "An invented sample"
}

test "readings that run into a new year are described with both years" {
  cells = "12,12,12,40,40,40"
  tab = open_deep_farm("{usual_names}\n2026-12-31 23:00,{cells}\n2027-01-01 00:00,{cells}")
  expect text_of(tab, ".provenance span") == "31 Dec 2026 – 1 Jan 2027 · 3 sensors, 1 m to 20 m"
  expect squeezes(tab, [:period, :length]) == ["31 Dec 23:00 – 1 Jan 01:00 | at least 2 hours"]
}

test "a file that can't be used says why, and replaces nothing" {
  tab = open_tab("/")
  drop_file(tab, "good.csv", logger_file("..w"))
  drop_file(tab, "bad.csv", "time,depth,temp\n")
  expect text_of(tab, ".notice span") == "bad.csv wasn't loaded. It has no column for oxygen."
  tab.click("Dismiss")
  expect tab.count(css(".notice")) == 0
  tab.reload()
  expect text_of(tab, ".provenance strong") == "good.csv"
}

test "what was left out of a file is reported, until another is loaded" {
  tab = open_tab("/")
  latin_1 = concat(["tid;dybde;temp ", [u8(0xb0)], "C;o2\n1.7.2026 10:00;1;-999;90\nslutt;;;\n"])
  drop_file(tab, "messy.csv", latin_1)
  expect text_of(tab, ".notice")
    == "Left out 1 row with no clear time, depth or columns, starting at line 3. "
      + "Treated 1 impossible value as missing."
  drop_file(tab, "clean.csv", logger_file("."))
  expect tab.count(css(".notice")) == 0
}

test "a file that can't be kept is still shown, and an older one doesn't come back" {
  tab = open_tab("/")
  drop_file(tab, "old.csv", logger_file(".."))
  tab.set_storage_full(true)
  drop_file(tab, "new.csv", logger_file("ww"))
  expect text_of(tab, ".provenance strong") == "new.csv"
  expect text_of(tab, ".notice")
    == "This browser couldn't keep the file, so load it again next time."
  tab.reload()
  expect text_of(tab, ".provenance strong") == "An invented sample"
}

test "a file can be chosen with the button, and one that is too large is refused" {
  tab = open_tab("/")
  tab.add_file("chosen.csv", "text/csv", logger_file(".w").bytes)
  tab.add_file("huge.csv", "text/csv", " ".repeat(30_000_001).bytes)
  tab.type(css("input[type=file]"), "chosen.csv")
  tab.type(css("input[type=file]"), "huge.csv")
  expect text_of(tab, ".provenance strong") == "chosen.csv"
  expect text_of(tab, ".notice span") == "huge.csv wasn't loaded. It's over 30 MB."
}

test "two files that are dropped at once are both refused" {
  tab = open_tab("/")
  tab.add_file("june.csv", "text/csv", logger_file("..").bytes)
  tab.add_file("july.csv", "text/csv", logger_file("ww").bytes)
  tab.drop_files(css(".app"), ["june.csv", "july.csv"])
  expect text_of(tab, ".provenance strong, .notice span")
    == "An invented sample | None of the 2 files was loaded. Join them into one file, or drop just one."
}

test "a drop replaces what is shown and kept just when it's one good file, and else says why not" {
  set_time_limit(2m)

  // Each letter is a file, which is good or bad.
  kinds = each("g", "b", "gg", "gb", "bg", "ggg")
  tab = open_tab("/")
  drop_file(tab, "old.csv", logger_file("."))
  names = List.filled_by(kinds.size, i => "{i}.csv")
  for i, name in names {
    tab.add_file(name, "text/csv", logger_file(if kinds[i] == 'g' { "w" } else { "" }).bytes)
  }

  tab.drop_files(css(".app"), names.map(name => name[..]))
  showing = if kinds == "g" { "0.csv" } else { "old.csv" }
  expect text_of(tab, ".provenance strong") == showing
  expect tab.count(role(:alert)) == if kinds == "g" { 0 } else { 1 }
  tab.reload()
  expect text_of(tab, ".provenance strong") == showing
}

import test_tabs { BrowserTab, css, open_tab }
import ../helpers {
  drop_file, logger_file, open_growing_farm, open_small_farm, paste_records, text_of,
}

with test_tabs

fn listed(tab: BrowserTab) -> List<Text> {
  tab.texts(css(".records tr:has(button) td:not(:last-child)"))
    .chunks(3)
    .map(cells => cells.join(" | "))
}

fn send(tab: BrowserTab, button: Str, date: Str, fish: Str, weight: Str) {
  tab.type("Date", date)
  tab.type("Number of fish", fish)
  tab.type("Mean weight, kg", weight)
  tab.click(button)
}

fn problems(tab: BrowserTab) -> Text { text_of(tab, ".records [role=alert]") }

const growing: List<Text> = ["1 Jul 2026 | 100,000 | 3.900", "3 Jul 2026 | 100,000 | 4.140"]

test "records are listed by date, and stay through a reload and other readings" {
  tab = open_small_farm(".")
  tab.click("Add stock records")
  send(tab, "Add", "2026-07-03", "100 000", "4,140")
  send(tab, "Add", "2026-07-01", "100000", "3.9")
  expect listed(tab) == growing and tab.value("Number of fish") == ""
  tab.click("Close")
  drop_file(tab, "other.csv", logger_file("w"))
  tab.reload()
  expect text_of(tab, "#hour-stock dd") == "100,000 of 3.900 kg | 390.0 tonnes"
  tab.click("Back to the sample")
  tab.click("Edit stock records")
  expect listed(tab) == growing
}

test "a record can be changed and moved, but not onto another's date" {
  tab = open_growing_farm()
  tab.click("Edit stock records")
  tab.click("Change 1 Jul 2026")
  expect ["Date", "Number of fish", "Mean weight, kg"].map(label => tab.value(label))
    == ["2026-07-01", "100000", "3.900"]
  send(tab, "Save", "2026-07-03", "5", "4")
  expect problems(tab) == "There's already a record for 3 Jul 2026." and listed(tab) == growing
  send(tab, "Save", "2026-07-01", "5", "4")
  expect problems(tab) == "" and listed(tab) == ["1 Jul 2026 | 5 | 4.000", growing[1]]
  tab.click("Change 1 Jul 2026")
  send(tab, "Save", "2026-07-09", "0", "4")
  expect listed(tab) == [growing[1], "9 Jul 2026 | 0 | 4.000"]
}

test "a refused record stays in the form with its reason, and a cancelled change does nothing" {
  tab = open_growing_farm()
  tab.click("Edit stock records")
  tab.click("Change 3 Jul 2026")
  send(tab, "Cancel", "2026-07-03", "1", "1")
  send(tab, "Add", "2026-07-03", "1", "1")
  expect problems(tab) == "There's already a record for 3 Jul 2026."
  send(tab, "Add", "2026-07-04", "1", "4140")
  expect problems(tab) == "The mean weight must be 0.01 to 20 kg, with at most three decimals."
  expect tab.value("Mean weight, kg") == "4140" and listed(tab) == growing
}

test "removing every record brings back the Number and Mean weight that were in use" {
  tab = open_growing_farm()
  tab.click("Edit stock records")
  for button in each(
    ["Remove 3 Jul 2026", "Remove 1 Jul 2026"],
    ["Remove all the records", "Remove"],
  ) {
    if button != "Remove" { tab.click("Change 1 Jul 2026") }
    tab.click(button)
  }

  expect listed(tab).is_empty() and tab.is_visible("Add a record")
  tab.click("Close")
  expect tab.value("Number fish") == "75000" and tab.value("Mean weight kg") == "4.00"
  expect text_of(tab, "#count dd, #hour-stock dd")
    == "72 h | 0 h | 0 h | 75,000 of 4.000 kg | 300.0 tonnes"
}

test "two tabs that edit at once keep each other's records" {
  set_time_limit(2m)
  (one, other) = (open_growing_farm(), open_tab("/"))
  for tab in [one, other] { tab.click("Edit stock records") }
  one.click("Change 1 Jul 2026")
  send(other, "Add", "2026-07-02", "2", "2")
  send(one, "Save", "2026-07-02", "1", "1")
  expect problems(one) == "There's already a record for 2 Jul 2026."
  send(one, "Save", "2026-07-01", "1", "1")
  for tab in [one, other] {
    expect listed(tab) == ["1 Jul 2026 | 1 | 1.000", "2 Jul 2026 | 2 | 2.000", growing[1]]
  }
}

const pasted = "Dato;Antall;Snittvekt\n03.07.2026;100 000;4,14\n2026-07-01;100000;3.9"

test "pasted lines replace the list, and are there after a reload" {
  set_time_limit(2m)
  tab = open_small_farm(".")
  tab.click("Add stock records")
  send(tab, "Add", "2026-07-02", "1", "1")
  paste_records(tab, pasted.replace(";", each(";", "\t")).replace(" ", each(" ", "\u{a0}")))
  expect listed(tab) == growing
  tab.reload()
  tab.click("Edit stock records")
  expect listed(tab) == growing
}

test "one bad line refuses a whole paste, and is named with the reason" {
  tab = open_small_farm(".")
  tab.click("Add stock records")
  send(tab, "Add", "2026-07-02", "1", "1")
  for (line, reason) in [
    ("01.07.2026;90000;4", "There's already a record for 1 Jul 2026."),
    ("31.06.2026;90000;4", "The date must be a real one, written as 2026-07-14 or 14.07.2026."),
    ("04.07.2026;90000;21", "The mean weight must be 0.01 to 20 kg, with at most three decimals."),
    (
      "04.07.2026;90000",
      "It must have a date, a number and a weight, separated by tabs or semicolons.",
    ),
  ] {
    paste_records(tab, "{pasted}\n{line}")
    expect problems(tab) == "Nothing was replaced. Line 4: {reason}"
    expect listed(tab) == ["2 Jul 2026 | 1 | 1.000"]
  }

  paste_records(tab, pasted)
  expect problems(tab) == ""
}

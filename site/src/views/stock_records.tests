import test_tabs { BrowserTab, css, open_tab }
import ../helpers {
  cool, deep_file, drop_file, figures, fill_in, go_to_hour, logger_file, open_deep_farm,
  open_growing_farm, open_small_farm, paste_records, squeezes, text_of,
}

with test_tabs

fn listed(tab: BrowserTab) -> List<Text> {
  tab.texts(css(".records tr:has(button) td:not(:last-child)"))
    .chunks(3)
    .map(cells => cells.join(" | "))
}

fn send(tab: BrowserTab, button: Str, date: Str, fish: Str, weight: Str) {
  tab.type("Date", date)
  tab.type("Number of fish", fish)
  tab.type("Mean weight, kg", weight)
  tab.click(button)
}

fn problems(tab: BrowserTab) -> Text { text_of(tab, ".records [role=alert]") }

const growing: List<Text> = ["1 Jul 2026 | 100,000 | 3.900", "3 Jul 2026 | 100,000 | 4.140"]

test "records are listed by date, and stay through a reload and other readings" {
  tab = open_small_farm(".")
  tab.click("Add stock records")
  send(tab, "Add", "2026-07-03", "100 000", "4,140")
  send(tab, "Add", "2026-07-01", "100000", "3.9")
  expect listed(tab) == growing and tab.value("Number of fish") == ""
  tab.click("Close")
  drop_file(tab, "other.csv", logger_file("w"))
  tab.reload()
  expect figures(tab, [:fish, :tonnes]) == "100,000 of 3.900 kg | 390.0 tonnes"
  tab.click("Back to the sample")
  tab.click("Edit stock records")
  expect listed(tab) == growing
}

test "a record can be changed and moved, but not onto another's date" {
  tab = open_growing_farm()
  tab.click("Edit stock records")
  tab.click("Change 1 Jul 2026")
  expect ["Date", "Number of fish", "Mean weight, kg"].map(label => tab.value(label))
    == ["2026-07-01", "100000", "3.900"]
  send(tab, "Save", "2026-07-03", "5", "4")
  expect problems(tab) == "There's already a record for 3 Jul 2026." and listed(tab) == growing
  send(tab, "Save", "2026-07-01", "5", "4")
  expect problems(tab) == "" and listed(tab) == ["1 Jul 2026 | 5 | 4.000", growing[1]]
  tab.click("Change 1 Jul 2026")
  send(tab, "Save", "2026-07-09", "0", "4")
  expect listed(tab) == [growing[1], "9 Jul 2026 | 0 | 4.000"]
}

test "a refused record stays in the form with its reason, and a cancelled change does nothing" {
  tab = open_growing_farm()
  tab.click("Edit stock records")
  tab.click("Change 3 Jul 2026")
  send(tab, "Cancel", "2026-07-03", "1", "1")
  send(tab, "Add", "2026-07-03", "1", "1")
  expect problems(tab) == "There's already a record for 3 Jul 2026."
  send(tab, "Add", "2026-07-04", "1", "4140")
  expect problems(tab) == "The mean weight must be 0.01 to 20 kg, with at most three decimals."
  expect tab.value("Mean weight, kg") == "4140" and listed(tab) == growing
}

test "removing every record brings back the Number and Mean weight that were in use" {
  tab = open_growing_farm()
  tab.click("Edit stock records")
  for button in each(
    ["Remove 3 Jul 2026", "Remove 1 Jul 2026"],
    ["Remove all the records", "Remove"],
  ) {
    if button != "Remove" { tab.click("Change 1 Jul 2026") }
    tab.click(button)
  }

  expect listed(tab).is_empty() and tab.is_visible("Add a record")
  tab.click("Close")
  expect tab.value("Number fish") == "75000" and tab.value("Mean weight kg") == "4.00"
  expect text_of(tab, "#count dd, #hour-stock dd")
    == "72 h | 0 h | 0 h | 75,000 of 4.000 kg | 300.0 tonnes"
}

test "two tabs that edit at once keep each other's records" {
  set_time_limit(2m)
  (one, other) = (open_growing_farm(), open_tab("/"))
  for tab in [one, other] { tab.click("Edit stock records") }
  one.click("Change 1 Jul 2026")
  send(other, "Add", "2026-07-02", "2", "2")
  send(one, "Save", "2026-07-02", "1", "1")
  expect problems(one) == "There's already a record for 2 Jul 2026."
  send(one, "Save", "2026-07-01", "1", "1")
  for tab in [one, other] {
    expect listed(tab) == ["1 Jul 2026 | 1 | 1.000", "2 Jul 2026 | 2 | 2.000", growing[1]]
  }
}

const pasted = "Dato;Antall;Snittvekt\n03.07.2026;100 000;4,14\n2026-07-01;100000;3.9"

test "pasted lines replace the list, and are there after a reload" {
  set_time_limit(2m)
  tab = open_small_farm(".")
  tab.click("Add stock records")
  send(tab, "Add", "2026-07-02", "1", "1")
  paste_records(tab, pasted.replace(";", each(";", "\t")).replace(" ", each(" ", "\u{a0}")))
  expect listed(tab) == growing
  tab.reload()
  tab.click("Edit stock records")
  expect listed(tab) == growing
}

test "one bad line refuses a whole paste, and is named with the reason" {
  tab = open_small_farm(".")
  tab.click("Add stock records")
  send(tab, "Add", "2026-07-02", "1", "1")
  for (line, reason) in [
    ("01.07.2026;90000;4", "There's already a record for 1 Jul 2026."),
    ("31.06.2026;90000;4", "The date must be a real one, written as 2026-07-14 or 14.07.2026."),
    ("04.07.2026;90000;21", "The mean weight must be 0.01 to 20 kg, with at most three decimals."),
    (
      "04.07.2026;90000",
      "It must have a date, a number and a weight, separated by tabs or semicolons.",
    ),
  ] {
    paste_records(tab, "{pasted}\n{line}")
    expect problems(tab) == "Nothing was replaced. Line 4: {reason}"
    expect listed(tab) == ["2 Jul 2026 | 1 | 1.000"]
  }

  paste_records(tab, pasted)
  expect problems(tab) == ""
}

// The count of hours, and the harvest that would end the squeeze.
fn outcome(tab: BrowserTab) -> Text {
  ([text_of(tab, "#count dd")] + squeezes(tab, [:harvest])).join(" | ")
}

const stocked = "01.07.2026;100000;4"
const emptied = "24 h | 48 h | 0 h | 529 fish (2.1 t)"

fn open_cool_farm() -> BrowserTab { open_deep_farm(deep_file("2026-07-01T00:00", cool(72))) }

fn open_records() -> BrowserTab {
  tab = open_cool_farm()
  tab.click("Add stock records")
  tab
}

test "a pen that is emptied with no weight keeps its fish's weight until then" {
  set_time_limit(2m)
  tab = open_records()
  paste_records(tab, "{stocked}\n03.07.2026;{each("0;0", "0;", "0")}")
  expect problems(tab) == "" and outcome(tab) == emptied
  expect listed(tab) == ["1 Jul 2026 | 100,000 | 4.000", "3 Jul 2026 | 0 | –"]
  tab.reload()
  expect outcome(tab) == emptied
}

test "an empty record can be typed with no weight, and one that is given leads the line" {
  set_time_limit(2m)
  tab = open_records()
  paste_records(tab, "{stocked}\n03.07.2026;0;0,01")
  expect text_of(tab, "#count dd") == "71 h | 1 h | 0 h"
  tab.click("Remove 3 Jul 2026")
  send(tab, "Add", "2026-07-03", "0", "")
  expect problems(tab) == "" and outcome(tab) == emptied
  tab.click("Change 3 Jul 2026")
  expect tab.value("Mean weight, kg") == ""
  send(tab, "Save", "2026-07-03", "1", "")
  expect problems(tab) == "The mean weight must be 0.01 to 20 kg, with at most three decimals."
  tab.click("Cancel")
  for ending in ["1;0", "1;"] {
    paste_records(tab, "{stocked}\n03.07.2026;{ending}")
    expect problems(tab).starts_with("Nothing was replaced. Line 2:") and outcome(tab) == emptied
  }
}

test "where no record has a weight, the fish have Mean weight" {
  tab = open_cool_farm()
  fill_in(tab, "Mean weight kg", "2.5")
  tab.click("Add stock records")
  paste_records(tab, "01.07.2026;0")
  expect text_of(tab, "#count dd") == "72 h | 0 h | 0 h"
  expect figures(tab, [:fish]) == "0 of 2.500 kg"
}

test "in a pen that is emptied and stocked again, the weight that was held leads on to the next" {
  tab = open_records()
  paste_records(tab, "{stocked}\n02.07.2026;0\n03.07.2026;200000;0,15")
  tab.click("Close")
  expect outcome(tab) == "48 h | 24 h | 0 h | 529 fish (2.1 t)"
  expect text_of(tab, "#no-fish") == "Roomy includes 24 h with no fish."
  go_to_hour(tab, 36)
  expect figures(tab, [:time, :fish]) == "2 Jul 12:00 | 0 of 2.075 kg"
}

test "the sample's last harvest needs no weight" {
  set_time_limit(2m)
  tab = open_tab("/")
  expect text_of(tab, "#count dd") == "2,056 h | 803 h | 69 h"
  tab.click("Add stock records")
  paste_records(tab, "01.06.2026;160000;2\n15.07.2026;157000;2,8\n13.09.2026;0;0")
  expect text_of(tab, "#count dd") == "2,129 h | 733 h | 66 h"
}

import ./rules/room { Stock }

fn reason(date: Str, fish: Str, weight: Str) -> Text {
  _ = read_record(date, fish, weight) catch refusal { return refusal.reason }
  "none"
}

fn weight_text(record: Record) -> Text { record.weight.map(weight => "{weight}") else "" }

test "a record reads back from either way of writing it" (record: Record) {
  Date { year, month, day } = record.date
  spaced = record.fish.with_commas().replace(",", " ")
  expect read_record("{record.date}", "{record.fish}", weight_text(record)) == record
  expect read_record(
    "{day}.{month}.{year.zero_pad(4)}",
    spaced,
    weight_text(record).replace(".", ","),
  ) == record
}

test "each part of a record is taken at the ends of its range, and refused beyond them" {
  expect reason("29.02.2028", "0", "0,01") == "none"
    and reason("2026-12-31", "5 000 000", "20") == "none"
  for date in [
    "", "29.02.2026", "31.06.2026", "14.07.26", "07/04/2026", "2026.07.14", "2026-07-14 12:00",
  ] {
    expect reason(date, "1", "1").starts_with("The date")
  }

  for fish in ["", "-1", "5000001", "1,5", "100.000", "10 00", "many", "99999999999999999999"] {
    expect reason("2026-07-14", fish, "1").starts_with("The number")
  }

  for weight in ["", "0", "0.009", "20.001", "4.1405", "4 140", "4 kg", "NaN"] {
    expect reason("2026-07-14", "1", weight).starts_with("The mean weight")
  }
}

type Day = Int where 1 <= it <= 6

test "adding and removing records matches a plain model" (steps: List<(Day, Headcount?)>) {
  var records: Records = [], by_day = List<Record?>.filled(7, none)
  for (day, fish) in steps {
    date = Date { year: 2026, month: 7, day }
    record = fish.map(count => Record { date, fish: count, weight: 4.0 })
    if record is some(added) {
      if by_day[day] is not none {
        expect with_record(records, added) fails Refusal { .. }
        continue
      }

      records = with_record(records, added)
    } else {
      records = without_date(records, date)
    }

    by_day[day] = record
    expect records == by_day.filter_map(each => each)
  }
}

fn paste_problem(text: Str) -> Text {
  _ = read_paste(text) catch refusal { return refusal.reason }
  "none"
}

test "a paste gives all its records by date, unless two share one" (records: List<Record>) {
  (mark, end) = (each(";", "\t"), each("\n", "\r\n\r\n"))
  text = records.map(it => "{it.date}{mark}{it.fish}{mark}{weight_text(it)}{end}").join("")
  if 1 <= records.size <= 400 and Set.of(records.map(it => it.date)).size == records.size {
    expect read_paste(text) == records.sorted_by(it => it.date)
  } else {
    expect read_paste(text) fails Refusal { .. }
  }
}

test "only blank lines and a first line without digits are skipped, and they count as lines" {
  good = "1.7.2026;5;4"
  expect read_paste("\n \nDato;Antall\n;;\n{good};\n\t\t\n") == read_paste(good)
  expect paste_problem("\nDato\n\nAntall\n{good}").starts_with("Line 4:")
  expect paste_problem("{good}\nSum").starts_with("Line 2:")
  expect paste_problem("Merd 7;Antall;Vekt\n{good}").starts_with("Line 1:")
  for line in ["1.7.2026;5;4;20", "1.7.2026;;4", ";5;4", "1.7.2026,5,4"] {
    expect paste_problem(line).starts_with("Line 1:")
  }

  expect paste_problem(each("", "Dato;Antall\n")) == "There are no records in these lines."
}

test "a paste may have 400 records, and no more" {
  lines = List.filled_by(401, day => "{Date.from_day_number(20_000 + day)};5;4")
  expect read_paste(lines[..400].join("\n")).size == 400
  expect paste_problem(lines.join("\n")) == "Line 401: There can't be more than 400 records."
}

// How a line ends, where it gives no weight.
table NoWeight | ending: Str {
  zero         | ";0"
  decimal_zero | ";0,000"
  blank        | ";"
  spaces       | "; "
  absent       | ""
}

type Entry = weighed(Headcount, MeanWeight) | empty(NoWeight)
type Entries = List<Entry> where 1 <= it.size <= 8

// The stock in every sixth hour, from a day before the first record until after the last.
fn stocks_from(lines: [Text]) -> List<Stock> {
  censuses = censuses_of(read_paste(lines.join("\n")), 3000)
  List.filled_by(4 * lines.size + 8, i => stock_at(censuses, censuses[0].hour + 6 * i - 24, 25))
}

test "an empty record with no weight gives the fish of one with the weight before it" (
  entries: Entries,
  any_weight: MeanWeight,
) {
  var unweighed = List<Text>(), weighed = List<Text>(), before = any_weight
  for day, entry in entries {
    date = "{day + 1}.7.2026"
    match entry {
      :weighed(fish, weight) => {
        before = weight
        unweighed.push("{date};{fish};{weight}")
        weighed.push("{date};{fish};{weight}")
      }
      :empty(how) => {
        unweighed.push("{date};0{how.ending}")
        weighed.push("{date};0;{before}")
      }
    }
  }

  // Before the first weight there are no fish, so any weight will do there.
  expected = stocks_from(weighed)
  for i, stock in stocks_from(unweighed) {
    expect stock == expected[i] or (entries[0] is :empty(_) and stock.fish == 0 == expected[i].fish)
  }
}

test "a record with fish needs a weight" (fish: Headcount, how: NoWeight) {
  expect (paste_problem("1.7.2026;{fish}{how.ending}") == "none") == (fish == 0)
}

test "a weight that can't be used is refused with 0 fish too, and the reason offers a blank" {
  expect reason("2026-07-14", "0", each("0.009", "-1", "20.001", "none"))
    .ends_with("With 0 fish, it can be left blank.")
}

test "empty records at the start have the first weight that is given, or else the usual one" {
  expect censuses_of(read_paste("1.7.2026;0\n2.7.2026;5;4\n3.7.2026;5;5"), 3000)[0].grams_each
    == 4000
  expect censuses_of(read_paste("1.7.2026;0"), 3000)[0].grams_each == 3000
}

test "records are saved as they were, and one with fish can't be read without a weight" {
  saved =
    `[{"date":"2026-07-01","fish":5,"weight":4.000},{"date":"2026-07-03","fish":0,"weight":0.010}]`
  expect json.decode<Records>(saved) == read_paste("1.7.2026;5;4\n3.7.2026;0;0,01")
  expect json.try_decode<Records>(saved.replace(`,"weight":4.000`, "")) is none
}

fn reason(date: Str, fish: Str, weight: Str) -> Text {
  _ = read_record(date, fish, weight) catch refusal { return refusal.reason }
  "none"
}

test "a record reads back from either way of writing it" (record: Record) {
  Date { year, month, day } = record.date
  spaced = record.fish.with_commas().replace(",", " ")
  expect read_record("{record.date}", "{record.fish}", "{record.weight}") == record
  expect read_record(
    "{day}.{month}.{year.zero_pad(4)}",
    spaced,
    "{record.weight}".replace(".", ","),
  ) == record
}

test "each part of a record is taken at the ends of its range, and refused beyond them" {
  expect reason("29.02.2028", "0", "0,01") == "none"
    and reason("2026-12-31", "5 000 000", "20") == "none"
  for date in [
    "", "29.02.2026", "31.06.2026", "14.07.26", "07/04/2026", "2026.07.14", "2026-07-14 12:00",
  ] {
    expect reason(date, "1", "1").starts_with("The date")
  }

  for fish in ["", "-1", "5000001", "1,5", "100.000", "10 00", "many", "99999999999999999999"] {
    expect reason("2026-07-14", fish, "1").starts_with("The number")
  }

  for weight in ["", "0", "0.009", "20.001", "4.1405", "4 140", "4 kg", "NaN"] {
    expect reason("2026-07-14", "1", weight).starts_with("The mean weight")
  }
}

type Day = Int where 1 <= it <= 6

test "adding and removing records matches a plain model" (steps: List<(Day, Headcount?)>) {
  var records: Records = [], by_day = List<Record?>.filled(7, none)
  for (day, fish) in steps {
    date = Date { year: 2026, month: 7, day }
    record = fish.map(count => Record { date, fish: count, weight: 4.0 })
    if record is some(added) {
      if by_day[day] is not none {
        expect with_record(records, added) fails Refusal { .. }
        continue
      }

      records = with_record(records, added)
    } else {
      records = without_date(records, date)
    }

    by_day[day] = record
    expect records == by_day.filter_map(each => each)
  }
}

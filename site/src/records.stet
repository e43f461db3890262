// The manager's stock records, in the units that they're entered in.
import fields
import json { Json }
import time { Date }
import unicode
import ./readings/clock
import ./rules/growth { Census, Censuses, stock_at }
import ./spelling { plain_decimal, plain_whole }
import ./words

pub type Headcount = Int where 0 <= it <= 5_000_000
pub type Thousandths = Decimal(3)
pub type MeanWeight = Thousandths where 0.01 <= it <= 20

// An empty pen has no fish to weigh, so its record may have no weight.
pub data Record { date: Date, fish: Headcount, weight: MeanWeight? }
  where fish == 0 or weight is not none

Record is Json
pub Record is fields.Fields

pub const most_records = 400

// They're in order of date, and no two have the same one.
pub type Records = List<Record> where it.size <= most_records and is_by_date(it)

fn is_by_date(records: [Record]) -> Bool {
  every i in 1..records.size { records[i - 1].date < records[i].date }
}

// A record with no weight has that of the one before it. Those at the start have no fish, and take
// the first weight that is given, or else `usual_grams`.
pub fn censuses_of(records: Records, usual_grams: Int) -> Censuses {
  require not records.is_empty() and usual_grams > 0
  claim result.size == records.size
  claim every i, record in records {
    result[i].fish == record.fish and match record.weight {
      some(weight) => result[i].grams_each == weight.units
      none => i == 0 or result[i].grams_each == result[i - 1].grams_each
    }
  }

  var censuses = List<Census>()
  var grams_each: Int = records.filter_map(record => record.weight).first()?.units else usual_grams
  for record in records {
    if record.weight is some(weight) { grams_each = weight.units }
    censuses.push(Census { hour: clock.first_hour_of(record.date), fish: record.fish, grams_each })
  }

  censuses
}

// Up to an empty record with no weight, the fish weigh just what their own record says.
pub proof fn emptying_shrinks_no_fish(
  records: Records,
  usual_grams: Int,
  i: Int,
  hour: Int,
  most_per_litre: Int,
) {
  require 1 <= i < records.size
    and records[i].weight is none
    and usual_grams > 0
    and most_per_litre > 0

  spec censuses = censuses_of(records, usual_grams)
  claim if censuses[i - 1].hour <= hour < censuses[i].hour
      and records[i - 1].weight is some(weight) {
    if stock_at(censuses, hour, most_per_litre) returns stock { stock.grams_each == weight.units }
  }
}

pub data Refusal { reason: Text }

pub fn with_record(records: Records, record: Record) -> Records {
  claim fails == (records.size == 400 or any other in records { other.date == record.date })
  claim if succeeds { is_permutation(result, records + [record]) }

  at = records.partition_point(other => other.date < record.date)
  if records.get(at)?.date == record.date {
    fail Refusal { reason: "There's already a record for {words.date(record.date)}." }
  }

  if records.size == most_records {
    fail Refusal { reason: "There can't be more than {most_records} records." }
  }

  var longer: List<Record> = records
  longer.insert(at, record)
  longer
}

pub fn without_date(records: Records, date: Date?) -> Records {
  records.filter(record => record.date != date)
}

// Reads lines from a spreadsheet. One bad line refuses them all.
pub fn read_paste(text: Str) -> Records {
  var records: Records = [], is_first = true
  for index, line in text.lines() {
    cells = cells_of(line)
    if cells.is_empty() { continue }
    is_heading = is_first and not line.bytes.any(byte => byte.is_digit())
    is_first = false
    if is_heading { continue }
    records = with_record(records, read_cells(cells)) catch refusal {
      fail Refusal { reason: "Line {index + 1}: {refusal.reason}" }
    }
  }

  // A slip mustn't wipe out the list.
  if records.is_empty() {
    fail Refusal { reason: "There are no records in these lines." }
  }

  records
}

// A spreadsheet writes the separators of empty cells too, so those at the end are dropped.
fn cells_of(line: Str) -> List<Text> {
  var cells = line.replace("\t", ";").split(';').list().map(cell => Text(unicode.trim(cell)))
  while cells.last() == "" { _ = cells.pop() }

  cells
}

fn read_cells(cells: [Text]) -> Record {
  match cells {
    [date, fish, weight] => read_record(date, fish, weight)
    [date, fish] if plain_whole(fish).to_int() == 0 => read_record(date, fish, "")
    else => fail Refusal {
      reason: "It must have a date, a number and a weight, separated by tabs or semicolons.",
    }
  }
}

pub fn read_record(date: Str, fish: Str, weight: Str) -> Record {
  (day, count) = (read_date(date), read_fish(fish))
  Record { date: day, fish: count, weight: read_weight(weight, count) }
}

fn read_date(text: Str) -> Date {
  if text.is_empty() { fail Refusal { reason: "The date is missing." } }
  year_first = match text.split('.').list() {
    [day, month, year] => "{year}-{month.pad_start(2, '0')}-{day.pad_start(2, '0')}"
    else => Text(text)
  }

  Date.parse(year_first) else fail Refusal {
    reason: "The date must be a real one, written as 2026-07-14 or 14.07.2026.",
  }
}

fn read_fish(text: Str) -> Headcount {
  if plain_whole(text).to_int() is some(number) and Headcount.of(number) is some(fish) {
    return fish
  }

  fail Refusal { reason: "The number of fish must be a whole number from 0 to 5,000,000." }
}

fn read_weight(text: Str, fish: Headcount) -> MeanWeight? {
  plain = plain_decimal(text)
  number = Thousandths.read(plain)
  if fish == 0 and (plain.is_empty() or number?.units == 0) { return none }
  if number is some(kilograms) and MeanWeight.of(kilograms) is some(weight) { return weight }
  advice = if fish == 0 { " With 0 fish, it can be left blank." } else { "" }
  fail Refusal {
    reason: "The mean weight must be 0.01 to 20 kg, with at most three decimals.{advice}",
  }
}

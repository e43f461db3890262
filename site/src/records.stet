// The manager's stock records, in the units that they're entered in.
import json { Json }
import time { Date }
import ./readings/clock
import ./rules/growth { Census }

pub type Headcount = Int where 0 <= it <= 5_000_000
pub type Thousandths = Decimal(3)
pub type MeanWeight = Thousandths where 0.01 <= it <= 20

pub data Record { date: Date, fish: Headcount, weight: MeanWeight }

Record is Json

pub const most_records = 400

// They're in order of date, and no two have the same one.
pub type Records = List<Record> where it.size <= most_records and is_by_date(it)

fn is_by_date(records: [Record]) -> Bool {
  every i in 1..records.size { records[i - 1].date < records[i].date }
}

pub fn Record.census(self) -> Census {
  Census { hour: clock.first_hour_of(@date), fish: @fish, grams_each: @weight.units }
}

// Two kinds of file whose rows each look sound, but are wrong together.
import ./cells { cell }
import ./unusable { Unusable }

// The mean of a warm pen and a cold one would pass for a comfortable pen.
pub type Pens { first_by_column: Map<Int, Text> = Map() }

pub fn Pens.new() -> Pens { Pens {} }

pub fn Pens.check(edit self, row: [Text], columns: [Int]) {
  for column in columns {
    pen = cell(row, column)
    if pen.is_empty() { continue }
    first = @first_by_column.get_or_insert(column, pen)
    if pen != first {
      fail Unusable {
        reason: "It has readings from more than one pen, such as “{first}” and “{pen}”. Load one at a time.",
      }
    }
  }
}

// "04:00-05:00" reads as a time five hours behind UTC. A real clock has one offset for summer and
// one for winter, while ranges give a new one in each row.
pub type Offsets { behind_utc: Set<Int> = Set() }

const most_offsets = 2

pub fn Offsets.new() -> Offsets { Offsets {} }

pub fn Offsets.check(edit self, seconds: Int, written: Str) {
  if seconds >= 0 { return }
  @behind_utc.add(seconds)
  if @behind_utc.size > most_offsets {
    fail Unusable {
      reason: "It has times such as “{written}”, but each row needs one time and not a range.",
    }
  }
}

// When the clocks go back in October, an hour is written twice. Only the order of a sensor's rows
// shows which of the two a row is in, so it's held until the rest of the file has been seen.
import ../rules/probes { Depth }
import ./clock

// `moment` is the earlier of the two that the row's time could mean.
pub data HeldRow { cells: List<Text>, line: Int, depth: Depth?, moment: Moment }

// The rows are kept by their depth and their hour, since a season can have two Octobers.
pub type HeldRows {
  trails: Map<Depth?, Trail> = Map(),
  rows: Map<(Depth?, Int), List<HeldRow>> = Map(),
}

pub fn HeldRows.new() -> HeldRows { HeldRows {} }

// Notes the order of a row that needn't be held.
pub fn HeldRows.follow(edit self, depth: Depth?, hour: Int) {
  @trails.get_or_insert(depth, Trail {}).follow(hour)
}

pub fn HeldRows.hold(edit self, take row: HeldRow) {
  hour = clock.hour_of(row.moment)
  @follow(row.depth, hour)
  @rows.get_or_insert((row.depth, hour), []).push(row)
}

// Gives back each row with its hour, or with none if it could be in either.
pub fn HeldRows.release(edit self) -> List<(HeldRow, Int?)> {
  var released = List<(HeldRow, Int?)>()
  for (depth, hour), rows in replace(edit @rows, Map()) {
    trail = @trails.get(depth) else panic("a row is followed before it's held")
    which = trail.which_are_later(rows.map(row => row.moment))
    for i, row in rows {
      released.push((row, which.map(is_later => if is_later[i] { hour + 1 } else { hour })))
    }
  }

  released
}

// Which way one sensor's times run in a file, which is all that tells those two hours apart.
type Trail { last_hour: Int? = none, has_risen: Bool = false, has_fallen: Bool = false }

fn Trail.follow(edit self, hour: Int) {
  if @last_hour is some(last) {
    @has_risen = @has_risen or hour > last
    @has_fallen = @has_fallen or hour < last
  }

  @last_hour = hour
}

// Whether each of the times that a sensor wrote in the repeated hour is in the later of the two.
// It's none if their order doesn't show that, as when an hourly row is missing.
fn Trail.which_are_later(self, written: [Moment]) -> List<Bool>? {
  if @has_risen and @has_fallen { return none }
  if @has_fallen { (try later_ones(written.reversed())).reversed() } else { later_ones(written) }
}

// The times are oldest first. Either they turn back once, or they were sorted and come in pairs.
fn later_ones(written: [Moment]) -> List<Bool>? {
  turns = List.filled_by(written.size, i => i).filter(i => i > 0 and written[i] <= written[i - 1])
  if turns is [turn] and written[turn] < written[turn - 1] {
    return List.filled_by(written.size, i => i >= turn)
  }

  is_in_pairs = written.chunks(2).all(pair => pair is [first, second] and first == second)
  if is_in_pairs and 2 * turns.size == written.size {
    List.filled_by(written.size, i => i % 2 == 1)
  } else {
    none
  }
}

// Summing each probe's readings by the hour.
import ../rules/probes { Depth, Reading }
import ./cells { as_reading, cell, read_number }
import ./header { Source }
import ./oxygen_unit { UnitClues }
import ./season { Quantity }
import ./stuck
import ./unusable { Unusable }

const most_probes = 80

pub data ProbeId { quantity: Quantity, depth: Depth }

// One probe's readings in one hour. Its `clues` also take in numbers that were impossible.
data Sum { total: Int = 0, count: Int = 0, clues: UnitClues = UnitClues {} }

fn Sum.reading(self) -> Reading? {
  if @count > 0 { @mean() } else { none }
}

// The mean, to the nearest hundredth. Half a hundredth goes up.
fn Sum.mean(self) -> Reading {
  require @count > 0
  claim -@count < 2 * (result * @count - @total) <= @count

  (2 * @total + @count).floor_div(2 * @count)
}

// Each probe has a sum for each hour in which it wrote a number. It's listed even if it never does,
// or the line would be drawn across it.
pub type Logbook {
  probes: Map<ProbeId, Map<Int, Sum>> = Map(),
  hours: Set<Int> = Set(),
  pub readonly bad_values: Int = 0,
}

pub fn Logbook.new() -> Logbook { Logbook {} }

pub fn Logbook.add_row(edit self, row: [Text], sources: [Source], row_depth: Depth?, hour: Int) {
  @hours.add(hour)
  for source in sources {
    @add_cell(cell(row, source.column), probe_of(source, row_depth), hour)
  }

  @check_size()
}

// Lists the probes that a row at this depth would have been from.
pub fn Logbook.list_probes(edit self, sources: [Source], row_depth: Depth) {
  for source in sources {
    _ = @probes.get_or_insert(probe_of(source, row_depth), Map())
  }

  @check_size()
}

fn probe_of(source: Source, row_depth: Depth?) -> ProbeId {
  depth = source.depth else row_depth else panic("a source has a depth of its own or its row's")
  ProbeId { quantity: source.quantity, depth }
}

fn Logbook.check_size(self) {
  if @probes.size > most_probes {
    fail Unusable { reason: "It has over {most_probes} probes. Give each sensor one fixed depth." }
  }
}

fn Logbook.add_cell(edit self, text: Str, probe: ProbeId, hour: Int) {
  edit sums = @probes.get_or_insert(probe, Map())
  value = read_number(text) else {
    if not text.is_empty() { @bad_values += 1 }
    return
  }

  edit sum = sums.get_or_insert(hour, Sum {})
  if probe.quantity == :oxygen { sum.clues.add(value) }
  if as_reading(value, probe.quantity) is some(reading) {
    sum.total += reading
    sum.count += 1
  } else {
    @bad_values += 1
  }
}

pub fn Logbook.forget(edit self, probe: ProbeId, hours: [Int]) {
  edit sums = @probes[probe]
  for hour in hours { sums.swap_remove(hour) }
}

pub fn Logbook.hours_with_rows(self) -> List<Int> { @hours.keys() }

// They're listed from the top down.
pub fn Logbook.probes_of(self, quantity: Quantity) -> List<ProbeId> {
  @probes.keys().filter(probe => probe.quantity == quantity).sorted_by(probe => probe.depth)
}

pub fn Logbook.reading(self, probe: ProbeId, hour: Int) -> Reading? {
  @probes[probe].get(hour)?.reading()
}

// All of a probe's hourly readings, oldest first.
pub fn Logbook.values(self, probe: ProbeId) -> List<stuck.Value> {
  sums = @probes[probe]
  sums.keys().sorted().filter_map(hour => stuck.Value { hour, reading: try sums[hour].reading() })
}

pub fn Logbook.oxygen_clues(self) -> UnitClues {
  var all = UnitClues {}
  for probe in @probes_of(:oxygen) {
    for _, sum in @probes[probe] { all.add_all(sum.clues) }
  }

  all
}

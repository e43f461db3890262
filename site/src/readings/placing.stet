// Finding each row's hour and depth, and leaving out a row that doesn't show them.
import ../rules/probes { Depth }
import ./cells { cell, read_depth }
import ./clock
import ./header { Header }
import ./logbook { Logbook }
import ./mixups { Offsets, Pens }
import ./october { HeldRow, HeldRows }

// A row that is held is placed or left out once the whole file has been seen.
pub type Fate = placed | held | left_out

pub type Placer {
  header: Header,
  offsets: Offsets = Offsets(),
  pens: Pens = Pens(),
  held: HeldRows = HeldRows(),
  pub readonly skipped_lines: List<Int> = [],
  skipped_depths: Set<Depth> = Set(),
}

pub fn Placer.new(header: Header) -> Placer { Placer { header } }

pub fn Placer.place(edit self, row: [Text], line: Int, edit log: Logbook) -> Fate {
  written = @header.times.map(column => Text(cell(row, column))).join(" ")
  time = clock.read(written, @header.offset)
  if time?.own_offset is some(offset) { @offsets.check(offset, written) }
  depth = @header.depths.map(column => read_depth(cell(row, column))) else none
  lacks_depth = @header.depths is not none and depth is none
  stamp = (if lacks_depth or has_spare_cells(row, @header) { none } else { time?.stamp }) else {
    @leave_out(line, depth, edit log)
    return :left_out
  }

  @pens.check(row, @header.pens)
  match stamp {
    :once(moment) => {
      hour = clock.hour_of(moment)
      @held.follow(depth, hour)
      log.add_row(row, @header.sources, depth, hour)
      :placed
    }
    :twice(moment, _) => {
      @held.hold(HeldRow { cells: row, line, depth, moment })
      :held
    }
  }
}

pub fn Placer.place_held_rows(edit self, edit log: Logbook) {
  for (row, found) in @held.release() {
    if found is some(hour) {
      log.add_row(row.cells, @header.sources, row.depth, hour)
    } else {
      @leave_out(row.line, row.depth, edit log)
    }
  }
}

// Such a row has been split in the wrong places, as by a decimal comma, so none of its readings can
// be trusted.
fn has_spare_cells(row: [Text], header: Header) -> Bool {
  row[min(header.width, row.size)..].any(spare => not spare.is_blank())
}

// A sensor is listed even if none of its rows can be placed, or the line would be drawn across it.
// It takes two rows to show that it's there, since one may be a total at the foot of the file.
fn Placer.leave_out(edit self, line: Int, row_depth: Depth?, edit log: Logbook) {
  @skipped_lines.push(line)
  depth = row_depth else return
  if @skipped_depths.has(depth) { log.list_probes(@header.sources, depth) }
  @skipped_depths.add(depth)
}

// What is said about each squeeze.
import ./rules/net { Pen }
import ./rules/outcome { Outcome }
import ./rules/room { Stock, litres_in_band }
import ./rules/tally { Span }
import ./rules/water { Column, Water }

pub table Cause | label: Str {
  warmth        | "Warm water"
  oxygen        | "Low oxygen"
  both          | "Both"
  overstocking  | "Too many fish"
}

// A limit is blamed if it ruled out at least a quarter as much of the net as the other did.
pub fn cause(columns: [Column], pen: Pen, stock: Stock) -> Cause {
  if pen.litres() < stock.litres_needed() { return :overstocking }
  warm = litres_of([:warm, :warm_and_low, :unknown_but_warm], columns, pen)
  low = litres_of([:low_oxygen, :warm_and_low, :unknown_but_low], columns, pen)
  if 4 * low < warm { return :warmth }
  if 4 * warm < low { :oxygen } else { :both }
}

fn litres_of(kinds: [Water], columns: [Column], pen: Pen) -> Int {
  columns.sum(
    column => column.bands.sum(band => kinds.sum(kind => litres_in_band(kind, band, pen)))
  )
}

// The room in the tightest hour. If it isn't exact, unknown water may have made some hour tighter.
pub data Worst { litres: Int, is_exact: Bool }

pub fn worst(outcome: Outcome, span: Span) -> Worst {
  litres = outcome.rooms[outcome.tightest(span)].at_most()
  Worst {
    litres,
    is_exact: outcome.rooms[span.from..span.to].all(room => room.comfortable >= litres),
  }
}

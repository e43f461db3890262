// What is said about each squeeze.
import ./rules/net { Pen }
import ./rules/outcome { Outcome }
import ./rules/room { Crowding, Stock, Verdict }
import ./rules/squeezes { may_be_longer }
import ./rules/tally { Span }
import ./rules/water { Column, Water }

pub table Cause | label: Str {
  warmth        | "Warm water"
  oxygen        | "Low oxygen"
  both          | "Both"
  overstocking  | "Too many fish"
}

// A limit is blamed if it ruled out at least a quarter as much of the net as the other did.
pub fn cause(columns: [Column], pen: Pen, stocks: [Stock]) -> Cause {
  spec by_warmth = too_warm(columns, pen)
  spec by_oxygen = too_low(columns, pen)

  // The fish are blamed just when, in some hour, they'd be crowded with all of the net to swim in.
  claim (result == :overstocking)
    == any stock in stocks { stock.grams() > stock.most_per_litre * pen.litres() }
  claim if result != :overstocking {
    (result is :warmth | :both) == (4 * by_warmth >= by_oxygen)
      and (result is :oxygen | :both) == (4 * by_oxygen >= by_warmth)
  }

  // A manager is never sent after the lesser trouble alone.
  claim if result == :warmth { by_warmth > by_oxygen }
  claim if result == :oxygen { by_oxygen > by_warmth }

  if stocks.any(stock => pen.litres() < stock.litres_needed()) { return :overstocking }
  warm = litres_of(water => water is :warm | :warm_and_low | :unknown_but_warm, columns, pen)
  low = litres_of(water => water is :low_oxygen | :warm_and_low | :unknown_but_low, columns, pen)
  prove warm == by_warmth and low == by_oxygen
  if 4 * low < warm { return :warmth }
  if 4 * warm < low { :oxygen } else { :both }
}

fn litres_of(is_counted: fn(Water) -> Bool, columns: [Column], pen: Pen) -> Int {
  columns.sum(column => column.bands.sum(band => {
    if is_counted(band.water) { pen.litres_between(band.top, band.bottom) } else { 0 }
  }))
}

// These are the kinds of water that `water_at` proves to be over each limit, whatever the other
// kind of probe says, and even if it's dead.
spec fn too_warm(columns: [Column], pen: Pen) -> Int {
  columns.sum(column => column.bands.sum(band => {
    is_ruled_out = band.water is :warm | :warm_and_low | :unknown_but_warm
    if is_ruled_out { pen.litres_between(band.top, band.bottom) } else { 0 }
  }))
}

spec fn too_low(columns: [Column], pen: Pen) -> Int {
  columns.sum(column => column.bands.sum(band => {
    is_ruled_out = band.water is :low_oxygen | :warm_and_low | :unknown_but_low
    if is_ruled_out { pen.litres_between(band.top, band.bottom) } else { 0 }
  }))
}

// The crowding in the tightest hour. If it isn't exact, unknown water may have made some hour
// tighter.
pub data Worst { crowding: Crowding, is_exact: Bool }

// `outcome` may be for a deeper net, but it's the verdicts `as_built` that say where a squeeze
// ends.
pub fn worst(outcome: Outcome, span: Span, as_built: [Verdict]) -> Worst {
  require span.to <= outcome.rooms.size
  spec rooms = outcome.rooms
  spec stocks = outcome.stocks

  // It never overstates the crowding, since some hour's fish surely had no more room than this.
  claim any hour in span.from..span.to {
    result.crowding.grams == stocks[hour].fish * stocks[hour].grams_each
      and result.crowding.litres == rooms[hour].comfortable + rooms[hour].possible
  }

  claim every hour in span.from..span.to {
    not stocks[hour].crowding_in(rooms[hour].at_most()).exceeds(result.crowding)
  }

  // It's exact unless doubt could hide a tighter hour, in the squeeze or where it may have gone on.
  spec has_known_ends = as_built.get(span.from - 1) == :roomy and as_built.get(span.to) == :roomy
  claim result.is_exact
    == ((has_known_ends or result.crowding.litres == 0) and every hour in span.from..span.to {
      not stocks[hour].crowding_in(rooms[hour].comfortable).exceeds(result.crowding)
    })

  crowding = outcome.sure_crowding(outcome.tightest(span))
  for hour in span.from..span.to {
    if outcome.stocks[hour].crowding_in(outcome.rooms[hour].comfortable).exceeds(crowding) {
      return Worst { crowding, is_exact: false }
    }
  }

  may_be_tighter_outside = crowding.litres > 0 and may_be_longer(as_built, span)
  Worst { crowding, is_exact: not may_be_tighter_outside }
}

// The deeper nets that are tried, and the shallowest of them that would have ended a squeeze.
import ./net { Net, Pen, extra_step, most_extra }
import ./probes { Depth, layer_count }
import ./room { Stock, Verdict, judge, measure }
import ./water { Column }

// A net for each half metre of extra wall up to 20 m, from the shallowest. The claims here spell
// those numbers out, so that they don't follow a slip in the constants.
pub type Trials { pub readonly built: Net, pens: List<Pen> }
  claim @built.depth() + 200 <= layer_count and @pens.size == 40
  claim every i, pen in @pens { pen.net == @built.deepened(5 * (i + 1)) }

pub fn Trials.new(built: Net) -> Trials {
  require built.depth() + most_extra <= layer_count
  claim result.built == built

  pens = List.filled_by(most_extra / extra_step, i => Pen(built.deepened((i + 1) * extra_step)))
  Trials { built, pens }
}

// The depth of the deepest net that is tried.
pub fn Trials.deepest(self) -> Depth {
  claim result == @built.depth() + 200

  @pens[@pens.size - 1].net.depth()
}

// The depth of the shallowest net in which all of these hours would have been roomy.
pub fn Trials.depth_to_lift(self, columns: [Column], stocks: [Stock]) -> Depth? {
  require stocks.size == columns.size
  claim if result is some(depth) {
    any pen in @pens { pen.net.depth() == depth and lifts(pen, columns, stocks) }
  }

  // No shallower net would have done, and the answer is only none if all forty have failed.
  claim every pen in @pens {
    (result is some(depth) and depth <= pen.net.depth()) or not lifts(pen, columns, stocks)
  }

  first = try first_to_lift(@pens, columns, stocks)
  @pens[first].net.depth()
}

// Whether each net would surely have left one of these hours crowded.
pub fn Trials.are_all_in_vain(self, columns: [Column], stocks: [Stock]) -> Bool {
  require stocks.size == columns.size

  // No net is ruled out if the unknown water in it could have been enough.
  claim result == every pen in @pens {
    any hour, column in columns {
      room = measure(column, pen)
      stocks[hour].grams() > stocks[hour].most_per_litre * (room.comfortable + room.possible)
    }
  }

  @pens.all(pen => has_hour(pen, columns, stocks, verdict => verdict == :crowded))
}

// The position of the first pen in which all of these hours would have been roomy.
fn first_to_lift(pens: [Pen], columns: [Column], stocks: [Stock]) -> Size? {
  require stocks.size == columns.size
  claim if result is some(first) { lifts(pens[first], columns, stocks) }
  claim every i in 0..(result else pens.size) { not lifts(pens[i], columns, stocks) }

  pens.find_where(pen => not has_hour(pen, columns, stocks, verdict => verdict != :roomy))
}

fn has_hour(pen: Pen, columns: [Column], stocks: [Stock], is_sought: fn(Verdict) -> Bool) -> Bool {
  for hour, column in columns {
    if is_sought(judge(measure(column, pen), stocks[hour])) { return true }
  }

  false
}

spec fn lifts(pen: Pen, columns: [Column], stocks: [Stock]) -> Bool {
  require stocks.size == columns.size

  every hour, column in columns {
    stocks[hour].grams() <= stocks[hour].most_per_litre * measure(column, pen).comfortable
  }
}

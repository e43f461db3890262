// The deeper nets that are tried, and the shallowest of them that would have ended a squeeze.
import ./net { Net, Pen, extra_step, most_extra }
import ./probes { Depth, layer_count }
import ./room { Stock, judge, measure }
import ./water { Column }

// A net for each half metre of extra wall up to 20 m, from the shallowest. The claims here spell
// those numbers out, so that they don't follow a slip in the constants.
pub type Trials { pub readonly built: Net, pens: List<Pen> }
  claim @built.depth() + 200 <= layer_count and @pens.size == 40
  claim every i, pen in @pens { pen.net == @built.deepened(5 * (i + 1)) }

pub fn Trials.new(built: Net) -> Trials {
  require built.depth() + most_extra <= layer_count
  claim result.built == built

  pens = List.filled_by(most_extra / extra_step, i => Pen(built.deepened((i + 1) * extra_step)))
  Trials { built, pens }
}

// The depth of the deepest net that is tried.
pub fn Trials.deepest(self) -> Depth {
  claim result == @built.depth() + 200

  @pens[@pens.size - 1].net.depth()
}

// The depth of the shallowest net in which all of these hours would have been roomy.
pub fn Trials.depth_to_lift(self, columns: [Column], stock: Stock) -> Depth? {
  claim if result is some(depth) {
    any pen in @pens { pen.net.depth() == depth and lifts(pen, columns, stock) }
  }

  // No shallower net would have done, and the answer is only none if all forty have failed.
  claim every pen in @pens {
    (result is some(depth) and depth <= pen.net.depth()) or not lifts(pen, columns, stock)
  }

  first = try first_to_lift(@pens, columns, stock)
  @pens[first].net.depth()
}

// Whether each net would surely have left one of these hours crowded.
pub fn Trials.are_all_in_vain(self, columns: [Column], stock: Stock) -> Bool {
  // No net is ruled out if the unknown water in it could have been enough.
  claim result == every pen in @pens {
    any column in columns {
      room = measure(column, pen)
      stock.grams > stock.most_per_litre * (room.comfortable + room.possible)
    }
  }

  @pens.all(pen => columns.any(column => judge(measure(column, pen), stock) == :crowded))
}

// The position of the first pen in which all of these hours would have been roomy.
fn first_to_lift(pens: [Pen], columns: [Column], stock: Stock) -> Size? {
  claim if result is some(first) { lifts(pens[first], columns, stock) }
  claim every i in 0..(result else pens.size) { not lifts(pens[i], columns, stock) }

  pens.find_where(pen => columns.all(column => judge(measure(column, pen), stock) == :roomy))
}

spec fn lifts(pen: Pen, columns: [Column], stock: Stock) -> Bool {
  every column in columns {
    stock.grams <= stock.most_per_litre * measure(column, pen).comfortable
  }
}

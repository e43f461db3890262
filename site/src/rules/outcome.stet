// A whole season in one net.
import ./net { Pen }
import ./room { Crowding, Room, Stock, Verdict, judge, measure }
import ./tally { Span }
import ./water { Column }

// Each list has one entry for each hour.
pub data Outcome { rooms: List<Room>, stocks: List<Stock>, verdicts: List<Verdict> }
  where rooms.size == stocks.size and rooms.size == verdicts.size

pub fn Outcome.new(columns: [Column], pen: Pen, stocks: [Stock]) -> Outcome {
  require stocks.size == columns.size
  claim result.rooms.size == columns.size and result.stocks == stocks
  claim every hour, column in columns {
    result.rooms[hour] == measure(column, pen)
      and result.verdicts[hour] == judge(result.rooms[hour], stocks[hour])
  }

  rooms = columns.map(column => measure(column, pen))
  verdicts = List.filled_by(rooms.size, hour => judge(rooms[hour], stocks[hour]))
  Outcome { rooms, stocks, verdicts }
}

// An hour has the verdict that it would have if its own number and weight held all season.
pub proof fn only_its_own_stock_matters(
  columns: [Column],
  pen: Pen,
  changing: [Stock],
  steady: [Stock],
  hour: Size,
) {
  require changing.size == columns.size and steady.size == columns.size and hour < columns.size
  require every stock in steady { stock == changing[hour] }
  claim Outcome(columns, pen, changing).verdicts[hour]
    == Outcome(columns, pen, steady).verdicts[hour]
}

// How crowded an hour was, even if all of its unknown water was comfortable.
pub fn Outcome.sure_crowding(self, hour: Size) -> Crowding {
  @stocks[hour].crowding_in(@rooms[hour].at_most())
}

// The hour that is known to have had the most kg/m³, which is the first of them if there's a tie.
pub fn Outcome.tightest(self, span: Span) -> Size {
  require span.to <= @rooms.size
  claim span.has(result)
  claim every hour in span.from..span.to {
    not @sure_crowding(hour).exceeds(@sure_crowding(result))
  }

  claim every hour in span.from..result { @sure_crowding(result).exceeds(@sure_crowding(hour)) }

  var best = span.from
  for hour in span.from..span.to {
    invariant every each in span.from..hour {
      not @sure_crowding(each).exceeds(@sure_crowding(best))
    }

    if @sure_crowding(hour).exceeds(@sure_crowding(best)) {
      // An hour that is worse than the worst so far is worse than all of those before it.
      prove every each in span.from..hour {
        @sure_crowding(hour).exceeds(@sure_crowding(each))
      } by {
        crowding_is_ordered(self, hour, best, each)
      }

      best = hour
    }
  }

  best
}

proof fn crowding_is_ordered(outcome: Outcome, high: Size, middle: Size, low: Size) {
  require high < outcome.rooms.size and middle < outcome.rooms.size and low < outcome.rooms.size
  require outcome.sure_crowding(high).exceeds(outcome.sure_crowding(middle))
  require not outcome.sure_crowding(low).exceeds(outcome.sure_crowding(middle))
  claim outcome.sure_crowding(high).exceeds(outcome.sure_crowding(low))

  (stocks, rooms) = (outcome.stocks, outcome.rooms)
  fractions_are_ordered(
    (stocks[high].fish * stocks[high].grams_each, rooms[high].comfortable + rooms[high].possible),
    (
      stocks[middle].fish * stocks[middle].grams_each,
      rooms[middle].comfortable + rooms[middle].possible,
    ),
    (stocks[low].fish * stocks[low].grams_each, rooms[low].comfortable + rooms[low].possible),
  )
}

// Each is a numerator and a denominator.
proof fn fractions_are_ordered(high: (Int, Int), middle: (Int, Int), low: (Int, Int)) {
  claim if high.1 >= 0 and middle.1 > 0 and low.1 > 0 {
    if high.0 * middle.1 > middle.0 * high.1 and middle.0 * low.1 >= low.0 * middle.1 {
      high.0 * low.1 > low.0 * high.1
    }
  }
}

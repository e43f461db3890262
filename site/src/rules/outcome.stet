// A whole season in one net.
import ./net { Pen }
import ./room { Room, Stock, Verdict, judge, measure }
import ./tally { Span }
import ./water { Column }

// Each list has one entry for each hour.
pub data Outcome { rooms: List<Room>, verdicts: List<Verdict> } where rooms.size == verdicts.size

pub fn Outcome.new(columns: [Column], pen: Pen, stock: Stock) -> Outcome {
  claim result.rooms.size == columns.size
  claim every hour, column in columns {
    result.rooms[hour] == measure(column, pen)
      and result.verdicts[hour] == judge(result.rooms[hour], stock)
  }

  rooms = columns.map(column => measure(column, pen))
  verdicts = rooms.map(each => judge(each, stock))
  Outcome { rooms, verdicts }
}

// The hour that surely had the least room, which is the first of them if there's a tie.
pub fn Outcome.tightest(self, span: Span) -> Size {
  require span.to <= @rooms.size
  claim span.has(result)
  claim every hour in span.from..span.to { @rooms[result].at_most() <= @rooms[hour].at_most() }
  claim every hour in span.from..result { @rooms[result].at_most() < @rooms[hour].at_most() }

  var best = span.from
  for hour in span.from..span.to {
    if @rooms[hour].at_most() < @rooms[best].at_most() { best = hour }
  }

  best
}

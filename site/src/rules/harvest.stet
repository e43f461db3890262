// The harvest that would have ended a squeeze. It changes neither the water nor the mean weight.
import ./outcome { Outcome }
import ./room { Stock }
import ./tally { Span }

pub data Harvest { fish: Int, grams: Int, takes_all: Bool, may_be_fewer: Bool }

pub fn harvest_to_end(outcome: Outcome, span: Span) -> Harvest {
  require span.to <= outcome.rooms.size
  spec rooms = outcome.rooms
  spec stocks = outcome.stocks

  // It ends the squeeze, however much of the unknown water was comfortable.
  claim every hour in span.from..span.to {
    every hidden in 0..=rooms[hour].possible {
      is_enough(result.fish, stocks[hour], rooms[hour].comfortable + hidden)
    }
  }

  // One fish fewer isn't known to.
  claim result.fish == 0 or any hour in span.from..span.to {
    not is_enough(result.fish - 1, stocks[hour], rooms[hour].comfortable)
  }

  // It may be fewer just when one fewer would do if all the unknown water was comfortable.
  claim result.may_be_fewer
    == (result.fish > 0 and every hour in span.from..span.to {
      is_enough(result.fish - 1, stocks[hour], rooms[hour].comfortable + rooms[hour].possible)
    })

  // Nobody is told to take more fish than the pen ever held.
  claim result.fish >= 0 and any hour in span.from..span.to { result.fish <= stocks[hour].fish }
  claim result.takes_all == every hour in span.from..span.to { stocks[hour].fish <= result.fish }
  claim result.grams == result.fish * stocks[span.from].grams_each

  var fish = 0, fewest = 0, most_in_pen = 0
  for hour in span.from..span.to {
    // `fewest` is the harvest that would do so far, if all the unknown water was comfortable.
    invariant fewest >= 0 and every each in span.from..hour {
      every taken: Int {
        if taken >= fewest {
          is_enough(taken, stocks[each], rooms[each].comfortable + rooms[each].possible)
        }
      }
    }

    invariant every taken in 0..fewest {
      any each in span.from..hour {
        not is_enough(taken, stocks[each], rooms[each].comfortable + rooms[each].possible)
      }
    }

    invariant every each in span.from..hour { stocks[each].fish <= most_in_pen }
    invariant most_in_pen == 0 or any each in span.from..hour { stocks[each].fish == most_in_pen }

    (room, stock) = (outcome.rooms[hour], outcome.stocks[hour])
    fish = max(fish, surplus(stock, room.comfortable))
    fewest = max(fewest, surplus(stock, room.at_most()))
    most_in_pen = max(most_in_pen, stock.fish)
  }

  Harvest {
    fish,
    grams: fish * outcome.stocks[span.from].grams_each,
    takes_all: fish >= most_in_pen,
    may_be_fewer: fewest < fish,
  }
}

// How many of the fish this much water has no room for.
fn surplus(stock: Stock, litres: Int) -> Int {
  require litres >= 0
  claim 0 <= result <= stock.fish
  claim every taken: Int {
    if taken >= 0 { is_enough(taken, stock, litres) == (taken >= result) }
  }

  max(stock.fish - stock.most_per_litre * litres / stock.grams_each, 0)
}

// Whether the fish that are left, after so many are taken, have room in this much water.
spec fn is_enough(taken: Int, stock: Stock, litres: Int) -> Bool {
  max(stock.fish - taken, 0) * stock.grams_each <= stock.most_per_litre * litres
}

import ./room { Room, judge }

type Few = Int where 0 <= it <= 12
type Grams = Int where 1 <= it <= 7

data Hour { fish: Few, grams_each: Grams, comfortable: Few, possible: Few }

fn after_taking(taken: Int, hours: [Hour]) -> Outcome {
  rooms = hours.map(hour => Room { comfortable: hour.comfortable, possible: hour.possible })
  stocks = hours.map(hour => Stock {
    fish: max(hour.fish - taken, 0),
    grams_each: hour.grams_each,
    most_per_litre: 2,
  })

  Outcome { rooms, stocks, verdicts: List.filled_by(hours.size, i => judge(rooms[i], stocks[i])) }
}

test "the harvest is what taking one fish at a time and judging again comes to" (
  hours: List<Hour>,
) {
  if hours.is_empty() { return }
  var sure = 0, hoped = 0
  while after_taking(sure, hours).verdicts.any(verdict => verdict != :roomy) { sure += 1 }
  while after_taking(hoped, hours).verdicts.has(:crowded) { hoped += 1 }

  expect harvest_to_end(after_taking(0, hours), Span { from: 0, to: hours.size }) == Harvest {
    fish: sure,
    grams: sure * hours[0].grams_each,
    takes_all: after_taking(sure, hours).stocks.all(stock => stock.fish == 0),
    may_be_fewer: hoped < sure,
  }
}

const censuses: Censuses = [
  Census { hour: 0, fish: 900, grams_each: 3000 },
  Census { hour: 24, fish: 500, grams_each: 3012 },
  Census { hour: 48, fish: 0, grams_each: 3000 },
]

test "a number holds until the next, and the nearest holds beyond each end" {
  expect [-99, 0, 23, 24, 47, 48, 99].map(hour => stock_at(censuses, hour, 25).fish)
    == [900, 900, 900, 500, 500, 0, 0]
}

test "half a gram goes up, whether the weight is rising or falling" {
  expect [-99, 0, 1, 2, 24, 25, 26, 47, 48, 99].map(hour => stock_at(censuses, hour, 25).grams_each)
    == [3000, 3000, 3001, 3001, 3012, 3012, 3011, 3001, 3000, 3000]
}

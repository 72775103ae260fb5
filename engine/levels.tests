test "a bid lies between its level's floor and the next one" (bid: Amount) {
  precision = each(0, 2, 6)
  level = level_of(bid, precision)
  expect floor_of(level, precision) <= bid < floor_of(level + 1, precision)
}

expect [0, 7, 8, 9, 10, 15, 16].map(bid => level_of(i32(bid), 2)) == [0, 7, 8, 8, 9, 11, 12]

test "each level has the total of its auctions, apart from those that are passed over" {
  losing_bids: List<Amount> = [64, 79, passed_over, 96, passed_over - 1]
  auctions = losing_bids.map(bid => Auction { second: 0, price: Int(bid) + 1, sale_chance: 1 })
  shelves = Shelves.of(auctions, losing_bids)
  expect shelves.lowest_level == level_of(64, stock_precision)
  expect shelves.stock[..3].map(stock => stock.price) == [65 + 80, 0, 97]
  expect shelves.at(shelves.lowest_level).chance_units == 2_000_000
  expect shelves.at(no_level - 1) == Stock { price: passed_over, chance_units: 1_000_000 }
  expect shelves.at(0) == Stock {} and shelves.at(no_level) == Stock {}
}

expect Shelves.of([], []).stock.is_empty()

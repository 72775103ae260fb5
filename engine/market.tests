fn at(second: SecondOfDay, price: Rupiah) -> Auction { Auction { second, price, sale_chance: 0 } }

test "a day is put in order, and auctions in the same second keep the log's order" {
  day = Day.new([at(86_399, 1), at(60, 3), at(0, 4), at(60, 2)])
  expect day.auctions == [at(0, 4), at(60, 3), at(60, 2), at(86_399, 1)]
}

test "a day may have no auctions" { expect Day.new([]).auctions.is_empty() }

test "an hour runs from its first second to its last" {
  expect [0, 3599, 3600, 86_399].map(second => at(second, 0).hour()) == [0, 0, 1, 23]
}

test "expected profit is rounded down" {
  merchant = Merchant { budget: 0, profit_per_item: 1000 }
  expect merchant.expected_profit(2.5, spent: 400) == 2100
  expect merchant.expected_profit(0.400999, spent: 400) == 0
  expect merchant.expected_profit(0.399999, spent: 400) == -1
}

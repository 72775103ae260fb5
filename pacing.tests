// Whether the ads run on one day, and with which strategy. The other subjects have files in tests/.

import ./tests/helpers { at, fee_payer, shop, spent_and_profit, stall, steady }

test "the example in README.md passes up the morning, and buys the evening" {
  day = Day.new([
    Auction { second: 9 * 3600, price: 800, sale_chance: 0.02 },
    Auction { second: 19 * 3600, price: 500, sale_chance: 0.04 },
    Auction { second: 20 * 3600, price: 450, sale_chance: 0.05 },
  ])

  merchant = Merchant { budget: 1000, profit_per_item: 45_000 }
  :run_ads(best) = advise(day, merchant) else panic("the evening pays")
  expect (best.strategy.opening_bid, best.total.spent, best.expected_profit) == (11_250, 950, 3100)
  expect decisions(day, merchant, best.strategy).map(decision => decision.outcome)
    == [:missed(:held_back), :won(500), :won(450)]
}

test "the advice keeps the budget for the evening when that earns more" {
  day = Day.new([at(9, 900), at(20, 300), at(20, 300), at(21, 300)])
  strategies = [steady(9000), steady(3000), steady(1000)]
  expect score_all(day, stall, strategies) == [
    Score { spent: 900, expected_sales: 0.1, expected_profit: 100 },
    Score { spent: 900, expected_sales: 0.3, expected_profit: 2100 },
    Score { spent: 0, expected_sales: 0, expected_profit: 0 },
  ]

  expect advise_among(day, stall, strategies) == :run_ads(replay(day, stall, steady(3000)))
}

test "the ads stay off if every strategy loses money" {
  day = Day.new([at(9, 1100), at(20, 1500)])
  merchant = Merchant { ..stall, budget: 5000 }
  advice = advise_among(day, merchant, [steady(15_000), steady(11_000)])
  expect advice is :leave_ads_off(best) and best.expected_profit == -100
}

test "breaking even isn't worth it, and one rupiah is" {
  expect advise_among(Day.new([at(9, 1000)]), stall, [steady(10_000)]) is :leave_ads_off(_)
  expect advise_among(Day.new([at(9, 999)]), stall, [steady(10_000)]) is :run_ads(_)
}

test "the ads stay off for an evening that gains less than a rupiah" {
  day = Day.new([at(9, 22), at(20, 1)])
  expect advise(day, Merchant { budget: 1, profit_per_item: 12 }) is :leave_ads_off(_)
}

test "the ads stay off with no auctions, no budget, no profit or no fair price" {
  day = Day.new([at(9, 300)])
  expect advise(Day.new([]), stall) is :leave_ads_off(_)
  expect advise(day, Merchant { ..stall, budget: 0 }) is :leave_ads_off(_)
  expect advise(day, Merchant { ..stall, profit_per_item: 0 }) is :leave_ads_off(_)
  expect advise(Day.new([at(9, 1001)]), stall) is :leave_ads_off(best)
    and best.total.too_expensive == 1
}

test "a day with no auctions still pays the fee, so the ads stay off" {
  :leave_ads_off(best) = advise(Day.new([]), fee_payer) else panic("nothing pays the fee")
  expect best.total == Tally { spent: 1000 } and best.expected_profit == -1000
  expect best.hours.list() == List.filled(23, Tally {}) + [Tally { spent: 1000 }]
}

test "the ads only run if they gain at least a rupiah more than the fee" {
  (daily_fee, should_run, spent, profit) =
    each((2999, true, 4999, 1), (3000, false, 5000, 0), (5000, false, 7000, -2000))
  advice = advise(Day.new([at(20, 2000)]), Merchant { ..fee_payer, daily_fee })
  :run_ads(best) | :leave_ads_off(best) = advice
  expect (advice is :run_ads(_)) == should_run and spent_and_profit(best) == (spent, profit)
}

test "a reserve can keep the ads off, and the report shows why" {
  (day, rich) = (Day.new(List.filled(10, at(9, 1000))), Merchant { ..shop, budget: 10_000 })
  expect advise(day, rich) is :run_ads(_)
  expect advise(day, Merchant { ..rich, reserve: 9500 }) is :leave_ads_off(best)
    and best.total == Tally { reserved: 10 }
}

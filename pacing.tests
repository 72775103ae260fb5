import random
import ./tests/helpers { at, steady }

// With one chance in ten, each auction is worth Rp 1,000 to the shop.
const shop = Merchant { budget: 1000, profit_per_item: 10_000 }

test "the advice keeps the budget for the evening when that earns more" {
  day = Day.new([at(9, 900), at(20, 300), at(20, 300), at(21, 300)])
  strategies = [steady(9000), steady(3000), steady(1000)]
  expect score_all(day, shop, strategies) == [
    Score { spent: 900, expected_sales: 0.1, expected_profit: 100 },
    Score { spent: 900, expected_sales: 0.3, expected_profit: 2100 },
    Score { spent: 0, expected_sales: 0, expected_profit: 0 },
  ]

  expect advise_among(day, shop, strategies) == :run_ads(replay(day, shop, steady(3000)))
}

test "the ads stay off if every strategy loses money" {
  day = Day.new([at(9, 1100), at(20, 1500)])
  merchant = Merchant { ..shop, budget: 5000 }
  advice = advise_among(day, merchant, [steady(15_000), steady(11_000)])
  expect advice is :leave_ads_off(best) and best.expected_profit == -100
}

test "breaking even isn't worth it, and one rupiah is" {
  expect advise_among(Day.new([at(9, 1000)]), shop, [steady(10_000)]) is :leave_ads_off(_)
  expect advise_among(Day.new([at(9, 999)]), shop, [steady(10_000)]) is :run_ads(_)
}

test "a tie goes to the strategy that spends less, and then to the first" {
  day = Day.new([at(9, 300), at(20, 1000)])
  advice = advise_among(day, Merchant { ..shop, budget: 5000 }, [10_000, 4000, 3000].map(steady))
  expect advice is :run_ads(best) and best.strategy == steady(4000)
}

test "there are 640 usual strategies, and each can move its bid" {
  // With a profit much below this, the smallest steps round up to the same Rp 1.
  strategies = usual_strategies(Day.new([at(9, 300)]), Merchant { ..shop, profit_per_item: 40_000 })
  expect strategies.size == 640 and Set.of(strategies).size == 640

  small = usual_strategies(Day.new([]), Merchant { ..shop, profit_per_item: 1 })
  expect small.all(strategy => strategy.step == 1)
}

test "the highest bids are these shares of the profit per item" {
  strategies = usual_strategies(Day.new([]), Merchant { ..shop, profit_per_item: 1000 })
  expect Set.of(strategies.map(strategy => Int(strategy.highest_bid))).keys() == [
    1000, 970, 940, 910, 880, 850, 720, 610, 520, 440, 370, 310, 250, 200, 150, 110, 80, 50, 25, 10,
  ]
}

test "each highest bid is tried with both plans, and with low and high openings and steps" {
  day = Day.new([at(9, 300), at(20, 300)])
  dealer = Merchant { budget: 100, profit_per_item: 20_000_000 }
  for highest_bid, same_bid in usual_strategies(day, dealer).group_by(each => each.highest_bid) {
    plans = Set.of(same_bid.map(strategy => strategy.plan))
    expect plans == Set.of([Plan.even(), Plan.following_shoppers(day)])

    openings = same_bid.map(strategy => strategy.opening_bid)
    expect openings.min() == highest_bid.ceil_div(4) and openings.max() == highest_bid

    steps = same_bid.map(strategy => strategy.step)
    expect steps.min() == highest_bid.ceil_div(1000) and steps.max() == highest_bid.ceil_div(20)
  }
}

test "a usual strategy holds back in a dear morning, and buys a cheap evening" {
  day = Day.new([at(8, 800), at(9, 800), at(19, 250), at(20, 250), at(21, 250), at(22, 250)])
  expect advise(day, shop) is :run_ads(best)
    and best.expected_profit == 3000
    and best.hours[19..23].all(hour => hour.spent == 250)
}

test "a shop that makes a lot on each item still keeps its budget for a cheap evening" {
  day = Day.new(List.filled(20, at(9, 500)) + List.filled(20, at(20, 100)))
  dealer = Merchant { budget: 2000, profit_per_item: 20_000_000 }
  :run_ads(best) = advise(day, dealer) else panic("the whole day pays")
  expect (best.hours[9].spent, best.hours[20].spent) == (0, 2000)
}

// The usual highest bids are at most three times apart, so one of them tells these hours apart.
test "a cheap evening gets the whole budget, at every scale of price and profit" (seed: u32) {
  var rng = random.new(seed)
  cheap = rng.between(1, 1 << rng.below(25))
  dear = cheap * rng.between(4, 1 << rng.between(2, 10))
  budget = cheap * rng.between(1, 20)
  profit_per_item = rng.between(11 * cheap, min((11 * cheap) << rng.below(34), 1_000_000_000_000))

  day = Day.new(List.filled(5, at(rng.below(12), dear)) + List.filled(20, at(20, cheap)))
  evening_profit = budget / cheap * profit_per_item / 10 - budget
  :run_ads(best) | :leave_ads_off(best) = advise(day, Merchant { budget, profit_per_item })
  expect best.expected_profit == evening_profit
  expect best.hours[20].spent == if evening_profit > 0 { budget } else { 0 }
}

test "the ads stay off for an evening that gains less than a rupiah" {
  day = Day.new([at(9, 22), at(20, 1)])
  expect advise(day, Merchant { budget: 1, profit_per_item: 12 }) is :leave_ads_off(_)
}

test "the ads stay off with no auctions, no budget, no profit or no fair price" {
  day = Day.new([at(9, 300)])
  expect advise(Day.new([]), shop) is :leave_ads_off(_)
  expect advise(day, Merchant { ..shop, budget: 0 }) is :leave_ads_off(_)
  expect advise(day, Merchant { ..shop, profit_per_item: 0 }) is :leave_ads_off(_)
  expect advise(Day.new([at(9, 1001)]), shop) is :leave_ads_off(best)
    and best.total.too_expensive == 1
}

test "the example in README.md passes up the morning, and buys the evening" {
  day = Day.new([
    Auction { second: 9 * 3600, price: 800, sale_chance: 0.02 },
    Auction { second: 19 * 3600, price: 500, sale_chance: 0.04 },
    Auction { second: 20 * 3600, price: 450, sale_chance: 0.05 },
  ])

  merchant = Merchant { budget: 1000, profit_per_item: 45_000 }
  :run_ads(best) = advise(day, merchant) else panic("the evening pays")
  expect (best.strategy.opening_bid, best.total.spent, best.expected_profit) == (11_250, 950, 3100)
  expect decisions(day, merchant, best.strategy).map(decision => decision.outcome)
    == [:missed(:held_back), :won(500), :won(450)]
}

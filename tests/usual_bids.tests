// Whether the usual highest bids can tell a day's cheaper auctions from its dearer ones.

import pacing { Auction, Day, Merchant, Sales }
import random
import ./helpers { at, steady, usual_advice }

test "the advice waits for far cheaper sales, despite a fee or a reserve" {
  (later, budget, reserve, daily_fee, profit) = each(
    (20, 10_000, 0, 5000, 12_490_000),
    (15, 10_000, 5000, 0, 12_495_000),
    (15, 15_000, 5000, 5000, 12_490_000),
  )

  day = Day.new(List.filled(5, at(9, 1000, 0.1)) + List.filled(5, at(later, 1000, 0.5)))
  best = usual_advice(day, Merchant { budget, profit_per_item: 5_000_000, reserve, daily_fee })
  expect (best.total.won, best.hours[later].won) == (5, 5) and best.expected_profit == profit
}

test "the ads run if the little that a fee leaves can buy an evening that pays it" {
  day = Day.new([at(9, 10, 0.01), at(20, 100, 1)])
  best = usual_advice(day, Merchant { budget: 5100, profit_per_item: 500_000, daily_fee: 5000 })
  expect (best.total.won, best.hours[20].won) == (1, 1) and best.expected_profit == 494_900
}

// The prices and the budget are drawn on one scale, so that they compete.
test "the lowest highest bid, held steady, wins all that it's high enough for" (seed: u32) {
  var rng = random.new(seed)
  scale = 1 << rng.below(37)
  days = List.filled_by(rng.between(1, 3), _ => Day.new(List.filled_by(rng.below(30), _ => {
    Auction {
      second: rng.below(24) * 3600 + [0, 3599][rng.below(2)],
      price: rng.between(0, scale),
      sale_chance: Sales.units(rng.below(1_000_001)),
    }
  })))

  budget = rng.between(0, 10 * scale)
  merchant = Merchant {
    budget,
    profit_per_item: rng.between(0, 1_000_000_000_000 >> rng.below(20)),
    reserve: rng.between(0, budget) * rng.below(2),
    evening_hour: rng.between(1, 23),
    daily_fee: rng.between(0, budget) * rng.below(2),
  }

  over_all = pacing.usual_strategies_over(days, merchant)
  for day in days {
    for usual in [pacing.usual_strategies(day, merchant), over_all] {
      bid = usual.map(strategy => strategy.highest_bid).min() else panic("there are strategies")
      total = pacing.replay(day, merchant, steady(bid)).total
      expect total.missed() == total.too_expensive
    }
  }
}

test "on a thin margin, the advice buys just the cheaper auctions" {
  day = Day.new(List.filled_by(1440, minute => {
    Auction {
      second: minute * 60,
      price: if minute % 5 == 0 { 920 } else { 980 },
      sale_chance: 0.02,
    }
  }))

  (budget, daily_fee, profit) = each((264_960, 0, 23_040), (279_960, 15_000, 8040))
  best = usual_advice(day, Merchant { budget, profit_per_item: 50_000, daily_fee })
  expect (best.total.won, best.total.spent) == (288, 288 * 920 + daily_fee)
  expect best.expected_profit == profit
}

test "the advice passes up an auction that breaks even, for one that barely pays" {
  day = Day.new([at(14, 800, 0.02), at(14, 750, 0.02)])
  best = usual_advice(day, Merchant { budget: 1500, profit_per_item: 40_000 })
  expect (best.total.won, best.total.spent) == (1, 750) and best.expected_profit == 50
}

// The budget pays for either auction, and the dearer one comes first.
test "on any thin margin, the advice tells apart prices that differ by three points" (seed: u32) {
  var rng = random.new(seed)
  profit_per_item = rng.between(100, 100 << rng.below(25))
  gap = (profit_per_item * 3).ceil_div(100) + 1
  cheap = rng.between(profit_per_item * 85 / 100, profit_per_item - gap)
  day = Day.new([at(14, cheap + gap, 1), at(14, cheap, 1)])
  expect usual_advice(day, Merchant { budget: cheap + gap, profit_per_item }).total.spent == cheap
}

test "the less that a reserve leaves for the daytime, the lower the highest bids go" {
  (reserve, count, lowest) = each((0, 640, 50_000), (5000, 800, 6584), (10_000, 928, 1300))
  day = Day.new(List.filled(5, at(9, 1000, 0.1)) + List.filled(5, at(15, 1000, 0.5)))
  merchant = Merchant { budget: 10_000, profit_per_item: 5_000_000, reserve }
  usual = pacing.usual_strategies(day, merchant)
  expect usual.size == count and usual.map(strategy => Int(strategy.highest_bid)).min() == lowest
}

import ./plan { Plan }
import ./samples { Case, Sample, any_sample }
import ../tests/helpers { steady }

fn expect_plain_reports(sample: Sample) {
  for strategy in sample.strategies {
    expect fast_replay(sample.day, sample.merchant, strategy)
      == replay(sample.day, sample.merchant, strategy)
  }
}

test "quiet hours and busy ones get the plain replay's report" (seed: u32) {
  expect_plain_reports(any_sample(seed, most_strategies: 8))
}

test "a generated day gets the plain replay's report" (case: Case) {
  expect_plain_reports(case.sample())
}

test "a miss is out of budget once a win in the same period has left too little" {
  log: List<Auction> = [
    Auction { second: 0, price: 300, sale_chance: 1 },
    Auction { second: 0, price: 200, sale_chance: 0.25 },
  ]

  day = Day.with_limit(log, most_quiet: each(0, 2))
  strategy = Strategy { plan: Plan.even(), opening_bid: 300, highest_bid: 800, step: 0 }
  budget = each(499, 500, 600)
  total = fast_replay(day, Merchant { budget, profit_per_item: 0 }, strategy).total
  expect (total.won, total.out_of_budget, total.held_back)
    == if budget == 499 { (1, 1, 0) } else { (1, 0, 1) }
}

test "a period that only the reserve could pay for has each miss under its own reason" {
  log = [200, 300].map(price => Auction { second: 0, price, sale_chance: 1 })
  day = Day.with_limit(log, most_quiet: each(0, 2))
  (budget, reserved) = each((199, 0), (200, 1), (299, 1), (300, 2))
  merchant = Merchant { budget, profit_per_item: 0, reserve: budget - 199 }
  expect fast_replay(day, merchant, steady(300)).total
    == Tally { out_of_budget: 2 - reserved, reserved }
}

test "a highest bid that's beyond a lane still reaches the dearest auctions" {
  day = Day.new([Auction { second: 0, price: 3_000_000_000, sale_chance: 1 }])
  strategy = Strategy { plan: Plan.even(), opening_bid: 1, highest_bid: 3_000_000_000, step: 0 }
  total = fast_replay(day, Merchant { budget: 5, profit_per_item: 0 }, strategy).total
  expect total == Tally { out_of_budget: 1 }
}

test "with no cap, only an auction that even the largest bid would lose is too expensive" {
  (price, sale_chance, too_expensive) = each(
    (2147, Sales.units(1), 0),
    (2148, Sales.units(1), 0),
    (1_000_000, Sales.units(1), 0),
    (1_000_001, Sales.units(1), 1),
    (6, Sales.units(0), 1),
  )

  day = Day.new([Auction { second: 0, price, sale_chance }])
  strategy = Strategy { plan: Plan.even(), opening_bid: 1, highest_bid: 1_000_000_000_000, step: 1 }
  report = fast_replay(day, Merchant { budget: 5, profit_per_item: 0 }, strategy)
  expect report.strategy == strategy
  expect report.total == Tally { too_expensive, out_of_budget: 1 - too_expensive }
}

test "strategies with no cap get the plain replay's report" (seed: u32) {
  var sample = any_sample(seed, most_strategies: 8)
  for edit strategy in sample.strategies { strategy.highest_bid = 1_000_000_000_000 }
  expect_plain_reports(sample)
}

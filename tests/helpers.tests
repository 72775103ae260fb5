// What the tests of the whole package share.

import pacing { Auction, Chance, Day, DaysReport, Merchant, Plan, Report, Score, Strategy }

pub const shop = Merchant { budget: 2400, profit_per_item: 50_000 }

// With one chance in ten, each auction is worth Rp 1,000 to it.
pub const stall = Merchant { budget: 1000, profit_per_item: 10_000 }

pub const fee_payer = Merchant { budget: 100_000, profit_per_item: 50_000, daily_fee: 1000 }

// It's `fee_payer` with a reserve, and with all of its money multiplied.
pub fn scaled_fee_payer(scale: Int, reserve: Int) -> Merchant {
  Merchant {
    budget: 100_000 * scale,
    profit_per_item: 50_000 * scale,
    reserve: reserve * scale,
    daily_fee: 1000 * scale,
  }
}

// An auction in the first second of an hour.
pub fn at(hour: Int, price: Int, sale_chance: Chance = 0.1) -> Auction {
  Auction { second: hour * 3600, price, sale_chance }
}

// Each pair is an hour and a price.
pub fn day_of(auctions: [(Int, Int)], scale: Int = 1) -> Day {
  Day.new(auctions.map(((hour, price)) => at(hour, price * scale)))
}

pub const monday = [(8, 2400), (9, 800), (19, 600), (20, 600), (21, 600), (22, 600)]
pub const tuesday = [(19, 700), (20, 700), (21, 1000)]

// It keeps one bid per sale all day, on an even plan.
pub fn steady(bid: Int) -> Strategy {
  Strategy { plan: Plan.even(), opening_bid: bid, highest_bid: bid, step: 0 }
}

// If it buys nothing on the way, it gets to its highest bid at 20:00.
pub const climbing = Strategy { ..steady(24_000), opening_bid: 0, step: 100 }

// The shop with no fee that a merchant should be treated as.
pub fn twin_of(merchant: Merchant) -> Merchant {
  budget = merchant.budget - merchant.daily_fee
  Merchant { ..merchant, budget, reserve: min(merchant.reserve, budget), daily_fee: 0 }
}

pub fn spent_and_profit(report: Report) -> (Int, Int) {
  (report.total.spent, Int(report.expected_profit))
}

// The scores and the advice each work a day out in their own way, so all three are checked.
pub fn report_of(day: Day, merchant: Merchant, strategy: Strategy) -> Report {
  plain = pacing.replay(day, merchant, strategy)
  :run_ads(best) | :leave_ads_off(best) = pacing.advise_among(day, merchant, [strategy])
  expect best == plain and best.strategy == strategy
  expect pacing.score_all(day, merchant, [strategy]) == [Score.of(plain)]
  plain
}

// Expects the same advice to run the ads, for one day and over a list of just that day.
pub fn usual_advice(day: Day, merchant: Merchant) -> Report {
  :run_ads(best) = pacing.advise(day, merchant) else panic("the ads were left off")
  expect pacing.advise_over([day], merchant) == :run_ads(DaysReport {
    strategy: best.strategy,
    expected_profit: best.expected_profit,
    days: [best],
  })

  best
}

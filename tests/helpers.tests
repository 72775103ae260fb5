// What the tests of the whole package share.

import pacing { Auction, Chance, Day, DaysReport, Merchant, Plan, Report, Score, Strategy }

// An auction in the first second of an hour.
pub fn at(hour: Int, price: Int, sale_chance: Chance = 0.1) -> Auction {
  Auction { second: hour * 3600, price, sale_chance }
}

// It keeps one bid per sale all day, on an even plan.
pub fn steady(bid: Int) -> Strategy {
  Strategy { plan: Plan.even(), opening_bid: bid, highest_bid: bid, step: 0 }
}

// If it buys nothing on the way, it gets to its highest bid at 20:00.
pub const climbing = Strategy { ..steady(24_000), opening_bid: 0, step: 100 }

// The scores and the advice each work a day out in their own way, so all three are checked.
pub fn report_of(day: Day, merchant: Merchant, strategy: Strategy) -> Report {
  plain = pacing.replay(day, merchant, strategy)
  :run_ads(best) | :leave_ads_off(best) = pacing.advise_among(day, merchant, [strategy])
  expect best == plain and best.strategy == strategy
  expect pacing.score_all(day, merchant, [strategy]) == [Score.of(plain)]
  plain
}

// Expects the same advice to run the ads, for one day and over a list of just that day.
pub fn usual_advice(day: Day, merchant: Merchant) -> Report {
  :run_ads(best) = pacing.advise(day, merchant) else panic("the ads were left off")
  expect pacing.advise_over([day], merchant) == :run_ads(DaysReport {
    strategy: best.strategy,
    expected_profit: best.expected_profit,
    days: [best],
  })

  best
}

// What a daily fee does to a day, and to the advice.

import pacing { Auction, Day, Decision, Merchant, Plan, Report, Score, Strategy, Tally }
import sim
import tasks

const shop = Merchant { budget: 100_000, profit_per_item: 50_000, daily_fee: 1000 }

fn steady(bid: Int) -> Strategy {
  Strategy { plan: Plan.even(), opening_bid: bid, highest_bid: bid, step: 0 }
}

fn at(hour: Int, price: Int) -> Auction { Auction { second: hour * 3600, price, sale_chance: 0.1 } }

fn three_auctions(scale: Int = 1) -> Day {
  last_second = Auction { ..at(23, 2000 * scale), second: 86_399 }
  Day.new([at(9, 1500 * scale), at(12, 2401 * scale), last_second])
}

// The scores and the advice each work a day out in their own way, so all three are checked.
fn report_of(day: Day, merchant: Merchant, strategy: Strategy) -> Report {
  plain = pacing.replay(day, merchant, strategy)
  :run_ads(best) | :leave_ads_off(best) = pacing.advise_among(day, merchant, [strategy])
  expect best == plain and pacing.score_all(day, merchant, [strategy]) == [Score.of(plain)]
  plain
}

fn spent_and_profit(report: Report) -> (Int, Int) {
  (report.total.spent, Int(report.expected_profit))
}

fn scaled_shop(scale: Int, reserve: Int) -> Merchant {
  Merchant {
    budget: 100_000 * scale,
    profit_per_item: 50_000 * scale,
    reserve: reserve * scale,
    daily_fee: 1000 * scale,
  }
}

test "the fee is spent in the last hour, and is no part of an auction, at any size" {
  scale = each(1, 1_000_000)
  (day, merchant) = (three_auctions(scale), scaled_shop(scale, reserve: each(0, 30_000)))
  strategy = steady(24_000 * scale)
  expect pacing.decisions(day, merchant, strategy) == [
    Decision { bid: 2400 * scale, outcome: :won(1500 * scale) },
    Decision { bid: 2400 * scale, outcome: :missed(:too_expensive) },
    Decision { bid: 2400 * scale, outcome: :won(2000 * scale) },
  ]

  var hours = [Tally {}; 24]
  hours[9] = Tally { spent: 1500 * scale, expected_sales: 0.1, won: 1 }
  hours[12] = Tally { too_expensive: 1 }
  hours[23] = Tally { spent: 3000 * scale, expected_sales: 0.1, won: 1 }
  report = report_of(day, merchant, strategy)
  expect report.hours == hours and report.expected_profit == 5500 * scale
  expect report.total
    == Tally { spent: 4500 * scale, expected_sales: 0.2, won: 2, too_expensive: 1 }

  no_fee = Merchant {
    budget: merchant.budget,
    profit_per_item: merchant.profit_per_item,
    reserve: merchant.reserve,
  }

  expect spent_and_profit(report_of(day, no_fee, strategy)) == (3500 * scale, 6500 * scale)
}

test "every strategy pays the fee, even one that wins nothing, at any size" {
  scale = each(1, 1_000_000)
  (day, merchant) = (three_auctions(scale), scaled_shop(scale, reserve: each(0, 30_000)))
  strategies = [0, 16_000, 24_000].map(bid => steady(bid * scale))
  reports = strategies.map(strategy => report_of(day, merchant, strategy))
  expect reports.map(spent_and_profit) == [(1000, -1000), (2500, 2500), (4500, 5500)].map(
    ((spent, profit)) => (spent * scale, profit * scale)
  )
  expect pacing.advise_among(day, merchant, strategies) == :run_ads(reports[2])
}

test "a fee that's negative, or more than the budget, is refused" {
  daily_fee = each(-1, 100_001)
  sim.allow_panics(1)
  expect tasks.isolated(() => Merchant { ..shop, daily_fee }) fails tasks.StopReport { .. }
}

test "a day with no auctions still pays the fee, so the ads stay off" {
  :leave_ads_off(best) = pacing.advise(Day.new([]), shop) else panic("nothing pays the fee")
  expect best.total == Tally { spent: 1000 } and best.expected_profit == -1000
  expect best.hours.list() == List.filled(23, Tally {}) + [Tally { spent: 1000 }]
}

test "the ads only run if they gain at least a rupiah more than the fee" {
  (daily_fee, should_run, spent, profit) =
    each((2999, true, 4999, 1), (3000, false, 5000, 0), (5000, false, 7000, -2000))
  advice = pacing.advise(Day.new([at(20, 2000)]), Merchant { ..shop, daily_fee })
  :run_ads(best) | :leave_ads_off(best) = advice
  expect (advice is :run_ads(_)) == should_run and spent_and_profit(best) == (spent, profit)
}

// How the daily fee is charged, and that it otherwise only shrinks the budget.

import pacing { Auction, Day, Decision, Merchant, Strategy, Tally }
import ./helpers {
  at, report_of, scaled_fee_payer, spent_and_profit, steady, twin_of, usual_advice,
}

fn three_auctions(scale: Int = 1) -> Day {
  last_second = Auction { ..at(23, 2000 * scale), second: 86_399 }
  Day.new([at(9, 1500 * scale), at(12, 2401 * scale), last_second])
}

test "the fee is spent in the last hour, and is no part of an auction, at any size" {
  scale = each(1, 1_000_000)
  (day, merchant) = (three_auctions(scale), scaled_fee_payer(scale, reserve: each(0, 30_000)))
  strategy = steady(24_000 * scale)
  expect pacing.decisions(day, merchant, strategy) == [
    Decision { bid: 2400 * scale, outcome: :won(1500 * scale) },
    Decision { bid: 2400 * scale, outcome: :missed(:too_expensive) },
    Decision { bid: 2400 * scale, outcome: :won(2000 * scale) },
  ]

  var hours = [Tally {}; 24]
  hours[9] = Tally { spent: 1500 * scale, expected_sales: 0.1, won: 1 }
  hours[12] = Tally { too_expensive: 1 }
  hours[23] = Tally { spent: 3000 * scale, expected_sales: 0.1, won: 1 }
  report = report_of(day, merchant, strategy)
  expect report.hours == hours and report.expected_profit == 5500 * scale
  expect report.total
    == Tally { spent: 4500 * scale, expected_sales: 0.2, won: 2, too_expensive: 1 }

  no_fee = Merchant {
    budget: merchant.budget,
    profit_per_item: merchant.profit_per_item,
    reserve: merchant.reserve,
  }

  expect spent_and_profit(report_of(day, no_fee, strategy)) == (3500 * scale, 6500 * scale)
}

test "every strategy pays the fee, even one that wins nothing, at any size" {
  scale = each(1, 1_000_000)
  (day, merchant) = (three_auctions(scale), scaled_fee_payer(scale, reserve: each(0, 30_000)))
  strategies = [0, 16_000, 24_000].map(bid => steady(bid * scale))
  reports = strategies.map(strategy => report_of(day, merchant, strategy))
  expect reports.map(spent_and_profit) == [(1000, -1000), (2500, 2500), (4500, 5500)].map(
    ((spent, profit)) => (spent * scale, profit * scale)
  )
  expect pacing.advise_among(day, merchant, strategies) == :run_ads(reports[2])
}

test "a merchant has its twin's bids, outcomes, drift and plan, with the fee in the last hour" (
  log: List<Auction>,
  merchant: Merchant,
  strategy: Strategy,
) {
  (day, twin) = (Day.new(log), twin_of(merchant))
  expect pacing.decisions(day, merchant, strategy) == pacing.decisions(day, twin, strategy)

  (charged, free) = (report_of(day, merchant, strategy), report_of(day, twin, strategy))
  expect charged.planned[..23] == free.planned[..23] and charged.planned.sum() == merchant.budget
  expect charged.drift() == free.drift()
}

test "with a fee, the ads last as long as with the same money for auctions and no fee" {
  day = Day.new(List.filled_by(2880, i => Auction {
    second: i * 30,
    price: 200,
    sale_chance: 0.02,
  }))

  no_fee = Merchant { budget: 10_000, profit_per_item: 60_000 }
  charged = usual_advice(day, Merchant { ..no_fee, budget: 20_000, daily_fee: 10_000 })
  expect charged.total.won == 50 and charged.expected_profit == 40_000
  expect charged.hours[18..].sum(hour => hour.won) > 0

  free = usual_advice(day, no_fee)
  expect charged.strategy == free.strategy and charged.drift() == free.drift()
  expect charged.hours.map(hour => hour.won) == free.hours.map(hour => hour.won)
}

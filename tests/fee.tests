// What a daily fee does to a day, and to the advice.

import pacing { Auction, Day, Decision, Merchant, Plan, Report, Strategy, Tally }
import sim
import tasks
import ./helpers { at, report_of, steady, twin_of, usual_advice }

const shop = Merchant { budget: 100_000, profit_per_item: 50_000, daily_fee: 1000 }

fn three_auctions(scale: Int = 1) -> Day {
  last_second = Auction { ..at(23, 2000 * scale), second: 86_399 }
  Day.new([at(9, 1500 * scale), at(12, 2401 * scale), last_second])
}

fn spent_and_profit(report: Report) -> (Int, Int) {
  (report.total.spent, Int(report.expected_profit))
}

fn scaled_shop(scale: Int, reserve: Int) -> Merchant {
  Merchant {
    budget: 100_000 * scale,
    profit_per_item: 50_000 * scale,
    reserve: reserve * scale,
    daily_fee: 1000 * scale,
  }
}

test "the fee is spent in the last hour, and is no part of an auction, at any size" {
  scale = each(1, 1_000_000)
  (day, merchant) = (three_auctions(scale), scaled_shop(scale, reserve: each(0, 30_000)))
  strategy = steady(24_000 * scale)
  expect pacing.decisions(day, merchant, strategy) == [
    Decision { bid: 2400 * scale, outcome: :won(1500 * scale) },
    Decision { bid: 2400 * scale, outcome: :missed(:too_expensive) },
    Decision { bid: 2400 * scale, outcome: :won(2000 * scale) },
  ]

  var hours = [Tally {}; 24]
  hours[9] = Tally { spent: 1500 * scale, expected_sales: 0.1, won: 1 }
  hours[12] = Tally { too_expensive: 1 }
  hours[23] = Tally { spent: 3000 * scale, expected_sales: 0.1, won: 1 }
  report = report_of(day, merchant, strategy)
  expect report.hours == hours and report.expected_profit == 5500 * scale
  expect report.total
    == Tally { spent: 4500 * scale, expected_sales: 0.2, won: 2, too_expensive: 1 }

  no_fee = Merchant {
    budget: merchant.budget,
    profit_per_item: merchant.profit_per_item,
    reserve: merchant.reserve,
  }

  expect spent_and_profit(report_of(day, no_fee, strategy)) == (3500 * scale, 6500 * scale)
}

test "every strategy pays the fee, even one that wins nothing, at any size" {
  scale = each(1, 1_000_000)
  (day, merchant) = (three_auctions(scale), scaled_shop(scale, reserve: each(0, 30_000)))
  strategies = [0, 16_000, 24_000].map(bid => steady(bid * scale))
  reports = strategies.map(strategy => report_of(day, merchant, strategy))
  expect reports.map(spent_and_profit) == [(1000, -1000), (2500, 2500), (4500, 5500)].map(
    ((spent, profit)) => (spent * scale, profit * scale)
  )
  expect pacing.advise_among(day, merchant, strategies) == :run_ads(reports[2])
}

test "a fee that's negative, or more than the budget, is refused" {
  daily_fee = each(-1, 100_001)
  sim.allow_panics(1)
  expect tasks.isolated(() => Merchant { ..shop, daily_fee }) fails tasks.StopReport { .. }
}

test "a day with no auctions still pays the fee, so the ads stay off" {
  :leave_ads_off(best) = pacing.advise(Day.new([]), shop) else panic("nothing pays the fee")
  expect best.total == Tally { spent: 1000 } and best.expected_profit == -1000
  expect best.hours.list() == List.filled(23, Tally {}) + [Tally { spent: 1000 }]
}

test "the ads only run if they gain at least a rupiah more than the fee" {
  (daily_fee, should_run, spent, profit) =
    each((2999, true, 4999, 1), (3000, false, 5000, 0), (5000, false, 7000, -2000))
  advice = pacing.advise(Day.new([at(20, 2000)]), Merchant { ..shop, daily_fee })
  :run_ads(best) | :leave_ads_off(best) = advice
  expect (advice is :run_ads(_)) == should_run and spent_and_profit(best) == (spent, profit)
}

const small_shop = Merchant { ..shop, budget: 3000 }

test "the auctions and the fee can use the last rupiah of the budget, and not one more" {
  scale = each(1, 1_000_000)
  merchant = Merchant { ..scaled_shop(scale, reserve: 0), budget: 3000 * scale }
  day = Day.new([at(9, 2000 * scale + 1), at(10, 2000 * scale), at(23, 1), at(23, 0)])
  expect pacing.decisions(day, merchant, steady(24_000 * scale)) == [
    Decision { bid: 2000 * scale, outcome: :missed(:out_of_budget) },
    Decision { bid: 2000 * scale, outcome: :won(2000 * scale) },
    Decision { bid: 0, outcome: :missed(:out_of_budget) },
    Decision { bid: 0, outcome: :won(0) },
  ]

  expect report_of(day, merchant, steady(24_000 * scale)).total
    == Tally { spent: 3000 * scale, expected_sales: 0.2, won: 2, out_of_budget: 2 }
}

test "a fee of the whole budget leaves only the free auctions" {
  budget = each(1000, 2_147_483_647, 2_147_483_648, 1_000_000_000_000)
  merchant = Merchant { ..shop, budget, reserve: each(0, budget), daily_fee: budget }
  expect report_of(Day.new([at(9, 1), at(20, 1), at(21, 0)]), merchant, steady(24_000)).total
    == Tally { spent: budget, expected_sales: 0.1, won: 1, out_of_budget: 2 }
}

test "the daytime leaves both the reserve and the fee, and the evening leaves the fee" {
  (reserve, daytime) =
    each((0, 2000), (400, 1600), (1000, 1000), (1001, 999), (1999, 1), (2000, 0), (3000, 0))
  merchant = Merchant { ..small_shop, reserve }
  day = Day.new([
    at(9, daytime + 1),
    at(10, daytime),
    at(18, 2001 - daytime),
    at(19, 2000 - daytime),
  ])
  report = report_of(day, merchant, steady(24_000))
  expect [9, 10, 18, 19, 23].map(hour => report.hours[hour].spent)
    == [0, daytime, 0, 2000 - daytime, 1000]
  expect (report.total.reserved, report.total.out_of_budget)
    == if reserve > 0 { (1, 1) } else { (0, 2) }
}

test "a merchant has its twin's bids, outcomes, drift and plan, with the fee in the last hour" (
  log: List<Auction>,
  merchant: Merchant,
  strategy: Strategy,
) {
  (day, twin) = (Day.new(log), twin_of(merchant))
  expect pacing.decisions(day, merchant, strategy) == pacing.decisions(day, twin, strategy)

  (charged, free) = (report_of(day, merchant, strategy), report_of(day, twin, strategy))
  expect charged.planned[..23] == free.planned[..23] and charged.planned.sum() == merchant.budget
  expect charged.drift() == free.drift()
}

test "each day pays its own fee, and the total decides" {
  days = [Day.new([at(9, 2000)]), Day.new([at(9, 2400)]), Day.new([])]
  (daily_fee, should_run, profits, total) = each(
    (1000, true, [2000, 1600, -1000], 2600),
    (1866, true, [1134, 734, -1866], 2),
    (1867, false, [1133, 733, -1867], -1),
  )

  merchant = Merchant { ..shop, daily_fee }
  advice = pacing.advise_over_among(days, merchant, [steady(24_000)])
  :run_ads(best) | :leave_ads_off(best) = advice
  expect (advice is :run_ads(_)) == should_run and best.expected_profit == total
  expect best.days.map(day => Int(day.expected_profit)) == profits.list()
  expect best.days == days.map(day => pacing.replay(day, merchant, steady(24_000)))
}

test "the fee leaves the reserve for the evening's auctions, at any size" {
  scale = each(1, 1_000_000)
  (reserve, first_bid, profit) =
    each((1000, 1000, 7000), (2000, 0, 3000), (2500, 0, 3000), (3000, 0, 3000))
  merchant = Merchant { ..scaled_shop(scale, reserve), budget: 3000 * scale }
  (price, strategy) = (1000 * scale, steady(24_000 * scale))
  day = Day.new([at(9, price), at(10, price), at(20, price)])
  expect pacing.decisions(day, merchant, strategy) == [
    Decision {
      bid: first_bid * scale,
      outcome: if first_bid > 0 { :won(price) } else { :missed(:reserved) },
    },
    Decision { bid: 0, outcome: :missed(:reserved) },
    Decision { bid: (2000 - first_bid) * scale, outcome: :won(price) },
  ]

  expect report_of(day, merchant, strategy).expected_profit == profit * scale
}

test "with a fee, the ads last as long as with the same money for auctions and no fee" {
  day = Day.new(List.filled_by(2880, i => Auction {
    second: i * 30,
    price: 200,
    sale_chance: 0.02,
  }))

  no_fee = Merchant { budget: 10_000, profit_per_item: 60_000 }
  charged = usual_advice(day, Merchant { ..no_fee, budget: 20_000, daily_fee: 10_000 })
  expect charged.total.won == 50 and charged.expected_profit == 40_000
  expect charged.hours[18..].sum(hour => hour.won) > 0

  free = usual_advice(day, no_fee)
  expect charged.strategy == free.strategy and charged.drift() == free.drift()
  expect charged.hours.map(hour => hour.won) == free.hours.map(hour => hour.won)
}

const half_in_fees = Merchant { ..shop, budget: 4800, daily_fee: 2400 }

test "a plan shares out the budget less the fee, which is planned for the last hour" {
  report = report_of(Day.new([]), half_in_fees, steady(0))
  expect report.planned[..23].all(amount => amount == 100) and report.planned[23] == 2500
  expect report.drift() == 30_000
}

test "a plan makes room for both the fee and the reserve" {
  planned = report_of(Day.new([]), Merchant { ..half_in_fees, reserve: 1200 }, steady(0)).planned
  expect planned[..18].sum() == 1200 and planned[18..] == [200, 200, 200, 200, 200, 2600]
}

test "the fee never pushes a bid up" {
  day = Day.new([at(0, 100), at(1, 1000)])
  pacer = Strategy { ..steady(20_000), opening_bid: 10_000, step: 100 }
  expect pacing.decisions(day, half_in_fees, pacer) == [
    Decision { bid: 1000, outcome: :won(100) },
    Decision { bid: 890, outcome: :missed(:held_back) },
  ]

  expect report_of(day, half_in_fees, pacer).total.held_back == 1
}

test "a reserve that's more than the fee leaves has all of that planned for the evening" {
  merchant = Merchant { ..shop, budget: 3000, reserve: 2500, daily_fee: 1200 }
  report = report_of(Day.new([]), merchant, steady(0))
  expect report.planned.map(amount => Int(amount))
    == List.filled(18, 0) + List.filled(5, 300) + [1500]
  expect report.drift() == 6300
}

test "an evening of only the last hour has both the reserve and the fee" {
  merchant = Merchant { ..half_in_fees, reserve: 1250, evening_hour: 23 }
  day = Day.new([at(22, 1151), at(22, 1150), at(23, 1251), at(23, 1250)])
  expect pacing.decisions(day, merchant, steady(24_000)) == [
    Decision { bid: 1150, outcome: :missed(:reserved) },
    Decision { bid: 1150, outcome: :won(1150) },
    Decision { bid: 1250, outcome: :missed(:out_of_budget) },
    Decision { bid: 1250, outcome: :won(1250) },
  ]

  report = report_of(day, merchant, steady(24_000))
  expect report.planned.map(amount => Int(amount)) == List.filled(23, 50) + [3650]
  expect spent_and_profit(report) == (4800, 5200) and report.drift() == 12_650
}

test "a reserve of the whole budget leaves the first hour nothing, though it has all the weight" {
  merchant = Merchant { ..shop, budget: 3000, reserve: 3000, evening_hour: 1, daily_fee: 700 }
  var weights: [Size; 24] = [0; 24]
  weights[0] = 1
  early = Strategy { ..steady(24_000), plan: Plan { weights } }
  day = Day.new([at(0, 1), at(0, 0), at(1, 2300), at(23, 1)])
  expect pacing.decisions(day, merchant, early).map(decision => decision.outcome)
    == [:missed(:reserved), :won(0), :won(2300), :missed(:out_of_budget)]

  report = report_of(day, merchant, early)
  expect report.planned.map(amount => Int(amount)) == [0] + List.filled(22, 100) + [800]
  expect report.expected_profit == 7000 and report.drift() == 25_300
}

// Which strategy is advised over several days.

import pacing { Auction, Day, DaysReport, Merchant, Strategy }
import sim
import tasks
import ./helpers { at, climbing, day_of, fee_payer, monday, shop, steady, tuesday }

fn advised(days: [Day], merchant: Merchant, strategies: [Strategy]) -> DaysReport {
  :run_ads(best) = pacing.advise_over_among(days, merchant, strategies) else panic("the days pay")
  expect best.days == days.map(day => pacing.replay(day, merchant, best.strategy))
  best
}

test "the best over both days can be the best on neither, at any size" {
  scale = each(1, 10_000_000)
  days = [day_of(monday, scale), day_of(tuesday, scale)]
  merchant = Merchant { budget: 2400 * scale, profit_per_item: 50_000 * scale }
  strategies = [6000, 8000, 24_000].map(bid => steady(bid * scale))

  scores = days.flat_map(day => pacing.score_all(day, merchant, strategies))
  expect scores.map(score => Int(score.expected_profit))
    == [17_600, 13_000, 2600, 0, 8600, 12_600].map(profit => profit * scale)

  best = advised(days, merchant, strategies)
  expect (best.strategy, Int(best.expected_profit)) == (strategies[1], 21_600 * scale)
  expect advised(days.reversed(), merchant, strategies)
    == DaysReport { ..best, days: best.days.reversed() }
}

test "each day gets the whole reserve, at any size" {
  scale = each(1, 10_000_000)
  days = [day_of(monday, scale), day_of(tuesday, scale)]
  saver = Merchant { budget: 2400 * scale, profit_per_item: 50_000 * scale, reserve: 1700 * scale }
  strategies = [6000, 8000, 24_000].map(bid => steady(bid * scale))

  best = advised(days, saver, strategies)
  expect (best.strategy, Int(best.expected_profit)) == (strategies[2], 30_200 * scale)
  expect (best.days[0].total.reserved, best.days[0].total.won) == (2, 4)
}

test "each day is rounded down on its own, and the ads run if the total is at least a rupiah" {
  merchant = Merchant { ..shop, profit_per_item: 10_005 }
  even = [day_of([(9, 400)]), day_of([(9, 1600)]), day_of([])]
  expect pacing.advise_over_among(even, merchant, [steady(24_000)]) is :leave_ads_off(off)
    and off.expected_profit == 0
    and off.days.map(day => Int(day.expected_profit)) == [600, -600, 0]

  ahead = [day_of([(9, 400)]), day_of([(9, 1599)]), day_of([])]
  expect advised(ahead, merchant, [steady(24_000)]).expected_profit == 1
}

fn total_drift(days: [Day], strategy: Strategy) -> Int {
  days.sum(day => pacing.replay(day, shop, strategy).drift())
}

test "a tie goes to the least total drift" {
  (early, late) = (day_of([(1, 2400), (20, 2400)]), day_of([(9, 2400), (20, 2400)]))
  both = each([steady(24_000), climbing], [climbing, steady(24_000)])
  for day in [early, late] {
    expect pacing.score_all(day, shop, both).all(score => score.expected_profit == 2600)
  }

  two = [early, late]
  expect (total_drift(two, steady(24_000)), total_drift(two, climbing)) == (40_400, 43_200)
  expect advised(two, shop, both).strategy == steady(24_000)

  three = [early, early, late]
  expect (total_drift(three, steady(24_000)), total_drift(three, climbing)) == (65_800, 64_800)
  expect advised(three, shop, both).strategy == climbing
}

test "the least total spending comes before the drift, and a full tie goes to the first" {
  // The second day's auction only breaks even, but buying it keeps closer to the plan.
  days = [day_of([(9, 300)]), day_of([(12, 1000)])]
  merchant = Merchant { ..shop, profit_per_item: 10_000 }
  expect total_drift(days, steady(10_000)) < total_drift(days, steady(4000))
  expect advised(days, merchant, [10_000, 4000, 3000].map(steady)).strategy == steady(4000)
}

test "giving no days or no strategies is a mistake" {
  (days, strategies) = each((0, 1), (1, 0))
  sim.allow_panics(1)
  expect tasks.isolated(() => {
    pacing.advise_over_among(List.filled(days, day_of([])), shop, List.filled(strategies, climbing))
  }) fails tasks.StopReport { .. }
}

test "over one day, the usual advice is the one-day advice" (
  log: List<Auction>,
  merchant: Merchant,
) {
  day = Day.new(log)
  expect pacing.usual_strategies_over([day], merchant) == pacing.usual_strategies(day, merchant)

  (alone, over) = (pacing.advise(day, merchant), pacing.advise_over([day], merchant))
  :run_ads(report) | :leave_ads_off(report) = alone
  :run_ads(best) | :leave_ads_off(best) = over
  expect (alone is :run_ads(_)) == (over is :run_ads(_))
  expect best.strategy == report.strategy and best.days == [report]
}

test "each day pays its own fee, and the total decides" {
  days = [Day.new([at(9, 2000)]), Day.new([at(9, 2400)]), Day.new([])]
  (daily_fee, should_run, profits, total) = each(
    (1000, true, [2000, 1600, -1000], 2600),
    (1866, true, [1134, 734, -1866], 2),
    (1867, false, [1133, 733, -1867], -1),
  )

  merchant = Merchant { ..fee_payer, daily_fee }
  advice = pacing.advise_over_among(days, merchant, [steady(24_000)])
  :run_ads(best) | :leave_ads_off(best) = advice
  expect (advice is :run_ads(_)) == should_run and best.expected_profit == total
  expect best.days.map(day => Int(day.expected_profit)) == profits.list()
  expect best.days == days.map(day => pacing.replay(day, merchant, steady(24_000)))
}

test "each day has its own fee and reserve, and one that's given twice counts twice" {
  merchant = Merchant { ..shop, budget: 3000, reserve: 1000, daily_fee: 1000 }
  (twice, once) = (day_of([(9, 1000), (10, 1000), (20, 1000)]), day_of([(9, 1500), (20, 2000)]))
  best = advised([twice, twice, once], merchant, [steady(10_000), steady(24_000)])
  expect best.strategy == steady(24_000) and best.expected_profit == 16_000
  expect best.days.all(day => day.total.spent == 3000 and day.total.reserved == 1)
  expect best.days.map(day => Int(day.expected_profit)) == [7000, 7000, 2000]
}

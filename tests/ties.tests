// Which strategy is advised, when several earn about as much.

import pacing { Auction, Day, Merchant, Plan, Report, Strategy }
import ./helpers { at, climbing, shop, stall, steady }

test "on a day of identical auctions, the advice lasts until the last hour" {
  day = Day.new(List.filled_by(1440, at => Auction {
    second: 60 * at,
    price: 200,
    sale_chance: 0.02,
  }))

  merchant = Merchant { budget: 50_000, profit_per_item: 60_000 }
  :run_ads(best) = pacing.advise(day, merchant) else panic("the whole day pays")

  plan = Plan.following_shoppers(day)
  expect best.hours.map(hour => hour.spent)
    == List.filled_by(24, hour => if hour is 8 | 20 { 3000 } else { 2000 })
  expect best.strategy == Strategy { plan, opening_bid: 15_000, highest_bid: 60_000, step: 3000 }
  expect (best.expected_profit, best.drift()) == (250_000, 6996)
  expect drifts(day, merchant, [Strategy { ..best.strategy, step: 60 }]) == [495_008]
}

test "a tie goes to the strategy that spends less, and then to the first" {
  day = Day.new([at(9, 300), at(20, 1000)])
  advice =
    pacing.advise_among(day, Merchant { ..stall, budget: 5000 }, [10_000, 4000, 3000].map(steady))
  expect advice is :run_ads(best) and best.strategy == steady(4000)
}

// The steady strategy buys the earlier auction, and the climbing one buys the evening's.
fn day_with(earlier: Auction) -> Day { Day.new([earlier, at(20, 2400)]) }

fn advised(day: Day, merchant: Merchant, strategies: [Strategy]) -> Report {
  :run_ads(best) = pacing.advise_among(day, merchant, strategies) else panic("each auction pays")
  best
}

fn drifts(day: Day, merchant: Merchant, strategies: [Strategy]) -> List<Int> {
  strategies.map(strategy => pacing.replay(day, merchant, strategy).drift())
}

test "of two that earn and spend the same, the one that drifts less wins, at any size" {
  scale = each(1, 10_000_000)
  day = Day.new([at(1, 2400 * scale), at(20, 2400 * scale)])
  merchant = Merchant { budget: 2400 * scale, profit_per_item: 50_000 * scale }
  both = [steady(24_000), climbing].map(small => Strategy {
    plan: small.plan,
    opening_bid: small.opening_bid * scale,
    highest_bid: small.highest_bid * scale,
    step: small.step * scale,
  })

  expect pacing.score_all(day, merchant, both).all(score => score.expected_profit == 2600 * scale)
  expect drifts(day, merchant, both) == [25_400 * scale, 21_600 * scale]
  expect advised(day, merchant, both).strategy == both[1]
  expect advised(day, merchant, both.reversed()).strategy == both[1]
}

test "not even a rupiah of profit is given up for less drift" {
  day = day_with(at(1, 2399))
  best = advised(day, shop, each([steady(24_000), climbing], [climbing, steady(24_000)]))
  expect (best.strategy, best.expected_profit, best.drift()) == (steady(24_000), 2601, 25_379)
}

test "spending less counts for more than drifting less" {
  day = day_with(Auction { ..at(1, 2350), sale_chance: 0.099 })
  best = advised(day, shop, each([steady(24_000), climbing], [climbing, steady(24_000)]))
  expect (best.strategy, best.expected_profit, best.drift()) == (steady(24_000), 2600, 24_350)
}

test "being behind plan is drift too, so the winner may spend it all in the morning" {
  day = day_with(at(9, 2400))
  expect drifts(day, shop, [steady(24_000), climbing]) == [15_000, 21_600]
  expect advised(day, shop, each([steady(24_000), climbing], [climbing, steady(24_000)])).strategy
    == steady(24_000)
}

test "of two that also drift the same, the first wins" {
  day = day_with(at(3, 2400))
  expect drifts(day, shop, [steady(24_000), climbing]) == [21_600, 21_600]
  both = each([steady(24_000), climbing], [climbing, steady(24_000)])
  expect advised(day, shop, both).strategy == both[0]
}

test "with the ads off, the report is of the strategy that drifts least" {
  var weights: [Size; 24] = [0; 24]
  weights[20] = 1
  (day, late) = (Day.new([]), Strategy { ..steady(24_000), plan: Plan { weights } })
  expect drifts(day, shop, [steady(24_000), late]) == [30_000, 9600]
  expect pacing.advise_among(day, shop, [steady(24_000), late])
    == :leave_ads_off(pacing.replay(day, shop, late))
}

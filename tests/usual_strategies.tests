// Which strategies are tried for a merchant who has none in mind, and how well the best of them
// does.

import pacing { Auction, Day, Merchant, Plan, Sales, Strategy }
import random
import sim
import tasks
import ./helpers { at, day_of, monday, shop, stall, steady, tuesday, twin_of, usual_advice }

test "there are 640 usual strategies, and each can move its bid" {
  // With a profit much below this, the smallest steps round up to the same Rp 1.
  strategies =
    pacing.usual_strategies(Day.new([at(9, 300)]), Merchant { ..stall, profit_per_item: 40_000 })
  expect strategies.size == 640 and Set.of(strategies).size == 640

  small = pacing.usual_strategies(Day.new([]), Merchant { ..stall, profit_per_item: 1 })
  expect small.all(strategy => strategy.step == 1)
}

test "the highest bids are these shares of the profit per item" {
  strategies = pacing.usual_strategies(Day.new([]), Merchant { ..stall, profit_per_item: 1000 })
  expect Set.of(strategies.map(strategy => Int(strategy.highest_bid))).keys() == [
    1000, 970, 940, 910, 880, 850, 720, 610, 520, 440, 370, 310, 250, 200, 150, 110, 80, 50, 25, 10,
  ]
}

test "each highest bid is tried with both plans, and with low and high openings and steps" {
  day = Day.new([at(9, 300), at(20, 300)])
  dealer = Merchant { budget: 100, profit_per_item: 20_000_000 }
  for highest_bid, same_bid in pacing.usual_strategies(day, dealer)
      .group_by(each => each.highest_bid) {
    plans = Set.of(same_bid.map(strategy => strategy.plan))
    expect plans == Set.of([Plan.even(), Plan.following_shoppers(day)])

    openings = same_bid.map(strategy => strategy.opening_bid)
    expect openings.min() == highest_bid.ceil_div(4) and openings.max() == highest_bid

    steps = same_bid.map(strategy => strategy.step)
    expect steps.min() == highest_bid.ceil_div(1000) and steps.max() == highest_bid.ceil_div(20)
  }
}

// A fee or a reserve can take the highest bids lower.

test "the less that a reserve leaves for the daytime, the lower the highest bids go" {
  (reserve, count, lowest) = each((0, 640, 50_000), (5000, 800, 6584), (10_000, 928, 1300))
  day = Day.new(List.filled(5, at(9, 1000, 0.1)) + List.filled(5, at(15, 1000, 0.5)))
  merchant = Merchant { budget: 10_000, profit_per_item: 5_000_000, reserve }
  usual = pacing.usual_strategies(day, merchant)
  expect usual.size == count and usual.map(strategy => Int(strategy.highest_bid)).min() == lowest
}

// The prices and the budget are drawn on one scale, so that they compete.
test "the lowest highest bid, held steady, wins all that it's high enough for" (seed: u32) {
  var rng = random.new(seed)
  scale = 1 << rng.below(37)
  days = List.filled_by(rng.between(1, 3), _ => Day.new(List.filled_by(rng.below(30), _ => {
    Auction {
      second: rng.below(24) * 3600 + [0, 3599][rng.below(2)],
      price: rng.between(0, scale),
      sale_chance: Sales.units(rng.below(1_000_001)),
    }
  })))

  budget = rng.between(0, 10 * scale)
  merchant = Merchant {
    budget,
    profit_per_item: rng.between(0, 1_000_000_000_000 >> rng.below(20)),
    reserve: rng.between(0, budget) * rng.below(2),
    evening_hour: rng.between(1, 23),
    daily_fee: rng.between(0, budget) * rng.below(2),
  }

  over_all = pacing.usual_strategies_over(days, merchant)
  for day in days {
    for usual in [pacing.usual_strategies(day, merchant), over_all] {
      bid = usual.map(strategy => strategy.highest_bid).min() else panic("there are strategies")
      total = pacing.replay(day, merchant, steady(bid)).total
      expect total.missed() == total.too_expensive
    }
  }
}

test "a reserve only adds to the usual strategies, and their advice leaves it alone" (
  log: List<Auction>,
  merchant: Merchant,
) {
  day = Day.new(log)
  without = Merchant { budget: merchant.budget, profit_per_item: merchant.profit_per_item }
  usual = pacing.usual_strategies(day, without)
  expect pacing.usual_strategies(day, merchant).first_items(usual.size) == usual

  :run_ads(best) | :leave_ads_off(best) = pacing.advise(day, merchant)
  expect best.hours[..merchant.evening_hour].sum(hour => hour.spent)
    <= max(merchant.budget - merchant.daily_fee - merchant.reserve, 0)
}

test "a merchant has its twin's usual strategies and best one, and loses at most the fee" (
  log: List<Auction>,
  merchant: Merchant,
) {
  day = Day.new(log)
  expect pacing.usual_strategies(day, merchant) == pacing.usual_strategies(day, twin_of(merchant))

  :run_ads(best) | :leave_ads_off(best) = pacing.advise(day, merchant)
  :run_ads(free) | :leave_ads_off(free) = pacing.advise(day, twin_of(merchant))
  expect best.strategy == free.strategy
  expect merchant.daily_fee <= best.total.spent <= merchant.budget
  expect best.expected_profit >= -merchant.daily_fee
}

// The usual strategies for several days.

test "the usual strategies need a day too" {
  is_advice = each(false, true)
  sim.allow_panics(1)
  expect tasks.isolated(() => {
    if is_advice {
      _ = pacing.advise_over([], shop)
    } else {
      _ = pacing.usual_strategies_over([], shop)
    }
  }) fails tasks.StopReport { .. }
}

test "the usual advice follows the shoppers of all the days" {
  days = [day_of(monday), day_of(tuesday)]
  usual = pacing.usual_strategies_over(days, shop)
  expect usual.size == 640

  var weights: [Size; 24] = [0; 24]
  for hour in [8, 9, 22] { weights[hour] = 100_000 }
  for hour in [19, 20, 21] { weights[hour] = 200_000 }
  plan = Plan { weights }
  expect Set.of(usual.map(strategy => strategy.plan)) == Set.of([plan, Plan.even()])
  expect pacing.advise_over(days, shop) is :run_ads(best)
    and best.strategy == Strategy { plan, opening_bid: 7625, highest_bid: 30_500, step: 31 }
    and best.expected_profit == 30_200
}

fn highest_bids(strategies: [Strategy]) -> List<Int> {
  strategies.map(strategy => Int(strategy.highest_bid))
}

test "the highest bids go as low as they would for the cheapest day, wherever it is" {
  cheap = Day.new(List.filled(30, at(12, 100, 1)))
  var days: List<Day> = [day_of(monday), day_of(tuesday)]
  days.insert(each(0..=2), cheap)

  usual = pacing.usual_strategies_over(days, Merchant { ..shop, reserve: each(0, 2400) })
  expect usual.size == 800
  expect highest_bids(usual) == highest_bids(pacing.usual_strategies(cheap, shop))
}

test "generated days have the highest bids of the one that goes lowest" (
  logs: [List<Auction>; 3],
  merchant: Merchant,
) {
  days = logs.map(log => Day.new(log))
  alone = days.map(day => highest_bids(pacing.usual_strategies(day, merchant)))
  expect highest_bids(pacing.usual_strategies_over(days, merchant))
    == alone.max_by(bids => bids.size)
}

// The highest bids have to tell a day's cheaper auctions from its dearer ones.

test "a usual strategy holds back in a dear morning, and buys a cheap evening" {
  day = Day.new([at(8, 800), at(9, 800), at(19, 250), at(20, 250), at(21, 250), at(22, 250)])
  expect pacing.advise(day, stall) is :run_ads(best)
    and best.expected_profit == 3000
    and best.hours[19..23].all(hour => hour.spent == 250)
}

test "a shop that makes a lot on each item still keeps its budget for a cheap evening" {
  day = Day.new(List.filled(20, at(9, 500)) + List.filled(20, at(20, 100)))
  dealer = Merchant { budget: 2000, profit_per_item: 20_000_000 }
  :run_ads(best) = pacing.advise(day, dealer) else panic("the whole day pays")
  expect (best.hours[9].spent, best.hours[20].spent) == (0, 2000)
}

// The usual highest bids are at most three times apart, so one of them tells these hours apart.
test "a cheap evening gets the whole budget, at every scale of price and profit" (seed: u32) {
  var rng = random.new(seed)
  cheap = rng.between(1, 1 << rng.below(25))
  dear = cheap * rng.between(4, 1 << rng.between(2, 10))
  budget = cheap * rng.between(1, 20)
  profit_per_item = rng.between(11 * cheap, min((11 * cheap) << rng.below(34), 1_000_000_000_000))

  day = Day.new(List.filled(5, at(rng.below(12), dear)) + List.filled(20, at(20, cheap)))
  evening_profit = budget / cheap * profit_per_item / 10 - budget
  :run_ads(best) | :leave_ads_off(best) = pacing.advise(day, Merchant { budget, profit_per_item })
  expect best.expected_profit == evening_profit
  expect best.hours[20].spent == if evening_profit > 0 { budget } else { 0 }
}

test "the advice waits for far cheaper sales, despite a fee or a reserve" {
  (later, budget, reserve, daily_fee, profit) = each(
    (20, 10_000, 0, 5000, 12_490_000),
    (15, 10_000, 5000, 0, 12_495_000),
    (15, 15_000, 5000, 5000, 12_490_000),
  )

  day = Day.new(List.filled(5, at(9, 1000, 0.1)) + List.filled(5, at(later, 1000, 0.5)))
  best = usual_advice(day, Merchant { budget, profit_per_item: 5_000_000, reserve, daily_fee })
  expect (best.total.won, best.hours[later].won) == (5, 5) and best.expected_profit == profit
}

test "the ads run if the little that a fee leaves can buy an evening that pays it" {
  day = Day.new([at(9, 10, 0.01), at(20, 100, 1)])
  best = usual_advice(day, Merchant { budget: 5100, profit_per_item: 500_000, daily_fee: 5000 })
  expect (best.total.won, best.hours[20].won) == (1, 1) and best.expected_profit == 494_900
}

test "on a thin margin, the advice buys just the cheaper auctions" {
  day = Day.new(List.filled_by(1440, minute => {
    Auction {
      second: minute * 60,
      price: if minute % 5 == 0 { 920 } else { 980 },
      sale_chance: 0.02,
    }
  }))

  (budget, daily_fee, profit) = each((264_960, 0, 23_040), (279_960, 15_000, 8040))
  best = usual_advice(day, Merchant { budget, profit_per_item: 50_000, daily_fee })
  expect (best.total.won, best.total.spent) == (288, 288 * 920 + daily_fee)
  expect best.expected_profit == profit
}

test "the advice passes up an auction that breaks even, for one that barely pays" {
  day = Day.new([at(14, 800, 0.02), at(14, 750, 0.02)])
  best = usual_advice(day, Merchant { budget: 1500, profit_per_item: 40_000 })
  expect (best.total.won, best.total.spent) == (1, 750) and best.expected_profit == 50
}

// The budget pays for either auction, and the dearer one comes first.
test "on any thin margin, the advice tells apart prices that differ by three points" (seed: u32) {
  var rng = random.new(seed)
  profit_per_item = rng.between(100, 100 << rng.below(25))
  gap = (profit_per_item * 3).ceil_div(100) + 1
  cheap = rng.between(profit_per_item * 85 / 100, profit_per_item - gap)
  day = Day.new([at(14, cheap + gap, 1), at(14, cheap, 1)])
  expect usual_advice(day, Merchant { budget: cheap + gap, profit_per_item }).total.spent == cheap
}

// Compares the package with a slow model that's written from README.md and shares none of its code.

import pacing {
  Auction, Day, DaysAdvice, DaysReport, Merchant, Plan, Report, Sales, Score, Strategy, Tally,
}
import random

// What's due after each period of some hours that share an amount.
fn model_rise(weights: [Size], amount: Int) -> List<Int> {
  whole = weights.sum(weight => i128(weight) * 12)
  var so_far: i128 = 0, amounts = List<Int>()
  for period in 0..weights.size * 12 {
    so_far += weights[period / 12]
    amounts.push(Int(so_far * amount / whole))
  }

  amounts
}

// What's due at midnight, and then every five minutes.
fn model_due(plan: Plan, merchant: Merchant) -> List<Int> {
  (evening, shared_out) = (merchant.evening_hour, merchant.budget - merchant.daily_fee)
  for_daytime = max(shared_out - merchant.reserve, 0)
  var due = [0] + model_rise(plan.weights, shared_out)
  if due[evening * 12] > for_daytime {
    var late = copy plan.weights[evening..]
    if late.all(weight => weight == 0) { late = List<Size>.filled(late.size, 1) }
    due = [0]
      + model_rise(plan.weights[..evening], for_daytime)
      + model_rise(late, shared_out - for_daytime).map(amount => for_daytime + amount)
  }

  due[288] += merchant.daily_fee
  due
}

// Walks through the day five minutes at a time, and searches the unsorted log for each period.
fn model_hours(log: [Auction], merchant: Merchant, strategy: Strategy) -> [Tally; 24] {
  var hours = [Tally {}; 24], left = merchant.budget, bid: Int = strategy.opening_bid
  due = model_due(strategy.plan, merchant)
  for period in 0..288 {
    behind = due[period] - (merchant.budget - left)
    bid = (bid + strategy.step * behind.sign()).clamp(0, strategy.highest_bid)

    edit hour = hours[period / 12]
    for auction in log.filter(each => each.second / 300 == period).sorted_by(each => each.second) {
      if strategy.highest_bid * auction.sale_chance.units < auction.price * 1_000_000 {
        hour.too_expensive += 1
      } else if left - auction.price < merchant.daily_fee {
        hour.out_of_budget += 1
      } else if auction.second < merchant.evening_hour * 3600
          and auction.price > max(left - merchant.daily_fee - merchant.reserve, 0) {
        hour.reserved += 1
      } else if bid * auction.sale_chance.units < auction.price * 1_000_000 {
        hour.held_back += 1
      } else {
        left -= auction.price
        hour.spent += auction.price
        hour.expected_sales += auction.sale_chance
        hour.won += 1
      }
    }
  }

  hours[23].spent += merchant.daily_fee
  hours
}

fn model_score(hours: [Tally], profit_per_item: Int) -> Score {
  spent = hours.sum(hour => hour.spent)
  expected_sales = hours.sum(hour => hour.expected_sales)
  expected_profit = i128(expected_sales.units) * profit_per_item / 1_000_000 - spent
  Score { spent, expected_sales, expected_profit }
}

fn model_drift(hours: [Tally], merchant: Merchant, plan: Plan) -> Int {
  due = model_due(plan, merchant)
  var drift = 0
  for end in 1..=24 {
    planned = due[end * 12]
    spent = hours[..end].sum(hour => hour.spent)
    drift += max(planned, spent) - min(planned, spent)
  }

  drift
}

fn expect_as_modeled(log: [Auction], merchant: Merchant, strategies: [Strategy]) {
  day = Day.new(copy log)
  var scores = List<Score>(), drifts = List<Int>()
  for strategy in strategies {
    hours = model_hours(log, merchant, strategy)
    drift = model_drift(hours, merchant, strategy.plan)
    report = pacing.replay(day, merchant, strategy)
    expect report.hours == hours and report.drift() == drift
    drifts.push(drift)
    scores.push(model_score(hours, merchant.profit_per_item))
  }

  expect pacing.score_all(day, merchant, strategies) == scores

  ranking = List.filled_by(
    scores.size,
    at => (-scores[at].expected_profit, scores[at].spent, drifts[at], at),
  )
  (loss, _, _, best_at) = ranking.min() else return
  best = pacing.replay(day, merchant, strategies[best_at])
  expect best.expected_profit == -loss
  expect pacing.advise_among(day, merchant, strategies)
    == if loss < 0 { :run_ads(best) } else { :leave_ads_off(best) }
  expect pacing.advise_over_among([day], merchant, strategies) == advice_of([best])

  // The log is also dealt out into three days.
  logs = List.filled_by(
    3,
    first => List.filled_by((log.size + 2 - first) / 3, at => log[first + 3 * at]),
  )
  expect_days_as_modeled(logs, merchant, strategies)
}

fn expect_days_as_modeled(logs: [List<Auction>], merchant: Merchant, strategies: [Strategy]) {
  ranking = List.filled_by(strategies.size, at => {
    var profit: i128 = 0, spent = 0, drift = 0
    for log in logs {
      hours = model_hours(log, merchant, strategies[at])
      score = model_score(hours, merchant.profit_per_item)
      profit += score.expected_profit
      spent += score.spent
      drift += model_drift(hours, merchant, strategies[at].plan)
    }

    (-profit, spent, drift, at)
  })

  (loss, _, _, best_at) = ranking.min() else return
  days = logs.map(log => Day.new(log))
  reports = days.map(day => pacing.replay(day, merchant, strategies[best_at]))
  expect reports.sum(report => report.expected_profit) == -loss
  expect pacing.advise_over_among(days, merchant, strategies) == advice_of(reports)
}

fn advice_of(days: [Report]) -> DaysAdvice {
  expected_profit = days.sum(day => day.expected_profit)
  best = DaysReport { strategy: days[0].strategy, expected_profit, days }
  if expected_profit >= 1 { :run_ads(best) } else { :leave_ads_off(best) }
}

test "odd logs, merchants and strategies are as modeled" (
  log: List<Auction>,
  merchant: Merchant,
  strategies: List<Strategy>,
) {
  expect_as_modeled(log, merchant, strategies)
}

// Generated numbers are seldom close enough to compete, so here they're all drawn on one scale. The
// small scales make many ties, and the large ones are on both sides of 2^31.
test "busy days at every scale of money are as modeled" (seed: u32) {
  var rng = random.new(seed)
  scales = [4, 60, 50_000, 2_147_483_647, 4_294_967_295, 1_000_000_000_000]
  scale = scales[rng.below(scales.size)]

  var log = List<Auction>()
  for _ in 0..rng.below(150) {
    second = if rng.chance(0.3) { 300 * rng.below(288) } else { rng.below(86_400) }
    units = if rng.chance(0.5) { 250_000 * rng.below(5) } else { rng.below(1_000_001) }
    price = rng.between(0, scale / rng.between(1, 40))
    log.push(Auction { second, price, sale_chance: Sales.units(units) })
  }

  plans = [Plan.even(), Plan.following_shoppers(Day.new(log)), any_plan(edit rng)]
  var strategies = List<Strategy>()
  for _ in 0..rng.between(1, 70) {
    highest_bid = rng.between(0, scale)
    strategies.push(Strategy {
      plan: plans[rng.below(plans.size)],
      opening_bid: rng.between(0, highest_bid),
      highest_bid,
      step: rng.between(0, scale / rng.between(1, 100)),
    })
  }

  merchant = Merchant { budget: rng.between(0, scale), profit_per_item: rng.between(0, scale / 4) }
  expect_as_modeled(log, any_fee(any_reserve(merchant, edit rng), edit rng), strategies)
}

// With one price and one chance, strategies tie whenever they win as many auctions. The larger
// prices put the budget beyond a lane, or only some of the bids.
test "days with many ties are as modeled, at every scale of money" (seed: u32) {
  var rng = random.new(seed)
  prices = [1, 200, 50_000_000, 54_000_000, 10_000_000_000]
  price = prices[rng.below(prices.size)]
  log = List.filled_by(rng.below(60), _ => Auction {
    second: rng.below(86_400),
    price,
    sale_chance: 0.1,
  })

  plans = [Plan.even(), Plan.following_shoppers(Day.new(log)), any_plan(edit rng)]
  strategies = List.filled_by(rng.between(2, 70), _ => {
    highest_bid = rng.between(5 * price, 40 * price)
    Strategy {
      plan: plans[rng.below(plans.size)],
      opening_bid: rng.between(0, highest_bid),
      highest_bid,
      step: rng.between(0, price),
    }
  })

  merchant = Merchant {
    budget: rng.between(0, 42 * price),
    profit_per_item: rng.between(0, 60 * price),
  }

  expect_as_modeled(log, any_fee(any_reserve(merchant, edit rng), edit rng), strategies)
}

// About half of the merchants are left with no fee.
fn any_fee(merchant: Merchant, edit rng: random.Rng) -> Merchant {
  if rng.chance(0.5) { return merchant }
  most = merchant.budget / rng.between(1, 10)
  Merchant { ..merchant, daily_fee: if rng.chance(0.2) { most } else { rng.between(0, most) } }
}

// About half of the merchants are left with no reserve.
fn any_reserve(merchant: Merchant, edit rng: random.Rng) -> Merchant {
  if rng.chance(0.5) { return merchant }
  reserve = if rng.chance(0.1) { merchant.budget } else { rng.between(0, merchant.budget) }
  Merchant { ..merchant, reserve, evening_hour: rng.between(1, 23) }
}

fn any_plan(edit rng: random.Rng) -> Plan {
  var weights: [Size; 24] = [0; 24]
  for _ in 0..rng.between(1, 30) { weights[rng.below(24)] += 1 }
  Plan { weights }
}

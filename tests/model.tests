// Compares the package with a slow model that's written from README.md and shares none of its code.

import pacing { Auction, Day, Merchant, Plan, Sales, Score, Strategy, Tally }
import random

// Walks through the day five minutes at a time, and searches the unsorted log for each period.
fn model_hours(log: [Auction], budget: Int, strategy: Strategy) -> [Tally; 24] {
  var hours = [Tally {}; 24], left = budget, bid: Int = strategy.opening_bid
  var whole_plan: i128 = 0, plan_so_far: i128 = 0
  for weight in strategy.plan.weights { whole_plan += weight * 12 }

  for period in 0..288 {
    due = Int(plan_so_far * budget / whole_plan)
    bid = (bid + strategy.step * (due - (budget - left)).sign()).clamp(0, strategy.highest_bid)
    plan_so_far += strategy.plan.weights[period / 12]

    edit hour = hours[period / 12]
    for auction in log.filter(each => each.second / 300 == period).sorted_by(each => each.second) {
      if strategy.highest_bid * auction.sale_chance.units < auction.price * 1_000_000 {
        hour.too_expensive += 1
      } else if left < auction.price {
        hour.out_of_budget += 1
      } else if bid * auction.sale_chance.units < auction.price * 1_000_000 {
        hour.held_back += 1
      } else {
        left -= auction.price
        hour.spent += auction.price
        hour.expected_sales += auction.sale_chance
        hour.won += 1
      }
    }
  }

  hours
}

fn model_score(hours: [Tally], profit_per_item: Int) -> Score {
  spent = hours.sum(hour => hour.spent)
  expected_sales = hours.sum(hour => hour.expected_sales)
  expected_profit = i128(expected_sales.units) * profit_per_item / 1_000_000 - spent
  Score { spent, expected_sales, expected_profit }
}

fn expect_as_modeled(log: [Auction], merchant: Merchant, strategies: [Strategy]) {
  day = Day.new(copy log)
  var scores = List<Score>()
  for strategy in strategies {
    hours = model_hours(log, merchant.budget, strategy)
    expect pacing.replay(day, merchant, strategy).hours == hours
    scores.push(model_score(hours, merchant.profit_per_item))
  }

  expect pacing.score_all(day, merchant, strategies) == scores

  ranking = List.filled_by(scores.size, at => (-scores[at].expected_profit, scores[at].spent, at))
  (loss, _, best_at) = ranking.min() else return
  best = pacing.replay(day, merchant, strategies[best_at])
  expect best.expected_profit == -loss
  expect pacing.advise_among(day, merchant, strategies)
    == if loss < 0 { :run_ads(best) } else { :leave_ads_off(best) }
}

test "odd logs, merchants and strategies are as modeled" (
  log: List<Auction>,
  merchant: Merchant,
  strategies: List<Strategy>,
) {
  expect_as_modeled(log, merchant, strategies)
}

// Generated numbers are seldom close enough to compete, so here they're all drawn on one scale. The
// small scales make many ties, and the large ones are on both sides of 2^31.
test "busy days at every scale of money are as modeled" (seed: u32) {
  var rng = random.new(seed)
  scales = [4, 60, 50_000, 2_147_483_647, 4_294_967_295, 1_000_000_000_000]
  scale = scales[rng.below(scales.size)]

  var log = List<Auction>()
  for _ in 0..rng.below(150) {
    second = if rng.chance(0.3) { 300 * rng.below(288) } else { rng.below(86_400) }
    units = if rng.chance(0.5) { 250_000 * rng.below(5) } else { rng.below(1_000_001) }
    price = rng.between(0, scale / rng.between(1, 40))
    log.push(Auction { second, price, sale_chance: Sales.units(units) })
  }

  plans = [Plan.even(), Plan.following_shoppers(Day.new(log)), any_plan(edit rng)]
  var strategies = List<Strategy>()
  for _ in 0..rng.between(1, 70) {
    highest_bid = rng.between(0, scale)
    strategies.push(Strategy {
      plan: plans[rng.below(plans.size)],
      opening_bid: rng.between(0, highest_bid),
      highest_bid,
      step: rng.between(0, scale / rng.between(1, 100)),
    })
  }

  merchant = Merchant { budget: rng.between(0, scale), profit_per_item: rng.between(0, scale / 4) }
  expect_as_modeled(log, merchant, strategies)
}

fn any_plan(edit rng: random.Rng) -> Plan {
  var weights: [Size; 24] = [0; 24]
  for _ in 0..rng.between(1, 30) { weights[rng.below(24)] += 1 }
  Plan { weights }
}

// Runs days of up to ten million auctions through built code, with its real vector instructions and
// threads.

import pacing { Auction, Day, DaysReport, Merchant, Plan, Report, Score, Strategy }
import parallel
import random
import ../demo/sample_day

fn main() {
  var rng = random.new(1)
  day = shuffled_day(edit rng, 1_000_000)
  for budget in [400_000, 80_000_000, 2_147_483_647] {
    // A plain replay of them all would be slow. This stride takes one from each group of lanes.
    best = checked_advice(day, Merchant { budget, profit_per_item: 45_000 }, stride: 33)
    if best.expected_profit <= 0 { panic("this day pays") }
    if best.hours[18..].sum(hour => hour.spent) < best.total.spent / 3 {
      panic("too little of a budget of {budget} was kept for the evening")
    }
  }

  for profit_per_item in [45_000, 500_000, 5_000_000, 100_000_000] {
    for budget in [50_000, 5_000_000] {
      check_against_steady_bids(day, Merchant { budget, profit_per_item })
    }
  }

  for extra in Extra.all { check_drawn_shops(edit rng, extra) }
  for (budget, reserve) in [(400_000, 0), (400_000, 300_000), (2_147_483_647, 0)] {
    shop = Merchant { budget, profit_per_item: 45_000, reserve, daily_fee: budget / 2 }
    _ = checked_advice(day, shop, stride: 33)
  }

  check_identical_auctions()
  check_profit_beyond_64_bits()
  check_week(day)
}

// What a drawn shop has besides its budget. Half of those with a fee have a reserve too.
type Extra = nothing | reserve | fee

fn check_drawn_shops(edit rng: random.Rng, extra: Extra) {
  // The largest of these has both quiet hours and busy ones.
  for count in [300, 5000, 100_000] {
    day = shuffled_day(edit rng, count)
    for _ in 0..40 {
      _ = checked_advice(day, any_shop(edit rng, count, extra), stride: 1 + count / 300)
    }
  }
}

// Its budget is on the scale of a day with this many auctions.
fn any_shop(edit rng: random.Rng, count: Size, extra: Extra) -> Merchant {
  budget = rng.between(0, count << rng.below(11))
  shop = Merchant { budget, profit_per_item: rng.between(0, 4000 << rng.below(7)) }
  match extra {
    :nothing => shop
    :reserve => Merchant {
      ..shop,
      reserve: if rng.chance(0.2) { budget } else { rng.between(0, budget) },
      evening_hour: rng.between(1, 23),
    }
    :fee => Merchant {
      ..shop,
      reserve: if rng.chance(0.5) { 0 } else { rng.between(0, budget) },
      daily_fee: rng.between(0, budget >> rng.below(5)),
    }
  }
}

fn steady(bid: Int) -> Strategy {
  Strategy { plan: Plan.even(), opening_bid: bid, highest_bid: bid, step: 0 }
}

// The week's days run from empty to the large one.
fn check_week(large: Day) {
  days =
    [0, 1, 300, 5000, 100_000, 300_000].map(count => Day.new(sample_day.auctions(count))) + [large]
  budgets_and_fees = [(400_000, 0), (80_000_000, 0), (2_147_483_647, 0), (400_000, 50_000)]
  for (budget, daily_fee) in budgets_and_fees {
    shop = Merchant { budget, profit_per_item: 45_000, reserve: budget * 9 / 10, daily_fee }
    strategies = pacing.usual_strategies_over(days, shop)
    scores = days.map(day => pacing.score_all(day, shop, strategies))
    totals = List.filled_by(strategies.size, at => scores.sum(day => day[at].expected_profit))

    :run_ads(best) = pacing.advise_over(days, shop) else panic("this week pays")
    expected = DaysReport {
      strategy: best.strategy,
      expected_profit: totals.max() else panic("there are usual strategies"),
      days: days.map(day => pacing.replay(day, shop, best.strategy)),
    }

    if best != expected {
      panic("the week's advice is wrong, with a budget of {budget}")
    }
  }
}

// Hundreds of the usual strategies tie here, so their drift decides.
fn check_identical_auctions() {
  count = 1_000_000
  day = Day.new(List.filled_by(count, at => Auction {
    second: at * 86_400 / count,
    price: 200,
    sale_chance: 0.02,
  }))

  best = checked_advice(day, Merchant { budget: 5_000_000, profit_per_item: 60_000 }, stride: 33)
  if best.hours[23].spent == 0 { panic("the budget ran dry for no gain") }
}

// With hindsight, one well-chosen bid for the whole day is about as good as any strategy can be.
fn check_against_steady_bids(day: Day, shop: Merchant) {
  rivals = List.filled_by(1000, at => steady(20 * at))
  :run_ads(rival) = pacing.advise_among(day, shop, rivals) else panic("a steady bid pays")
  :run_ads(best) = pacing.advise(day, shop) else panic("this day pays")
  if best.expected_profit * 5 < rival.expected_profit * 4 {
    panic("the advice earns under 80% of a steady bid, at {shop.profit_per_item} an item")
  }
}

// The leader's mark is cut to 64 bits here, and an outsider still has to win by its one last sale.
fn check_profit_beyond_64_bits() {
  var log = List.filled(9_300_000, Auction { second: 0, price: 0, sale_chance: 1 })
  log.push(Auction { second: 86_399, price: 2_000_000_000, sale_chance: 1 })
  day = Day.new(log)
  shop = Merchant { budget: 2_000_000_000, profit_per_item: 1_000_000_000_000 }
  strategies = List.filled_by(100, at => {
    highest_bid = if at == 99 { 2_000_000_000 } else { 1_999_999_999 }
    Strategy {
      plan: Plan.even(),
      opening_bid: if at == 99 { 0 } else { highest_bid },
      highest_bid,
      step: 10_000_000,
    }
  })

  if pacing.advise_among(day, shop, strategies)
      != :run_ads(pacing.replay(day, shop, strategies[99])) {
    panic("the advice is wrong when the profit is beyond 64 bits")
  }
}

fn shuffled_day(edit rng: random.Rng, count: Size) -> Day {
  var log = sample_day.auctions(count)
  rng.shuffle(edit log)
  expected = log.sorted_by(auction => auction.second)
  day = Day.new(log)
  if day.auctions != expected { panic("a log of {count} auctions was sorted wrong") }
  day
}

// Checks some scores against plain replays, and then the advice against all the scores, the
// reserve and the fee.
fn checked_advice(day: Day, shop: Merchant, stride: Int) -> Report {
  require stride > 0

  strategies = pacing.usual_strategies(day, shop)
  scores = pacing.score_all(day, shop, strategies)
  if scores.any(score => score.spent > shop.budget) { panic("a strategy overspent") }

  for at in 0..strategies.size by stride {
    if scores[at] != Score.of(pacing.replay(day, shop, strategies[at])) {
      panic("strategy {at} differs from its plain replay, with a budget of {shop.budget}")
    }
  }

  lowest = strategies.map(each => each.highest_bid).min() else panic("there are usual strategies")
  total = pacing.replay(day, shop, steady(lowest)).total
  if total.missed() != total.too_expensive { panic("the lowest usual bid ran short of money") }

  ranks = scores.map(score => (-score.expected_profit, score.spent))
  best_rank = ranks.min()
  var tied = List<Strategy>()
  for at, rank in ranks {
    if rank == best_rank { tied.push(strategies[at]) }
  }

  // Hundreds can tie, and their plain replays are most of this script's time.
  reports = parallel.map(tied, strategy => pacing.replay(day, shop, strategy))
  best = reports.min_by(report => report.drift()) else panic("there are usual strategies")
  expected: pacing.Advice = if best.expected_profit > 0 {
    :run_ads(best)
  } else {
    :leave_ads_off(best)
  }

  if pacing.advise(day, shop) != expected {
    panic("the advice isn't the best strategy's plain replay, with a budget of {shop.budget}")
  }

  check_reserve(shop, best)
  check_fee(day, shop, best)
  best
}

fn check_reserve(shop: Merchant, best: Report) {
  daytime = best.hours[..shop.evening_hour].sum(hour => hour.spent)
  if daytime > max(shop.budget - shop.daily_fee - shop.reserve, 0) {
    panic("some of a reserve of {shop.reserve} was spent before the evening")
  }
}

fn check_fee(day: Day, shop: Merchant, best: Report) {
  cost = pacing.decisions(day, shop, best.strategy).sum(decision => decision.cost())
  if best.total.spent != cost + shop.daily_fee {
    panic("a fee of {shop.daily_fee} wasn't counted exactly once")
  }

  budget = shop.budget - shop.daily_fee
  twin = Merchant { ..shop, budget, reserve: min(shop.reserve, budget), daily_fee: 0 }
  :run_ads(free) | :leave_ads_off(free) = pacing.advise(day, twin)
  if (best.strategy, cost, best.drift()) != (free.strategy, free.total.spent, free.drift()) {
    panic("a fee of {shop.daily_fee} did more than shrink the budget")
  }
}

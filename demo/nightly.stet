// Times a marketplace's nightly run of advice. Each part prints a digest of its answers, so that
// two builds can be compared, and logs how long the package took, apart from making up the input.

import pacing { Advice, Auction, Day, Merchant, Plan, Sales, Score, Strategy }
import random

const traffic = [3, 2, 1, 1, 1, 2, 4, 6, 7, 8, 8, 9, 10, 9, 8, 8, 9, 11, 14, 18, 20, 18, 12, 6]
const hour_tickets = tickets()

// Lists each hour once for each unit of its traffic.
fn tickets() -> List<Int> {
  List.filled_by(24, hour => List.filled(traffic[hour], hour)).flatten()
}

fn main() {
  var rng = random.new(2027)
  large_day(edit rng)
  small_shops(edit rng)
  week(edit rng, auctions_per_day: 1_000_000, budgets: (50_000, 20_000_000))
  week(edit rng, auctions_per_day: 5000, budgets: (25_000, 500_000))
}

fn large_day(edit rng: random.Rng) {
  log = any_log(edit rng, 1_000_000)
  var watch = Stopwatch {}
  watch.start()
  day = Day.new(log)
  watch.stop()
  watch.report("a day of 1,000,000 auctions", digest: day.auctions[500_000].price)

  var digest = 0
  for _ in 0..100 {
    shop = any_shop(edit rng, 50_000, 20_000_000)
    watch.start()
    advice = pacing.advise(day, shop)
    watch.stop()
    digest = with_advice(digest, advice)
  }

  watch.report("advice for 100 shops", digest)

  strategies = own_strategies(day)
  watch.start()
  scores =
    pacing.score_all(day, Merchant { budget: 5_000_000, profit_per_item: 60_000 }, strategies)
  watch.stop()
  digest = 0
  for score in scores { digest = with_score(digest, score) }
  watch.report("scores of 16,384 strategies", digest)
}

fn small_shops(edit rng: random.Rng) {
  var day_watch = Stopwatch {}, advice_watch = Stopwatch {}, day_digest = 0, advice_digest = 0
  for _ in 0..2000 {
    log = any_log(edit rng, 5000)
    shop = any_shop(edit rng, 25_000, 500_000)
    day_watch.start()
    day = Day.new(log)
    day_watch.stop()
    advice_watch.start()
    advice = pacing.advise(day, shop)
    advice_watch.stop()
    day_digest = mix(day_digest, day.auctions[2500].price)
    advice_digest = with_advice(advice_digest, advice)
  }

  day_watch.report("2,000 days of 5,000 auctions", day_digest)
  advice_watch.report("advice for 2,000 small shops", advice_digest)
}

// Each shop keeps 30% for the evening. Its advice should take about as long as its scores.
fn week(edit rng: random.Rng, auctions_per_day: Size, budgets: (Int, Int)) {
  days = List.filled_by(7, _ => Day.new(any_log(edit rng, auctions_per_day)))
  var advice_watch = Stopwatch {}, score_watch = Stopwatch {}, advice_digest = 0, score_digest = 0
  for _ in 0..100 {
    var shop = any_shop(edit rng, budgets.0, budgets.1)
    shop.reserve = shop.budget * 3 / 10
    advice_watch.start()
    :run_ads(best) | :leave_ads_off(best) = pacing.advise_over(days, shop)
    advice_watch.stop()
    for report in best.days { advice_digest = with_score(advice_digest, Score.of(report)) }

    strategies = pacing.usual_strategies_over(days, shop)
    score_watch.start()
    scores = days.map(day => pacing.score_all(day, shop, strategies))
    score_watch.stop()
    for score in scores.flatten() { score_digest = with_score(score_digest, score) }
  }

  shops = "100 shops over a week of {auctions_per_day.with_commas()} auctions a day"
  advice_watch.report("advice for {shops}", advice_digest)
  score_watch.report("scores for {shops}", score_digest)
}

// The log is out of time order.
fn any_log(edit rng: random.Rng, count: Size) -> List<Auction> {
  List.filled_by(count, _ => Auction {
    second: hour_tickets[rng.below(hour_tickets.size)] * 3600 + rng.below(3600),
    price: rng.between(150, 1500),
    sale_chance: Sales.units(rng.between(2000, 40_000)),
  })
}

fn any_shop(edit rng: random.Rng, least_budget: Int, most_budget: Int) -> Merchant {
  Merchant {
    budget: rng.between(least_budget, most_budget),
    profit_per_item: rng.between(10_000, 200_000),
  }
}

// Combines 4 plans, 64 highest bids, 8 opening bids and 8 steps.
fn own_strategies(day: Day) -> List<Strategy> {
  var by_traffic: [Size; 24] = [0; 24], evening: [Size; 24] = [0; 24]
  for hour in 0..24 { by_traffic[hour] = traffic[hour] }
  for hour in 17..23 { evening[hour] = 1 }
  plans = [
    Plan.even(),
    Plan.following_shoppers(day),
    Plan { weights: by_traffic },
    Plan { weights: evening },
  ]

  List.filled_by(16_384, at => {
    highest_bid = 4000 + 875 * (at / 256)
    Strategy {
      plan: plans[at % 4],
      opening_bid: highest_bid * (1 + at / 32 % 8) / 8,
      highest_bid,
      step: 10 << (at / 4 % 8),
    }
  })
}

type Stopwatch { started: MonotonicTime? = none, total: Duration = 0s }

fn Stopwatch.start(edit self) { @started = Clock.monotonic() }

fn Stopwatch.stop(edit self) {
  @total += Clock.monotonic() - (@started.take() else panic("it was started"))
}

fn Stopwatch.report(edit self, part: Str, digest: Int) {
  Console.print("{part}: {digest}")
  Log.line("{part} took {@total}")
  @total = 0s
}

fn with_advice(before: Int, advice: Advice) -> Int {
  :run_ads(best) | :leave_ads_off(best) = advice
  var digest = with_score(mix(before, Int(advice is :run_ads(_))), Score.of(best))
  settings = best.strategy
  for amount in [settings.opening_bid, settings.highest_bid, settings.step] {
    digest = mix(digest, amount)
  }

  for hour, tally in best.hours {
    counts = [tally.won, tally.too_expensive, tally.out_of_budget, tally.held_back]
    for count in counts { digest = mix(digest, count) }
    digest = mix(mix(mix(digest, tally.spent), tally.expected_sales.units), best.planned[hour])
  }

  digest
}

fn with_score(digest: Int, score: Score) -> Int {
  mix(mix(mix(digest, score.spent), score.expected_sales.units), Int(score.expected_profit))
}

fn mix(digest: Int, number: Int) -> Int { (digest *% 1_000_003) +% number }

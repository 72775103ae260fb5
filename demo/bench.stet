// Times the SIMD replay against the plain one on a made-up day, and fails if their scores or
// their winners differ. Its argument is the number of auctions.

import pacing { Day, Merchant, Score }
import ./sample_day

fn main() -> u8 {
  [argument] = Env.args() else return usage()
  count = Size.of(argument.to_int() else return usage()) else return usage()
  day = Day.new(sample_day.auctions(count))

  // The budgets buy about a hundredth of the auctions, a fifth of them, and all that pay.
  for rupiah_per_auction in [2, 80, 1000] {
    shop = Merchant { budget: rupiah_per_auction * count, profit_per_item: 45_000 }
    strategies = pacing.usual_strategies(day, shop)

    plain_start = Clock.monotonic()
    plain = strategies.map(strategy => pacing.replay(day, shop, strategy))
    lanes_start = Clock.monotonic()
    fast = pacing.score_all(day, shop, strategies)
    advice_start = Clock.monotonic()
    advice = pacing.advise(day, shop)
    end = Clock.monotonic()

    :run_ads(best) | :leave_ads_off(best) = advice
    winner = plain.min_by(report => (-report.expected_profit, report.total.spent, report.drift()))
    if fast != plain.map(Score.of) or winner != best {
      Log.line("the results are wrong for a budget of {shop.budget}")
      return 1
    }

    times = "plain {lanes_start - plain_start}, lanes {advice_start - lanes_start}"
    Console.print("Rp {shop.budget.with_commas()}: {times}, advice {end - advice_start}")
  }

  0
}

fn usage() -> u8 {
  Log.line("usage: bench AUCTIONS")
  2
}

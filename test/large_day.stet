// Runs a day of a million auctions through built code, with its real vector instructions and
// threads.

import pacing { Day, Merchant, Score }
import ../demo/sample_day

fn main() {
  day = Day.new(sample_day.auctions(1_000_000))
  for budget in [400_000, 80_000_000, 2_147_483_647] {
    shop = Merchant { budget, profit_per_item: 45_000 }
    strategies = pacing.usual_strategies(day, shop)
    scores = pacing.score_all(day, shop, strategies)
    if scores.any(score => score.spent > budget) { panic("a strategy overspent") }

    // A plain replay of them all would be slow. This stride takes one from each group of lanes.
    for at in 0..strategies.size by 33 {
      if scores[at] != Score.of(pacing.replay(day, shop, strategies[at])) {
        panic("strategy {at} differs from its plain replay, with a budget of {budget}")
      }
    }

    :run_ads(best) = pacing.advise(day, shop) else panic("this day pays")
    if best.hours[18..].sum(hour => hour.spent) < best.total.spent / 3 {
      panic("too little of a budget of {budget} was kept for the evening")
    }
  }
}

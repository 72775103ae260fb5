// Makes up small cases that take the paths of large ones, for comparing with the plain replay.

import random
import ./hour { quiet_limit }
import ./market { Auction, Day, Merchant, Sales }
import ./plan { Plan }
import ./strategy { Strategy }

pub data Sample { day: Day, merchant: Merchant, strategies: List<Strategy> }

// All the money is drawn on one scale, so that it competes. The auctions crowd into a few periods,
// and a few of them are enough to make an hour busy.
pub fn any_sample(seed: Int, most_strategies: Size) -> Sample {
  var rng = random.new(seed)
  scales = [4, 60, 50_000, 2_147_483_647]
  scale = scales[rng.below(scales.size)]
  periods = List.filled_by(rng.between(1, 12), _ => rng.below(288))
  log = List.filled_by(rng.below(160), _ => Auction {
    second: 300 * periods[rng.below(periods.size)] + rng.below(300),
    price: if rng.chance(0.03) {
      1_000_000_000_000
    } else {
      rng.between(0, scale / rng.between(1, 40))
    },
    sale_chance: Sales.units(
      if rng.chance(0.3) { 250_000 * rng.below(5) } else { rng.below(1_000_001) }
    ),
  })

  day = Day.with_limit(log, most_quiet: [0, 20, 4096][rng.below(3)])
  var weights: [Size; 24] = [0; 24]
  for _ in 0..rng.between(1, 30) { weights[rng.below(24)] += 1 }
  plans = [Plan.even(), Plan.following_shoppers(day), Plan { weights }]

  strategies = List.filled_by(rng.between(1, most_strategies), _ => {
    highest_bid = rng.between(0, scale / rng.between(1, 4))
    Strategy {
      plan: plans[rng.below(plans.size)],
      opening_bid: rng.between(0, highest_bid),
      highest_bid,
      step: rng.between(0, scale / rng.between(1, 300)),
    }
  })

  budget = rng.between(0, scale / rng.between(1, 3))
  merchant = Merchant {
    budget,
    profit_per_item: rng.between(0, 2 * scale / rng.between(1, 20)),
    reserve: [0, rng.between(0, budget), rng.between(0, budget), budget][rng.below(4)],
    evening_hour: rng.between(1, 23),
    daily_fee: [0, 0, rng.between(0, budget / 10), rng.between(0, budget)][rng.below(4)],
  }

  Sample { day, merchant, strategies }
}

// A Day can't be generated, but all that it's made from can. Unlike a seed, a Case leans toward the
// ends of every range, and shrinks when it fails.
pub data Case {
  log: List<Auction>,
  most_quiet: QuietLimit,
  scale: Scale,
  merchant: Merchant,
  first: Strategy,
  others: Others,
}

pub type QuietLimit = Int where 0 <= it <= quiet_limit
pub type Others = List<Strategy> where it.size <= 40

// The most that a budget, a bid or a price can be.
pub table Scale | most: Int {
  tiny          | 7
  lane          | 2_147_483_647
  unlimited     | 1_000_000_000_000
}

pub fn Case.sample(self) -> Sample {
  span = @scale.most + 1
  log = @log.map(auction => Auction { ..auction, price: auction.price % span })
  strategies = ([@first] + @others).map(strategy => {
    (a, b) = (strategy.opening_bid % span, strategy.highest_bid % span)
    Strategy { ..strategy, opening_bid: min(a, b), highest_bid: max(a, b) }
  })

  budget = @merchant.budget % span
  (reserve, daily_fee) = (@merchant.reserve % (budget + 1), @merchant.daily_fee % (budget + 1))
  merchant = Merchant { ..@merchant, budget, reserve, daily_fee }
  Sample { day: Day.with_limit(log, @most_quiet), merchant, strategies }
}

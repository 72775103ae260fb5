// The strategies to try for a merchant who has none in mind.

import ./market { Day, Merchant, Rupiah }
import ./plan { Plan }
import ./strategy { Strategy }

// The settings to combine, in thousandths. A highest bid is a share of the profit per item, since
// an auction that only a higher bid would win is expected to lose money. They go down a long way,
// for a budget that can only buy the very best of a large market.
const highest_bids = [1000, 850, 720, 610, 520, 440, 370, 310, 250, 200, 150, 110, 80, 50, 25, 10]

// These are shares of the highest bid.
const opening_bids = [250, 500, 750, 1000]
const steps = [1, 4, 15, 50]

// Returns every combination of those settings, with an even plan and one that follows shoppers.
pub fn usual_strategies(day: Day, merchant: Merchant) -> List<Strategy> {
  claim not result.is_empty()
  claim every strategy in result { strategy.highest_bid <= merchant.profit_per_item }

  plans = [Plan.following_shoppers(day), Plan.even()]
  var strategies = List<Strategy>()
  for highest in highest_bids {
    highest_bid = share(merchant.profit_per_item, highest)
    for plan in plans {
      for opening in opening_bids {
        opening_bid = share(highest_bid, opening)
        for step in steps {
          strategies.push(Strategy {
            plan,
            opening_bid,
            highest_bid,
            step: share(highest_bid, step),
          })
        }
      }
    }
  }

  strategies
}

// Rounds up, so that a small bid still has a step that moves it.
fn share(amount: Rupiah, thousandths: Int) -> Rupiah {
  require 0 <= thousandths <= 1000

  (amount * thousandths).ceil_div(1000)
}

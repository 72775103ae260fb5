// The strategies to try for a merchant who has none in mind.

import ./lineup { Entry, Lineup }
import ./market { Day, Merchant, Rupiah }
import ./plan { Plan }

// The settings to combine, in thousandths. A highest bid is a share of the profit per item, since
// an auction that only a higher bid would win is expected to lose money. They go down a long way,
// for a budget that can only buy the very best of a large market.
const highest_bids = [1000, 850, 720, 610, 520, 440, 370, 310, 250, 200, 150, 110, 80, 50, 25, 10]

// These are shares of the highest bid.
const opening_bids = [250, 500, 750, 1000]
const steps = [1, 4, 15, 50]

// Returns every combination of those settings, with an even plan and one that follows shoppers.
pub fn usual_lineup(day: Day, merchant: Merchant) -> Lineup {
  claim result.entries.size == 512
  claim every entry in result.entries { entry.highest_bid <= merchant.profit_per_item }

  plans: List<Plan> = [Plan.following_shoppers(day), Plan.even()]
  var entries = List<Entry>()
  entries.reserve(highest_bids.size * plans.size * opening_bids.size * steps.size)
  for i, highest in highest_bids {
    highest_bid = share(merchant.profit_per_item, highest)
    var own_steps: [Rupiah; 4] = [0; 4]
    for at, step in steps { own_steps[at] = share(highest_bid, step) }
    for plan in 0..plans.size {
      invariant entries.size == i * 32 + plan * 16

      for j, opening in opening_bids {
        invariant entries.size == i * 32 + plan * 16 + j * 4

        opening_bid = share(highest_bid, opening)
        for step in own_steps { entries.push(Entry { plan, opening_bid, highest_bid, step }) }
      }
    }
  }

  Lineup { plans, entries }
}

// Rounds up, so that a small bid still has a step that moves it.
fn share(amount: Rupiah, thousandths: Int) -> Rupiah {
  require 0 <= thousandths <= 1000

  (amount * thousandths).ceil_div(1000)
}

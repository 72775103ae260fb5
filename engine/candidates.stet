// The strategies to try for a merchant who has none in mind.

import ./allowance { Allowance }
import ./lineup { Entry, Lineup }
import ./market { Day, Merchant, Rupiah }
import ./outlook { lasting_bid }
import ./plan { Plan }
import ./rules { lasts }

// The settings to combine, in thousandths. A highest bid is a share of the profit per item, since
// an auction that only a higher bid would win is expected to lose money. They're closest at the
// top, where a few points are all of an auction's margin.
const highest_bids = [
  1000, 970, 940, 910, 880, 850, 720, 610, 520, 440, 370, 310, 250, 200, 150, 110, 80, 50, 25, 10,
]

// These are shares of the highest bid.
const opening_bids = [250, 500, 750, 1000]
const steps = [1, 4, 15, 50]

pub fn usual_lineup(day: Day, merchant: Merchant) -> Lineup {
  claim result.entries.size >= 640
  claim span_the_market(result.entries.map(entry => entry.highest_bid), day, merchant)

  bids = highest_bids_down_to(lasting_on(day, merchant), merchant.profit_per_item)
  lineup_with(Plan.following_shoppers(day), bids)
}

// The highest bids go as low as they would for any one of the days.
pub fn usual_lineup_over(days: [Day], merchant: Merchant) -> Lineup {
  require not days.is_empty()
  claim result.entries.size >= 640
  claim every day in days {
    span_the_market(result.entries.map(entry => entry.highest_bid), day, merchant)
  }

  lasting = days.map(day => lasting_on(day, merchant)).min() else panic("there are days")
  bids = highest_bids_down_to(lasting, merchant.profit_per_item)
  lineup_with(Plan.following_shoppers_over(days), bids)
}

// Returns every combination of the settings, with a plan that follows shoppers and an even one.
fn lineup_with(following_shoppers: Plan, bids: [Rupiah]) -> Lineup {
  claim result.entries.size == bids.size * 32
  claim every at, entry in result.entries { entry.highest_bid == bids[at / 32] }

  plans: List<Plan> = [following_shoppers, Plan.even()]
  var entries = List<Entry>()
  entries.reserve(bids.size * plans.size * opening_bids.size * steps.size)
  for i, highest_bid in bids {
    invariant entries.size == i * 32

    var own_steps: [Rupiah; 4] = [0; 4]
    for at, step in steps { own_steps[at] = share(highest_bid, step) }
    for plan in 0..plans.size {
      for j, opening in opening_bids {
        invariant entries.size == i * 32 + plan * 16 + j * 4

        opening_bid = share(highest_bid, opening)
        for step in own_steps { entries.push(Entry { plan, opening_bid, highest_bid, step }) }
      }
    }
  }

  Lineup { plans, entries }
}

// From one highest bid to the next is a drop of at most two thirds. Above 85% of the profit per
// item, it's at most 3% of that profit. Each of those is give or take a rupiah.
pub spec fn are_close(bid: Int, next: Int, profit_per_item: Int) -> Bool {
  bid <= 3 * next + 1
    and (100 * (bid - 1) < 85 * profit_per_item or 100 * (bid - next - 1) <= 3 * profit_per_item)
}

spec fn come_down_from(bids: [Int], profit_per_item: Int) -> Bool {
  bids.size > 0
    and bids[0] == profit_per_item
    and (every bid in bids { bid <= profit_per_item })
    and (every at in 1..bids.size { are_close(bids[at - 1], bids[at], profit_per_item) })
}

spec fn span_the_market(bids: [Int], day: Day, merchant: Merchant) -> Bool {
  come_down_from(bids, merchant.profit_per_item)
    and lasts(bids[bids.size - 1], day.auctions, merchant)
}

// Returns a bid that the merchant could keep up all day. It looks no higher than the lowest
// share of the profit.
fn lasting_on(day: Day, merchant: Merchant) -> Rupiah {
  claim every bid in 0..=result { lasts(bid, day.auctions, merchant) }

  lowest = share(merchant.profit_per_item, highest_bids[highest_bids.size - 1])
  lasting_bid(day, Allowance.of(merchant), at_most: lowest)
}

// Where sales are cheap beside the profit on one, even the lowest share could spend the budget on
// the first auctions that come. So the bids go on down until the money would last all day.
fn highest_bids_down_to(lasting: Rupiah, profit_per_item: Rupiah) -> List<Rupiah> {
  claim result.size >= 20 and come_down_from(result, profit_per_item)
  claim result[result.size - 1] <= lasting

  var bids = highest_bids.map(highest => share(profit_per_item, highest))
  var lowest = bids[bids.size - 1]
  while lowest > lasting {
    lowest = lowest * 2 / 3
    bids.push(lowest)
  }

  bids
}

// Rounds up, so that a small bid still has a step that moves it.
fn share(amount: Rupiah, thousandths: Int) -> Rupiah {
  require 0 <= thousandths <= 1000

  (amount * thousandths).ceil_div(1000)
}

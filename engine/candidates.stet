// The strategies to try for a merchant who has none in mind.
//
// The highest bids start at the profit per item, and come down to a bid that the merchant's money
// would last at all day. Each is tried with every plan, opening bid and step.

import ./allowance { Allowance }
import ./day_stock { add_level, is_all_of, nothing_below, paying_levels, rest_of }
import ./hour { passed_over }
import ./levels { floor_of }
import ./lineup { Entry, Lineup }
import ./market { Day, Merchant, Rupiah, hours_per_day }
import ./plan { Plan, reviews_per_day, reviews_per_hour }
import ./reach { lower_bids_cost_less }
import ./rules { cost_of_all, lasts, start_of, starts_rise }
import ./stock { Stock, level_floor, stock_precision }

// The settings to combine, in thousandths. A highest bid is a share of the profit per item, since
// an auction that only a higher bid would win is expected to lose money. They're closest at the
// top, where a few points are all of an auction's margin.
const highest_bids = [
  1000, 970, 940, 910, 880, 850, 720, 610, 520, 440, 370, 310, 250, 200, 150, 110, 80, 50, 25, 10,
]

// These are shares of the highest bid.
const opening_bids = [250, 500, 750, 1000]
const steps = [1, 4, 15, 50]

// One plan follows the shoppers, and the other is even.
const plan_count = 2

const strategies_per_plan = opening_bids.size * steps.size
const strategies_per_bid = plan_count * strategies_per_plan

// There are just this many, unless the highest bids have to go lower than the list above.
pub const fewest_usual = highest_bids.size * strategies_per_bid

pub fn usual_lineup(day: Day, merchant: Merchant) -> Lineup {
  claim result.entries.size >= fewest_usual
  claim span_the_market(result.entries.map(entry => entry.highest_bid), day, merchant)

  bids = highest_bids_down_to(lasting_on(day, merchant), merchant.profit_per_item)
  lineup_with(Plan.following_shoppers(day), bids)
}

// The highest bids go as low as they would for any one of the days.
pub fn usual_lineup_over(days: [Day], merchant: Merchant) -> Lineup {
  require not days.is_empty()
  claim result.entries.size >= fewest_usual
  claim every day in days {
    span_the_market(result.entries.map(entry => entry.highest_bid), day, merchant)
  }

  lasting = days.map(day => lasting_on(day, merchant)).min() else panic("there are days")
  bids = highest_bids_down_to(lasting, merchant.profit_per_item)
  lineup_with(Plan.following_shoppers_over(days), bids)
}

// Returns every combination of the settings.
fn lineup_with(following_shoppers: Plan, bids: [Rupiah]) -> Lineup {
  claim result.entries.size == bids.size * strategies_per_bid
  claim every at, entry in result.entries { entry.highest_bid == bids[at / strategies_per_bid] }

  plans: [Plan; plan_count] = [following_shoppers, Plan.even()]
  var entries = List<Entry>()
  entries.reserve(bids.size * strategies_per_bid)
  for i, highest_bid in bids {
    invariant entries.size == i * strategies_per_bid

    var own_steps: [Rupiah; steps.size] = [0; steps.size]
    for at, step in steps { own_steps[at] = thousandths_of(highest_bid, step) }
    for plan in 0..plans.size {
      for j, opening in opening_bids {
        invariant entries.size
          == i * strategies_per_bid + plan * strategies_per_plan + j * steps.size

        opening_bid = thousandths_of(highest_bid, opening)
        for step in own_steps { entries.push(Entry { plan, opening_bid, highest_bid, step }) }
      }
    }
  }

  Lineup { plans: plans.list(), entries }
}

// From one highest bid to the next is a drop of at most two thirds. Above 85% of the profit per
// item, it's at most 3% of that profit. Each of those is give or take a rupiah.
pub spec fn are_close(bid: Int, next: Int, profit_per_item: Int) -> Bool {
  bid <= 3 * next + 1
    and (100 * (bid - 1) < 85 * profit_per_item or 100 * (bid - next - 1) <= 3 * profit_per_item)
}

spec fn come_down_from(bids: [Int], profit_per_item: Int) -> Bool {
  bids.size > 0
    and bids[0] == profit_per_item
    and (every bid in bids { bid <= profit_per_item })
    and (every at in 1..bids.size { are_close(bids[at - 1], bids[at], profit_per_item) })
}

spec fn span_the_market(bids: [Int], day: Day, merchant: Merchant) -> Bool {
  come_down_from(bids, merchant.profit_per_item)
    and lasts(bids[bids.size - 1], day.auctions, merchant)
}

// Returns a bid that the merchant could keep up all day. It looks no higher than the lowest
// share of the profit.
fn lasting_on(day: Day, merchant: Merchant) -> Rupiah {
  claim every bid in 0..=result { lasts(bid, day.auctions, merchant) }

  lowest = thousandths_of(merchant.profit_per_item, highest_bids[highest_bids.size - 1])
  lasting_bid(day, Allowance.of(merchant), at_most: lowest)
}

// Returns a bid per sale that's low enough for the allowance to pay for every auction that it
// reaches. It's only below `at_most` if the next level would cost too much, or is beyond a lane.
fn lasting_bid(day: Day, allowance: Allowance, at_most: Rupiah) -> Rupiah {
  spec daytime = day.auctions[..start_of(day.auctions, allowance.evening_hour * reviews_per_hour)]

  claim every bid in 0..=result {
    cost_of_all(day.auctions, bid) <= allowance.whole_day
      and cost_of_all(daytime, bid) <= allowance.daytime
  }

  evening = allowance.evening_hour
  var up_to = [Stock {}; hours_per_day]
  (first, end) = paying_levels(day, at_most)
  prove every hour in 0..hours_per_day {
    is_all_of(up_to[hour], rest_of(day, hour), level_floor(first))
  } by {
    nothing_below(day, hour, first)
  }

  proof starts_rise(day.auctions, 0, reviews_per_day)
  prove day.auctions == daytime + rest_of(day, evening)
  for number in first..end {
    invariant up_to[0].price <= allowance.whole_day
    invariant up_to[0].price - up_to[evening].price <= allowance.daytime

    proof lower_bids_cost_less(day.auctions, level_floor(number))
    proof lower_bids_cost_less(daytime, level_floor(number))
    _ = add_level(edit up_to, day, number)
    (cost, daytime_cost) = (up_to[0].price, up_to[0].price - up_to[evening].price)
    if cost > allowance.whole_day or daytime_cost > allowance.daytime {
      return floor_of(number, stock_precision)
    }
  }

  proof lower_bids_cost_less(day.auctions, level_floor(end))
  proof lower_bids_cost_less(daytime, level_floor(end))
  min(at_most, passed_over)
}

// Where sales are cheap beside the profit on one, even the lowest share could spend the budget on
// the first auctions that come. So the bids go on down until the money would last all day.
fn highest_bids_down_to(lasting: Rupiah, profit_per_item: Rupiah) -> List<Rupiah> {
  claim result.size >= highest_bids.size and come_down_from(result, profit_per_item)
  claim result[result.size - 1] <= lasting

  var bids = highest_bids.map(highest => thousandths_of(profit_per_item, highest))
  var lowest = bids[bids.size - 1]
  while lowest > lasting {
    lowest = lowest * 2 / 3
    bids.push(lowest)
  }

  bids
}

// Rounds up, so that a small bid still has a step that moves it.
fn thousandths_of(amount: Rupiah, thousandths: Int) -> Rupiah {
  require 0 <= thousandths <= 1000

  (amount * thousandths).ceil_div(1000)
}

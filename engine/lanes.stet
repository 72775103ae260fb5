// The fast replay: each SIMD lane runs one strategy, and each core takes a group of lanes.
//
// What doesn't depend on the strategy is worked out once. Above all, each auction is turned into
// the least bid per sale that wins it, so a lane only compares and adds, and never multiplies.

import arrays
import masks
import parallel
import ./lineup { Entry, Lineup }
import ./market { Auction, Day, Merchant, Rupiah, Sales, units_per_sale }
import ./plan { Plan, reviews_per_day, seconds_per_review }
import ./scores { Score, plain_scores }
import ./strategy { Strategy }

// Four AVX2 vectors, which is enough to hide the wait for each lane's budget to be updated.
const lanes = 32

// A lane is signed, since AVX2 can only compare signed numbers.
type Amount = i32 where it >= 0

// A lane adds up chances in 32 bits, which have room for this many sure sales.
const lots_per_batch = 4096

// Lots are screened in blocks, with a bit of a mask for each.
const lots_per_block = 64

// Money that doesn't fit in a lane, from Rp 2,147,483,648 up, gets the plain replay.
pub fn fast_scores(day: Day, merchant: Merchant, strategies: [Strategy]) -> List<Score> {
  tested claim same as plain_scores

  lineup = Lineup.of(strategies)
  top_bid = lineup.entries.map(entry => entry.highest_reachable_bid()).max() else return []
  if max(top_bid, merchant.budget) > i32.max_value() {
    return plain_scores(day, merchant, strategies)
  }

  lots = Lots.of(day, merchant.budget, top_bid)
  targets = parallel.map(lineup.plans, plan => targets_of(plan, merchant.budget))
  groups = parallel.map(lineup.entries.chunks(lanes).list(), entries => {
    var group = Group.of(entries, merchant.budget)
    group.run(lots, targets)
    List.filled_by(entries.size, lane => group.score(lane, merchant))
  })

  groups.flatten()
}

// The auctions that some strategy might win, in columns. Each column ends with a block of padding,
// so that a whole block can be read from any lot.
data Lots {
  least_bids: List<Amount> = [],
  prices: List<Amount> = [],
  chance_units: List<u32> = [],
  counts: [Size; reviews_per_day] = [0; reviews_per_day],  // From each review until the next.
}

fn Lots.of(day: Day, budget: Rupiah, top_bid: Rupiah) -> Lots {
  var lots = Lots {}
  for auction in day.auctions {
    if auction.price <= budget and least_winning_bid(auction) is some(bid) and bid <= top_bid {
      lots.push(i32(bid), i32(auction.price), u32(auction.sale_chance.units))
      lots.counts[auction.second / seconds_per_review] += 1
    }
  }

  for _ in 0..lots_per_block { lots.push(0, 0, 0) }
  lots
}

fn Lots.push(edit self, least_bid: Amount, price: Amount, chance_units: u32) {
  @least_bids.push(least_bid)
  @prices.push(price)
  @chance_units.push(chance_units)
}

// Returns the least bid per sale whose `bid_for` reaches the price, or none if no bid does.
fn least_winning_bid(auction: Auction) -> Int? {
  if auction.price == 0 { return 0 }
  if auction.sale_chance == 0 { return none }
  (auction.price * units_per_sale).ceil_div(auction.sale_chance.units)
}

// How much of the budget a plan means to have left at each review.
type Targets = [Amount; reviews_per_day + 1]

fn targets_of(plan: Plan, budget: Rupiah) -> Targets {
  arrays.map(plan.schedule(budget), due => Amount(i32(budget - due)))
}

// The strategies that run side by side. A lane with no strategy bids nothing, and isn't scored.
type Group {
  plan: [Size; lanes] = [0; lanes],
  highest_bid: [Amount; lanes] = [0; lanes],
  step: [Amount; lanes] = [0; lanes],
  bid: [Amount; lanes] = [0; lanes],
  left: [Amount; lanes] = [0; lanes],
  sales_units: [Int; lanes] = [0; lanes],
}

fn Group.of(entries: [Entry], budget: Rupiah) -> Group {
  var group = Group {}
  for lane, entry in entries {
    group.plan[lane] = entry.plan
    highest_bid = entry.highest_reachable_bid()
    group.highest_bid[lane] = i32(highest_bid)

    // A larger step does no more, since this one already takes any bid to either limit.
    group.step[lane] = i32(min(entry.step, highest_bid))
    group.bid[lane] = i32(entry.opening_bid)
    group.left[lane] = i32(budget)
  }

  group
}

simd fn Group.run(edit self, lots: Lots, targets: [Targets]) {
  var start = 0
  for review, count in lots.counts {
    @review(targets, review)
    end = start + count
    for batch in start..end by lots_per_batch {
      @bid_on(lots, batch, min(batch + lots_per_batch, end))
    }

    start = end
  }
}

inline fn Group.review(edit self, targets: [Targets], review: Size) {
  var planned: [Amount; lanes] = [0; lanes]
  for k in 0..lanes { planned[k] = targets[@plan[k]][review] }
  for k in 0..lanes {
    // The limit comes before the step, so that their sum fits in the lane.
    raised = min(@bid[k], @highest_bid[k] - @step[k]) + @step[k]
    lowered = max(@bid[k] - @step[k], 0)
    @bid[k] = if @left[k] > planned[k] {
      raised
    } else if @left[k] < planned[k] {
      lowered
    } else {
      @bid[k]
    }
  }
}

inline fn Group.bid_on(edit self, lots: Lots, start: Size, end: Size) {
  var bid = @bid, left = @left, gained = [u32(0); lanes]

  // A small budget buys few of the lots, so most are beyond every lane, and can be passed over.
  var top_bid: Amount = 0, most_left: Amount = 0
  for k in 0..lanes { top_bid = max(top_bid, bid[k]) }
  for k in 0..lanes { most_left = max(most_left, left[k]) }

  for block in start..end by lots_per_block {
    least_bids = lots.least_bids[block..block + lots_per_block]
    prices = lots.prices[block..block + lots_per_block]
    chance_units = lots.chance_units[block..block + lots_per_block]

    var in_reach = masks.bitmask_x64(at => (least_bids[at] <= top_bid) & (prices[at] <= most_left))

    // The last block may run on into the next period's lots.
    in_reach &= u64.max_value() >> max(block + lots_per_block - end, 0)

    while in_reach != 0 {
      at = masks.first_set_bit(in_reach)
      in_reach = masks.clear_first_set_bit(in_reach)
      (least_bid, price, chance) = (least_bids[at], prices[at], chance_units[at])
      for k in 0..lanes {
        misses = (least_bid > bid[k]) | (price > left[k])
        left[k] -= if misses { 0 } else { price }
        gained[k] +%= if misses { 0 } else { chance }  // A batch is too short to wrap.
      }
    }
  }

  @left = left
  for k in 0..lanes { @sales_units[k] += gained[k] }
}

fn Group.score(self, lane: Size, merchant: Merchant) -> Score {
  spent = merchant.budget - @left[lane]
  expected_sales = Sales.units(@sales_units[lane])
  Score { spent, expected_sales, expected_profit: merchant.expected_profit(expected_sales, spent) }
}

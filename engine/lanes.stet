// The fast replay: each SIMD lane runs one strategy, and each core takes a group of lanes.
//
// What doesn't depend on the strategy is worked out once. Above all, each auction is turned into
// the least bid per sale that wins it, so a lane only compares and adds, and never multiplies.

import parallel
import ./market { Auction, Day, Merchant, Rupiah, Sales, units_per_sale }
import ./plan { Plan, reviews_per_day, seconds_per_review }
import ./scores { Score, plain_scores }
import ./strategy { Strategy }

// Four AVX2 vectors, which is enough to hide the wait for each lane's budget to be updated.
const lanes = 32

// A lane is signed, since AVX2 can only compare signed numbers.
type Amount = i32 where it >= 0

// A lane adds up chances in 32 bits, which have room for this many sure sales.
const auctions_per_batch = 4096

pub fn fast_scores(day: Day, merchant: Merchant, strategies: [Strategy]) -> List<Score> {
  tested claim same as plain_scores

  top_bid = strategies.map(strategy => strategy.highest_bid).max() else return []
  if max(top_bid, merchant.budget) > i32.max_value() {
    return plain_scores(day, merchant, strategies)
  }

  lots = Lots.of(day, merchant.budget, top_bid)
  schedules = Schedules.of(strategies, merchant.budget)
  parallel
    .filled_by(strategies.size.ceil_div(lanes), number => {
      start = number * lanes
      end = min(start + lanes, strategies.size)
      var group = Group.of(strategies[start..end], schedules.positions[start..end], merchant.budget)
      group.run(lots, schedules.left_by_review)
      List.filled_by(end - start, lane => group.score(lane, merchant))
    })
    .flatten()
}

// An auction that some strategy might win.
data Lot { least_bid: Amount, price: Amount, chance_units: u32 }

// `counts` says how many of the lots come between each review and the next.
data Lots { all: List<Lot>, counts: [Size; reviews_per_day] }

fn Lots.of(day: Day, budget: Rupiah, top_bid: Rupiah) -> Lots {
  var lots = Lots { all: [], counts: [0; reviews_per_day] }
  for auction in day.auctions {
    if auction.price <= budget and least_winning_bid(auction) is some(bid) and bid <= top_bid {
      chance_units = u32(auction.sale_chance.units)
      lots.all.push(Lot { least_bid: i32(bid), price: i32(auction.price), chance_units })
      lots.counts[auction.second / seconds_per_review] += 1
    }
  }

  lots
}

// Returns the least bid per sale whose `bid_for` reaches the price, or none if no bid does.
fn least_winning_bid(auction: Auction) -> Int? {
  if auction.price == 0 { return 0 }
  if auction.sale_chance == 0 { return none }
  (auction.price * units_per_sale).ceil_div(auction.sale_chance.units)
}

// How much of the budget a plan means to have left at each review.
type Schedule = [Amount; reviews_per_day]

// Many strategies share a plan, so each one has a position in a list of the different plans.
data Schedules { left_by_review: List<Schedule>, positions: List<Size> }

fn Schedules.of(strategies: [Strategy], budget: Rupiah) -> Schedules {
  var known = Map<Plan, Size>()
  positions = strategies.map(strategy => known.get_or_insert(strategy.plan, known.size))
  left_by_review = parallel.map(known.keys(), plan => {
    var schedule: Schedule = [0; reviews_per_day]
    for review, edit left in schedule { left = i32(budget - plan.due_by(review, budget)) }
    schedule
  })

  Schedules { left_by_review, positions }
}

// The strategies that run side by side. A lane with no strategy bids nothing, and isn't scored.
type Group {
  schedule: [Size; lanes] = [0; lanes],
  highest_bid: [Amount; lanes] = [0; lanes],
  step: [Amount; lanes] = [0; lanes],
  bid: [Amount; lanes] = [0; lanes],
  left: [Amount; lanes] = [0; lanes],
  sales_units: [Int; lanes] = [0; lanes],
}

fn Group.of(strategies: [Strategy], positions: [Size], budget: Rupiah) -> Group {
  var group = Group {}
  for lane, strategy in strategies {
    group.schedule[lane] = positions[lane]
    group.highest_bid[lane] = i32(strategy.highest_bid)

    // A larger step does no more, since this one already takes any bid to either limit.
    group.step[lane] = i32(min(strategy.step, strategy.highest_bid))
    group.bid[lane] = i32(strategy.opening_bid)
    group.left[lane] = i32(budget)
  }

  group
}

simd fn Group.run(edit self, lots: Lots, schedules: [Schedule]) {
  var start = 0
  for review, count in lots.counts {
    @review(schedules, review)
    for batch in lots.all[start..start + count].chunks(auctions_per_batch) { @bid_on(batch) }
    start += count
  }
}

inline fn Group.review(edit self, schedules: [Schedule], review: Size) {
  var planned: [Amount; lanes] = [0; lanes]
  for k in 0..lanes { planned[k] = schedules[@schedule[k]][review] }
  for k in 0..lanes {
    raised = min(@bid[k], @highest_bid[k] - @step[k]) + @step[k]
    lowered = max(@bid[k] - @step[k], 0)
    @bid[k] = if @left[k] > planned[k] {
      raised
    } else if @left[k] < planned[k] {
      lowered
    } else {
      @bid[k]
    }
  }
}

inline fn Group.bid_on(edit self, batch: [Lot]) {
  var bid = @bid, left = @left, gained = [u32(0); lanes]
  for lot in batch {
    for k in 0..lanes {
      wins = (lot.least_bid <= bid[k]) & (lot.price <= left[k])
      left[k] = if wins { left[k] - lot.price } else { left[k] }
      gained[k] +%= if wins { lot.chance_units } else { 0 }  // A batch is too short to wrap.
    }
  }

  @left = left
  for k in 0..lanes { @sales_units[k] += gained[k] }
}

fn Group.score(self, lane: Size, merchant: Merchant) -> Score {
  spent = merchant.budget - @left[lane]
  expected_sales = Sales.units(@sales_units[lane])
  Score { spent, expected_sales, expected_profit: merchant.expected_profit(expected_sales, spent) }
}

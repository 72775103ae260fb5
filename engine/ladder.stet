// A busy period's auctions, in order of the bid that it takes to win them, with running totals.
//
// A bid per sale stays the same through a period. So if a strategy can pay for everything that its
// bid reaches, one look at the ladder stands for thousands of auctions.

import masks
import sorted/numbers
import ./hour { Amount, passed_over }
import ./levels { level_of }
import ./market { Auction }

// With 64 levels to each doubling of the bid, a level usually has only a few rungs.
const precision = 6
const rungs_per_look = 16

// Each auction that a lane could pay for is a rung.
pub type Ladder {
  losing_bids: List<Amount>,  // Lowest first, and padded for a look from any rung.

  // These are for the first 0 rungs, the first 1, and so on, for as long as they fit in 32 bits.
  totals: List<Total>,

  lowest_level: Size,
  level_starts: List<u32>,  // The first rung of each level from that one up.
  bargains: List<Bargain>,  // Each rung that's cheaper than all those below it.
  pub readonly cheapest: Int,
  pub readonly dearest: Int,
}

Ladder is Equal

pub data Total { price: u32, chance_units: u32 }
data Bargain { losing_bid: Amount, price: Amount }

// A rung is sorted as one number, which has its position in the low half.
const positions = 1 << 32

pub fn Ladder.of(auctions: [Auction], losing_bids: [Amount]) -> Ladder {
  require auctions.size == losing_bids.size

  var order = List<Int>()
  order.reserve(auctions.size)
  for at, losing_bid in losing_bids {
    if losing_bid != passed_over { order.push(losing_bid * positions + u32(at)) }
  }

  numbers.sort_ints(edit order)

  var rungs = List<Amount>.filled(order.size + rungs_per_look, passed_over)
  var totals = List.filled(order.size + 1, Total { price: 0, chance_units: 0 }), fitting = 0
  var bargains = List<Bargain>(), cheapest = Int.max_value(), dearest = 0, price = 0, units = 0
  for rung, key in order {
    (losing_bid, auction) = (i32(key / positions), auctions[key % positions])
    rungs[rung] = losing_bid
    dearest = max(dearest, auction.price)
    if auction.price < cheapest {
      cheapest = auction.price
      bargains.push(Bargain { losing_bid, price: i32(cheapest) })
    }

    price += auction.price
    units += auction.sale_chance.units
    if max(price, units) <= u32.max_value() {
      fitting = rung + 1
      totals[fitting] = Total { price: u32(price), chance_units: u32(units) }
    }
  }

  totals.truncate(fitting + 1)
  lowest_level = level_of(rungs[0], precision)
  level_starts = level_starts_of(rungs[..order.size], lowest_level)
  Ladder { losing_bids: rungs, totals, lowest_level, level_starts, bargains, cheapest, dearest }
}

// The last start is for every level above the top rung's.
fn level_starts_of(rungs: [Amount], lowest_level: Size) -> List<u32> {
  top = rungs.last() else return [0]
  var starts = List.filled(level_of(top, precision) - lowest_level + 2, u32(0))
  for rung, losing_bid in rungs {
    starts[level_of(losing_bid, precision) - lowest_level + 1] = u32(rung + 1)
  }

  for level in 1..starts.size { starts[level] = max(starts[level], starts[level - 1]) }
  starts
}

// Returns how many of the rungs a bid per sale reaches.
pub inline fn Ladder.count_reached(self, bid: Amount) -> Size {
  level = (level_of(bid, precision) - @lowest_level).clamp(0, @level_starts.size - 1)
  var count: Size = @level_starts[level]
  loop {
    look = @losing_bids[count..count + rungs_per_look]
    reached = masks.bitmask_x16(rung => look[rung] < bid).count_ones()
    count += reached
    if reached < rungs_per_look { return count }
  }
}

// Returns the total of the first rungs, if there's enough left to pay for them all. It's also none
// if their chances add up to over 32 bits.
pub inline fn Ladder.total_within(self, count: Size, left: Amount) -> Total? {
  total = try @totals.get(count)
  if Int(total.price) <= left { total } else { none }
}

// Returns the lowest price that a bid per sale reaches, which has to reach a rung.
pub fn Ladder.cheapest_reached(self, bid: Amount) -> Amount {
  @bargains[@bargains.partition_point(bargain => bargain.losing_bid < bid) - 1].price
}

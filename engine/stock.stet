// An hour's auctions added up by level of losing bid, to estimate what a strategy could still earn.

import cpu/simd512
import ./hour { Amount, passed_over }
import ./levels { floor_of, level_of }
import ./market { Auction }
import ./reach { are_losing_bids, losing_bid_of, price_of, reached, units_of }

// Four levels to each doubling of the bid are enough for that.
pub const stock_precision = 2

// Every Amount's level is below this, so it can stand for an auction that's passed over.
pub const no_level = 30 << stock_precision

pub data Stock { price: Int = 0, chance_units: Int = 0 }

pub fn Stock.include(edit self, other: Stock) {
  @price += other.price
  @chance_units += other.chance_units
}

// The stock at each level, from the lowest that has any up to the highest.
pub data Shelves { lowest_level: Size, stock: List<Stock> }

// The lowest losing bid in a level.
pub spec fn level_floor(level: Int) -> Int {
  opaque

  claim 0 <= result <= passed_over

  if level <= 0 { return 0 }
  if level >= no_level { return passed_over }
  doublings = max((level >> stock_precision) - 1, 0)
  (level - (doublings << stock_precision)) << doublings
}

pub proof fn floors_split(bid: Amount, level: Int) {
  require bid < passed_over
  claim (level_of(bid, stock_precision) < level) == (bid < level_floor(level))

  if 0 < level < no_level {
    prove (level_of(bid, stock_precision) < level)
      == (bid < floor_of(level, stock_precision)) by bits
  }
}

// The stock is what a bid at the next level's floor reaches, and one at this level's doesn't.
pub spec fn is_stock(stock: Stock, auctions: [Auction], level: Int) -> Bool {
  (below, up_to) =
    (reached(auctions, level_floor(level)), reached(auctions, level_floor(level + 1)))
  stock.price == price_of(up_to) - price_of(below)
    and stock.chance_units == units_of(up_to) - units_of(below)
}

pub spec fn Shelves.describe(self, auctions: [Auction]) -> Bool {
  opaque

  @lowest_level <= no_level
    and (every auction in auctions { losing_bid_of(auction) >= level_floor(@lowest_level) })
    and every level in 0..no_level {
      is_stock(@stock.get(level - @lowest_level) else Stock {}, auctions, level)
    }
}

pub simd fn Shelves.of(auctions: [Auction], losing_bids: [Amount]) -> Shelves {
  require auctions.size == losing_bids.size
  proved require are_losing_bids(losing_bids, auctions)
  claim result.describe(auctions) by { unfold result.describe(auctions) }

  simd512.enable()
  var levels = List.filled(losing_bids.size, u32(0)), lowest: u32 = no_level, end: u32 = 0
  for at, losing_bid in losing_bids {
    invariant levels.size == losing_bids.size and lowest <= no_level
    invariant every i in 0..at {
      is_level(levels[i], losing_bids[i])
        and lowest <= levels[i]
        and (levels[i] == no_level or levels[i] < end)
    }

    level = if losing_bid == passed_over {
      no_level
    } else {
      u32(level_of(losing_bid, stock_precision))
    }

    prove is_level(level, losing_bid) by { level_is_found(level, losing_bid) }
    levels[at] = level
    lowest = min(lowest, level)
    end = max(end, if level == no_level { 0 } else { level + 1 })
  }

  var stock = List.filled(max(Int(end) - lowest, 0), Stock {})
  for at, auction in auctions {
    invariant stock.size == max(Int(end) - lowest, 0)
    invariant every level in 0..no_level {
      is_stock(stock.get(level - lowest) else Stock {}, auctions[..at], level)
    }

    prove auctions[..at + 1] == auctions[..at] + [auction]
    prove is_level(levels[at], losing_bid_of(auction))
    if levels[at] == no_level { continue }
    own = Stock { price: auction.price, chance_units: auction.sale_chance.units }
    stock[Int(levels[at]) - lowest].include(own)
  }

  Shelves { lowest_level: lowest, stock }
}

pub fn Shelves.at(self, level: Size) -> Stock { @stock.get(level - @lowest_level) else Stock {} }

spec fn is_level(level: Int, losing_bid: Int) -> Bool {
  0 <= level <= no_level
    and every other in 0..=no_level { (level < other) == (losing_bid < level_floor(other)) }
}

proof fn level_is_found(level: Int, losing_bid: Amount) {
  require level
    == if losing_bid == passed_over { no_level } else { level_of(losing_bid, stock_precision) }
  claim is_level(level, losing_bid)

  if losing_bid < passed_over {
    prove every other in 0..=no_level { (level < other) == (losing_bid < level_floor(other)) } by {
      floors_split(losing_bid, other)
    }
  }
}

pub proof fn floors_rise(level: Size) {
  require level < no_level
  claim level_floor(level) == floor_of(level, stock_precision)
    and level_floor(level) < level_floor(level + 1)
  claim level_floor(level + 1) == min(floor_of(level + 1, stock_precision), passed_over)
}

pub proof fn lower_floors_are_lower(low: Size, high: Size) {
  require low <= high <= no_level
  decreases high - low
  claim level_floor(low) <= level_floor(high)

  if low < high { lower_floors_are_lower(low, high - 1) }
}

// What can be read from an hour's shelves.
pub proof fn on_shelves(shelves: Shelves, auctions: [Auction], level: Size) {
  require shelves.describe(auctions)
  claim shelves.lowest_level <= no_level
  claim if level < no_level { is_stock(shelves.at(level), auctions, level) }
  claim if level <= shelves.lowest_level {
    every auction in auctions { losing_bid_of(auction) >= level_floor(level) }
  }

  if level <= shelves.lowest_level { lower_floors_are_lower(level, shelves.lowest_level) }
}

// An hour's auctions added up by level of losing bid, to estimate what a strategy could still earn.

import cpu/simd512
import ./hour { Amount, passed_over }
import ./levels { level_of }
import ./market { Auction }

// Four levels to each doubling of the bid are enough for that.
pub const stock_precision = 2

// Every Amount's level is below this, so it can stand for an auction that's passed over.
const no_level = 30 << stock_precision

pub data Stock { price: Int = 0, chance_units: Int = 0 }

pub fn Stock.include(edit self, other: Stock) {
  @price += other.price
  @chance_units += other.chance_units
}

// The stock at each level, from the lowest that has any up to the highest.
pub data Shelves { lowest_level: Size, stock: List<Stock> }

pub simd fn Shelves.of(auctions: [Auction], losing_bids: [Amount]) -> Shelves {
  require auctions.size == losing_bids.size

  simd512.enable()
  var levels = List.filled(losing_bids.size, u32(0)), lowest: u32 = no_level, end: u32 = 0
  for at, losing_bid in losing_bids {
    level = if losing_bid == passed_over {
      no_level
    } else {
      u32(level_of(losing_bid, stock_precision))
    }

    levels[at] = level
    lowest = min(lowest, level)
    end = max(end, if level == no_level { 0 } else { level + 1 })
  }

  var stock = List.filled(max(Int(end) - lowest, 0), Stock {})
  for at, auction in auctions {
    if levels[at] == no_level { continue }
    own = Stock { price: auction.price, chance_units: auction.sale_chance.units }
    stock[Int(levels[at]) - lowest].include(own)
  }

  Shelves { lowest_level: lowest, stock }
}

pub fn Shelves.at(self, level: Size) -> Stock { @stock.get(level - @lowest_level) else Stock {} }

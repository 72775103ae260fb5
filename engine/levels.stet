// Divides bids into levels that get wider as the bids get higher, so that a small table can cover
// them all. Between each power of two and the next there are 2^precision levels.

import ./hour { Amount }

pub inline fn level_of(bid: Amount, precision: Int) -> Size {
  require 0 <= precision <= 8

  shift = max(bid.bit_width() - 1 - precision, 0)
  (shift << precision) + (Int(bid) >> shift)
}

pub proof fn levels_rise(low: Amount, high: Amount, precision: Int) {
  require low <= high, 0 <= precision <= 8
  claim level_of(low, precision) <= level_of(high, precision)
}

// Returns the lowest bid in a level.
pub inline fn floor_of(level: Size, precision: Int) -> Int {
  require 0 <= precision <= 8, level <= 32 << precision
  claim never panics

  shift = max((level >> precision) - 1, 0)
  (level - (shift << precision)) << shift
}

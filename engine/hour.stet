// What can be worked out about an hour's auctions before any merchant asks.
//
// Above all, each auction gets the highest bid per sale that loses it. A lane then only compares
// and adds, and never multiplies.

import parallel
import cpu/simd512
import ./blocks { block_size }
import ./ladder { Ladder }
import ./market { Auction, Day, hours_per_day, seconds_per_hour, units_per_sale }
import ./plan { reviews_per_hour, seconds_per_review }
import ./stock { Shelves }

// Money in a lane. It's signed, since AVX2 can only compare signed numbers.
pub type Amount = i32 where it >= 0

// The losing bid of an auction that the lanes pass over. Either no Amount wins it, or it's free,
// and is counted for every strategy at once.
pub const passed_over = 2_147_483_647

// An hour with more auctions than this is busy. In a quiet one, visiting them is as fast as looking
// them up, and the chances that a lane wins fit in 32 bits.
pub const quiet_limit = 4096

// A shorter day isn't worth waking the other cores for.
const long_day = 20_000

// Positions are counted from the hour's first auction.
pub data Hour {
  start: Size,  // Where that auction is in the day.
  period_starts: [Size; reviews_per_hour + 1],  // A period runs from one review until the next.
  losing_bids: List<Amount>,  // It's padded, so that a whole block can be read from any auction.
  summary: Summary,
  shelves: Shelves,
  lots: List<Lot>,        // A quiet hour has one for each auction, and is padded in the same way.
  ladders: List<Ladder>,  // A busy hour has one for each period instead.
} where losing_bids.size == period_starts[reviews_per_hour] + block_size

pub data Summary {
  chance_units: Int,  // Of every auction.
  free_count: Int,
  free_units: Int,  // The free ones' chances of a sale.
  cheapest: Int,    // The lowest price that isn't 0.
  dearest: Int,
}

// What a lane pays and gains by winning an auction.
pub data Lot { price: Amount, chance_units: u32 }

// An auction that isn't passed over costs no more than the Amount that wins it.
pub inline fn Lot.of(auction: Auction, losing_bid: Amount) -> Lot {
  Lot {
    price: i32(if losing_bid == passed_over { 0 } else { auction.price }),
    chance_units: u32(auction.sale_chance.units),
  }
}

// Takes a day's auctions, in time order.
pub fn hours_of(auctions: [Auction], most_quiet: Size) -> List<Hour> {
  require most_quiet <= quiet_limit

  starts = starts_of<hours_per_day + 1>(auctions, 0, seconds_per_hour)
  if auctions.size < long_day {
    List.filled_by(hours_per_day, hour => Hour.of(auctions, starts, hour, most_quiet))
  } else {
    parallel.filled_by(hours_per_day, hour => Hour.of(auctions, starts, hour, most_quiet))
  }
}

// Counts the auctions before each of n evenly spaced times. The binary searches run side by side,
// and have no branches to guess.
fn starts_of<n>(auctions: [Auction], first_second: Int, spacing: Int) -> [Size; n] {
  var starts: [Size; n] = [0; n], span = auctions.size
  while span > 0 {
    half = span - span / 2
    for at, edit start in starts {
      start += half & -Int(auctions[start + half - 1].second < first_second + at * spacing)
    }

    span /= 2
  }

  starts
}

fn Hour.of(day: [Auction], starts: [Size], hour: Int, most_quiet: Size) -> Hour {
  start = starts[hour]
  auctions = day[start..starts[hour + 1]]
  period_starts =
    starts_of<reviews_per_hour + 1>(auctions, hour * seconds_per_hour, seconds_per_review)

  padded_bids = losing_bids_of(auctions)
  losing_bids = padded_bids[..auctions.size]
  var lots = List<Lot>(), ladders = List<Ladder>()
  if auctions.size <= most_quiet {
    lots = lots_of(auctions, losing_bids)
  } else {
    ladders = parallel.filled_by(reviews_per_hour, period => {
      (first, last) = (period_starts[period], period_starts[period + 1])
      Ladder.of(auctions[first..last], losing_bids[first..last])
    })
  }

  (summary, shelves) = (Summary.of(auctions), Shelves.of(auctions, losing_bids))
  Hour { start, period_starts, losing_bids: padded_bids, summary, shelves, lots, ladders }
}

simd fn Summary.of(auctions: [Auction]) -> Summary {
  simd512.enable()
  chance_units = auctions.sum(auction => auction.sale_chance.units)
  var cheapest = Int.max_value(), dearest = 0
  for auction in auctions {
    (cheapest, dearest) = (min(cheapest, auction.price), max(dearest, auction.price))
  }

  var free_count = 0, free_units = 0
  if cheapest == 0 {
    cheapest = Int.max_value()
    for auction in auctions {
      is_free = auction.price == 0
      free_count += Int(is_free)
      free_units += if is_free { auction.sale_chance.units } else { 0 }
      cheapest = min(cheapest, if is_free { Int.max_value() } else { auction.price })
    }
  }

  Summary { chance_units, free_count, free_units, cheapest, dearest }
}

simd fn lots_of(auctions: [Auction], losing_bids: [Amount]) -> List<Lot> {
  require auctions.size == losing_bids.size

  simd512.enable()
  var lots = List.filled(auctions.size + block_size, Lot { price: 0, chance_units: 0 })
  for at, edit lot in lots[..auctions.size] { lot = Lot.of(auctions[at], losing_bids[at]) }
  lots
}

simd fn losing_bids_of(auctions: [Auction]) -> List<Amount> {
  simd512.enable()
  var losing_bids = List<Amount>.filled(auctions.size + block_size, 0)
  for at, edit losing in losing_bids[..auctions.size] { losing = losing_bid(auctions[at]) }
  losing_bids
}

// Floats divide in vectors, and this quotient's floor is exact: either the dividend is below 2^53,
// or the quotient is far beyond an Amount. With no chance of a sale, it's infinite.
inline fn losing_bid(auction: Auction) -> Amount {
  quotient = (F64(auction.price) * units_per_sale - 1.0) / F64(auction.sale_chance.units)
  i32(if auction.price == 0 { passed_over } else { quotient.to_int_clamped(0, passed_over) })
}

pub fn Hour.size(self) -> Size { @period_starts[reviews_per_hour] }

pub fn Hour.auctions_in(self, day: Day) -> [Auction] { day.auctions[@start..@start + @size()] }

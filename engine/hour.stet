// What can be worked out about an hour's auctions before any merchant asks.
//
// Above all, each auction gets the highest bid per sale that loses it. A lane then only compares
// and adds, and never multiplies.

import masks
import parallel
import cpu/simd512
import ./ladder { Ladder }
import ./market { Auction, Day, hours_per_day, seconds_per_hour, units_per_sale }
import ./plan { reviews_per_hour, seconds_per_review }

// Money in a lane. It's signed, since AVX2 can only compare signed numbers.
pub type Amount = i32 where it >= 0

// The losing bid of an auction that the lanes pass over. Either no Amount wins it, or it's free,
// and is counted for every strategy at once.
pub const passed_over = 2_147_483_647

// Auctions are screened in blocks, with a bit of a mask for each.
pub const block_size = 64

// An hour with more auctions than this is busy. In a quiet one, visiting them is as fast as looking
// them up, and the chances that a lane wins fit in 32 bits.
pub const quiet_limit = 4096

// A shorter day isn't worth waking the other cores for.
const long_day = 20_000

// Positions are counted from the hour's first auction.
pub data Hour {
  start: Size,  // Where that auction is in the day.
  period_starts: [Size; reviews_per_hour + 1],  // A period runs from one review until the next.
  losing_bids: List<Amount>,  // It's padded, so that a whole block can be read from any auction.
  summary: Summary,
  ladders: List<Ladder>,  // One for each period of a busy hour, and none in a quiet one.
} where losing_bids.size == period_starts[reviews_per_hour] + block_size

pub data Summary {
  free_count: Int,
  free_units: Int,  // Their chances of a sale.
  cheapest: Int,    // The lowest price of the others.
}

// Takes a day's auctions, in time order.
pub fn hours_of(auctions: [Auction], most_quiet: Size) -> List<Hour> {
  require most_quiet <= quiet_limit

  if auctions.size < long_day {
    List.filled_by(hours_per_day, hour => Hour.of(auctions, hour, most_quiet))
  } else {
    parallel.filled_by(hours_per_day, hour => Hour.of(auctions, hour, most_quiet))
  }
}

fn Hour.of(day: [Auction], hour: Int, most_quiet: Size) -> Hour {
  start = day.partition_point(auction => auction.second < hour * seconds_per_hour)
  end = day.partition_point(auction => auction.second < (hour + 1) * seconds_per_hour)
  auctions = day[start..end]

  var period_starts: [Size; reviews_per_hour + 1] = [0; reviews_per_hour + 1]
  for period in 1..=reviews_per_hour {
    begins = hour * seconds_per_hour + period * seconds_per_review
    period_starts[period] = auctions.partition_point(auction => auction.second < begins)
  }

  var losing_bids = List<Amount>.filled(auctions.size + block_size, 0)
  summary = find_losing_bids(auctions, edit losing_bids[..auctions.size])
  var ladders = List<Ladder>()
  if auctions.size > most_quiet {
    ladders = parallel.filled_by(reviews_per_hour, period => {
      (first, last) = (period_starts[period], period_starts[period + 1])
      Ladder.of(auctions[first..last], losing_bids[first..last])
    })
  }

  Hour { start, period_starts, losing_bids, summary, ladders }
}

simd fn find_losing_bids(auctions: [Auction], edit losing_bids: [Amount]) -> Summary {
  require auctions.size == losing_bids.size

  simd512.enable()
  var free_count = 0, cheapest = Int.max_value()
  for at, auction in auctions {
    losing_bids[at] = losing_bid(auction)
    free_count += Int(auction.price == 0)
    cheapest = min(cheapest, if auction.price == 0 { Int.max_value() } else { auction.price })
  }

  free_units = if free_count == 0 {
    0
  } else {
    auctions.sum(auction => if auction.price == 0 { auction.sale_chance.units } else { 0 })
  }

  Summary { free_count, free_units, cheapest }
}

// Floats divide in vectors, and this quotient's floor is exact: either the dividend is below 2^53,
// or the quotient is far beyond an Amount. With no chance of a sale, it's infinite.
inline fn losing_bid(auction: Auction) -> Amount {
  quotient = (F64(auction.price) * units_per_sale - 1.0) / F64(auction.sale_chance.units)
  i32(if auction.price == 0 { passed_over } else { quotient.to_int_clamped(0, passed_over) })
}

pub fn Hour.size(self) -> Size { @period_starts[reviews_per_hour] }

pub fn Hour.auctions_in(self, day: Day) -> [Auction] { day.auctions[@start..@start + @size()] }

// Returns a bit for each auction in a block that the bid reaches, leaving out those from `end` on.
pub inline fn Hour.reached(self, bid: Amount, block: Size, end: Size) -> u64 {
  require block < end

  losing_bids = @losing_bids[block..block + block_size]
  masks.bitmask_x64(at => losing_bids[at] < bid)
    & (u64.max_value() >> max(block + block_size - end, 0))
}

// What can be worked out about an hour's auctions before any merchant asks.
//
// Above all, each auction gets the highest bid per sale that loses it. A lane then only compares
// and adds, and never multiplies.

part proofs/hour

import parallel
import cpu/simd512
import ./blocks { block_size }
import ./ladder { Ladder }
import ./market { Auction, Day, hours_per_day, seconds_per_hour, units_per_sale }
import ./plan { reviews_per_hour, seconds_per_review }
import ./reach { are_losing_bids, free_in, losing_bid_of, units_of }
import ./rules { in_order, review_splits, start_of }
import ./stock { Shelves }

// Money in a lane. It's signed, since AVX2 can only compare signed numbers.
pub type Amount = i32 where it >= 0

// The losing bid of an auction that the lanes pass over. Either no Amount wins it, or it's free,
// and is counted for every strategy at once.
pub const passed_over = 2_147_483_647

// An hour with more auctions than this is busy. In a quiet one, visiting them is as fast as looking
// them up, and the chances that a lane wins fit in 32 bits.
pub const quiet_limit = 4096

// A shorter day isn't worth waking the other cores for.
const long_day = 20_000

// Positions are counted from the hour's first auction.
pub data Hour {
  start: Size,  // Where that auction is in the day.
  period_starts: [Size; reviews_per_hour + 1],  // A period runs from one review until the next.
  losing_bids: List<Amount>,  // It's padded, so that a whole block can be read from any auction.
  summary: Summary,
  shelves: Shelves,
  lots: List<Lot>,        // A quiet hour has one for each auction, and is padded in the same way.
  ladders: List<Ladder>,  // A busy hour has one for each period instead.
} where losing_bids.size == period_starts[reviews_per_hour] + block_size

pub data Summary {
  chance_units: Int,  // Of every auction.
  free_count: Int,
  free_units: Int,  // The free ones' chances of a sale.
  cheapest: Int,    // The lowest price that isn't 0.
  dearest: Int,
}

// What a lane pays and gains by winning an auction.
pub data Lot { price: Amount, chance_units: u32 }

// An auction that isn't passed over costs no more than the Amount that wins it.
pub inline fn Lot.of(auction: Auction, losing_bid: Amount) -> Lot {
  claim if losing_bid == losing_bid_of(auction) { is_lot(result, auction) }

  Lot {
    price: i32(if losing_bid == passed_over { 0 } else { auction.price }),
    chance_units: u32(auction.sale_chance.units),
  }
}

// All that's kept about an hour is true of its own auctions.
pub spec fn Hour.describes(self, auctions: [Auction]) -> Bool {
  @period_starts[0] == 0
    and @period_starts[reviews_per_hour] == auctions.size
    and (every period in 0..reviews_per_hour {
      @period_starts[period] <= @period_starts[period + 1] <= auctions.size
    })
    and are_losing_bids(@losing_bids, auctions)
    and @summary.describes(auctions)
    and @shelves.describe(auctions)
    and if @ladders.is_empty() {
      auctions.size <= quiet_limit and are_lots(@lots, auctions)
    } else {
      @ladders.size == reviews_per_hour and every period, ladder in @ladders {
        ladder.describes(auctions[@period_starts[period]..@period_starts[period + 1]])
      }
    }
}

// The hour is this one of the day, and its periods start where the rules say.
pub spec fn Hour.is_part_of(self, day: [Auction], number: Int) -> Bool {
  (every period, start in @period_starts {
    @start + start == start_of(day, number * reviews_per_hour + period)
  })
    and @start + @period_starts[reviews_per_hour] <= day.size
    and @describes(day[@start..@start + @period_starts[reviews_per_hour]])
}

pub spec fn Summary.describes(self, auctions: [Auction]) -> Bool {
  @chance_units == units_of(auctions)
    and @free_count == free_in(auctions).size
    and @free_units == units_of(free_in(auctions))
    and every auction in auctions { auction.price == 0 or @cheapest <= auction.price <= @dearest }
}

pub spec fn are_lots(lots: [Lot], auctions: [Auction]) -> Bool {
  auctions.size <= lots.size and every at, auction in auctions { is_lot(lots[at], auction) }
}

pub spec fn is_lot(lot: Lot, auction: Auction) -> Bool {
  lot.chance_units == auction.sale_chance.units
    and (losing_bid_of(auction) == passed_over or lot.price == auction.price)
}

// Takes a day's auctions, in time order.
pub fn hours_of(auctions: [Auction], most_quiet: Size) -> List<Hour> {
  require most_quiet <= quiet_limit
  proved require in_order(auctions)
  claim result.size == hours_per_day
  claim every number, hour in result { hour.is_part_of(auctions, number) }

  starts = starts_of<hours_per_day + 1>(auctions, 0, seconds_per_hour)
  prove every hour, start in starts { start == start_of(auctions, hour * reviews_per_hour) } by {
    start_is_found(auctions, hour * reviews_per_hour, start)
  }

  if auctions.size < long_day {
    List.filled_by(hours_per_day, hour => Hour.of(auctions, starts, hour, most_quiet))
  } else {
    parallel.filled_by(hours_per_day, hour => Hour.of(auctions, starts, hour, most_quiet))
  }
}

// Counts the auctions before each of n evenly spaced times. The binary searches run side by side,
// and have no branches to guess.
fn starts_of<n>(auctions: [Auction], first_second: Int, spacing: Int) -> [Size; n] {
  proved require in_order(auctions)
  claim every at, start in result { is_near(auctions, first_second + at * spacing, start, 0) }

  var starts: [Size; n] = [0; n], span = auctions.size
  while span > 0 {
    invariant every at, start in starts {
      is_near(auctions, first_second + at * spacing, start, span)
    }

    half = span - span / 2
    for at, edit start in starts {
      start += half & -Int(auctions[start + half - 1].second < first_second + at * spacing)
    }

    span /= 2
  }

  starts
}

// The auctions from this second on begin between `start` and `start + span`.
spec fn is_near(auctions: [Auction], second: Int, start: Int, span: Int) -> Bool {
  0 <= start <= start + span <= auctions.size
    and (start == 0 or auctions[start - 1].second < second)
    and (start + span == auctions.size or auctions[start + span].second >= second)
}

fn Hour.of(day: [Auction], starts: [Size], hour: Int, most_quiet: Size) -> Hour {
  proved require in_order(day)
    and most_quiet <= quiet_limit
    and 0 <= hour < hours_per_day
    and hour + 1 < starts.size
  proved require starts[hour] == start_of(day, hour * reviews_per_hour)
  proved require starts[hour + 1] == start_of(day, (hour + 1) * reviews_per_hour)
  claim result.is_part_of(day, hour)

  start = starts[hour]
  auctions = day[start..starts[hour + 1]]
  period_starts =
    starts_of<reviews_per_hour + 1>(auctions, hour * seconds_per_hour, seconds_per_review)

  proof periods_are_found(day, hour, period_starts)

  padded_bids = losing_bids_of(auctions)
  losing_bids = padded_bids[..auctions.size]
  var lots = List<Lot>(), ladders = List<Ladder>()
  if auctions.size <= most_quiet {
    lots = lots_of(auctions, losing_bids)
  } else {
    ladders = parallel.filled_by(reviews_per_hour, period => {
      (first, last) = (period_starts[period], period_starts[period + 1])
      Ladder.of(auctions[first..last], losing_bids[first..last])
    })
  }

  (summary, shelves) = (Summary.of(auctions), Shelves.of(auctions, losing_bids))
  Hour { start, period_starts, losing_bids: padded_bids, summary, shelves, lots, ladders }
}

simd fn Summary.of(auctions: [Auction]) -> Summary {
  claim result.describes(auctions)

  simd512.enable()
  chance_units = auctions.sum(auction => auction.sale_chance.units)
  var cheapest = Int.max_value(), dearest = 0
  for at, auction in auctions {
    invariant every i in 0..at { cheapest <= auctions[i].price <= dearest }

    (cheapest, dearest) = (min(cheapest, auction.price), max(dearest, auction.price))
  }

  var free_count = 0, free_units = 0
  if cheapest == 0 {
    cheapest = Int.max_value()
    for at, auction in auctions {
      invariant free_count == free_in(auctions[..at]).size
        and free_units == units_of(free_in(auctions[..at]))

      is_free = auction.price == 0
      free_count += Int(is_free)
      free_units += if is_free { auction.sale_chance.units } else { 0 }
      cheapest = min(cheapest, if is_free { Int.max_value() } else { auction.price })
    }
  }

  Summary { chance_units, free_count, free_units, cheapest, dearest }
}

simd fn lots_of(auctions: [Auction], losing_bids: [Amount]) -> List<Lot> {
  require auctions.size == losing_bids.size
  proved require are_losing_bids(losing_bids, auctions)
  claim are_lots(result, auctions)

  simd512.enable()
  var lots = List.filled(auctions.size + block_size, Lot { price: 0, chance_units: 0 })
  for at, edit lot in lots[..auctions.size] { lot = Lot.of(auctions[at], losing_bids[at]) }
  lots
}

simd fn losing_bids_of(auctions: [Auction]) -> List<Amount> {
  claim are_losing_bids(result, auctions)

  simd512.enable()
  var losing_bids = List<Amount>.filled(auctions.size + block_size, 0)
  for at, edit losing in losing_bids[..auctions.size] { losing = losing_bid(auctions[at]) }
  losing_bids
}

// Floats divide in vectors. The whole number that's nearest their quotient is the losing bid or the
// one after it, so no rounding has to be exact.
inline fn losing_bid(auction: Auction) -> Amount {
  claim result == losing_bid_of(auction)

  (needed, units) = (auction.price * units_per_sale, auction.sale_chance.units)
  nearest = (F64(needed) / F64(units) + 0.5).to_int_clamped(0, passed_over)
  losing = nearest - Int(nearest * units >= needed)
  proof if needed > 0 and units > 0 {
    prove losing * units < needed
    prove losing == passed_over or needed <= (losing + 1) * units
  }

  i32(if (needed == 0) | (units == 0) { passed_over } else { losing })
}

pub fn Hour.size(self) -> Size { @period_starts[reviews_per_hour] }

pub fn Hour.auctions_in(self, day: Day) -> [Auction] { day.auctions[@start..@start + @size()] }

// What can be worked out about an hour's auctions before any merchant asks.
//
// Above all, each auction gets the highest bid per sale that loses it. A lane then only compares
// and adds, and never multiplies.

import masks
import parallel
import cpu/simd512
import ./ladder { Ladder }
import ./levels { level_of }
import ./market { Auction, Day, hours_per_day, seconds_per_hour, units_per_sale }
import ./plan { reviews_per_hour, seconds_per_review }

// Money in a lane. It's signed, since AVX2 can only compare signed numbers.
pub type Amount = i32 where it >= 0

// The losing bid of an auction that the lanes pass over. Either no Amount wins it, or it's free,
// and is counted for every strategy at once.
pub const passed_over = 2_147_483_647

// Auctions are screened in blocks, with a bit of a mask for each.
pub const block_size = 64

// An hour with more auctions than this is busy. In a quiet one, visiting them is as fast as looking
// them up, and the chances that a lane wins fit in 32 bits.
pub const quiet_limit = 4096

// A shorter day isn't worth waking the other cores for.
const long_day = 20_000

// Positions are counted from the hour's first auction.
pub data Hour {
  start: Size,  // Where that auction is in the day.
  period_starts: [Size; reviews_per_hour + 1],  // A period runs from one review until the next.
  losing_bids: List<Amount>,  // It's padded, so that a whole block can be read from any auction.
  summary: Summary,
  lowest_level: Size,
  stock: List<Stock>,     // For each level of losing bid, from that one up.
  lots: List<Lot>,        // A quiet hour has one for each auction, and is padded in the same way.
  ladders: List<Ladder>,  // A busy hour has one for each period instead.
} where losing_bids.size == period_starts[reviews_per_hour] + block_size

pub data Summary {
  chance_units: Int,  // Of every auction.
  free_count: Int,
  free_units: Int,  // Their chances of a sale.
  lowest_losing_bid: Amount,
  highest_losing_bid: Amount,  // Of those that aren't passed over.
  dearest: Int,
  cheapest: Int,  // The lowest price of the others.
}

// What a lane pays and gains by winning an auction.
pub data Lot { price: Amount, chance_units: u32 }

// A price that's beyond an Amount is never read, since its auction is passed over.
pub inline fn Lot.of(auction: Auction) -> Lot {
  Lot {
    price: i32(min(auction.price, i32.max_value())),
    chance_units: u32(auction.sale_chance.units),
  }
}

// The total of some auctions, for estimating what a strategy could still earn. Four levels to each
// doubling of the bid are enough for that.
pub data Stock { price: Int = 0, chance_units: Int = 0 }
pub const stock_precision = 2
const stock_levels = 30 << stock_precision  // Enough for any Amount.
const no_level: u8 = 255

pub fn Stock.include(edit self, other: Stock) {
  @price += other.price
  @chance_units += other.chance_units
}

// Takes a day's auctions, in time order.
pub fn hours_of(auctions: [Auction], most_quiet: Size) -> List<Hour> {
  require most_quiet <= quiet_limit

  starts = starts_of<hours_per_day + 1>(auctions, 0, seconds_per_hour)
  if auctions.size < long_day {
    List.filled_by(hours_per_day, hour => Hour.of(auctions, starts, hour, most_quiet))
  } else {
    parallel.filled_by(hours_per_day, hour => Hour.of(auctions, starts, hour, most_quiet))
  }
}

// Counts the auctions before each of n evenly spaced times. The binary searches run side by side,
// and have no branches to guess.
fn starts_of<n>(auctions: [Auction], first_second: Int, spacing: Int) -> [Size; n] {
  var starts: [Size; n] = [0; n], span = auctions.size
  while span > 0 {
    half = span - span / 2
    for at, edit start in starts {
      start += half & -Int(auctions[start + half - 1].second < first_second + at * spacing)
    }

    span /= 2
  }

  starts
}

fn Hour.of(day: [Auction], starts: [Size], hour: Int, most_quiet: Size) -> Hour {
  start = starts[hour]
  auctions = day[start..starts[hour + 1]]
  period_starts =
    starts_of<reviews_per_hour + 1>(auctions, hour * seconds_per_hour, seconds_per_review)

  var losing_bids = List<Amount>.filled(auctions.size + block_size, 0)
  summary = find_losing_bids(auctions, edit losing_bids[..auctions.size])
  lowest_level = level_of(summary.lowest_losing_bid, stock_precision)
  level_count = max(level_of(summary.highest_losing_bid, stock_precision) + 1 - lowest_level, 0)
  stock = stock_of(auctions, losing_bids[..auctions.size], lowest_level, level_count)

  var lots = List<Lot>(), ladders = List<Ladder>()
  if auctions.size <= most_quiet {
    lots = lots_of(auctions, losing_bids[..auctions.size])
  } else {
    ladders = parallel.filled_by(reviews_per_hour, period => {
      (first, last) = (period_starts[period], period_starts[period + 1])
      Ladder.of(auctions[first..last], losing_bids[first..last])
    })
  }

  Hour { start, period_starts, losing_bids, summary, lowest_level, stock, lots, ladders }
}

simd fn stock_of(
  auctions: [Auction],
  losing_bids: [Amount],
  lowest_level: Size,
  level_count: Size,
) -> List<Stock> {
  require auctions.size == losing_bids.size

  simd512.enable()
  levels = List.filled_by(losing_bids.size, at => {
    if losing_bids[at] == passed_over {
      no_level
    } else {
      u8(level_of(losing_bids[at], stock_precision))
    }
  })

  var stock = [Stock {}; stock_levels]
  for at, auction in auctions {
    if levels[at] == no_level { continue }
    stock[levels[at]].include(Stock {
      price: auction.price,
      chance_units: auction.sale_chance.units,
    })
  }

  stock[lowest_level..lowest_level + level_count].list()
}

simd fn lots_of(auctions: [Auction], losing_bids: [Amount]) -> List<Lot> {
  require auctions.size == losing_bids.size

  simd512.enable()
  var lots = List.filled(auctions.size + block_size, Lot { price: 0, chance_units: 0 })
  for at, edit lot in lots[..auctions.size] { lot = Lot.of(auctions[at]) }
  lots
}

simd fn find_losing_bids(auctions: [Auction], edit losing_bids: [Amount]) -> Summary {
  require auctions.size == losing_bids.size

  simd512.enable()
  var chance_units = 0, free_count = 0, cheapest = Int.max_value(), dearest = 0
  for at, auction in auctions {
    losing_bids[at] = losing_bid(auction)
    chance_units += auction.sale_chance.units
  }

  for auction in auctions {
    free_count += Int(auction.price == 0)
    dearest = max(dearest, auction.price)
    cheapest = min(cheapest, if auction.price == 0 { Int.max_value() } else { auction.price })
  }

  var lowest_losing_bid: Amount = passed_over, highest_losing_bid: Amount = 0
  for losing in losing_bids {
    lowest_losing_bid = min(lowest_losing_bid, losing)
    highest_losing_bid = max(highest_losing_bid, if losing == passed_over { 0 } else { losing })
  }

  free_units = if free_count == 0 {
    0
  } else {
    auctions.sum(auction => if auction.price == 0 { auction.sale_chance.units } else { 0 })
  }

  Summary {
    chance_units,
    free_count,
    free_units,
    lowest_losing_bid,
    highest_losing_bid,
    dearest,
    cheapest,
  }
}

// Floats divide in vectors, and this quotient's floor is exact: either the dividend is below 2^53,
// or the quotient is far beyond an Amount. With no chance of a sale, it's infinite.
inline fn losing_bid(auction: Auction) -> Amount {
  quotient = (F64(auction.price) * units_per_sale - 1.0) / F64(auction.sale_chance.units)
  i32(if auction.price == 0 { passed_over } else { quotient.to_int_clamped(0, passed_over) })
}

pub fn Hour.size(self) -> Size { @period_starts[reviews_per_hour] }

pub fn Hour.stock_at(self, level: Size) -> Stock { @stock.get(level - @lowest_level) else Stock {} }

pub fn Hour.auctions_in(self, day: Day) -> [Auction] { day.auctions[@start..@start + @size()] }

// Returns a bit for each auction in a block that the bid reaches, leaving out those from `end` on.
pub inline fn Hour.reached(self, bid: Amount, block: Size, end: Size) -> u64 {
  require block < end

  losing_bids = @losing_bids[block..block + block_size]
  masks.bitmask_x64(at => losing_bids[at] < bid) & bits_before(end, block)
}

// A bit for each auction of a quiet hour, and a word of padding.
pub type Marks { words: [u64; quiet_limit / block_size + 1] }

// Marks every auction of a quiet hour that the bid reaches.
pub inline fn Marks.of(hour: Hour, bid: Amount) -> Marks {
  var marks = Marks { words: [0; quiet_limit / block_size + 1] }
  for word in 0..hour.size().ceil_div(block_size) {
    losing_bids = hour.losing_bids[word * block_size..(word + 1) * block_size]
    marks.words[word] = masks.bitmask_x64(at => losing_bids[at] < bid)
  }

  marks
}

// Returns what `Hour.reached` would. It's ready sooner, which matters after a loop's end was
// guessed wrong, as it is in most periods.
pub inline fn Marks.reached(self, block: Size, end: Size) -> u64 {
  require block < end

  (word, shift) = (block / block_size, block % block_size)
  ((@words[word] >> shift) | ((@words[word + 1] <<% 1) <<% (63 - shift))) & bits_before(end, block)
}

inline fn bits_before(end: Size, block: Size) -> u64 {
  require block < end

  u64.max_value() >> max(block + block_size - end, 0)
}

// Calls `visit` with the place of each bit that's set, lowest first.
pub inline fn each_bit(mask: u64, visit: fn(masks.Lane64)) {
  var waiting = mask
  while waiting != 0 {
    at = masks.first_set_bit(waiting)
    waiting = masks.clear_first_set_bit(waiting)
    visit(at)
  }
}

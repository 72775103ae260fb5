// A busy period's auctions, in order of the bid that it takes to win them, with running totals.
//
// A bid per sale stays the same through a period. So if a strategy can pay for everything that its
// bid reaches, one look at the ladder stands for thousands of auctions.

part proofs/ladder

import masks
import sorted/numbers
import ./hour { Amount, passed_over }
import ./levels { level_of, levels_rise }
import ./market { Auction }
import ./reach {
  are_losing_bids, costs_at_least, costs_at_most, losing_bid_of, price_of, reached, units_of,
}

// With 64 levels to each doubling of the bid, a level usually has only a few rungs.
const precision = 6
const rungs_per_look = 16

// Each auction that a lane could pay for is a rung.
pub type Ladder {
  losing_bids: List<Amount>,  // Lowest first, and padded for a look from any rung.

  // These are for the first 0 rungs, the first 1, and so on, for as long as they fit in 32 bits.
  totals: List<Total>,

  lowest_level: Size,
  level_starts: List<u32>,  // The first rung of each level from that one up.
  bargains: List<Bargain>,  // Each rung that's cheaper than all those below it.
  pub readonly cheapest: Int,
  pub readonly dearest: Int,
}

Ladder is Equal

pub data Total { price: u32, chance_units: u32 }
data Bargain { losing_bid: Amount, price: Amount }

// The ladder has the right answers about these auctions, for every bid.
pub spec fn Ladder.describes(self, auctions: [Auction]) -> Bool {
  opaque

  @is_searchable()
    and costs_at_least(auctions, passed_over, @cheapest)
    and costs_at_most(auctions, @dearest)
    and every bid in 0..=passed_over {
      are_totals(@totals, @losing_bids, auctions, bid) and are_bargains(@bargains, auctions, bid)
    }
}

spec fn Ladder.is_searchable(self) -> Bool {
  is_rising(@losing_bids) and are_level_starts(@level_starts, @losing_bids, @lowest_level)
}

// A rung is sorted as one number, which has its position in the low half.
const positions = 1 << 32

pub fn Ladder.of(auctions: [Auction], losing_bids: [Amount]) -> Ladder {
  require auctions.size == losing_bids.size
  proved require are_losing_bids(losing_bids, auctions)
  claim result.describes(auctions)

  order = order_of(auctions, losing_bids)
  spec ranked = ranked_by(order, auctions)

  var rungs = List<Amount>.filled(order.size + rungs_per_look, passed_over)
  var totals = List.filled(order.size + 1, Total { price: 0, chance_units: 0 }), fitting = 0
  var bargains = List<Bargain>(), cheapest = Int.max_value(), dearest = 0, price = 0, units = 0
  for rung, key in order {
    invariant price == price_of(ranked[..rung]) and units == units_of(ranked[..rung])
    invariant 0 <= fitting <= rung and (fitting == rung or max(price, units) > u32.max_value())

    // Each total is that of the rungs below it.
    invariant every count in 0..=fitting { is_total(totals[count], ranked[..count]) }
    invariant every i in 0..rung { cheapest <= ranked[i].price <= dearest }
    invariant if bargains.last() is some(last) { last.price == cheapest }
    invariant are_cheapest_so_far(bargains, ranked, rung)

    (losing_bid, auction) = (i32(key / positions), auctions[key % positions])
    rungs[rung] = losing_bid
    dearest = max(dearest, auction.price)
    if auction.price < cheapest {
      cheapest = auction.price
      bargains.push(Bargain { losing_bid, price: i32(cheapest) })
    }

    price += auction.price
    units += auction.sale_chance.units
    if max(price, units) <= u32.max_value() {
      fitting = rung + 1
      totals[fitting] = Total { price: u32(price), chance_units: u32(units) }
    }
  }

  totals.truncate(fitting + 1)
  prove every bid in 0..=passed_over {
    are_totals(totals, rungs, auctions, bid) and are_bargains(bargains, auctions, bid)
  } by {
    totals_answer(totals, rungs, ranked, auctions, bid)
    bargains_answer(bargains, ranked, auctions, bid)
  }

  proof prices_carry_over(ranked, auctions, passed_over, cheapest, dearest)
  prove is_rising(rungs)

  lowest_level = level_of(rungs[0], precision)
  prove every rung in rungs { lowest_level <= level_of(rung, precision) } by {
    levels_rise(rungs[0], rung, precision)
  }

  level_starts = level_starts_of(rungs[..order.size], lowest_level)
  Ladder { losing_bids: rungs, totals, lowest_level, level_starts, bargains, cheapest, dearest }
}

// Returns each rung's losing bid and position, lowest first.
inline fn order_of(auctions: [Auction], losing_bids: [Amount]) -> List<Int> {
  proved require auctions.size == losing_bids.size and are_losing_bids(losing_bids, auctions)
  claim every key in result { is_key(key, auctions) }
  claim is_ranking(ranked_by(result, auctions), auctions)

  var order = List<Int>()
  order.reserve(auctions.size)
  for at, losing_bid in losing_bids {
    if losing_bid != passed_over { order.push(losing_bid * positions + u32(at)) }
  }

  spec unsorted = order
  numbers.sort_ints(edit order)
  proof sorted_keys_rank(order, unsorted, auctions)
  order
}

// The last start is for every level above the top rung's.
fn level_starts_of(rungs: [Amount], lowest_level: Size) -> List<u32> {
  proved require every rung in rungs { lowest_level <= level_of(rung, precision) }
  claim are_level_starts(result, rungs, lowest_level)

  top = rungs.last() else return [0]
  var starts = List.filled(level_of(top, precision) - lowest_level + 2, u32(0))
  for rung, losing_bid in rungs {
    starts[level_of(losing_bid, precision) - lowest_level + 1] = u32(rung + 1)
  }

  for level in 1..starts.size { starts[level] = max(starts[level], starts[level - 1]) }

  starts
}

// Returns how many of the rungs a bid per sale reaches.
pub inline fn Ladder.count_reached(self, bid: Amount) -> Size {
  claim if @is_searchable() { is_count(@losing_bids, bid, result) }

  level = (level_of(bid, precision) - @lowest_level).clamp(0, @level_starts.size - 1)
  var count: Size = @level_starts[level]
  proof if @is_searchable() and count > 0 and bid <= @losing_bids[count - 1] {
    levels_rise(bid, @losing_bids[count - 1], precision)
  }

  loop {
    invariant if @is_searchable() {
      count == 0 or (count <= @losing_bids.size and @losing_bids[count - 1] < bid)
    }

    look = @losing_bids[count..count + rungs_per_look]
    below = masks.bitmask_x16(rung => look[rung] < bid)
    proof if @is_searchable() { low_bits_count(below) }
    count += below.count_ones()
    if below.count_ones() < rungs_per_look { return count }
  }
}

// Returns the total of the first rungs, if there's enough left to pay for them all. It's also none
// if their chances add up to over 32 bits.
pub inline fn Ladder.total_within(self, count: Size, left: Amount) -> Total? {
  total = try @totals.get(count)
  if Int(total.price) <= left { total } else { none }
}

// Returns the lowest price that a bid per sale reaches, which has to reach a rung.
pub fn Ladder.cheapest_reached(self, bid: Amount) -> Amount {
  @bargains[@bargains.partition_point(bargain => bargain.losing_bid < bid) - 1].price
}

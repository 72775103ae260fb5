part of ladder

spec fn is_rising(rungs: [Int]) -> Bool {
  every j in 0..rungs.size {
    every i in 0..j { rungs[i] <= rungs[j] }
  }
}

// No level starts after a rung of its own, or of a higher level.
spec fn are_level_starts(starts: [u32], rungs: [Amount], lowest_level: Int) -> Bool {
  starts.size > 0 and starts[0] == 0 and every level, start in starts {
    start == 0
      or (start <= rungs.size and level_of(rungs[start - 1], precision) < lowest_level + level)
  }
}

// This many of the rungs are below the bid, if they're rising.
spec fn is_count(rungs: [Int], bid: Int, count: Int) -> Bool {
  0 <= count < rungs.size and bid <= rungs[count] and (count == 0 or rungs[count - 1] < bid)
}

spec fn is_total(total: Total, auctions: [Auction]) -> Bool {
  total.price == price_of(auctions) and total.chance_units == units_of(auctions)
}

spec fn are_totals(totals: [Total], rungs: [Int], auctions: [Auction], bid: Int) -> Bool {
  own = reached(auctions, bid)
  is_count(rungs, bid, own.size) and (own.size >= totals.size or is_total(totals[own.size], own))
}

// If the bid doesn't reach the next bargain, it reaches nothing that's cheaper than this one.
spec fn are_bargains(bargains: [Bargain], auctions: [Auction], bid: Int) -> Bool {
  every at, bargain in bargains {
    if at + 1 == bargains.size or bid <= bargains[at + 1].losing_bid {
      costs_at_least(auctions, bid, bargain.price)
    }
  }
}

spec fn are_cheapest_so_far(bargains: [Bargain], ranked: [Auction], done: Int) -> Bool {
  every at, bargain in bargains {
    every i, auction in ranked {
      if (if at + 1 == bargains.size {
        i < done
      } else {
        losing_bid_of(auction) < bargains[at + 1].losing_bid
      }) {
        bargain.price <= auction.price
      }
    }
  }
}

spec fn is_key(key: Int, auctions: [Auction]) -> Bool {
  0 <= key
    and key % positions < auctions.size
    and key / positions == losing_bid_of(auctions[key % positions])
    and key / positions < passed_over
}

spec fn auction_at(key: Int, auctions: [Auction]) -> Auction {
  auctions.get(key % positions) else Auction { second: 0, price: 0, sale_chance: 0 }
}

spec fn ranked_by(order: [Int], auctions: [Auction]) -> List<Auction> {
  order.map(key => auction_at(key, auctions))
}

// These are the auctions that any bid reaches, in order of their losing bids.
spec fn is_ranking(ranked: [Auction], auctions: [Auction]) -> Bool {
  is_permutation(ranked, reached(auctions, passed_over)) and every j in 0..ranked.size {
    every i in 0..j { losing_bid_of(ranked[i]) <= losing_bid_of(ranked[j]) }
  }
}

proof fn neighbors_rise(keys: [Int]) {
  require every i in 1..keys.size { keys[i - 1] <= keys[i] }
  claim is_rising(keys)
}

proof fn sorted_keys_rank(order: [Int], unsorted: [Int], auctions: [Auction]) {
  require is_permutation(order, unsorted), every i in 1..order.size { order[i - 1] <= order[i] }
  require every key in unsorted { is_key(key, auctions) }
  require ranked_by(unsorted, auctions) == reached(auctions, passed_over)
  claim every key in order { is_key(key, auctions) }
  claim is_ranking(ranked_by(order, auctions), auctions)

  neighbors_rise(order)
}

proof fn reached_twice(auctions: [Auction], bid: Int) {
  require bid <= passed_over
  claim reached(reached(auctions, passed_over), bid) == reached(auctions, bid)
}

proof fn reached_come_first(ranked: [Auction], bid: Int) {
  spec count = reached(ranked, bid).size

  require every j in 0..ranked.size {
    every i in 0..j { losing_bid_of(ranked[i]) <= losing_bid_of(ranked[j]) }
  }

  decreases ranked.size

  claim count <= ranked.size and reached(ranked, bid) == ranked[..count]
  claim every i, auction in ranked { (i < count) == (losing_bid_of(auction) < bid) }

  if ranked.size > 0 { reached_come_first(ranked[..ranked.size - 1], bid) }
}

proof fn totals_answer(
  totals: [Total],
  rungs: [Int],
  ranked: [Auction],
  auctions: [Auction],
  bid: Int,
) {
  require is_ranking(ranked, auctions),
    bid <= passed_over,
    totals.size <= ranked.size + 1,
    ranked.size < rungs.size
  require every i, losing_bid in rungs {
    losing_bid == if i < ranked.size { losing_bid_of(ranked[i]) } else { passed_over }
  }

  require every count, total in totals { is_total(total, ranked[..count]) }
  claim are_totals(totals, rungs, auctions, bid)

  reached_twice(auctions, bid)
  reached_come_first(ranked, bid)
  permutation_filter(
    ranked,
    reached(auctions, passed_over),
    auction => losing_bid_of(auction) < bid,
  )
}

proof fn prices_carry_over(
  ranked: [Auction],
  auctions: [Auction],
  bid: Int,
  least: Int,
  most: Int,
) {
  require is_permutation(ranked, reached(auctions, passed_over)), bid <= passed_over
  claim if costs_at_least(ranked, bid, least) { costs_at_least(auctions, bid, least) }
  claim if costs_at_most(ranked, most) { costs_at_most(auctions, most) }
}

proof fn bargains_answer(bargains: [Bargain], ranked: [Auction], auctions: [Auction], bid: Int) {
  require is_permutation(ranked, reached(auctions, passed_over)), bid <= passed_over
  require are_cheapest_so_far(bargains, ranked, ranked.size)
  claim are_bargains(bargains, auctions, bid)
}

// If a mask's bits are all at its low end, then its count says which they are.
proof fn low_bits_count(mask: u16) {
  require every k in 1..16 {
    if has_bit(mask, k) { has_bit(mask, k - 1) }
  }

  claim mask.count_ones() <= 16
    and every k in 0..16 { has_bit(mask, k) == (k < mask.count_ones()) } by bits
}

// What the ladder's methods return, in terms of the auctions that it describes.
pub proof fn answers(ladder: Ladder, auctions: [Auction], bid: Amount) {
  spec own = reached(auctions, bid)

  require ladder.describes(auctions)

  claim costs_at_least(auctions, passed_over, ladder.cheapest)
    and costs_at_most(auctions, ladder.dearest)
  claim if ladder.count_reached(bid) returns count { count == own.size }
  claim if ladder.cheapest_reached(bid) returns price { costs_at_least(auctions, bid, price) }
  claim every count in own.size..=own.size {
    every left: Amount {
      if ladder.total_within(count, left) is some(total) {
        is_total(total, own) and total.price <= left
      }
    }
  }
}

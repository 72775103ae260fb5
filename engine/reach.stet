// What a bid per sale reaches, in the terms that the proofs of the fast code use.

part proofs/reach

import ./hour { passed_over }
import ./market { Auction, units_per_sale }
import ./rules { Totals, cost_of_all, reaches, totals_of }

// The highest bid per sale that loses an auction, if that fits in a lane.
pub spec fn losing_bid_of(auction: Auction) -> Int {
  opaque

  claim 0 <= result <= passed_over
  claim result == passed_over or 0 < auction.price <= result + 1

  if auction.price == 0 or auction.sale_chance.units == 0 { return passed_over }
  min((auction.price * units_per_sale - 1) / auction.sale_chance.units, passed_over)
}

// A bid reaches the auctions that are free, and those whose losing bid is below it.
pub proof fn reaches_above_losing_bid(bid: Int, auction: Auction) {
  require 0 <= bid <= passed_over
  claim reaches(bid, auction) == (auction.price == 0 or losing_bid_of(auction) < bid)
}

pub spec fn are_losing_bids(losing_bids: [Int], auctions: [Auction]) -> Bool {
  auctions.size <= losing_bids.size
    and every at, auction in auctions { losing_bids[at] == losing_bid_of(auction) }
}

// The auctions that a bid reaches, apart from the free ones.
pub spec fn reached(auctions: [Auction], bid: Int) -> List<Auction> {
  auctions.filter(auction => losing_bid_of(auction) < bid)
}

pub spec fn none_reached(auctions: [Auction], from: Int, to: Int, bid: Int) -> Bool {
  0 <= from <= to <= auctions.size and every at in from..to { losing_bid_of(auctions[at]) >= bid }
}

pub spec fn price_of(auctions: [Auction]) -> Int { auctions.sum(auction => auction.price) }

pub spec fn units_of(auctions: [Auction]) -> Int {
  auctions.sum(auction => auction.sale_chance.units)
}

pub spec fn costs_at_least(auctions: [Auction], bid: Int, least: Int) -> Bool {
  every auction in auctions {
    if losing_bid_of(auction) < bid { auction.price >= least }
  }
}

pub spec fn costs_at_most(auctions: [Auction], most: Int) -> Bool {
  every auction in auctions {
    if losing_bid_of(auction) < passed_over { auction.price <= most }
  }
}

pub spec fn free_in(auctions: [Auction]) -> List<Auction> {
  auctions.filter(auction => auction.price == 0)
}

// The bids of one period, the money that it may spend, and the reserve that it may not.
pub spec data Terms { bid: Int, highest_bid: Int, left: Int, locked: Int }

pub spec fn Terms.fit(self) -> Bool {
  0 <= @bid <= @highest_bid <= passed_over and @left >= 0 and @locked >= 0
}

// What comes of the auctions in `from..to` that cost something, and that the highest bid reaches.
pub spec fn contested(auctions: [Auction], from: Int, to: Int, terms: Terms) -> Totals {
  opaque

  decreases to - from
  claim 0 <= result.spent <= max(terms.left, 0) and result.too_expensive == 0
  claim 0 <= result.sales_units <= max(to - from, 0) * units_per_sale
  claim if to <= from { result == Totals {} }

  if to <= from { return Totals {} }
  before = contested(auctions, from, to - 1, terms)
  last = auctions.get(to - 1) else return before
  before.plus(contest_for(last, terms, terms.left - before.spent))
}

pub spec fn contest_for(auction: Auction, terms: Terms, left: Int) -> Totals {
  if losing_bid_of(auction) >= terms.highest_bid {
    Totals {}
  } else if auction.price > left {
    if auction.price > left + terms.locked {
      Totals { out_of_budget: 1 }
    } else {
      Totals { reserved: 1 }
    }
  } else if losing_bid_of(auction) >= terms.bid {
    Totals { held_back: 1 }
  } else {
    Totals { spent: auction.price, sales_units: auction.sale_chance.units, won: 1 }
  }
}

// Adds the rest of the auctions to the contested ones. They're either free or too expensive.
pub spec fn with_the_rest(own: Totals, auctions: [Auction]) -> Totals {
  free = free_in(auctions)
  own.plus(Totals {
    sales_units: units_of(free),
    won: free.size,
    too_expensive: auctions.size
      - free.size
      - own.won
      - own.out_of_budget
      - own.reserved
      - own.held_back,
  })
}

// What a bid per sale reaches, in the terms that the proofs of the fast code use.

import ./hour { passed_over }
import ./market { Auction, units_per_sale }
import ./rules { reaches }

// The highest bid per sale that loses an auction, if that fits in a lane.
pub spec fn losing_bid_of(auction: Auction) -> Int {
  opaque

  claim 0 <= result <= passed_over
  claim result == passed_over or 0 < auction.price <= result + 1

  if auction.price == 0 or auction.sale_chance.units == 0 { return passed_over }
  min((auction.price * units_per_sale - 1) / auction.sale_chance.units, passed_over)
}

// A bid reaches the auctions that are free, and those whose losing bid is below it.
pub proof fn reaches_above_losing_bid(bid: Int, auction: Auction) {
  require 0 <= bid <= passed_over
  claim reaches(bid, auction) == (auction.price == 0 or losing_bid_of(auction) < bid)

  unfold losing_bid_of(auction)
}

pub spec fn are_losing_bids(losing_bids: [Int], auctions: [Auction]) -> Bool {
  auctions.size <= losing_bids.size
    and every at, auction in auctions { losing_bids[at] == losing_bid_of(auction) }
}

// The auctions that a bid reaches, apart from the free ones.
pub spec fn reached(auctions: [Auction], bid: Int) -> List<Auction> {
  auctions.filter(auction => losing_bid_of(auction) < bid)
}

pub spec fn price_of(auctions: [Auction]) -> Int { auctions.sum(auction => auction.price) }

pub spec fn units_of(auctions: [Auction]) -> Int {
  auctions.sum(auction => auction.sale_chance.units)
}

pub spec fn costs_at_least(auctions: [Auction], bid: Int, least: Int) -> Bool {
  every auction in auctions {
    if losing_bid_of(auction) < bid { auction.price >= least }
  }
}

pub spec fn costs_at_most(auctions: [Auction], most: Int) -> Bool {
  every auction in auctions {
    if losing_bid_of(auction) < passed_over { auction.price <= most }
  }
}

pub spec fn free_in(auctions: [Auction]) -> List<Auction> {
  auctions.filter(auction => auction.price == 0)
}

part of reach

pub proof fn contested_and_the_rest(auctions: [Auction], from: Int, to: Int, terms: Terms) {
  require terms.fit(), 0 <= from <= to <= auctions.size
  decreases to - from
  claim totals_of(auctions[from..to], terms.bid, terms.highest_bid, terms.left, terms.locked)
    == with_the_rest(contested(auctions, from, to, terms), auctions[from..to])

  if from < to {
    contested_and_the_rest(auctions, from, to - 1, terms)
    reaches_above_losing_bid(terms.bid, auctions[to - 1])
  }
}

pub proof fn one_more(auctions: [Auction], from: Int, at: Int, terms: Terms) {
  spec before = contested(auctions, from, at, terms)

  require 0 <= from <= at < auctions.size

  claim contested(auctions, from, at + 1, terms)
    == before.plus(contest_for(auctions[at], terms, terms.left - before.spent))
}

// Nothing comes of auctions that the highest bid doesn't reach.
pub proof fn out_of_reach(auctions: [Auction], from: Int, gap: Int, to: Int, terms: Terms) {
  require 0 <= from <= gap, none_reached(auctions, gap, to, terms.highest_bid)
  decreases to - gap
  claim contested(auctions, from, to, terms) == contested(auctions, from, gap, terms)

  if gap < to { out_of_reach(auctions, from, gap, to - 1, terms) }
}

// A bid that can pay for all that it reaches wins all that it reaches.
pub proof fn all_affordable(auctions: [Auction], from: Int, to: Int, terms: Terms, dearest: Int) {
  spec wins = reached(auctions[from..to], terms.bid)
  spec own = contested(auctions, from, to, terms)

  require terms.fit(), 0 <= from <= to <= auctions.size, price_of(wins) <= terms.left
  decreases to - from

  claim own.spent == price_of(wins) and own.sales_units == units_of(wins) and own.won == wins.size
  claim own.won + own.out_of_budget + own.reserved + own.held_back
    == reached(auctions[from..to], terms.highest_bid).size
  claim if costs_at_most(auctions[from..to], dearest) and price_of(wins) + dearest <= terms.left {
    own.out_of_budget == 0 and own.reserved == 0
  }

  if from < to {
    prove auctions[from..to] == auctions[from..to - 1] + [auctions[to - 1]]
    all_affordable(auctions, from, to - 1, terms, dearest)
    one_more(auctions, from, to - 1, terms)
  }
}

pub proof fn none_affordable(auctions: [Auction], from: Int, to: Int, terms: Terms) {
  require terms.fit(), 0 <= from <= to <= auctions.size
  require costs_at_least(auctions[from..to], terms.highest_bid, terms.left + terms.locked + 1)
  decreases to - from
  claim contested(auctions, from, to, terms)
    == Totals { out_of_budget: reached(auctions[from..to], terms.highest_bid).size }

  if from < to { none_affordable(auctions, from, to - 1, terms) }
}

pub proof fn all_reserved(auctions: [Auction], from: Int, to: Int, terms: Terms) {
  require terms.fit(), 0 <= from <= to <= auctions.size
  require costs_at_least(auctions[from..to], terms.highest_bid, terms.left + 1)
  require costs_at_most(auctions[from..to], terms.left + terms.locked)
  decreases to - from
  claim contested(auctions, from, to, terms)
    == Totals { reserved: reached(auctions[from..to], terms.highest_bid).size }

  if from < to { all_reserved(auctions, from, to - 1, terms) }
}

pub proof fn reached_joins(auctions: [Auction], from: Int, middle: Int, to: Int, bid: Int) {
  require 0 <= from <= middle <= to <= auctions.size
  claim reached(auctions[from..to], bid)
    == reached(auctions[from..middle], bid) + reached(auctions[middle..to], bid)
}

pub proof fn reached_skips(auctions: [Auction], from: Int, gap: Int, to: Int, bid: Int) {
  require 0 <= from <= gap, none_reached(auctions, gap, to, bid)
  claim reached(auctions[from..to], bid) == reached(auctions[from..gap], bid)
}

pub proof fn each_is_counted(auctions: [Auction], from: Int, to: Int, terms: Terms) {
  spec own = contested(auctions, from, to, terms)

  require 0 <= from <= to <= auctions.size
  decreases to - from

  claim own.won + own.out_of_budget + own.reserved + own.held_back
    == reached(auctions[from..to], terms.highest_bid).size

  if from < to { each_is_counted(auctions, from, to - 1, terms) }
}

// What a bid wins doesn't depend on the highest bid or the reserve that's locked, which only give a
// miss its reason.
pub proof fn highest_is_ignored(
  auctions: [Auction],
  bid: Int,
  highest_bid: Int,
  left: Int,
  locked: Int,
) {
  decreases auctions.size
  claim totals_of(auctions, bid, highest_bid, left, locked).spent
    == totals_of(auctions, bid, bid, left, 0).spent
  claim totals_of(auctions, bid, highest_bid, left, locked).sales_units
    == totals_of(auctions, bid, bid, left, 0).sales_units

  if auctions.size > 0 {
    highest_is_ignored(auctions[..auctions.size - 1], bid, highest_bid, left, locked)
  }
}

// Nothing is won in auctions that are each out of reach, or dearer than what's left.
pub proof fn nothing_won(auctions: [Auction], from: Int, gap: Int, to: Int, terms: Terms) {
  spec before = contested(auctions, from, gap, terms)

  require 0 <= from <= gap <= to <= auctions.size
  require every at in gap..to {
    losing_bid_of(auctions[at]) >= terms.bid or auctions[at].price > terms.left - before.spent
  }

  decreases to - gap

  claim contested(auctions, from, to, terms).spent == before.spent
  claim contested(auctions, from, to, terms).sales_units == before.sales_units

  if gap < to { nothing_won(auctions, from, gap, to - 1, terms) }
}

pub proof fn contested_joins(auctions: [Auction], from: Int, middle: Int, to: Int, terms: Terms) {
  spec first = contested(auctions, from, middle, terms)
  spec later = Terms { ..terms, left: terms.left - first.spent }

  require 0 <= from <= middle <= to <= auctions.size
  decreases to - middle

  claim contested(auctions, from, to, terms) == first.plus(contested(auctions, middle, to, later))

  if middle < to { contested_joins(auctions, from, middle, to - 1, terms) }
}

pub proof fn lower_bids_cost_less(auctions: [Auction], top: Int) {
  require top <= passed_over
  decreases auctions.size
  claim every bid in 0..=top {
    cost_of_all(auctions, bid) <= price_of(reached(auctions, top))
  }

  if auctions.last() is some(last) {
    rest = auctions[..auctions.size - 1]
    lower_bids_cost_less(rest, top)
    prove every bid in 0..=top {
      cost_of_all(auctions, bid) <= price_of(reached(auctions, top))
    } by {
      reaches_above_losing_bid(bid, last)
    }
  }
}

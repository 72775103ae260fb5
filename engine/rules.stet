// The rules of a replay, as README.md gives them, in terms that only proofs use. The plain replay
// and the fast ones are each proved to follow them, so nothing here may call any of those.

part proofs/rules

import ./market { Auction, Day, Merchant, hours_per_day, units_per_sale }
import ./plan { due, fee_is_due_last, reviews_per_day, reviews_per_hour, seconds_per_review }
import ./strategy { Strategy }

// A Tally whose numbers have no limits.
pub spec data Totals {
  spent: Int = 0,
  sales_units: Int = 0,
  won: Int = 0,
  too_expensive: Int = 0,
  out_of_budget: Int = 0,
  reserved: Int = 0,
  held_back: Int = 0,
}

pub spec fn Totals.plus(self, other: Totals) -> Totals {
  Totals {
    spent: @spent + other.spent,
    sales_units: @sales_units + other.sales_units,
    won: @won + other.won,
    too_expensive: @too_expensive + other.too_expensive,
    out_of_budget: @out_of_budget + other.out_of_budget,
    reserved: @reserved + other.reserved,
    held_back: @held_back + other.held_back,
  }
}

pub spec fn Totals.minus(self, other: Totals) -> Totals {
  Totals {
    spent: @spent - other.spent,
    sales_units: @sales_units - other.sales_units,
    won: @won - other.won,
    too_expensive: @too_expensive - other.too_expensive,
    out_of_budget: @out_of_budget - other.out_of_budget,
    reserved: @reserved - other.reserved,
    held_back: @held_back - other.held_back,
  }
}

pub spec fn Totals.are_counts(self) -> Bool {
  @spent >= 0
    and @sales_units >= 0
    and @won >= 0
    and @too_expensive >= 0
    and @out_of_budget >= 0
    and @reserved >= 0
    and @held_back >= 0
}

pub spec fn Totals.profit(self, profit_per_item: Int) -> Int {
  @sales_units * profit_per_item / units_per_sale - @spent
}

// A bid per sale, times the chance of a sale, comes to the competing price or more.
pub spec fn reaches(bid: Int, auction: Auction) -> Bool {
  auction.price * units_per_sale <= bid * auction.sale_chance.units
}

// What it would cost to win every auction that a bid per sale reaches.
pub spec fn cost_of_all(auctions: [Auction], bid: Int) -> Int {
  auctions.filter(auction => reaches(bid, auction)).sum(auction => auction.price)
}

// The merchant could pay for all of those and the fee, and leave the reserve until the evening.
pub spec fn lasts(bid: Int, auctions: [Auction], merchant: Merchant) -> Bool {
  Merchant { budget, reserve, evening_hour, daily_fee, .. } = merchant
  daytime = auctions[..start_of(auctions, evening_hour * reviews_per_hour)]
  cost_of_all(auctions, bid) <= budget - daily_fee
    and cost_of_all(daytime, bid) <= max(budget - daily_fee - reserve, 0)
}

// The most that the auctions can have cost, from a review until the next one. They always leave the
// fee, and before the evening they leave the reserve too, as far as the budget goes.
pub spec fn limit_at(merchant: Merchant, review: Int) -> Int {
  Merchant { budget, reserve, evening_hour, daily_fee, .. } = merchant
  max(budget - daily_fee - if review < evening_hour * reviews_per_hour { reserve } else { 0 }, 0)
}

// How much more they can cost once the evening has come.
pub spec fn locked_at(merchant: Merchant, review: Int) -> Int {
  merchant.budget - merchant.daily_fee - limit_at(merchant, review)
}

// What has been charged by a review, apart from auctions. The fee comes as the day ends.
pub spec fn fee_by(merchant: Merchant, review: Int) -> Int {
  if review < reviews_per_day { 0 } else { merchant.daily_fee }
}

// A merchant's *twin* has no fee, and a budget that's smaller by that much. Its reserve is the
// merchant's, or all of that budget if that's less.
pub spec fn is_twin(twin: Merchant, merchant: Merchant) -> Bool {
  twin.daily_fee == 0
    and twin.budget == merchant.budget - merchant.daily_fee
    and twin.reserve == min(merchant.reserve, twin.budget)
    and twin.profit_per_item == merchant.profit_per_item
    and twin.evening_hour == merchant.evening_hour
}

// What's left for auctions is in two parts. `left` may be spent now, and `locked` may not.
pub spec fn outcome_of(
  auction: Auction,
  bid: Int,
  highest_bid: Int,
  left: Int,
  locked: Int,
) -> Totals {
  if reaches(bid, auction) and auction.price <= left {
    Totals { spent: auction.price, sales_units: auction.sale_chance.units, won: 1 }
  } else if not reaches(highest_bid, auction) {
    Totals { too_expensive: 1 }
  } else if auction.price > left + locked {
    Totals { out_of_budget: 1 }
  } else if auction.price > left {
    Totals { reserved: 1 }
  } else {
    Totals { held_back: 1 }
  }
}

// What comes of some auctions that have no review between them.
pub spec fn totals_of(
  auctions: [Auction],
  bid: Int,
  highest_bid: Int,
  left: Int,
  locked: Int,
) -> Totals {
  claim result.spent <= max(left, 0) and result.are_counts()

  last = auctions.last() else return Totals {}
  before = totals_of(auctions[..auctions.size - 1], bid, highest_bid, left, locked)
  before.plus(outcome_of(last, bid, highest_bid, left - before.spent, locked))
}

// The bid per sale after a review, at which spending is this far behind plan.
pub spec fn reviewed(bid: Int, step: Int, highest_bid: Int, behind: Int) -> Int {
  if behind > 0 {
    min(bid + step, highest_bid)
  } else if behind < 0 {
    max(bid - step, 0)
  } else {
    bid
  }
}

// Where the auctions from a review on begin, if they're in time order.
pub spec fn start_of(auctions: [Auction], review: Int) -> Int {
  opaque

  claim 0 <= result <= auctions.size

  auctions.count(auction => auction.second < review * seconds_per_review)
}

// The auctions from a review until the next one.
pub spec fn period_of(auctions: [Auction], review: Int) -> [Auction] {
  start = start_of(auctions, review)
  auctions[start..max(start, start_of(auctions, review + 1))]
}

// One strategy's day.
pub spec data Run { auctions: List<Auction>, merchant: Merchant, strategy: Strategy }

pub spec data Standing { bid: Int, totals: Totals }

// How things stand just before a review. The totals are of the auctions alone.
pub spec fn Run.before(self, review: Int) -> Standing {
  decreases review
  claim 0 <= result.bid <= @strategy.highest_bid
  claim 0 <= result.totals.spent <= limit_at(@merchant, review - 1)
    and result.totals.sales_units >= 0

  if review <= 0 {
    return Standing { bid: @strategy.opening_bid, totals: Totals {} }
  }

  last = @before(review - 1)
  behind = due(@strategy.plan, review - 1, @merchant) - last.totals.spent
  bid = reviewed(last.bid, @strategy.step, @strategy.highest_bid, behind)
  (left, locked) =
    (limit_at(@merchant, review - 1) - last.totals.spent, locked_at(@merchant, review - 1))
  own = totals_of(period_of(@auctions, review - 1), bid, @strategy.highest_bid, left, locked)
  Standing { bid, totals: last.totals.plus(own) }
}

pub spec fn Run.of(day: Day, merchant: Merchant, strategy: Strategy) -> Run {
  Run { auctions: day.auctions, merchant, strategy }
}

// The totals of the first hours, with the fee if that's all of them.
pub spec fn Run.after(self, hours: Int) -> Totals {
  review = hours * reviews_per_hour
  @before(review).totals.plus(Totals { spent: fee_by(@merchant, review) })
}

// What the day's won auctions are expected to earn, less what they cost, before any fee.
pub spec fn gain_before_fee(day: Day, merchant: Merchant, strategy: Strategy) -> Int {
  Run.of(day, merchant, strategy).before(reviews_per_day).totals.profit(merchant.profit_per_item)
}

// The sum of the gaps between what's spent and what's due, at the end of each of the first hours.
pub spec fn Run.drift(self, hours: Int) -> Int {
  decreases hours

  if hours <= 0 { return 0 }
  review = hours * reviews_per_hour
  @drift(hours - 1) + (@after(hours).spent - due(@strategy.plan, review, @merchant)).abs()
}

// The bid per sale in an auction, which is the one that the last review left.
pub spec fn Run.bid_in(self, auction: Auction) -> Int {
  @before(auction.second / seconds_per_review + 1).bid
}

// The totals of the first `count` auctions.
pub spec fn Run.up_to(self, count: Int) -> Totals {
  decreases count

  auction = @auctions.get(count - 1) else return Totals {}
  before = @up_to(count - 1)
  before.plus(@outcome_in(auction, before.spent))
}

// What comes of an auction, after this much has been spent.
pub spec fn Run.outcome_in(self, auction: Auction, spent: Int) -> Totals {
  review = auction.second / seconds_per_review
  (left, locked) = (limit_at(@merchant, review) - spent, locked_at(@merchant, review))
  outcome_of(auction, @bid_in(auction), @strategy.highest_bid, left, locked)
}

pub spec fn in_order(auctions: [Auction]) -> Bool {
  every i in 1..auctions.size { auctions[i - 1].second <= auctions[i].second }
}

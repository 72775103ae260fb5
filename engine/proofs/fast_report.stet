part of fast_report

spec fn Bidder.terms(self) -> Terms {
  Terms { bid: @bid, highest_bid: @highest_bid, left: @left, locked: @locked }
}

spec fn Bidder.is_at(self, run: Run, review: Int) -> Bool {
  @bid == run.before(review).bid
    and @highest_bid == run.strategy.highest_bid
    and @left + @locked
      == run.merchant.budget - run.merchant.daily_fee - run.before(review).totals.spent
}

spec fn Counts.totals(self, spent: Int) -> Totals {
  Totals {
    spent,
    sales_units: @chance_units,
    won: @won,
    out_of_budget: @out_of_budget,
    reserved: @reserved,
    held_back: @reached - @won - @out_of_budget - @reserved,
  }
}

// The bidder has paid for these totals and they've been counted, and nothing else has changed.
spec fn has_counted(was: Bidder, now: Bidder, before: Counts, after: Counts, own: Totals) -> Bool {
  now.bid == was.bid
    and now.highest_bid == was.highest_bid
    and now.locked == was.locked
    and after.totals(was.left - now.left) == before.totals(0).plus(own)
}

proof fn period_passes(
  run: Run,
  hour: Hour,
  auctions: [Auction],
  number: Int,
  period: Int,
  terms: Terms,
) {
  spec review = number * reviews_per_hour + period
  spec before = run.before(review)
  spec from = hour.period_starts[period]
  spec to = hour.period_starts[period + 1]

  require number >= 0, 0 <= period < reviews_per_hour, hour.is_part_of(run.auctions, number)
  require auctions == run.auctions[hour.start..hour.start + hour.size()]
  require terms.fit(),
    terms.highest_bid == run.strategy.highest_bid,
    terms.left == limit_at(run.merchant, review) - before.totals.spent,
    terms.locked == locked_at(run.merchant, review)
  require terms.bid == run.before(review + 1).bid

  claim run.before(review + 1).totals
    == before.totals.plus(with_the_rest(contested(auctions, from, to, terms), auctions[from..to]))

  contested_and_the_rest(auctions, from, to, terms)
}

proof fn rest_joins(first: Totals, second: Totals, auctions: [Auction], middle: Int, end: Int) {
  require 0 <= middle <= end <= auctions.size
  claim with_the_rest(first.plus(second), auctions[..end])
    == with_the_rest(first, auctions[..middle]).plus(with_the_rest(second, auctions[middle..end]))
}

spec fn reaches_as_much(low: Int, high: Int, auctions: [Auction]) -> Bool {
  every auction in auctions { reaches(low, auction) or not reaches(high, auction) }
}

proof fn none_too_expensive(run: Run, count: Int) {
  require 0 <= count <= run.auctions.size
  decreases count
  claim run.up_to(count).too_expensive >= 0
  claim if run.up_to(count).too_expensive == 0 {
    every at in 0..count { reaches(run.strategy.highest_bid, run.auctions[at]) }
  }

  if count > 0 { none_too_expensive(run, count - 1) }
}

proof fn cap_is_ignored(run: Run, capped: Run, review: Int) {
  spec own = run.strategy
  spec cap = capped.strategy.highest_bid

  require 0 <= review <= reviews_per_day
  require own.opening_bid + own.step * reviews_per_day <= cap <= own.highest_bid
  require capped == Run { ..run, strategy: Strategy { ..own, highest_bid: cap } }
  require reaches_as_much(cap, own.highest_bid, run.auctions)
  decreases review

  claim run.before(review) == capped.before(review)

  if review > 0 {
    last = review - 1
    cap_is_ignored(run, capped, last)
    bid_is_reachable(run, last)
    same_totals(
      period_of(run.auctions, last),
      run.before(review).bid,
      cap,
      own.highest_bid,
      limit_at(run.merchant, last) - run.before(last).totals.spent,
      locked_at(run.merchant, last),
    )
  }
}

proof fn same_totals(auctions: [Auction], bid: Int, low: Int, high: Int, left: Int, locked: Int) {
  require low <= high, reaches_as_much(low, high, auctions)
  decreases auctions.size
  claim totals_of(auctions, bid, low, left, locked) == totals_of(auctions, bid, high, left, locked)

  if auctions.size > 0 {
    same_totals(auctions[..auctions.size - 1], bid, low, high, left, locked)
  }
}

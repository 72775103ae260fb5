part of rules

// A review splits the auctions into those that are earlier and the rest.
pub proof fn review_splits(auctions: [Auction], review: Int) {
  require in_order(auctions)
  decreases auctions.size
  claim every at, auction in auctions {
    (at < start_of(auctions, review)) == (auction.second < review * seconds_per_review)
  }

  if auctions.size > 0 {
    rest = auctions[..auctions.size - 1]
    review_splits(rest, review)
  }
}

pub proof fn starts_rise(auctions: [Auction], early: Int, late: Int) {
  require in_order(auctions), early <= late
  claim start_of(auctions, early) <= start_of(auctions, late)
  claim if early <= 0 { start_of(auctions, early) == 0 }
  claim if late >= reviews_per_day { start_of(auctions, late) == auctions.size }
}

// Going an auction at a time comes to the same as going a period at a time.
pub proof fn totals_at_review(run: Run, review: Int) {
  require in_order(run.auctions), review >= 0
  decreases review
  claim run.up_to(start_of(run.auctions, review)) == run.before(review).totals

  if review > 0 {
    totals_at_review(run, review - 1)
    totals_in_period(run, review - 1, start_of(run.auctions, review))
  }
}

proof fn totals_in_period(run: Run, review: Int, end: Int) {
  spec start = start_of(run.auctions, review)
  spec before = run.up_to(start)

  require in_order(run.auctions), start <= end <= start_of(run.auctions, review + 1)
  decreases end - start

  claim run.up_to(end) == before.plus(
    totals_of(
      run.auctions[start..end],
      run.before(review + 1).bid,
      run.strategy.highest_bid,
      limit_at(run.merchant, review) - before.spent,
      locked_at(run.merchant, review),
    )
  )

  if start < end {
    totals_in_period(run, review, end - 1)
    review_splits(run.auctions, review)
    review_splits(run.auctions, review + 1)
  }
}

// Each auction is counted once, and none that's won costs more than the highest bid comes to.
pub proof fn totals_are_fair(run: Run, count: Int) {
  spec totals = run.up_to(count)

  require 0 <= count <= run.auctions.size
  decreases count

  claim totals.won
      + totals.too_expensive
      + totals.out_of_budget
      + totals.reserved
      + totals.held_back
    == count
  claim totals.spent * units_per_sale <= run.strategy.highest_bid * totals.sales_units

  if count > 0 { totals_are_fair(run, count - 1) }
}

pub proof fn totals_grow(run: Run, early: Int, late: Int) {
  require 0 <= early <= late
  decreases late - early
  claim run.before(late).totals.minus(run.before(early).totals).are_counts()

  if early < late { totals_grow(run, early, late - 1) }
}

spec fn is_twin_run(twin: Run, run: Run) -> Bool {
  is_twin(twin.merchant, run.merchant) and twin == Run { ..run, merchant: twin.merchant }
}

pub proof fn twins_stand_alike(run: Run, twin: Run, review: Int) {
  require is_twin_run(twin, run), review <= reviews_per_day
  decreases review
  claim run.before(review) == twin.before(review)

  if review > 0 {
    twins_stand_alike(run, twin, review - 1)

    // The fee isn't due at any review that moves the bid.
    fee_is_due_last(run.strategy.plan, review - 1, run.merchant, twin.merchant)
  }
}

pub proof fn twins_count_alike(run: Run, twin: Run, count: Int) {
  require is_twin_run(twin, run)
  decreases count
  claim run.up_to(count) == twin.up_to(count)

  if run.auctions.get(count - 1) is some(auction) {
    twins_count_alike(run, twin, count - 1)
    twins_stand_alike(run, twin, auction.second / seconds_per_review + 1)
  }
}

pub proof fn twins_drift_alike(run: Run, twin: Run, hours: Int) {
  require is_twin_run(twin, run), hours <= hours_per_day
  decreases hours
  claim run.drift(hours) == twin.drift(hours)

  if hours > 0 {
    twins_drift_alike(run, twin, hours - 1)

    // Their auctions have cost the same by the end of this hour.
    twins_stand_alike(run, twin, hours * reviews_per_hour)

    // The fee falls due just as it's charged, so it leaves the gap as it was.
    fee_is_due_last(run.strategy.plan, hours * reviews_per_hour, run.merchant, twin.merchant)
  }
}

// A strategy that stays within a lasting bid can always pay for an auction that it reaches.
pub proof fn never_runs_short(run: Run, count: Int, bid: Int) {
  spec totals = run.up_to(count)

  require in_order(run.auctions), 0 <= count <= run.auctions.size
  require run.strategy.highest_bid <= bid, lasts(bid, run.auctions, run.merchant)
  decreases count

  claim totals.out_of_budget == 0 and totals.reserved == 0
  claim totals.spent <= cost_of_all(run.auctions[..count], bid)

  if count > 0 {
    never_runs_short(run, count - 1, bid)
    evening = run.merchant.evening_hour * reviews_per_hour
    review_splits(run.auctions, evening)
    start = start_of(run.auctions, evening)
    costs_rise(run.auctions, count, if count <= start { start } else { run.auctions.size }, bid)
    prove run.auctions[..count] == run.auctions[..count - 1] + [run.auctions[count - 1]]
  }
}

proof fn costs_rise(auctions: [Auction], early: Int, late: Int, bid: Int) {
  require 0 <= early <= late <= auctions.size
  claim cost_of_all(auctions[..early], bid) <= cost_of_all(auctions[..late], bid)
}

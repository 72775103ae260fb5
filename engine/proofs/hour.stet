part of hour

proof fn start_is_found(auctions: [Auction], review: Int, start: Int) {
  require in_order(auctions), is_near(auctions, review * seconds_per_review, start, 0)
  claim start == start_of(auctions, review)
}

// Searching an hour's auctions finds the same starts as searching the whole day's.
proof fn periods_are_found(day: [Auction], hour: Int, period_starts: [Int]) {
  spec first = start_of(day, hour * reviews_per_hour)
  spec end = start_of(day, (hour + 1) * reviews_per_hour)

  require in_order(day), first <= end, period_starts.size == reviews_per_hour + 1
  require every period, start in period_starts {
    is_near(day[first..end], hour * seconds_per_hour + period * seconds_per_review, start, 0)
  }

  claim every period, start in period_starts {
    first + start == start_of(day, hour * reviews_per_hour + period)
  }

  claim every period in 0..reviews_per_hour { period_starts[period] <= period_starts[period + 1] }

  review_splits(day, hour * reviews_per_hour)
  review_splits(day, (hour + 1) * reviews_per_hour)
  prove every period, start in period_starts {
    first + start == start_of(day, hour * reviews_per_hour + period)
  } by {
    start_is_found(day, hour * reviews_per_hour + period, first + start)
  }
}

part of ordering

spec fn second_in(key: u32) -> Int { key / short_log }
spec fn low_digit(key: u32) -> Int { key / short_log % 256 }
spec fn high_digit(key: u32) -> Int { key / short_log / 256 }

spec fn key_at(log: [Auction], at: Int) -> u32 {
  auction = log.get(at) else return 0
  u32(auction.second * short_log + at % short_log)
}

spec fn is_key(key: u32, log: [Auction]) -> Bool {
  key % short_log < log.size and log[key % short_log].second == second_in(key)
}

spec fn auction_for(key: u32, log: [Auction]) -> Auction {
  log.get(key % short_log) else Auction { second: 0, price: 0, sale_chance: 0 }
}

proof fn counts_carry_over(half_sorted: [u32], listed: [u32], counts: [Int], log: [Auction]) {
  require have_same_buckets(half_sorted, listed, low_digit, 256),
    are_counts(counts, listed, high_digit)
  require counts.size == high_digits, every key in listed { is_key(key, log) }
  claim are_counts(counts, half_sorted, high_digit) and fit(half_sorted, high_digit, high_digits)

  nothing_is_lost(half_sorted, listed, low_digit, 256)
  prove every bucket, count in counts {
    count == in_bucket(half_sorted, high_digit, bucket).size
  } by {
    permutation_filter(half_sorted, listed, key => high_digit(key) == bucket)
  }
}

proof fn keys_of_a_second(auctions: [Auction], keys: [u32], log: [Auction], second: Int) {
  require auctions.size == keys.size,
    every at, key in keys { is_key(key, log) and auctions[at] == auction_for(key, log) }
  decreases keys.size
  claim auctions.filter(auction => auction.second == second)
    == in_bucket(keys, second_in, second).map(key => auction_for(key, log))

  if keys.size > 0 {
    keys_of_a_second(auctions[..keys.size - 1], keys[..keys.size - 1], log, second)
  }
}

// Neither pass changes the order within a second, since such keys have the same digits.
proof fn keys_give_auctions(
  sorted: [Auction],
  keys: [u32],
  half_sorted: [u32],
  listed: [u32],
  log: [Auction],
) {
  require have_same_buckets(half_sorted, listed, low_digit, 256),
    have_same_buckets(keys, half_sorted, high_digit, high_digits)
  require listed.size == log.size,
    every at, key in listed { is_key(key, log) and key % short_log == at }
  require sorted.size == keys.size, every at, key in keys { sorted[at] == auction_for(key, log) }
  claim has_same_seconds(sorted, log)
  claim every at, key in keys { sorted[at].second == second_in(key) }

  nothing_is_lost(half_sorted, listed, low_digit, 256)
  nothing_is_lost(keys, half_sorted, high_digit, high_digits)
  permutation_all(half_sorted, listed, key => is_key(key, log))
  prove every second: SecondOfDay {
    sorted.filter(auction => auction.second == second)
      == log.filter(auction => auction.second == second)
  } by {
    finer_bucket(listed, low_digit, second % 256, second_in, second)
    finer_bucket(half_sorted, low_digit, second % 256, second_in, second)
    finer_bucket(half_sorted, high_digit, second / 256, second_in, second)
    finer_bucket(keys, high_digit, second / 256, second_in, second)
    keys_of_a_second(sorted, keys, log, second)
    keys_of_a_second(log, listed, log, second)
  }
}

// The second pass leaves the keys that share a high digit in order of the low one.
proof fn both_digits_rise(keys: [u32], half_sorted: [u32]) {
  require is_sorted_by(half_sorted, low_digit), is_sorted_by(keys, high_digit)
  require have_same_buckets(keys, half_sorted, high_digit, high_digits)
  claim every at in 1..keys.size { second_in(keys[at - 1]) <= second_in(keys[at]) } by {
    if high_digit(keys[at - 1]) == high_digit(keys[at]) {
      bucket_stays_sorted(half_sorted, high_digit, high_digit(keys[at]), low_digit)
    }
  }
}

spec fn second_of(auction: Auction) -> Int { auction.second }
spec fn period_of(auction: Auction) -> Int { auction.second / seconds_per_review }
spec fn lateness(auction: Auction) -> Int { auction.second % seconds_per_review }

spec fn Piece.has_at(self, at: Int, auction: Auction) -> Bool {
  0 <= at < min(@seconds_late.size, @prices_and_chances.size)
    and @seconds_late[at] == lateness(auction)
    and @prices_and_chances[at] == auction.price * chance_span + auction.sale_chance.units
}

spec fn Piece.has_period(self, period: Int) -> Bool {
  require 0 <= period < reviews_per_day

  own = in_bucket(@source, period_of, period)
  @starts[period + 1] == @starts[period] + own.size
    and every at, auction in own { @has_at(@starts[period] + at, auction) }
}

spec fn Piece.is_packed(self) -> Bool {
  opaque

  (every period, start in @starts { start == bucket_start(@source, period_of, period) })
    and every period in 0..reviews_per_day { @has_period(period) }
}

spec fn sources(pieces: [Piece]) -> List<Auction> { pieces.flat_map(piece => piece.source) }

proof fn sources_are_chunks(pieces: [Piece], chunks: [[Auction]]) {
  require pieces.size == chunks.size, every at, piece in pieces { piece.source == chunks[at] }
  decreases pieces.size
  claim sources(pieces) == chunks.flat_map(chunk => chunk)

  if pieces.size > 0 {
    sources_are_chunks(pieces[..pieces.size - 1], chunks[..pieces.size - 1])
  }
}

proof fn starts_add_up(pieces: [Piece], period: Int) {
  require 0 <= period <= reviews_per_day, every piece in pieces { piece.is_packed() }
  decreases pieces.size
  claim pieces.sum(piece => piece.starts[period])
    == bucket_start(sources(pieces), period_of, period)

  if pieces.last() is some(last) { starts_add_up(pieces[..pieces.size - 1], period) }
}

// A piece's share of a period comes straight after those of the pieces before it.
proof fn piece_follows(pieces: [Piece], number: Int, period: Int) {
  spec piece = pieces[number]
  spec own = in_bucket(sources(pieces), period_of, period)
  spec earlier = in_bucket(sources(pieces[..number]), period_of, period)
  spec so_far = in_bucket(sources(pieces[..number + 1]), period_of, period)

  require 0 <= number < pieces.size, 0 <= period < reviews_per_day, piece.is_packed()

  claim earlier.size <= so_far.size <= own.size
    and own[..earlier.size] == earlier
    and own[..so_far.size] == so_far
  claim so_far.size - earlier.size == piece.starts[period + 1] - piece.starts[period]
  claim every at in earlier.size..so_far.size {
    period_of(own[at]) == period and piece.has_at(piece.starts[period] + at - earlier.size, own[at])
  }
}

// What's sorted has the log's auctions from the first `count` periods, and no others.
spec fn has_periods(sorted: [Auction], log: [Auction], count: Int) -> Bool {
  every second: SecondOfDay {
    in_bucket(sorted, second_of, second)
      == if second < count * seconds_per_review { in_bucket(log, second_of, second) } else { [] }
  }
}

proof fn only_its_period(log: [Auction], period: Int, collected: [Auction], second: SecondOfDay) {
  spec own = in_bucket(log, period_of, period)
  spec late = second % seconds_per_review

  require have_same_buckets(collected, own, lateness, seconds_per_review)

  claim in_bucket(collected, second_of, second)
    == if second / seconds_per_review == period { in_bucket(log, second_of, second) } else { [] }

  finer_bucket(collected, lateness, late, second_of, second)
  finer_bucket(own, lateness, late, second_of, second)
  if second / seconds_per_review == period {
    finer_bucket(log, period_of, period, second_of, second)
  } else {
    prove in_bucket(own, second_of, second).size == 0
  }
}

proof fn one_more_period(sorted: [Auction], log: [Auction], period: Int, collected: [Auction]) {
  require has_periods(sorted, log, period),
    have_same_buckets(collected, in_bucket(log, period_of, period), lateness, seconds_per_review)
  claim has_periods(sorted + collected, log, period + 1)

  prove every second: SecondOfDay {
    in_bucket(collected, second_of, second)
      == if second / seconds_per_review == period { in_bucket(log, second_of, second) } else { [] }
  } by {
    only_its_period(log, period, collected, second)
  }
}

spec fn is_in_order_until(sorted: [Auction], period: Int) -> Bool {
  in_order(sorted) and every auction in sorted { period_of(auction) < period }
}

proof fn period_comes_next(sorted: [Auction], log: [Auction], period: Int, collected: [Auction]) {
  spec own = in_bucket(log, period_of, period)

  require is_in_order_until(sorted, period), is_sorted_by(collected, lateness)
  require have_same_buckets(collected, own, lateness, seconds_per_review)

  claim is_in_order_until(sorted + collected, period + 1)

  nothing_is_lost(collected, own, lateness, seconds_per_review)
}

proof fn all_periods(sorted: [Auction], log: [Auction]) {
  require has_periods(sorted, log, reviews_per_day)
  claim has_same_seconds(sorted, log)
}

proof fn same_seconds_lose_nothing(a: [Auction], b: [Auction]) {
  require has_same_seconds(a, b)
  claim is_permutation(a, b)

  nothing_is_lost(a, b, second_of, hours_per_day * seconds_per_hour)
}

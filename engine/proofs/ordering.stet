part of ordering

spec fn second_in(key: u32) -> Int { key / short_log }
spec fn low_digit(key: u32) -> Int { key / short_log % 256 }
spec fn high_digit(key: u32) -> Int { key / short_log / 256 }

spec fn key_at(log: [Auction], at: Int) -> u32 {
  auction = log.get(at) else return 0
  u32(auction.second * short_log + at % short_log)
}

spec fn is_key(key: u32, log: [Auction]) -> Bool {
  key % short_log < log.size and log[key % short_log].second == second_in(key)
}

spec fn auction_for(key: u32, log: [Auction]) -> Auction {
  log.get(key % short_log) else Auction { second: 0, price: 0, sale_chance: 0 }
}

proof fn counts_carry_over(half_sorted: [u32], listed: [u32], counts: [Int], log: [Auction]) {
  require have_same_buckets(half_sorted, listed, low_digit, 256),
    are_counts(counts, listed, high_digit)
  require counts.size == high_digits, every key in listed { is_key(key, log) }
  claim are_counts(counts, half_sorted, high_digit) and fit(half_sorted, high_digit, high_digits)

  nothing_is_lost(half_sorted, listed, low_digit, 256)
  permutation_all(half_sorted, listed, key => is_key(key, log))
  prove every bucket, count in counts {
    count == in_bucket(half_sorted, high_digit, bucket).size
  } by {
    permutation_filter(half_sorted, listed, key => high_digit(key) == bucket)
    permutation_size(
      in_bucket(half_sorted, high_digit, bucket),
      in_bucket(listed, high_digit, bucket),
    )
  }
}

proof fn keys_of_a_second(auctions: [Auction], keys: [u32], log: [Auction], second: Int) {
  require auctions.size == keys.size,
    every at, key in keys { is_key(key, log) and auctions[at] == auction_for(key, log) }
  decreases keys.size
  claim auctions.filter(auction => auction.second == second)
    == in_bucket(keys, second_in, second).map(key => auction_for(key, log))

  if keys.size > 0 {
    keys_of_a_second(auctions[..keys.size - 1], keys[..keys.size - 1], log, second)
  }
}

// Neither pass changes the order within a second, since such keys have the same digits.
proof fn keys_give_auctions(
  sorted: [Auction],
  keys: [u32],
  half_sorted: [u32],
  listed: [u32],
  log: [Auction],
) {
  require have_same_buckets(half_sorted, listed, low_digit, 256),
    have_same_buckets(keys, half_sorted, high_digit, high_digits)
  require listed.size == log.size,
    every at, key in listed { is_key(key, log) and key % short_log == at }
  require sorted.size == keys.size, every at, key in keys { sorted[at] == auction_for(key, log) }
  claim has_same_seconds(sorted, log)

  nothing_is_lost(half_sorted, listed, low_digit, 256)
  nothing_is_lost(keys, half_sorted, high_digit, high_digits)
  permutation_all(half_sorted, listed, key => is_key(key, log))
  permutation_all(keys, half_sorted, key => is_key(key, log))
  prove every second: SecondOfDay {
    sorted.filter(auction => auction.second == second)
      == log.filter(auction => auction.second == second)
  } by {
    finer_bucket(listed, low_digit, second % 256, second_in, second)
    finer_bucket(half_sorted, low_digit, second % 256, second_in, second)
    finer_bucket(half_sorted, high_digit, second / 256, second_in, second)
    finer_bucket(keys, high_digit, second / 256, second_in, second)
    prove in_bucket(keys, second_in, second) == in_bucket(listed, second_in, second)
    keys_of_a_second(sorted, keys, log, second)
    keys_of_a_second(log, listed, log, second)
  }
}

// Puts a log in time order. Both sorts count and place, and never compare, so auctions in the same
// second stay in the log's order.

part proofs/ordering

import parallel
import ./buckets {
  are_counts, are_grouped, are_placed, bucket_start, finer_bucket, fit, have_same_buckets,
  in_bucket, next_start, nothing_is_lost, placing_ends, placing_goes_on, placing_starts,
}
import ./market { Auction, Sales, SecondOfDay, hours_per_day, seconds_per_hour }
import ./plan { reviews_per_day, seconds_per_review }

// A position in a short log fits in 32 bits beside a second, and the log fits in one core's cache.
const short_log = 1 << 15
const high_digits = hours_per_day * seconds_per_hour / 256 + 1

// Each second has the same auctions in both lists, in the same order.
pub spec fn has_same_seconds(a: [Auction], b: [Auction]) -> Bool {
  every second: SecondOfDay {
    a.filter(auction => auction.second == second) == b.filter(auction => auction.second == second)
  }
}

pub fn in_time_order(take log: List<Auction>) -> List<Auction> {
  tested claim same as plainly_ordered

  if log.size <= short_log { return short_in_order(log) }
  sort_long(edit log, short_log)
  log
}

fn plainly_ordered(take log: List<Auction>) -> List<Auction> {
  log.sorted_by(auction => auction.second)
}

// Sorts keys that hold a second and a position, by the second's low byte and then by the rest of
// it. So each auction is only moved once.
fn short_in_order(log: [Auction]) -> List<Auction> {
  require log.size <= short_log
  claim has_same_seconds(result, log)

  var keys = List.filled(log.size, u32(0)), by_low = [0; 256], by_high = [0; 512]
  spec listed = range_list(0, log.size).map(at => key_at(log, at))
  for at, auction in log {
    invariant keys.size == log.size and every i in 0..at { keys[i] == listed[i] }
    invariant are_counts(by_low, listed[..at], low_digit)
      and are_counts(by_high[..high_digits], listed[..at], high_digit)

    keys[at] = u32(auction.second * short_log + at)
    prove keys[at] == listed[at] and listed[..at + 1] == listed[..at] + [listed[at]]
    prove low_digit(listed[at]) == auction.second % 256
      and high_digit(listed[at]) == auction.second / 256
    by_low[auction.second % 256] += 1
    by_high[auction.second / 256] += 1
  }

  prove keys == listed and every key in listed { is_key(key, log) }
  spec (low_counts, high_counts) = (by_low, by_high[..high_digits])
  counts_to_starts(edit by_low)
  counts_to_starts(edit by_high[..high_digits])

  var half_sorted = List.filled(log.size, u32(0))
  proof placing_starts(half_sorted, low_counts, by_low, listed, low_digit)
  for at, key in keys {
    invariant are_placed(half_sorted, by_low, listed, low_digit, at)

    proof placing_goes_on(half_sorted, by_low, listed, low_digit, at)
    half_sorted[next_place(edit by_low[key / short_log % 256])] = key
  }

  proof {
    placing_ends(half_sorted, by_low, listed, low_digit)
    counts_carry_over(half_sorted, listed, high_counts, log)
    placing_starts(keys, high_counts, by_high[..high_digits], half_sorted, high_digit)
  }

  for at, key in half_sorted {
    invariant are_placed(keys, by_high[..high_digits], half_sorted, high_digit, at)

    proof placing_goes_on(keys, by_high[..high_digits], half_sorted, high_digit, at)
    spec was = by_high[..high_digits]
    keys[next_place(edit by_high[key / short_log / 256])] = key
    prove by_high[..high_digits] == was.with_item_at(high_digit(key), was[high_digit(key)] + 1)
  }

  proof placing_ends(keys, by_high[..high_digits], half_sorted, high_digit)
  sorted = List.filled_by(keys.size, at => log[keys[at] % short_log])
  proof keys_give_auctions(sorted, keys, half_sorted, listed, log)
  sorted
}

// Each core first groups a piece of the log by period, which is the time between two reviews. Then
// it collects a period from every piece, and writes it back over the log.
fn sort_long(edit log: [Auction], piece_size: Size) {
  require 0 < piece_size <= short_log

  pieces = parallel.map(log.chunks(piece_size).list(), Piece.of)
  bounds =
    List.filled_by(reviews_per_day + 1, period => { pieces.sum(piece => piece.starts[period]) })

  parallel.parts(
    edit log,
    bounds,
    (period, edit auctions) => collect(pieces, period, edit auctions),
  )
}

// Auctions that are grouped by period, in 10 bytes each where an Auction takes 24.
type Piece {
  starts: [Int; reviews_per_day + 1],
  seconds_late: List<u16>,  // Since the period began.
  prices_and_chances: List<Int>,
}

const chance_span = 1 << 20

fn Piece.of(log: [Auction]) -> Piece {
  var next = [0; reviews_per_day + 1]
  for auction in log { next[auction.second / seconds_per_review] += 1 }
  counts_to_starts(edit next)

  var piece = Piece {
    starts: next,
    seconds_late: List.filled(log.size, u16(0)),
    prices_and_chances: List.filled(log.size, 0),
  }

  for auction in log {
    at = next_place(edit next[auction.second / seconds_per_review])
    piece.seconds_late[at] = u16(auction.second % seconds_per_review)
    piece.prices_and_chances[at] = auction.price * chance_span + auction.sale_chance.units
  }

  piece
}

fn collect(pieces: [Piece], period: Size, edit auctions: [Auction]) {
  var next = [0; seconds_per_review]
  for piece in pieces {
    for late in piece.seconds_late[piece.starts[period]..piece.starts[period + 1]] {
      next[late] += 1
    }
  }

  counts_to_starts(edit next)
  for piece in pieces {
    for at in piece.starts[period]..piece.starts[period + 1] {
      (late, packed) = (piece.seconds_late[at], piece.prices_and_chances[at])
      auctions[next_place(edit next[late])] = Auction {
        second: period * seconds_per_review + late,
        price: packed / chance_span,
        sale_chance: Sales.units(packed % chance_span),
      }
    }
  }
}

inline fn counts_to_starts(edit counts: [Int]) {
  claim every at, start in counts { start == (old counts)[..at].sum() }

  var start = 0
  for edit count in counts { (count, start) = (start, start + count) }
}

inline fn next_place(edit next: Int) -> Int {
  next += 1
  next - 1
}

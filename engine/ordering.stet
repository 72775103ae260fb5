// Puts a log in time order. Both sorts count and place, and never compare, so auctions in the same
// second stay in the log's order.

part proofs/ordering

import parallel
import ./buckets {
  are_counts, are_placed, bucket_start, bucket_stays_sorted, finer_bucket, fit, have_same_buckets,
  in_bucket, is_sorted_by, next_start, nothing_is_lost, placing_ends, placing_goes_on,
  placing_starts,
}
import ./market { Auction, Sales, SecondOfDay, hours_per_day, seconds_per_hour }
import ./plan { reviews_per_day, seconds_per_review }
import ./rules { in_order }

// A position in a short log fits in 32 bits beside a second, and the log fits in one core's cache.
const short_log = 1 << 15
const high_digits = hours_per_day * seconds_per_hour / 256 + 1

// Each second has the same auctions in both lists, in the same order.
pub spec fn has_same_seconds(a: [Auction], b: [Auction]) -> Bool {
  every second: SecondOfDay {
    a.filter(auction => auction.second == second) == b.filter(auction => auction.second == second)
  }
}

pub fn in_time_order(take log: List<Auction>) -> List<Auction> {
  claim in_order(result) and has_same_seconds(result, old log)
  claim is_permutation(result, old log) by { same_seconds_lose_nothing(result, old log) }

  if log.size <= short_log { return short_in_order(log) }
  sort_long(edit log, short_log)
  log
}

// Sorts keys that hold a second and a position, by the second's low byte and then by the rest of
// it. So each auction is only moved once.
fn short_in_order(log: [Auction]) -> List<Auction> {
  require log.size <= short_log
  claim in_order(result) and has_same_seconds(result, log)

  var keys = List.filled(log.size, u32(0)), by_low = [0; 256], by_high = [0; 512]
  spec listed = range_list(0, log.size).map(at => key_at(log, at))
  for at, auction in log {
    invariant are_counts(by_low, listed[..at], low_digit)
      and are_counts(by_high[..high_digits], listed[..at], high_digit)

    keys[at] = u32(auction.second * short_log + at)
    by_low[auction.second % 256] += 1
    by_high[auction.second / 256] += 1
  }

  spec (low_counts, high_counts) = (by_low, by_high[..high_digits])
  counts_to_starts(edit by_low)
  counts_to_starts(edit by_high[..high_digits])

  var half_sorted = List.filled(log.size, u32(0))
  proof placing_starts(half_sorted, low_counts, by_low, listed, low_digit)
  for at, key in keys {
    proof placing_goes_on(half_sorted, by_low, listed, low_digit, at)
    half_sorted[next_place(edit by_low[key / short_log % 256])] = key
  }

  proof {
    placing_ends(half_sorted, by_low, listed, low_digit)
    counts_carry_over(half_sorted, listed, high_counts, log)
    placing_starts(keys, high_counts, by_high[..high_digits], half_sorted, high_digit)
  }

  for at, key in half_sorted {
    proof placing_goes_on(keys, by_high[..high_digits], half_sorted, high_digit, at)
    keys[next_place(edit by_high[key / short_log / 256])] = key
  }

  proof placing_ends(keys, by_high[..high_digits], half_sorted, high_digit)
  sorted = List.filled_by(keys.size, at => log[keys[at] % short_log])
  proof keys_give_auctions(sorted, keys, half_sorted, listed, log)
  proof both_digits_rise(keys, half_sorted)
  sorted
}

// Each core first groups a piece of the log by period, which is the time between two reviews. Then
// it collects a period from every piece, and writes it back over the log.
fn sort_long(edit log: [Auction], piece_size: Size) {
  require 0 < piece_size <= short_log
  claim in_order(log) and has_same_seconds(log, old log)

  chunks = log.chunks(piece_size).list()
  pieces = parallel.map(chunks, Piece.of)
  prove sources(pieces) == old log by { sources_are_chunks(pieces, chunks) }
  bounds =
    List.filled_by(reviews_per_day + 1, period => { pieces.sum(piece => piece.starts[period]) })
  prove every period, bound in bounds { bound == bucket_start(old log, period_of, period) } by {
    starts_add_up(pieces, period)
  }

  spec var sorted = List<Auction>()
  parallel.parts(edit log, bounds, (period, edit auctions) => {
    invariant log.size == (old log).size and log[..bounds[period]] == sorted

    // The periods so far are in order, and this one's auctions all come after them.
    invariant is_in_order_until(sorted, period)

    collect(pieces, period, edit auctions)
    proof next_start(old log, period_of, period)
    proof one_more_period(sorted, old log, period, auctions)
    proof period_comes_next(sorted, old log, period, auctions)
    spec sorted = sorted + auctions
  })

  proof all_periods(sorted, old log)
}

// Auctions that are grouped by period, in 10 bytes each where an Auction takes 24.
type Piece {
  starts: [Int; reviews_per_day + 1],
  seconds_late: List<u16>,  // Since the period began.
  prices_and_chances: List<Int>,
  source: ProofOnly<List<Auction>>,
}

const chance_span = 1 << 20

fn Piece.of(log: [Auction]) -> Piece {
  claim result.source == log and result.is_packed()

  var next = [0; reviews_per_day + 1]
  for auction in log { next[auction.second / seconds_per_review] += 1 }

  spec counts = next
  counts_to_starts(edit next)

  var piece = Piece {
    starts: next,
    seconds_late: List.filled(log.size, u16(0)),
    prices_and_chances: List.filled(log.size, 0),
    source: proof_only(log),
  }

  spec var placed = log.map(_ => Auction { second: 0, price: 0, sale_chance: 0 })
  proof placing_starts(placed, counts, next, log, period_of)
  for done, auction in log {
    invariant placed.size == log.size and every i, each in placed { piece.has_at(i, each) }

    proof placing_goes_on(placed, next, log, period_of, done)
    at = next_place(edit next[auction.second / seconds_per_review])
    piece.seconds_late[at] = u16(auction.second % seconds_per_review)
    piece.prices_and_chances[at] = auction.price * chance_span + auction.sale_chance.units
    spec placed = placed.with_item_at(at, auction)
  }

  piece
}

fn collect(pieces: [Piece], period: Size, edit auctions: [Auction]) {
  spec own = in_bucket(sources(pieces), period_of, period)
  spec is_ready = period < reviews_per_day
    and (old auctions).size == own.size
    and every piece in pieces { piece.is_packed() }

  claim if is_ready {
    have_same_buckets(auctions, own, lateness, seconds_per_review)
      and is_sorted_by(auctions, lateness)
  }

  var next = [0; seconds_per_review]
  for number, piece in pieces {
    spec earlier = in_bucket(sources(pieces[..number]), period_of, period)

    invariant if is_ready { are_counts(next, earlier, lateness) }

    proof if is_ready { piece_follows(pieces, number, period) }
    for done, late in piece.seconds_late[piece.starts[period]..piece.starts[period + 1]] {
      invariant if is_ready { are_counts(next, own[..earlier.size + done], lateness) }

      next[late] += 1
    }
  }

  spec counts = next
  counts_to_starts(edit next)
  proof if is_ready { placing_starts(auctions, counts, next, own, lateness) }
  for number, piece in pieces {
    spec earlier = in_bucket(sources(pieces[..number]), period_of, period)

    invariant if is_ready { are_placed(auctions, next, own, lateness, earlier.size) }

    proof if is_ready { piece_follows(pieces, number, period) }
    for at in piece.starts[period]..piece.starts[period + 1] {
      spec done = earlier.size + at - piece.starts[period]

      invariant if is_ready { are_placed(auctions, next, own, lateness, done) }

      (late, packed) = (piece.seconds_late[at], piece.prices_and_chances[at])
      auction = Auction {
        second: period * seconds_per_review + late,
        price: packed / chance_span,
        sale_chance: Sales.units(packed % chance_span),
      }

      proof if is_ready { placing_goes_on(auctions, next, own, lateness, done) }
      auctions[next_place(edit next[late])] = auction
    }
  }

  proof if is_ready { placing_ends(auctions, next, own, lateness) }
}

inline fn counts_to_starts(edit counts: [Int]) {
  claim every at, start in counts { start == (old counts)[..at].sum() }

  var start = 0
  for edit count in counts { (count, start) = (start, start + count) }
}

inline fn next_place(edit next: Int) -> Int {
  next += 1
  next - 1
}

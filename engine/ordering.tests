import random

// Few enough seconds are drawn that many are shared, and they include both ends of the day.
fn any_log(seed: Int, count: Size) -> List<Auction> {
  var rng = random.new(seed)
  seconds = [0, 255, 256, 299, 300, 86_399] + List.filled_by(40, _ => rng.below(86_400))
  List.filled_by(count, _ => Auction {
    second: seconds[rng.below(seconds.size)],
    price: if rng.chance(0.1) { 1_000_000_000_000 } else { rng.below(1000) },
    sale_chance: if rng.chance(0.1) { 1 } else { Sales.units(rng.below(1_000_000)) },
  })
}

test "both sorts give what a stable sort does" (seed: u32, count: u8, piece_size: u8) {
  var log = any_log(seed, count)
  expected = log.sorted_by(auction => auction.second)
  expect short_in_order(log) == expected

  sort_long(edit log, 8 + Int(piece_size))
  expect log == expected
}

test "a generated log is sorted as a stable sort would" (log: List<Auction>) {
  expect in_time_order(log) == log.sorted_by(auction => auction.second)
}

test "a log is sorted on either side of the size where the sorts meet" {
  log = any_log(1, each(short_log, short_log + 1))
  expect in_time_order(log) == log.sorted_by(auction => auction.second)
}

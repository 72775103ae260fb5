import ./hour { hours_of }
import ./market { Auction }

test "a block's mask has the auctions that the bid reaches, from any start to any end" {
  // A bid of Rp 2 reaches two auctions in three, up to the last one that a quiet hour can have.
  size = each(130, quiet_limit)
  log = List.filled_by(size, at => Auction { second: 0, price: 1 + at % 3, sale_chance: 1 })
  hour = hours_of(log, quiet_limit)[0]
  marks = Marks.of(hour, 2)
  for block in size - 130..size {
    for end in [block + 1, min(block + 63, size), size] {
      var found = List<Int>()
      each_bit(reached_in(hour, 2, block, end), at => found.push(block + at))
      expect found
        == List.filled_by(min(end - block, 64), at => block + at).filter(at => at % 3 < 2)
      expect marks.reached(block, end) == reached_in(hour, 2, block, end)
    }
  }
}

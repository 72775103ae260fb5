import ./market { Sales }

fn ladder_of(rungs: [(Amount, Amount, Int)]) -> Ladder {
  auctions = rungs.map(((_, price, units)) => {
    Auction { second: 0, price, sale_chance: Sales.units(units) }
  })

  Ladder.of(auctions, rungs.map(rung => rung.0))
}

test "a ladder gives what a search of its auctions does" (
  lots: List<(Amount, u16, u16)>,
  bids: [Amount; 4],
) {
  rungs: List<(Amount, Amount, Int)> = lots.map(lot => (lot.0, Amount(i32(lot.1)), Int(lot.2)))
  ladder = ladder_of(rungs)
  for bid in bids.list() + rungs.first_items(8).map(rung => rung.0) {
    reached = rungs.filter(rung => rung.0 < bid)
    price = reached.sum(rung => Int(rung.1))
    total = Total { price: u32(price), chance_units: u32(reached.sum(rung => rung.2)) }
    expect ladder.count_reached(bid) == reached.size
    expect ladder.total_within(reached.size, left: i32(price)) == total
    expect price == 0 or ladder.total_within(reached.size, left: i32(price - 1)) is none
    if reached.map(rung => rung.1).min() is some(cheapest) {
      expect ladder.cheapest_reached(bid) == cheapest
    }
  }
}

test "a crowded level is counted to its end" {
  ladder = ladder_of(List.filled_by(50, rung => (Amount(i32(1_048_576 + rung)), Amount(1), 1)))
  count = each(0..=50)
  expect ladder.count_reached(i32(1_048_576 + count)) == count
}

test "there's no total that's too large for 32 bits" {
  sure_sales = ladder_of(List.filled(4295, (Amount(0), Amount(1), 1_000_000)))
  expect sure_sales.total_within(4294, left: 9999) is not none
  expect sure_sales.total_within(4295, left: 9999) is none

  dear = ladder_of(List.filled(3, (Amount(0), Amount(2_000_000_000), 1)))
  expect dear.total_within(3, left: i32.max_value()) is none
}

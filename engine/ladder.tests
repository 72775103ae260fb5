import ./market { Rupiah, Sales }

fn auction_of(price: Rupiah, units: Int) -> Auction {
  Auction { second: 0, price, sale_chance: Sales.units(units) }
}

fn losing_bid(auction: Auction) -> Amount {
  if auction.price == 0 or auction.sale_chance == 0 { return passed_over }
  i32(min((auction.price * 1_000_000 - 1) / auction.sale_chance.units, passed_over))
}

fn ladder_of(auctions: [Auction]) -> Ladder { Ladder.of(auctions, auctions.map(losing_bid)) }

test "a ladder gives what a search of its auctions does" (
  lots: List<(u16, u16)>,
  bids: [Amount; 4],
) {
  // Half of them are nearly sure sales, so that some of the losing bids are tiny.
  auctions = lots.first_items(4000).map(
    ((price, units)) => auction_of(
      price,
      if units % 2 == 0 { units / 2 } else { 1_000_000 - Int(units) / 2 },
    )
  )
  ladder = ladder_of(auctions)
  for bid in bids.list() + auctions.first_items(8).map(losing_bid) {
    within = auctions.filter(auction => losing_bid(auction) < bid)
    price = within.sum(auction => auction.price)
    units = within.sum(auction => auction.sale_chance.units)
    total = Total { price: u32(price), chance_units: u32(units) }
    expect ladder.count_reached(bid) == within.size
    expect ladder.total_within(within.size, left: i32(price)) == total
    expect price == 0 or ladder.total_within(within.size, left: i32(price - 1)) is none
    if within.map(auction => auction.price).min() is some(cheapest) {
      expect ladder.cheapest_reached(bid) == cheapest
    }
  }
}

test "a crowded level is counted to its end" {
  ladder = ladder_of(List.filled_by(50, rung => auction_of(1_048_577 + rung, 1_000_000)))
  count = each(0..=50)
  expect ladder.count_reached(i32(1_048_576 + count)) == count
}

test "there's no total that's too large for 32 bits" {
  sure_sales = ladder_of(List.filled(4295, auction_of(1, 1_000_000)))
  expect sure_sales.total_within(4294, left: 9999) is not none
  expect sure_sales.total_within(4295, left: 9999) is none

  dear = ladder_of(List.filled(3, auction_of(2_000_000_000, 1_000_000)))
  expect dear.total_within(3, left: i32.max_value()) is none
}

import ./market { Sales }
import ./strategy { bid_for }

fn expect_exact(auction: Auction) {
  losing = Int(losing_bid(auction))
  if auction.price == 0 {
    expect losing == passed_over
    return
  }

  expect bid_for(losing, auction.sale_chance) < auction.price
  expect losing == passed_over or bid_for(losing + 1, auction.sale_chance) >= auction.price
}

test "the losing bid loses, and one rupiah more wins" (auction: Auction) { expect_exact(auction) }

test "a losing bid is exact where the quotient is nearly whole" (bid: Amount, auction: Auction) {
  price = bid_for(bid, auction.sale_chance)
  for near in max(price - 1, 0)..=price + 1 { expect_exact(Auction { ..auction, price: near }) }
}

test "a losing bid is exact at the ends of the ranges" {
  expect_exact(Auction {
    second: 0,
    price: each(0, 1, 2147, 2148, 2_147_481_499, 2_147_483_647, 2_147_483_648, 1_000_000_000_000),
    sale_chance: Sales.units(each(0, 1, 3, 999_999, 1_000_000)),
  })
}

test "an hour knows where its periods start, what's free and what's cheapest" {
  log = [(3599, 1), (3600, 0), (3899, 70), (3900, 50), (7199, 60), (7200, 2)]
  hour = hours_of(
    log.map(((second, price)) => Auction { second, price, sale_chance: 1 }),
    quiet_limit,
  )[1]
  expect hour.start == 1 and hour.period_starts == [0, 2, 3, 3, 3, 3, 3, 3, 3, 3, 3, 3, 4]
  expect hour.summary == Summary {
    chance_units: 4_000_000,
    free_count: 1,
    free_units: 1_000_000,
    cheapest: 50,
    dearest: 70,
  }
}

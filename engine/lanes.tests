import ./batches { fast_ratings }
import ./plan { Plan }
import ./samples { Case, Sample, any_sample }
import ./scores { plain_ratings }
import ./strategy { Strategy }
import ../tests/helpers { steady }

fn fast_scores(day: Day, merchant: Merchant, strategies: [Strategy]) -> List<Score> {
  fast_ratings(day, merchant, strategies).map(rating => rating.score)
}

test "each strategy gets its own score, however full the last group is" {
  day = Day.new(List.filled_by(70, at => Auction { second: at, price: 1 + at, sale_chance: 1 }))
  count = each(0, 1, lanes - 1, lanes, lanes + 1, 2 * lanes + 1)
  scores = fast_scores(
    day,
    Merchant { budget: 9999, profit_per_item: 0 },
    List.filled_by(count, bid => steady(bid)),
  )
  expect scores.map(score => score.spent) == List.filled_by(count, bid => bid * (bid + 1) / 2)
}

test "a rush of sure sales between two reviews doesn't overflow a lane" {
  day = Day.new(List.filled(9000, Auction { second: 70_000, price: 1, sale_chance: 1 }))
  expect fast_scores(day, Merchant { budget: 8999, profit_per_item: 3 }, [steady(1)])
    == [Score { spent: 8999, expected_sales: 8999, expected_profit: 2 * 8999 }]
}

test "amounts at the edge of a lane are spent to the last rupiah" {
  edge = each(2_147_483_646, 2_147_483_647, 2_147_483_648, 1_000_000_000_000)
  prices = [edge - 1, 2, edge, 1, 1]
  day = Day.new(prices.map(price => Auction { second: 600, price, sale_chance: 1 }))
  leaper = Strategy {
    plan: Plan.even(),
    opening_bid: 1,
    highest_bid: edge,
    step: 1_000_000_000_000,
  }

  expect fast_scores(day, Merchant { budget: edge, profit_per_item: edge }, [leaper])
    == [Score { spent: edge, expected_sales: 2, expected_profit: edge }]
}

test "an auction is bid on in its own period only, wherever that ends in a block" {
  early = each(1, block_size - 1, block_size, block_size + 1, quiet_limit + 1)
  day = Day.new(List.filled_by(early + 3, at => {
    Auction { second: if at < early { 299 } else { 300 }, price: 1, sale_chance: 1 }
  }))

  // This is ahead of plan after its first win, so it stops bidding at the next review.
  quitter = Strategy { ..steady(1), step: 1 }
  scores =
    fast_scores(day, Merchant { budget: early + 3, profit_per_item: 0 }, [quitter, steady(1)])
  expect scores.map(score => score.spent) == [early, early + 3]
}

test "a free auction is won with no bid and no budget, and a hopeless one never is" {
  day = Day.new([
    Auction { second: 0, price: 0, sale_chance: 0 },
    Auction { second: 1, price: 0, sale_chance: 0.5 },
    Auction { second: 2, price: 1, sale_chance: 0 },
  ])

  free = Score { spent: 0, expected_sales: 0.5, expected_profit: 5 }
  merchant = Merchant { budget: each(0, 100), profit_per_item: 10 }
  expect fast_scores(day, merchant, [steady(0), steady(2_147_483_647)]) == [free, free]
}

test "a strategy with no real cap fits in a lane, and climbs all day" {
  climber = Strategy { ..steady(1_000_000_000_000), opening_bid: 10, step: 1 }
  expect Lineup.of([climber]).entries[0].highest_reachable_bid() <= i32.max_value()

  // Nothing is due at the first review, so the other 287 raise the bid.
  day = Day.new([298, 297].map(price => Auction { second: 86_399, price, sale_chance: 1 }))
  expect fast_scores(day, Merchant { budget: 9999, profit_per_item: 0 }, [climber])[0].spent == 297
}

fn expect_plain_ratings(sample: Sample) {
  expect fast_ratings(sample.day, sample.merchant, sample.strategies)
    == plain_ratings(sample.day, sample.merchant, sample.strategies)
}

test "quiet hours and busy ones get the plain replay's scores and drifts" (seed: u32) {
  expect_plain_ratings(any_sample(seed, most_strategies: 40))
}

test "a generated day gets the plain replay's scores and drifts" (case: Case) {
  expect_plain_ratings(case.sample())
}

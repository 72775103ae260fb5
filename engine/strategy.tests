fn after_review(bid_per_sale: Rupiah, spent: Rupiah) -> Rupiah {
  strategy = Strategy { plan: Plan.even(), opening_bid: 500, highest_bid: 1000, step: 100 }
  strategy.reviewed_bid(bid_per_sale, spent, due: 50)
}

test after_review {
  500, 49 => 600
  500, 50 => 500
  500, 51 => 400
  950, 0  => 1000
  30, 99  => 0
  0, 0    => 100
}

test bid_for {
  40_000, 0.025        => 1000
  39_999, 0.025        => 999
  40_000, 0            => 0
  1_000_000_000_000, 1 => 1_000_000_000_000
}

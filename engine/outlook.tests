import ./lanes { groups_of }
import ./lineup { Lineup }
import ./samples { any_sample }
import ./scores { plain_ratings }
import ./targets { targets_of }
import ../tests/helpers { at, steady }

test "no strategy is ever said to be unable to reach the worth that it ends with" (seed: u32) {
  sample = any_sample(seed, most_strategies: 12)
  (day, merchant) = (sample.day, sample.merchant)
  scores = plain_ratings(day, merchant, sample.strategies).map(rating => rating.score)
  lineup = Lineup.of(sample.strategies)
  targets = lineup.plans.map(plan => targets_of(plan, merchant))
  outlook = Outlook.of(day, merchant)

  var group = groups_of(lineup, merchant)[0]
  for hour in 0..hours_per_day {
    for lane, score in scores {
      worth = F32(F64(score.expected_profit + merchant.budget))
      expect (outlook.might_reach(worth, group, hour) >> lane) & 1 == 1
    }

    group.advance(day, merchant, hour, targets)
  }
}

test "a ceiling counts the money that's left, the highest bid and the hours to come" {
  // The morning's auctions cost Rp 1,025 a sale, and the evening's Rp 4,097.
  day = Day.new([at(9, 1025, 1), at(9, 1025, 1), at(20, 4097, 1)])
  strategies = [1024, 2000, 9000].map(steady)

  (budget, hour, profit, expected) = each(
    (9000, 0, 0, 0b111),
    (9000, 0, 1, 0b110),
    (9000, 0, 17_951, 0b100),
    (9000, 0, 23_854, 0b000),
    (9000, 10, 5903, 0b100),
    (9000, 10, 5904, 0b000),
    (1025, 0, 8975, 0b110),
    (1025, 0, 9000, 0b000),
  )

  // A reserve that's still locked counts as money that's left, and what's kept for a fee doesn't.
  daily_fee = each(0, 400)
  merchant = Merchant {
    budget: budget + daily_fee,
    profit_per_item: 10_000,
    reserve: each(0, 1000),
    daily_fee,
  }

  outlook = Outlook.of(day, merchant)
  group = groups_of(Lineup.of(strategies), merchant)[0]
  expect outlook.might_reach(F32(budget + profit), group, hour) & group.running == expected
}

test "rounding never takes from the gain on a large stock that barely pays" {
  // At this much a sale, the stock is worth Rp 1 more than it costs.
  (sales, value) = (each(1_000_003, 7_777_777, 999_999_937), each(1025, 1_342_177_280, passed_over))
  stock = Stock { price: sales * value - 1, chance_units: sales * units_per_sale }
  expect gain_on(stock, value) >= 1.0
}

// Whether the usual highest bids can tell a day's cheaper auctions from its dearer ones.

import pacing { Auction, Chance, Day, Merchant }
import ./advice { usual_advice }

fn at(hour: Int, price: Int, sale_chance: Chance) -> Auction {
  Auction { second: hour * 3600, price, sale_chance }
}

test "the advice waits for far cheaper sales, despite a fee or a reserve" {
  (later, budget, reserve, daily_fee, profit) = each(
    (20, 10_000, 0, 5000, 12_490_000),
    (15, 10_000, 5000, 0, 12_495_000),
    (15, 15_000, 5000, 5000, 12_490_000),
  )

  day = Day.new(List.filled(5, at(9, 1000, 0.1)) + List.filled(5, at(later, 1000, 0.5)))
  best = usual_advice(day, Merchant { budget, profit_per_item: 5_000_000, reserve, daily_fee })
  expect (best.total.won, best.hours[later].won) == (5, 5) and best.expected_profit == profit
}

test "the ads run if the little that a fee leaves can buy an evening that pays it" {
  day = Day.new([at(9, 10, 0.01), at(20, 100, 1)])
  best = usual_advice(day, Merchant { budget: 5100, profit_per_item: 500_000, daily_fee: 5000 })
  expect (best.total.won, best.hours[20].won) == (1, 1) and best.expected_profit == 494_900
}

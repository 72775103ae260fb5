// What the auctions may spend and when, with a reserve or a fee, and why the others are missed.

import pacing { Auction, Day, Decision, Merchant, Strategy, Tally }
import ./helpers { at, fee_payer, report_of, scaled_fee_payer, shop, steady }

test "the reserve can't be bid until the evening's first second" {
  last_second = Auction { ..at(17, 1000), second: 18 * 3600 - 1 }
  day = Day.new([
    at(9, 1401),
    at(10, 1400),
    at(11, 2401),
    at(12, 1001),
    at(13, 0),
    last_second,
    at(18, 1000),
  ])

  saver = Merchant { ..shop, reserve: 1000 }
  expect pacing.decisions(day, saver, steady(24_000)) == [
    Decision { bid: 1400, outcome: :missed(:reserved) },
    Decision { bid: 1400, outcome: :won(1400) },
    Decision { bid: 0, outcome: :missed(:too_expensive) },
    Decision { bid: 0, outcome: :missed(:out_of_budget) },
    Decision { bid: 0, outcome: :won(0) },
    Decision { bid: 0, outcome: :missed(:reserved) },
    Decision { bid: 1000, outcome: :won(1000) },
  ]

  report = report_of(day, saver, steady(24_000))
  expect report.total == Tally {
    spent: 2400,
    expected_sales: 0.3,
    won: 3,
    too_expensive: 1,
    out_of_budget: 1,
    reserved: 2,
  }

  expect (report.expected_profit, report.total.missed()) == (12_600, 4)
  expect [report.hours[9], report.hours[17]] == [Tally { reserved: 1 }, Tally { reserved: 1 }]
}

test "a price that digs into the reserve is missed for that reason, even if the bid is low too" {
  (day, low) = (Day.new([at(9, 1400), at(9, 1401)]), Strategy { ..steady(24_000), opening_bid: 0 })
  expect report_of(day, Merchant { ..shop, reserve: 1000 }, low).total
    == Tally { reserved: 1, held_back: 1 }
}

test "a reserve goes unspent if the evening has nothing to buy" {
  day = Day.new([at(9, 1200), at(10, 1200)])
  expect report_of(day, shop, steady(24_000)).expected_profit == 7600
  expect report_of(day, Merchant { ..shop, reserve: 1 }, steady(24_000)).expected_profit == 3800
}

test "the auctions and the fee can use the last rupiah of the budget, and not one more" {
  scale = each(1, 1_000_000)
  merchant = Merchant { ..scaled_fee_payer(scale, reserve: 0), budget: 3000 * scale }
  day = Day.new([at(9, 2000 * scale + 1), at(10, 2000 * scale), at(23, 1), at(23, 0)])
  expect pacing.decisions(day, merchant, steady(24_000 * scale)) == [
    Decision { bid: 2000 * scale, outcome: :missed(:out_of_budget) },
    Decision { bid: 2000 * scale, outcome: :won(2000 * scale) },
    Decision { bid: 0, outcome: :missed(:out_of_budget) },
    Decision { bid: 0, outcome: :won(0) },
  ]

  expect report_of(day, merchant, steady(24_000 * scale)).total
    == Tally { spent: 3000 * scale, expected_sales: 0.2, won: 2, out_of_budget: 2 }
}

test "a fee of the whole budget leaves only the free auctions" {
  budget = each(1000, 2_147_483_647, 2_147_483_648, 1_000_000_000_000)
  merchant = Merchant { ..fee_payer, budget, reserve: each(0, budget), daily_fee: budget }
  expect report_of(Day.new([at(9, 1), at(20, 1), at(21, 0)]), merchant, steady(24_000)).total
    == Tally { spent: budget, expected_sales: 0.1, won: 1, out_of_budget: 2 }
}

test "the daytime leaves both the reserve and the fee, and the evening leaves the fee" {
  (reserve, daytime) =
    each((0, 2000), (400, 1600), (1000, 1000), (1001, 999), (1999, 1), (2000, 0), (3000, 0))
  merchant = Merchant { ..fee_payer, budget: 3000, reserve }
  day = Day.new([
    at(9, daytime + 1),
    at(10, daytime),
    at(18, 2001 - daytime),
    at(19, 2000 - daytime),
  ])
  report = report_of(day, merchant, steady(24_000))
  expect [9, 10, 18, 19, 23].map(hour => report.hours[hour].spent)
    == [0, daytime, 0, 2000 - daytime, 1000]
  expect (report.total.reserved, report.total.out_of_budget)
    == if reserve > 0 { (1, 1) } else { (0, 2) }
}

test "the fee leaves the reserve for the evening's auctions, at any size" {
  scale = each(1, 1_000_000)
  (reserve, first_bid, profit) =
    each((1000, 1000, 7000), (2000, 0, 3000), (2500, 0, 3000), (3000, 0, 3000))
  merchant = Merchant { ..scaled_fee_payer(scale, reserve), budget: 3000 * scale }
  (price, strategy) = (1000 * scale, steady(24_000 * scale))
  day = Day.new([at(9, price), at(10, price), at(20, price)])
  expect pacing.decisions(day, merchant, strategy) == [
    Decision {
      bid: first_bid * scale,
      outcome: if first_bid > 0 { :won(price) } else { :missed(:reserved) },
    },
    Decision { bid: 0, outcome: :missed(:reserved) },
    Decision { bid: (2000 - first_bid) * scale, outcome: :won(price) },
  ]

  expect report_of(day, merchant, strategy).expected_profit == profit * scale
}

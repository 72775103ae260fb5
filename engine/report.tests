import ./plan { Plan }

const from_5000 = Strategy { plan: Plan.even(), opening_bid: 5000, highest_bid: 8000, step: 0 }

test "a report has each hour's spending, and why its auctions were missed" {
  day = Day.new([
    Auction { second: 8 * 3600, price: 400, sale_chance: 0.1 },
    Auction { second: 8 * 3600 + 1, price: 600, sale_chance: 0.1 },
    Auction { second: 9 * 3600 - 1, price: 1500, sale_chance: 0.4 },
    Auction { second: 9 * 3600, price: 900, sale_chance: 0.1 },
    Auction { second: 20 * 3600, price: 501, sale_chance: 0.5 },
    Auction { second: 24 * 3600 - 1, price: 100, sale_chance: 0.025 },
  ])

  report = replay(day, Merchant { budget: 2400, profit_per_item: 10_000 }, from_5000)

  var hours = [Tally {}; 24]
  hours[8] = Tally { spent: 1900, expected_sales: 0.5, won: 2, held_back: 1 }
  hours[9] = Tally { too_expensive: 1 }
  hours[20] = Tally { out_of_budget: 1 }
  hours[23] = Tally { spent: 100, expected_sales: 0.025, won: 1 }
  total = Tally {
    spent: 2000,
    expected_sales: 0.525,
    won: 3,
    too_expensive: 1,
    out_of_budget: 1,
    held_back: 1,
  }

  expect report
    == Report { strategy: from_5000, expected_profit: 3250, total, hours, planned: [100; 24] }
  expect total.missed() == 3
}

test "a day with no auctions costs only the fee, and earns nothing" (merchant: Merchant) {
  report = replay(Day.new([]), merchant, from_5000)
  expect report.total == Tally { spent: merchant.daily_fee }
  expect report.expected_profit == -merchant.daily_fee
}

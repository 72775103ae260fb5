// What a reserve for the evening does to a day.

import pacing { Auction, Day, Decision, Merchant, Plan, Strategy, Tally }
import sim
import tasks
import ./helpers { at, report_of, shop, steady }

fn planned(merchant: Merchant, plan: Plan = Plan.even()) -> List<Int> {
  report_of(Day.new([]), merchant, Strategy { ..steady(24_000), plan }).planned
    .map(amount => Int(amount))
}

expect (shop.reserve, shop.evening_hour) == (0, 18)

test "a reserve is from 0 to the budget, and the evening starts from 01:00 to 23:00" {
  expect planned(Merchant { ..shop, reserve: each(0, 2400), evening_hour: each(1, 23) }).sum()
    == 2400
}

test "any other reserve or evening is refused" {
  (reserve, evening_hour) = each((2401, 18), (-1, 18), (0, 0), (0, 24))
  sim.allow_panics(1)
  expect tasks.isolated(() => Merchant { ..shop, reserve, evening_hour }) fails tasks.StopReport {
    ..,
  }
}

test "a plan that already leaves the reserve for the evening stays as it is" {
  expect planned(Merchant { ..shop, reserve: each(0, 300, 600) }) == List.filled(24, 100)
}

test "one rupiah more of reserve moves one rupiah to the evening" {
  expect planned(Merchant { ..shop, reserve: 601 }) == [99] + List.filled(22, 100) + [101]
}

test "the daytime shares the rest of the budget, and the evening the reserve" {
  saver = Merchant { ..shop, reserve: 1500 }
  expect planned(saver) == List.filled(18, 50) + List.filled(6, 250)
  expect report_of(Day.new([]), saver, steady(24_000)).drift() == 19_200
}

test "the whole budget can be kept for a later evening" {
  expect planned(Merchant { ..shop, reserve: 2400, evening_hour: 20 })
    == List.filled(20, 0) + List.filled(4, 600)
}

test "an evening with no weight shares the reserve evenly" {
  var weights: [Size; 24] = [0; 24]
  weights[9] = 1
  expect planned(Merchant { ..shop, reserve: 600 }, Plan { weights })
    == List.filled(9, 0) + [1800] + List.filled(8, 0) + List.filled(6, 100)
}

test "the reserve can't be bid until the evening's first second" {
  last_second = Auction { ..at(17, 1000), second: 18 * 3600 - 1 }
  day = Day.new([
    at(9, 1401),
    at(10, 1400),
    at(11, 2401),
    at(12, 1001),
    at(13, 0),
    last_second,
    at(18, 1000),
  ])

  saver = Merchant { ..shop, reserve: 1000 }
  expect pacing.decisions(day, saver, steady(24_000)) == [
    Decision { bid: 1400, outcome: :missed(:reserved) },
    Decision { bid: 1400, outcome: :won(1400) },
    Decision { bid: 0, outcome: :missed(:too_expensive) },
    Decision { bid: 0, outcome: :missed(:out_of_budget) },
    Decision { bid: 0, outcome: :won(0) },
    Decision { bid: 0, outcome: :missed(:reserved) },
    Decision { bid: 1000, outcome: :won(1000) },
  ]

  report = report_of(day, saver, steady(24_000))
  expect report.total == Tally {
    spent: 2400,
    expected_sales: 0.3,
    won: 3,
    too_expensive: 1,
    out_of_budget: 1,
    reserved: 2,
  }

  expect (report.expected_profit, report.total.missed()) == (12_600, 4)
  expect [report.hours[9], report.hours[17]] == [Tally { reserved: 1 }, Tally { reserved: 1 }]
}

test "a price that digs into the reserve is missed for that reason, even if the bid is low too" {
  (day, low) = (Day.new([at(9, 1400), at(9, 1401)]), Strategy { ..steady(24_000), opening_bid: 0 })
  expect report_of(day, Merchant { ..shop, reserve: 1000 }, low).total
    == Tally { reserved: 1, held_back: 1 }
}

test "reviews go by the amounts that leave the reserve alone" {
  day = Day.new([at(0, 300), at(4, 100)])
  pacer = Strategy { ..steady(24_000), opening_bid: 12_000, step: 100 }
  (reserve, first, second) = each((0, 1200, 970), (1500, 900, 600))
  expect pacing.decisions(day, Merchant { ..shop, reserve }, pacer)
    == [Decision { bid: first, outcome: :won(300) }, Decision { bid: second, outcome: :won(100) }]
}

test "a reserve goes unspent if the evening has nothing to buy" {
  day = Day.new([at(9, 1200), at(10, 1200)])
  expect report_of(day, shop, steady(24_000)).expected_profit == 7600
  expect report_of(day, Merchant { ..shop, reserve: 1 }, steady(24_000)).expected_profit == 3800
}

test "a reserve can keep the ads off, and the report shows why" {
  (day, rich) = (Day.new(List.filled(10, at(9, 1000))), Merchant { ..shop, budget: 10_000 })
  expect pacing.advise(day, rich) is :run_ads(_)
  expect pacing.advise(day, Merchant { ..rich, reserve: 9500 }) is :leave_ads_off(best)
    and best.total == Tally { reserved: 10 }
}

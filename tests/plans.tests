// What a report plans for each hour, with a reserve or a fee, and how the reviews go by that.

import pacing { Day, Decision, Merchant, Plan, Strategy }
import ./helpers { at, day_of, fee_payer, report_of, shop, spent_and_profit, steady, tuesday }

fn planned(merchant: Merchant, plan: Plan = Plan.even()) -> List<Int> {
  report_of(Day.new([]), merchant, Strategy { ..steady(24_000), plan }).planned
    .map(amount => Int(amount))
}

test "a reserve is from 0 to the budget, and the evening starts from 01:00 to 23:00" {
  expect planned(Merchant { ..shop, reserve: each(0, 2400), evening_hour: each(1, 23) }).sum()
    == 2400
}

test "a plan that already leaves the reserve for the evening stays as it is" {
  expect planned(Merchant { ..shop, reserve: each(0, 300, 600) }) == List.filled(24, 100)
}

test "one rupiah more of reserve moves one rupiah to the evening" {
  expect planned(Merchant { ..shop, reserve: 601 }) == [99] + List.filled(22, 100) + [101]
}

test "the daytime shares the rest of the budget, and the evening the reserve" {
  saver = Merchant { ..shop, reserve: 1500 }
  expect planned(saver) == List.filled(18, 50) + List.filled(6, 250)
  expect report_of(Day.new([]), saver, steady(24_000)).drift() == 19_200
}

test "the whole budget can be kept for a later evening" {
  expect planned(Merchant { ..shop, reserve: 2400, evening_hour: 20 })
    == List.filled(20, 0) + List.filled(4, 600)
}

test "an evening with no weight shares the reserve evenly" {
  var weights: [Size; 24] = [0; 24]
  weights[9] = 1
  expect planned(Merchant { ..shop, reserve: 600 }, Plan { weights })
    == List.filled(9, 0) + [1800] + List.filled(8, 0) + List.filled(6, 100)
}

test "reviews go by the amounts that leave the reserve alone" {
  day = Day.new([at(0, 300), at(4, 100)])
  pacer = Strategy { ..steady(24_000), opening_bid: 12_000, step: 100 }
  (reserve, first, second) = each((0, 1200, 970), (1500, 900, 600))
  expect pacing.decisions(day, Merchant { ..shop, reserve }, pacer)
    == [Decision { bid: first, outcome: :won(300) }, Decision { bid: second, outcome: :won(100) }]
}

const half_in_fees = Merchant { ..fee_payer, budget: 4800, daily_fee: 2400 }

test "a plan shares out the budget less the fee, which is planned for the last hour" {
  report = report_of(Day.new([]), half_in_fees, steady(0))
  expect report.planned[..23].all(amount => amount == 100) and report.planned[23] == 2500
  expect report.drift() == 30_000
}

test "a plan makes room for both the fee and the reserve" {
  planned = report_of(Day.new([]), Merchant { ..half_in_fees, reserve: 1200 }, steady(0)).planned
  expect planned[..18].sum() == 1200 and planned[18..] == [200, 200, 200, 200, 200, 2600]
}

test "a reserve that's more than the fee leaves has all of that planned for the evening" {
  merchant = Merchant { ..fee_payer, budget: 3000, reserve: 2500, daily_fee: 1200 }
  report = report_of(Day.new([]), merchant, steady(0))
  expect report.planned.map(amount => Int(amount))
    == List.filled(18, 0) + List.filled(5, 300) + [1500]
  expect report.drift() == 6300
}

test "an evening of only the last hour has both the reserve and the fee" {
  merchant = Merchant { ..half_in_fees, reserve: 1250, evening_hour: 23 }
  day = Day.new([at(22, 1151), at(22, 1150), at(23, 1251), at(23, 1250)])
  expect pacing.decisions(day, merchant, steady(24_000)) == [
    Decision { bid: 1150, outcome: :missed(:reserved) },
    Decision { bid: 1150, outcome: :won(1150) },
    Decision { bid: 1250, outcome: :missed(:out_of_budget) },
    Decision { bid: 1250, outcome: :won(1250) },
  ]

  report = report_of(day, merchant, steady(24_000))
  expect report.planned.map(amount => Int(amount)) == List.filled(23, 50) + [3650]
  expect spent_and_profit(report) == (4800, 5200) and report.drift() == 12_650
}

test "a reserve of the whole budget leaves the first hour nothing, though it has all the weight" {
  merchant = Merchant { ..fee_payer, budget: 3000, reserve: 3000, evening_hour: 1, daily_fee: 700 }
  var weights: [Size; 24] = [0; 24]
  weights[0] = 1
  early = Strategy { ..steady(24_000), plan: Plan { weights } }
  day = Day.new([at(0, 1), at(0, 0), at(1, 2300), at(23, 1)])
  expect pacing.decisions(day, merchant, early).map(decision => decision.outcome)
    == [:missed(:reserved), :won(0), :won(2300), :missed(:out_of_budget)]

  report = report_of(day, merchant, early)
  expect report.planned.map(amount => Int(amount)) == [0] + List.filled(22, 100) + [800]
  expect report.expected_profit == 7000 and report.drift() == 25_300
}

test "the fee never pushes a bid up" {
  day = Day.new([at(0, 100), at(1, 1000)])
  pacer = Strategy { ..steady(20_000), opening_bid: 10_000, step: 100 }
  expect pacing.decisions(day, half_in_fees, pacer) == [
    Decision { bid: 1000, outcome: :won(100) },
    Decision { bid: 890, outcome: :missed(:held_back) },
  ]

  expect report_of(day, half_in_fees, pacer).total.held_back == 1
}

test "a day with no shoppers adds no weight, and the plan is even if none has any" {
  (empty, busy) = (day_of([]), day_of(tuesday))
  expect Plan.following_shoppers_over([empty, busy, empty]) == Plan.following_shoppers(busy)
  expect Plan.following_shoppers_over([empty, empty]) == Plan.even()
}

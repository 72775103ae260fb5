// What a reserve for the evening does to a day.

import pacing { Day, Merchant, Plan, Report, Strategy }
import sim
import tasks

const shop = Merchant { budget: 2400, profit_per_item: 50_000 }
const steady = Strategy { plan: Plan.even(), opening_bid: 24_000, highest_bid: 24_000, step: 0 }

// The advice works a report out in its own way, so both are checked.
fn report_of(day: Day, merchant: Merchant, strategy: Strategy) -> Report {
  :run_ads(best) | :leave_ads_off(best) = pacing.advise_among(day, merchant, [strategy])
  expect best == pacing.replay(day, merchant, strategy) and best.strategy == strategy
  best
}

fn planned(merchant: Merchant, plan: Plan = Plan.even()) -> List<Int> {
  report_of(Day.new([]), merchant, Strategy { ..steady, plan }).planned.map(amount => Int(amount))
}

expect (shop.reserve, shop.evening_hour) == (0, 18)

test "a reserve is from 0 to the budget, and the evening starts from 01:00 to 23:00" {
  expect planned(Merchant { ..shop, reserve: each(0, 2400), evening_hour: each(1, 23) }).sum()
    == 2400
}

test "any other reserve or evening is refused" {
  (reserve, evening_hour) = each((2401, 18), (-1, 18), (0, 0), (0, 24))
  sim.allow_panics(1)
  expect tasks.isolated(() => Merchant { ..shop, reserve, evening_hour }) fails tasks.StopReport {
    ..,
  }
}

test "a plan that already leaves the reserve for the evening stays as it is" {
  expect planned(Merchant { ..shop, reserve: each(0, 300, 600) }) == List.filled(24, 100)
}

test "one rupiah more of reserve moves one rupiah to the evening" {
  expect planned(Merchant { ..shop, reserve: 601 }) == [99] + List.filled(22, 100) + [101]
}

test "the daytime shares the rest of the budget, and the evening the reserve" {
  saver = Merchant { ..shop, reserve: 1500 }
  expect planned(saver) == List.filled(18, 50) + List.filled(6, 250)
  expect report_of(Day.new([]), saver, steady).drift() == 19_200
}

test "the whole budget can be kept for a later evening" {
  expect planned(Merchant { ..shop, reserve: 2400, evening_hour: 20 })
    == List.filled(20, 0) + List.filled(4, 600)
}

test "an evening with no weight shares the reserve evenly" {
  var weights: [Size; 24] = [0; 24]
  weights[9] = 1
  expect planned(Merchant { ..shop, reserve: 600 }, Plan { weights })
    == List.filled(9, 0) + [1800] + List.filled(8, 0) + List.filled(6, 100)
}

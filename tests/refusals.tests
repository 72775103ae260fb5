// What a program is told when a shop's figures are wrong.

import pacing { Merchant, Refusal, Rupiah }
import runtime
import sim
import tasks
import ./helpers { fee_payer, shop }

// Returns the message that making a merchant stops with, if it stops.
fn stop_message(make: fn() -> Merchant) -> Text? {
  _ = tasks.isolated(() => make()) catch _ { return runtime.last_stop()?.message }
  none
}

test "a reserve or an evening hour that's out of range is refused" {
  (reserve, evening_hour) = each((2401, 18), (-1, 18), (0, 0), (0, 24))
  sim.allow_panics(1)
  expect tasks.isolated(() => Merchant { ..shop, reserve, evening_hour }) fails tasks.StopReport {
    ..,
  }
}

test "a fee that's negative, or more than the budget, is refused" {
  daily_fee = each(-1, 100_001)
  sim.allow_panics(1)
  expect tasks.isolated(() => Merchant { ..fee_payer, daily_fee }) fails tasks.StopReport { .. }
}

test "a merchant that's refused says which figure is above the budget" {
  (reserve, daily_fee, figure) = each((0, 5000, "daily fee"), (5000, 0, "reserve"))
  sim.allow_panics(1)
  expect stop_message(() => Merchant { ..shop, reserve, daily_fee })
    == "the {figure} is above the budget"
}

test "however a merchant is made or changed, it's refused for the first figure above the budget" (
  budget: Rupiah,
  reserve: Rupiah,
  daily_fee: Rupiah,
) {
  expected: Text? = if reserve > budget {
    "the reserve is above the budget"
  } else if daily_fee > budget {
    "the daily fee is above the budget"
  } else {
    none
  }

  sim.allow_panics(3)
  richer = Merchant { ..shop, budget: 1_000_000_000_000, reserve, daily_fee }
  expect stop_message(() => Merchant { budget, profit_per_item: 0, reserve, daily_fee }) == expected
  expect stop_message(() => Merchant { ..richer, budget }) == expected
  expect stop_message(() => with_budget(richer, budget)) == expected
}

fn with_budget(take merchant: Merchant, budget: Rupiah) -> Merchant {
  merchant.budget = budget
  merchant
}

test "a program hands over six shops in turn, and is never stopped" {
  var refusals = List<Refusal>(), merchants = List<Merchant>()
  shops = [
    (3000, 0, 18, 3001),
    (3000, 0, 18, -1),
    (3000, 5000, 18, 5000),
    (3000, 0, 24, 0),
    (-1, 0, 18, 0),
    (3000, 3000, 18, 3000),
  ]

  for (budget, reserve, evening_hour, daily_fee) in shops {
    merchant = Merchant.from_figures(
      budget,
      50_000,
      reserve,
      evening_hour,
      daily_fee,
    ) catch refusal {
      refusals.push(refusal)
      continue
    }

    merchants.push(merchant)
  }

  expect refusals == [:daily_fee, :daily_fee, :reserve, :evening_hour, :budget]
  expect merchants == [Merchant { ..shop, budget: 3000, reserve: 3000, daily_fee: 3000 }]
}

test "the first wrong figure is the reason, and its text names it" {
  (first, name) = each(
    (0, "budget"),
    (1, "profit per item"),
    (2, "reserve"),
    (3, "evening hour"),
    (4, "daily fee"),
  )
  wrong = each(Int.min_value(), -1, 1_000_000_000_001, Int.max_value())
  var figures = [3000, 50_000, 0, 18, 0]
  for edit figure in figures[first..] { figure = wrong }
  [budget, profit_per_item, reserve, evening_hour, daily_fee] = figures
  _ = Merchant.from_figures(
    budget, profit_per_item, reserve, evening_hour, daily_fee,
  ) catch refusal {
    expect "{refusal}".starts_with("the {name} is")
    return
  }

  panic("a wrong figure was accepted")
}

expect (shop.reserve, shop.evening_hour) == (0, 18)
expect Merchant.from_figures(2400, 50_000) == shop

test "the figures can be at either end of their ranges" {
  (amount, evening_hour) = each((1_000_000_000_000, 23), (0, 1))
  expect Merchant.from_figures(amount, amount, amount, evening_hour, amount) == Merchant {
    budget: amount,
    profit_per_item: amount,
    reserve: amount,
    evening_hour,
    daily_fee: amount,
  }
}

test "an evening from midnight is refused, even beside the largest amounts" {
  most = 1_000_000_000_000
  expect Merchant.from_figures(most, most, most, 0, most) fails :evening_hour
}

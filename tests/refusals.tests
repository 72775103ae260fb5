// What a program is told when a shop's figures are wrong.

import pacing { Merchant, Rupiah }
import runtime
import sim
import tasks

const shop = Merchant { budget: 3000, profit_per_item: 50_000 }

// Returns the message that making a merchant stops with, if it stops.
fn stop_message(make: fn() -> Merchant) -> Text? {
  _ = tasks.isolated(() => make()) catch _ { return runtime.last_stop()?.message }
  none
}

test "a merchant that's refused says which figure is above the budget" {
  (reserve, daily_fee, figure) = each((0, 5000, "daily fee"), (5000, 0, "reserve"))
  sim.allow_panics(1)
  expect stop_message(() => Merchant { ..shop, reserve, daily_fee })
    == "the {figure} is above the budget"
}

test "however a merchant is made or changed, it's refused for the first figure above the budget" (
  budget: Rupiah,
  reserve: Rupiah,
  daily_fee: Rupiah,
) {
  expected: Text? = if reserve > budget {
    "the reserve is above the budget"
  } else if daily_fee > budget {
    "the daily fee is above the budget"
  } else {
    none
  }

  sim.allow_panics(3)
  richer = Merchant { ..shop, budget: 1_000_000_000_000, reserve, daily_fee }
  expect stop_message(() => Merchant { budget, profit_per_item: 0, reserve, daily_fee }) == expected
  expect stop_message(() => Merchant { ..richer, budget }) == expected
  expect stop_message(() => with_budget(richer, budget)) == expected
}

fn with_budget(take merchant: Merchant, budget: Rupiah) -> Merchant {
  merchant.budget = budget
  merchant
}

// What a program is told when a shop's figures are wrong.

import pacing { Merchant }
import runtime
import sim
import tasks

const shop = Merchant { budget: 3000, profit_per_item: 50_000 }

// Returns the message that making a merchant stops with, if it stops.
fn stop_message(make: fn() -> Merchant) -> Text? {
  _ = tasks.isolated(() => make()) catch _ { return runtime.last_stop()?.message }
  none
}

test "a merchant that's refused says which figure is above the budget" {
  (reserve, daily_fee, figure) = each((0, 5000, "daily fee"), (5000, 0, "reserve"))
  sim.allow_panics(1)
  expect stop_message(() => Merchant { ..shop, reserve, daily_fee })
    == "the {figure} is above the budget"
}

// A helper for the tests of the usual advice.

import pacing { Day, DaysReport, Merchant, Report }

// Expects the same advice to run the ads, for one day and over a list of just that day.
pub fn usual_advice(day: Day, merchant: Merchant) -> Report {
  :run_ads(best) = pacing.advise(day, merchant) else panic("the ads were left off")
  expect pacing.advise_over([day], merchant) == :run_ads(DaysReport {
    strategy: best.strategy,
    expected_profit: best.expected_profit,
    days: [best],
  })

  best
}

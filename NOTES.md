# Notes

## Rules that must always hold
1. I never spend more than my budget in a day, by even one rupiah. That includes my daily fee.
2. An auction that I win never costs me more than I bid.
3. Each day that I'm shown for a strategy is exactly what a plain replay of that day gives.
4. I'm never told to run the ads unless they're expected to earn more than their fees. So if every
   strategy is expected to lose money, I'm told to leave them off. Over several days, that goes by
   each strategy's total.
5. No strategy that was tried would have earned me more, over my day or my days, than the one that
   I'm advised to run. Of those that earn me as much for the least spending, none keeps closer to its
   plan.
6. My hours add up to my day, and each auction is counted once: as won, or as missed for one reason.
7. My bid only goes up when I'm behind plan, and only goes down when I'm ahead of it.
8. Before my evening starts, I only spend what's left after both my fee and my reserve. None of my
   reserve is due until then, so my bid isn't pushed up after it.
9. Each day's spending and profit count the fee exactly once.
10. With a fee, I'm treated exactly as a shop with no fee whose budget is smaller by that much, and
    whose reserve is mine, or all of that budget if it's less. We have the same usual strategies,
    bids, outcomes, drift and best strategy.
11. The lowest usual highest bid, held steady, never misses an auction as `out_of_budget` or
    `reserved`.

## Other rules
- A review comes before any auction in the same second.
- The amount due at a review is rounded down, and rises evenly through each hour. Spending exactly
  that amount leaves the bid where it is.
- Whether a reserve changes the amounts due goes by the rounded amount that's due when the evening
  starts. So a plan that's over by a fraction of a rupiah isn't changed.
- An auction whose price is 0 is always won, even with no budget left.
- A `Day` has hidden fields, so a pattern for one is written `Day { auctions, .. }`.
- A `Merchant` whose budget is lowered below its reserve or its fee panics, as one that's made that way
  does. If both are above the budget, the message names the reserve.
- Asking for advice with no strategies or no days is the caller's mistake, and the call panics. Listing
  the usual strategies for no days does too. Scoring no strategies returns no scores.
- A day that's given twice counts twice, and pays the fee twice.

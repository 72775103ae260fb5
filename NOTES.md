# Notes

## Open questions about the spec
- **Should the budget last until evening even when that earns no more?** Here the best settings are
  those with the highest expected profit, and a tie ignores when the money is spent. So if every
  auction costs the same for the same chance, the advice can spend it all in the first hour, though
  other strategies earn as much and last all day. The alternative is to prefer one that keeps to its
  plan, and then the question is how much profit it may give up for that.
- **What does a won auction cost?** The spec only says that it's never more than the bid. Here it
  costs the competing price, as in a second-price auction, and a bid that equals that price wins.
  On a marketplace that charges the bid itself, the spending here would be too low.
- **What if the best strategy only breaks even?** The spec covers strategies that lose money. Here
  the ads stay off unless one is expected to gain something.
- **Does any caller take a `Day` apart with a pattern?** It now has hidden fields, for the work that
  merchants share, so `Day { auctions } = day` has to be written `Day { auctions, .. } = day`. I
  assumed that callers write `day.auctions`, as README.md does. Without those fields, each shop's
  advice would have to read the whole log again.

## Rules that must always hold
1. I never spend more than my budget, by even one rupiah.
2. An auction that I win never costs me more than I bid.
3. The spending that I'm shown for a strategy is exactly what a plain replay of it gives.
4. If every strategy is expected to lose money, I'm told to leave the ads off.
5. No strategy that was tried would have earned me more than the one that I'm advised to run.
6. My hours add up to my day, and each auction is counted once: as won, or as missed for one reason.
7. My bid only goes up when I'm behind plan, and only goes down when I'm ahead of it.

## Other rules
- Auctions in the same second are held in the log's order, after any review in that second.
- The amount due at a review is rounded down, and rises evenly through each hour. Spending exactly
  that amount leaves the bid where it is.
- An auction whose price is 0 is always won, even with no budget left.
- Of two strategies with the same expected profit, the one that spends less is better, and then the
  one that's earlier in the list.
- Advice to leave the ads off still holds the best strategy's report, to show why.
- An empty list of strategies is the caller's mistake in `advise_among`, which panics.

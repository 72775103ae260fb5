# pacing

A Stet package that replays a day of advertising auctions under many bidding strategies, so that a
small merchant's budget lasts until the evening shoppers arrive. It returns the best settings, their
hourly spending and the reasons that auctions were missed, or it advises leaving the ads off.

## Start here

Add the package to your project with `stet add PATH_TO_THIS_FOLDER shop/pacing`, and then:

```stet
import shop/pacing { Auction, Day, Merchant }

fn main() {
  day = Day.new([
    Auction { second: 9 * 3600, price: 800, sale_chance: 0.02 },
    Auction { second: 19 * 3600, price: 500, sale_chance: 0.04 },
    Auction { second: 20 * 3600, price: 450, sale_chance: 0.05 },
  ])

  match pacing.advise(day, Merchant { budget: 1000, profit_per_item: 45_000 }) {
    :run_ads(best) => {
      Console.print("Open at Rp {best.strategy.opening_bid} a sale.")
      Console.print("Spend Rp {best.total.spent}, and expect Rp {best.expected_profit} of profit.")
      Console.print("Missed at 09:00: {best.hours[9].missed()}")
    }
    :leave_ads_off(_) => Console.print("Leave the ads off.")
  }
}
```

It passes up the dear morning auction, buys both evening ones, and prints:

    Open at Rp 11250 a sale.
    Spend Rp 950, and expect Rp 3100 of profit.
    Missed at 09:00: 1

A log with the columns `second,price,sale_chance` can be read by `csv.decode<Auction>(text, ',')`,
which refuses a number that's out of range. Money is whole rupiah, up to a trillion. A chance is from
0 to 1, with up to six decimal places. The log may be in any order.

The demo shows a made-up day hour by hour. Without pacing, the shop's money is gone before 11:00.
With it, the same budget lasts past 22:00, and is expected to earn four times as much.

    stet build demo/main.stet -o tmp/demo && tmp/demo

| Call | What it returns |
|-|-|
| `advise(day, merchant)` | The advice, from the usual strategies |
| `advise_among(day, merchant, strategies)` | The advice, from one or more of your own |
| `usual_strategies(day, merchant)` | 512 strategies, none of which bids more than an auction is worth |
| `score_all(day, merchant, strategies)` | Each strategy's spending, expected sales and expected profit |
| `replay(day, merchant, strategy)` | One strategy's `Report`, with a `Tally` and a planned amount for each hour |
| `decisions(day, merchant, strategy)` | Its bid and the outcome in each of `day.auctions` |

## How a strategy bids

A `Strategy` is a `plan`, an `opening_bid`, a `highest_bid` and a `step`.

- It keeps a **bid per sale**, which starts at `opening_bid`. In an auction it bids that times the
  chance of a sale, rounded down, but never more than what's left of the budget.
- A bid that reaches the competing price wins, and pays that price.
- Every five minutes from midnight, spending is compared with the plan. The bid per sale goes up by
  `step` if it's behind, and down if it's ahead, and stays between 0 and `highest_bid`.
- A `Plan` shares the budget among the hours by their `weights`. Write your own, or use `Plan.even()`
  or `Plan.following_shoppers(day)`.

A missed auction gets the first of these reasons that applies:

| Reason | Meaning |
|-|-|
| `too_expensive` | Even `highest_bid` would have lost |
| `out_of_budget` | What was left didn't cover the price |
| `held_back` | The bid was being kept lower, to stay on plan |

Expected profit is the won auctions' chances times the profit per item, less the spending, rounded
down to a rupiah. The best strategy has the most of it. It's the best for the day in the log, with
rivals who don't react, so expect less from another day.

## Speed

`score_all` and the advice run one strategy in each SIMD lane, 32 to a group, with groups on all
cores. These times are for the 512 usual strategies, on a four-core Xeon with AVX-512:

| Auctions | Plain replays | `score_all`, one core | `score_all`, four cores | `advise` |
|-:|-:|-:|-:|-:|
| 5,000 | 45 ms | 0.5 ms | 0.5 ms | 0.5 ms |
| 1,000,000 | 12 s | 33 ms | 21 ms | 55 ms |

    stet build demo/bench.stet -o tmp/bench && tmp/bench 1000000

A lane holds up to Rp 2,147,483,647. If the budget is larger, or some strategy's bid per sale can
get that high, the call gives the same answers at the speed of plain replays.

## What's proved

These are about the plain replay, which gives every figure in a report, a decision or the advice.

- Spending never exceeds the budget.
- A won auction costs its competing price, and never more than the bid. An auction is only missed if
  the bid was below that price.
- If every strategy is expected to lose money, the advice is to leave the ads off. Advice to run them
  holds the plain replay of one of the strategies, with an expected profit of at least Rp 1.
- A strategy whose highest bid is at most the profit per item is never expected to lose money.
- The hours' spending and wins add up to the day's, and the wins and misses add up to the number of
  auctions.
- A review only raises the bid if spending is below the amount due, and only lowers it if it's above.

## What's only tested

- **That the SIMD lanes match the plain replay exactly,** and so that no score from `score_all` is
  over the budget, that the advised strategy is the best, and that the ads are only left off when none
  pays. The winner's score is also checked against its plain replay whenever advice is given, and a
  difference panics.
- When reviews happen and what they're given, the amounts due, the exact bids, the expected sales, and which
  hour and reason an auction is counted under. A separate slow model checks these, and the lanes.

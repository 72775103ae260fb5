# pacing

A Stet package that replays a day of advertising auctions under many bidding strategies, so that a
small merchant's budget lasts until the evening shoppers arrive. It returns the best settings, their
hourly spending and the reasons that auctions were missed, or it advises leaving the ads off.

## Start here

Add the package to your project with `stet add PATH_TO_THIS_FOLDER shop/pacing`, and then:

```stet
import shop/pacing { Auction, Day, Merchant }

fn main() {
  day = Day.new([
    Auction { second: 9 * 3600, price: 800, sale_chance: 0.02 },
    Auction { second: 19 * 3600, price: 500, sale_chance: 0.04 },
    Auction { second: 20 * 3600, price: 450, sale_chance: 0.05 },
  ])

  match pacing.advise(day, Merchant { budget: 1000, profit_per_item: 45_000 }) {
    :run_ads(best) => {
      Console.print("Open at Rp {best.strategy.opening_bid} a sale.")
      Console.print("Spend Rp {best.total.spent}, and expect Rp {best.expected_profit} of profit.")
      Console.print("Missed at 09:00: {best.hours[9].missed()}")
    }
    :leave_ads_off(_) => Console.print("Leave the ads off.")
  }
}
```

It passes up the dear morning auction, buys both evening ones, and prints:

    Open at Rp 11250 a sale.
    Spend Rp 950, and expect Rp 3100 of profit.
    Missed at 09:00: 1

A log with the columns `second,price,sale_chance` can be read by `csv.decode<Auction>(text, ',')`,
which refuses a number that's out of range. Money is whole rupiah, up to a trillion. A chance is from
0 to 1, with up to six decimal places. The log may be in any order.

The demo shows a made-up day hour by hour. Without pacing, the shop's money is gone before 11:00.
With it, the same budget lasts past 22:00, and is expected to earn four times as much.

    stet build demo/main.stet -o tmp/demo && tmp/demo

| Call | What it returns |
|-|-|
| `advise(day, merchant)` | The advice, from the usual strategies |
| `advise_among(day, merchant, strategies)` | The advice, from one or more of your own |
| `usual_strategies(day, merchant)` | 512 or more strategies, none of which bids more than an auction is worth |
| `score_all(day, merchant, strategies)` | Each strategy's spending, expected sales and expected profit |
| `replay(day, merchant, strategy)` | One strategy's `Report`, with a `Tally` and a planned amount for each hour |
| `report.drift()` | How far a `Report`'s spending strayed from its plan, in rupiah |
| `decisions(day, merchant, strategy)` | Its bid and the outcome in each of `day.auctions` |

## How a strategy bids

A `Strategy` is a `plan`, an `opening_bid`, a `highest_bid` and a `step`.

- It keeps a **bid per sale**, which starts at `opening_bid`. In an auction it bids that times the
  chance of a sale, rounded down, but never more than what's left of the budget.
- A bid that reaches the competing price wins, and pays that price.
- Every five minutes from midnight, spending is compared with the plan. The bid per sale goes up by
  `step` if it's behind, and down if it's ahead, and stays between 0 and `highest_bid`.
- A `Plan` shares the budget among the hours by their `weights`. Write your own, or use `Plan.even()`
  or `Plan.following_shoppers(day)`.

A missed auction gets the first of these reasons that applies:

| Reason | Meaning |
|-|-|
| `too_expensive` | Even `highest_bid` would have lost |
| `out_of_budget` | What was left didn't cover the price |
| `held_back` | The bid was too low at that time, though `highest_bid` would have won |

A bid is low after spending ran ahead of plan, but also while it's still climbing from a low
`opening_bid`. So compare an hour's spending with its plan before blaming `held_back` on the budget.

## Which strategy is best

Expected profit is the won auctions' chances times the profit per item, less the spending, rounded
down to a rupiah.

A strategy's **drift** says how far it strayed from its own plan. At the end of each of the 24 hours,
take the gap between all that it has spent so far and all that it had planned so far, by its report's
hourly figures. Being behind counts the same as being ahead. The drift is the sum of those gaps.

The best strategy is the one with:

1. the highest expected profit;
2. then the least spending;
3. then the least drift;
4. then the earliest place in the list.

If it only breaks even or loses money, the ads stay off, and the advice holds its report to show why.
It's the best for the day in the log, with rivals who don't react, so expect less from another day.

No profit is given up for less drift, not even a rupiah. And the least drift doesn't always leave
money for the evening. On an even plan for Rp 2,400, spending it all at 09:00 drifts 15,000, and
spending it all at 20:00 drifts 21,600. If they earn the same, the morning is advised.

The usual strategies have 16 highest bids, from the profit per item down to a hundredth of it, with
32 strategies for each. If even the lowest of those could spend the whole budget, lower ones are
added. They're a coarse search, so a strategy of your own may earn more.

## Speed

Make a `Day` once, and use it for every merchant who bids on that day. `Day.new` does the work that
they share, and keeps about 16 bytes for each auction beside the auction's own 24.

These times are for a marketplace's nightly run, on a four-core Xeon with AVX-512. Its logs are out
of time order, and its peak memory is 48 MB.

| Work | Four cores | One core |
|-|-:|-:|
| `Day.new` for 1,000,000 auctions | 20 ms | 52 ms |
| `advise` for 100 shops on that day | 40 ms | 35 ms |
| `score_all` for 16,384 strategies on that day | 14 ms | 43 ms |
| `Day.new` for 2,000 logs of 5,000 auctions | 128 ms | 124 ms |
| `advise` for a shop on each of those | 115 ms | 112 ms |

    stet build demo/nightly.stet -o tmp/nightly && tmp/nightly

Ties need no extra replays, since each lane adds up its own drift. On a day of a million identical
auctions, where up to about 300 usual strategies tie, `advise` takes under 4 ms. If they're all in
one second, it takes up to 25 ms. With a budget beyond a lane (see below), it takes about a second.

A small day and the usual strategies only use one core, so run many shops with `parallel.map`.
`replay` and `decisions` are the plain replay, which takes about 14 ms for a million auctions.
demo/bench.stet compares it with the lanes.

- One strategy runs in each SIMD lane, 32 to a group (engine/lanes.stet).
- In an hour with over 4,096 auctions, a lane looks up what it wins in five minutes from running
  totals, and only visits auctions when its money runs short (engine/ladder.stet).
- The advice runs the likely winners first, and drops another strategy once it can't even tie with
  them (engine/contest.stet).

A lane holds up to Rp 2,147,483,647. If the budget is larger, or some strategy's bid per sale can
get that high, the call gives the same answers by plain replays, in batches of at least 32 to a
core. Advice on a million auctions then takes a second or two.

## What's proved

engine/rules.stet states the rules under "How a strategy bids", and the drift, with the amounts due
in engine/plan.stet. The plain replay, the lanes and the advice's report are each proved to follow
them, for every day, merchant and strategy. The longer proofs are in engine/proofs/.

Of the advice, from `advise` or `advise_among`:

- Its report is exactly the plain replay of one of the strategies that were tried.
- None of those would have earned more, or as much for less. Of those that earn and spend the same,
  none drifts less, and a tie on all three goes to the earliest. This covers budgets and bids of
  every size, the strategies that are dropped early, and the rounding of the floats that drop them.
- It's to run the ads if that report expects a profit of at least Rp 1, and otherwise to leave them
  off. So they stay off if every strategy loses money.

Of every report, from `replay` or in the advice:

- Neither the day's spending nor the sum of its hours exceeds the budget.
- The hours add up to the day in every column, and each auction is counted once: as won, or as
  missed for one reason.
- Its spending is what its `decisions` cost.
- Each hour's figures, the planned amounts, the drift and the expected profit are those that the
  rules give.

Of `decisions`:

- Each bid and each outcome is the one that the rules give, and together they stay within the budget.
- A won auction costs its competing price, and never more than the bid. An auction is only missed if
  the bid was below that price.
- The bid per sale only goes up at a review if the auctions before it cost less than is due, and only
  goes down if they cost more.

Of the rest:

- Each score from `score_all` is exactly the plain replay's, and is within the budget.
- `usual_strategies` returns at least 512 strategies, none of which bids above the profit per item.
  No such strategy is ever expected to lose money.
- Their highest bids start at the profit per item, and never drop by more than about two thirds at a
  time. At the last one, the budget would pay for every auction of the day that it reaches.
- `Plan.following_shoppers` weighs each hour by the sum of its auctions' chances of a sale, and is
  even if they're all 0.
- A `Day` has the log's auctions in time order, with those in the same second in the log's order.
  Its losing bids and running totals are true of those auctions.

## Where the proofs stop

- They're about calls that return. That a valid call doesn't panic, or run forever, is only tested.
  A comparison with the plain replay also supposes that it returns.
- They take the compiler, the standard library and the processor on trust. The winner's score and drift
  are still compared with its report whenever advice is given, and a difference panics.

## What's only tested

- That the rules in engine/rules.stet are the ones on this page. They share constants with the code,
  such as the five minutes. A slow model that shares nothing checks both (tests/model.tests).
- That the fast code returns, on generated days, merchants and strategies. test/large_day.stet also
  runs days of up to ten million auctions, with real vector instructions and threads.
- The usual strategies' plans, opening bids and steps, and so that the advice keeps the budget for a
  much cheaper evening. On one large day, it earns at least 80% of what the best steady bid would,
  for eight shops.
- That the search drops strategies which can't tie, when it's given the leader's profit.
- Reading a log from CSV.

Nothing checks the speed. Time demo/nightly.stet after a change.

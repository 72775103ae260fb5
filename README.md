# pacing

Small sellers on a marketplace often spend their whole advertising budget before lunch, and miss the
shoppers who come in the evening. This Stet package replays a log of advertising auctions under many
bidding strategies, and advises a shop which one to run. It shows that strategy's spending in each
hour, and why it missed the auctions that it did. If no strategy is expected to make a profit, it
advises leaving the ads off.

## Get advice for a shop

Add the package to your project with `stet add PATH_TO_THIS_FOLDER shop/pacing`. Then make a `Day`
from the log and a `Merchant` from the shop's figures, and call `advise`:

```stet
import shop/pacing { Auction, Day, Merchant }

fn main() {
  day = Day.new([
    Auction { second: 9 * 3600, price: 800, sale_chance: 0.02 },
    Auction { second: 19 * 3600, price: 500, sale_chance: 0.04 },
    Auction { second: 20 * 3600, price: 450, sale_chance: 0.05 },
  ])

  match pacing.advise(day, Merchant { budget: 1000, profit_per_item: 45_000 }) {
    :run_ads(best) => {
      Console.print("Open at Rp {best.strategy.opening_bid} a sale.")
      Console.print("Spend Rp {best.total.spent}, and expect Rp {best.expected_profit} of profit.")
      Console.print("Missed at 09:00: {best.hours[9].missed()}")
    }
    :leave_ads_off(_) => Console.print("Leave the ads off.")
  }
}
```

It passes up the dear morning auction, buys both evening ones, and prints:

    Open at Rp 11250 a sale.
    Spend Rp 950, and expect Rp 3100 of profit.
    Missed at 09:00: 1

The demo shows a made-up day hour by hour. Without pacing, the shop's money is gone before 11:00.
With it, the same budget lasts past 22:00, and is expected to earn four times as much.

    stet build demo/main.stet -o tmp/demo && tmp/demo

### The log

An `Auction` has the `second` of the day in which it was held, the `price` of the highest competing
bid, and the `sale_chance` that the ad sells an item. Money is in whole rupiah, up to a trillion. A
chance is from 0 to 1, with up to six decimal places. The log may be in any order, and auctions in the
same second are held in the log's order.

A log with the columns `second,price,sale_chance` can be read by `csv.decode<Auction>(text, ',')`,
which refuses a number that's out of range.

### The shop

| A `Merchant`'s figure | What it is | Its range | If it's left out |
|-|-|-|-|
| `budget` | The most that a day may cost | 0 to a trillion | |
| `profit_per_item` | What one sale makes | 0 to a trillion | |
| `reserve` | What to keep for the evening's auctions | 0 to the budget | 0 |
| `evening_hour` | When the evening starts | 1 to 23 | 18 |
| `daily_fee` | A flat fee for each day that the ads are on | 0 to the budget | 0 |

Every call that takes a merchant obeys all of these. Writing `Merchant { … }` with a figure that's out
of range stops the program. For a reserve or a fee above the budget, the message says which.

For figures that come from a shop, call `Merchant.from_figures` instead. It takes any whole numbers in
the table's order, and the last three can be left out. It returns the merchant, or fails with a
`Refusal` that names the first wrong figure, such as `:daily_fee`:

```stet
import shop/pacing { Merchant }

fn main() {
  shops = [("Batik", 3000, 50_000, 0, 18, 5000), ("Kopi", 3000, 50_000, 1000, 19, 500)]
  for (name, budget, profit, reserve, evening, fee) in shops {
    shop = Merchant.from_figures(budget, profit, reserve, evening, fee) catch refusal {
      Console.print("{name} is refused: {refusal}.")
      continue
    }

    Console.print("{name} keeps Rp {shop.reserve} until {shop.evening_hour}:00.")
  }
}
```

    Batik is refused: the daily fee is negative, or above the budget.
    Kopi keeps Rp 1000 until 19:00.

### Several days

Advice from one day fits that day in hindsight. For a strategy to run tomorrow, give `advise_over`
the logs of several days:

```stet
import shop/pacing { Auction, Day, Merchant }

fn main() {
  // Each day has two morning auctions, and one in the evening whose price varies.
  week = [300, 250, 280, 400, 300, 350, 900].map(evening_price => Day.new([
    Auction { second: 9 * 3600, price: 500, sale_chance: 0.04 },
    Auction { second: 10 * 3600, price: 500, sale_chance: 0.04 },
    Auction { second: 20 * 3600, price: evening_price, sale_chance: 0.05 },
  ]))

  shop = Merchant { budget: 1000, profit_per_item: 45_000, reserve: 300, evening_hour: 18 }
  match pacing.advise_over(week, shop) {
    :run_ads(best) => {
      Console.print("Open at Rp {best.strategy.opening_bid} a sale.")
      Console.print("Expect Rp {best.expected_profit} of profit in a week.")
      Console.print("Spent each day: {best.days.map(day => day.total.spent)}")
      Console.print("Missed for the reserve: {best.days.sum(day => day.total.reserved)}")
    }
    :leave_ads_off(_) => Console.print("Leave the ads off.")
  }
}
```

    Open at Rp 22500 a sale.
    Expect Rp 20720 of profit in a week.
    Spent each day: [800, 750, 780, 900, 800, 850, 500]
    Missed for the reserve: 7

Each day is replayed on its own, from the opening bid, with the whole budget and reserve, and pays its
own fee. Whether or not the ads run, the advice holds a `DaysReport`. That has the `strategy`, its
total `expected_profit`, and its `Report` for each of the `days`, in the order given.

### All the calls

| Call | What it returns |
|-|-|
| `advise(day, merchant)` | The advice, from the usual strategies |
| `advise_among(day, merchant, strategies)` | The advice, from one or more of your own |
| `advise_over(days, merchant)` | One strategy for one or more days, from the usual ones |
| `advise_over_among(days, merchant, strategies)` | The same, from one or more of your own |
| `usual_strategies(day, merchant)` | The strategies that `advise` tries |
| `usual_strategies_over(days, merchant)` | The strategies that `advise_over` tries |
| `score_all(day, merchant, strategies)` | Each strategy's spending, expected sales and expected profit |
| `replay(day, merchant, strategy)` | One strategy's `Report`, with a `Tally` and a planned amount for each hour |
| `decisions(day, merchant, strategy)` | Its bid and the outcome in each of `day.auctions` |
| `report.drift()` | How far a `Report`'s spending strayed from its plan, in rupiah |
| `Merchant.from_figures(budget, …)` | A merchant from five whole numbers, or it fails with the reason |
| A plan's `due_for`, `schedule_for` and `by_hour_for` | What's due for a merchant by one review, by every review, and in each hour |
| A plan's `due_by`, `schedule` and `by_hour` | The same, for a budget with no reserve or fee |

## How a day is replayed

### How a strategy bids

A `Strategy` is a `plan`, an `opening_bid`, a `highest_bid` and a `step`.

- It keeps a **bid per sale**, which starts at `opening_bid`. In an auction it bids that times the
  chance of a sale, rounded down, but never more than may be spent at that time.
- A bid that reaches the competing price wins, and pays that price.
- Its `Plan` shares the auctions' money among the hours, by their `weights`. You can write your own,
  or use `Plan.even()`, `Plan.following_shoppers(day)` or `Plan.following_shoppers_over(days)`.
- Every five minutes from midnight, a **review** compares the spending with what's due by the plan.
  The bid per sale goes up by `step` if it's behind, and down if it's ahead, and stays between 0 and
  `highest_bid`.

### What may be spent

With no fee or reserve, the auctions may spend all that's left of the budget.

**The fee comes out of the budget.** It's set aside from midnight, so with a budget of Rp 3,000 and a
fee of Rp 1,000, the auctions get Rp 2,000, and that's what a plan shares out. To give them all
Rp 3,000, add the fee to the budget.

The fee is charged once as each day ends, after its last auction, even if it had none. It counts as
spending in the last hour, in the day's total and in a score, but it's never won or missed, and isn't
in `decisions`. It falls due as it's charged, so the planned hours add up to the budget, and the fee
never pushes a bid up or adds to the drift.

**The reserve is for the evening's auctions,** so the daytime leaves both it and the fee. With a
reserve of Rp 1,500, that shop's auctions can cost Rp 500 before the evening, and still Rp 2,000 in
all. The two together may exceed the budget. All that the fee leaves then waits for the evening, and
the daytime's bids are 0.

If some of the reserve would be due when the evening starts, the plan changes. The earlier hours only
share what the daytime may spend. The evening's hours share the rest by their weights, or evenly if
those are all 0. Reviews, planned amounts and drift all use these amounts.

A reserve can cost profit, or go unspent. On the last day of the week above, it stops the shop from
buying the second morning auction, which would have gained Rp 1,300. The evening's auction then costs
more than is left, so the reserve is never used. A reserve can even keep the ads off, if it leaves
the daytime too little and the evening has nothing worth buying. The report's `reserved` count shows
what it stopped the shop from buying.

### Why an auction is missed

A missed auction gets the first of these reasons that applies:

| Reason | Meaning |
|-|-|
| `too_expensive` | Even `highest_bid` would have lost |
| `out_of_budget` | What was left, less the fee, didn't cover the price |
| `reserved` | It was before the evening, and the price would have dug into the reserve |
| `held_back` | The bid was too low at that time, though `highest_bid` would have won |

A bid is low after spending ran ahead of plan, but also while it's still climbing from a low
`opening_bid`. So compare an hour's spending with its plan before blaming `held_back` on the budget.

## Which strategy is advised

Expected profit is the won auctions' chances times the profit per item, less the spending, rounded
down to a rupiah. The spending is what the won auctions cost, plus the fee.

A strategy's **drift** says how far it strayed from its own plan. At the end of each of the 24 hours,
take the gap between all that it has spent so far and all that it had planned so far, by its report's
hourly figures. Being behind counts the same as being ahead. The drift is the sum of those gaps.

The best strategy is the one with:

1. the highest expected profit;
2. then the least spending;
3. then the least drift;
4. then the earliest place in the list.

Over several days, those are its totals, with each day's profit rounded down first.

If the best only breaks even or loses money, the ads stay off. The advice still holds its report, which
shows what running them would have done, with the fee. The best is for the days in the logs, with
rivals who don't react, so expect less from another day.

No profit is given up for less drift, not even a rupiah. And the least drift doesn't always leave
money for the evening. On an even plan for Rp 2,400, spending it all at 09:00 drifts 15,000, and
spending it all at 20:00 drifts 21,600. If they earn the same, the morning is advised.

### The usual strategies

There are 640 or more usual strategies, and none bids more than an auction is worth. They have 20
highest bids, from the profit per item down to a hundredth of it, with 32 strategies for each. Lower
ones are added until the lowest, held steady, would win every auction that it's high enough for,
despite the fee and the reserve. Over several days, they go as low as they would for any one of the
days, and the plan that follows shoppers adds up all the days' chances.

**They're a coarse search.** From 85% to 100% of the profit per item, the highest bids are three
percentage points apart, give or take a rupiah. Below that they're up to 13 points apart. The advice
may not tell apart auctions whose costs per sale lie between the same two bids. So a strategy of your
own may earn more, even when the advice is to leave the ads off.

## Speed

Make a `Day` once, and use it for every merchant who bids on that day. `Day.new` does the work that
they share, and keeps about 16 bytes for each auction beside the auction's own 24.

These times are for a marketplace's nightly run, on a four-core EPYC with AVX-512. Its logs are out
of time order, and its peak memory is about 300 MB, when it holds the larger week. The shops that
are advised over a week keep 30% for the evening.

| Work | Four cores | One core |
|-|-:|-:|
| `Day.new` for 1,000,000 auctions | 13 ms | 36 ms |
| `advise` for 100 shops on that day | 34 ms | 33 ms |
| `score_all` for 16,384 strategies on that day | 12 ms | 39 ms |
| `Day.new` for 2,000 logs of 5,000 auctions | 73 ms | 75 ms |
| `advise` for a shop on each of those | 104 ms | 106 ms |
| `advise_over` for 100 shops, on a week of 1,000,000 auctions a day | 1,110 ms | 3,130 ms |
| `score_all` for their strategies on each of those days | 1,060 ms | 3,000 ms |
| `advise_over` for 100 shops, on a week of 5,000 auctions a day | 61 ms | 184 ms |
| `score_all` for their strategies on each of those days | 56 ms | 174 ms |

    stet build demo/nightly.stet -o tmp/nightly && tmp/nightly

Those shops have no fee. A shop with one takes about as long as one with that much less budget and no
fee. A large fee or reserve can add lower bids, and so more strategies to try.

Ties need no extra replays. On a day of a million identical auctions, where hundreds of usual
strategies tie, `advise` takes under 4 ms. If they're all in one second, it takes up to 40 ms.

`advise` only uses one core on a small day, so run many shops with `parallel.map`.

`replay` and `decisions` are the **plain replay**, which goes through the auctions one at a time, and
takes about 14 ms for a million. The scores and the advice run each strategy in a SIMD **lane**.
demo/bench.stet compares the two.

**Huge amounts are far slower.** A lane holds up to Rp 2,147,483,647. If the budget is larger, or some
strategy's bid per sale can get that high, the call gives the same answers by plain replays, in
batches of at least 32 to a core. The usual advice on a million auctions then takes a second or two
for each day, and about a second for that day of ties. With such a budget, scoring 16,384 strategies
on a million auctions takes about a minute.

For no cap, give a huge `highest_bid`. Such a strategy keeps its lane if a day's steps can't take its
bid that high. Its report only needs a plain replay if it could reach an auction that costs more per
sale than a lane holds.

## What's proved

engine/rules.stet states the rules under "How a day is replayed" and the drift, with the amounts due
in engine/plan.stet. The plain replay, the lanes and the advice's report are each proved to follow
them, for every day, merchant and strategy.

These hold for the advice from `advise` or `advise_among`:

- Its report is exactly the plain replay of one of the strategies that were tried.
- None of those would have earned more, or as much for less. Of those that earn and spend the same,
  none drifts less, and a tie on all three goes to the earliest. This holds for budgets and bids of
  every size, and includes the strategies that the search drops early.
- It's to run the ads if that report expects a profit of at least Rp 1, and otherwise to leave them
  off. So they only run if the won auctions gain more than the fee, and they stay off if every
  strategy loses money.

These hold for the advice over several days, from `advise_over` or `advise_over_among`:

- It names one of the strategies that were tried. Each day's report is exactly that strategy's plain
  replay of that day, and the total is the sum of their profits.
- None of those strategies would have earned more over the days. Ties go to the least total spending,
  then to the least total drift, and then to the earliest.
- It's to run the ads if the total is at least Rp 1, and otherwise to leave them off. So they only run
  if the won auctions gain more than all the days' fees.

These hold for every report, from `replay` or in either kind of advice:

- Neither the day's spending nor the sum of its hours exceeds the budget. Both include the fee.
- The hours before the evening only spend and plan what's left after both the fee and the reserve.
- The hours add up to the day in every column, and each auction is counted once: as won, or as
  missed for one reason.
- The fee is counted exactly once. The spending is what its `decisions` cost plus the fee, and the
  profit is what they gain less the fee. The fee is in the last hour's spending, and in no other hour's.
- Each hour's figures, the planned amounts, the drift and the expected profit are those that the
  rules give.

These hold for `decisions`:

- Each bid and each outcome is the one that the rules give, and together they leave enough of the
  budget for the fee.
- No bid is large enough to leave the fee unpaid, and none before the evening is more than what's
  left after both the fee and the reserve.
- A won auction costs its competing price, and never more than the bid. An auction is only missed if
  the bid was below that price.
- The bid per sale only goes up at a review if the auctions before it cost less than is due, and only
  goes down if they cost more.

These compare a shop that has a fee with one that has none, and whose budget is smaller by that much.
The second has the same reserve, or all of its budget if that's less.

- They have the same usual strategies, over one day or several.
- Any strategy has the same bids, outcomes and drift for both.
- Any list of strategies has the same best one for both, over one day or several.

These hold for the other calls:

- `Merchant.from_figures` never panics. It fails for the first figure that's out of range, and otherwise
  returns the merchant with just those figures.
- Each score from `score_all` is exactly the plain replay's, and is within the budget.
- `usual_strategies` and `usual_strategies_over` return at least 640 strategies, none of which bids
  above the profit per item. No such strategy is ever expected to lose more than the fee in a day.
- Their highest bids start at the profit per item, and never drop by more than about two thirds at a
  time. Down to 85% of that profit, they're at most three points apart, give or take a rupiah.
- The lowest can pay for every auction that it's high enough for, despite the fee and the reserve. So
  a strategy with that highest bid, steady or not, never misses one as `out_of_budget` or `reserved`,
  on any of the days.
- `Plan.following_shoppers` weighs each hour by the sum of its auctions' chances of a sale, and is
  even if they're all 0. `Plan.following_shoppers_over` does so for all the days together.
- A `Day` has the log's auctions in time order, with those in the same second in the log's order.
  The figures that it works out in advance, for speed, agree with those auctions.

### Where the proofs stop

- The advice is only proved to be the best of the strategies that were tried. One that wasn't tried
  may earn much more, even when the advice is to leave the ads off.
- The proofs are about calls that return. That a valid call doesn't panic, or run forever, is only tested.
  A comparison with the plain replay also supposes that it returns.
- They take the compiler, the standard library and the processor on trust. The winner's score and drift
  are still compared with its report whenever advice is given, and a difference panics.

## What's only tested

- The rules in engine/rules.stet are only tested to be the ones on this page. They share constants
  with the code, such as the five minutes. A slow model that shares nothing checks both
  (tests/model.tests).
- The fast code is only tested to return, on generated days, merchants and strategies.
  test/large_day.stet also runs days of up to ten million auctions, reserves, fees and a week, with
  real vector instructions and threads.
- Tests check that a reserve or a fee only adds to the usual strategies, and that those for several
  days have just the highest bids of the day that goes lowest. They also check the usual strategies'
  plans, opening bids and steps.
- Tests check that the usual advice keeps the budget for much cheaper auctions later on. For eight
  shops with no fee or reserve, on one large day, it earns at least 80% of what the best steady bid
  would.
- A test checks that the search drops strategies which can't tie, when it's given the leader's profit.
- Reading a log from CSV is only tested, and so are the words that a merchant is refused with.

Nothing checks the speed, so time demo/nightly.stet after a change.

## Finding your way in the code

- pacing.stet has the calls, and promises.stet says what's proved of them. proved.stet has the laws
  that compare several calls. The longer proofs are in proofs/pacing.stet and engine/proofs/.
- engine/allowance.stet says what the auctions may spend and when, and engine/plan.stet what's due.
- engine/bidding.stet and engine/report.stet are the plain replay.
- engine/lanes.stet runs one strategy in each lane, 32 to a group, and each lane adds up its own drift.
  In an hour with over 4,096 auctions, a lane looks up what it wins in five minutes from running totals
  (engine/ladder.stet), and only visits auctions when its money runs short.
- engine/candidates.stet lists the usual strategies.
- engine/contest.stet finds the advice for one day. It runs the likely winners first, and drops another
  strategy once it can't even tie with them. engine/several_days.stet scores every strategy on each day.
- pacing.tests tests the advice for one day, and tests/ has a file for each other subject. Their
  helpers are in tests/helpers.tests.

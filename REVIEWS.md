# Reviews

## 2027-01-08, after the daily fee (f974d72)

### What was tried
All of it was in built code, from another project that added the package.

- 21,000 generated days of up to 120,000 auctions, run on four cores at once. They had bursts, ties,
  free auctions, money around 2^31 and at a trillion, the largest plan weights, and fees and reserves
  from 0 to the whole budget. Sampled scores matched a replay written for this review, the advice
  was always the best of its list, and nothing panicked or overspent.
- Days built from a known best answer, changing just the fee, the reserve or the budget.
- Times for ten million auctions in one second, 3,650 days, and 200,000 different plans. Each took
  under a second.
- CSV with a byte-order mark, moved, extra and missing columns, a repeated header, and numbers such
  as `1.000`, `5e-05` and `2.5%`. Each was read rightly or refused.
- The README's three examples and the demo, which print what it says.

### Bug: with a fee, the usual advice spends it all in the morning and misses a far cheaper evening
**Input.** Five auctions at 09:00 with a chance of 0.1, and five at 20:00 with a chance of 0.5, each
for Rp 1,000. An item makes Rp 5,000,000. The money for auctions pays for five of them.

| Budget | Fee | `advise` buys | It expects | A steady bid of 2,000 expects |
|-:|-:|-|-:|-:|
| 5,000 | 0 | the evening | 12,495,000 | 12,495,000 |
| 9,999 | 4,999 | the evening | 12,490,001 | 12,490,001 |
| 10,000 | 5,000 | **the morning** | **2,490,000** | 12,490,000 |

**Right answer.** In the last row too, buy the evening, for Rp 12,490,000. SPEC.md's purpose is that
the budget lasts until the evening shoppers arrive. The auctions have Rp 5,000 in all three rows, and
the README says to add the fee to the budget to give them the same money.

**What it did.** It bought the five morning auctions, and missed the whole evening as
`out_of_budget`, with no warning. `advise_over` does the same.

It can also turn the ads off. Take one auction at 09:00 for Rp 10 with a chance of 0.01, one at 20:00
for Rp 100 with a chance of 1, and an item that makes Rp 500,000. With a budget of Rp 100 and no fee,
the advice expects Rp 499,900. With a budget of Rp 5,100 and a fee of Rp 5,000, it should run the ads
for Rp 494,900, as a steady bid of 100 does. It says `leave_ads_off`, with a loss of Rp 10.

The README does say that a fee doesn't change the usual strategies, and tests/fee.tests expects that,
but the ticket doesn't ask for it. The same miss without a fee was mended in f73da01. These days
were built to show it, with sales that are very cheap beside the profit on one. On the demo's days, a
fee cost the advice at most about 5% of what its auctions gain, and on 9,000 small random days, 37%.

### For the owner to decide
Each of these is described in README.md or NOTES.md, and could hurt a user.

1. **A reserve can cause a miss like that one.** In the first day above, move the later auctions to
   15:00, with no fee. A budget of Rp 9,999 with a reserve of Rp 4,999 is advised to buy them, for
   Rp 12,495,000. Rp 10,000 with a reserve of Rp 5,000 buys the morning, for Rp 2,495,000.
2. **A plan shares out the fee's money too, so the ads stop early.** Take an auction every 30 seconds
   for Rp 200, with a chance of 0.02, a budget of Rp 20,000 and an item that makes Rp 60,000. The
   advice's last win is in the hour from 22:00 with no fee, from 17:00 with a fee of Rp 5,000, and
   from 10:00 with Rp 10,000. No profit is lost on that day, but the evening gets nothing.
3. **A fee above the budget stops the calling program.** A budget of Rp 3,000 with a fee of Rp 5,000
   panics with "The value doesn't meet its type's `where` clause", which names neither. The ticket
   only refuses a negative fee, and one such shop would end a nightly run for all of them.
4. **The fee takes money from the auctions.** Two auctions each cost Rp 1,000 and gain Rp 4,000. With
   a budget of Rp 2,000 and a fee of Rp 1,500, both are `out_of_budget`, and the ads stay off. This
   is the first question in NOTES.md.
5. **Money beyond a lane is thousands of times slower.** On a million auctions, `score_all` for 16,384
   strategies takes 10 ms with a budget of Rp 2,147,483,647, and 70 s with one rupiah more. A caller
   might give such a budget to mean "no limit". Adding one steady bid of a trillion to the front of
   that list takes `advise_among` from 3 ms to 11 s, where the README says a second or two.

## 2027-01-08, a second look (b570d29)

No new bug was found. The code hasn't changed since the review above, so its bug and its five
questions still stand.

### What was tried
This review looked where that one didn't. All of it was in built code.

- **Advice with no fee or reserve, against a fine sweep of steady bids.** 640 shops and days like the
  demo's, 200,000 days of two to six auctions, and 3,000 uneven weeks. Also 14,544 days with a dear
  batch of auctions and then a cheaper one, where it always earned all that the cheaper batch gives,
  and 5,730 days where two prices alternate. The worst misses are in question 6.
- **A caller's own strategies.** 6,000 lists of up to 1,025, with repeats, no caps and up to 40 plans,
  over one to three days, with sizes at the edges of a group, a quiet hour and a short log. Every
  score and both kinds of advice matched the plain replays, and the plans' amounts added up.
- **Other machines and callers.** Those lists gave the same answers without AVX-512, and with
  `STET_CORES` at 1, 3 and 64. A user's project passed `stet release`. A wrapper built for Python gave
  the ticket's profits, and the same answers from eight threads as from one. A JavaScript build was
  made but not run, and ARM wasn't tried, since its runtime wasn't available.
- **Several days.** One day gave the same advice from `advise_over` as from `advise`. Reversing 3,000
  weeks, or giving them twice, changed no day's figures. Advice from seven days like the demo's
  earned at least 88% of what `advise` could on an eighth.
- **CSV.** A million rows came back exactly, in 58 ms. Rows with cells missing, decimal commas, stray
  quotes and a column named twice were refused, with their line.
- **Times.** The slowest was 2.3 s, for 16,384 close bids on a million auctions in one second. A
  profit per item of a trillion took `advise` 0.8 s on a million auctions.

### For the owner to decide
README.md describes both of these, and each could hurt a user.

6. **A shop with a thin margin can lose much of its profit, or be told to leave paying ads off.** The
   usual highest bids have nothing between 85% and 100% of the profit per item. This needs no fee or
   reserve, and isn't about waiting for the evening, which is the example that the README gives.

   Take an auction every minute from midnight, each with a chance of 0.02. Every fifth costs Rp 920,
   and the others Rp 980. An item makes Rp 50,000. A steady bid of 46,000 buys just the cheaper ones.

   | Budget | Fee | `advise` | That steady bid expects |
   |-:|-:|-|-:|
   | 264,960 | 0 | runs the ads, for Rp 13,360 | 23,040 |
   | 279,960 | 15,000 | **leaves them off**, with a loss of Rp 360 | 8,040 |

   The smallest case is two auctions at 14:00, for Rp 800 and then Rp 750, each with a chance of 0.02.
   With a budget of Rp 1,500, an item that makes Rp 40,000 and no fee, the ads stay off, though a
   steady bid of 38,000 earns Rp 50. Only 2 of the 200,000 small days were turned off like that. On
   the demo's day of a million auctions, a shop with Rp 2,000 that makes Rp 3,000 an item expects
   Rp 168, where a steady bid of 2,678 gets Rp 303. No week fell below 79% of the best steady bid.
7. **A reserve can turn the ads off, for an evening with nothing to buy.** Ten auctions from 09:00
   each cost Rp 1,000 and gain Rp 4,000, and the budget is Rp 10,000. The advice expects Rp 40,000
   with no reserve, and Rp 20,000 with a reserve of Rp 5,000. With Rp 9,500 it's `leave_ads_off`, and
   only the report's count of `reserved` shows that the ads would have paid.

NOTES.md says that an empty list of strategies panics, but `score_all` returns an empty list for one.
That harms nobody.

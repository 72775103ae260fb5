// Adds up a plain replay into what a merchant wants to know.

import ./bidding { Decision, decisions }
import ./market { Auction, Day, Merchant, Rupiah, Sales, hours_per_day }
import ./strategy { Strategy }

// What happened in an hour, or in the whole day. The last three count the misses for each Reason.
pub data Tally {
  spent: Int = 0,
  expected_sales: Sales = 0,
  won: Int = 0,
  too_expensive: Int = 0,
  out_of_budget: Int = 0,
  held_back: Int = 0,
}

pub fn Tally.missed(self) -> Int { @too_expensive + @out_of_budget + @held_back }

fn Tally.add(edit self, auction: Auction, decision: Decision) {
  @spent += decision.cost()
  match decision.outcome {
    :won(_) => {
      @won += 1
      @expected_sales += auction.sale_chance
    }
    :missed(:too_expensive) => @too_expensive += 1
    :missed(:out_of_budget) => @out_of_budget += 1
    :missed(:held_back) => @held_back += 1
  }
}

internal fn Tally.include(edit self, other: Tally) {
  @spent += other.spent
  @expected_sales += other.expected_sales
  @won += other.won
  @too_expensive += other.too_expensive
  @out_of_budget += other.out_of_budget
  @held_back += other.held_back
}

// How one strategy's day went. `planned` and `hours` start with the hour after midnight.
pub data Report {
  strategy: Strategy,
  expected_profit: i128,  // In rupiah, after paying for the ads.
  total: Tally,
  hours: [Tally; hours_per_day],
  planned: [Rupiah; hours_per_day],
}

pub fn replay(day: Day, merchant: Merchant, strategy: Strategy) -> Report {
  spec total = result.total

  claim result.strategy == strategy
  claim 0 <= total.spent <= merchant.budget
  claim total.spent == decisions(day, merchant.budget, strategy).sum(decision => decision.cost())
  claim result.hours.sum(hour => hour.spent) == total.spent
  claim result.hours.sum(hour => hour.won) == total.won
  claim result.hours.sum(counted) == counted(total) and counted(total) == day.auctions.size
  claim result.expected_profit == merchant.expected_profit(total.expected_sales, total.spent)
  claim if strategy.highest_bid <= merchant.profit_per_item { result.expected_profit >= 0 }

  var whole_day = Tally {}, hours = [Tally {}; hours_per_day]
  for at, decision in decisions(day, merchant.budget, strategy) {
    auction = day.auctions[at]
    whole_day.add(auction, decision)
    hours[auction.hour()].add(auction, decision)
  }

  Report {
    strategy,
    expected_profit: merchant.expected_profit(whole_day.expected_sales, whole_day.spent),
    total: whole_day,
    hours,
    planned: strategy.plan.by_hour(merchant.budget),
  }
}

spec fn counted(tally: Tally) -> Int {
  tally.won + tally.too_expensive + tally.out_of_budget + tally.held_back
}

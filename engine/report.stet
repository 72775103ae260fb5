// Adds up a plain replay into what a merchant wants to know.

part proofs/report

import ./bidding { Decision, decisions }
import ./market { Auction, Day, Merchant, Rupiah, Sales, hours_per_day, units_per_sale }
import ./plan { due, due_in, reviews_per_day, reviews_per_hour }
import ./rules {
  Run, Totals, review_splits, start_of, starts_rise, totals_are_fair, totals_at_review, totals_grow,
}
import ./strategy { Strategy }

// What happened in an hour, or in the whole day. The last four count the misses for each Reason.
pub data Tally {
  spent: Int = 0,  // The last hour and the whole day include the fee.
  expected_sales: Sales = 0,
  won: Int = 0,
  too_expensive: Int = 0,
  out_of_budget: Int = 0,
  reserved: Int = 0,
  held_back: Int = 0,
}

pub fn Tally.missed(self) -> Int {
  claim @won + result == counted(self)

  @too_expensive + @out_of_budget + @reserved + @held_back
}

internal spec fn Tally.totals(self) -> Totals {
  Totals {
    spent: @spent,
    sales_units: @expected_sales.units,
    won: @won,
    too_expensive: @too_expensive,
    out_of_budget: @out_of_budget,
    reserved: @reserved,
    held_back: @held_back,
  }
}

fn Tally.add(edit self, auction: Auction, decision: Decision) {
  claim @totals() == (old self).totals().plus(decision.totals(auction))

  @spent += decision.cost()
  match decision.outcome {
    :won(_) => {
      @won += 1
      @expected_sales += auction.sale_chance
    }
    :missed(:too_expensive) => @too_expensive += 1
    :missed(:out_of_budget) => @out_of_budget += 1
    :missed(:reserved) => @reserved += 1
    :missed(:held_back) => @held_back += 1
  }
}

internal fn Tally.include(edit self, other: Tally) {
  @spent += other.spent
  @expected_sales += other.expected_sales
  @won += other.won
  @too_expensive += other.too_expensive
  @out_of_budget += other.out_of_budget
  @reserved += other.reserved
  @held_back += other.held_back
}

// How one strategy's day went. `planned` and `hours` start with the hour after midnight.
pub data Report {
  strategy: Strategy,
  expected_profit: i128,  // In rupiah, after paying for the won auctions and the fee.
  total: Tally,
  hours: [Tally; hours_per_day],
  planned: [Rupiah; hours_per_day],
}

// Returns how far the strategy strayed from its plan. At the end of each hour, there's a gap
// between all that it has spent and all that it had planned, and this is their sum, in rupiah.
pub fn Report.drift(self) -> Int {
  claim every run: Run {
    if has_hours_of(self, run) { result == run.drift(hours_per_day) }
  }

  var ahead = 0, drift = 0
  for hour, tally in @hours {
    invariant every run: Run {
      if has_hours_of(self, run) {
        review = hour * reviews_per_hour
        drift == run.drift(hour)
          and ahead == run.after(hour).spent - due(run.strategy.plan, review, run.merchant)
      }
    }

    ahead += tally.spent - @planned[hour]
    drift += ahead.abs()
  }

  drift
}

// Every figure in the report is the one that the rules give.
pub spec fn is_report_of(report: Report, run: Run, profit_per_item: Int) -> Bool {
  whole_day = run.after(hours_per_day)
  report.strategy == run.strategy
    and report.total.totals() == whole_day
    and report.expected_profit == whole_day.profit(profit_per_item)
    and has_hours_of(report, run)
}

pub spec fn has_hours_of(report: Report, run: Run) -> Bool {
  every hour in 0..hours_per_day {
    is_hour_of(report.hours[hour], run, hour)
      and report.planned[hour] == due_in(run.strategy.plan, hour, run.merchant)
  }
}

spec fn is_hour_of(tally: Tally, run: Run, hour: Int) -> Bool {
  run.after(hour).plus(tally.totals()) == run.after(hour + 1)
}

// The tally is of an hour's auctions alone, before any fee.
pub spec fn has_auctions_of(tally: Tally, run: Run, hour: Int) -> Bool {
  run.before(hour * reviews_per_hour).totals.plus(tally.totals())
    == run.before((hour + 1) * reviews_per_hour).totals
}

// What must never happen to a merchant, whatever the rules are.
pub spec fn is_safe(report: Report, day: Day, merchant: Merchant) -> Bool {
  Report { total, hours, strategy, .. } = report

  // The wins cost no more than the highest bid comes to, on their chances of a sale.
  cost = total.spent - merchant.daily_fee
  is_within_bid = cost * units_per_sale <= strategy.highest_bid * total.expected_sales.units
  merchant.daily_fee <= total.spent <= merchant.budget
    and hours.sum(hour => hour.spent) <= merchant.budget
    and keeps_reserve(report, merchant)
    and is_within_bid
    and add_up(hours, total)
    and counted(total) == day.auctions.size
}

// The hours before the evening only spend and plan what's left after both the fee and the reserve.
spec fn keeps_reserve(report: Report, merchant: Merchant) -> Bool {
  Merchant { budget, reserve, evening_hour, daily_fee, .. } = merchant
  spare = max(budget - daily_fee - reserve, 0)
  report.hours[..evening_hour].sum(hour => hour.spent) <= spare
    and report.planned[..evening_hour].sum() <= spare
}

spec fn add_up(hours: [Tally], total: Tally) -> Bool {
  sum_of(hours) == total.totals()
    and hours.sum(counted) == counted(total)
    and every hour in hours { hour.totals().are_counts() }
}

spec fn sum_of(hours: [Tally]) -> Totals {
  Totals {
    spent: hours.sum(hour => hour.spent),
    sales_units: hours.sum(hour => hour.expected_sales.units),
    won: hours.sum(hour => hour.won),
    too_expensive: hours.sum(hour => hour.too_expensive),
    out_of_budget: hours.sum(hour => hour.out_of_budget),
    reserved: hours.sum(hour => hour.reserved),
    held_back: hours.sum(hour => hour.held_back),
  }
}

pub fn replay(day: Day, merchant: Merchant, strategy: Strategy) -> Report {
  spec total = result.total
  spec run = Run.of(day, merchant, strategy)

  claim is_report_of(result, run, merchant.profit_per_item)
  claim total.spent
    == decisions(day, merchant, strategy).sum(decision => decision.cost()) + merchant.daily_fee
  claim is_safe(result, day, merchant) by { rules_are_safe(result, day, merchant) }
  claim result.expected_profit == merchant.expected_profit(total.expected_sales, total.spent)
  claim if strategy.highest_bid <= merchant.profit_per_item {
    result.expected_profit >= -merchant.daily_fee
  }

  var whole_day = Tally {}, hours = [Tally {}; hours_per_day]
  for at, decision in decisions(day, merchant, strategy) {
    invariant whole_day.totals() == run.up_to(at)
    invariant every hour, tally in hours { is_hour_so_far(tally, run, hour, at) }

    auction = day.auctions[at]
    prove every hour in 0..=hours_per_day {
      (at < start_of(day.auctions, hour * reviews_per_hour)) == (auction.hour() < hour)
    } by {
      review_splits(day.auctions, hour * reviews_per_hour)
    }

    whole_day.add(auction, decision)
    hours[auction.hour()].add(auction, decision)
  }

  proof starts_rise(day.auctions, 0, reviews_per_day)

  // At each hour's end, going an auction at a time has come to the totals that the rules give.
  prove every hour in 0..=hours_per_day {
    run.up_to(start_of(day.auctions, hour * reviews_per_hour))
      == run.before(hour * reviews_per_hour).totals
  }

  close_day(merchant, strategy, whole_day, hours, strategy.plan.by_hour_for(merchant))
}

// Charges the fee on top of what came of the day's auctions, and works out the profit.
internal inline fn close_day(
  merchant: Merchant,
  strategy: Strategy,
  take total: Tally,
  take hours: [Tally; hours_per_day],
  planned: [Rupiah; hours_per_day],
) -> Report {
  total.spent += merchant.daily_fee
  hours[hours_per_day - 1].spent += merchant.daily_fee
  expected_profit = merchant.expected_profit(total.expected_sales, total.spent)
  Report { strategy, expected_profit, total, hours, planned }
}

spec fn counted(tally: Tally) -> Int {
  tally.won + tally.too_expensive + tally.out_of_budget + tally.reserved + tally.held_back
}

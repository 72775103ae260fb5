part of report

spec fn is_hour_so_far(tally: Tally, run: Run, hour: Int, done: Int) -> Bool {
  start = start_of(run.auctions, hour * reviews_per_hour)
  end = start_of(run.auctions, (hour + 1) * reviews_per_hour)
  run.up_to(min(start, done)).plus(tally.totals()) == run.up_to(min(end, done))
}

// The rules leave no choice.
pub proof fn only_one_report(a: Report, b: Report, run: Run, profit_per_item: Int) {
  require is_report_of(a, run, profit_per_item), is_report_of(b, run, profit_per_item)
  claim a == b
}

pub proof fn rules_are_safe(report: Report, day: Day, merchant: Merchant) {
  spec run = Run.of(day, merchant, report.strategy)

  require is_report_of(report, run, merchant.profit_per_item)

  claim is_safe(report, day, merchant)
  claim if report.strategy.highest_bid <= merchant.profit_per_item {
    report.expected_profit >= -merchant.daily_fee
  }

  first_hours_add_up(report.hours, run, hours_per_day)
  first_hours_add_up(report.hours, run, merchant.evening_hour)
  planned_adds_up(report, run, merchant.evening_hour)
  totals_at_review(run, reviews_per_day)
  totals_are_fair(run, day.auctions.size)
}

proof fn planned_adds_up(report: Report, run: Run, count: Int) {
  require 0 <= count <= hours_per_day, has_hours_of(report, run)
  decreases count
  claim report.planned[..count].sum()
    == due(run.strategy.plan, count * reviews_per_hour, run.merchant)

  if count > 0 { planned_adds_up(report, run, count - 1) }
}

proof fn first_hours_add_up(hours: [Tally], run: Run, count: Int) {
  spec first = hours[..count]

  require 0 <= count <= hours.size, every hour, tally in hours { is_hour_of(tally, run, hour) }
  decreases count

  claim sum_of(first) == run.after(count)
  claim first.sum(counted)
    == sum_of(first).won
      + sum_of(first).too_expensive
      + sum_of(first).out_of_budget
      + sum_of(first).reserved
      + sum_of(first).held_back
  claim every tally in first { tally.totals().are_counts() }

  if count > 0 {
    first_hours_add_up(hours, run, count - 1)
    totals_grow(run, (count - 1) * reviews_per_hour, count * reviews_per_hour)
  }
}

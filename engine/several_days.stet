// Finds the strategy that does best over several days. Each day is replayed on its own.
//
// No strategy is dropped early, as in a contest for one day, since a poor day can be made up for.

import parallel
import ./batches { fast_ratings }
import ./fast_report { fast_replay }
import ./market { Day, Merchant, hours_per_day }
import ./report { Report, is_report_of }
import ./rules { Run, Totals, gain_before_fee }
import ./scores { Rating }
import ./strategy { Strategy }

// How one strategy's days went.
pub data DaysReport {
  strategy: Strategy,
  expected_profit: i128,  // The sum of the days' profits, each of which is rounded down.
  days: List<Report>,     // In the order that they were given.
}

// A strategy's total loss, spending and drift, so the lowest is the best.
type Rank = (i128, i128, i128)

spec fn whole_day(day: Day, merchant: Merchant, strategy: Strategy) -> Totals {
  Run.of(day, merchant, strategy).after(hours_per_day)
}

// The Rank that the rules give a strategy.
pub spec fn rank_over(days: [Day], merchant: Merchant, strategy: Strategy) -> (Int, Int, Int) {
  (
    -days.sum(day => whole_day(day, merchant, strategy).profit(merchant.profit_per_item)),
    days.sum(day => whole_day(day, merchant, strategy).spent),
    days.sum(day => Run.of(day, merchant, strategy).drift(hours_per_day)),
  )
}

// No other strategy would have earned more over the days, or as much for less, or the same with
// less drift. If one ties on all three, it isn't earlier.
pub spec fn is_best_over(
  best: Strategy,
  days: [Day],
  merchant: Merchant,
  strategies: [Strategy],
) -> Bool {
  strategies.has(best) and every at, tried in strategies {
    (own, rival) = (rank_over(days, merchant, best), rank_over(days, merchant, tried))
    own < rival or (own == rival and strategies[..=at].has(best))
  }
}

// Each day's report is the one that the rules give, and the profit is their total.
pub spec fn is_report_over(report: DaysReport, days: [Day], merchant: Merchant) -> Bool {
  report.days.size == days.size
    and report.expected_profit == report.days.sum(day => day.expected_profit)
    and every at, day in report.days {
      is_report_of(day, Run.of(days[at], merchant, report.strategy), merchant.profit_per_item)
    }
}

pub proof fn profits_add_up(profits: [Int], days: [Day], merchant: Merchant, strategy: Strategy) {
  require profits.size == days.size
  require every at, day in days {
    profits[at] == whole_day(day, merchant, strategy).profit(merchant.profit_per_item)
  }

  claim profits.sum() == -rank_over(days, merchant, strategy).0
}

pub proof fn fees_add_up(reports: [Report], days: [Day], merchant: Merchant, strategy: Strategy) {
  require reports.size == days.size
  require every at, day in days {
    reports[at].expected_profit == gain_before_fee(day, merchant, strategy) - merchant.daily_fee
  }

  decreases days.size
  claim reports.sum(report => report.expected_profit)
    == days.sum(day => gain_before_fee(day, merchant, strategy)) - days.size * merchant.daily_fee

  if days.size > 0 {
    fees_add_up(reports[..days.size - 1], days[..days.size - 1], merchant, strategy)
  }
}

pub fn best_over(days: [Day], merchant: Merchant, strategies: [Strategy]) -> DaysReport {
  require not strategies.is_empty()
  claim is_best_over(result.strategy, days, merchant, strategies)
  claim is_report_over(result, days, merchant)

  ranks = ranks_over(days, merchant, strategies)
  best = ranks.find_min_by(rank => rank) else panic("there are strategies")
  strategy = strategies[best]

  // The lanes only choose the winner. The figures that the merchant sees are worked out again.
  reports = parallel.map(days, day => fast_replay(day, merchant, strategy))
  var rank: Rank = (0, 0, 0)
  for report in reports { rank = with_day(rank, Rating.of(report)) }
  if rank != ranks[best] { panic("the lanes disagree with the winner's reports") }

  DaysReport { strategy, expected_profit: -rank.0, days: reports }
}

fn ranks_over(days: [Day], merchant: Merchant, strategies: [Strategy]) -> List<Rank> {
  claim result.size == strategies.size
  claim every at, rank in result { rank == rank_over(days, merchant, strategies[at]) }

  var ranks = List<Rank>.filled(strategies.size, (0, 0, 0))
  for day in days {
    ratings = fast_ratings(day, merchant, strategies)
    for at, edit rank in ranks { rank = with_day(rank, ratings[at]) }
  }

  ranks
}

fn with_day(rank: Rank, rating: Rating) -> Rank {
  (loss, spent, drift) = rating.rank()
  (rank.0 + loss, rank.1 + spent, rank.2 + drift)
}

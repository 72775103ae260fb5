// Laws that compare several calls of the package.

import ./engine/market { Day, Merchant, hours_per_day }
import ./engine/plan { reviews_per_day }
import ./engine/report { Report }
import ./engine/rules {
  Run, is_twin, lasts, never_runs_short, totals_at_review, twins_count_alike, twins_drift_alike,
  twins_stand_alike,
}
import ./engine/scores { rank_by_rules }
import ./engine/several_days { rank_over }
import ./engine/strategy { Strategy }
import ./pacing {
  advise_among, advise_over_among, days_in, decisions, is_best_among, replay, report_in,
  usual_strategies, usual_strategies_over,
}

// A strategy with the lowest usual highest bid, steady or not, never misses an auction for money.
pub proof fn lowest_bid_lasts(day: Day, merchant: Merchant, strategy: Strategy) {
  claim if usual_strategies(day, merchant) returns usual
      and replay(day, merchant, strategy) returns report {
    if is_lowest(strategy, usual) {
      report.total.out_of_budget == 0 and report.total.reserved == 0
    }
  }

  if usual_strategies(day, merchant) returns usual and is_lowest(strategy, usual) {
    lasts_all_day(day, merchant, strategy, usual[usual.size - 1].highest_bid)
  }
}

pub proof fn lowest_bid_lasts_over(days: [Day], day: Size, merchant: Merchant, strategy: Strategy) {
  require day < days.size
  claim if usual_strategies_over(days, merchant) returns usual
      and replay(days[day], merchant, strategy) returns report {
    if is_lowest(strategy, usual) {
      report.total.out_of_budget == 0 and report.total.reserved == 0
    }
  }

  if usual_strategies_over(days, merchant) returns usual and is_lowest(strategy, usual) {
    lasts_all_day(days[day], merchant, strategy, usual[usual.size - 1].highest_bid)
  }
}

spec fn is_lowest(strategy: Strategy, usual: [Strategy]) -> Bool {
  every other in usual { strategy.highest_bid <= other.highest_bid }
}

proof fn lasts_all_day(day: Day, merchant: Merchant, strategy: Strategy, bid: Int) {
  spec run = Run.of(day, merchant, strategy)
  spec totals = run.after(hours_per_day)

  require strategy.highest_bid <= bid, lasts(bid, day.auctions, merchant)

  claim totals.out_of_budget == 0 and totals.reserved == 0

  totals_at_review(run, reviews_per_day)
  never_runs_short(run, day.auctions.size, bid)
}

// A merchant and its twin have the same usual strategies.
pub proof fn twins_try_alike(day: Day, days: [Day], merchant: Merchant, twin: Merchant) {
  require is_twin(twin, merchant), not days.is_empty()
  claim if usual_strategies(day, merchant) returns own and usual_strategies(day, twin) returns its {
    own == its
  }

  claim if usual_strategies_over(days, merchant) returns own
      and usual_strategies_over(days, twin) returns its {
    own == its
  }
}

// They have the same bids, outcomes and drift.
pub proof fn twins_replay_alike(day: Day, merchant: Merchant, twin: Merchant, strategy: Strategy) {
  require is_twin(twin, merchant)
  claim if decisions(day, merchant, strategy) returns own
      and decisions(day, twin, strategy) returns its {
    own == its
  }

  claim if replay(day, merchant, strategy) returns own and replay(day, twin, strategy) returns its {
    if own.drift() returns own_drift and its.drift() returns its_drift { own_drift == its_drift }
  }

  (run, other) = (Run.of(day, merchant, strategy), Run.of(day, twin, strategy))
  prove every review in 0..=reviews_per_day { run.before(review) == other.before(review) } by {
    twins_stand_alike(run, other, review)
  }

  prove every count in 0..day.auctions.size { run.up_to(count) == other.up_to(count) } by {
    // With the same bids and the same money, each auction ends the same way.
    twins_count_alike(run, other, count)
  }

  twins_drift_alike(run, other, hours_per_day)
}

// They have the same best strategy, though only the twin may find that it pays.
pub proof fn twins_choose_alike(day: Day, merchant: Merchant, twin: Merchant, tried: [Strategy]) {
  require is_twin(twin, merchant), not tried.is_empty()
  claim if advise_among(day, merchant, tried) returns own
      and advise_among(day, twin, tried) returns its {
    report_in(own).strategy == report_in(its).strategy
  }

  if advise_among(day, merchant, tried) returns own and advise_among(day, twin, tried) returns its {
    bests_are_alike(report_in(own), report_in(its), day, merchant, twin, tried)
  }
}

proof fn bests_are_alike(
  own: Report,
  its: Report,
  day: Day,
  merchant: Merchant,
  twin: Merchant,
  tried: [Strategy],
) {
  require is_twin(twin, merchant)
  require is_best_among(own, day, merchant, tried), is_best_among(its, day, twin, tried)
  require has_its_rank(own, day, merchant), has_its_rank(its, day, twin)
  claim own.strategy == its.strategy

  twins_end_alike(day, merchant, twin, own.strategy)
  twins_end_alike(day, merchant, twin, its.strategy)
  only_one_is_first(tried, own.strategy, its.strategy)
}

spec fn has_its_rank(report: Report, day: Day, merchant: Merchant) -> Bool {
  rank_by_rules(day, merchant, report.strategy) is some((loss, spent, _))
    and loss == -report.expected_profit
    and spent == report.total.spent
}

pub proof fn twins_choose_alike_over(
  days: [Day],
  merchant: Merchant,
  twin: Merchant,
  tried: [Strategy],
) {
  require is_twin(twin, merchant), not days.is_empty(), not tried.is_empty()
  claim if advise_over_among(days, merchant, tried) returns own
      and advise_over_among(days, twin, tried) returns its {
    days_in(own).strategy == days_in(its).strategy
  }

  if advise_over_among(days, merchant, tried) returns own
      and advise_over_among(days, twin, tried) returns its {
    (a, b) = (days_in(own).strategy, days_in(its).strategy)
    twins_differ_by_fees(days, merchant, twin, a)

    // The fees take just as much from the twin's choice, so the two are ranked alike.
    twins_differ_by_fees(days, merchant, twin, b)
    only_one_is_first(tried, a, b)
  }
}

proof fn only_one_is_first(tried: [Strategy], a: Strategy, b: Strategy) {
  require tried.has(a)
  require every at, each in tried {
    if each == a or each == b { tried[..=at].has(a) and tried[..=at].has(b) }
  }

  decreases tried.size
  claim a == b

  earlier = tried[..tried.size - 1]
  if earlier.has(a) { only_one_is_first(earlier, a, b) }
}

proof fn twins_end_alike(day: Day, merchant: Merchant, twin: Merchant, strategy: Strategy) {
  spec run = Run.of(day, merchant, strategy)
  spec other = Run.of(day, twin, strategy)

  require is_twin(twin, merchant)

  claim run.before(reviews_per_day) == other.before(reviews_per_day)
  claim run.drift(hours_per_day) == other.drift(hours_per_day)

  twins_stand_alike(run, other, reviews_per_day)

  // Drift settles a tie, so that has to agree too.
  twins_drift_alike(run, other, hours_per_day)
}

proof fn twins_differ_by_fees(days: [Day], merchant: Merchant, twin: Merchant, strategy: Strategy) {
  spec its = rank_over(days, twin, strategy)
  spec fees = days.size * merchant.daily_fee

  require is_twin(twin, merchant)
  decreases days.size

  claim rank_over(days, merchant, strategy) == (its.0 + fees, its.1 + fees, its.2)

  if days.last() is some(last) {
    twins_differ_by_fees(days[..days.size - 1], merchant, twin, strategy)
    twins_end_alike(last, merchant, twin, strategy)
  }
}

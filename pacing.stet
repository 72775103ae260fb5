// Replays days of advertising auctions under many bidding strategies, and advises a small merchant
// which one to run.

pub module

import ./engine/bidding
import ./engine/candidates { are_close }
import ./engine/contest
import ./engine/fast_report
import ./engine/lanes
import ./engine/lineup { Lineup }
import ./engine/market
import ./engine/plan
import ./engine/report { has_auctions_of, is_report_of, is_safe, only_one_report, rules_are_safe }
import ./engine/rules { Run, gain_before_fee, lasts }
import ./engine/scores { Rating }
import ./engine/several_days { is_best_over, is_report_over }
import ./engine/strategy

// Each of these is described where it's declared.
pub type Rupiah = market.Rupiah
pub type Sales = market.Sales
pub type Chance = market.Chance
pub type SecondOfDay = market.SecondOfDay
pub type EveningHour = market.EveningHour
pub type Auction = market.Auction
pub type Merchant = market.Merchant
pub type Refusal = market.Refusal
pub type Day = market.Day
pub type Plan = plan.Plan
pub type Review = plan.Review
pub type Strategy = strategy.Strategy
pub type Decision = bidding.Decision
pub type Outcome = bidding.Outcome
pub type Reason = bidding.Reason
pub type Tally = report.Tally
pub type Report = report.Report
pub type DaysReport = several_days.DaysReport
pub type Score = scores.Score

// Replays one strategy, and returns its bid and the outcome in each of `day.auctions`.
pub fn decisions(day: Day, merchant: Merchant, strategy: Strategy) -> List<Decision> {
  spec run = Run.of(day, merchant, strategy)

  claim result.size == day.auctions.size
  claim every at, decision in result { bidding.follows(decision, run, at) }
  claim every review in 0..plan.reviews_per_day { bidding.keeps_to_plan(result, run, review) } by {
    bidding.bid_keeps_to_plan(result, run, review)
  }

  claim result.sum(decision => decision.cost()) + merchant.daily_fee <= merchant.budget
  claim every at, decision in result {
    match decision.outcome {
      :won(cost) => cost <= decision.bid and cost == day.auctions[at].price
      :missed(_) => decision.bid < day.auctions[at].price
    }
  }

  // The fee could still be paid if a win cost all that was bid.
  claim every at, decision in result {
    result[..at].sum(earlier => earlier.cost()) + decision.bid + merchant.daily_fee
      <= merchant.budget
  } by {
    bidding.costs_add_up(result, run)
  }

  // Before the evening, that would leave the reserve too, or all that the fee leaves if that's
  // less.
  claim every at, decision in result {
    if day.auctions[at].second < merchant.evening_hour * market.seconds_per_hour {
      result[..at].sum(earlier => earlier.cost()) + decision.bid
        <= max(merchant.budget - merchant.daily_fee - merchant.reserve, 0)
    }
  }

  bidding.decisions(day, merchant, strategy)
}

// Replays one strategy, and returns its hourly spending and the reasons that it missed auctions.
pub fn replay(day: Day, merchant: Merchant, strategy: Strategy) -> Report {
  claim is_report_of(result, Run.of(day, merchant, strategy), merchant.profit_per_item)
  claim result.strategy == strategy and is_safe(result, day, merchant)

  // The fee is counted exactly once, as spending in the last hour, and changes no other figure.
  claim result.total.spent
    == decisions(day, merchant, strategy).sum(decision => decision.cost()) + merchant.daily_fee
  claim result.expected_profit == gain_before_fee(day, merchant, strategy) - merchant.daily_fee
  claim every hour, tally in result.hours {
    fee = if hour == 23 { merchant.daily_fee } else { 0 }
    has_auctions_of(
      Tally { ..tally, spent: tally.spent - fee },
      Run.of(day, merchant, strategy),
      hour,
    )
  }

  report.replay(day, merchant, strategy)
}

// Replays every strategy, and returns their scores in the same order.
pub fn score_all(day: Day, merchant: Merchant, strategies: [Strategy]) -> List<Score> {
  claim result.size == strategies.size
  claim every score in result { 0 <= score.spent <= merchant.budget }
  claim every at, score in result {
    if replay(day, merchant, strategies[at]) returns plain { score == Score.of(plain) }
  }

  lanes.fast_ratings(day, merchant, strategies).map(rating => rating.score)
}

// Both cases hold the best strategy's report. With the ads off, it shows why that didn't pay.
pub type Advice = run_ads(Report) | leave_ads_off(Report)

// Returns 640 or more strategies that suit the merchant's money and the day's shoppers.
pub fn usual_strategies(day: Day, merchant: Merchant) -> List<Strategy> {
  claim result.size >= 640
  claim every strategy in result { strategy.highest_bid <= merchant.profit_per_item }

  // The highest bids come down from the profit per item with no wide gap, to one that can be kept
  // up all day, despite the fee and the reserve.
  claim result[0].highest_bid == merchant.profit_per_item
  claim every at in 1..result.size {
    are_close(result[at - 1].highest_bid, result[at].highest_bid, merchant.profit_per_item)
  }

  claim lasts(result[result.size - 1].highest_bid, day.auctions, merchant)

  candidates.usual_lineup(day, merchant).strategies()
}

// Advises the best of the usual strategies, or leaving the ads off.
pub fn advise(day: Day, merchant: Merchant) -> Advice {
  spec best = report_in(result)

  claim (result is :run_ads(_)) == (best.expected_profit > 0)
  claim (result is :run_ads(_))
    == (gain_before_fee(day, merchant, best.strategy) > merchant.daily_fee)
  claim if usual_strategies(day, merchant) returns usual {
    usual.has(best.strategy) and is_best_among(best, day, merchant, usual)
  }

  claim if usual_strategies(day, merchant) returns usual {
    every tried in usual {
      if replay(day, merchant, tried) returns other {
        if best.drift() returns own and other.drift() returns rival and are_tied(best, other) {
          own <= rival
        }
      }
    }
  }

  claim if replay(day, merchant, best.strategy) returns plain { best == plain }
  claim is_safe(best, day, merchant)
  claim best.expected_profit >= -merchant.daily_fee

  entrants = candidates.usual_lineup(day, merchant)
  prove if usual_strategies(day, merchant) returns usual {
    entrants.lists(usual) and every at, tried in usual { entrants.at(at) == tried }
  }

  advice_from(day, merchant, entrants)
}

// Advises the strategy with the highest expected profit, unless it wouldn't gain even one rupiah.
// A tie goes to the least spending, then to the least drift, and then to the first in the list.
pub fn advise_among(day: Day, merchant: Merchant, strategies: [Strategy]) -> Advice {
  spec best = report_in(result)

  require not strategies.is_empty()
  claim (result is :run_ads(_)) == (best.expected_profit > 0)
  claim (result is :run_ads(_))
    == (gain_before_fee(day, merchant, best.strategy) > merchant.daily_fee)
  claim strategies.has(best.strategy)
  claim if replay(day, merchant, best.strategy) returns plain { best == plain }
  claim is_safe(best, day, merchant)
  claim is_best_among(best, day, merchant, strategies)
  claim every tried in strategies {
    if replay(day, merchant, tried) returns other { other.expected_profit <= best.expected_profit }
  }

  claim every tried in strategies {
    if replay(day, merchant, tried) returns other {
      if best.drift() returns own and other.drift() returns rival and are_tied(best, other) {
        own <= rival
      }
    }
  }

  claim if every tried in strategies {
    replay(day, merchant, tried) returns plain and plain.expected_profit < 0
  } {
    result is :leave_ads_off(_)
  }

  advice_from(day, merchant, Lineup.of(strategies))
}

fn advice_from(day: Day, merchant: Merchant, entrants: Lineup) -> Advice {
  spec shown = report_in(result)

  require not entrants.entries.is_empty()
  claim (result is :run_ads(_)) == (shown.expected_profit > 0)
  claim any at: Size {
    entrants.has_at(at, shown.strategy)
      and contest.is_winner(
        contest.Finisher { position: at, rating: Rating.of(shown) },
        day,
        merchant,
        entrants,
      )
  }

  claim is_report_of(shown, Run.of(day, merchant, shown.strategy), merchant.profit_per_item)
  claim is_safe(shown, day, merchant)
  claim if shown.strategy.highest_bid <= merchant.profit_per_item {
    shown.expected_profit >= -merchant.daily_fee
  }

  claim if replay(day, merchant, shown.strategy) returns plain { shown == plain }

  best = contest.fast_best(day, merchant, entrants)

  // The lanes only choose the winner. The figures that the merchant sees are worked out again.
  winner = fast_report.fast_replay(day, merchant, entrants.strategy(best.position))
  spec run = Run.of(day, merchant, winner.strategy)
  proof rules_are_safe(winner, day, merchant)

  // The plain replay follows the same rules, so its report is this one.
  prove every other: Report {
    if is_report_of(other, run, merchant.profit_per_item) { winner == other }
  } by {
    // The rules fix every figure of a report.
    only_one_report(winner, other, run, merchant.profit_per_item)
  }

  rating = Rating.of(winner)

  // So only a fault outside the proofs, such as in the processor, could set off this panic.
  prove rating == best.rating
  if rating != best.rating { panic("the lanes disagree with the winner's report") }
  if winner.expected_profit > 0 { :run_ads(winner) } else { :leave_ads_off(winner) }
}

internal spec fn report_in(advice: Advice) -> Report {
  :run_ads(best) | :leave_ads_off(best) = advice
  best
}

spec fn are_tied(a: Report, b: Report) -> Bool {
  a.expected_profit == b.expected_profit and a.total.spent == b.total.spent
}

// No strategy would have earned more, or as much for less, or the same with less drift. If one ties
// on all three, it isn't earlier.
spec fn is_best_among(best: Report, day: Day, merchant: Merchant, strategies: [Strategy]) -> Bool {
  drift = Run.of(day, merchant, best.strategy).drift(market.hours_per_day)
  every at, tried in strategies {
    if scores.rank_by_rules(day, merchant, tried) is some(rival) {
      own = (-best.expected_profit, best.total.spent, drift)
      own < rival or (own == rival and strategies[..=at].has(best.strategy))
    }
  }
}

// Both cases hold the best strategy's total, and its report for each day.
pub type DaysAdvice = run_ads(DaysReport) | leave_ads_off(DaysReport)

// Returns 640 or more strategies that suit the merchant's money and all the days' shoppers.
pub fn usual_strategies_over(days: [Day], merchant: Merchant) -> List<Strategy> {
  require not days.is_empty()
  claim result.size >= 640
  claim every strategy in result { strategy.highest_bid <= merchant.profit_per_item }
  claim result[0].highest_bid == merchant.profit_per_item
  claim every at in 1..result.size {
    are_close(result[at - 1].highest_bid, result[at].highest_bid, merchant.profit_per_item)
  }

  claim every day in days {
    lasts(result[result.size - 1].highest_bid, day.auctions, merchant)
  }

  candidates.usual_lineup_over(days, merchant).strategies()
}

// Advises the best of the usual strategies over the days, or leaving the ads off.
pub fn advise_over(days: [Day], merchant: Merchant) -> DaysAdvice {
  require not days.is_empty()

  // So each claim of `advise_over_among` holds of it too.
  claim result == advise_over_among(days, merchant, usual_strategies_over(days, merchant))

  advise_over_among(days, merchant, usual_strategies_over(days, merchant))
}

// Advises the strategy with the highest total profit over the days, unless that's under one rupiah.
// A tie goes to the least total spending, then to the least total drift, and then to the first.
pub fn advise_over_among(days: [Day], merchant: Merchant, strategies: [Strategy]) -> DaysAdvice {
  spec best = days_in(result)

  require not days.is_empty(), not strategies.is_empty()
  claim (result is :run_ads(_)) == (best.expected_profit > 0)
  claim (result is :run_ads(_))
      == (days.sum(day => gain_before_fee(day, merchant, best.strategy))
        > days.size * merchant.daily_fee) by {
    several_days.fees_add_up(best.days, days, merchant, best.strategy)
  }

  claim is_best_over(best.strategy, days, merchant, strategies)
  claim is_report_over(best, days, merchant)
  claim every at, shown in best.days { is_safe(shown, days[at], merchant) } by {
    rules_are_safe(shown, days[at], merchant)
  }

  claim every at, shown in best.days {
    if replay(days[at], merchant, best.strategy) returns plain { shown == plain }
  } by {
    run = Run.of(days[at], merchant, best.strategy)
    prove every other: Report {
      if is_report_of(other, run, merchant.profit_per_item) { shown == other }
    } by {
      only_one_report(shown, other, run, merchant.profit_per_item)
    }
  }

  // No strategy's plain replays add up to more profit.
  claim every tried in strategies {
    every profits: List<Int> {
      if profits.size == days.size
          and (every at, day in days {
            replay(day, merchant, tried) returns plain and plain.expected_profit == profits[at]
          }) {
        profits.sum() <= best.expected_profit
      }
    }
  } by {
    several_days.profits_add_up(profits, days, merchant, tried)
  }

  winner = several_days.best_over(days, merchant, strategies)
  if winner.expected_profit > 0 { :run_ads(winner) } else { :leave_ads_off(winner) }
}

internal spec fn days_in(advice: DaysAdvice) -> DaysReport {
  :run_ads(best) | :leave_ads_off(best) = advice
  best
}

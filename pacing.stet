// Replays a day of advertising auctions under many bidding strategies, and advises a small merchant
// which one to run.

pub module

import ./engine/bidding
import ./engine/candidates
import ./engine/contest
import ./engine/fast_report
import ./engine/lanes
import ./engine/lineup { Lineup }
import ./engine/market
import ./engine/plan
import ./engine/report
import ./engine/scores
import ./engine/strategy

// Each of these is described where it's declared.
pub type Rupiah = market.Rupiah
pub type Sales = market.Sales
pub type Chance = market.Chance
pub type SecondOfDay = market.SecondOfDay
pub type Auction = market.Auction
pub type Merchant = market.Merchant
pub type Day = market.Day
pub type Plan = plan.Plan
pub type Review = plan.Review
pub type Strategy = strategy.Strategy
pub type Decision = bidding.Decision
pub type Outcome = bidding.Outcome
pub type Reason = bidding.Reason
pub type Tally = report.Tally
pub type Report = report.Report
pub type Score = scores.Score

// Replays one strategy, and returns its bid and the outcome in each of `day.auctions`.
pub fn decisions(day: Day, merchant: Merchant, strategy: Strategy) -> List<Decision> {
  claim result.size == day.auctions.size
  claim result.sum(decision => decision.cost()) <= merchant.budget
  claim every at, decision in result {
    match decision.outcome {
      :won(cost) => cost <= decision.bid and cost == day.auctions[at].price
      :missed(_) => decision.bid < day.auctions[at].price
    }
  }

  bidding.decisions(day, merchant.budget, strategy)
}

// Replays one strategy, and returns its hourly spending and the reasons that it missed auctions.
pub fn replay(day: Day, merchant: Merchant, strategy: Strategy) -> Report {
  claim result.strategy == strategy and result.total.spent <= merchant.budget

  report.replay(day, merchant, strategy)
}

// Replays every strategy, and returns their scores in the same order.
pub fn score_all(day: Day, merchant: Merchant, strategies: [Strategy]) -> List<Score> {
  lanes.fast_scores(day, merchant, strategies)
}

// Both cases hold the best strategy's report. With the ads off, it shows why that didn't pay.
pub type Advice = run_ads(Report) | leave_ads_off(Report)

// Returns 512 strategies that suit the merchant's profit per item and the day's shoppers.
pub fn usual_strategies(day: Day, merchant: Merchant) -> List<Strategy> {
  candidates.usual_lineup(day, merchant).strategies()
}

// Advises the best of the usual strategies, or leaving the ads off.
pub fn advise(day: Day, merchant: Merchant) -> Advice {
  claim if result is :run_ads(best) {
    best.expected_profit > 0 and best.total.spent <= merchant.budget
  }

  advice_from(day, merchant, candidates.usual_lineup(day, merchant))
}

// Advises the strategy with the highest expected profit, unless it wouldn't gain even one rupiah.
pub fn advise_among(day: Day, merchant: Merchant, strategies: [Strategy]) -> Advice {
  require not strategies.is_empty()
  claim match result {
    :run_ads(best) => best.expected_profit > 0 and best.total.spent <= merchant.budget
    :leave_ads_off(best) => best.expected_profit <= 0 and best.total.spent <= merchant.budget
  }

  tested claim if result is :run_ads(best) {
    any tried in strategies { best == replay(day, merchant, tried) }
  }

  tested claim if every tried in strategies { replay(day, merchant, tried).expected_profit < 0 } {
    result is :leave_ads_off(_)
  }

  advice_from(day, merchant, Lineup.of(strategies))
}

fn advice_from(day: Day, merchant: Merchant, entrants: Lineup) -> Advice {
  require not entrants.entries.is_empty()
  claim match result {
    :run_ads(best) => best.expected_profit > 0 and best.total.spent <= merchant.budget
    :leave_ads_off(best) => best.expected_profit <= 0 and best.total.spent <= merchant.budget
  }

  best = contest.fast_best(day, merchant, entrants)

  // The lanes only choose the winner. The figures that the merchant sees are worked out again.
  winner = fast_report.fast_replay(day, merchant, entrants.strategy(best.position))
  if Score.of(winner) != best.score { panic("the lanes disagree with the winner's report") }
  if winner.expected_profit > 0 { :run_ads(winner) } else { :leave_ads_off(winner) }
}

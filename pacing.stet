// Replays days of advertising auctions under many bidding strategies, and advises a small merchant
// which one to run.
//
// Each call begins with the promises that are proved of it. promises.stet spells most of them out.

pub module

part promises, proofs/pacing

import ./engine/batches
import ./engine/bidding { follows, is_fair, keeps_to_plan }
import ./engine/candidates { are_close }
import ./engine/contest { is_winners_report }
import ./engine/lineup { Lineup }
import ./engine/market
import ./engine/plan
import ./engine/report { has_auctions_of, is_report_of, is_safe, only_one_report, rules_are_safe }
import ./engine/rules { Run, gain_before_fee, lasts }
import ./engine/scores
import ./engine/several_days { is_best_over, is_report_over }
import ./engine/strategy

// Each of these is described where it's declared.
pub type Rupiah = market.Rupiah
pub type Sales = market.Sales
pub type Chance = market.Chance
pub type SecondOfDay = market.SecondOfDay
pub type EveningHour = market.EveningHour
pub type Auction = market.Auction
pub type Merchant = market.Merchant
pub type Refusal = market.Refusal
pub type Day = market.Day
pub type Plan = plan.Plan
pub type Review = plan.Review
pub type Strategy = strategy.Strategy
pub type Decision = bidding.Decision
pub type Outcome = bidding.Outcome
pub type Reason = bidding.Reason
pub type Tally = report.Tally
pub type Report = report.Report
pub type DaysReport = several_days.DaysReport
pub type Score = scores.Score

// Replays one strategy, and returns its bid and the outcome in each of `day.auctions`.
pub fn decisions(day: Day, merchant: Merchant, strategy: Strategy) -> List<Decision> {
  spec run = Run.of(day, merchant, strategy)

  claim result.size == day.auctions.size
  claim every at, decision in result { follows(decision, run, at) }
  claim every review in 0..plan.reviews_per_day { keeps_to_plan(result, run, review) }
  claim every at, decision in result { is_fair(decision, day.auctions[at]) }
  claim leave_the_fee(result, merchant) and leave_the_reserve(result, day, merchant)

  decided = bidding.decisions(day, merchant, strategy)
  proof decisions_keep_promises(decided, day, merchant, strategy)
  decided
}

// Replays one strategy, and returns its hourly spending and the reasons that it missed auctions.
pub fn replay(day: Day, merchant: Merchant, strategy: Strategy) -> Report {
  claim is_report_of(result, Run.of(day, merchant, strategy), merchant.profit_per_item)
  claim is_safe(result, day, merchant) and counts_the_fee_once(result, day, merchant)

  report.replay(day, merchant, strategy)
}

// Replays every strategy, and returns their scores in the same order.
pub fn score_all(day: Day, merchant: Merchant, strategies: [Strategy]) -> List<Score> {
  claim result.size == strategies.size
  claim every score in result { 0 <= score.spent <= merchant.budget }
  claim every at, score in result {
    if replay(day, merchant, strategies[at]) returns plain { score == Score.of(plain) }
  }

  batches.fast_ratings(day, merchant, strategies).map(rating => rating.score)
}

// Both cases hold the best strategy's report. With the ads off, it shows why that didn't pay.
pub type Advice = run_ads(Report) | leave_ads_off(Report)

// Returns 640 or more strategies that suit the merchant's money and the day's shoppers.
pub fn usual_strategies(day: Day, merchant: Merchant) -> List<Strategy> {
  claim cover_the_bids(result, merchant)
  claim lowest_lasts(result, day, merchant)

  candidates.usual_lineup(day, merchant).strategies()
}

// Advises the best of the usual strategies, or leaving the ads off.
pub fn advise(day: Day, merchant: Merchant) -> Advice {
  spec best = report_in(result)

  claim runs_if_it_pays(result, day, merchant)
  claim is_plain_replay(best, day, merchant) and is_safe(best, day, merchant)
  claim best.expected_profit >= -merchant.daily_fee
  claim if usual_strategies(day, merchant) returns usual {
    is_best_among(best, day, merchant, usual) and drifts_least_in_a_tie(best, day, merchant, usual)
  }

  entrants = candidates.usual_lineup(day, merchant)
  proof usual_are_entered(entrants, day, merchant)
  advice_from(day, merchant, entrants)
}

// Advises the strategy with the highest expected profit, unless it wouldn't gain even one rupiah.
// A tie goes to the least spending, then to the least drift, and then to the first in the list.
pub fn advise_among(day: Day, merchant: Merchant, strategies: [Strategy]) -> Advice {
  spec best = report_in(result)

  require not strategies.is_empty()
  claim runs_if_it_pays(result, day, merchant)
  claim is_plain_replay(best, day, merchant) and is_safe(best, day, merchant)
  claim is_best_among(best, day, merchant, strategies)
  claim no_replay_earns_more(best, day, merchant, strategies)
  claim drifts_least_in_a_tie(best, day, merchant, strategies)
  claim if all_lose_money(day, merchant, strategies) { result is :leave_ads_off(_) }

  advice_from(day, merchant, Lineup.of(strategies))
}

fn advice_from(day: Day, merchant: Merchant, entrants: Lineup) -> Advice {
  spec best = report_in(result)

  require not entrants.entries.is_empty()
  claim runs_if_it_pays(result, day, merchant) and is_winners_report(best, day, merchant, entrants)
  claim is_plain_replay(best, day, merchant) and is_safe(best, day, merchant)
  claim if best.strategy.highest_bid <= merchant.profit_per_item {
    best.expected_profit >= -merchant.daily_fee
  }

  winner = contest.winners_report(day, merchant, entrants)
  proof report_keeps_promises(winner, day, merchant)
  if winner.expected_profit > 0 { :run_ads(winner) } else { :leave_ads_off(winner) }
}

// Both cases hold the best strategy's total, and its report for each day.
pub type DaysAdvice = run_ads(DaysReport) | leave_ads_off(DaysReport)

// Returns 640 or more strategies that suit the merchant's money and all the days' shoppers.
pub fn usual_strategies_over(days: [Day], merchant: Merchant) -> List<Strategy> {
  require not days.is_empty()
  claim cover_the_bids(result, merchant)
  claim every day in days { lowest_lasts(result, day, merchant) }

  candidates.usual_lineup_over(days, merchant).strategies()
}

// Advises the best of the usual strategies over the days, or leaving the ads off.
pub fn advise_over(days: [Day], merchant: Merchant) -> DaysAdvice {
  require not days.is_empty()

  // So each claim of `advise_over_among` holds of it too.
  claim result == advise_over_among(days, merchant, usual_strategies_over(days, merchant))

  advise_over_among(days, merchant, usual_strategies_over(days, merchant))
}

// Advises the strategy with the highest total profit over the days, unless that's under one rupiah.
// A tie goes to the least total spending, then to the least total drift, and then to the first.
pub fn advise_over_among(days: [Day], merchant: Merchant, strategies: [Strategy]) -> DaysAdvice {
  spec best = days_in(result)

  require not days.is_empty(), not strategies.is_empty()
  claim runs_if_it_pays_over(result, days, merchant)
  claim is_report_over(best, days, merchant)
  claim every at, shown in best.days {
    is_plain_replay(shown, days[at], merchant) and is_safe(shown, days[at], merchant)
  }

  claim is_best_over(best.strategy, days, merchant, strategies)
  claim no_replay_earns_more_over(best, days, merchant, strategies)

  winner = several_days.best_over(days, merchant, strategies)
  proof days_keep_promises(winner, days, merchant, strategies)
  if winner.expected_profit > 0 { :run_ads(winner) } else { :leave_ads_off(winner) }
}

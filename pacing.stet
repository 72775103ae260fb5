// Replays a day of advertising auctions under many bidding strategies, and advises a small merchant
// which one to run.

pub module

import ./engine/market
import ./engine/plan
import ./engine/report
import ./engine/strategy
import ./engine/bidding

pub type Review = plan.Review

pub type Rupiah = market.Rupiah
pub type Sales = market.Sales
pub type Chance = market.Chance
pub type SecondOfDay = market.SecondOfDay
pub type Auction = market.Auction
pub type Merchant = market.Merchant
pub type Day = market.Day
pub type Plan = plan.Plan
pub type Strategy = strategy.Strategy
pub type Decision = bidding.Decision
pub type Outcome = bidding.Outcome
pub type Reason = bidding.Reason
pub type Tally = report.Tally
pub type Report = report.Report

// Replays one strategy, and returns its bid and the outcome in each of `day.auctions`.
pub fn decisions(day: Day, merchant: Merchant, strategy: Strategy) -> List<Decision> {
  bidding.decisions(day, merchant.budget, strategy)
}

// Replays one strategy, and returns its hourly spending and the reasons that it missed auctions.
pub fn replay(day: Day, merchant: Merchant, strategy: Strategy) -> Report {
  report.replay(day, merchant, strategy)
}

// Replays a day of advertising auctions under many bidding strategies, and advises a small merchant
// which one to run.

pub module

import ./engine/market
import ./engine/plan

pub type Review = plan.Review

pub type Rupiah = market.Rupiah
pub type Chance = market.Chance
pub type SecondOfDay = market.SecondOfDay
pub type Auction = market.Auction
pub type Merchant = market.Merchant
pub type Day = market.Day
pub type Plan = plan.Plan

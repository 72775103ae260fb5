// The plain replay: one strategy bids its way through a day, an auction at a time.

import ./market { Auction, Day, Rupiah, units_per_sale }
import ./plan { Review, seconds_per_review }
import ./strategy { Strategy, bid_for }

// Why an auction was missed. If several reasons apply, it's the first of them.
pub type Reason =
  | too_expensive  // Even the strategy's highest bid would have lost.
  | out_of_budget  // What was left of the budget didn't cover the price.
  | held_back      // The bid was being kept below the highest, to stay on plan.

pub type Outcome = won(cost: Rupiah) | missed(Reason)

// What a strategy bid in one auction, and what came of it.
pub data Decision { bid: Rupiah, outcome: Outcome }

pub fn Decision.cost(self) -> Rupiah {
  match @outcome {
    :won(cost) => cost
    :missed(_) => 0
  }
}

// Returns a decision for each of the day's auctions, in the same order.
pub fn decisions(day: Day, budget: Rupiah, strategy: Strategy) -> List<Decision> {
  claim result.size == day.auctions.size
  claim result.sum(decision => decision.cost()) <= budget
  claim every at, decision in result { is_fair(decision, day.auctions[at]) }
  claim every at, decision in result { is_within(decision, day.auctions[at], strategy.highest_bid) }

  var decided = List<Decision>(), spent: Rupiah = 0
  var bid_per_sale = strategy.opening_bid, review: Review = 0
  for auction in day.auctions {
    // Reviews go on while there are no auctions, and one comes before an auction in its own second.
    while review * seconds_per_review <= auction.second {
      bid_per_sale =
        strategy.reviewed_bid(bid_per_sale, spent, strategy.plan.due_by(review, budget))
      review += 1
    }

    decision = decide(auction, bid_per_sale, strategy.highest_bid, left: budget - spent)
    spent += decision.cost()
    decided.push(decision)
  }

  decided
}

// An auction is won exactly when the bid reaches the competing price, and that's what it costs.
spec fn is_fair(decision: Decision, auction: Auction) -> Bool {
  match decision.outcome {
    :won(cost) => cost <= decision.bid and cost == auction.price
    :missed(_) => decision.bid < auction.price
  }
}

// The bid is no more than the auction is worth at this much a sale.
spec fn is_within(decision: Decision, auction: Auction, per_sale: Int) -> Bool {
  decision.bid * units_per_sale <= per_sale * auction.sale_chance.units
}

fn decide(auction: Auction, bid_per_sale: Rupiah, highest_bid: Rupiah, left: Rupiah) -> Decision {
  claim result.bid <= left and is_fair(result, auction)
  claim if bid_per_sale <= highest_bid { is_within(result, auction, highest_bid) }

  bid = min(bid_for(bid_per_sale, auction.sale_chance), left)
  outcome: Outcome = if auction.price <= bid {
    :won(auction.price)
  } else if auction.price > bid_for(highest_bid, auction.sale_chance) {
    :missed(:too_expensive)
  } else if auction.price > left {
    :missed(:out_of_budget)
  } else {
    :missed(:held_back)
  }

  Decision { bid, outcome }
}

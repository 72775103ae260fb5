// The plain replay: one strategy bids its way through a day, an auction at a time.

import ./allowance { Allowance }
import ./market { Auction, Day, Merchant, Rupiah, units_per_sale }
import ./plan { Review, due, reviews_per_hour, seconds_per_review }
import ./rules {
  Run, Totals, in_order, limit_at, locked_at, outcome_of, review_splits, start_of, totals_at_review,
}
import ./strategy { Strategy, bid_for }

// Why an auction was missed. If several reasons apply, it's the first of them.
pub type Reason =
  | too_expensive  // Even the strategy's highest bid would have lost.
  | out_of_budget  // What was left of the budget, less the fee, didn't cover the price.
  | reserved       // It was before the evening, and the price would have dug into the reserve.
  | held_back      // The bid had been lowered, or hadn't yet risen far enough.

pub type Outcome = won(cost: Rupiah) | missed(Reason)

// What a strategy bid in one auction, and what came of it.
pub data Decision { bid: Rupiah, outcome: Outcome }

pub fn Decision.cost(self) -> Rupiah {
  match @outcome {
    :won(cost) => cost
    :missed(_) => 0
  }
}

// Returns a decision for each of the day's auctions, in the same order.
pub fn decisions(day: Day, merchant: Merchant, strategy: Strategy) -> List<Decision> {
  spec run = Run.of(day, merchant, strategy)

  claim every at, decision in result { follows(decision, run, at) }
  claim result.size == day.auctions.size
  claim result.sum(decision => decision.cost()) + merchant.daily_fee <= merchant.budget
  claim every at, decision in result { is_fair(decision, day.auctions[at]) }
  claim every at, decision in result { is_within(decision, day.auctions[at], strategy.highest_bid) }

  allowance = Allowance.of(merchant)
  var decided = List<Decision>(), spent: Rupiah = 0
  var bid_per_sale = strategy.opening_bid, review: Review = 0
  var limit = allowance.limit_in(0), locked = allowance.locked_in(0)
  decided.reserve(day.auctions.size)
  for at, auction in day.auctions {
    invariant decided.size == at and every i, decision in decided { follows(decision, run, i) }
    invariant spent == run.up_to(at).spent
      and spent == decided.sum(decision => decision.cost())
      and spent + merchant.daily_fee <= merchant.budget
    invariant bid_per_sale == run.before(review).bid
    invariant limit == limit_at(merchant, review - 1) and locked == locked_at(merchant, review - 1)
    invariant review
      == if at == 0 { 0 } else { day.auctions[at - 1].second / seconds_per_review + 1 }

    // Reviews go on while there are no auctions, and one comes before an auction in its own second.
    while review * seconds_per_review <= auction.second {
      invariant bid_per_sale == run.before(review).bid
      invariant limit == limit_at(merchant, review - 1)
        and locked == locked_at(merchant, review - 1)
      invariant review <= auction.second / seconds_per_review + 1

      prove start_of(day.auctions, review) == at by { review_splits(day.auctions, review) }
      proof totals_at_review(run, review)
      bid_per_sale =
        strategy.reviewed_bid(bid_per_sale, spent, strategy.plan.due_within(review, allowance))
      hour = review / reviews_per_hour
      (limit, locked) = (allowance.limit_in(hour), allowance.locked_in(hour))
      review += 1
    }

    decision = decide(auction, bid_per_sale, strategy.highest_bid, limit - spent, locked)
    spent += decision.cost()
    decided.push(decision)
  }

  decided
}

// The bid and the outcome are those that the rules give for this auction of the day.
pub spec fn follows(decision: Decision, run: Run, at: Int) -> Bool {
  auction = run.auctions.get(at) else return false
  spent = run.up_to(at).spent
  left = limit_at(run.merchant, auction.second / seconds_per_review) - spent
  decision.bid == min(run.bid_in(auction) * auction.sale_chance.units / units_per_sale, left)
    and decision.totals(auction) == run.outcome_in(auction, spent)
}

// The bid per sale only goes up at a review if the auctions before it cost less than is due, and
// only goes down if they cost more.
pub spec fn keeps_to_plan(decided: [Decision], run: Run, review: Int) -> Bool {
  spent =
    decided[..min(start_of(run.auctions, review), decided.size)].sum(decision => decision.cost())
  planned = due(run.strategy.plan, review, run.merchant)
  (before, after) = (run.before(review).bid, run.before(review + 1).bid)
  (after <= before or spent < planned) and (after >= before or spent > planned)
}

pub proof fn bid_keeps_to_plan(decided: [Decision], run: Run, review: Int) {
  require in_order(run.auctions), review >= 0, decided.size == run.auctions.size
  require every at, decision in decided { follows(decision, run, at) }
  claim keeps_to_plan(decided, run, review)

  costs_add_up(decided, run)
  totals_at_review(run, review)
}

pub proof fn costs_add_up(decided: [Decision], run: Run) {
  require every at, decision in decided { follows(decision, run, at) }
  claim every count in 0..=decided.size {
    decided[..count].sum(decision => decision.cost()) == run.up_to(count).spent
  }
}

internal spec fn Decision.totals(self, auction: Auction) -> Totals {
  match @outcome {
    :won(cost) => Totals { spent: cost, sales_units: auction.sale_chance.units, won: 1 }
    :missed(:too_expensive) => Totals { too_expensive: 1 }
    :missed(:out_of_budget) => Totals { out_of_budget: 1 }
    :missed(:reserved) => Totals { reserved: 1 }
    :missed(:held_back) => Totals { held_back: 1 }
  }
}

// An auction is won exactly when the bid reaches the competing price, and that's what it costs.
pub spec fn is_fair(decision: Decision, auction: Auction) -> Bool {
  match decision.outcome {
    :won(cost) => cost <= decision.bid and cost == auction.price
    :missed(_) => decision.bid < auction.price
  }
}

// The bid is no more than the auction is worth at this much a sale.
spec fn is_within(decision: Decision, auction: Auction, per_sale: Int) -> Bool {
  decision.bid * units_per_sale <= per_sale * auction.sale_chance.units
}

// `left` is what may be spent now, and `locked` is what has to wait for the evening.
fn decide(
  auction: Auction,
  bid_per_sale: Rupiah,
  highest_bid: Rupiah,
  left: Rupiah,
  locked: Rupiah,
) -> Decision {
  claim result.bid == min(bid_per_sale * auction.sale_chance.units / units_per_sale, left)
  claim result.totals(auction) == outcome_of(auction, bid_per_sale, highest_bid, left, locked)
  claim result.bid <= left and is_fair(result, auction)
  claim if bid_per_sale <= highest_bid { is_within(result, auction, highest_bid) }

  bid = min(bid_for(bid_per_sale, auction.sale_chance), left)
  outcome: Outcome = if auction.price <= bid {
    :won(auction.price)
  } else if auction.price > bid_for(highest_bid, auction.sale_chance) {
    :missed(:too_expensive)
  } else if auction.price > left + locked {
    :missed(:out_of_budget)
  } else if auction.price > left {
    :missed(:reserved)
  } else {
    :missed(:held_back)
  }

  Decision { bid, outcome }
}

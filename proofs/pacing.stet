// Shows that an answer which follows the rules keeps the promises in promises.stet.

part of pacing

proof fn decisions_keep_promises(
  decided: [Decision],
  day: Day,
  merchant: Merchant,
  tried: Strategy,
) {
  spec run = Run.of(day, merchant, tried)

  require decided.size == day.auctions.size
  require every at, decision in decided { follows(decision, run, at) }
  require decided.sum(decision => decision.cost()) + merchant.daily_fee <= merchant.budget

  claim every review in 0..plan.reviews_per_day { keeps_to_plan(decided, run, review) } by {
    bidding.bid_keeps_to_plan(decided, run, review)
  }

  claim leave_the_fee(decided, merchant) and leave_the_reserve(decided, day, merchant)

  bidding.costs_add_up(decided, run)
}

proof fn usual_are_entered(entrants: Lineup, day: Day, merchant: Merchant) {
  require identical(entrants, candidates.usual_lineup(day, merchant))
  claim if usual_strategies(day, merchant) returns usual {
    entrants.lists(usual) and every at, tried in usual { entrants.at(at) == tried }
  }
}

proof fn report_keeps_promises(shown: Report, day: Day, merchant: Merchant) {
  spec run = Run.of(day, merchant, shown.strategy)

  require is_report_of(shown, run, merchant.profit_per_item)

  claim is_plain_replay(shown, day, merchant) and is_safe(shown, day, merchant)
  claim if shown.strategy.highest_bid <= merchant.profit_per_item {
    shown.expected_profit >= -merchant.daily_fee
  }

  rules_are_safe(shown, day, merchant)

  // The plain replay follows the same rules, and they fix every figure of a report.
  if replay(day, merchant, shown.strategy) returns plain {
    only_one_report(shown, plain, run, merchant.profit_per_item)
  }
}

proof fn days_keep_promises(
  best: DaysReport,
  days: [Day],
  merchant: Merchant,
  strategies: [Strategy],
) {
  require is_report_over(best, days, merchant),
    is_best_over(best.strategy, days, merchant, strategies)

  claim best.expected_profit
      == days.sum(day => gain_before_fee(day, merchant, best.strategy))
        - days.size * merchant.daily_fee by {
    several_days.fees_add_up(best.days, days, merchant, best.strategy)
  }

  claim every at, shown in best.days {
    is_plain_replay(shown, days[at], merchant) and is_safe(shown, days[at], merchant)
  } by {
    report_keeps_promises(shown, days[at], merchant)
  }

  claim no_replay_earns_more_over(best, days, merchant, strategies)

  prove every tried in strategies {
    every profits: List<Int> {
      if are_plain_profits(profits, days, merchant, tried) { profits.sum() <= best.expected_profit }
    }
  } by {
    several_days.profits_add_up(profits, days, merchant, tried)
  }
}

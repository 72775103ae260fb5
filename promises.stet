// What the calls in pacing.stet promise. Those that name `replay` or `decisions` compare an answer
// with the plain replay, and the others go by engine/rules.stet.

part of pacing

// The fee could still be paid after all the wins, and if any one win cost all that was bid.
spec fn leave_the_fee(decided: [Decision], merchant: Merchant) -> Bool {
  decided.sum(decision => decision.cost()) + merchant.daily_fee <= merchant.budget
    and every at, decision in decided {
      decided[..at].sum(earlier => earlier.cost()) + decision.bid + merchant.daily_fee
        <= merchant.budget
    }
}

// Before the evening, such a win would leave the reserve too, or all that the fee leaves if that's
// less.
spec fn leave_the_reserve(decided: [Decision], day: Day, merchant: Merchant) -> Bool {
  decided.size == day.auctions.size and every at, decision in decided {
    if day.auctions[at].second < merchant.evening_hour * market.seconds_per_hour {
      decided[..at].sum(earlier => earlier.cost()) + decision.bid
        <= max(merchant.budget - merchant.daily_fee - merchant.reserve, 0)
    }
  }
}

// The fee is counted exactly once, as spending in the last hour, and changes no other figure.
spec fn counts_the_fee_once(shown: Report, day: Day, merchant: Merchant) -> Bool {
  (if decisions(day, merchant, shown.strategy) returns decided {
    shown.total.spent == decided.sum(decision => decision.cost()) + merchant.daily_fee
  })
    and shown.expected_profit == gain_before_fee(day, merchant, shown.strategy) - merchant.daily_fee
    and every hour, tally in shown.hours {
      fee = if hour == 23 { merchant.daily_fee } else { 0 }
      has_auctions_of(
        Tally { ..tally, spent: tally.spent - fee },
        Run.of(day, merchant, shown.strategy),
        hour,
      )
    }
}

spec fn is_plain_replay(shown: Report, day: Day, merchant: Merchant) -> Bool {
  if replay(day, merchant, shown.strategy) returns plain { shown == plain }
}

// There are 640 or more, and their highest bids come down from the profit per item with no wide
// gap.
spec fn cover_the_bids(usual: [Strategy], merchant: Merchant) -> Bool {
  usual.size >= 640
    and usual[0].highest_bid == merchant.profit_per_item
    and (every each in usual { each.highest_bid <= merchant.profit_per_item })
    and every at in 1..usual.size {
      are_close(usual[at - 1].highest_bid, usual[at].highest_bid, merchant.profit_per_item)
    }
}

// The last of those bids can be kept up all day, despite the fee and the reserve.
spec fn lowest_lasts(usual: [Strategy], day: Day, merchant: Merchant) -> Bool {
  usual.size > 0 and lasts(usual[usual.size - 1].highest_bid, day.auctions, merchant)
}

internal spec fn report_in(advice: Advice) -> Report {
  :run_ads(best) | :leave_ads_off(best) = advice
  best
}

// The ads run just if the report expects a profit, which is when its wins gain more than the fee.
spec fn runs_if_it_pays(advice: Advice, day: Day, merchant: Merchant) -> Bool {
  best = report_in(advice)
  (advice is :run_ads(_)) == (best.expected_profit > 0)
    and (advice is :run_ads(_))
      == (gain_before_fee(day, merchant, best.strategy) > merchant.daily_fee)
}

spec fn all_lose_money(day: Day, merchant: Merchant, strategies: [Strategy]) -> Bool {
  every tried in strategies {
    replay(day, merchant, tried) returns _
      and if replay(day, merchant, tried) returns plain { plain.expected_profit < 0 }
  }
}

// It's one of the strategies, and no other would have earned more, or as much for less, or the same
// with less drift. If one ties on all three, it isn't earlier.
internal spec fn is_best_among(
  best: Report,
  day: Day,
  merchant: Merchant,
  strategies: [Strategy],
) -> Bool {
  drift = Run.of(day, merchant, best.strategy).drift(market.hours_per_day)
  strategies.has(best.strategy) and every at, tried in strategies {
    if scores.rank_by_rules(day, merchant, tried) is some(rival) {
      own = (-best.expected_profit, best.total.spent, drift)
      own < rival or (own == rival and strategies[..=at].has(best.strategy))
    }
  }
}

spec fn no_replay_earns_more(
  best: Report,
  day: Day,
  merchant: Merchant,
  strategies: [Strategy],
) -> Bool {
  every tried in strategies {
    if replay(day, merchant, tried) returns other { other.expected_profit <= best.expected_profit }
  }
}

spec fn drifts_least_in_a_tie(
  best: Report,
  day: Day,
  merchant: Merchant,
  strategies: [Strategy],
) -> Bool {
  every tried in strategies {
    if replay(day, merchant, tried) returns other {
      if best.drift() returns own and other.drift() returns rival and are_tied(best, other) {
        own <= rival
      }
    }
  }
}

spec fn are_tied(a: Report, b: Report) -> Bool {
  a.expected_profit == b.expected_profit and a.total.spent == b.total.spent
}

internal spec fn days_in(advice: DaysAdvice) -> DaysReport {
  :run_ads(best) | :leave_ads_off(best) = advice
  best
}

// The ads run just if the total is a profit, which is when the wins gain more than all the fees.
spec fn runs_if_it_pays_over(advice: DaysAdvice, days: [Day], merchant: Merchant) -> Bool {
  best = days_in(advice)
  gain = days.sum(day => gain_before_fee(day, merchant, best.strategy))
  (advice is :run_ads(_)) == (best.expected_profit > 0)
    and (advice is :run_ads(_)) == (gain > days.size * merchant.daily_fee)
}

// No strategy's plain replays add up to more profit.
spec fn no_replay_earns_more_over(
  best: DaysReport,
  days: [Day],
  merchant: Merchant,
  strategies: [Strategy],
) -> Bool {
  every tried in strategies {
    every profits: List<Int> {
      if are_plain_profits(profits, days, merchant, tried) { profits.sum() <= best.expected_profit }
    }
  }
}

spec fn are_plain_profits(
  profits: [Int],
  days: [Day],
  merchant: Merchant,
  tried: Strategy,
) -> Bool {
  profits.size == days.size and every at, day in days {
    replay(day, merchant, tried) returns _
      and if replay(day, merchant, tried) returns plain { plain.expected_profit == profits[at] }
  }
}

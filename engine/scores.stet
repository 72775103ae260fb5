// The little that's needed to rank a strategy, and the plain way to work it out.

import ./market { Day, Merchant, Sales, hours_per_day }
import ./plan { reviews_per_day }
import ./rules { Run }
import ./report { Report, replay }
import ./strategy { Strategy }

pub data Score { spent: Int, expected_sales: Sales, expected_profit: i128 }

pub fn Score.of(report: Report) -> Score {
  Score {
    spent: report.total.spent,
    expected_sales: report.total.expected_sales,
    expected_profit: report.expected_profit,
  }
}

// The score is the one that the rules give the strategy.
pub spec fn is_score_of(score: Score, day: Day, merchant: Merchant, strategy: Strategy) -> Bool {
  whole_day = Run.of(day, merchant.budget, strategy).before(reviews_per_day).totals
  score.spent == whole_day.spent
    and score.expected_sales.units == whole_day.sales_units
    and score.expected_profit == whole_day.profit(merchant.profit_per_item)
}

pub spec fn are_scores_of(
  scores: [Score],
  day: Day,
  merchant: Merchant,
  strategies: [Strategy],
) -> Bool {
  scores.size == strategies.size
    and every at, score in scores { is_score_of(score, day, merchant, strategies[at]) }
}

// A strategy's loss, its spending and then its drift, so the lowest is the best. It's none if the
// strategy has too many sales for any Score to hold.
pub spec fn rank_by_rules(day: Day, merchant: Merchant, strategy: Strategy) -> (Int, Int, Int)? {
  run = Run.of(day, merchant.budget, strategy)
  whole_day = run.before(reviews_per_day).totals
  if whole_day.sales_units > Int.max_value() { return none }
  (-whole_day.profit(merchant.profit_per_item), whole_day.spent, run.drift(hours_per_day))
}

// Replays the strategies one at a time.
pub fn plain_scores(day: Day, merchant: Merchant, strategies: [Strategy]) -> List<Score> {
  claim are_scores_of(result, day, merchant, strategies)

  strategies.map(strategy => Score.of(replay(day, merchant, strategy)))
}

// Finds the highest expected profit. In a tie, the score that risks less money wins, and then the
// earlier one.
pub fn find_best(scores: [Score]) -> Size {
  require not scores.is_empty()
  claim result < scores.size
  claim every other in scores { other.expected_profit <= scores[result].expected_profit }
  claim every at, other in scores {
    if other.expected_profit == scores[result].expected_profit {
      (scores[result].spent, result) <= (other.spent, at)
    }
  }

  var best: Size = 0
  for at, score in scores {
    if score.is_better_than(scores[best]) { best = at }
  }

  best
}

fn Score.is_better_than(self, other: Score) -> Bool {
  if @expected_profit == other.expected_profit { return @spent < other.spent }
  @expected_profit > other.expected_profit
}

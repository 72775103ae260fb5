// The little that's needed to rank a strategy, and the plain way to work it out.

import ./market { Day, Merchant, Sales, hours_per_day }
import ./rules { Run }
import ./report { Report, replay }
import ./strategy { Strategy }

pub data Score { spent: Int, expected_sales: Sales, expected_profit: i128 }

pub fn Score.of(report: Report) -> Score {
  Score {
    spent: report.total.spent,
    expected_sales: report.total.expected_sales,
    expected_profit: report.expected_profit,
  }
}

// The score is the one that the rules give the strategy.
pub spec fn is_score_of(score: Score, day: Day, merchant: Merchant, strategy: Strategy) -> Bool {
  whole_day = Run.of(day, merchant, strategy).after(hours_per_day)
  score.spent == whole_day.spent
    and score.expected_sales.units == whole_day.sales_units
    and score.expected_profit == whole_day.profit(merchant.profit_per_item)
}

// A score, and the drift from the plan that settles a tie.
pub data Rating { score: Score, drift: Int }

pub fn Rating.of(report: Report) -> Rating {
  Rating { score: Score.of(report), drift: report.drift() }
}

// The lowest is the best: the most profit, then the least spending, and then the least drift.
pub fn Rating.rank(self) -> (i128, Int, Int) { (-@score.expected_profit, @score.spent, @drift) }

pub spec fn is_rating_of(rating: Rating, day: Day, merchant: Merchant, strategy: Strategy) -> Bool {
  is_score_of(rating.score, day, merchant, strategy)
    and rating.drift == Run.of(day, merchant, strategy).drift(hours_per_day)
}

pub spec fn are_ratings_of(
  ratings: [Rating],
  day: Day,
  merchant: Merchant,
  strategies: [Strategy],
) -> Bool {
  ratings.size == strategies.size
    and every at, rating in ratings { is_rating_of(rating, day, merchant, strategies[at]) }
}

// A strategy's loss, its spending and then its drift, so the lowest is the best. It's none if the
// strategy has too many sales for any Score to hold.
pub spec fn rank_by_rules(day: Day, merchant: Merchant, strategy: Strategy) -> (Int, Int, Int)? {
  run = Run.of(day, merchant, strategy)
  whole_day = run.after(hours_per_day)
  if whole_day.sales_units > Int.max_value() { return none }
  (-whole_day.profit(merchant.profit_per_item), whole_day.spent, run.drift(hours_per_day))
}

// Replays the strategies one at a time.
pub fn plain_ratings(day: Day, merchant: Merchant, strategies: [Strategy]) -> List<Rating> {
  claim are_ratings_of(result, day, merchant, strategies)

  strategies.map(strategy => Rating.of(replay(day, merchant, strategy)))
}

// Finds the first of the best ratings.
pub fn find_best(ratings: [Rating]) -> Size {
  spec winner = ratings[result]

  require not ratings.is_empty()
  claim result < ratings.size
  claim every other in ratings { other.score.expected_profit <= winner.score.expected_profit }
  claim every at, other in ratings {
    if other.score.expected_profit == winner.score.expected_profit {
      (winner.score.spent, winner.drift, result) <= (other.score.spent, other.drift, at)
    }
  }

  var best: Size = 0
  for at, rating in ratings {
    if rating.rank() < ratings[best].rank() { best = at }
  }

  best
}

// A list of strategies in which each different plan is only held once. A plan is eight times the
// size of the rest of a strategy, and most strategies share theirs.

import ./market { Rupiah }
import ./plan { Plan, reviews_per_day }
import ./strategy { Strategy }

pub data Lineup { plans: List<Plan>, entries: List<Entry> }

// A Strategy, with its plan as a position in the lineup's plans.
pub data Entry { plan: Size, opening_bid: Rupiah, highest_bid: Rupiah, step: Rupiah }
  where opening_bid <= highest_bid

pub fn Lineup.of(strategies: [Strategy]) -> Lineup {
  var known = Map<Plan, Size>(), entries = List<Entry>(), plan: Size = 0
  entries.reserve(strategies.size)
  for at, strategy in strategies {
    if at == 0 or strategy.plan != strategies[at - 1].plan {
      plan = known.get_or_insert(strategy.plan, known.size)
    }

    Strategy { opening_bid, highest_bid, step, .. } = strategy
    entries.push(Entry { plan, opening_bid, highest_bid, step })
  }

  Lineup { plans: known.keys(), entries }
}

pub fn Lineup.strategy(self, at: Size) -> Strategy {
  Entry { plan, opening_bid, highest_bid, step } = @entries[at]
  Strategy { plan: @plans[plan], opening_bid, highest_bid, step }
}

pub fn Lineup.strategies(self) -> List<Strategy> {
  List.filled_by(@entries.size, at => @strategy(at))
}

// A caller who wants no cap gives a huge highest bid. A day's steps seldom get near it, so such a
// strategy can still have a lane.
pub fn Entry.highest_reachable_bid(self) -> Rupiah {
  min(@highest_bid, @opening_bid + @step * reviews_per_day)
}

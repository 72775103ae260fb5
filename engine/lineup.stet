// A list of strategies in which each different plan is only held once. A plan is eight times the
// size of the rest of a strategy, and most strategies share theirs.

import ./market { Rupiah, hours_per_day }
import ./plan { Plan, reviews_per_day }
import ./strategy { Strategy }

pub data Lineup { plans: List<Plan>, entries: List<Entry> }
  where every entry in entries { entry.plan < plans.size }

// A Strategy, with its plan as a position in the lineup's plans.
pub data Entry { plan: Size, opening_bid: Rupiah, highest_bid: Rupiah, step: Rupiah }
  where opening_bid <= highest_bid

// The entry at this position stands for the strategy.
pub spec fn Lineup.has_at(self, at: Int, strategy: Strategy) -> Bool {
  entry = @entries.get(at) else return false
  @plans.get(entry.plan) == strategy.plan
    and entry.opening_bid == strategy.opening_bid
    and entry.highest_bid == strategy.highest_bid
    and entry.step == strategy.step
}

// The strategy at a position, as `strategy` returns it. Anywhere else, it's one that never bids.
pub spec fn Lineup.at(self, at: Int) -> Strategy {
  entry = @entry_at(at)
  plan = @plans.get(entry.plan) else Plan { weights: [1; hours_per_day] }
  Strategy {
    plan,
    opening_bid: entry.opening_bid,
    highest_bid: entry.highest_bid,
    step: entry.step,
  }
}

pub spec fn Lineup.entry_at(self, at: Int) -> Entry {
  @entries.get(at) else Entry { plan: 0, opening_bid: 0, highest_bid: 0, step: 0 }
}

pub spec fn Lineup.lists(self, strategies: [Strategy]) -> Bool {
  @entries.size == strategies.size and every at, strategy in strategies { @has_at(at, strategy) }
}

pub fn Lineup.of(strategies: [Strategy]) -> Lineup {
  claim result.lists(strategies)

  var known = Map<Plan, Size>(), entries = List<Entry>(), plan: Size = 0
  entries.reserve(strategies.size)
  for at, strategy in strategies {
    invariant every i, pair in known.entry_list() { pair.value == i }
    invariant at == 0 or plan == entries[at - 1].plan

    if at == 0 or strategy.plan != strategies[at - 1].plan {
      plan = known.get_or_insert(strategy.plan, known.size)
    }

    Strategy { opening_bid, highest_bid, step, .. } = strategy
    entries.push(Entry { plan, opening_bid, highest_bid, step })
  }

  Lineup { plans: known.keys(), entries }
}

pub fn Lineup.strategy(self, at: Size) -> Strategy {
  claim @has_at(at, result)

  Entry { plan, opening_bid, highest_bid, step } = @entries[at]
  Strategy { plan: @plans[plan], opening_bid, highest_bid, step }
}

pub fn Lineup.strategies(self) -> List<Strategy> {
  claim @lists(result)

  List.filled_by(@entries.size, at => @strategy(at))
}

// A caller who wants no cap gives a huge highest bid. A day's steps seldom get near it, so such a
// strategy can still have a lane.
pub fn Entry.highest_reachable_bid(self) -> Rupiah {
  min(@highest_bid, @opening_bid + @step * reviews_per_day)
}

// Finds the best strategy of a lineup, without running the hopeless ones to the end of the day.
//
// One group of likely winners runs first, to set a mark. The others then run an hour at a time, and
// each drops out once its ceiling is below that mark. A strategy that could tie never drops out.

import masks
import parallel
import ./blocks { each_bit }
import ./lanes { Group, Targets, fast_scores, fits_in_lanes, groups_of, lanes, targets_of }
import ./lineup { Lineup }
import ./market { Day, Merchant, hours_per_day }
import ./outlook { Outlook }
import ./scores { Score, find_best, plain_scores }

// A strategy's position in its lineup, and its score.
pub data Finisher { position: Size, score: Score }

// The groups in a heat share their free lanes, and each heat can have a core.
const groups_per_heat = 16

pub fn fast_best(day: Day, merchant: Merchant, lineup: Lineup) -> Finisher {
  require not lineup.entries.is_empty()
  tested claim same as plain_best

  if not fits_in_lanes(lineup, merchant) {
    return best_of(fast_scores(day, merchant, lineup.strategies()))
  }

  targets = parallel.map(lineup.plans, plan => targets_of(plan, merchant.budget))
  outlook = Outlook.of(day, merchant)
  var groups = groups_of(lineup, merchant.budget)
  var favorites = take_favorites(edit groups, outlook.going_rate)
  for hour in 0..hours_per_day { favorites.run(day, hour, targets) }
  leader = best_in(favorites, merchant, none) else panic("a lineup has a favorite")

  mark = F32(F64(leader.score.expected_profit + merchant.budget))
  bounds = List.filled_by(groups.size.ceil_div(groups_per_heat) + 1, heat => {
    min(heat * groups_per_heat, groups.size)
  })

  parallel.parts(
    edit groups,
    bounds,
    (_, edit heat) => run_heat(edit heat, day, targets, outlook, mark),
  )

  var best = leader
  for group in groups { best = best_in(group, merchant, best) else best }
  best
}

pub fn plain_best(day: Day, merchant: Merchant, lineup: Lineup) -> Finisher {
  require not lineup.entries.is_empty()

  best_of(plain_scores(day, merchant, lineup.strategies()))
}

fn best_of(scores: [Score]) -> Finisher {
  require not scores.is_empty()

  position = find_best(scores)
  Finisher { position, score: scores[position] }
}

// Moves the strategies that look best into a group of their own. A poor guess only costs time.
simd fn take_favorites(edit groups: [Group], going_rate: F32) -> Group {
  var misfits = List.filled(groups.size * lanes, F32.infinity())
  for number, group in groups {
    edit row = misfits[number * lanes..(number + 1) * lanes]
    for k in 0..lanes {
      row[k] = misfit(group.bid[k], group.highest_bid[k], going_rate)
    }
  }

  // This closes in on a limit that few enough are under.
  var low = F32(0.99), high = F32(16)
  for _ in 0..10 {
    middle = (low * high).sqrt()
    if misfits.count(each => each < middle) <= lanes { low = middle } else { high = middle }
  }

  var favorites = Group {}
  for limit in [low, high, F32.infinity()] {
    for number, edit group in groups {
      if favorites.is_full() { return favorites }
      row = misfits[number * lanes..(number + 1) * lanes]
      favorites.take_from(edit group, masks.bitmask_x32(k => row[k] <= limit))
    }
  }

  favorites
}

// This is 1 for a strategy that opens at the going rate, and more for one that opens far from it or
// can't reach it.
inline fn misfit(opening_bid: i32, highest_bid: i32, going_rate: F32) -> F32 {
  (opening, rate) = (F32(opening_bid) + 1.0, going_rate + 1.0)
  shortfall = max(rate / (F32(highest_bid) + 1.0), 1.0)
  max(opening, rate) / min(opening, rate) * shortfall * shortfall
}

// Leaves only the lanes that ran to the end of the day.
fn run_heat(edit groups: [Group], day: Day, targets: [Targets], outlook: Outlook, mark: F32) {
  var count = groups.size
  for hour in 0..hours_per_day {
    for edit group in groups[..count] { group.running &= outlook.might_reach(mark, group, hour) }
    count = close_ranks(edit groups[..count])
    for edit group in groups[..count] { group.run(day, hour, targets) }
  }
}

// Moves lanes into as few groups as will hold them, at the front, and returns how many that is.
fn close_ranks(edit groups: [Group]) -> Size {
  needed = groups.sum(group => group.running.count_ones()).ceil_div(lanes)
  var open = 0
  for spare in needed..groups.size {
    while groups[spare].running != 0 {
      groups.edit_two(open, spare, (kept, emptied) => kept.take_from(edit emptied, u32.max_value()))
      if groups[open].is_full() { open += 1 }
    }
  }

  needed
}

// Returns the best of a group's finishers and the best so far.
fn best_in(group: Group, merchant: Merchant, so_far: Finisher?) -> Finisher? {
  var best = so_far
  each_bit(group.running, lane => {
    finisher = Finisher { position: group.position[lane], score: group.score(lane, merchant) }
    if best is not some(other) or finisher.rank() < other.rank() { best = finisher }
  })

  best
}

fn Finisher.rank(self) -> (i128, Int, Size) { (-@score.expected_profit, @score.spent, @position) }

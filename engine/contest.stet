// Finds the best strategy of a lineup, without running the hopeless ones to the end of the day.
//
// One group of likely winners runs first, to set a mark. The others then run an hour at a time, and
// each drops out once its ceiling is below that mark. A strategy that could tie never drops out.

part proofs/contest

import masks
import parallel
import ./batches { fast_ratings }
import ./blocks { each_bit }
import ./candidates { fewest_usual }
import ./fast_report { fast_replay }
import ./lanes {
  Field, Group, Lane, bids_are_in_range, fits_in_lanes, group_keeps_up, groups_of, lanes,
}
import ./lineup { Lineup }
import ./market { Day, Merchant, hours_per_day, units_per_sale }
import ./outlook { Outlook, ceiling_holds }
import ./report { Report, is_report_of }
import ./rules { Run, limit_at }
import ./scores { Rating, find_best, is_rating_of, rank_by_rules }
import ./targets { Targets, targets_of }

// A strategy's position in its lineup, and its rating.
pub data Finisher { position: Size, rating: Rating }

// The groups in a heat share their free lanes, and each heat can have a core. Most usual lineups
// fit in one, since a second isn't worth waking a core for on a small day.
const groups_per_heat = fewest_usual.ceil_div(lanes)

// No strategy of the lineup would have earned more, or as much for less, or the same with less
// drift, or tied on all three from an earlier position.
pub spec fn is_winner(best: Finisher, day: Day, merchant: Merchant, lineup: Lineup) -> Bool {
  best.position < lineup.entries.size
    and is_rating_of(best.rating, day, merchant, lineup.at(best.position))
    and every at in 0..lineup.entries.size {
      if rank_by_rules(day, merchant, lineup.at(at)) is some((loss, spent, drift)) {
        rank_of(best) <= (loss, spent, drift, at)
      }
    }
}

// The report is the one that the rules give the lineup's winner.
pub spec fn is_winners_report(
  report: Report,
  day: Day,
  merchant: Merchant,
  lineup: Lineup,
) -> Bool {
  is_report_of(report, Run.of(day, merchant, report.strategy), merchant.profit_per_item)
    and any at: Size {
      lineup.has_at(at, report.strategy)
        and is_winner(Finisher { position: at, rating: Rating.of(report) }, day, merchant, lineup)
    }
}

pub fn winners_report(day: Day, merchant: Merchant, lineup: Lineup) -> Report {
  require not lineup.entries.is_empty()
  claim is_winners_report(result, day, merchant, lineup)

  best = fast_best(day, merchant, lineup)

  // The lanes only choose the winner. The figures that the merchant sees are worked out again.
  report = fast_replay(day, merchant, lineup.strategy(best.position))
  rating = Rating.of(report)

  // So only a fault outside the proofs, such as in the processor, could set off this panic.
  prove rating == best.rating
  if rating != best.rating { panic("the lanes disagree with the winner's report") }
  report
}

fn fast_best(day: Day, merchant: Merchant, lineup: Lineup) -> Finisher {
  require not lineup.entries.is_empty()
  claim is_winner(result, day, merchant, lineup)

  if not fits_in_lanes(lineup, merchant) {
    return best_of(fast_ratings(day, merchant, lineup.strategies()))
  }

  targets = parallel.map(lineup.plans, plan => targets_of(plan, merchant))
  outlook = Outlook.of(day, merchant)
  var groups = groups_of(lineup, merchant)
  spec field = Field { day, merchant, lineup }
  proof all_line_up(field, groups)

  var favorites = take_favorites(edit groups, outlook.going_rate)
  spec chosen = favorites
  for hour in 0..hours_per_day {
    // The favorites all run to the end, and each is where the rules put its strategy.
    invariant field.is_after(chosen, favorites, hour)

    spec before = favorites
    proof bids_are_in_range(field, favorites, hour)
    favorites.advance(day, merchant, hour, targets)
    proof group_keeps_up(field, before, favorites, hour, targets)
  }

  leader = best_in(favorites, merchant, none) else panic("a lineup has a favorite")

  // A lower mark only keeps more strategies running.
  worth = Int(min(leader.rating.score.expected_profit + merchant.budget, Int.max_value()))
  race: ProofOnly<Race> = proof_only(Race { field, worth })
  prove race.is_finisher(leader) and race.leads(leader, favorites) by {
    best_is_ranked(race, favorites, none, leader)
  }

  spec outsiders = groups
  run_heats(edit groups, day, merchant, targets, outlook, F32(F64(worth)), race)

  var best = leader
  for number, group in groups {
    // The best so far leads every group that has been looked at.
    invariant every done in 0..number { race.leads(best, groups[done]) }

    spec before = best
    best = best_in(group, merchant, best) else best
    proof sound_by_lanes(field, group, hours_per_day)
    proof best_is_ranked(race, group, before, best)
  }

  proof winner_is_found(race, chosen, favorites, outsiders, groups, leader, best)
  best
}

fn best_of(ratings: [Rating]) -> Finisher {
  require not ratings.is_empty()

  position = find_best(ratings)
  Finisher { position, rating: ratings[position] }
}

// Moves the strategies that look best into a group of their own. A poor guess only costs time.
simd fn take_favorites(edit groups: [Group], going_rate: F32) -> Group {
  claim is_split(old groups, result, groups)

  var misfits = List.filled(groups.size * lanes, F32.infinity())
  for number, group in groups {
    edit row = misfits[number * lanes..(number + 1) * lanes]
    for k in 0..lanes {
      row[k] = misfit(group.bid[k], group.highest_bid[k], going_rate)
    }
  }

  // This closes in on a limit that few enough are under.
  var low = F32(0.99), high = F32(16)
  for _ in 0..10 {
    middle = (low * high).sqrt()
    if misfits.count(each => each < middle) <= lanes { low = middle } else { high = middle }
  }

  var favorites = Group {}
  for limit in [low, high, F32.infinity()] {
    for number in 0..groups.size {
      if favorites.is_full() { return favorites }
      row = misfits[number * lanes..(number + 1) * lanes]
      favorites.take_from(edit groups[number], masks.bitmask_x32(k => row[k] <= limit))
    }
  }

  favorites
}

// This is 1 for a strategy that opens at the going rate, and more for one that opens far from it or
// can't reach it.
inline fn misfit(opening_bid: i32, highest_bid: i32, going_rate: F32) -> F32 {
  (opening, rate) = (F32(opening_bid) + 1.0, going_rate + 1.0)
  shortfall = max(rate / (F32(highest_bid) + 1.0), 1.0)
  max(opening, rate) / min(opening, rate) * shortfall * shortfall
}

// Leaves only the lanes that ran to the end of the day.
fn run_heats(
  edit groups: [Group],
  day: Day,
  merchant: Merchant,
  targets: [Targets],
  outlook: Outlook,
  mark: F32,
  race: ProofOnly<Race>,
) {
  proved require race.is_set(day, merchant, targets, outlook, mark)
    and is_sound(race.field, groups, 0)
  claim race.goes(old groups, 0, groups, hours_per_day)

  count = groups.size
  bounds =
    List.filled_by(count.ceil_div(groups_per_heat) + 1, heat => min(heat * groups_per_heat, count))

  parallel.parts(edit groups, bounds, (number, edit heat) => {
    invariant groups.size == count and groups[bounds[number]..] == (old groups)[bounds[number]..]
    invariant race.goes((old groups)[..bounds[number]], 0, groups[..bounds[number]], hours_per_day)

    run_heat(edit heat, day, merchant, targets, outlook, mark, race)
  })
}

fn run_heat(
  edit groups: [Group],
  day: Day,
  merchant: Merchant,
  targets: [Targets],
  outlook: Outlook,
  mark: F32,
  race: ProofOnly<Race>,
) {
  proved require race.is_set(day, merchant, targets, outlook, mark)
    and is_sound(race.field, groups, 0)
  claim race.goes(old groups, 0, groups, hours_per_day)

  var count = groups.size
  for hour in 0..hours_per_day {
    invariant race.goes(old groups, 0, groups[..count], hour) and are_idle(groups, count)

    drop_hopeless(edit groups[..count], outlook, mark, hour, race)
    needed = close_ranks(edit groups[..count])
    proof idle_add_nothing(groups[..count], needed)
    count = needed
    run_hour(edit groups[..count], day, merchant, hour, targets, race)
  }
}

inline fn drop_hopeless(
  edit groups: [Group],
  outlook: Outlook,
  mark: F32,
  hour: Size,
  race: ProofOnly<Race>,
) {
  proved require hour < hours_per_day
    and race.is_watched_by(outlook, mark)
    and is_sound(race.field, groups, hour)
  claim race.goes(old groups, hour, groups, hour)

  for edit group in groups {
    spec before = group
    group.running &= outlook.might_reach(mark, group, hour)
    proof sound_by_lanes(race.field, before, hour)
    proof contenders_stay(race, outlook, mark, before, group, hour)
  }
}

inline fn run_hour(
  edit groups: [Group],
  day: Day,
  merchant: Merchant,
  hour: Size,
  targets: [Targets],
  race: ProofOnly<Race>,
) {
  proved require hour < hours_per_day
    and identical(race.field.day, day)
    and race.field.merchant == merchant
    and race.field.has_targets(targets)
    and is_sound(race.field, groups, hour)
  claim race.goes(old groups, hour, groups, hour + 1)

  for number, edit group in groups {
    // The earlier groups have run the hour, and the rest are as they were.
    invariant every at, each in groups {
      if at < number {
        race.group_goes((old groups)[at], hour, each, hour + 1)
      } else {
        each == (old groups)[at]
      }
    }

    spec before = group
    proof sound_by_lanes(race.field, before, hour)
    proof bids_are_in_range(race.field, before, hour)
    group.advance(day, merchant, hour, targets)
    proof group_keeps_up(race.field, before, group, hour, targets)
    proof all_go_on(race, before, hour, group, hour + 1)
  }
}

// Moves lanes into as few groups as will hold them, at the front, and returns how many that is.
fn close_ranks(edit groups: [Group]) -> Size {
  claim are_idle(groups, result)
  claim every lane: Lane { holds(groups, lane) == holds(old groups, lane) }

  needed = groups.sum(group => group.running.count_ones()).ceil_div(lanes)
  var open = 0
  for spare in needed..groups.size {
    while groups[spare].running != 0 {
      invariant every lane: Lane { holds(groups, lane) == holds(old groups, lane) }

      if open >= needed { panic("the lanes fit in the groups that they need") }
      groups.edit_two(open, spare, (kept, emptied) => kept.take_from(edit emptied, u32.max_value()))
      if groups[open].is_full() { open += 1 }
    }
  }

  needed
}

// Returns the best of a group's finishers and the best so far.
fn best_in(group: Group, merchant: Merchant, so_far: Finisher?) -> Finisher? {
  claim is_best_of(result, so_far, group, merchant, lanes)

  var best = so_far
  each_bit(group.running, lane => {
    invariant is_best_of(best, so_far, group, merchant, min(lane, lanes))

    finisher = Finisher { position: group.position[lane], rating: group.rating(lane, merchant) }
    if best is not some(other) or finisher.rank() < other.rank() { best = finisher }
  })

  best
}

fn Finisher.rank(self) -> ((i128, Int, Int), Size) { (@rating.rank(), @position) }

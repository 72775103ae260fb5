// Shows that every strategy which could tie with the leader is still running at the end of the day.

part of contest

// `worth` is the mark that the leader has set.
spec data Race { field: Field, worth: Int }

spec fn Race.rank(self, position: Int) -> (Int, Int, Int, Int) {
  totals = @field.totals(position)
  drift = @field.run(position).drift(hours_per_day)
  (-totals.profit(@field.merchant.profit_per_item), totals.spent, drift, position)
}

// It has a score that reaches the mark.
spec fn Race.is_contender(self, position: Int) -> Bool {
  opaque

  totals = @field.totals(position)
  totals.sales_units <= Int.max_value()
    and totals.profit(@field.merchant.profit_per_item) + @field.merchant.budget >= @worth
}

spec fn Race.is_watched_by(self, outlook: Outlook, mark: F32) -> Bool {
  outlook.is_for(@field.day, @field.merchant)
    and 0 <= @worth <= Int.max_value()
    and identical(mark, F32(F64(@worth)))
}

spec fn Race.is_set(
  self,
  day: Day,
  merchant: Merchant,
  targets: [Targets],
  outlook: Outlook,
  mark: F32,
) -> Bool {
  identical(@field.day, day)
    and @field.merchant == merchant
    and @field.has_targets(targets)
    and @is_watched_by(outlook, mark)
}

spec fn holds(groups: [Group], lane: Lane) -> Bool {
  any group in groups { group.has(lane) }
}

spec fn is_on_course(field: Field, lane: Lane, hour: Int) -> Bool {
  0 <= lane.position < field.lineup.entries.size and lane == field.lane(lane.position, hour)
}

spec fn is_sound(field: Field, groups: [Group], hour: Int) -> Bool {
  every lane: Lane {
    if holds(groups, lane) { is_on_course(field, lane, hour) }
  }
}

// From one hour to another, the lanes stay on course, and no contender is lost.
spec fn Race.goes(self, before: [Group], from: Int, after: [Group], to: Int) -> Bool {
  is_sound(@field, after, to) and every position in 0..@field.lineup.entries.size {
    if @is_contender(position) and holds(before, @field.lane(position, from)) {
      holds(after, @field.lane(position, to))
    }
  }
}

spec fn Race.group_goes(self, before: Group, from: Int, after: Group, to: Int) -> Bool {
  (every lane: Lane {
    if after.has(lane) { is_on_course(@field, lane, to) }
  })
    and every position in 0..@field.lineup.entries.size {
      if @is_contender(position) and before.has(@field.lane(position, from)) {
        after.has(@field.lane(position, to))
      }
    }
}

spec fn are_idle(groups: [Group], from: Int) -> Bool {
  0 <= from <= groups.size and every at in from..groups.size { groups[at].running == 0 }
}

spec fn is_split(all: [Group], favorites: Group, others: [Group]) -> Bool {
  every lane: Lane {
    holds(all, lane) == (favorites.has(lane) or holds(others, lane))
  }
}

proof fn idle_add_nothing(groups: [Group], count: Int) {
  require are_idle(groups, count)
  claim every lane: Lane { holds(groups, lane) == holds(groups[..count], lane) }
}

proof fn sound_by_lanes(field: Field, group: Group, hour: Int) {
  require every lane: Lane {
    if group.has(lane) { is_on_course(field, lane, hour) }
  }

  claim field.has(group, hour)
}

proof fn all_line_up(field: Field, groups: [Group]) {
  require groups.size == field.lineup.entries.size.ceil_div(lanes)
  require every number, group in groups {
    group.starts_with(field.lineup.entries, number * lanes, limit_at(field.merchant, 0))
  }

  claim is_sound(field, groups, 0)
  claim every position in 0..field.lineup.entries.size {
    holds(groups, field.lane(position, 0))
  } by {
    prove groups[position / lanes].lane(position % lanes) == field.lane(position, 0)
  }
}

// The lanes that are still running are on course, and they include each contender's.
proof fn all_go_on(race: Race, before: Group, from: Int, after: Group, to: Int) {
  require race.field.has(after, to)
  require every k in 0..lanes {
    if before.is_running(k) and race.is_contender(before.position[k]) {
      after.is_running(k) and after.position[k] == before.position[k]
    }
  }

  claim race.group_goes(before, from, after, to)
}

proof fn contenders_stay(
  race: Race,
  outlook: Outlook,
  mark: F32,
  before: Group,
  after: Group,
  hour: Int,
) {
  require 0 <= hour < hours_per_day, race.is_watched_by(outlook, mark), race.field.has(before, hour)
  require after == Group { ..before, running: after.running }
  require every k in 0..lanes {
    after.is_running(k)
      == (before.is_running(k)
        and outlook.ceiling(hour, before.sales_units[k], before.left[k], before.highest_bid[k])
          >= mark)
  }

  claim race.group_goes(before, hour, after, hour)

  prove every k in 0..lanes {
    if before.is_running(k) and race.is_contender(before.position[k]) { after.is_running(k) }
  } by {
    ceiling_holds(outlook, race.field, before, k, hour, race.worth)
  }
}

spec fn rank_of(finisher: Finisher) -> (Int, Int, Int, Int) {
  Rating { score, drift } = finisher.rating
  (-score.expected_profit, score.spent, drift, finisher.position)
}

spec fn lane_rank(group: Group, k: Int, merchant: Merchant) -> (Int, Int, Int, Int) {
  require 0 <= k < lanes

  spent = merchant.budget - group.left[k]
  (
    spent - (group.sales_units[k] * merchant.profit_per_item).floor_div(units_per_sale),
    spent,
    group.drift[k],
    group.position[k],
  )
}

// It's the best of the first `count` lanes and the best so far.
spec fn is_best_of(
  found: Finisher?,
  so_far: Finisher?,
  group: Group,
  merchant: Merchant,
  count: Int,
) -> Bool {
  require count <= lanes

  best = found else return so_far is none and every k in 0..count { not group.is_running(k) }
  (so_far == best or any k in 0..count {
    group.is_running(k)
      and rank_of(best) == lane_rank(group, k, merchant)
      and best.rating.score.expected_sales.units == group.sales_units[k]
  })
    and (so_far is not some(other) or rank_of(best) <= rank_of(other))
    and every k in 0..count {
      if group.is_running(k) { rank_of(best) <= lane_rank(group, k, merchant) }
    }
}

spec fn Race.is_finisher(self, finisher: Finisher) -> Bool {
  finisher.position < @field.lineup.entries.size
    and is_rating_of(
      finisher.rating,
      @field.day,
      @field.merchant,
      @field.lineup.at(finisher.position),
    )
}

spec fn Race.leads(self, best: Finisher, group: Group) -> Bool {
  every k in 0..lanes {
    if group.is_running(k) { @rank(best.position) <= @rank(group.position[k]) }
  }
}

proof fn best_is_ranked(race: Race, group: Group, so_far: Finisher?, best: Finisher) {
  require race.field.has(group, hours_per_day),
    is_best_of(best, so_far, group, race.field.merchant, lanes)
  require so_far is not some(other) or race.is_finisher(other)
  claim race.is_finisher(best) and race.leads(best, group)
  claim so_far is not some(other) or race.rank(best.position) <= race.rank(other.position)

  prove every k in 0..lanes {
    if group.is_running(k) {
      lane_rank(group, k, race.field.merchant) == race.rank(group.position[k])
    }
  }
}

proof fn winner_is_found(
  race: Race,
  chosen: Group,
  favorites: Group,
  outsiders: [Group],
  finishers: [Group],
  leader: Finisher,
  best: Finisher,
) {
  spec field = race.field

  require race.worth <= leader.rating.score.expected_profit + field.merchant.budget
  require every position in 0..field.lineup.entries.size {
    chosen.has(field.lane(position, 0)) or holds(outsiders, field.lane(position, 0))
  }

  require field.is_after(chosen, favorites, hours_per_day),
    race.goes(outsiders, 0, finishers, hours_per_day)
  require race.is_finisher(leader), race.leads(leader, favorites)
  require race.is_finisher(best), race.rank(best.position) <= race.rank(leader.position)
  require every group in finishers { race.leads(best, group) }

  claim is_winner(best, field.day, race.field.merchant, field.lineup)

  prove every position in 0..field.lineup.entries.size {
    if field.totals(position).sales_units <= Int.max_value() {
      race.rank(best.position) <= race.rank(position)
    }
  } by {
    unfold chosen.has(field.lane(position, 0))

    // One that isn't a contender earns less than the leader, and any other has run to the end.
    cases race.is_contender(position)
  }
}

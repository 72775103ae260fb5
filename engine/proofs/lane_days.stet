// Ties what a lane does in an hour to the rules for its strategy's day.

part of lanes

// A lineup that's run on a day.
pub spec data Field { day: Day, merchant: Merchant, lineup: Lineup }

pub spec fn Field.run(self, position: Int) -> Run { Run.of(@day, @merchant, @lineup.at(position)) }

pub spec fn Field.totals(self, position: Int) -> Totals { @run(position).after(hours_per_day) }

pub spec fn first_lane(entry: Entry, position: Int, left: Int) -> Lane {
  highest_bid = min(entry.highest_bid, entry.opening_bid + entry.step * reviews_per_day)
  Lane {
    position,
    plan: entry.plan,
    highest_bid,
    step: min(entry.step, highest_bid),
    bid: entry.opening_bid,
    left,
    sales_units: 0,
    drift: 0,
  }
}

// What the rules say that a strategy's lane holds, at the start of an hour.
pub spec fn Field.lane(self, position: Int, hour: Int) -> Lane {
  opaque

  claim result.position == position
  claim if hour == 0 {
    result == first_lane(@lineup.entry_at(position), position, limit_at(@merchant, 0))
  }

  claim result.sales_units == @run(position).before(hour * reviews_per_hour).totals.sales_units
  claim result.left
    == limit_at(@merchant, hour * reviews_per_hour)
      - @run(position).before(hour * reviews_per_hour).totals.spent
  claim result.drift == @run(position).drift(hour)

  first = first_lane(@lineup.entry_at(position), position, limit_at(@merchant, 0))
  lane_before(
    @run(position),
    Lane { ..first, drift: @run(position).drift(hour) },
    hour * reviews_per_hour,
  )
}

spec fn lane_before(run: Run, first: Lane, review: Int) -> Lane {
  Standing { bid, totals } = run.before(review)
  Lane {
    ..first,
    bid,
    left: limit_at(run.merchant, review) - totals.spent,
    sales_units: totals.sales_units,
  }
}

pub spec fn Group.starts_with(self, entries: [Entry], start: Int, left: Int) -> Bool {
  start >= 0 and every k in 0..lanes {
    @is_running(k) == (start + k < entries.size)
      and (not @is_running(k) or @lane(k) == first_lane(entries[start + k], start + k, left))
  }
}

// Each running lane is where the rules put one of the lineup's strategies.
pub spec fn Field.has(self, group: Group, hour: Int) -> Bool {
  every k in 0..lanes {
    if group.is_running(k) {
      group.position[k] < @lineup.entries.size and group.lane(k) == @lane(group.position[k], hour)
    }
  }
}

// The group still has the same strategies in the same lanes.
pub spec fn Field.is_after(self, start: Group, now: Group, hour: Int) -> Bool {
  @has(now, hour) and now.running == start.running and every k in 0..lanes {
    if now.is_running(k) { now.position[k] == start.position[k] }
  }
}

pub spec fn Field.has_targets(self, targets: [Targets]) -> Bool {
  targets.size == @lineup.plans.size
    and every plan, own in targets { are_targets(own, @lineup.plans[plan], @merchant) }
}

pub proof fn bid_is_reachable(run: Run, review: Int) {
  require review >= 0
  decreases review
  claim run.before(review).bid <= run.strategy.opening_bid + run.strategy.step * review

  if review > 0 { bid_is_reachable(run, review - 1) }
}

// The lane's lower limits on the bid and the step make no difference.
proof fn same_review(run: Run, review: Int, behind: Int) {
  spec strategy = run.strategy
  spec highest_bid =
    min(strategy.highest_bid, strategy.opening_bid + strategy.step * reviews_per_day)
  spec bid = run.before(review).bid

  require 0 <= review < reviews_per_day

  claim reviewed(bid, min(strategy.step, highest_bid), highest_bid, behind)
    == reviewed(bid, strategy.step, strategy.highest_bid, behind)

  bid_is_reachable(run, review)
}

proof fn lane_keeps_up(course: Course, run: Run, first: Lane, periods: Int) {
  spec review = course.hour_of_day * reviews_per_hour
  spec lane = course.after(lane_before(run, first, review), periods)
  spec free_units = units_of(free_in(course.auctions[..course.hour.period_starts[periods]]))

  require 0 <= periods <= reviews_per_hour, 0 <= course.hour_of_day < hours_per_day
  require course.hour.is_part_of(run.auctions, course.hour_of_day)
  require course.auctions == run.auctions[course.hour.start..course.hour.start + course.hour.size()]
  require 0 <= first.plan < course.targets.size
    and are_targets(course.targets[first.plan], run.strategy.plan, run.merchant)
  require first.highest_bid
    == min(run.strategy.highest_bid, run.strategy.opening_bid + run.strategy.step * reviews_per_day)
  require first.step == min(run.strategy.step, first.highest_bid), first.highest_bid <= passed_over
  decreases periods

  spec unlocked = limit_at(run.merchant, review + periods) - limit_at(run.merchant, review)
  claim Lane { ..lane, left: lane.left + unlocked, sales_units: lane.sales_units + free_units }
    == lane_before(run, first, review + periods)

  if periods > 0 {
    lane_keeps_up(course, run, first, periods - 1)
    last = review + periods - 1
    (from, to) = (course.hour.period_starts[periods - 1], course.hour.period_starts[periods])
    (bid, left) =
      (run.before(last + 1).bid, limit_at(run.merchant, last) - run.before(last).totals.spent)
    same_review(
      run,
      last,
      due(run.strategy.plan, last, run.merchant) - run.before(last).totals.spent,
    )
    prove lane.bid == bid
    bid_is_reachable(run, last + 1)
    prove period_of(run.auctions, last) == course.auctions[from..to]
    highest_is_ignored(
      course.auctions[from..to],
      bid,
      run.strategy.highest_bid,
      left,
      locked_at(run.merchant, last),
    )
    contested_and_the_rest(course.auctions, from, to, terms_of(bid, left))
    prove course.auctions[..to] == course.auctions[..from] + course.auctions[from..to]
  }
}

pub proof fn group_keeps_up(
  field: Field,
  before: Group,
  after: Group,
  hour: Int,
  targets: [Targets],
) {
  spec course = Course.of(field.day, hour, targets)

  require 0 <= hour < hours_per_day,
    field.has_targets(targets),
    field.has(before, hour),
    course.is_completed(before, after, field.merchant)

  claim field.is_after(before, after, hour + 1)

  prove every k in 0..lanes {
    if before.is_running(k) { after.lane(k) == field.lane(before.position[k], hour + 1) }
  } by {
    position = before.position[k]
    first = first_lane(field.lineup.entry_at(position), position, limit_at(field.merchant, 0))
    lane_keeps_up(
      course,
      field.run(position),
      Lane { ..first, drift: before.drift[k] },
      reviews_per_hour,
    )
  }
}

pub proof fn bids_are_in_range(field: Field, group: Group, hour: Int) {
  require 0 <= hour <= hours_per_day, field.has(group, hour)
  claim every k in 0..lanes {
    if group.is_running(k) { group.bid[k] <= group.highest_bid[k] }
  } by {
    bid_is_reachable(field.run(group.position[k]), hour * reviews_per_hour)
  }
}

pub spec fn Group.has(self, lane: Lane) -> Bool {
  opaque

  any k in 0..lanes { @is_running(k) and @lane(k) == lane }
}

// Between them, the two groups run the same lanes as before.
pub spec fn have_same_lanes(was_a: Group, was_b: Group, a: Group, b: Group) -> Bool {
  every lane: Lane {
    (a.has(lane) or b.has(lane)) == (was_a.has(lane) or was_b.has(lane))
  }
}

proof fn lane_moves(was_into: Group, was_out: Group, into: Group, out: Group, from: Int, to: Int) {
  require 0 <= from < lanes, 0 <= to < lanes, was_out.is_running(from), not was_into.is_running(to)
  require into.is_running(to), into.lane(to) == was_out.lane(from), not out.is_running(from)
  require every k in 0..lanes {
    k == to or (into.is_running(k) == was_into.is_running(k) and into.lane(k) == was_into.lane(k))
  }

  require every k in 0..lanes {
    k == from or (out.is_running(k) == was_out.is_running(k) and out.lane(k) == was_out.lane(k))
  }

  claim have_same_lanes(was_into, was_out, into, out)

  prove every lane: Lane {
    (into.has(lane) or out.has(lane)) == (was_into.has(lane) or was_out.has(lane))
  }
}

// The fast replay: each SIMD lane runs one strategy, and a group of lanes runs an hour at a time.

part proofs/lane_days, proofs/lane_hours

import masks
import cpu/simd512
import ./allowance { Allowance }
import ./blocks { Marks, block_size, each_bit, is_mask, reached_in }
import ./hour { Amount, Hour, Lot, is_lot, passed_over, quiet_limit }
import ./ladder { Ladder, answers }
import ./lineup { Entry, Lineup }
import ./market { Auction, Day, Merchant, Rupiah, Sales, hours_per_day, units_per_sale }
import ./plan { due, reviews_per_day, reviews_per_hour }
import ./reach {
  Terms, all_affordable, contested, contested_and_the_rest, contested_joins, costs_at_least,
  free_in, highest_is_ignored, losing_bid_of, none_reached, nothing_won, units_of,
}
import ./rules { Run, Standing, Totals, limit_at, locked_at, period_of, reviewed }
import ./scores { Rating, Score }
import ./targets { Targets, are_targets }

// Four AVX2 vectors, which is enough to hide the wait for each lane's budget to be updated.
pub const lanes = 32

// Money from Rp 2,147,483,648 up doesn't fit, and gets the plain replay.
pub fn fits_in_lanes(lineup: Lineup, merchant: Merchant) -> Bool {
  merchant.budget <= i32.max_value()
    and lineup.entries.all(entry => entry.highest_reachable_bid() <= i32.max_value())
}

// An amount for each lane.
type Row = [Amount; lanes]
type TargetRow = [i32; lanes]

// The strategies that run side by side. What a lane holds means nothing unless it's running.
pub data Group {
  running: u32 = 0,                      // A bit for each lane.
  position: [Size; lanes] = [0; lanes],  // Among the entries.
  plan: [u32; lanes] = [0; lanes],
  highest_bid: Row = [0; lanes],
  step: Row = [0; lanes],
  bid: Row = [0; lanes],
  left: Row = [0; lanes],  // What may be spent now, so the reserve is only added in the evening.
  sales_units: [Int; lanes] = [0; lanes],
  drift: [Int; lanes] = [0; lanes],  // Over the hours that have ended.
}

pub fn groups_of(lineup: Lineup, merchant: Merchant) -> List<Group> {
  claim result.size == lineup.entries.size.ceil_div(lanes)
  claim every number, group in result {
    group.starts_with(lineup.entries, number * lanes, limit_at(merchant, 0))
  }

  count = lineup.entries.size.ceil_div(lanes)
  left = Allowance.of(merchant).limit_in(0)
  List.filled_by(count, number => Group.of(lineup.entries, number * lanes, left))
}

// Takes as many entries as fit, from `start` on.
fn Group.of(entries: [Entry], start: Size, left: Rupiah) -> Group {
  claim result.starts_with(entries, start, left)

  members = entries[start..].first_items(lanes)
  var group = Group { running: u32((1 << members.size) - 1) }
  for lane, entry in members {
    group.position[lane] = start + lane
    group.plan[lane] = u32(entry.plan)
    highest_bid = entry.highest_reachable_bid()
    group.highest_bid[lane] = i32(highest_bid)

    // A larger step does no more, since this one already takes any bid to either limit.
    group.step[lane] = i32(min(entry.step, highest_bid))
    group.bid[lane] = i32(entry.opening_bid)
    group.left[lane] = i32(left)
  }

  group
}

pub fn Group.is_full(self) -> Bool { @running == u32.max_value() }

// Moves the other group's running lanes that are in the mask to this one, while it has room.
pub fn Group.take_from(edit self, edit other: Group, mask: u32) {
  claim have_same_lanes(old self, old other, self, other)

  each_bit(other.running & mask, from => {
    invariant every k in from..lanes { other.is_running(k) == (old other).is_running(k) }

    if not @is_full() { @move_in(edit other, from) }
  })
}

inline fn Group.move_in(edit self, edit other: Group, from: Size) {
  spec can_move = old @running != u32.max_value() and (old other).is_running(from)

  claim if can_move { have_same_lanes(old self, old other, self, other) }
  claim every k in 0..lanes {
    other.is_running(k) == (k != from and (old other).is_running(k))
  }

  to = (~@running).trailing_zeros()
  other.running &= ~(u32(1) << from)
  @running |= u32(1) << to
  @position[to] = other.position[from]
  @plan[to] = other.plan[from]
  @highest_bid[to] = other.highest_bid[from]
  @step[to] = other.step[from]
  @bid[to] = other.bid[from]
  @left[to] = other.left[from]
  @sales_units[to] = other.sales_units[from]
  @drift[to] = other.drift[from]
  proof if can_move { lane_moves(old self, old other, self, other, from, to) }
}

// Runs one hour of the day.
pub fn Group.run(edit self, day: Day, merchant: Merchant, hour_of_day: Size, targets: [Targets]) {
  proved require every k in 0..lanes {
    if @is_running(k) { @bid[k] <= @highest_bid[k] }
  }

  claim Course.of(day, hour_of_day, targets).is_completed(old self, self, merchant)

  hour = day.hours[hour_of_day]
  if hour.ladders.is_empty() {
    @run_quiet(hour, proof_only(hour.auctions_in(day)), hour_of_day, targets)
  } else {
    @run_busy(hour, hour.auctions_in(day), hour_of_day, targets)
  }

  allowance = Allowance.of(merchant)
  if hour_of_day + 1 == allowance.evening_hour { @unlock(i32(allowance.for_evening())) }
  @add_drift(hour_of_day, targets)
}

inline fn Group.unlock(edit self, reserve: Amount) {
  claim self == Group { ..old self, left: @left }
  claim every k in 0..lanes { @left[k] == old @left[k] + reserve }

  for k in 0..lanes { @left[k] += reserve }
}

// Adds the gap between each lane and its plan, at the end of an hour.
inline fn Group.add_drift(edit self, hour: Size, targets: [Targets]) {
  claim self == Group { ..old self, drift: @drift }
  claim every k in 0..lanes {
    @drift[k] == old @drift[k] + gap_after(hour, targets, @plan[k], @left[k])
  }

  review = (hour + 1) * reviews_per_hour
  for k in 0..lanes {
    @drift[k] += (Int(@left[k]) - targets[@plan[k]][review]).abs()
  }
}

// Visits each auction that some lane might win.
simd fn Group.run_quiet(
  edit self,
  hour: Hour,
  auctions: ProofOnly<List<Auction>>,
  hour_of_day: Size,
  targets: [Targets],
) {
  spec course = Course { auctions, hour, hour_of_day, targets }

  proved require hour.describes(auctions) and hour.ladders.is_empty()
  proved require every k in 0..lanes {
    if @is_running(k) { @bid[k] <= @highest_bid[k] }
  }

  claim course.is_run(old self, self)

  simd512.enable()
  planned = @targets_in(hour_of_day, targets)

  // This is for the whole hour, so that which auctions to visit never waits for the lanes.
  top_bid = @top_bid_in(hour)
  marks = Marks.of(hour, top_bid)

  var bid = @bid, left = @left, gained = [u32(0); lanes]
  for period in 0..reviews_per_hour {
    invariant every k in 0..lanes {
      if @is_running(k) {
        course.after(@lane(k), period) == Lane {
          ..@lane(k),
          bid: bid[k],
          left: left[k],
          sales_units: @sales_units[k] + gained[k],
        } and gained[k] <= hour.period_starts[period] * units_per_sale
      }
    }

    @review(edit bid, left, planned[period])
    end = hour.period_starts[period + 1]
    spec sale = Sale {
      auctions,
      from: hour.period_starts[period],
      end,
      running: @running,
      bid,
      left,
      gained,
    }

    prove sale.is_screened_by(top_bid)
    for block in hour.period_starts[period]..end by block_size {
      // Each lane has bought what it would of the period's earlier blocks.
      invariant sale.is_at(min(block, end), left, gained)

      lots = hour.lots[block..block + block_size]
      losing_bids = hour.losing_bids[block..block + block_size]
      mask = marks.reached(block, end)
      prove is_mask(mask, hour.losing_bids, top_bid, block, end)
      spec var next = block
      each_bit(mask, at => {
        invariant block <= next and none_reached(auctions, next, min(block + at, end), top_bid)

        // Each lane has bought what it would of the auctions before `next`.
        invariant sale.is_at(next, left, gained)

        proof sale_skips(sale, top_bid, next, block + at, left, gained)
        spec was = (left, gained)
        bid_on(lots[at], losing_bids[at], bid, edit left, edit gained)
        proof sale_moves(sale, block + at, lots[at], was.0, was.1, left, gained)
        spec next = block + at + 1
      })

      proof sale_skips(sale, top_bid, next, min(block + block_size, end), left, gained)
    }
  }

  (@bid, @left) = (bid, left)
  for k in 0..lanes { @sales_units[k] += Int(gained[k]) + hour.summary.free_units }
}

// Looks up what each lane wins in a period, and only visits auctions for those that run short.
simd fn Group.run_busy(
  edit self,
  hour: Hour,
  auctions: [Auction],
  hour_of_day: Size,
  targets: [Targets],
) {
  spec course = Course { auctions, hour, hour_of_day, targets }

  proved require hour.describes(auctions) and not hour.ladders.is_empty()
  claim course.is_run(old self, self)

  simd512.enable()
  planned = @targets_in(hour_of_day, targets)
  for period, ladder in hour.ladders {
    invariant every k in 0..lanes {
      if @is_running(k) { @lane(k) == course.after((old self).lane(k), period) }
    }

    var bid = @bid
    @review(edit bid, @left, planned[period])
    @bid = bid

    prove every k in 0..lanes {
      if @is_running(k) { @bid[k] == course.after((old self).lane(k), period + 1).bid }
    }

    spec (from, end) = (hour.period_starts[period], hour.period_starts[period + 1])
    spec before = self
    short = @look_up(ladder, proof_only(auctions), proof_only(from), proof_only(end))
    if short != 0 { @run_short(short, hour, auctions, period) }
    prove has_bought(before, self, @running, auctions, from, end)
  }

  for k in 0..lanes { @sales_units[k] += hour.summary.free_units }
}

// Runs a period for the lanes that can pay for all that they reach, or for none of the ladder.
// Returns a bit for each of the others.
inline fn Group.look_up(
  edit self,
  ladder: Ladder,
  auctions: ProofOnly<List<Auction>>,
  from: ProofOnly<Size>,
  end: ProofOnly<Size>,
) -> u32 {
  proved require from <= end <= auctions.size and ladder.describes(auctions[from..end])
  claim result & ~@running == 0
  claim has_bought(old self, self, @running & ~result, auctions, from, end)

  var short: u32 = 0
  funded = @running & masks.bitmask_x32(k => Int(@left[k]) >= ladder.cheapest)
  each_bit(funded, lane => {
    invariant every k in 0..lanes {
      if has_bit32(short, k) { k < lane and has_bit32(funded, k) }
    }

    invariant every k in 0..lanes {
      has_paid(
        old self,
        self,
        k,
        if k < lane and has_bit32(funded, k) and not has_bit32(short, k) {
          (old self).haul(k, auctions, from, end)
        } else {
          Totals {}
        },
      )
    }

    proof answers(ladder, auctions[from..end], @bid[lane])
    if ladder.total_within(ladder.count_reached(@bid[lane]), @left[lane]) is some(total) {
      proof all_affordable(auctions, from, end, terms_of(@bid[lane], @left[lane]), 0)
      @left[lane] -= i32(total.price)
      @sales_units[lane] += total.chance_units
    } else {
      short |= u32(1) << lane
    }
  })

  prove every k in 0..lanes {
    if @is_running(k) and not has_bit32(funded, k) {
      has_paid(old self, self, k, (old self).haul(k, auctions, from, end))
    }
  } by {
    priced_out(auctions, from, end, @bid[k], @left[k], ladder.cheapest)
  }

  short
}

// Runs a period for the lanes that can't pay for all that they reach, until none can pay for any.
simd fn Group.run_short(edit self, short: u32, hour: Hour, auctions: [Auction], period: Size) {
  spec from = hour.period_starts[period]

  proved require period < reviews_per_hour
    and hour.describes(auctions)
    and not hour.ladders.is_empty()
  claim has_bought(old self, self, short, auctions, from, hour.period_starts[period + 1])

  simd512.enable()
  end = hour.period_starts[period + 1]

  // The other lanes bid 0, which wins nothing.
  var bid: Row = [0; lanes], cheapest: Row = [0; lanes], top_bid: Amount = 0
  var buying: u32 = 0
  each_bit(short, lane => {
    invariant every k in 0..lanes {
      is_seen = k < lane and has_bit32(short, k)
      bid[k] <= top_bid
        and (if is_seen { costs_at_least(auctions[from..end], @bid[k], cheapest[k]) } else { true })
        and has_bit32(buying, k) == (is_seen and @left[k] >= cheapest[k])
        and bid[k] == if has_bit32(buying, k) { @bid[k] } else { 0 }
    }

    proof answers(hour.ladders[period], auctions[from..end], @bid[lane])
    cheapest[lane] = hour.ladders[period].cheapest_reached(@bid[lane])
    if @left[lane] >= cheapest[lane] {
      buying |= u32(1) << lane
      bid[lane] = @bid[lane]
      top_bid = max(top_bid, @bid[lane])
    }
  })

  prove every k in 0..lanes { costs_at_least(auctions[from..end], bid[k], cheapest[k]) }
  for start in hour.period_starts[period]..end by quiet_limit {
    invariant self == Group { ..old self, left: @left, sales_units: @sales_units }
    invariant every k in 0..lanes {
      has_paid(
        old self,
        self,
        k,
        contested(auctions, from, min(start, end), terms_of(bid[k], old @left[k])),
      )
    }

    invariant every k in 0..lanes {
      has_bit32(buying, k) or bid[k] == 0 or @left[k] < cheapest[k]
    }

    var left = @left, gained = [u32(0); lanes]
    spec sale = Sale {
      auctions,
      from: start,
      end: min(start + quiet_limit, end),
      running: u32.max_value(),
      bid,
      left,
      gained,
    }

    prove sale.is_screened_by(top_bid)
    for block in start..min(start + quiet_limit, end) by block_size {
      invariant (block - start) % block_size == 0 and sale.is_at(min(block, sale.end), left, gained)
      invariant every k in 0..lanes { has_bit32(buying, k) or bid[k] == 0 or left[k] < cheapest[k] }

      proof if buying == 0 { sale_stalls(sale, from, end, cheapest, block, left, gained) }
      if buying == 0 { break }
      spec var next = block
      spec before = left
      prove min(block + block_size, end) <= sale.end
      each_bit(reached_in(hour, top_bid, block, end), at => {
        invariant block <= next and none_reached(auctions, next, min(block + at, end), top_bid)
        invariant sale.is_at(next, left, gained)
        invariant every k in 0..lanes { left[k] <= before[k] }

        losing_bid = hour.losing_bids[block + at]
        proof sale_skips(sale, top_bid, next, block + at, left, gained)
        spec was = (left, gained)
        lot = Lot.of(auctions[block + at], losing_bid)
        bid_on(lot, losing_bid, bid, edit left, edit gained)
        proof sale_moves(sale, block + at, lot, was.0, was.1, left, gained)
        spec next = block + at + 1
      })

      proof sale_skips(sale, top_bid, next, min(block + block_size, end), left, gained)
      buying &= masks.bitmask_x32(k => left[k] >= cheapest[k])
    }

    prove sale.is_at(sale.end, left, gained)
    prove every k in 0..lanes {
      own = contested(auctions, from, sale.end, terms_of(bid[k], old @left[k]))
      left[k] == old @left[k] - own.spent
        and @sales_units[k] + gained[k] == old @sales_units[k] + own.sales_units
    } by {
      unfold sale.is_at(sale.end, left, gained)
      contested_joins(auctions, from, start, sale.end, terms_of(bid[k], old @left[k]))
    }

    @left = left
    for k in 0..lanes { @sales_units[k] += gained[k] }
  }

  prove every k in 0..lanes {
    has_paid(
      old self,
      self,
      k,
      if has_bit32(short, k) { (old self).haul(k, auctions, from, end) } else { Totals {} },
    )
  } by {
    priced_out(auctions, from, end, bid[k], old @left[k], cheapest[k])
    priced_out(auctions, from, end, @bid[k], old @left[k], cheapest[k])
  }
}

// Returns each lane's target at each of the hour's reviews. It takes a pass for each different
// plan.
inline fn Group.targets_in(self, hour: Size, targets: [Targets]) -> [TargetRow; reviews_per_hour] {
  claim every k in 0..lanes {
    if @is_running(k) { has_targets(result, k, @plan[k], hour, targets) }
  }

  var rows: [TargetRow; reviews_per_hour] = [[0; lanes]; reviews_per_hour], waiting = @running
  while waiting != 0 {
    // The lanes that are no longer waiting have their targets.
    invariant every k in 0..lanes {
      if @is_running(k) and not has_bit32(waiting, k) {
        has_targets(rows, k, @plan[k], hour, targets)
      }
    }

    spec before = rows
    plan = @plan[waiting.trailing_zeros()]
    own = targets[plan][hour * reviews_per_hour..(hour + 1) * reviews_per_hour]
    for period in 0..reviews_per_hour {
      invariant every p in 0..reviews_per_hour {
        every k in 0..lanes {
          rows[p][k] == if p < period and @plan[k] == plan { own[p] } else { before[p][k] }
        }
      }

      target = own[period]
      for k in 0..lanes {
        invariant every p in 0..reviews_per_hour {
          every j in 0..lanes {
            rows[p][j]
              == if (p < period or (p == period and j < k)) and @plan[j] == plan {
                own[p]
              } else {
                before[p][j]
              }
          }
        }

        rows[period][k] = if @plan[k] == plan { target } else { rows[period][k] }
      }
    }

    waiting &= masks.bitmask_x32(k => @plan[k] != plan)
  }

  rows
}

// Returns the most that a lane with money to spend could bid per sale during the hour.
inline fn Group.top_bid_in(self, hour: Hour) -> Amount {
  claim every k in 0..lanes {
    if @is_running(k) and @left[k] >= hour.summary.cheapest {
      result >= min(@bid[k] + @step[k] * reviews_per_hour, @highest_bid[k])
    }
  }

  var top = 0
  for k in 0..lanes {
    reach = min(Int(@bid[k]) + Int(@step[k]) * reviews_per_hour, Int(@highest_bid[k]))
    can_buy = ((@running >> k) & 1 == 1) & (Int(@left[k]) >= hour.summary.cheapest)
    top = max(top, if can_buy { reach } else { 0 })
  }

  i32(top)
}

inline fn Group.review(self, edit bid: Row, left: Row, target: TargetRow) {
  // A lane with more left than its target is behind plan.
  claim every k in 0..lanes {
    if old bid[k] <= @highest_bid[k] {
      (bid[k] <= old bid[k] or left[k] > target[k])
        and (bid[k] >= old bid[k] or left[k] < target[k])
    }
  }

  claim every k in 0..lanes {
    bid[k] == reviewed(old bid[k], @step[k], @highest_bid[k], behind: left[k] - target[k])
  }

  for k in 0..lanes {
    // The limit comes before the step, so that their sum fits in the lane.
    raised = min(bid[k], @highest_bid[k] - @step[k]) + @step[k]
    lowered = max(bid[k] - @step[k], 0)
    bid[k] = if left[k] > target[k] {
      raised
    } else if left[k] < target[k] {
      lowered
    } else {
      bid[k]
    }
  }
}

// Has every lane bid in one auction. No more than `quiet_limit` auctions go into `gained`, so it
// can't wrap.
inline fn bid_on(
  lot: Lot,
  losing_bid: Amount,
  bid: Row,
  edit left: Row,
  edit gained: [u32; lanes],
) {
  claim every k in 0..lanes {
    (left[k], gained[k]) == after_lot(lot, losing_bid, bid[k], old left[k], old gained[k])
  }

  for k in 0..lanes {
    wins = (bid[k] > losing_bid) & (left[k] >= lot.price)
    left[k] = if wins { left[k] - lot.price } else { left[k] }
    gained[k] = if wins { gained[k] +% lot.chance_units } else { gained[k] }
  }
}

// Rates a lane that has run the whole day. It was never given the fee, so that counts as spent.
pub fn Group.rating(self, lane: Size, merchant: Merchant) -> Rating {
  spent = merchant.budget - @left[lane]
  expected_sales = Sales.units(@sales_units[lane])
  expected_profit = merchant.expected_profit(expected_sales, spent)
  Rating { score: Score { spent, expected_sales, expected_profit }, drift: @drift[lane] }
}

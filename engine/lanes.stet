// The fast replay: each SIMD lane runs one strategy, and a group of lanes runs an hour at a time.
//
// To follow an hour, start at `Group.advance`. Its auctions are run by lanes/quiet.stet, or else by
// lanes/busy.stet, which hands a period to lanes/short.stet if some lane runs short of money.

part lanes/bids, lanes/busy, lanes/moves, lanes/quiet, lanes/short
part proofs/lane_days, proofs/lane_hours

import masks
import cpu/simd512
import ./allowance { Allowance }
import ./blocks { Marks, block_size, each_bit, is_mask, reached_in }
import ./hour { Amount, Hour, Lot, is_lot, passed_over, quiet_limit }
import ./ladder { Ladder, answers }
import ./lineup { Entry, Lineup }
import ./market { Auction, Day, Merchant, Rupiah, Sales, hours_per_day, units_per_sale }
import ./plan { due, reviews_per_day, reviews_per_hour }
import ./reach {
  Terms, all_affordable, contested, contested_and_the_rest, contested_joins, costs_at_least,
  free_in, highest_is_ignored, losing_bid_of, none_reached, nothing_won, units_of,
}
import ./rules { Run, Standing, Totals, limit_at, locked_at, period_of, reviewed }
import ./scores { Rating, Score }
import ./targets { Targets, are_targets }

// Four AVX2 vectors, which is enough to hide the wait for each lane's budget to be updated.
pub const lanes = 32

// Money from Rp 2,147,483,648 up doesn't fit, and gets the plain replay.
pub fn fits_in_lanes(lineup: Lineup, merchant: Merchant) -> Bool {
  merchant.budget <= i32.max_value()
    and lineup.entries.all(entry => entry.highest_reachable_bid() <= i32.max_value())
}

// An amount for each lane.
type Row = [Amount; lanes]

// The strategies that run side by side. What a lane holds means nothing unless it's running.
pub data Group {
  running: u32 = 0,                      // A bit for each lane.
  position: [Size; lanes] = [0; lanes],  // Among the entries.
  plan: [u32; lanes] = [0; lanes],
  highest_bid: Row = [0; lanes],
  step: Row = [0; lanes],
  bid: Row = [0; lanes],
  left: Row = [0; lanes],  // What may be spent now, so the reserve is only added in the evening.
  sales_units: [Int; lanes] = [0; lanes],
  drift: [Int; lanes] = [0; lanes],  // Over the hours that have ended.
}

pub fn groups_of(lineup: Lineup, merchant: Merchant) -> List<Group> {
  claim result.size == lineup.entries.size.ceil_div(lanes)
  claim every number, group in result {
    group.starts_with(lineup.entries, number * lanes, limit_at(merchant, 0))
  }

  count = lineup.entries.size.ceil_div(lanes)
  left = Allowance.of(merchant).limit_in(0)
  List.filled_by(count, number => Group.of(lineup.entries, number * lanes, left))
}

// Takes as many entries as fit, from `start` on.
fn Group.of(entries: [Entry], start: Size, left: Rupiah) -> Group {
  claim result.starts_with(entries, start, left)

  members = entries[start..].first_items(lanes)
  var group = Group { running: u32((1 << members.size) - 1) }
  for lane, entry in members {
    group.position[lane] = start + lane
    group.plan[lane] = u32(entry.plan)
    highest_bid = entry.highest_reachable_bid()
    group.highest_bid[lane] = i32(highest_bid)

    // A larger step does no more, since this one already takes any bid to either limit.
    group.step[lane] = i32(min(entry.step, highest_bid))
    group.bid[lane] = i32(entry.opening_bid)
    group.left[lane] = i32(left)
  }

  group
}

// Takes the lanes from the start of an hour to the start of the next. They bid in its auctions, get
// the reserve if the evening is next, and add the gap from their plans to their drift.
pub fn Group.advance(edit self, day: Day, merchant: Merchant, hour: Size, targets: [Targets]) {
  proved require every k in 0..lanes {
    if @is_running(k) { @bid[k] <= @highest_bid[k] }
  }

  claim Course.of(day, hour, targets).is_completed(old self, self, merchant)

  @run_auctions(day, hour, targets)

  // The target at an hour's end is for the next hour's limit, so this comes before the drift.
  allowance = Allowance.of(merchant)
  if hour + 1 == allowance.evening_hour { @unlock(i32(allowance.for_evening())) }
  @add_drift(hour, targets)
}

// Has the lanes review their bids and bid, through each period of an hour.
inline fn Group.run_auctions(edit self, day: Day, hour_of_day: Size, targets: [Targets]) {
  proved require every k in 0..lanes {
    if @is_running(k) { @bid[k] <= @highest_bid[k] }
  }

  claim Course.of(day, hour_of_day, targets).is_run(old self, self)

  hour = day.hours[hour_of_day]
  if hour.ladders.is_empty() {
    @run_quiet(hour, proof_only(hour.auctions_in(day)), hour_of_day, targets)
  } else {
    @run_busy(hour, hour.auctions_in(day), hour_of_day, targets)
  }
}

inline fn Group.unlock(edit self, reserve: Amount) {
  claim self == Group { ..old self, left: @left }
  claim every k in 0..lanes { @left[k] == old @left[k] + reserve }

  for k in 0..lanes { @left[k] += reserve }
}

// Adds the gap between each lane and its plan, at the end of an hour.
inline fn Group.add_drift(edit self, hour: Size, targets: [Targets]) {
  claim self == Group { ..old self, drift: @drift }
  claim every k in 0..lanes {
    @drift[k] == old @drift[k] + gap_after(hour, targets, @plan[k], @left[k])
  }

  review = (hour + 1) * reviews_per_hour
  for k in 0..lanes {
    @drift[k] += (Int(@left[k]) - targets[@plan[k]][review]).abs()
  }
}

// Rates a lane that has run the whole day. It was never given the fee, so that counts as spent.
pub fn Group.rating(self, lane: Size, merchant: Merchant) -> Rating {
  spent = merchant.budget - @left[lane]
  expected_sales = Sales.units(@sales_units[lane])
  expected_profit = merchant.expected_profit(expected_sales, spent)
  Rating { score: Score { spent, expected_sales, expected_profit }, drift: @drift[lane] }
}

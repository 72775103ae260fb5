// What a group's lanes do in an hour, in their own terms.

part of lanes

pub spec data Lane {
  position: Int,
  plan: Int,
  highest_bid: Int,
  step: Int,
  bid: Int,
  left: Int,
  sales_units: Int,
  drift: Int,
}

pub spec fn Group.lane(self, k: Int) -> Lane {
  require 0 <= k < lanes

  Lane {
    position: @position[k],
    plan: @plan[k],
    highest_bid: @highest_bid[k],
    step: @step[k],
    bid: @bid[k],
    left: @left[k],
    sales_units: @sales_units[k],
    drift: @drift[k],
  }
}

pub spec fn Group.is_running(self, k: Int) -> Bool { has_bit32(@running, k) }

// A lane doesn't ask why it missed an auction, so its highest bid and the reserve play no part.
spec fn terms_of(bid: Int, left: Int) -> Terms { Terms { bid, highest_bid: bid, left, locked: 0 } }

spec fn target_at(targets: [Targets], plan: Int, review: Int) -> Int {
  own = targets.get(plan) else return 0
  own.get(review) else 0
}

spec fn has_targets(
  rows: [TargetRow; reviews_per_hour],
  k: Int,
  plan: Int,
  hour: Int,
  targets: [Targets],
) -> Bool {
  0 <= k < lanes and every period in 0..reviews_per_hour {
    rows[period][k] == target_at(targets, plan, hour * reviews_per_hour + period)
  }
}

// An hour that's to be run.
spec data Course { auctions: List<Auction>, hour: Hour, hour_of_day: Int, targets: List<Targets> }

spec fn Course.of(day: Day, hour_of_day: Int, targets: [Targets]) -> Course {
  hour = day.hours[hour_of_day.clamp(0, hours_per_day - 1)]
  Course {
    auctions: day.auctions[hour.start..hour.start + hour.size()],
    hour,
    hour_of_day,
    targets,
  }
}

// A lane after some of the hour's periods, apart from the free auctions.
spec fn Course.after(self, lane: Lane, periods: Int) -> Lane {
  require 0 <= periods <= reviews_per_hour
  decreases periods
  claim result
    == Lane { ..lane, bid: result.bid, left: result.left, sales_units: result.sales_units }
  claim if lane.left >= 0 { 0 <= result.left <= lane.left }
  claim if 0 <= lane.bid <= lane.highest_bid and lane.step >= 0 {
    0 <= result.bid <= min(lane.bid + lane.step * periods, lane.highest_bid)
  }

  if periods == 0 { return lane }
  last = @after(lane, periods - 1)
  target = target_at(@targets, lane.plan, @hour_of_day * reviews_per_hour + periods - 1)
  bid = reviewed(last.bid, lane.step, lane.highest_bid, behind: last.left - target)
  own = contested(
    @auctions,
    @hour.period_starts[periods - 1],
    @hour.period_starts[periods],
    terms_of(bid, last.left),
  )
  Lane { ..lane, bid, left: last.left - own.spent, sales_units: last.sales_units + own.sales_units }
}

// A lane after all of the hour's auctions.
spec fn Course.after_all(self, start: Lane) -> Lane {
  lane = @after(start, reviews_per_hour)
  Lane { ..lane, sales_units: lane.sales_units + @hour.summary.free_units }
}

spec fn Course.is_run(self, before: Group, after: Group) -> Bool {
  after.running == before.running and every k in 0..lanes {
    if before.is_running(k) { after.lane(k) == @after_all(before.lane(k)) }
  }
}

spec fn gap_after(hour: Int, targets: [Targets], plan: Int, left: Int) -> Int {
  (left - target_at(targets, plan, (hour + 1) * reviews_per_hour)).abs()
}

// The hour is run, the reserve is unlocked if the evening is next, and each lane's drift has the
// gap at the hour's end.
spec fn Course.is_completed(self, before: Group, after: Group, merchant: Merchant) -> Bool {
  unlocked = if @hour_of_day + 1 == merchant.evening_hour { locked_at(merchant, 0) } else { 0 }
  after.running == before.running and every k in 0..lanes {
    if before.is_running(k) {
      lane = @after_all(before.lane(k))
      gap = gap_after(@hour_of_day, @targets, lane.plan, lane.left + unlocked)
      after.lane(k) == Lane { ..lane, left: lane.left + unlocked, drift: lane.drift + gap }
    }
  }
}

spec fn Group.haul(self, k: Int, auctions: [Auction], from: Int, end: Int) -> Totals {
  require 0 <= k < lanes

  contested(auctions, from, end, terms_of(@bid[k], @left[k]))
}

spec fn has_paid(before: Group, after: Group, k: Int, own: Totals) -> Bool {
  0 <= k < lanes
    and after.left[k] == before.left[k] - own.spent
    and after.sales_units[k] == before.sales_units[k] + own.sales_units
}

// The lanes in the mask have bid in these auctions, and nothing else has changed.
spec fn has_bought(
  before: Group,
  after: Group,
  mask: u32,
  auctions: [Auction],
  from: Int,
  end: Int,
) -> Bool {
  after == Group { ..before, left: after.left, sales_units: after.sales_units }
    and every k in 0..lanes {
      has_paid(
        before,
        after,
        k,
        if has_bit32(mask, k) { before.haul(k, auctions, from, end) } else { Totals {} },
      )
    }
}

proof fn priced_out(auctions: [Auction], from: Int, end: Int, bid: Int, left: Int, cheapest: Int) {
  spec own = contested(auctions, from, end, terms_of(bid, left))

  require 0 <= from <= end <= auctions.size

  claim if bid == 0 or (left < cheapest and costs_at_least(auctions[from..end], bid, cheapest)) {
    own.spent == 0 and own.sales_units == 0
  }
}

// Some auctions that the lanes visit one by one, and the lanes as they were before the first.
spec data Sale {
  auctions: List<Auction>,
  from: Int,
  end: Int,
  running: u32,
  bid: Row,
  left: Row,
  gained: [u32; lanes],
}

// What's gained can't wrap.
spec fn Sale.fits(self) -> Bool {
  0 <= @from <= @end <= @auctions.size and every k in 0..lanes {
    if has_bit32(@running, k) {
      @gained[k] + (@end - @from) * units_per_sale <= u32.max_value()
    }
  }
}

spec fn Sale.has_lane_at(self, k: Int, at: Int, left: Int, gained: Int) -> Bool {
  if not has_bit32(@running, k) { return true }
  own = contested(@auctions, @from, at, terms_of(@bid[k], @left[k]))
  left == @left[k] - own.spent and gained == @gained[k] + own.sales_units
}

spec fn Sale.is_at(self, at: Int, left: Row, gained: [u32; lanes]) -> Bool {
  opaque

  every k in 0..lanes { @has_lane_at(k, at, left[k], gained[k]) }
}

// No lane can win an auction that the top bid doesn't reach.
spec fn Sale.is_screened_by(self, top_bid: Int) -> Bool {
  @fits() and every k in 0..lanes {
    if has_bit32(@running, k) and @bid[k] > top_bid {
      every at in @from..@end { @auctions[at].price == 0 or @auctions[at].price > @left[k] }
    }
  }
}

proof fn sale_skips(sale: Sale, top_bid: Int, gap: Int, to: Int, left: Row, gained: [u32; lanes]) {
  require sale.is_screened_by(top_bid), sale.is_at(gap, left, gained)
  require sale.from <= gap, to <= sale.end, none_reached(sale.auctions, gap, to, top_bid)
  claim sale.is_at(to, left, gained)
}

spec fn after_lot(lot: Lot, losing_bid: Int, bid: Int, left: Int, gained: u32) -> (Int, u32) {
  if bid > losing_bid and left >= lot.price {
    (left - lot.price, gained +% lot.chance_units)
  } else {
    (left, gained)
  }
}

proof fn sale_moves(
  sale: Sale,
  at: Int,
  lot: Lot,
  had: Row,
  had_gained: [u32; lanes],
  left: Row,
  gained: [u32; lanes],
) {
  require sale.fits(),
    sale.from <= at < sale.end,
    sale.is_at(at, had, had_gained),
    is_lot(lot, sale.auctions[at])
  require every k in 0..lanes {
    (left[k], gained[k])
      == after_lot(lot, losing_bid_of(sale.auctions[at]), sale.bid[k], had[k], had_gained[k])
  }

  claim sale.is_at(at + 1, left, gained)
}

// Once no lane can pay for the cheapest auction that it reaches, the rest change nothing.
proof fn sale_stalls(
  sale: Sale,
  first: Int,
  last: Int,
  cheapest: Row,
  at: Int,
  left: Row,
  gained: [u32; lanes],
) {
  require 0 <= first <= sale.from <= at <= sale.end <= last <= sale.auctions.size,
    sale.is_at(at, left, gained)
  require every k in 0..lanes {
    sale.bid[k] == 0
      or (left[k] < cheapest[k]
        and costs_at_least(sale.auctions[first..last], sale.bid[k], cheapest[k]))
  }

  claim sale.is_at(sale.end, left, gained)

  prove every k in 0..lanes { sale.has_lane_at(k, sale.end, left[k], gained[k]) } by {
    if has_bit32(sale.running, k) {
      nothing_won(sale.auctions, sale.from, at, sale.end, terms_of(sale.bid[k], sale.left[k]))
    }
  }
}

// The most that any strategy could still make of the day, from the start of each hour.
//
// A strategy's *worth* is its expected takings so far, plus what's left of its budget after the
// fee. Spending that does best on the auctions that cost least per sale, so each level of stock
// gives two ceilings:
// - Say that every rupiah earns as much as it would at the level's floor. No rupiah earns more,
//   except on the stock below that level, which earns a known surplus.
// - A strategy that can't bid above the level gains at most the profit on all the stock up to it.

part proofs/outlook

import masks
import cpu/simd512
import ./allowance { Allowance }
import ./day_stock {
  add_level, is_all_of, none_between, nothing_below, paying_levels, rest_of, rest_splits,
}
import ./hour { Amount, passed_over }
import ./lanes { Field, Group, bid_is_reachable, lanes }
import ./levels { floor_of }
import ./market { Auction, Day, Merchant, Rupiah, hours_per_day, units_per_sale }
import ./plan { reviews_per_day, reviews_per_hour, seconds_per_review }
import ./reach { free_in, losing_bid_of, price_of, reached, reaches_above_losing_bid, units_of }
import ./rules { Run, in_order, limit_at, locked_at, start_of, starts_rise, totals_at_review }
import ./stock { Stock, floors_rise, level_floor, stock_precision }

// Rounding must never put a ceiling too low. Stock is counted as this much richer than it is, which
// covers each subtraction in F64, since what's taken away is no more than the takings.
const stock_margin = 1.000_000_001

// A lane then adds up three F32s that aren't negative, each of which is within 2 in 10^7.
const ceiling_margin: F32 = 1.000_002

pub type Outlook {
  merchant: Merchant,
  unit_takings: F32,  // On a millionth of a sale.
  free_takings: ByHour,
  levels: List<Level>,  // Those with stock that could pay, lowest first.

  // About the bid per sale that would spend the auctions' budget on the best of the day.
  pub readonly going_rate: F32,
}

// An amount for the rest of the day, from the start of each hour.
type ByHour = [F32; hours_per_day]

type Level { floor: Amount, takings_per_rupiah: F32, surplus_below: ByHour, profit_up_to: ByHour }

pub simd fn Outlook.of(day: Day, merchant: Merchant) -> Outlook {
  require merchant.budget <= passed_over
  claim result.is_for(day, merchant)

  simd512.enable()
  profit = merchant.profit_per_item
  var levels = List<Level>()
  var going_rate = F64(profit), unspent = F64(Allowance.of(merchant).whole_day)
  var up_to = [Stock {}; hours_per_day]
  (first, end) = paying_levels(day, profit)
  prove every hour in 0..hours_per_day {
    is_all_of(up_to[hour], rest_of(day, hour), level_floor(first))
      and are_caps(levels, hour, rest_of(day, hour), profit, level_floor(first))
  } by {
    nothing_below(day, hour, first)
    caps_start(rest_of(day, hour), hour, profit, level_floor(first))
  }

  for number in first..end {
    invariant every hour in 0..hours_per_day {
      are_caps(levels, hour, rest_of(day, hour), profit, level_floor(number))
    }

    below = up_to
    own = add_level(edit up_to, day, number)
    proof floors_rise(number)
    proof if own.price == 0 {
      prove every hour in 0..hours_per_day {
        are_caps(levels, hour, rest_of(day, hour), profit, level_floor(number + 1))
      } by {
        caps_skip(levels, day, hour, profit, number)
      }
    }

    if own.price == 0 { continue }

    // The level's auctions cost from `low` to `high` a sale.
    low = i32(floor_of(number, stock_precision))
    high = i32(min(floor_of(number + 1, stock_precision), passed_over))
    level = Level.of(low, high, profit, below, up_to)
    prove every hour in 0..hours_per_day {
      are_caps(levels + [level], hour, rest_of(day, hour), profit, high)
    } by {
      caps_grow(levels, level, hour, rest_of(day, hour), profit, high, below[hour], up_to[hour])
    }

    levels.push(level)
    cost = F64(own.price)
    if 0.0 <= unspent < cost {
      going_rate = min(F64(low) + F64(high - low) * unspent / cost, F64(profit))
    }

    unspent -= cost
  }

  prove every hour in 0..hours_per_day {
    are_caps(levels, hour, rest_of(day, hour), profit, passed_over)
  } by {
    caps_end(levels, hour, rest_of(day, hour), profit, level_floor(end))
  }

  unit_takings = F32(F64(profit) / units_per_sale)
  Outlook {
    merchant,
    unit_takings,
    free_takings: free_takings(day, profit),
    levels,
    going_rate: F32(going_rate),
  }
}

inline fn Level.of(
  low: Amount,
  high: Amount,
  profit: Rupiah,
  below: [Stock; hours_per_day],
  up_to: [Stock; hours_per_day],
) -> Level {
  claim result.floor == low and identical(result.takings_per_rupiah, F32(rate_at(low, profit)))
  claim every hour in 0..hours_per_day { result.has(hour, high, profit, below[hour], up_to[hour]) }

  var level = Level {
    floor: low,
    takings_per_rupiah: F32(rate_at(low, profit)),
    surplus_below: [0.0; hours_per_day],
    profit_up_to: [0.0; hours_per_day],
  }

  for hour in 0..hours_per_day {
    level.surplus_below[hour] = surplus_on(below[hour], low, profit)
    level.profit_up_to[hour] = profit_on(below[hour], up_to[hour], low, high, profit)
  }

  level
}

// What a rupiah takes, if it's spent at this much a sale. No sale costs less than Rp 1.
inline fn rate_at(low: Amount, profit: Rupiah) -> F64 { F64(profit) / F64(max(low, 1)) }

// What buying all of the stock gains, if each sale is worth this much.
inline fn gain_on(stock: Stock, value: Rupiah) -> F64 {
  F64(stock.chance_units) * (stock_margin / units_per_sale) * F64(value) - F64(stock.price)
}

inline fn surplus_on(below: Stock, low: Amount, profit: Rupiah) -> F32 {
  F32(gain_on(below, max(low, 1)) * rate_at(low, profit))
}

// If the profit is inside the level, only some of its stock pays. That gains no more than a
// straight line between what the level's two ends would.
inline fn profit_on(below: Stock, up_to: Stock, low: Amount, high: Amount, profit: Rupiah) -> F32 {
  top = max(Int(high), profit)
  (low_share, top_share) = (F64(top - profit) / F64(top - low), F64(profit - low) / F64(top - low))
  F32(low_share * gain_on(below, max(low, 1)) + top_share * gain_on(up_to, top))
}

inline fn free_takings(day: Day, profit: Rupiah) -> ByHour {
  claim every hour, takings in result {
    is_takings(takings, units_of(free_in(rest_of(day, hour))), profit)
  }

  var takings: ByHour = [0.0; hours_per_day], free_units = 0
  proof starts_rise(day.auctions, 0, reviews_per_day)
  for hour in reverse 0..hours_per_day {
    invariant free_units == units_of(free_in(rest_of(day, hour)))
    invariant every done in hour..hours_per_day {
      is_takings(takings[done], units_of(free_in(rest_of(day, done))), profit)
    }

    proof rest_splits(day, hour)
    free_units += day.hours[hour].summary.free_units
    takings[hour] = F32(F64(free_units) * F64(profit) / units_per_sale)
  }

  takings
}

// Returns a bit for each lane that might still end the day with at least this worth.
pub simd fn Outlook.might_reach(self, worth: F32, group: Group, hour: Size) -> u32 {
  require hour < hours_per_day
  claim every k in 0..lanes {
    has_bit32(result, k)
      == (@ceiling(hour, group.sales_units[k], group.left[k], group.highest_bid[k]) >= worth)
  }

  simd512.enable()
  var left = [F32(0); lanes], by_money = [F32.infinity(); lanes], by_bid = [F32(0); lanes]

  // A ceiling counts all the money that's left, as if the reserve could be spent at any time.
  locked = i32(Allowance.of(@merchant).locked_in(hour))
  var money = group.left
  for k in 0..lanes { money[k] += locked }
  for k in 0..lanes { left[k] = F32(money[k]) }
  for at, level in @levels {
    invariant every k in 0..lanes {
      identical(by_money[k], money_ceiling(@levels[..at], hour, money[k]))
        and identical(by_bid[k], bid_ceiling(@levels[..at], hour, group.highest_bid[k]))
    }

    (surplus, profit) = (level.surplus_below[hour], level.profit_up_to[hour])
    prove identical(@levels[..at + 1][..at], @levels[..at])
    for k in 0..lanes {
      ceiling = surplus + left[k] * level.takings_per_rupiah
      by_money[k] = if ceiling < by_money[k] { ceiling } else { by_money[k] }
      by_bid[k] = if group.highest_bid[k] > level.floor { profit } else { by_bid[k] }
    }
  }

  free = @free_takings[hour]
  masks.bitmask_x32(k => {
    takings = F32(group.sales_units[k]) * @unit_takings + free
    (takings + min(by_money[k], left[k] + by_bid[k])) * ceiling_margin >= worth
  })
}

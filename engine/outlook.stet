// The most that any strategy could still make of the day, from the start of each hour.
//
// A strategy's *worth* is its expected takings so far, plus what's left of its budget. Spending
// that does best on the auctions that cost least per sale, so each level of stock gives two
// ceilings:
// - Say that every rupiah earns as much as it would at the level's floor. No rupiah earns more,
//   except on the stock below that level, which earns a known surplus.
// - A strategy that can't bid above the level gains at most the profit on all the stock up to it.

import masks
import cpu/simd512
import ./hour { Amount }
import ./lanes { Group, lanes }
import ./levels { floor_of, level_of }
import ./market { Day, Merchant, hours_per_day, units_per_sale }
import ./stock { Stock, stock_precision }

// Rounding must never put a ceiling too low. Stock is counted as this much richer than it is, which
// covers each subtraction in F64, since what's taken away is no more than the takings.
const stock_margin = 1.000_000_001

// A lane then adds up three F32s that aren't negative, each of which is within 2 in 10^7.
const ceiling_margin: F32 = 1.000_002

pub type Outlook {
  unit_takings: F32,  // On a millionth of a sale.
  free_takings: ByHour,
  levels: List<Level>,  // Those with stock that could pay, lowest first.

  // About the bid per sale that would spend the whole budget on the best of the day.
  pub readonly going_rate: F32,
}

// An amount for the rest of the day, from the start of each hour.
type ByHour = [F32; hours_per_day]

type Level { floor: Amount, takings_per_rupiah: F32, surplus_below: ByHour, profit_up_to: ByHour }

pub simd fn Outlook.of(day: Day, merchant: Merchant) -> Outlook {
  simd512.enable()
  profit = F64(merchant.profit_per_item)
  var levels = List<Level>(), going_rate = profit, unspent = F64(merchant.budget)
  var sales_below = [0.0; hours_per_day], cost_below = [0.0; hours_per_day]
  var gain = [0.0; hours_per_day]
  for number in paying_levels(day, merchant) {
    var sales = [0.0; hours_per_day], cost = [0.0; hours_per_day], later = Stock {}
    for hour in reverse 0..hours_per_day {
      later.include(day.hours[hour].shelves.at(number))
      (sales[hour], cost[hour]) = (F64(later.chance_units), F64(later.price))
    }

    if later.price == 0 { continue }

    // The level's auctions cost from `low` to `high` a sale. None costs less than Rp 1.
    floor = floor_of(number, stock_precision)
    (low, high) = (F64(floor), F64(floor_of(number + 1, stock_precision)))
    rate = profit / max(low, 1.0)

    // The profit on a sale is no more than a straight line between its values at those two ends.
    at_high = max(profit - high, 0.0)
    slope = (profit - low - at_high) / (high - low)

    var level = Level {
      floor: i32(floor),
      takings_per_rupiah: F32(rate),
      surplus_below: [0.0; hours_per_day],
      profit_up_to: [0.0; hours_per_day],
    }

    for hour in 0..hours_per_day {
      own_sales = sales[hour] * (stock_margin / units_per_sale)
      gain[hour] += own_sales * at_high + slope * (own_sales * high - cost[hour])
      level.surplus_below[hour] = F32(sales_below[hour] * profit - cost_below[hour] * rate)
      level.profit_up_to[hour] = F32(gain[hour])
      sales_below[hour] += own_sales
      cost_below[hour] += cost[hour]
    }

    levels.push(level)
    if 0.0 <= unspent < cost[0] {
      going_rate = min(low + (high - low) * unspent / cost[0], profit)
    }

    unspent -= cost[0]
  }

  var free_takings: ByHour = [0.0; hours_per_day], free_units = 0
  for hour in reverse 0..hours_per_day {
    free_units += day.hours[hour].summary.free_units
    free_takings[hour] = F32(F64(free_units) * profit / units_per_sale)
  }

  unit_takings = F32(profit / units_per_sale)
  Outlook { unit_takings, free_takings, levels, going_rate: F32(going_rate) }
}

// Returns the levels that might have stock which costs less per sale than the profit on one.
fn paying_levels(day: Day, merchant: Merchant) -> List<Size> {
  if merchant.profit_per_item == 0 { return [] }

  first = day.hours.map(hour => hour.shelves.lowest_level).min() else return []
  last = level_of(i32(min(merchant.profit_per_item - 1, i32.max_value())), stock_precision)
  List.filled_by(max(last + 1 - first, 0), at => first + at)
}

// Returns a bit for each lane that might still end the day with at least this worth.
pub simd fn Outlook.might_reach(self, worth: F32, group: Group, hour: Size) -> u32 {
  require hour < hours_per_day

  simd512.enable()
  var left = [F32(0); lanes], by_money = [F32.infinity(); lanes], by_bid = [F32(0); lanes]
  for k in 0..lanes { left[k] = F32(group.left[k]) }
  for level in @levels {
    (surplus, profit) = (level.surplus_below[hour], level.profit_up_to[hour])
    for k in 0..lanes {
      ceiling = surplus + left[k] * level.takings_per_rupiah
      by_money[k] = if ceiling < by_money[k] { ceiling } else { by_money[k] }
      by_bid[k] = if group.highest_bid[k] > level.floor { profit } else { by_bid[k] }
    }
  }

  free = @free_takings[hour]
  masks.bitmask_x32(k => {
    takings = F32(group.sales_units[k]) * @unit_takings + free
    (takings + min(by_money[k], left[k] + by_bid[k])) * ceiling_margin >= worth
  })
}

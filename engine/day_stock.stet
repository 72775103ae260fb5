// Adds up the stock in the rest of a day, from the start of each hour, a level at a time.

import ./hour { passed_over }
import ./levels { level_of }
import ./market { Auction, Day, Rupiah, hours_per_day }
import ./plan { reviews_per_day, reviews_per_hour }
import ./reach { losing_bid_of, price_of, reached, units_of }
import ./rules { start_of, starts_rise }
import ./stock { Stock, floors_split, is_stock, level_floor, no_level, on_shelves, stock_precision }

// Returns the range of levels that might have stock which costs less per sale than the profit on
// one.
pub fn paying_levels(day: Day, profit: Rupiah) -> (Size, Size) {
  spec first = result.0
  spec end = result.1

  claim first <= end <= no_level and level_floor(end) >= min(profit, passed_over)
  claim every number in first..end { level_floor(number) < profit }
  claim every hour in day.hours { first <= hour.shelves.lowest_level }

  if profit == 0 { return (0, 0) }

  lowest = day.hours.map(hour => hour.shelves.lowest_level).min() else panic("a day has hours")
  dearest = i32(min(profit, passed_over) - 1)
  past_dearest = level_of(dearest, stock_precision) + 1
  prove every hour, each in day.hours { each.shelves.lowest_level <= no_level } by {
    on_shelves(each.shelves, own_auctions(day, hour), 0)
  }

  prove every number in 0..=no_level {
    (past_dearest <= number) == (dearest < level_floor(number))
  } by {
    floors_split(dearest, number)
  }

  (lowest, max(lowest, past_dearest))
}

// Adds a level's stock to what the rest of the day has from each hour, and returns the whole day's.
pub inline fn add_level(edit stock: [Stock; hours_per_day], day: Day, number: Size) -> Stock {
  proved require number < no_level
  proved require every hour in 0..hours_per_day {
    is_all_of(stock[hour], rest_of(day, hour), level_floor(number))
  }

  claim every hour in 0..hours_per_day {
    is_all_of(stock[hour], rest_of(day, hour), level_floor(number + 1))
  }

  claim is_stock(result, rest_of(day, 0), number)

  var later = Stock {}
  proof starts_rise(day.auctions, 0, reviews_per_day)
  for hour in reverse 0..hours_per_day {
    invariant is_stock(later, rest_of(day, hour), number)
    invariant every each in 0..hours_per_day {
      is_all_of(stock[each], rest_of(day, each), level_floor(number + Int(each >= hour)))
    }

    proof rest_splits(day, hour)
    proof on_shelves(day.hours[hour].shelves, own_auctions(day, hour), number)
    later.include(day.hours[hour].shelves.at(number))
    prove is_stock(later, rest_of(day, hour), number)
    stock[hour].include(later)
  }

  later
}

pub spec fn rest_of(day: Day, hour: Int) -> [Auction] {
  day.auctions[start_of(day.auctions, hour * reviews_per_hour)..]
}

// The stock is all that a bid reaches.
pub spec fn is_all_of(stock: Stock, auctions: [Auction], bid: Int) -> Bool {
  stock.price == price_of(reached(auctions, bid))
    and stock.chance_units == units_of(reached(auctions, bid))
}

pub spec fn none_between(auctions: [Auction], low: Int, high: Int) -> Bool {
  every auction in auctions { not (low <= losing_bid_of(auction) < high) }
}

spec fn own_auctions(day: Day, number: Int) -> [Auction] {
  require 0 <= number < hours_per_day

  hour = day.hours[number]
  day.auctions[hour.start..hour.start + hour.size()]
}

pub proof fn rest_splits(day: Day, hour: Int) {
  require 0 <= hour < hours_per_day
  claim rest_of(day, hour) == own_auctions(day, hour) + rest_of(day, hour + 1)
  claim day.hours[hour].describes(own_auctions(day, hour))
}

pub proof fn nothing_below(day: Day, hour: Int, number: Size) {
  require 0 <= hour <= hours_per_day,
    every each in day.hours { number <= each.shelves.lowest_level }
  decreases hours_per_day - hour
  claim none_between(rest_of(day, hour), 0, level_floor(number))

  if hour < hours_per_day {
    nothing_below(day, hour + 1, number)
    on_shelves(day.hours[hour].shelves, own_auctions(day, hour), number)
  }
}

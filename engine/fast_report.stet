// Makes one strategy's report from a day's hours, without a decision for each auction.

import cpu/simd512
import ./blocks { block_size, each_bit, reached_in }
import ./hour { Amount, Hour }
import ./ladder { Ladder }
import ./market { Auction, Day, Merchant, Rupiah, Sales, hours_per_day }
import ./plan { reviews_per_hour }
import ./report { Report, Tally, replay }
import ./strategy { Strategy }

pub fn fast_replay(day: Day, merchant: Merchant, strategy: Strategy) -> Report {
  claim result.total.spent <= merchant.budget
  tested claim same as replay

  if max(merchant.budget, strategy.highest_bid) > i32.max_value() {
    return replay(day, merchant, strategy)
  }

  due = strategy.plan.schedule(merchant.budget)
  var bidder = Bidder {
    bid: i32(strategy.opening_bid),
    highest_bid: i32(strategy.highest_bid),
    left: i32(merchant.budget),
  }

  var whole_day = Tally {}, hours = [Tally {}; hours_per_day]
  var planned: [Rupiah; hours_per_day] = [0; hours_per_day]
  for number, hour in day.hours {
    invariant whole_day.spent == merchant.budget - bidder.left

    own_due = due[number * reviews_per_hour..=(number + 1) * reviews_per_hour]
    hours[number] = bidder.run(hour, hour.auctions_in(day), strategy, merchant.budget, own_due)
    planned[number] = own_due[reviews_per_hour] - own_due[0]
    whole_day.include(hours[number])
  }

  expected_profit = merchant.expected_profit(whole_day.expected_sales, whole_day.spent)
  Report { strategy, expected_profit, total: whole_day, hours, planned }
}

type Bidder { bid: Amount, highest_bid: Amount, left: Amount }

// These count only the auctions that cost something, and that the highest bid reaches.
type Counts { reached: Int = 0, won: Int = 0, chance_units: Int = 0, out_of_budget: Int = 0 }

simd fn Bidder.run(
  edit self,
  hour: Hour,
  auctions: [Auction],
  strategy: Strategy,
  budget: Rupiah,
  due: [Rupiah],
) -> Tally {
  claim result.spent == old @left - @left

  simd512.enable()
  left_before = @left
  var counts = Counts {}
  for period in 0..reviews_per_hour {
    @bid = i32(strategy.reviewed_bid(@bid, budget - @left, due[period]))
    is_done = if hour.ladders.get(period) is some(ladder) {
      @look_up(ladder, edit counts)
    } else {
      @add_up(hour, period, edit counts)
    }

    if not is_done { @visit(hour, auctions, period, edit counts) }
  }

  Tally {
    spent: left_before - @left,
    expected_sales: Sales.units(counts.chance_units + hour.summary.free_units),
    won: counts.won + hour.summary.free_count,
    too_expensive: hour.size() - hour.summary.free_count - counts.reached,
    out_of_budget: counts.out_of_budget,
    held_back: counts.reached - counts.won - counts.out_of_budget,
  }
}

// Counts a whole period at once, if what's left covers every price in it to the end, or none of
// them. Otherwise it returns false, and changes nothing.
inline fn Bidder.look_up(edit self, ladder: Ladder, edit counts: Counts) -> Bool {
  reached = ladder.count_reached(@highest_bid)
  if @left < ladder.cheapest {
    counts.out_of_budget += reached
  } else {
    won = ladder.count_reached(@bid)
    total = ladder.total_within(won, @left) else return false
    left = @left - i32(total.price)
    if left < ladder.dearest { return false }

    @left = left
    counts.won += won
    counts.chance_units += total.chance_units
  }

  counts.reached += reached
  true
}

// Counts a quiet period from the wins alone, if what's left covers every price in it to the end.
// Otherwise it returns false, and changes nothing.
inline fn Bidder.add_up(edit self, hour: Hour, period: Size, edit counts: Counts) -> Bool {
  var reached = 0, won = 0, price = 0, chance_units = 0
  end = hour.period_starts[period + 1]
  for block in hour.period_starts[period]..end by block_size {
    reached += reached_in(hour, @highest_bid, block, end).count_ones()
    wins = reached_in(hour, @bid, block, end)
    won += wins.count_ones()
    lots = hour.lots[block..block + block_size]
    each_bit(wins, at => {
      price += lots[at].price
      chance_units += lots[at].chance_units
    })
  }

  if @left - price < hour.summary.dearest { return false }

  @left -= i32(price)
  counts.reached += reached
  counts.won += won
  counts.chance_units += chance_units
  true
}

inline fn Bidder.visit(
  edit self,
  hour: Hour,
  auctions: [Auction],
  period: Size,
  edit counts: Counts,
) {
  var left: Int = @left
  end = hour.period_starts[period + 1]
  for block in hour.period_starts[period]..end by block_size {
    reached = reached_in(hour, @highest_bid, block, end)
    counts.reached += reached.count_ones()
    each_bit(reached, at => {
      Auction { price, sale_chance, .. } = auctions[block + at]

      // A branch on these would often be guessed wrong.
      wins = Int((hour.losing_bids[block + at] < @bid) & (price <= left))
      counts.out_of_budget += Int(price > left)
      counts.won += wins
      counts.chance_units += sale_chance.units & -wins
      left -= price & -wins
    })
  }

  @left = i32(left)
}

// Makes one strategy's report from a day's hours, without a decision for each auction.

part proofs/fast_report

import cpu/simd512
import ./allowance { Allowance }
import ./blocks { block_size, each_bit, mask_counts, reached_in }
import ./hour { Amount, Hour }
import ./ladder { Ladder }
import ./lanes { bid_is_reachable }
import ./market { Auction, Day, Merchant, Rupiah, Sales, hours_per_day }
import ./plan { due_in, reviews_per_day, reviews_per_hour }
import ./reach {
  Terms, all_affordable, all_reserved, contested, contested_and_the_rest, each_is_counted,
  none_affordable, none_reached, one_more, out_of_reach, price_of, reached_joins, reached_skips,
  units_of, with_the_rest,
}
import ./report { Report, Tally, close_day, has_auctions_of, is_report_of, replay }
import ./rules {
  Run, Totals, limit_at, locked_at, period_of, reaches, starts_rise, totals_at_review, totals_of,
}
import ./strategy { Strategy, bid_for }

pub fn fast_replay(day: Day, merchant: Merchant, strategy: Strategy) -> Report {
  spec run = Run.of(day, merchant, strategy)

  claim is_report_of(result, run, merchant.profit_per_item)
  claim result.total.spent <= merchant.budget

  cap: Rupiah = i32.max_value()
  if max(merchant.budget, strategy.highest_bid) <= cap {
    return replay_by_hours(day, merchant, strategy)
  }

  // A cap that the day's steps can't get to only changes which auctions are too expensive.
  if max(merchant.budget, strategy.opening_bid + strategy.step * reviews_per_day) <= cap {
    capped = replay_by_hours(day, merchant, Strategy { ..strategy, highest_bid: cap })
    spec capped_run = Run.of(day, merchant, capped.strategy)
    proof totals_at_review(capped_run, reviews_per_day)
    proof none_too_expensive(capped_run, day.auctions.size)
    if capped.total.too_expensive == 0 or none_between(day.auctions, cap, strategy.highest_bid) {
      prove every review in 0..=reviews_per_day {
        run.before(review) == capped_run.before(review)
      } by {
        cap_is_ignored(run, capped_run, review)
      }

      return Report { ..capped, strategy }
    }
  }

  replay(day, merchant, strategy)
}

// The low bid per sale reaches every auction that the high one does.
fn none_between(auctions: [Auction], low: Rupiah, high: Rupiah) -> Bool {
  claim if result { reaches_as_much(low, high, auctions) }

  not auctions.any(
    each => bid_for(low, each.sale_chance) < each.price <= bid_for(high, each.sale_chance)
  )
}

// The budget and the highest bid have to fit in a lane.
fn replay_by_hours(day: Day, merchant: Merchant, strategy: Strategy) -> Report {
  spec run = Run.of(day, merchant, strategy)

  claim is_report_of(result, run, merchant.profit_per_item)
  claim result.total.spent <= merchant.budget

  allowance = Allowance.of(merchant)
  due = strategy.plan.schedule_for(merchant)
  var bidder = Bidder { bid: i32(strategy.opening_bid), highest_bid: i32(strategy.highest_bid) }

  var whole_day = Tally {}, hours = [Tally {}; hours_per_day]
  var planned: [Rupiah; hours_per_day] = [0; hours_per_day]
  for number, hour in day.hours {
    invariant whole_day.totals() == run.before(number * reviews_per_hour).totals
    invariant every done in 0..number {
      has_auctions_of(hours[done], run, done)
        and planned[done] == due_in(strategy.plan, done, merchant)
    }

    limit = allowance.limit_in(number)
    (bidder.left, bidder.locked) = (i32(limit - whole_day.spent), i32(allowance.locked_in(number)))
    own_due = due[number * reviews_per_hour..=(number + 1) * reviews_per_hour]
    hours[number] = bidder.run(
      hour,
      hour.auctions_in(day),
      strategy,
      limit,
      own_due,
      proof_only(run),
      proof_only(number),
    )
    planned[number] = own_due[reviews_per_hour] - own_due[0]
    whole_day.include(hours[number])
  }

  close_day(merchant, strategy, whole_day, hours, planned)
}

// `left` is what may be spent now, and `locked` is what has to wait for the evening.
type Bidder { bid: Amount, highest_bid: Amount, left: Amount = 0, locked: Amount = 0 }

// These count only the auctions that cost something, and that the highest bid reaches.
type Counts {
  reached: Int = 0,
  won: Int = 0,
  chance_units: Int = 0,
  out_of_budget: Int = 0,
  reserved: Int = 0,
}

simd fn Bidder.run(
  edit self,
  hour: Hour,
  auctions: [Auction],
  strategy: Strategy,
  limit: Rupiah,
  due: [Rupiah],
  run: ProofOnly<Run>,
  number: ProofOnly<Int>,
) -> Tally {
  spec first = number * reviews_per_hour

  proved require number >= 0
    and hour.is_part_of(run.auctions, number)
    and auctions == run.auctions[hour.start..hour.start + hour.size()]
  proved require strategy == run.strategy
    and limit == limit_at(run.merchant, first)
    and @is_at(run, first)
  proved require @locked == locked_at(run.merchant, first)
  proved require every period, amount in due {
    amount == plan.due(strategy.plan, first + period, run.merchant)
  }

  claim @is_at(run, first + reviews_per_hour) and has_auctions_of(result, run, number)
  claim result.spent == old @left - @left and @locked == old @locked

  simd512.enable()
  left_before = @left
  var counts = Counts {}
  for period in 0..reviews_per_hour {
    invariant @is_at(run, first + period) and @locked == old @locked
    invariant run.before(first + period).totals == run.before(first).totals.plus(
      with_the_rest(counts.totals(left_before - @left), auctions[..hour.period_starts[period]])
    )

    @bid = i32(strategy.reviewed_bid(@bid, spent: limit - @left, due: due[period]))
    spec (from, to) = (hour.period_starts[period], hour.period_starts[period + 1])
    spec terms = @terms()
    spec counted = counts.totals(left_before - @left)
    proof period_passes(run, hour, auctions, number, period, terms)
    is_done = if hour.ladders.get(period) is some(ladder) {
      @look_up(ladder, edit counts, proof_only(auctions), proof_only(from), proof_only(to))
    } else {
      @add_up(hour, period, edit counts, proof_only(auctions))
    }

    if not is_done { @visit(hour, auctions, period, edit counts) }
    proof rest_joins(counted, contested(auctions, from, to, terms), auctions, from, to)
  }

  Tally {
    spent: left_before - @left,
    expected_sales: Sales.units(counts.chance_units + hour.summary.free_units),
    won: counts.won + hour.summary.free_count,
    too_expensive: hour.size() - hour.summary.free_count - counts.reached,
    out_of_budget: counts.out_of_budget,
    reserved: counts.reserved,
    held_back: counts.reached - counts.won - counts.out_of_budget - counts.reserved,
  }
}

// Counts a whole period at once, if what's left covers every price in it to the end, or if they're
// all too much for the same reason. Otherwise it returns false, and changes nothing.
inline fn Bidder.look_up(
  edit self,
  ladder: Ladder,
  edit counts: Counts,
  auctions: ProofOnly<List<Auction>>,
  from: ProofOnly<Size>,
  to: ProofOnly<Size>,
) -> Bool {
  spec terms = (old self).terms()

  proved require @terms().fit()
    and from <= to <= auctions.size
    and ladder.describes(auctions[from..to])
  claim has_counted(
    old self,
    self,
    old counts,
    counts,
    if result { contested(auctions, from, to, terms) } else { Totals {} },
  )

  reached = ladder.count_reached(@highest_bid)
  money = Int(@left) + @locked
  if money < ladder.cheapest {
    proof none_affordable(auctions, from, to, terms)
    counts.out_of_budget += reached
  } else if @left < ladder.cheapest {
    if money < ladder.dearest { return false }

    proof all_reserved(auctions, from, to, terms)
    counts.reserved += reached
  } else {
    won = ladder.count_reached(@bid)
    total = ladder.total_within(won, @left) else return false
    left = @left - i32(total.price)
    if left < ladder.dearest { return false }

    proof all_affordable(auctions, from, to, terms, ladder.dearest)
    @left = left
    counts.won += won
    counts.chance_units += total.chance_units
  }

  counts.reached += reached
  true
}

// Counts a quiet period from the wins alone, if what's left covers every price in it to the end.
// Otherwise it returns false, and changes nothing.
inline fn Bidder.add_up(
  edit self,
  hour: Hour,
  period: Size,
  edit counts: Counts,
  auctions: ProofOnly<List<Auction>>,
) -> Bool {
  spec terms = (old self).terms()
  spec from = hour.period_starts[period]

  proved require period < reviews_per_hour
    and @terms().fit()
    and hour.describes(auctions)
    and hour.ladders.is_empty()
  claim has_counted(
    old self,
    self,
    old counts,
    counts,
    if result {
      contested(auctions, from, hour.period_starts[period + 1], terms)
    } else {
      Totals {}
    },
  )

  var reached = 0, won = 0, price = 0, chance_units = 0
  end = hour.period_starts[period + 1]
  for block in hour.period_starts[period]..end by block_size {
    spec done = auctions[from..min(block, end)]

    invariant reached == reach.reached(done, @highest_bid).size
      and won == reach.reached(done, @bid).size
    invariant price == price_of(reach.reached(done, @bid))
      and chance_units == units_of(reach.reached(done, @bid))

    spec stop = min(block + block_size, end)
    in_reach = reached_in(hour, @highest_bid, block, end)
    reached += in_reach.count_ones()
    wins = reached_in(hour, @bid, block, end)
    won += wins.count_ones()
    proof {
      mask_counts(in_reach, auctions[block..stop], @highest_bid)
      mask_counts(wins, auctions[block..stop], @bid)
      reached_joins(auctions, from, block, stop, @highest_bid)
      reached_joins(auctions, from, block, stop, @bid)
    }

    lots = hour.lots[block..block + block_size]
    spec var next = block
    each_bit(wins, at => {
      invariant block <= next and none_reached(auctions, next, min(block + at, end), @bid)
      invariant price == price_of(reach.reached(auctions[from..next], @bid))
      invariant chance_units == units_of(reach.reached(auctions[from..next], @bid))

      price += lots[at].price
      chance_units += lots[at].chance_units
      proof reached_skips(auctions, from, next, block + at, @bid)
      proof reached_joins(auctions, from, block + at, block + at + 1, @bid)
      spec next = block + at + 1
    })

    proof reached_skips(auctions, from, next, stop, @bid)
  }

  if @left - price < hour.summary.dearest { return false }

  proof all_affordable(auctions, from, end, terms, hour.summary.dearest)
  @left -= i32(price)
  counts.reached += reached
  counts.won += won
  counts.chance_units += chance_units
  true
}

inline fn Bidder.visit(
  edit self,
  hour: Hour,
  auctions: [Auction],
  period: Size,
  edit counts: Counts,
) {
  spec terms = (old self).terms()
  spec from = hour.period_starts[period]

  proved require period < reviews_per_hour and @terms().fit() and hour.describes(auctions)
  claim has_counted(
    old self,
    self,
    old counts,
    counts,
    contested(auctions, from, hour.period_starts[period + 1], terms),
  )

  var left: Int = @left
  end = hour.period_starts[period + 1]
  for block in hour.period_starts[period]..end by block_size {
    // The period's earlier blocks have been counted and paid for.
    invariant counts.totals(@left - left)
      == (old counts).totals(0).plus(contested(auctions, from, min(block, end), terms))

    spec stop = min(block + block_size, end)
    reached = reached_in(hour, @highest_bid, block, end)
    counts.reached += reached.count_ones()
    proof mask_counts(reached, auctions[block..stop], @highest_bid)
    proof each_is_counted(auctions, from, min(block, end), terms)
    proof each_is_counted(auctions, from, stop, terms)
    spec var next = block
    each_bit(reached, at => {
      spec own = contested(auctions, from, next, terms)

      invariant block <= next and none_reached(auctions, next, min(block + at, end), @highest_bid)
      invariant left == @left - own.spent and counts.won == old counts.won + own.won
      invariant counts.chance_units == old counts.chance_units + own.sales_units
      invariant counts.out_of_budget == old counts.out_of_budget + own.out_of_budget
      invariant counts.reserved == old counts.reserved + own.reserved

      proof out_of_reach(auctions, from, next, block + at, terms)
      proof one_more(auctions, from, block + at, terms)
      spec next = block + at + 1
      Auction { price, sale_chance, .. } = auctions[block + at]

      // A branch on these would often be guessed wrong.
      wins = Int((hour.losing_bids[block + at] < @bid) & (price <= left))
      counts.out_of_budget += Int(price > left + @locked)
      counts.reserved += Int((price > left) & (price <= left + @locked))
      counts.won += wins
      counts.chance_units += sale_chance.units & -wins
      left -= price & -wins
    })

    proof out_of_reach(auctions, from, next, stop, terms)
  }

  @left = i32(left)
}

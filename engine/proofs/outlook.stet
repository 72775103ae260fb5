// Shows that no strategy ends the day above its ceiling, however the floats round.

part of outlook

// The prover only follows a conversion to a float from 64 bits.
type Count = Int where 0 <= it <= Int.max_value()

// In millionths of a rupiah, if each sale is worth `value`.
spec fn exact_gain(units: Int, price: Int, value: Int) -> Int {
  units * value - price * units_per_sale
}

spec fn gain_below(auctions: [Auction], top: Int, value: Int) -> Int {
  exact_gain(units_of(reached(auctions, top)), price_of(reached(auctions, top)), value)
}

// What a strategy pays for in the rest of the day.
spec data Purchase { units: Count, price: Amount, highest_bid: Amount }

// The stock below `top` is all that would pay, of what this highest bid reaches.
spec fn is_all_that_pays(auctions: [Auction], top: Int, value: Int, highest_bid: Int) -> Bool {
  0 <= top <= value and (value <= 1 or none_between(auctions, top, min(highest_bid, value)))
}

// Whatever a sale is worth, the purchase gains no more than buying all that would pay.
spec fn Purchase.is_from(self, auctions: [Auction]) -> Bool {
  opaque

  every top: Amount {
    every value: Rupiah {
      if is_all_that_pays(auctions, top, value, @highest_bid) {
        exact_gain(@units, @price, value) <= gain_below(auctions, top, value)
      }
    }
  }
}

proof fn auction_pays(auction: Auction, value: Int) {
  spec gain = exact_gain(auction.sale_chance.units, auction.price, value)
  spec losing = losing_bid_of(auction)

  claim if losing < min(value, passed_over) { gain >= 0 }
  claim if value <= max(losing, 1) and auction.price > 0 { gain <= 0 }
}

proof fn gain_is_positive(auctions: [Auction], top: Amount, value: Int) {
  require top <= value
  decreases auctions.size
  claim gain_below(auctions, top, value) >= 0

  if auctions.last() is some(last) {
    gain_is_positive(auctions[..auctions.size - 1], top, value)
    auction_pays(last, value)
  }
}

spec fn bids_within(run: Run, highest_bid: Int) -> Bool {
  every review in 0..=reviews_per_day { run.before(review).bid <= highest_bid }
}

spec fn paid_units(run: Run, from: Int, to: Int) -> Int {
  require 0 <= from <= to <= run.auctions.size

  run.up_to(to).sales_units
    - run.up_to(from).sales_units
    - units_of(free_in(run.auctions[from..to]))
}

proof fn wins_gain_no_more(
  run: Run,
  from: Int,
  to: Int,
  highest_bid: Amount,
  top: Amount,
  value: Int,
) {
  spec price = run.up_to(to).spent - run.up_to(from).spent

  require 0 <= from <= to <= run.auctions.size,
    in_order(run.auctions),
    bids_within(run, highest_bid)
  require is_all_that_pays(run.auctions[from..to], top, value, highest_bid)
  decreases to - from

  claim paid_units(run, from, to) >= 0 and price >= 0
  claim exact_gain(paid_units(run, from, to), price, value)
    <= gain_below(run.auctions[from..to], top, value)

  if from < to {
    last = run.auctions[to - 1]
    prove run.auctions[from..to] == run.auctions[from..to - 1] + [last]
    wins_gain_no_more(run, from, to - 1, highest_bid, top, value)
    prove run.up_to(to - 1).spent <= limit_at(run.merchant, last.second / seconds_per_review) by {
      never_overspends(run, to - 1)
    }

    reaches_above_losing_bid(run.bid_in(last), last)
    auction_pays(last, value)
    one = exact_gain(last.sale_chance.units, last.price, value)
    prove gain_below(run.auctions[from..to], top, value)
      == gain_below(run.auctions[from..to - 1], top, value)
        + if losing_bid_of(last) < top { one } else { 0 }
    is_paid = last.price > 0 and run.up_to(to).won > run.up_to(to - 1).won
    prove paid_units(run, from, to)
      == paid_units(run, from, to - 1) + if is_paid { last.sale_chance.units } else { 0 }
    prove price
      == run.up_to(to - 1).spent - run.up_to(from).spent + if is_paid { last.price } else { 0 }
    prove if is_paid { losing_bid_of(last) < highest_bid }
    prove if is_paid and losing_bid_of(last) >= top { one <= 0 }
  }
}

// The limit only rises, so what was spent before an auction is within that auction's limit.
proof fn never_overspends(run: Run, at: Int) {
  require 0 <= at < run.auctions.size, in_order(run.auctions)
  decreases at
  claim run.up_to(at).spent <= limit_at(run.merchant, run.auctions[at].second / seconds_per_review)

  if at > 0 { never_overspends(run, at - 1) }
}

// The rest is about rounding. Each step has a little more room than the one before.

spec fn Purchase.takings(self, value: Rupiah) -> F64 { F64(@units) * F64(value) / 1e6 }

spec fn Purchase.gains_at_most(self, gain: F64, value: Rupiah) -> Bool {
  0.0 <= gain <= 1e13 * F64(value) + 1.0
    and @takings(value) <= (gain + F64(@price)) * 1.000_000_01 + 1e-25
}

spec fn Purchase.is_capped_by_money(self, surplus: F32, rate: F32, profit: Rupiah) -> Bool {
  0.0 <= F64(surplus) <= 1e28
    and 0.999_999_9 <= F64(rate) <= 2e12
    and @takings(profit) <= (F64(surplus) + F64(@price) * F64(rate)) * 1.000_000_2 + 1e-10
}

spec fn Purchase.is_capped_by_bid(self, gain: F32, profit: Rupiah) -> Bool {
  0.0 <= F64(gain) <= 1e28 and @takings(profit) <= (F64(gain) + F64(@price)) * 1.000_000_2 + 1e-10
}

// What the purchase takes, and the money that it leaves, come to no more than this.
spec fn Purchase.leaves_at_most(self, worth: F32, left: Amount, profit: Rupiah) -> Bool {
  @price <= left
    and 0.0 <= F64(worth) <= 1e30
    and @takings(profit) + F64(left - @price) <= F64(worth) * 1.000_000_6 + 1e-9
}

proof fn gain_rounds_up(stock: Stock, value: Rupiah, purchase: Purchase) {
  require stock.price >= 0, stock.chance_units >= 0
  require max(exact_gain(purchase.units, purchase.price, value), 0)
    <= exact_gain(stock.chance_units, stock.price, value)
  claim purchase.gains_at_most(gain_on(stock, value), value)
}

proof fn surplus_rounds(gain: F64, low: Amount, profit: Rupiah, purchase: Purchase) {
  require low < profit, purchase.gains_at_most(gain, max(low, 1))
  claim purchase.is_capped_by_money(
    F32(gain * rate_at(low, profit)),
    F32(rate_at(low, profit)),
    profit,
  )
}

// The two shares make a whole, and weigh the two ends so that they come to the profit.
spec fn are_shares(
  low_share: F64,
  top_share: F64,
  low: Amount,
  top: Rupiah,
  profit: Rupiah,
) -> Bool {
  0.0 <= low_share <= 1.001
    and 0.0 <= top_share <= 1.001
    and low_share + top_share <= 1.000_000_001
    and F64(profit) <= (low_share * F64(max(low, 1)) + top_share * F64(top)) * 1.000_000_001
}

proof fn shares_round(low: Amount, top: Rupiah, profit: Rupiah) {
  spec width = F64(top - low)
  spec low_share = F64(top - profit) / width
  spec top_share = F64(profit - low) / width

  require low < profit <= top, top == profit or top <= passed_over

  claim are_shares(low_share, top_share, low, top, profit)

  halves_round(top - profit, profit - low)
  if top == profit {
    whole_rounds(profit - low, profit, F64(max(low, 1)))
  } else {
    (to_top, from_low) = (i32(top - profit), i32(profit - low))
    products_round(i32(profit), i32(top - low), to_top, low, from_low, i32(top))
    mean_rounds(
      F64(profit),
      width,
      F64(to_top),
      F64(low),
      F64(from_low),
      F64(top),
      F64(max(low, 1)),
    )
  }
}

proof fn halves_round(a: Rupiah, b: Rupiah) {
  require 0 < a + b <= 1_000_000_000_000
  claim 0.0 <= F64(a) / F64(a + b) <= 1.001 and 0.0 <= F64(b) / F64(a + b) <= 1.001
  claim F64(a) / F64(a + b) + F64(b) / F64(a + b) <= 1.000_000_001
}

proof fn whole_rounds(whole: Rupiah, mean: Rupiah, other: F64) {
  require whole > 0, mean > 0, 0.0 <= other <= 1e10
  claim F64(mean)
    <= (F64(0) / F64(whole) * other + F64(whole) / F64(whole) * F64(mean)) * 1.000_000_001
}

proof fn products_round(mean: Amount, whole: Amount, a: Amount, x: Amount, b: Amount, y: Amount) {
  require mean * whole == a * x + b * y
  claim F64(mean) * F64(whole) <= (F64(a) * F64(x) + F64(b) * F64(y)) * 1.000_000_000_01 + 1e-12

  sum_rounds(
    Int(mean) * whole,
    Int(a) * x,
    Int(b) * y,
    F64(mean) * F64(whole),
    F64(a) * F64(x),
    F64(b) * F64(y),
  )
}

spec fn is_close(rounded: F64, exact: Count) -> Bool {
  0.0 <= rounded <= 1e19 and (rounded - F64(exact)).abs() <= F64(exact) * 1e-13 + 1e-20
}

proof fn sum_rounds(sum: Count, a: Count, b: Count, near_sum: F64, near_a: F64, near_b: F64) {
  require sum == a + b, is_close(near_sum, sum), is_close(near_a, a), is_close(near_b, b)
  claim near_sum <= (near_a + near_b) * 1.000_000_000_01 + 1e-12
}

proof fn mean_rounds(mean: F64, whole: F64, a: F64, x: F64, b: F64, y: F64, at_least_x: F64) {
  require 1.0 <= mean <= 1e10,
    1.0 <= whole <= 1e10,
    0.0 <= a <= 1e10,
    0.0 <= b <= 1e10,
    0.0 <= y <= 1e10
  require 0.0 <= x <= at_least_x <= 1e10
  require mean * whole <= (a * x + b * y) * 1.000_000_000_01 + 1e-12
  claim mean <= (a / whole * at_least_x + b / whole * y) * 1.000_000_001
}

proof fn line_rounds(
  at_low: F64,
  at_top: F64,
  low_share: F64,
  top_share: F64,
  low: Amount,
  top: Rupiah,
  profit: Rupiah,
  purchase: Purchase,
) {
  spec low_takings = purchase.takings(max(low, 1))
  spec top_takings = purchase.takings(top)
  spec line = low_share * at_low + top_share * at_top

  require are_shares(low_share, top_share, low, top, profit)
  require purchase.gains_at_most(at_low, max(low, 1)), purchase.gains_at_most(at_top, top)

  claim purchase.is_capped_by_bid(F32(line), profit)

  prove purchase.takings(profit)
    <= (low_share * low_takings + top_share * top_takings) * 1.000_000_002 + 1e-12
  prove low_share * low_takings
    <= (low_share * at_low + low_share * F64(purchase.price)) * 1.000_000_02 + 1e-12
  prove top_share * top_takings
    <= (top_share * at_top + top_share * F64(purchase.price)) * 1.000_000_02 + 1e-12
  prove low_share * F64(purchase.price) + top_share * F64(purchase.price)
    <= F64(purchase.price) * 1.000_000_002 + 1e-12
  prove purchase.takings(profit) <= (line + F64(purchase.price)) * 1.000_000_03 + 1e-11
}

proof fn money_rounds(surplus: F32, rate: F32, left: Amount, profit: Rupiah, purchase: Purchase) {
  require purchase.price <= left, purchase.is_capped_by_money(surplus, rate, profit)
  claim purchase.leaves_at_most(surplus + F32(left) * rate, left, profit)
}

proof fn bid_rounds(gain: F32, left: Amount, profit: Rupiah, purchase: Purchase) {
  require purchase.price <= left, purchase.is_capped_by_bid(gain, profit)
  claim purchase.leaves_at_most(F32(left) + gain, left, profit)
}

spec fn is_takings(takings: F32, units: Int, profit: Rupiah) -> Bool {
  0 <= units <= Int.max_value()
    and identical(takings, F32(F64(units) * F64(profit) / units_per_sale))
}

proof fn worth_rounds(
  worth: Count,
  sales_units: Count,
  free_units: Count,
  left: Amount,
  profit: Rupiah,
  purchase: Purchase,
  rest: F32,
) {
  spec takings = F32(sales_units) * F32(F64(profit) / units_per_sale)
    + F32(F64(free_units) * F64(profit) / units_per_sale)

  require purchase.leaves_at_most(rest, left, profit)
  require worth * units_per_sale
    <= (sales_units + free_units + purchase.units) * profit
      + (left - purchase.price) * units_per_sale

  claim (takings + rest) * ceiling_margin >= F32(F64(worth))
}

// Now the levels, in terms of what `might_reach` works out for a lane.

spec fn money_ceiling(levels: [Level], hour: Int, left: Amount) -> F32 {
  require 0 <= hour < hours_per_day

  level = levels.last() else return F32.infinity()
  before = money_ceiling(levels[..levels.size - 1], hour, left)
  ceiling = level.surplus_below[hour] + F32(left) * level.takings_per_rupiah
  if ceiling < before { ceiling } else { before }
}

spec fn bid_ceiling(levels: [Level], hour: Int, highest_bid: Int) -> F32 {
  require 0 <= hour < hours_per_day

  level = levels.last() else return 0.0
  if highest_bid > level.floor {
    level.profit_up_to[hour]
  } else {
    bid_ceiling(levels[..levels.size - 1], hour, highest_bid)
  }
}

// A lane's ceiling, if it may spend `left` now.
pub spec fn Outlook.ceiling(
  self,
  hour: Int,
  sales_units: Int,
  left: Amount,
  highest_bid: Amount,
) -> F32 {
  require 0 <= hour < hours_per_day

  money = i32(min(left + locked_at(@merchant, hour * reviews_per_hour), passed_over))
  @ceiling_with(hour, sales_units, money, highest_bid)
}

spec fn Outlook.ceiling_with(
  self,
  hour: Int,
  sales_units: Int,
  left: Amount,
  highest_bid: Amount,
) -> F32 {
  require 0 <= hour < hours_per_day

  takings = F32(sales_units) * @unit_takings + @free_takings[hour]
  (
    takings
      + min(money_ceiling(@levels, hour, left), F32(left) + bid_ceiling(@levels, hour, highest_bid))
  ) * ceiling_margin
}

spec fn Level.has(
  self,
  hour: Int,
  high: Amount,
  profit: Rupiah,
  below: Stock,
  up_to: Stock,
) -> Bool {
  0 <= hour < hours_per_day
    and identical(@surplus_below[hour], surplus_on(below, @floor, profit))
    and identical(@profit_up_to[hour], profit_on(below, up_to, @floor, high, profit))
}

spec fn is_capped(
  purchase: Purchase,
  levels: [Level],
  hour: Int,
  auctions: [Auction],
  profit: Rupiah,
  top: Int,
) -> Bool {
  require 0 <= hour < hours_per_day

  (every level in levels {
    purchase.is_capped_by_money(level.surplus_below[hour], level.takings_per_rupiah, profit)
  })
    and (not none_between(auctions, top, min(purchase.highest_bid, profit))
      or purchase.is_capped_by_bid(bid_ceiling(levels, hour, purchase.highest_bid), profit))
}

// The levels cap every purchase. By its bid, that's so far only if what pays is all below `top`.
spec fn are_caps(
  levels: [Level],
  hour: Int,
  auctions: [Auction],
  profit: Rupiah,
  top: Int,
) -> Bool {
  opaque

  0 <= hour < hours_per_day and every purchase: Purchase {
    if purchase.is_from(auctions) { is_capped(purchase, levels, hour, auctions, profit, top) }
  }
}

pub spec fn Outlook.is_for(self, day: Day, merchant: Merchant) -> Bool {
  merchant.budget <= passed_over
    and @merchant == merchant
    and @has_caps(day, merchant.profit_per_item)
}

spec fn Outlook.has_caps(self, day: Day, profit: Rupiah) -> Bool {
  identical(@unit_takings, F32(F64(profit) / units_per_sale)) and every hour in 0..hours_per_day {
    are_caps(@levels, hour, rest_of(day, hour), profit, passed_over)
      and is_takings(@free_takings[hour], units_of(free_in(rest_of(day, hour))), profit)
  }
}

proof fn gains_at_most(
  purchase: Purchase,
  auctions: [Auction],
  stock: Stock,
  top: Amount,
  value: Rupiah,
) {
  require purchase.is_from(auctions),
    is_all_of(stock, auctions, top),
    is_all_that_pays(auctions, top, value, purchase.highest_bid)
  claim purchase.gains_at_most(gain_on(stock, value), value)

  gain_is_positive(auctions, top, value)
  gain_rounds_up(stock, value, purchase)
}

proof fn caps_start(auctions: [Auction], hour: Int, profit: Rupiah, top: Int) {
  require 0 <= hour < hours_per_day, none_between(auctions, 0, top)
  claim is_all_of(Stock {}, auctions, top) and are_caps([], hour, auctions, profit, top)

  prove every purchase: Purchase {
    if purchase.is_from(auctions) { is_capped(purchase, [], hour, auctions, profit, top) }
  } by {
    if none_between(auctions, top, min(purchase.highest_bid, profit)) {
      gains_at_most(purchase, auctions, Stock {}, 0, profit)
    }
  }
}

proof fn empty_if_costless(auctions: [Auction], low: Int, high: Int) {
  spec price = price_of(reached(auctions, high)) - price_of(reached(auctions, low))

  require low <= high <= passed_over
  decreases auctions.size

  claim price >= 0 and (price > 0 or none_between(auctions, low, high))

  if auctions.size > 0 { empty_if_costless(auctions[..auctions.size - 1], low, high) }
}

proof fn caps_skip(levels: [Level], day: Day, hour: Int, profit: Rupiah, number: Int) {
  spec auctions = rest_of(day, hour)
  spec low = level_floor(number)
  spec high = level_floor(number + 1)

  require 0 <= hour < hours_per_day, low <= high, are_caps(levels, hour, auctions, profit, low)
  require price_of(reached(rest_of(day, 0), high)) == price_of(reached(rest_of(day, 0), low))

  claim are_caps(levels, hour, auctions, profit, high)

  empty_if_costless(rest_of(day, 0), low, high)
}

proof fn caps_end(levels: [Level], hour: Int, auctions: [Auction], profit: Rupiah, top: Int) {
  require are_caps(levels, hour, auctions, profit, top), top >= min(profit, passed_over)
  claim are_caps(levels, hour, auctions, profit, passed_over)
}

proof fn caps_grow(
  levels: [Level],
  level: Level,
  hour: Int,
  auctions: [Auction],
  profit: Rupiah,
  high: Amount,
  below: Stock,
  up_to: Stock,
) {
  spec low = level.floor

  require low < min(high, profit), are_caps(levels, hour, auctions, profit, low)
  require is_all_of(below, auctions, low), is_all_of(up_to, auctions, high)
  require level.has(hour, high, profit, below, up_to),
    identical(level.takings_per_rupiah, F32(rate_at(low, profit)))

  claim are_caps(levels + [level], hour, auctions, profit, high)

  prove every purchase: Purchase {
    if purchase.is_from(auctions) {
      is_capped(purchase, levels + [level], hour, auctions, profit, high)
    }
  } by {
    gains_at_most(purchase, auctions, below, low, max(low, 1))
    surplus_rounds(gain_on(below, max(low, 1)), low, profit, purchase)
    if none_between(auctions, high, min(purchase.highest_bid, profit)) {
      top = max(Int(high), profit)
      gains_at_most(purchase, auctions, up_to, high, top)
      shares_round(low, top, profit)
      line_rounds(
        gain_on(below, max(low, 1)),
        gain_on(up_to, top),
        F64(top - profit) / F64(top - low),
        F64(profit - low) / F64(top - low),
        low,
        top,
        profit,
        purchase,
      )
    }
  }
}

proof fn lowest_is_a_ceiling(
  levels: [Level],
  hour: Int,
  left: Amount,
  profit: Rupiah,
  purchase: Purchase,
) {
  require 0 <= hour < hours_per_day, purchase.price <= left, levels.size > 0
  require every level in levels {
    purchase.is_capped_by_money(level.surplus_below[hour], level.takings_per_rupiah, profit)
  }

  decreases levels.size
  claim purchase.leaves_at_most(money_ceiling(levels, hour, left), left, profit)

  level = levels[levels.size - 1]
  money_rounds(level.surplus_below[hour], level.takings_per_rupiah, left, profit, purchase)
  if levels.size > 1 {
    lowest_is_a_ceiling(levels[..levels.size - 1], hour, left, profit, purchase)
  }
}

proof fn purchase_is_under_ceiling(
  outlook: Outlook,
  day: Day,
  profit: Rupiah,
  hour: Int,
  sales_units: Count,
  left: Amount,
  purchase: Purchase,
  worth: Count,
) {
  spec auctions = rest_of(day, hour)
  spec free_units = units_of(free_in(auctions))

  require 0 <= hour < hours_per_day,
    outlook.has_caps(day, profit),
    purchase.is_from(auctions),
    purchase.price <= left
  require worth * units_per_sale
    <= (sales_units + free_units + purchase.units) * profit
      + (left - purchase.price) * units_per_sale

  claim outlook.ceiling_with(hour, sales_units, left, purchase.highest_bid) >= F32(F64(worth))

  unfold are_caps(outlook.levels, hour, auctions, profit, passed_over)
  gain = bid_ceiling(outlook.levels, hour, purchase.highest_bid)
  bid_rounds(gain, left, profit, purchase)
  if outlook.levels.size > 0 {
    lowest_is_a_ceiling(outlook.levels, hour, left, profit, purchase)
  }

  rest = min(money_ceiling(outlook.levels, hour, left), F32(left) + gain)
  worth_rounds(worth, sales_units, free_units, left, profit, purchase, rest)
}

// At any hour, a lane's ceiling is at least any worth that its strategy ends the day with.
pub proof fn ceiling_holds(
  outlook: Outlook,
  field: Field,
  group: Group,
  k: Int,
  hour: Int,
  worth: Int,
) {
  spec merchant = field.merchant
  spec totals = field.totals(group.position[k])

  require 0 <= hour < hours_per_day, 0 <= k < lanes, outlook.is_for(field.day, merchant)
  require group.lane(k) == field.lane(group.position[k], hour)
  require totals.sales_units <= Int.max_value()
  require 0
    <= worth
    <= min(totals.profit(merchant.profit_per_item) + merchant.budget, Int.max_value())

  claim outlook.ceiling(hour, group.sales_units[k], group.left[k], group.highest_bid[k])
    >= F32(F64(worth))

  run = field.run(group.position[k])
  (from, to) = (start_of(run.auctions, hour * reviews_per_hour), run.auctions.size)
  highest_bid = group.highest_bid[k]
  prove every review in 0..=reviews_per_day { run.before(review).bid <= highest_bid } by {
    bid_is_reachable(run, review)
  }

  starts_rise(run.auctions, 0, reviews_per_day)
  totals_at_review(run, hour * reviews_per_hour)
  totals_at_review(run, reviews_per_day)
  wins_gain_no_more(run, from, to, highest_bid, 0, 0)
  purchase = Purchase {
    units: paid_units(run, from, to),
    price: i32(run.up_to(to).spent - run.up_to(from).spent),
    highest_bid,
  }

  prove every top: Amount {
    every value: Rupiah {
      if is_all_that_pays(run.auctions[from..to], top, value, highest_bid) {
        exact_gain(purchase.units, purchase.price, value)
          <= gain_below(run.auctions[from..to], top, value)
      }
    }
  } by {
    wins_gain_no_more(run, from, to, highest_bid, top, value)
  }

  purchase_is_under_ceiling(
    outlook,
    field.day,
    merchant.profit_per_item,
    hour,
    group.sales_units[k],
    i32(group.left[k] + locked_at(merchant, hour * reviews_per_hour)),
    purchase,
    worth,
  )
}

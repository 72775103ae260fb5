// How a merchant means to spread the budget over the day.

import ./allowance { Allowance }
import ./market { Auction, Day, EveningHour, Merchant, Rupiah, hours_per_day, seconds_per_hour }
import ./rules { fee_by, is_twin, review_splits, start_of }

// Spending is compared with the plan every five minutes, starting at midnight.
pub const reviews_per_hour = 12
pub const reviews_per_day = hours_per_day * reviews_per_hour
pub const seconds_per_review = seconds_per_hour / reviews_per_hour

// Review 0 is at the start of the day, and the last one is at its end.
pub type Review = Int where 0 <= it <= reviews_per_day

// Each hour gets a share of the budget less the fee, by its weight, and spreads it evenly.
pub data Plan { weights: [Size; hours_per_day] } where weights.any(weight => weight > 0)

const even_weights: [Size; hours_per_day] = [1; hours_per_day]

// Plans the same spending in every hour.
pub fn Plan.even() -> Plan { Plan { weights: even_weights } }

// Plans to spend as the day's likely sales arrive, or evenly if it has no chance of any.
pub fn Plan.following_shoppers(day: Day) -> Plan {
  spec has_shoppers = any hour in 0..hours_per_day { shoppers_in(day.auctions, hour) > 0 }

  claim every hour, weight in result.weights {
    weight == if has_shoppers { shoppers_in(day.auctions, hour) } else { 1 }
  }

  weights = shoppers_by_hour(day)
  if weights.any(weight => weight > 0) { Plan { weights } } else { Plan.even() }
}

// Does the same for the likely sales of all the days together.
pub fn Plan.following_shoppers_over(days: [Day]) -> Plan {
  spec has_shoppers = any hour in 0..hours_per_day { shoppers_over(days, hour) > 0 }

  claim every hour, weight in result.weights {
    weight == if has_shoppers { shoppers_over(days, hour) } else { 1 }
  }

  var weights: [Size; hours_per_day] = [0; hours_per_day]
  for at, day in days {
    invariant every hour, weight in weights { weight == shoppers_over(days[..at], hour) }

    for hour, units in shoppers_by_hour(day) { weights[hour] += units }
  }

  if weights.any(weight => weight > 0) { Plan { weights } } else { Plan.even() }
}

fn shoppers_by_hour(day: Day) -> [Size; hours_per_day] {
  claim every hour, units in result { units == shoppers_in(day.auctions, hour) }

  prove every number, hour in day.hours {
    hour.summary.chance_units == shoppers_in(day.auctions, number)
  } by {
    hour_has_its_shoppers(day, number)
  }

  var shoppers: [Size; hours_per_day] = [0; hours_per_day]
  for number, hour in day.hours { shoppers[number] = hour.summary.chance_units }
  shoppers
}

spec fn shoppers_over(days: [Day], hour: Int) -> Int {
  days.sum(day => shoppers_in(day.auctions, hour))
}

// The chances of a sale in an hour's auctions, in millionths.
spec fn shoppers_in(auctions: [Auction], hour: Int) -> Int {
  auctions
    .filter(auction => auction.second / seconds_per_hour == hour)
    .sum(auction => auction.sale_chance.units)
}

proof fn hour_has_its_shoppers(day: Day, hour: Int) {
  require 0 <= hour < hours_per_day
  claim day.hours[hour].summary.chance_units == shoppers_in(day.auctions, hour)

  all = day.auctions
  (from, to) =
    (start_of(all, hour * reviews_per_hour), start_of(all, (hour + 1) * reviews_per_hour))
  review_splits(all, hour * reviews_per_hour)
  review_splits(all, (hour + 1) * reviews_per_hour)
  prove all == all[..from] + all[from..to] + all[to..]
  prove all[..from].filter(auction => auction.second / seconds_per_hour == hour) == []
  prove all[to..].filter(auction => auction.second / seconds_per_hour == hour) == []
  prove all[from..to].filter(auction => auction.second / seconds_per_hour == hour) == all[from..to]
}

// The weight of the first periods of some hours. Each period has its hour's weight.
spec fn weight_of(weights: [Size], periods: Int) -> Int {
  hour = (periods / reviews_per_hour).clamp(0, weights.size)
  weights[..hour].sum() * reviews_per_hour
    + (weights.get(hour) else 0) * (periods - hour * reviews_per_hour)
}

// That weight's share of an amount, rounded down.
spec fn share(weights: [Size], periods: Int, amount: Int) -> Int {
  opaque

  claim if amount >= 0 and 0 <= periods <= weights.size * reviews_per_hour { 0 <= result <= amount }
  claim if periods == 0 { result == 0 }
  claim if periods == weights.size * reviews_per_hour and weights.sum() > 0 { result == amount }

  weight_of(weights, periods) * amount / max(weights.sum() * reviews_per_hour, 1)
}

proof fn share_rises(weights: [Size], early: Int, late: Int, amount: Int) {
  require 0 <= early <= late <= weights.size * reviews_per_hour, amount >= 0
  decreases late - early
  claim share(weights, early, amount) <= share(weights, late, amount)

  if early < late {
    share_rises(weights, early, late - 1, amount)
    prove weight_of(weights, late - 1) <= weight_of(weights, late)
  }
}

// The plan shares out the budget less the fee, and the fee falls due as the day ends.
pub spec fn due(plan: Plan, review: Int, merchant: Merchant) -> Int {
  opaque

  claim if review == 0 { result == 0 }
  claim if 0 <= review <= merchant.evening_hour * reviews_per_hour {
    result <= max(merchant.budget - merchant.daily_fee - merchant.reserve, 0)
  }

  budget = merchant.budget - merchant.daily_fee
  shared_out(plan, review, budget, min(merchant.reserve, budget), merchant.evening_hour)
    + fee_by(merchant, review)
}

spec fn auctions_due(plan: Plan, review: Int, allowance: Allowance) -> Int {
  Allowance { whole_day, daytime, evening_hour } = allowance
  shared_out(plan, review, whole_day, whole_day - daytime, evening_hour)
}

// What's due by a review is its share of a budget. But if some of the reserve would then be due
// when the evening starts, the daytime shares the rest of the budget, and the evening the reserve.
spec fn shared_out(
  plan: Plan,
  review: Int,
  budget: Rupiah,
  reserve: Rupiah,
  evening_hour: EveningHour,
) -> Int {
  require reserve <= budget
  claim if 0 <= review <= evening_hour * reviews_per_hour { result <= budget - reserve } by {
    share_rises(plan.weights, review, evening_hour * reviews_per_hour, budget)
  }

  evening = evening_hour * reviews_per_hour
  if share(plan.weights, evening, budget) <= budget - reserve {
    share(plan.weights, review, budget)
  } else if review <= evening {
    share(plan.weights[..evening_hour], review, budget - reserve)
  } else if plan.weights[evening_hour..].any(weight => weight > 0) {
    budget - reserve + share(plan.weights[evening_hour..], review - evening, reserve)
  } else {
    budget - reserve + share(even_weights[evening_hour..], review - evening, reserve)
  }
}

// Until the day ends, no more or less is due than for a shop with no fee to pay.
pub proof fn fee_is_due_last(plan: Plan, review: Int, merchant: Merchant, twin: Merchant) {
  require is_twin(twin, merchant)
  claim due(plan, review, merchant) == due(plan, review, twin) + fee_by(merchant, review)
}

pub spec fn due_in(plan: Plan, hour: Int, merchant: Merchant) -> Int {
  due(plan, (hour + 1) * reviews_per_hour, merchant) - due(plan, hour * reviews_per_hour, merchant)
}

// Returns how much of a budget with no reserve or fee should be spent by a review, rounded down.
pub fn Plan.due_by(self, review: Review, budget: Rupiah) -> Rupiah {
  claim result == share(@weights, review, budget)
  claim result <= budget
  claim if review == 0 { result == 0 }
  claim if review == reviews_per_day { result == budget }

  share_after(@weights, review, budget)
}

// Returns how much the merchant should have spent by a review, rounded down.
pub fn Plan.due_for(self, review: Review, merchant: Merchant) -> Rupiah {
  claim result == due(self, review, merchant)
  claim result <= merchant.budget
  claim if review == 0 { result == 0 }
  claim if review == reviews_per_day { result == merchant.budget }
  claim if review <= merchant.evening_hour * reviews_per_hour {
    result <= max(merchant.budget - merchant.daily_fee - merchant.reserve, 0)
  }

  @due_within(review, Allowance.of(merchant)) + fee_due_by(review, merchant)
}

// The fee is charged as the day ends, and only falls due then. So it never moves a bid or adds to
// the drift, and code that bids can go by the auctions' part of what's due.
const fee_review = reviews_per_day

fn fee_due_by(review: Review, merchant: Merchant) -> Rupiah {
  if review == fee_review { merchant.daily_fee } else { 0 }
}

// Returns how much the auctions should have cost by a review, rounded down.
internal fn Plan.due_within(self, review: Review, allowance: Allowance) -> Rupiah {
  claim result == auctions_due(self, review, allowance)
  claim result <= allowance.whole_day
  claim if review == reviews_per_day { result == allowance.whole_day }

  Allowance { whole_day, daytime, evening_hour } = allowance
  if not @digs_into_reserve(allowance) { return @due_by(review, whole_day) }

  evening = evening_hour * reviews_per_hour
  if review <= evening {
    return share_after(@weights[..evening_hour], review, daytime)
  }

  daytime + share_after(@weights_from(evening_hour), review - evening, allowance.for_evening())
}

// Left as it is, the plan would have some of the reserve due when the evening starts.
fn Plan.digs_into_reserve(self, allowance: Allowance) -> Bool {
  spec at_evening = share(@weights, allowance.evening_hour * reviews_per_hour, allowance.whole_day)

  claim result == (at_evening > allowance.daytime)

  Allowance { whole_day, daytime, evening_hour } = allowance
  allowance.for_evening() > 0 and @due_by(evening_hour * reviews_per_hour, whole_day) > daytime
}

// Returns the weights of the rest of the day, or even ones if those are all 0.
fn Plan.weights_from(self, hour: Size) -> [Size] {
  if @weights[hour..].any(weight => weight > 0) { @weights[hour..] } else { even_weights[hour..] }
}

// Returns the part of an amount that falls to the first periods of some hours, rounded down.
inline fn share_after(weights: [Size], periods: Size, amount: Rupiah) -> Rupiah {
  require periods <= weights.size * reviews_per_hour
  claim result == share(weights, periods, amount)

  var so_far: i128 = 0, whole: i128 = 0
  for hour, weight in weights {
    invariant whole == weights[..hour].sum() * reviews_per_hour
    invariant so_far
      == if hour * reviews_per_hour <= periods { whole } else { weight_of(weights, periods) }

    elapsed = (periods - hour * reviews_per_hour).clamp(0, reviews_per_hour)
    so_far += weight * elapsed
    whole += weight * reviews_per_hour
  }

  Int(so_far * amount / whole)
}

// What's due by each review.
pub type Schedule = [Rupiah; reviews_per_day + 1]

// Returns every review's `due_by`.
pub fn Plan.schedule(self, budget: Rupiah) -> Schedule {
  claim every review in 0..=reviews_per_day { result[review] == share(@weights, review, budget) }

  var schedule: Schedule = [0; reviews_per_day + 1]
  spread(edit schedule, @weights, budget, on_top_of: 0)
  schedule
}

// Returns every review's `due_for`.
pub fn Plan.schedule_for(self, merchant: Merchant) -> Schedule {
  claim every review in 0..=reviews_per_day { result[review] == due(self, review, merchant) }

  var schedule = @schedule_within(Allowance.of(merchant))
  schedule[fee_review] += fee_due_by(fee_review, merchant)
  schedule
}

// Returns every review's `due_within`.
internal fn Plan.schedule_within(self, allowance: Allowance) -> Schedule {
  claim every review in 0..=reviews_per_day {
    result[review] == auctions_due(self, review, allowance)
  }

  Allowance { whole_day, daytime, evening_hour } = allowance
  if not @digs_into_reserve(allowance) { return @schedule(whole_day) }

  (evening, reserve) = (evening_hour * reviews_per_hour, allowance.for_evening())
  var schedule: Schedule = [0; reviews_per_day + 1]
  spread(edit schedule[evening..], @weights_from(evening_hour), reserve, on_top_of: daytime)
  spread(edit schedule[..=evening], @weights[..evening_hour], daytime, on_top_of: 0)
  schedule
}

// Works out `share_after` for each number of periods, with one division for each hour. The fraction
// of a rupiah that each review rounds away is carried to the next.
inline fn spread(edit schedule: [Rupiah], weights: [Size], amount: Rupiah, on_top_of: Rupiah) {
  require schedule.size == weights.size * reviews_per_hour + 1
  claim every review in 0..schedule.size {
    schedule[review] == on_top_of + share(weights, review, amount)
  }

  exact_whole = weights.sum(weight => i128(weight)) * reviews_per_hour

  // What's carried can be nearly twice the whole, and has to fit in an Int.
  if exact_whole > Int.max_value() / 2 {
    for review, edit each in schedule { each = on_top_of + share_after(weights, review, amount) }
    return
  }

  whole = Int(exact_whole)
  var so_far = 0, carried = 0
  schedule[0] = on_top_of
  for hour, weight in weights {
    invariant 0 <= carried < max(whole, 1)
    invariant so_far * whole + carried == weights[..hour].sum() * reviews_per_hour * amount
    invariant every review in 0..=hour * reviews_per_hour {
      schedule[review] == on_top_of + share(weights, review, amount)
    }

    weighted = i128(weight) * amount
    each_review = Int(weighted / whole)
    fraction = Int(weighted - i128(each_review) * whole)
    for period in 0..reviews_per_hour {
      invariant 0 <= carried < whole
      invariant so_far * whole + carried
        == (weights[..hour].sum() * reviews_per_hour + weight * period) * amount
      invariant every review in 0..=hour * reviews_per_hour + period {
        schedule[review] == on_top_of + share(weights, review, amount)
      }

      carried += fraction
      carries = Int(carried >= whole)
      carried -= whole & -carries
      so_far += each_review + carries
      spec next = hour * reviews_per_hour + period + 1
      prove weight_of(weights, next)
        == weights[..hour].sum() * reviews_per_hour + weight * (period + 1)
      prove so_far * whole + carried == weight_of(weights, next) * amount
      prove so_far == share(weights, next, amount) by { unfold share(weights, next, amount) }
      schedule[hour * reviews_per_hour + period + 1] = on_top_of + so_far
    }
  }
}

// Returns how much of a budget with no reserve or fee falls due in each hour.
pub fn Plan.by_hour(self, budget: Rupiah) -> [Rupiah; hours_per_day] {
  claim every hour, amount in result {
    amount
      == share(@weights, (hour + 1) * reviews_per_hour, budget)
        - share(@weights, hour * reviews_per_hour, budget)
  }

  each_hour(review => @due_by(review, budget))
}

// Returns how much of the merchant's budget falls due in each hour.
pub fn Plan.by_hour_for(self, merchant: Merchant) -> [Rupiah; hours_per_day] {
  claim every hour, amount in result { amount == due_in(self, hour, merchant) }

  each_hour(review => @due_for(review, merchant))
}

// Returns how much more is due as each hour ends than as it starts.
inline fn each_hour(due_at: fn(Review) -> Rupiah) -> [Rupiah; hours_per_day] {
  var amounts: [Rupiah; hours_per_day] = [0; hours_per_day]
  for hour in 0..hours_per_day {
    start = hour * reviews_per_hour
    amounts[hour] = due_at(start + reviews_per_hour) - due_at(start)
  }

  amounts
}

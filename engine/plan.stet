// How a merchant means to spread the budget over the day.

import ./market { Auction, Day, Rupiah, hours_per_day, seconds_per_hour }
import ./rules { review_splits, start_of }

// Spending is compared with the plan every five minutes, starting at midnight.
pub const reviews_per_hour = 12
pub const reviews_per_day = hours_per_day * reviews_per_hour
pub const seconds_per_review = seconds_per_hour / reviews_per_hour

// Review 0 is at the start of the day, and the last one is at its end.
pub type Review = Int where 0 <= it <= reviews_per_day

// Each hour gets a share of the budget in proportion to its weight, and spreads it evenly.
pub data Plan { weights: [Size; hours_per_day] } where weights.any(weight => weight > 0)

// Plans the same spending in every hour.
pub fn Plan.even() -> Plan { Plan { weights: [1; hours_per_day] } }

// Plans to spend as the day's likely sales arrive, or evenly if it has no chance of any.
pub fn Plan.following_shoppers(day: Day) -> Plan {
  spec has_shoppers = any hour in 0..hours_per_day { shoppers_in(day.auctions, hour) > 0 }

  claim every hour, weight in result.weights {
    weight == if has_shoppers { shoppers_in(day.auctions, hour) } else { 1 }
  }

  prove every number, hour in day.hours {
    hour.summary.chance_units == shoppers_in(day.auctions, number)
  } by {
    hour_has_its_shoppers(day, number)
  }

  var weights: [Size; hours_per_day] = [0; hours_per_day]
  for number, hour in day.hours { weights[number] = hour.summary.chance_units }
  if weights.any(weight => weight > 0) { Plan { weights } } else { Plan.even() }
}

// The chances of a sale in an hour's auctions, in millionths.
spec fn shoppers_in(auctions: [Auction], hour: Int) -> Int {
  auctions
    .filter(auction => auction.second / seconds_per_hour == hour)
    .sum(auction => auction.sale_chance.units)
}

proof fn hour_has_its_shoppers(day: Day, hour: Int) {
  require 0 <= hour < hours_per_day
  claim day.hours[hour].summary.chance_units == shoppers_in(day.auctions, hour)

  all = day.auctions
  (from, to) =
    (start_of(all, hour * reviews_per_hour), start_of(all, (hour + 1) * reviews_per_hour))
  review_splits(all, hour * reviews_per_hour)
  review_splits(all, (hour + 1) * reviews_per_hour)
  prove all == all[..from] + all[from..to] + all[to..]
  prove all[..from].filter(auction => auction.second / seconds_per_hour == hour) == []
  prove all[to..].filter(auction => auction.second / seconds_per_hour == hour) == []
  prove all[from..to].filter(auction => auction.second / seconds_per_hour == hour) == all[from..to]
}

// The weight of the periods before a review. Each period has its hour's weight.
spec fn Plan.weight_before(self, review: Int) -> Int {
  hour = (review / reviews_per_hour).clamp(0, hours_per_day - 1)
  @weights[..hour].sum() * reviews_per_hour + @weights[hour] * (review - hour * reviews_per_hour)
}

// What's due by a review is that weight's share of the budget, rounded down.
pub spec fn due(plan: Plan, review: Int, budget: Int) -> Int {
  opaque

  plan.weight_before(review) * budget / max(plan.weights.sum() * reviews_per_hour, 1)
}

pub spec fn due_in(plan: Plan, hour: Int, budget: Int) -> Int {
  due(plan, (hour + 1) * reviews_per_hour, budget) - due(plan, hour * reviews_per_hour, budget)
}

// Returns how much of the budget should be spent by a review, rounded down.
pub fn Plan.due_by(self, review: Review, budget: Rupiah) -> Rupiah {
  claim result == due(self, review, budget)
  claim result <= budget
  claim if review == 0 { result == 0 }
  claim if review == reviews_per_day { result == budget }

  var so_far: i128 = 0, whole: i128 = 0
  for hour, weight in @weights {
    invariant whole == @weights[..hour].sum() * reviews_per_hour
    invariant so_far
      == if hour * reviews_per_hour <= review { whole } else { @weight_before(review) }

    elapsed = (review - hour * reviews_per_hour).clamp(0, reviews_per_hour)
    so_far += weight * elapsed
    whole += weight * reviews_per_hour
  }

  Int(so_far * budget / whole)
}

// What's due by each review.
pub type Schedule = [Rupiah; reviews_per_day + 1]

// Returns every review's `due_by`, with one division for each hour. The fraction of a rupiah that
// each review rounds away is carried to the next.
pub fn Plan.schedule(self, budget: Rupiah) -> Schedule {
  claim every review in 0..=reviews_per_day { result[review] == due(self, review, budget) }

  var schedule: Schedule = [0; reviews_per_day + 1]
  exact_whole = @weights.sum(weight => i128(weight)) * reviews_per_hour

  // What's carried can be nearly twice the whole, and has to fit in an Int.
  if exact_whole > Int.max_value() / 2 {
    for review, edit amount in schedule { amount = @due_by(review, budget) }
    return schedule
  }

  whole = Int(exact_whole)
  var so_far = 0, carried = 0
  for hour, weight in @weights {
    invariant 0 <= carried < whole
    invariant so_far * whole + carried == @weights[..hour].sum() * reviews_per_hour * budget
    invariant every review in 0..=hour * reviews_per_hour {
      schedule[review] == due(self, review, budget)
    }

    share = i128(weight) * budget
    each_review = Int(share / whole)
    fraction = Int(share - i128(each_review) * whole)
    for period in 0..reviews_per_hour {
      invariant 0 <= carried < whole
      invariant so_far * whole + carried
        == (@weights[..hour].sum() * reviews_per_hour + weight * period) * budget
      invariant every review in 0..=hour * reviews_per_hour + period {
        schedule[review] == due(self, review, budget)
      }

      carried += fraction
      carries = Int(carried >= whole)
      carried -= whole & -carries
      so_far += each_review + carries
      spec next = hour * reviews_per_hour + period + 1
      prove @weight_before(next)
        == @weights[..hour].sum() * reviews_per_hour + weight * (period + 1)
      prove so_far * whole + carried == @weight_before(next) * budget
      prove so_far == due(self, next, budget) by { unfold due(self, next, budget) }
      schedule[hour * reviews_per_hour + period + 1] = so_far
    }
  }

  schedule
}

// Returns how much of the budget falls due in each hour.
pub fn Plan.by_hour(self, budget: Rupiah) -> [Rupiah; hours_per_day] {
  claim every hour, amount in result { amount == due_in(self, hour, budget) }

  var amounts: [Rupiah; hours_per_day] = [0; hours_per_day]
  for hour in 0..hours_per_day {
    start = hour * reviews_per_hour
    amounts[hour] = @due_by(start + reviews_per_hour, budget) - @due_by(start, budget)
  }

  amounts
}

// What a replay is given: a day of auctions, and the merchant who bids in them.

import csv
import cpu/simd512
import ./hour { Hour, hours_of, quiet_limit }
import ./ordering { has_same_seconds, in_time_order }

pub const hours_per_day = 24
pub const seconds_per_hour = 3600

// A number of sales that can be expected. It's kept in millionths and not as a float, so that every
// sum is exact, and the same in whatever order it's added up.
pub type Sales = Decimal(6)
pub const units_per_sale = 1_000_000
pub type Chance = Sales where 0 <= it <= 1

// The limit is the largest power of ten whose product with a Chance's units fits in 64 bits.
pub type Rupiah = Int where 0 <= it <= 1_000_000_000_000
pub type SecondOfDay = Int where 0 <= it < hours_per_day * seconds_per_hour

pub data Auction {
  second: SecondOfDay,  // Since midnight, by the shop's clock.
  price: Rupiah,        // The highest competing bid, which is what winning costs.
  sale_chance: Chance,  // How likely the ad is to sell one item, such as 0.025.
}

pub Auction is csv.Csv

pub fn Auction.hour(self) -> Int { @second / seconds_per_hour }

// Both the evening and the daytime before it have at least an hour.
pub type EveningHour = Int where 1 <= it < hours_per_day
const usual_evening_hour = 18

pub data Merchant {
  budget: Rupiah,
  profit_per_item: Rupiah,
  reserve: Rupiah = 0,                             // It's kept for the evening's auctions.
  evening_hour: EveningHour = usual_evening_hour,  // When the evening starts.
  daily_fee: Rupiah = 0,                           // It's paid from the budget as each day ends.
} where fits_or_panics(budget, reserve, daily_fee), reserve <= budget, daily_fee <= budget

// A `where` that's false doesn't say which of its conditions failed, so this comes first and does.
fn fits_or_panics(budget: Rupiah, reserve: Rupiah, daily_fee: Rupiah) -> Bool {
  if reserve > budget { panic("the reserve is above the budget") }
  if daily_fee > budget { panic("the daily fee is above the budget") }
  true
}

// Which of a shop's figures is out of range.
pub type Refusal = budget | profit_per_item | reserve | evening_hour | daily_fee

pub Refusal is Shown {
  fn text(self) -> LogLine {
    match self {
      :budget => "the budget is negative, or above a trillion rupiah"
      :profit_per_item => "the profit per item is negative, or above a trillion rupiah"
      :reserve => "the reserve is negative, or above the budget"
      :evening_hour => "the evening hour isn't from 1 to 23"
      :daily_fee => "the daily fee is negative, or above the budget"
    }
  }
}

// Makes a merchant from any whole numbers, or fails for the first one that's out of range.
pub fn Merchant.from_figures(
  budget: Int,
  profit_per_item: Int,
  reserve: Int = 0,
  evening_hour: Int = usual_evening_hour,
  daily_fee: Int = 0,
) -> Merchant fails Refusal {
  claim never panics
  claim if not (0 <= budget <= 1_000_000_000_000) {
    fails :budget
  } else if not (0 <= profit_per_item <= 1_000_000_000_000) {
    fails :profit_per_item
  } else if not (0 <= reserve <= budget) {
    fails :reserve
  } else if not (1 <= evening_hour <= 23) {
    fails :evening_hour
  } else if not (0 <= daily_fee <= budget) {
    fails :daily_fee
  } else {
    succeeds and result == Merchant { budget, profit_per_item, reserve, evening_hour, daily_fee }
  }

  if Rupiah.of(budget) is none { fail :budget }
  if Rupiah.of(profit_per_item) is none { fail :profit_per_item }
  if reserve < 0 or reserve > budget { fail :reserve }
  if EveningHour.of(evening_hour) is none { fail :evening_hour }
  if daily_fee < 0 or daily_fee > budget { fail :daily_fee }
  Merchant { budget, profit_per_item, reserve, evening_hour, daily_fee }
}

// Returns the profit on the sales, less what the ads cost. It's rounded down to a whole rupiah, so
// the smallest loss still shows as one.
pub fn Merchant.expected_profit(self, sales: Sales, spent: Int) -> i128 {
  claim 0 <= sales.units * @profit_per_item - (result + spent) * units_per_sale < units_per_sale

  (i128(sales.units) * @profit_per_item).floor_div(units_per_sale) - spent
}

// One day's auctions, in the order that they were held.
pub type Day {
  pub readonly auctions: List<Auction>,
  internal readonly hours: List<Hour>,  // They're worked out once, for every merchant who asks.
  most_quiet: Size,
} where is_in_order(auctions), hours.size == hours_per_day
  claim @hours == hours_of(@auctions, @most_quiet)
  claim every number, hour in @hours { hour.is_part_of(@auctions, number) }

Day is Equal

// Takes a log in any order. Auctions in the same second stay in the log's order.
pub fn Day.new(take log: List<Auction>) -> Day {
  claim is_permutation(result.auctions, old log) and has_same_seconds(result.auctions, old log)

  Day.with_limit(log, quiet_limit)
}

// Tests lower the limit on a quiet hour, so that a small day is replayed as a large one is.
internal fn Day.with_limit(take log: List<Auction>, most_quiet: Size) -> Day {
  require most_quiet <= quiet_limit
  claim is_permutation(result.auctions, old log) and has_same_seconds(result.auctions, old log)

  auctions = if is_in_order(log) { log } else { in_time_order(log) }
  Day { hours: hours_of(auctions, most_quiet), auctions, most_quiet }
}

// Each block is compared in vectors, with no early way out.
simd fn is_in_order(auctions: [Auction]) -> Bool {
  claim result == every i in 1..auctions.size { auctions[i - 1].second <= auctions[i].second }

  simd512.enable()
  for start in 1..auctions.size by 256 {
    var out_of_order = 0
    for i in start..min(start + 256, auctions.size) {
      out_of_order += Int(auctions[i - 1].second > auctions[i].second)
    }

    if out_of_order > 0 { return false }
  }

  true
}

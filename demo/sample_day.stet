// Makes up a day on a marketplace. Rivals bid most in the morning, while their budgets are fresh,
// and the shoppers who are likeliest to buy come in the evening.

import pacing { Auction, Sales }
import random

table PartOfDay | traffic: F64 | usual_price: F64 | usual_chance: F64 {
  night         | 0.2          | 500.0            | 0.012
  morning       | 1.0          | 700.0            | 0.018
  afternoon     | 1.1          | 620.0            | 0.020
  evening       | 1.7          | 560.0            | 0.028
}

table part_of_day(hour: Int) -> PartOfDay {
  6..=11  => :morning
  12..=17 => :afternoon
  18..=22 => :evening
  else    => :night
}

// Returns the same log each time, in the order that its auctions were held.
pub fn auctions(count: Size) -> List<Auction> {
  var rng = random.new(2027)
  traffic = List.filled_by(24, hour => part_of_day(hour).traffic)

  var log = List<Auction>()
  for _ in 0..count {
    hour = rng.weighted(traffic) else panic("every hour has traffic")
    part = part_of_day(hour)
    price = vary(edit rng, part.usual_price).round().to_int() else panic("a price is small")
    chance = Sales.from_float(vary(edit rng, part.usual_chance), :down) else panic("it's small")
    log.push(Auction { second: hour * 3600 + rng.below(3600), price, sale_chance: chance })
  }

  log.sort_by_int(auction => auction.second)
  log
}

// Returns between a third of the usual amount and three times it, and most often about the same.
fn vary(edit rng: random.Rng, usual: F64) -> F64 { usual * F64(3).pow(rng.float() - rng.float()) }

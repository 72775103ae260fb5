// A bidding strategy, and the rules by which it bids.
//
// A strategy keeps a bid per sale, which is what it would pay for a sale that's certain. Its bid in
// an auction is that times the auction's chance of a sale.

import ./market { Chance, Rupiah, units_per_sale }
import ./plan { Plan }
import ./rules { reviewed }

pub data Strategy {
  plan: Plan,
  opening_bid: Rupiah,  // The bid per sale at midnight.
  highest_bid: Rupiah,  // The bid per sale is never raised above this.
  step: Rupiah,         // How far one review moves the bid per sale. With 0, it stays put all day.
} where opening_bid <= highest_bid

// Returns the bid per sale after a review, which compares what's been spent with what was due.
pub fn Strategy.reviewed_bid(self, bid_per_sale: Rupiah, spent: Rupiah, due: Rupiah) -> Rupiah {
  require bid_per_sale <= @highest_bid
  claim result == reviewed(bid_per_sale, @step, @highest_bid, behind: due - spent)
  claim result <= @highest_bid and (result - bid_per_sale).abs() <= @step
  claim (result > bid_per_sale) == (spent < due and @step > 0 and bid_per_sale < @highest_bid)
  claim (result < bid_per_sale) == (spent > due and @step > 0 and bid_per_sale > 0)

  if spent < due { return min(bid_per_sale + @step, @highest_bid) }
  if spent > due { return max(bid_per_sale - @step, 0) }
  bid_per_sale
}

// Returns what a bid per sale comes to in one auction, rounded down.
pub fn bid_for(bid_per_sale: Rupiah, sale_chance: Chance) -> Rupiah {
  claim 0 <= bid_per_sale * sale_chance.units - result * units_per_sale < units_per_sale

  bid_per_sale * sale_chance.units / units_per_sale
}

// What a merchant's auctions may spend, and when. Code that bids or plans asks this, and never
// works the fee and the reserve out for itself.

import ./market { EveningHour, Merchant, Rupiah }

pub data Allowance {
  whole_day: Rupiah,  // What the auctions may cost in all, so that the fee can still be paid.
  daytime: Rupiah,    // What they may cost before the evening, so that the reserve is left too.
  evening_hour: EveningHour,
} where daytime <= whole_day

pub fn Allowance.of(merchant: Merchant) -> Allowance {
  whole_day = merchant.budget - merchant.daily_fee
  daytime = max(whole_day - merchant.reserve, 0)
  Allowance { whole_day, daytime, evening_hour: merchant.evening_hour }
}

// Returns what has to wait for the evening. It's the reserve, or all that the fee leaves if that's
// less.
pub fn Allowance.for_evening(self) -> Rupiah { @whole_day - @daytime }

// Returns how much of the allowance can't be spent yet, during an hour.
pub fn Allowance.locked_in(self, hour: Int) -> Rupiah {
  if hour < @evening_hour { @for_evening() } else { 0 }
}

// Returns the most that the auctions since midnight may have cost, during an hour. What may be
// spent now is this, less what they have cost.
pub fn Allowance.limit_in(self, hour: Int) -> Rupiah { @whole_day - @locked_in(hour) }

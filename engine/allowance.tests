fn limit_and_locked(reserve: Rupiah, daily_fee: Rupiah, hour: Int) -> (Int, Int) {
  allowance = Allowance.of(Merchant { budget: 3000, profit_per_item: 0, reserve, daily_fee })
  (allowance.limit_in(hour), allowance.locked_in(hour))
}

test limit_and_locked {
  0, 0, 0        => (3000, 0)
  0, 1000, 0     => (2000, 0)
  1500, 1000, 17 => (500, 1500)
  1500, 1000, 18 => (2000, 0)
  2500, 1000, 17 => (0, 2000)
  2500, 1000, 23 => (2000, 0)
}

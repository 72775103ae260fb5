import ./market { Auction }

test "an even plan spends at one pace all day" {
  expect [0, 1, 12, 144, 288].map(review => Plan.even().due_by(review, 288_000))
    == [0, 1000, 12_000, 144_000, 288_000]
}

test "a plan that follows shoppers keeps the budget for the hours when they buy" {
  plan = Plan.following_shoppers(Day.new([
    Auction { second: 9 * 3600, price: 700, sale_chance: 0.01 },
    Auction { second: 20 * 3600, price: 100, sale_chance: 0.02 },
    Auction { second: 21 * 3600 - 1, price: 100, sale_chance: 0.01 },
  ]))

  expect plan.due_by(9 * 12, 1000) == 0
  expect plan.due_by(9 * 12 + 6, 1000) == 125
  expect plan.due_by(20 * 12, 1000) == 250
  expect plan.due_by(20 * 12 + 1, 1000) == 312  // Rounded down from 312.5.
  expect plan.due_by(21 * 12, 1000) == 1000
}

test "a day with no chance of a sale gets an even plan" {
  expect Plan.following_shoppers(Day.new([])) == Plan.even()
  expect Plan.following_shoppers(Day.new([Auction { second: 0, price: 5, sale_chance: 0 }]))
    == Plan.even()
}

test "the largest weights and budget don't overflow" {
  expect Plan { weights: [1 << 56; 24] }.due_by(144, 1_000_000_000_000) == 500_000_000_000
}

test "what's due never falls" (plan: Plan, budget: Rupiah) {
  expect List.filled_by(289, review => plan.due_by(review, budget)).is_sorted()
}

test "the hours share out the whole budget" (plan: Plan, budget: Rupiah) {
  expect plan.by_hour(budget).sum() == budget
}

test "a schedule has what's due by each review" (plan: Plan, budget: Rupiah) {
  expect plan.schedule(budget).list() == List.filled_by(289, review => plan.due_by(review, budget))
}

test "a schedule is exact for weights on either side of what 64 bits can carry" {
  limit = Int.max_value() / 2 / (24 * 12)
  var plan = Plan { weights: [each(limit, limit + 1, 1 << 56); 24] }
  plan.weights[7] -= 1
  budget = each(1, 999_999_999_989, 1_000_000_000_000)
  expect plan.schedule(budget).list() == List.filled_by(289, review => plan.due_by(review, budget))
}

test "with a reserve, what's due never falls, and none of the reserve is due before the evening" (
  plan: Plan,
  merchant: Merchant,
) {
  amounts = List.filled_by(289, review => plan.due_for(review, merchant))
  expect amounts.is_sorted() and amounts == plan.schedule_for(merchant).list()
  expect amounts[merchant.evening_hour * 12]
    <= max(merchant.budget - merchant.daily_fee - merchant.reserve, 0)
  expect plan.by_hour_for(merchant).sum() == merchant.budget
}

test "a plan that's over by only a fraction of a rupiah stays as it is" {
  // Rp 7.5 would be due at 18:00.
  merchant = Merchant { budget: 10, profit_per_item: 0, reserve: 3 }
  expect Plan.even().schedule_for(merchant) == Plan.even().schedule(10)
}

test "the daytime and the evening are exact for the largest weights and budget" {
  plan = Plan { weights: [1 << 56; 24] }
  merchant = Merchant { budget: 1_000_000_000_000, profit_per_item: 0, reserve: 600_000_000_000 }
  schedule = plan.schedule_for(merchant)
  expect (schedule[9 * 12], schedule[21 * 12]) == (200_000_000_000, 700_000_000_000)
  expect schedule.list() == List.filled_by(289, review => plan.due_for(review, merchant))
}

test "a fee is only due at the last review" {
  (review, amount) = each((144, 1200), (287, 2391), (288, 4800))
  merchant = Merchant { budget: 4800, profit_per_item: 50_000, daily_fee: 2400 }
  expect Plan.even().due_for(review, merchant) == amount
  expect Plan.even().schedule_for(merchant)[review] == amount
}

test "a plain budget is all shared out by the plan" {
  (review, amount) = each((144, 2400), (287, 4783), (288, 4800))
  expect Plan.even().due_by(review, 4800) == amount and Plan.even().schedule(4800)[review] == amount
  expect Plan.even().by_hour(4800) == [200; 24]
}

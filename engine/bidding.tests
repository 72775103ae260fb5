import ./market { SecondOfDay }
import ./plan { Plan }

// With one chance in ten, the bid in an auction is a tenth of the bid per sale.
fn at(second: SecondOfDay, price: Rupiah) -> Auction { Auction { second, price, sale_chance: 0.1 } }

fn with_budget(budget: Rupiah) -> Merchant { Merchant { budget, profit_per_item: 0 } }

fn from_5000(step: Rupiah) -> Strategy {
  Strategy { plan: Plan.even(), opening_bid: 5000, highest_bid: 8000, step }
}

test "a bid that reaches the competing price wins, and pays that price" {
  day = Day.new([at(0, 200), at(1, 500), at(2, 501)])
  expect decisions(day, with_budget(10_000), from_5000(step: 0)) == [
    Decision { bid: 500, outcome: :won(200) },
    Decision { bid: 500, outcome: :won(500) },
    Decision { bid: 500, outcome: :missed(:held_back) },
  ]
}

test "the last rupiah can be spent, and not one more" {
  day = Day.new([at(0, 400), at(1, 301), at(2, 300), at(3, 1), at(4, 0)])
  expect decisions(day, with_budget(700), from_5000(step: 0)) == [
    Decision { bid: 500, outcome: :won(400) },
    Decision { bid: 300, outcome: :missed(:out_of_budget) },
    Decision { bid: 300, outcome: :won(300) },
    Decision { bid: 0, outcome: :missed(:out_of_budget) },
    Decision { bid: 0, outcome: :won(0) },
  ]
}

fn outcome_with(budget: Rupiah, price: Rupiah) -> Outcome {
  decisions(Day.new([at(0, price)]), with_budget(budget), from_5000(step: 0))[0].outcome
}

test outcome_with {
  900, 801 => :missed(:too_expensive)
  100, 801 => :missed(:too_expensive)
  799, 800 => :missed(:out_of_budget)
  800, 800 => :missed(:held_back)
}

test "the bid rises at each review while spending is behind, even with no auctions between" {
  day = Day.new([at(299, 9999), at(300, 9999), at(900, 9999), at(86_399, 9999)])
  bids = decisions(day, with_budget(288_000), from_5000(step: 100)).map(decision => decision.bid)
  expect bids == [500, 510, 530, 800]
}

test "the bid falls while spending is ahead, and holds when it's on plan" {
  // Rp 100 falls due at each review, so the first auction is paid off at the third.
  day = Day.new([at(0, 300), at(300, 9999), at(600, 9999), at(900, 9999), at(1200, 9999)])
  bids = decisions(day, with_budget(28_800), from_5000(step: 100)).map(decision => decision.bid)
  expect bids == [500, 490, 480, 480, 490]
}

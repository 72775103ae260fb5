// Turns a plan into what a lane compares its money with. A lane counts down what it may spend, so
// it's behind plan when it has more left than its target.

import ./allowance { Allowance }
import ./market { Merchant }
import ./plan { Plan, due, reviews_per_day, reviews_per_hour }
import ./rules { fee_by, limit_at }

// How much a plan means a lane to have left at each review.
pub type Targets = [i32; reviews_per_day + 1]

pub spec fn are_targets(targets: Targets, plan: Plan, merchant: Merchant) -> Bool {
  every review, target in targets {
    target == limit_at(merchant, review) + fee_by(merchant, review) - due(plan, review, merchant)
  }
}

pub fn targets_of(plan: Plan, merchant: Merchant) -> Targets {
  claim are_targets(result, plan, merchant)

  allowance = Allowance.of(merchant)
  var targets: Targets = [0; reviews_per_day + 1]
  for review, amount in plan.schedule_within(allowance) {
    targets[review] = i32(allowance.limit_in(review / reviews_per_hour) - amount)
  }

  targets
}

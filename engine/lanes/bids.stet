// The steps that every kind of hour shares: reviewing the lanes' bids, and bidding in one auction.

part of lanes

type TargetRow = [i32; lanes]

// Returns each lane's target at each of the hour's reviews. It takes a pass for each different
// plan.
inline fn Group.targets_in(self, hour: Size, targets: [Targets]) -> [TargetRow; reviews_per_hour] {
  claim every k in 0..lanes {
    if @is_running(k) { has_targets(result, k, @plan[k], hour, targets) }
  }

  var rows: [TargetRow; reviews_per_hour] = [[0; lanes]; reviews_per_hour], waiting = @running
  while waiting != 0 {
    // The lanes that are no longer waiting have their targets.
    invariant every k in 0..lanes {
      if @is_running(k) and not has_bit32(waiting, k) {
        has_targets(rows, k, @plan[k], hour, targets)
      }
    }

    spec before = rows
    plan = @plan[waiting.trailing_zeros()]
    own = targets[plan][hour * reviews_per_hour..(hour + 1) * reviews_per_hour]
    for period in 0..reviews_per_hour {
      invariant every p in 0..reviews_per_hour {
        every k in 0..lanes {
          rows[p][k] == if p < period and @plan[k] == plan { own[p] } else { before[p][k] }
        }
      }

      target = own[period]
      for k in 0..lanes {
        invariant every p in 0..reviews_per_hour {
          every j in 0..lanes {
            rows[p][j]
              == if (p < period or (p == period and j < k)) and @plan[j] == plan {
                own[p]
              } else {
                before[p][j]
              }
          }
        }

        rows[period][k] = if @plan[k] == plan { target } else { rows[period][k] }
      }
    }

    waiting &= masks.bitmask_x32(k => @plan[k] != plan)
  }

  rows
}

inline fn Group.review(self, edit bid: Row, left: Row, target: TargetRow) {
  // A lane with more left than its target is behind plan.
  claim every k in 0..lanes {
    if old bid[k] <= @highest_bid[k] {
      (bid[k] <= old bid[k] or left[k] > target[k])
        and (bid[k] >= old bid[k] or left[k] < target[k])
    }
  }

  claim every k in 0..lanes {
    bid[k] == reviewed(old bid[k], @step[k], @highest_bid[k], behind: left[k] - target[k])
  }

  for k in 0..lanes {
    // The limit comes before the step, so that their sum fits in the lane.
    raised = min(bid[k], @highest_bid[k] - @step[k]) + @step[k]
    lowered = max(bid[k] - @step[k], 0)
    bid[k] = if left[k] > target[k] {
      raised
    } else if left[k] < target[k] {
      lowered
    } else {
      bid[k]
    }
  }
}

// Has every lane bid in one auction. No more than `quiet_limit` auctions go into `gained`, so it
// can't wrap.
inline fn bid_on(
  lot: Lot,
  losing_bid: Amount,
  bid: Row,
  edit left: Row,
  edit gained: [u32; lanes],
) {
  claim every k in 0..lanes {
    (left[k], gained[k]) == after_lot(lot, losing_bid, bid[k], old left[k], old gained[k])
  }

  for k in 0..lanes {
    wins = (bid[k] > losing_bid) & (left[k] >= lot.price)
    left[k] = if wins { left[k] - lot.price } else { left[k] }
    gained[k] = if wins { gained[k] +% lot.chance_units } else { gained[k] }
  }
}

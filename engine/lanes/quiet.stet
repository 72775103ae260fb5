// Runs a quiet hour, which has few enough auctions to visit.

part of lanes

// Visits each auction that some lane might win.
simd fn Group.run_quiet(
  edit self,
  hour: Hour,
  auctions: ProofOnly<List<Auction>>,
  hour_of_day: Size,
  targets: [Targets],
) {
  spec course = Course { auctions, hour, hour_of_day, targets }

  proved require hour.describes(auctions) and hour.ladders.is_empty()
  proved require every k in 0..lanes {
    if @is_running(k) { @bid[k] <= @highest_bid[k] }
  }

  claim course.is_run(old self, self)

  simd512.enable()
  planned = @targets_in(hour_of_day, targets)

  // This is for the whole hour, so that which auctions to visit never waits for the lanes.
  top_bid = @top_bid_in(hour)
  marks = Marks.of(hour, top_bid)

  var bid = @bid, left = @left, gained = [u32(0); lanes]
  for period in 0..reviews_per_hour {
    invariant every k in 0..lanes {
      if @is_running(k) {
        course.after(@lane(k), period) == Lane {
          ..@lane(k),
          bid: bid[k],
          left: left[k],
          sales_units: @sales_units[k] + gained[k],
        } and gained[k] <= hour.period_starts[period] * units_per_sale
      }
    }

    @review(edit bid, left, planned[period])
    end = hour.period_starts[period + 1]
    spec sale = Sale {
      auctions,
      from: hour.period_starts[period],
      end,
      running: @running,
      bid,
      left,
      gained,
    }

    prove sale.is_screened_by(top_bid)
    for block in hour.period_starts[period]..end by block_size {
      // Each lane has bought what it would of the period's earlier blocks.
      invariant sale.is_at(min(block, end), left, gained)

      lots = hour.lots[block..block + block_size]
      losing_bids = hour.losing_bids[block..block + block_size]
      mask = marks.reached(block, end)
      prove is_mask(mask, hour.losing_bids, top_bid, block, end)
      spec var next = block
      each_bit(mask, at => {
        invariant block <= next and none_reached(auctions, next, min(block + at, end), top_bid)

        // Each lane has bought what it would of the auctions before `next`.
        invariant sale.is_at(next, left, gained)

        proof sale_skips(sale, top_bid, next, block + at, left, gained)
        spec was = (left, gained)
        bid_on(lots[at], losing_bids[at], bid, edit left, edit gained)
        proof sale_moves(sale, block + at, lots[at], was.0, was.1, left, gained)
        spec next = block + at + 1
      })

      proof sale_skips(sale, top_bid, next, min(block + block_size, end), left, gained)
    }
  }

  (@bid, @left) = (bid, left)
  for k in 0..lanes { @sales_units[k] += Int(gained[k]) + hour.summary.free_units }
}

// Returns the most that a lane with money to spend could bid per sale during the hour.
inline fn Group.top_bid_in(self, hour: Hour) -> Amount {
  claim every k in 0..lanes {
    if @is_running(k) and @left[k] >= hour.summary.cheapest {
      result >= min(@bid[k] + @step[k] * reviews_per_hour, @highest_bid[k])
    }
  }

  var top = 0
  for k in 0..lanes {
    reach = min(Int(@bid[k]) + Int(@step[k]) * reviews_per_hour, Int(@highest_bid[k]))
    can_buy = ((@running >> k) & 1 == 1) & (Int(@left[k]) >= hour.summary.cheapest)
    top = max(top, if can_buy { reach } else { 0 })
  }

  i32(top)
}

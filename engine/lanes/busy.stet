// Runs a busy hour, which has a ladder of running totals for each period.

part of lanes

// Looks up what each lane wins in a period, and only visits auctions for those that run short.
simd fn Group.run_busy(
  edit self,
  hour: Hour,
  auctions: [Auction],
  hour_of_day: Size,
  targets: [Targets],
) {
  spec course = Course { auctions, hour, hour_of_day, targets }

  proved require hour.describes(auctions) and not hour.ladders.is_empty()
  claim course.is_run(old self, self)

  simd512.enable()
  planned = @targets_in(hour_of_day, targets)
  for period, ladder in hour.ladders {
    invariant every k in 0..lanes {
      if @is_running(k) { @lane(k) == course.after((old self).lane(k), period) }
    }

    var bid = @bid
    @review(edit bid, @left, planned[period])
    @bid = bid

    prove every k in 0..lanes {
      if @is_running(k) { @bid[k] == course.after((old self).lane(k), period + 1).bid }
    }

    spec (from, end) = (hour.period_starts[period], hour.period_starts[period + 1])
    spec before = self
    short = @look_up(ladder, proof_only(auctions), proof_only(from), proof_only(end))
    if short != 0 { @run_short(short, hour, auctions, period) }
    prove has_bought(before, self, @running, auctions, from, end)
  }

  for k in 0..lanes { @sales_units[k] += hour.summary.free_units }
}

// Runs a period for the lanes that can pay for all that they reach, or for none of the ladder.
// Returns a bit for each of the others.
inline fn Group.look_up(
  edit self,
  ladder: Ladder,
  auctions: ProofOnly<List<Auction>>,
  from: ProofOnly<Size>,
  end: ProofOnly<Size>,
) -> u32 {
  proved require from <= end <= auctions.size and ladder.describes(auctions[from..end])
  claim result & ~@running == 0
  claim has_bought(old self, self, @running & ~result, auctions, from, end)

  var short: u32 = 0
  funded = @running & masks.bitmask_x32(k => Int(@left[k]) >= ladder.cheapest)
  each_bit(funded, lane => {
    invariant every k in 0..lanes {
      if has_bit32(short, k) { k < lane and has_bit32(funded, k) }
    }

    invariant every k in 0..lanes {
      has_paid(
        old self,
        self,
        k,
        if k < lane and has_bit32(funded, k) and not has_bit32(short, k) {
          (old self).haul(k, auctions, from, end)
        } else {
          Totals {}
        },
      )
    }

    proof answers(ladder, auctions[from..end], @bid[lane])
    if ladder.total_within(ladder.count_reached(@bid[lane]), @left[lane]) is some(total) {
      proof all_affordable(auctions, from, end, terms_of(@bid[lane], @left[lane]), 0)
      @left[lane] -= i32(total.price)
      @sales_units[lane] += total.chance_units
    } else {
      short |= u32(1) << lane
    }
  })

  prove every k in 0..lanes {
    if @is_running(k) and not has_bit32(funded, k) {
      has_paid(old self, self, k, (old self).haul(k, auctions, from, end))
    }
  } by {
    priced_out(auctions, from, end, @bid[k], @left[k], ladder.cheapest)
  }

  short
}

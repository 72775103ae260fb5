// Runs one period of a busy hour, for the lanes whose money runs short in it.

part of lanes

// Runs a period for the lanes that can't pay for all that they reach, until none can pay for any.
simd fn Group.run_short(edit self, short: u32, hour: Hour, auctions: [Auction], period: Size) {
  spec from = hour.period_starts[period]

  proved require period < reviews_per_hour
    and hour.describes(auctions)
    and not hour.ladders.is_empty()
  claim has_bought(old self, self, short, auctions, from, hour.period_starts[period + 1])

  simd512.enable()
  end = hour.period_starts[period + 1]

  // The other lanes bid 0, which wins nothing.
  var bid: Row = [0; lanes], cheapest: Row = [0; lanes], top_bid: Amount = 0
  var buying: u32 = 0
  each_bit(short, lane => {
    invariant every k in 0..lanes {
      is_seen = k < lane and has_bit32(short, k)
      bid[k] <= top_bid
        and (if is_seen { costs_at_least(auctions[from..end], @bid[k], cheapest[k]) } else { true })
        and has_bit32(buying, k) == (is_seen and @left[k] >= cheapest[k])
        and bid[k] == if has_bit32(buying, k) { @bid[k] } else { 0 }
    }

    proof answers(hour.ladders[period], auctions[from..end], @bid[lane])
    cheapest[lane] = hour.ladders[period].cheapest_reached(@bid[lane])
    if @left[lane] >= cheapest[lane] {
      buying |= u32(1) << lane
      bid[lane] = @bid[lane]
      top_bid = max(top_bid, @bid[lane])
    }
  })

  prove every k in 0..lanes { costs_at_least(auctions[from..end], bid[k], cheapest[k]) }
  for start in hour.period_starts[period]..end by quiet_limit {
    invariant self == Group { ..old self, left: @left, sales_units: @sales_units }
    invariant every k in 0..lanes {
      has_paid(
        old self,
        self,
        k,
        contested(auctions, from, min(start, end), terms_of(bid[k], old @left[k])),
      )
    }

    invariant every k in 0..lanes {
      has_bit32(buying, k) or bid[k] == 0 or @left[k] < cheapest[k]
    }

    var left = @left, gained = [u32(0); lanes]
    spec sale = Sale {
      auctions,
      from: start,
      end: min(start + quiet_limit, end),
      running: u32.max_value(),
      bid,
      left,
      gained,
    }

    prove sale.is_screened_by(top_bid)
    for block in start..min(start + quiet_limit, end) by block_size {
      invariant (block - start) % block_size == 0 and sale.is_at(min(block, sale.end), left, gained)
      invariant every k in 0..lanes { has_bit32(buying, k) or bid[k] == 0 or left[k] < cheapest[k] }

      proof if buying == 0 { sale_stalls(sale, from, end, cheapest, block, left, gained) }
      if buying == 0 { break }
      spec var next = block
      spec before = left
      prove min(block + block_size, end) <= sale.end
      each_bit(reached_in(hour, top_bid, block, end), at => {
        invariant block <= next and none_reached(auctions, next, min(block + at, end), top_bid)
        invariant sale.is_at(next, left, gained)
        invariant every k in 0..lanes { left[k] <= before[k] }

        losing_bid = hour.losing_bids[block + at]
        proof sale_skips(sale, top_bid, next, block + at, left, gained)
        spec was = (left, gained)
        lot = Lot.of(auctions[block + at], losing_bid)
        bid_on(lot, losing_bid, bid, edit left, edit gained)
        proof sale_moves(sale, block + at, lot, was.0, was.1, left, gained)
        spec next = block + at + 1
      })

      proof sale_skips(sale, top_bid, next, min(block + block_size, end), left, gained)
      buying &= masks.bitmask_x32(k => left[k] >= cheapest[k])
    }

    prove sale.is_at(sale.end, left, gained)
    prove every k in 0..lanes {
      own = contested(auctions, from, sale.end, terms_of(bid[k], old @left[k]))
      left[k] == old @left[k] - own.spent
        and @sales_units[k] + gained[k] == old @sales_units[k] + own.sales_units
    } by {
      unfold sale.is_at(sale.end, left, gained)
      contested_joins(auctions, from, start, sale.end, terms_of(bid[k], old @left[k]))
    }

    @left = left
    for k in 0..lanes { @sales_units[k] += gained[k] }
  }

  prove every k in 0..lanes {
    has_paid(
      old self,
      self,
      k,
      if has_bit32(short, k) { (old self).haul(k, auctions, from, end) } else { Totals {} },
    )
  } by {
    priced_out(auctions, from, end, bid[k], old @left[k], cheapest[k])
    priced_out(auctions, from, end, @bid[k], old @left[k], cheapest[k])
  }
}

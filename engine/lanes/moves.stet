// Moves lanes between groups, so that the contest can pick its favorites and close ranks.

part of lanes

pub fn Group.is_full(self) -> Bool { @running == u32.max_value() }

// Moves the other group's running lanes that are in the mask to this one, while it has room.
pub fn Group.take_from(edit self, edit other: Group, mask: u32) {
  claim have_same_lanes(old self, old other, self, other)

  each_bit(other.running & mask, from => {
    invariant every k in from..lanes { other.is_running(k) == (old other).is_running(k) }

    if not @is_full() { @move_in(edit other, from) }
  })
}

inline fn Group.move_in(edit self, edit other: Group, from: Size) {
  spec can_move = old @running != u32.max_value() and (old other).is_running(from)

  claim if can_move { have_same_lanes(old self, old other, self, other) }
  claim every k in 0..lanes {
    other.is_running(k) == (k != from and (old other).is_running(k))
  }

  to = (~@running).trailing_zeros()
  other.running &= ~(u32(1) << from)
  @running |= u32(1) << to
  @position[to] = other.position[from]
  @plan[to] = other.plan[from]
  @highest_bid[to] = other.highest_bid[from]
  @step[to] = other.step[from]
  @bid[to] = other.bid[from]
  @left[to] = other.left[from]
  @sales_units[to] = other.sales_units[from]
  @drift[to] = other.drift[from]
  proof if can_move { lane_moves(old self, old other, self, other, from, to) }
}

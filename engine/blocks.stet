// Screens an hour's auctions in blocks, with a bit of a mask for each one that a bid reaches.

import masks
import ./hour { Amount, Hour, quiet_limit }

pub const block_size = 64

// Returns the mask for the block that starts at `block`, leaving out the auctions from `end` on.
pub inline fn reached_in(hour: Hour, bid: Amount, block: Size, end: Size) -> u64 {
  require block < end

  whole_block(hour, bid, block) & bits_before(end, block)
}

// The masks for the whole of a quiet hour, and a word of padding.
pub type Marks { words: [u64; quiet_limit / block_size + 1] }

pub inline fn Marks.of(hour: Hour, bid: Amount) -> Marks {
  var marks = Marks { words: [0; quiet_limit / block_size + 1] }
  for word in 0..hour.size().ceil_div(block_size) {
    marks.words[word] = whole_block(hour, bid, word * block_size)
  }

  marks
}

// Returns what `reached_in` would. It's ready sooner, which matters after the processor has guessed
// a loop's end wrong, as it does in most quiet periods.
pub inline fn Marks.reached(self, block: Size, end: Size) -> u64 {
  require block < end

  (word, shift) = (block / block_size, block % block_size)
  ((@words[word] >> shift) | ((@words[word + 1] <<% 1) <<% (63 - shift))) & bits_before(end, block)
}

// Calls `visit` with the place of each bit that's set, lowest first.
pub inline fn each_bit(mask: u64, visit: fn(masks.Lane64)) {
  var waiting = mask
  while waiting != 0 {
    at = masks.first_set_bit(waiting)
    waiting = masks.clear_first_set_bit(waiting)
    visit(at)
  }
}

inline fn whole_block(hour: Hour, bid: Amount, block: Size) -> u64 {
  losing_bids = hour.losing_bids[block..block + block_size]
  masks.bitmask_x64(at => losing_bids[at] < bid)
}

inline fn bits_before(end: Size, block: Size) -> u64 {
  require block < end

  u64.max_value() >> max(block + block_size - end, 0)
}

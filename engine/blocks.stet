// Screens an hour's auctions in blocks, with a bit of a mask for each one that a bid reaches.

import masks
import ./hour { Amount, Hour, quiet_limit }
import ./market { Auction }
import ./reach { losing_bid_of, reached }

pub const block_size = 64

// The mask has a bit for each auction of the block that's before `end`, and that the bid reaches.
pub spec fn is_mask(mask: u64, losing_bids: [Amount], bid: Int, block: Int, end: Int) -> Bool {
  0 <= block and block + block_size <= losing_bids.size and every k in 0..block_size {
    has_bit(mask, k) == (block + k < end and losing_bids[block + k] < bid)
  }
}

// Returns the mask for the block that starts at `block`, leaving out the auctions from `end` on.
pub inline fn reached_in(hour: Hour, bid: Amount, block: Size, end: Size) -> u64 {
  require block < end
  claim is_mask(result, hour.losing_bids, bid, block, end)

  whole_block(hour, bid, block) & bits_before(end, block)
}

// The masks for the whole of a quiet hour, and a word of padding.
pub type Marks { words: [u64; quiet_limit / block_size + 1] }

pub spec fn Marks.are_for(self, hour: Hour, bid: Int) -> Bool {
  every at in 0..hour.size() {
    at / block_size < @words.size
      and at < hour.losing_bids.size
      and has_bit(@words[at / block_size], at % block_size) == (hour.losing_bids[at] < bid)
  }
}

pub inline fn Marks.of(hour: Hour, bid: Amount) -> Marks {
  claim result.are_for(hour, bid)

  var marks = Marks { words: [0; quiet_limit / block_size + 1] }
  for word in 0..hour.size().ceil_div(block_size) {
    marks.words[word] = whole_block(hour, bid, word * block_size)
  }

  marks
}

// Returns what `reached_in` would. It's ready sooner, which matters after the processor has guessed
// a loop's end wrong, as it does in most quiet periods.
pub inline fn Marks.reached(self, block: Size, end: Size) -> u64 {
  require block < end
  claim every k in 0..block_size {
    has_bit(result, k)
      == (block + k < end and has_bit(@words[(block + k) / block_size], (block + k) % block_size))
  }

  (word, shift) = (block / block_size, block % block_size)
  spliced(@words[word], @words[word + 1], shift) & bits_before(end, block)
}

// Returns 64 bits from `shift` on, of two words side by side.
inline fn spliced(low: u64, high: u64, shift: masks.Lane64) -> u64 {
  claim every k in 0..64 {
    has_bit(result, k)
      == if shift + k < 64 { has_bit(low, shift + k) } else { has_bit(high, shift + k - 64) }
  }

  (low >> shift) | ((high <<% 1) <<% (63 - shift))
}

// Calls `visit` with the place of each bit that's set, lowest first.
pub inline fn each_bit(mask: u64, visit: fn(Int)) {
  var waiting = mask
  while waiting != 0 {
    invariant every k in 0..64 {
      has_bit(waiting, k) == (k >= masks.first_set_bit(waiting) and has_bit(mask, k))
    }

    at = masks.first_set_bit(waiting)
    waiting = masks.clear_first_set_bit(waiting)
    visit(at)
  }
}

inline fn whole_block(hour: Hour, bid: Amount, block: Size) -> u64 {
  claim is_mask(result, hour.losing_bids, bid, block, block + block_size)

  losing_bids = hour.losing_bids[block..block + block_size]
  masks.bitmask_x64(at => losing_bids[at] < bid)
}

inline fn bits_before(end: Size, block: Size) -> u64 {
  require block < end
  claim every k in 0..block_size { has_bit(result, k) == (block + k < end) }

  u64.max_value() >> max(block + block_size - end, 0)
}

// Counting a mask's bits counts the auctions that the bid reaches.
pub proof fn mask_counts(mask: u64, auctions: [Auction], bid: Int) {
  require auctions.size <= block_size
  require every k in 0..block_size {
    has_bit(mask, k) == (k < auctions.size and losing_bid_of(auctions[k]) < bid)
  }

  claim mask.count_ones() == reached(auctions, bid).size

  prove mask.count_ones() == range_list(0, block_size).count(k => has_bit(mask, k))
  prove every n in 0..=block_size {
    range_list(0, n).count(k => has_bit(mask, k))
      == reached(auctions[..min(n, auctions.size)], bid).size
  }
}

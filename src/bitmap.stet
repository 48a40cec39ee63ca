// Questions about a set of byte offsets, which is held as a mask for each block of 64.

// For each byte, the positions of its set bits, and then zeros.
pub const bit_positions: [[u8; 8]; 256] = make_bit_positions()

fn make_bit_positions() -> [[u8; 8]; 256] {
  var all = [[u8(0); 8]; 256]
  for byte in 0..256 {
    var found = 0
    for bit in 0..8 {
      if (byte >> bit) % 2 == 1 {
        all[byte][found] = u8(bit)
        found += 1
      }
    }
  }

  all
}

// Returns a mask of the bits from 0 to `last`, inclusive.
pub inline fn bits_through(last: Int) -> u64 {
  require 0 <= last < 64

  claim every k in 0..64 { has_bit(result, k) == (k <= last) }

  u64.max_value() >> (63 - last)
}

// Returns the position of the highest set bit, or -1 if there's none.
pub inline fn last_set_bit(mask: u64) -> Int {
  claim if mask == 0 { result == -1 } else { has_bit(mask, result) }
  claim every k in 0..64 {
    if has_bit(mask, k) { k <= result }
  }

  63 - mask.leading_zeros()
}

// Returns the position of the set bit that has `rank` others below it.
pub inline fn select(mask: u64, rank: Int) -> Size {
  require 0 <= rank < mask.count_ones()

  // Each byte of `totals` counts the bits in that byte of the mask and all those below it.
  ones: u64 = 0x0101_0101_0101_0101
  pairs = mask -% ((mask >> 1) & (ones * 0x55))
  nibbles = (pairs & (ones * 0x33)) +% ((pairs >> 2) & (ones * 0x33))
  totals = ((nibbles +% (nibbles >> 4)) & (ones * 0x0f)) *% ones

  // A byte keeps its top bit through the subtraction if the bit that we want is above it.
  passed = (((ones * u64(rank)) | (ones * 0x80)) -% totals) & (ones * 0x80)
  shift = 8 * passed.count_ones()
  below = Int(((totals <<% 8) >> shift) & 0xff)
  shift + Int(bit_positions[(mask >> shift) & 0xff][rank - below])
}

pub inline fn has(masks: [u64], offset: Size) -> Bool {
  ((masks[offset / 64] >> (offset % 64)) & 1) == 1
}

// Returns the offset that has `rank` others after it.
pub inline fn select_from_end(masks: [u64], rank: Size) -> Size {
  var block = masks.size - 1, left = rank
  while left >= masks[block].count_ones() {
    left -= masks[block].count_ones()
    block -= 1
  }

  64 * block + select(masks[block], masks[block].count_ones() - 1 - left)
}

// Returns the last offset in the set that's at most `most`. The set has to hold 0.
pub inline fn last_up_to(masks: [u64], most: Size) -> Size {
  claim result <= most

  var block = most / 64, mask = masks[block] & bits_through(most % 64)
  while mask == 0 {
    block -= 1
    mask = masks[block]
  }

  64 * block + last_set_bit(mask)
}

// Returns how many of the set's offsets are at least `from` and less than `to`.
pub inline fn count_between(masks: [u64], from: Size, to: Size) -> Int {
  require from <= to

  var count = count_below(masks[to / 64], to % 64) - count_below(masks[from / 64], from % 64)
  for block in from / 64..to / 64 { count += masks[block].count_ones() }
  count
}

inline fn count_below(mask: u64, end: Int) -> Int {
  require 0 <= end < 64

  (mask & ((u64(1) << end) - 1)).count_ones()
}

// Questions about a set of byte offsets, which is held as a mask for each block of 64.

part proofs/bitmap

// Says whether an offset is in the set.
pub spec fn holds(masks: [u64], offset: Int) -> Bool {
  0 <= offset < 64 * masks.size and has_bit(masks[offset / 64], offset % 64)
}

// Returns how many of the set's offsets are less than `end`.
pub spec fn count_before(masks: [u64], end: Int) -> Int {
  decreases end
  claim 0 <= result <= max(end, 0)

  if end <= 0 { 0 } else { count_before(masks, end - 1) + Int(holds(masks, end - 1)) }
}

// Returns how many of a mask's bits are set below position `end`.
pub spec fn ones_below(mask: u64, end: Int) -> Int {
  if end >= 64 {
    mask.count_ones()
  } else if end <= 0 {
    0
  } else {
    (mask & ((u64(1) << end) - 1)).count_ones()
  }
}

// Says whether a mask has a set bit at `position`, with `rank` others below it.
pub spec fn is_ranked(mask: u64, position: Int, rank: Int) -> Bool {
  has_bit(mask, position) and ones_below(mask, position) == rank
}

// For each byte, the positions of its set bits, and then zeros.
pub const bit_positions: [[u8; 8]; 256] = make_bit_positions()

fn make_bit_positions() -> [[u8; 8]; 256] {
  var all = [[u8(0); 8]; 256]
  for byte in 0..256 {
    var found = 0
    for bit in 0..8 {
      if (byte >> bit) % 2 == 1 {
        all[byte][found] = u8(bit)
        found += 1
      }
    }
  }

  all
}

// Returns a mask of the bits from 0 to `last`, inclusive.
pub inline fn bits_through(last: Int) -> u64 {
  require 0 <= last < 64

  claim every k in 0..64 { has_bit(result, k) == (k <= last) }

  u64.max_value() >> (63 - last)
}

// Returns the position of the highest set bit, or -1 if there's none.
pub inline fn last_set_bit(mask: u64) -> Int {
  claim if mask == 0 { result == -1 } else { has_bit(mask, result) }
  claim every k in 0..64 {
    if has_bit(mask, k) { k <= result }
  }

  63 - mask.leading_zeros()
}

// Returns the position of the set bit that has `rank` others below it.
pub inline fn select(mask: u64, rank: Int) -> Size {
  require 0 <= rank < mask.count_ones()

  claim is_ranked(mask, result, rank)

  totals = running_totals(mask)

  // Without this step, the proof counts bits, and takes half a minute.
  prove every k in 0..7 { byte_of(totals, k) <= byte_of(totals, k + 1) } by {
    ones_grow(mask, 8 * k + 8, 8 * k + 16)
  }

  byte = first_byte_above(totals, rank)
  shift = 8 * byte
  below = byte_before(totals, byte)
  proof ranks_byte(mask, byte)
  shift + Int(bit_positions[u8.wrap(mask >> shift)][rank - below])
}

const each_byte: u64 = 0x0101_0101_0101_0101

// Each byte of the result counts the bits in that byte of the mask and all those below it.
inline fn running_totals(mask: u64) -> u64 {
  claim every k in 0..8 { byte_of(result, k) == ones_below(mask, 8 * k + 8) }

  pairs = mask -% ((mask >> 1) & (each_byte * 0x55))
  nibbles = (pairs & (each_byte * 0x33)) +% ((pairs >> 2) & (each_byte * 0x33))
  ((nibbles +% (nibbles >> 4)) & (each_byte * 0x0f)) *% each_byte
}

// Returns the position of the first byte that's above `rank`.
inline fn first_byte_above(totals: u64, rank: Int) -> Int {
  require 0 <= rank < 64
  proved require rank < byte_of(totals, 7) <= 64,
    every k in 0..7 { byte_of(totals, k) <= byte_of(totals, k + 1) }

  claim 0 <= result < 8
  claim every k in 0..8 { (byte_of(totals, k) <= rank) == (k < result) }

  // A byte keeps its top bit through the subtraction if it's at most `rank`.
  passed = (((each_byte * u64(rank)) | (each_byte * 0x80)) -% totals) & (each_byte * 0x80)
  prove every k in 0..8 { byte_of(totals, k) <= 64 }
  prove every k in 0..8 { has_bit(passed, 8 * k + 7) == (byte_of(totals, k) <= rank) }

  proof leading_bytes(passed)
  passed.count_ones()
}

inline fn byte_before(word: u64, byte: Int) -> Int {
  require 0 <= byte < 8

  claim result == if byte == 0 { 0 } else { byte_of(word, byte - 1) }

  Int(((word <<% 8) >> (8 * byte)) & 0xff)
}

pub inline fn has(masks: [u64], offset: Size) -> Bool {
  claim result == holds(masks, offset)

  ((masks[offset / 64] >> (offset % 64)) & 1) == 1
}

// Returns the offset that has `rank` others after it.
internal inline fn select_from_end(masks: [u64], rank: Size) -> Size {
  proved require rank < count_before(masks, 64 * masks.size)

  claim holds(masks, result)
  claim count_before(masks, result) == count_before(masks, 64 * masks.size) - 1 - rank

  var block = masks.size - 1, left = rank
  while left >= masks[block].count_ones() {
    invariant 0 <= block < masks.size and left < count_before(masks, 64 * block + 64)
    invariant count_before(masks, 64 * block + 64) - left
      == count_before(masks, 64 * masks.size) - rank

    proof counts_in_block(masks, block, 64)
    left -= masks[block].count_ones()
    block -= 1
  }

  position = select(masks[block], masks[block].count_ones() - 1 - left)
  proof counts_in_block(masks, block, 64)
  proof counts_in_block(masks, block, position)
  64 * block + position
}

// Returns the last offset in the set that's at most `most`. The set has to hold 0.
internal inline fn last_up_to(masks: [u64], most: Size) -> Size {
  require most / 64 < masks.size
  proved require holds(masks, 0)

  claim result <= most
  claim holds(masks, result)
  claim every offset in result + 1..most + 1 { not holds(masks, offset) }

  var block = most / 64, mask = masks[block] & bits_through(most % 64)
  while mask == 0 {
    // The mask is what this block holds, up to `most`.
    invariant every k in 0..64 {
      has_bit(mask, k) == (64 * block + k <= most and holds(masks, 64 * block + k))
    }

    block -= 1
    mask = masks[block]
  }

  64 * block + last_set_bit(mask)
}

// Returns how many of the set's offsets are at least `from` and less than `to`.
pub inline fn count_between(masks: [u64], from: Size, to: Size) -> Int {
  require from <= to, to / 64 < masks.size

  claim result == count_before(masks, to) - count_before(masks, from)

  var count = count_below(masks[to / 64], to % 64) - count_below(masks[from / 64], from % 64)
  proof counts_in_block(masks, to / 64, to % 64)
  for block in from / 64..to / 64 {
    invariant count
      == ones_below(masks[to / 64], to % 64)
        + count_before(masks, 64 * block)
        - count_before(masks, from)

    proof counts_in_block(masks, block, 64)
    count += masks[block].count_ones()
  }

  count
}

inline fn count_below(mask: u64, end: Int) -> Int {
  require 0 <= end < 64

  claim result == ones_below(mask, end)

  (mask & ((u64(1) << end) - 1)).count_ones()
}

// How the counts of a mask's bits add up to the counts of a set.

part of bitmap

pub proof fn one_more_bit(mask: u64, at: Int) {
  require 0 <= at < 64

  claim ones_below(mask, at + 1) == ones_below(mask, at) + Int(has_bit(mask, at))
}

proof fn counts_in_block(masks: [u64], block: Int, end: Int) {
  require 0 <= block < masks.size, 0 <= end <= 64
  decreases end

  claim count_before(masks, 64 * block + end)
    == count_before(masks, 64 * block) + ones_below(masks[block], end)

  if end > 0 {
    counts_in_block(masks, block, end - 1)
    one_more_bit(masks[block], end - 1)
  }
}

// `bit_positions` lists the set bits of any of a mask's bytes.
pub proof fn ranks_byte(mask: u64, byte: Int) {
  require 0 <= byte < 8

  spec bits = u8.wrap(mask >> (8 * byte))
  spec below = ones_below(mask, 8 * byte)
  claim bits.count_ones() <= 8 and ones_below(mask, 8 * byte + 8) == below + bits.count_ones()
  claim every k in 0..bits.count_ones() {
    is_ranked(mask, 8 * byte + Int(bit_positions[bits][k]), below + k)
  }

  prove u64(bits) == (mask >> (8 * byte)) & 0xff and bits.count_ones() == ones_below(bits, 8)
  prove every k in 0..bits.count_ones() {
    is_ranked(mask, 8 * byte + Int(bit_positions[bits][k]), below + k)
  } by {
    positions_are_right(bits, k)
    counts_in_byte(mask, byte, bit_positions[bits][k])
  }
}

proof fn counts_in_byte(mask: u64, byte: Int, end: Int) {
  require 0 <= byte < 8, 0 <= end <= 8
  decreases end

  spec bits = (mask >> (8 * byte)) & 0xff
  claim ones_below(mask, 8 * byte + end) == ones_below(mask, 8 * byte) + ones_below(bits, end)
  claim end == 8 or has_bit(bits, end) == has_bit(mask, 8 * byte + end)

  if end > 0 {
    counts_in_byte(mask, byte, end - 1)
    one_more_bit(mask, 8 * byte + end - 1)
    one_more_bit(bits, end - 1)
  }
}

proof fn positions_are_right(byte: u64, rank: Int) {
  require byte < 256, 0 <= rank < ones_below(byte, 8)

  spec position = Int(bit_positions[byte][rank])
  claim position < 8 and has_bit(byte, position) and ones_below(byte, position) == rank

  prove is_right_position(byte, rank) by { cases rank }
}

// As ordinary code, this can be tried on each of its 2,048 cases.
fn is_right_position(byte: u64, rank: Int) -> Bool {
  require byte < 256, 0 <= rank < 8

  position = Int(bit_positions[byte][rank])
  rank >= byte.count_ones()
    or (position < 8 and ((byte >> position) & 1) == 1 and count_below(byte, position) == rank)
}

proof fn leading_bytes(tops: u64) {
  require tops & ~(each_byte * 0x80) == 0,
    every k in 0..7 {
      if has_bit(tops, 8 * k + 15) { has_bit(tops, 8 * k + 7) }
    }

  claim every k in 0..8 { has_bit(tops, 8 * k + 7) == (k < tops.count_ones()) } by bits
}

pub proof fn ones_grow(mask: u64, from: Int, to: Int) {
  require 0 <= from <= to <= 64
  decreases to - from

  claim ones_below(mask, from) <= ones_below(mask, to)

  if from < to {
    ones_grow(mask, from, to - 1)
    one_more_bit(mask, to - 1)
  }
}

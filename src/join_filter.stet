// Finds the code points in a block that may join a neighbor, without decoding any of them.
//
// The filter has eight buckets, one for each bit of a byte. A bucket is a set of first bytes, a set
// of second bytes and a set of third bytes, and a code point passes if one bucket has all of its
// bytes. So every code point that was added passes, along with some that weren't.

import masks

pub const block_size = 64

// A block, and the rest of a code point that starts in its last byte.
pub const window_size = block_size + 3

// Each array is indexed by the low six bits of a byte, and is small enough for a vector shuffle.
pub type JoinFilter { first: [u8; 64], second: [u8; 64], third: [u8; 64] }

pub fn JoinFilter.new() -> JoinFilter {
  JoinFilter { first: [0; 64], second: [0; 64], third: [0; 64] }
}

// Adds a code point, given its bytes.
pub fn JoinFilter.add(edit self, bytes: [u8]) {
  require bytes.size >= 2

  bucket = u8(1) << bucket_of(bytes[0], bytes[1])
  @first[Int(bytes[0] & 63)] |= bucket
  @second[Int(bytes[1] & 63)] |= bucket
  if bytes.size > 2 { @third[Int(bytes[2] & 63)] |= bucket }
}

// Any choice of buckets gives right answers. This one keeps the marks in Unicode's table from
// letting through everyday letters, punctuation and emoji.
table bucket_of(first: u8, second: u8) -> Int {
  0xe2         | 0x80 => 1  // The joiners, which are beside the curly quotes.
  0xd7         | _    => 1  // Hebrew
  0xd8         | _    => 2  // Arabic
  0xd9         | _    => 3
  0xe1 or 0xed | _    => 4  // Parts of Korean syllables, and scripts of Southeast Asia
  0xf0         | 0x9f => 5  // Flags and skin tones
  0xe3         | _    => 5  // Japanese
  0xea or 0xf0 | _    => 6
  0xe2 or 0xef | _    => 7  // Keycaps and variation selectors
  _            | _    => 0  // Accents, and scripts in which most letters have a mark
}

// Returns a bit for each code point that starts in the block and passes. A carriage return always
// does, and nothing else in ASCII.
pub inline fn JoinFilter.suspects(self, window: [u8]) -> u64 {
  require window.size == window_size

  first = @first
  second = @second
  third = @third
  masks.bitmask_x64(k => {
    lead = window[k]
    by_third = third[Int(window[k + 2] & 63)] | if lead < 0xe0 { 0xff } else { 0 }
    buckets = first[Int(lead & 63)] & second[Int(window[k + 1] & 63)] & by_third
    ((lead >= 0xc0) & (buckets != 0)) | (lead == '\r')
  })
}

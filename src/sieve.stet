// Tests all the code points in a block against eight sets, without decoding any of them.
//
// Each set is a bucket, which has one bit in every byte of the sieve. A bucket is a set of first
// bytes, a set of second bytes and so on, and holds a code point if it has each of its bytes. So it
// holds every code point that was added. It holds no others if those only differ in one byte.

import ./utf8
import ./window { Lanes, Window }

pub type Bucket = Int where 0 <= it < 8

// Each array is indexed by the low six bits of a byte, and is small enough for a vector shuffle.
pub type Sieve { first: Lanes, second: Lanes, third: Lanes, fourth: Lanes }

pub fn Sieve.new() -> Sieve {
  Sieve { first: [0; 64], second: [0; 64], third: [0; 64], fourth: [0; 64] }
}

pub fn Sieve.add(edit self, bucket: Bucket, char: Char) {
  require char.utf8_size() >= 2

  bit = u8(1) << bucket
  bytes = utf8.encode(char)
  @first[bytes[0] & 63] |= bit
  @second[bytes[1] & 63] |= bit
  allow(edit @third, bit, bytes[2])
  allow(edit @fourth, bit, bytes[3])
}

// A 0 means that the code point has ended, so that any byte may come next.
fn allow(edit buckets: Lanes, bit: u8, byte: u8) {
  if byte != 0 {
    buckets[byte & 63] |= bit
  } else {
    for edit entry in buckets { entry |= bit }
  }
}

pub fn Sieve.buckets_of(self, char: Char) -> u8 {
  require char.utf8_size() >= 2

  bytes = utf8.encode(char)
  @first[bytes[0] & 63] & @second[bytes[1] & 63] & @third[bytes[2] & 63] & @fourth[bytes[3] & 63]
}

// Returns the buckets of the code point that starts at each byte. Other bytes and ASCII have none.
pub inline fn Sieve.buckets(self, window: Window) -> Lanes {
  third = @third
  fourth = @fourth
  var found = @buckets_by_two_bytes(window)
  for k in 0..64 {
    found[k] &= third[window.third[k] & 63] & fourth[window.fourth[k] & 63]
  }

  found
}

// The same, but as if every code point had only two bytes.
pub inline fn Sieve.buckets_by_two_bytes(self, window: Window) -> Lanes {
  first = @first
  second = @second
  var found = [u8(0); 64]

  // No code point starts with 0xc0, so its entry stands for all the bytes below it.
  for k in 0..64 {
    found[k] = first[max(window.first[k], 0xc0) & 63] & second[window.second[k] & 63]
  }

  found
}

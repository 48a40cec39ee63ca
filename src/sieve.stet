// Tests all the code points in a block against eight sets, without decoding any of them.
//
// Each set is a bucket, which has one bit in every byte of the sieve. A bucket is a set of first
// bytes, a set of second bytes and so on, and holds a code point if it has each of its bytes. So it
// holds every code point that was added. It holds no others if those only differ in one byte.

part proofs/sieve

import masks
import ./utf8 { char_at, digit }
import ./window { Lanes, Window }

pub type Bucket = Int where 0 <= it < 8

// Each array is indexed by the low six bits of a byte, and is small enough for a vector shuffle.
pub type Sieve { first: Lanes, second: Lanes, third: Lanes, fourth: Lanes }
  // What follows a code point makes no difference. Leads below 32 have two bytes, and below 48
  // three.
  claim @first[0] == 0
  claim every bucket in 0..8 {
    every lead in 0..48 {
      every k in 0..64 {
        if has_bit(@first[lead], bucket) {
          has_bit(@fourth[k], bucket) and (lead >= 32 or has_bit(@third[k], bucket))
        }
      }
    }
  }

// Says whether a bucket has a byte, given its place in a code point and its low six bits.
pub spec fn Sieve.has_digit(self, bucket: Int, place: Int, k: Int) -> Bool {
  0 <= k < 64
    and has_bit(
      match place {
        0 => @first[k]
        1 => @second[k]
        2 => @third[k]
        else => @fourth[k]
      },
      bucket,
    )
}

pub spec fn Sieve.holds(self, bucket: Int, char: Char) -> Bool {
  Int(char) >= 0x80
    and @has_digit(bucket, 0, digit(char, 0))
    and @has_digit(bucket, 1, digit(char, 1))
    and @has_digit(bucket, 2, digit(char, 2))
    and @has_digit(bucket, 3, digit(char, 3))
}

pub spec fn Sieve.is_empty(self, bucket: Int) -> Bool {
  every place in 0..4 {
    every k in 0..64 { not @has_digit(bucket, place, k) }
  }
}

pub spec fn Sieve.has_same(self, other: Sieve, bucket: Int) -> Bool {
  every place in 0..4 {
    every k in 0..64 {
      @has_digit(bucket, place, k) == other.has_digit(bucket, place, k)
    }
  }
}

pub fn Sieve.new() -> Sieve {
  claim every bucket in 0..8 { result.is_empty(bucket) }

  Sieve { first: [0; 64], second: [0; 64], third: [0; 64], fourth: [0; 64] }
}

pub fn Sieve.add(edit self, bucket: Bucket, char: Char) {
  require Int(char) >= 0x80

  claim every place in 0..4 {
    every k in 0..64 {
      @has_digit(bucket, place, k)
        == ((old self).has_digit(bucket, place, k)
          or k == digit(char, place)
          or place >= char.utf8_size())
    }
  }

  claim every other in 0..8 { other == bucket or @has_same(old self, other) }

  bit = u8(1) << bucket
  bytes = utf8.encode(char)
  @first[bytes[0] & 63] |= bit
  @second[bytes[1] & 63] |= bit
  allow(edit @third, bit, bytes[2])
  allow(edit @fourth, bit, bytes[3])
}

// A 0 means that the code point has ended, so that any byte may come next.
fn allow(edit buckets: Lanes, bit: u8, byte: u8) {
  claim every k in 0..64 {
    buckets[k]
      == if byte == 0 or k == byte & 63 { (old buckets)[k] | bit } else { (old buckets)[k] }
  }

  if byte != 0 {
    buckets[byte & 63] |= bit
  } else {
    for edit entry in buckets { entry |= bit }
  }
}

pub fn Sieve.buckets_of(self, char: Char) -> u8 {
  require Int(char) >= 0x80

  claim every bucket in 0..8 { has_bit(result, bucket) == @holds(bucket, char) }

  bytes = utf8.encode(char)
  @first[bytes[0] & 63] & @second[bytes[1] & 63] & @third[bytes[2] & 63] & @fourth[bytes[3] & 63]
}

// Returns the buckets of the code point that starts at each byte. Other bytes and ASCII have none.
pub inline fn Sieve.buckets(self, window: Window) -> Lanes {
  claim every k in 0..64 { result[k] == @by_four(window, k) }

  third = @third
  fourth = @fourth
  var found = @buckets_by_two_bytes(window)
  for k in 0..64 {
    found[k] &= third[window.third[k] & 63] & fourth[window.fourth[k] & 63]
  }

  found
}

// The same, but as if every code point had only two bytes.
pub inline fn Sieve.buckets_by_two_bytes(self, window: Window) -> Lanes {
  claim every k in 0..64 { result[k] == @by_two(window, k) }

  first = @first
  second = @second
  var found = [u8(0); 64]

  // No code point starts with 0xc0, so its entry stands for all the bytes below it.
  for k in 0..64 {
    found[k] = first[max(window.first[k], 0xc0) & 63] & second[window.second[k] & 63]
  }

  found
}

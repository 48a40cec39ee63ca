// What a sieve finds in each lane of a window.

part of sieve

pub spec fn Sieve.by_two(self, window: Window, k: masks.Lane64) -> u8 {
  if window.first[k] < 0xc0 {
    0
  } else {
    @first[window.first[k] & 63] & @second[window.second[k] & 63]
  }
}

pub spec fn Sieve.by_four(self, window: Window, k: masks.Lane64) -> u8 {
  @by_two(window, k) & @third[window.third[k] & 63] & @fourth[window.fourth[k] & 63]
}

// A lane has just the buckets that hold the code point that starts there.
pub proof fn sifts_code_points(
  sieve: Sieve,
  window: Window,
  caption: Str,
  at: Int,
  k: masks.Lane64,
) {
  require window.shows_lane(caption, at, k), at >= 0

  claim every bucket in 0..8 {
    has_bit(sieve.by_four(window, k), bucket)
      == (char_at(caption, at + k) is some(char) and sieve.holds(bucket, char))
  }

  claim char_at(caption, at + k) is some(char) and Int(char) >= 0x80 or sieve.by_two(window, k) == 0

  prove every bucket in 0..8 {
    has_bit(sieve.by_four(window, k), bucket)
      == (window.first[k] >= 0xc0
        and sieve.has_digit(bucket, 0, window.first[k] & 63)
        and sieve.has_digit(bucket, 1, window.second[k] & 63)
        and sieve.has_digit(bucket, 2, window.third[k] & 63)
        and sieve.has_digit(bucket, 3, window.fourth[k] & 63))
  }
}

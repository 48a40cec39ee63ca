// Why a bucket of everyday marks holds nothing else: every mix of their bytes is one of them.

part of join_filter

spec fn is_everyday(bucket: Int, char: Char) -> Bool {
  EverydayMarks.all.any(group => group.bucket == bucket and group.first <= Int(char) <= group.last)
}

// The low six bits that a bucket's marks have in each of their bytes.
table is_everyday_digit(bucket: Int, place: Int, k: Int) -> Bool {
  0      | 0 | 12 or 13 => true
  0      | 1 | 0..=47   => true
  1      | 0 | 25       => true
  1      | 1 | 11..=31  => true
  0 or 1 | 2 | _        => true
  0..=2  | 3 | _        => true
  2      | 0 | 47       => true
  2      | 1 | 56       => true
  2      | 2 | 0..=15   => true
  3      | 0 | 48       => true
  3      | 1 | 31       => true
  3      | 2 | 15       => true
  3      | 3 | 59..=63  => true
  _      | _ | _        => false
}

proof fn marks_share_digits(bucket: Int, char: Char) {
  require 0 <= bucket < 4

  claim is_everyday(bucket, char)
    == (Int(char) >= 0x80
      and is_everyday_digit(bucket, 0, digit(char, 0))
      and is_everyday_digit(bucket, 1, digit(char, 1))
      and is_everyday_digit(bucket, 2, digit(char, 2))
      and is_everyday_digit(bucket, 3, digit(char, 3)))
  claim if is_everyday(bucket, char) {
    every place in char.utf8_size()..4 {
      every k in 0..64 { is_everyday_digit(bucket, place, k) }
    }
  }
}

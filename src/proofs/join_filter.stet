// Why a bucket of everyday marks holds nothing else: every mix of their bytes is one of them.

part of join_filter

spec fn is_everyday(bucket: Int, char: Char) -> Bool {
  EverydayMarks.all.any(group => group.bucket == bucket and group.first <= Int(char) <= group.last)
}

// The low six bits that a bucket's marks have in each of their bytes.
table is_everyday_digit(bucket: Int, place: Int, k: Int) -> Bool {
  0      | 0 | 12 or 13 => true
  0      | 1 | 0..=47   => true
  1      | 0 | 25       => true
  1      | 1 | 11..=31  => true
  0 or 1 | 2 | _        => true
  0..=2  | 3 | _        => true
  2      | 0 | 47       => true
  2      | 1 | 56       => true
  2      | 2 | 0..=15   => true
  3      | 0 | 48       => true
  3      | 1 | 31       => true
  3      | 2 | 15       => true
  3      | 3 | 59..=63  => true
  _      | _ | _        => false
}

proof fn marks_share_digits(bucket: Int, char: Char) {
  require 0 <= bucket < 4

  claim is_everyday(bucket, char)
    == (Int(char) >= 0x80
      and is_everyday_digit(bucket, 0, digit(char, 0))
      and is_everyday_digit(bucket, 1, digit(char, 1))
      and is_everyday_digit(bucket, 2, digit(char, 2))
      and is_everyday_digit(bucket, 3, digit(char, 3)))
  claim if is_everyday(bucket, char) {
    every place in char.utf8_size()..4 {
      every k in 0..64 { is_everyday_digit(bucket, place, k) }
    }
  }
}

spec fn sorts_lane(block: Block, k: Int, is_mark: Bool, is_passed: Bool) -> Bool {
  role = block.role(k) else return not is_mark and not is_passed
  (not is_mark or (is_passed and role is :mark | :modifier))
    and if block.byte(k) >= 0x80 {
      is_passed or not is_suspect(role)
    } else {
      block.byte(k) == '\r' or not rules.is_active(role)
    }
}

proof fn sifts_lane(filter: JoinFilter, window: Window, block: Block, k: masks.Lane64) {
  require block.is_in(window), filter.fits(block.roles)

  spec fine = filter.fine.by_four(window, k)
  spec coarse = filter.coarse.by_two(window, k)
  claim sorts_lane(block, k, (fine & mark_buckets) != 0, (fine | coarse) != 0)

  sieve.sifts_code_points(filter.fine, window, block.caption, block.at, k)
  sieve.sifts_code_points(filter.coarse, window, block.caption, block.at, k)
  block.read_ascii(k)
  prove ((fine & mark_buckets) != 0)
    == (has_bit(fine, 0) or has_bit(fine, 1) or has_bit(fine, 2) or has_bit(fine, 3))
  if utf8.char_at(block.caption, block.at + k) is some(char) {
    prove block.role(k) == role_of(block.roles, Int(char))
    prove (Int(char) >= 0x80) == (block.byte(k) >= 0x80)
    prove if filter.passes(char) { (fine | coarse) != 0 }
  } else {
    prove fine == 0 and coarse == 0
  }
}

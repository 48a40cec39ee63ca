// Sorts a block's code points into those that can't affect a join, the everyday marks, and suspects
// that need closer study.

part proofs/join_filter

import masks
import ./character_spec { Block, is_role_map, role_of }
import ./code_map { Code, CodeMap }
import ./rules { Role }
import ./sieve { Bucket, Sieve }
import ./utf8 { digit }
import ./window { Window }

// `fine` has the everyday marks in its low four buckets, and in the others the suspects that lie
// among everyday text. The remaining suspects can be told by two bytes, and are in `coarse`.
pub type JoinFilter { fine: Sieve, coarse: Sieve }

const mark_buckets: u8 = 0x0f

// A bucket of these holds exactly the code points that are listed for it.
table EverydayMarks   | bucket: Bucket | first: Code | last: Code {
  accents             | 0              | 0x300       | 0x32f
  more_accents        | 0              | 0x340       | 0x36f
  arabic_vowels       | 1              | 0x64b       | 0x65f
  variation_selectors | 2              | 0xfe00      | 0xfe0f
  skin_tones          | 3              | 0x1f3fb     | 0x1f3ff
}

// What the filter found in a block, as masks. The `marks` are surely marks or modifiers. Any other
// code point that's active, or is a control outside ASCII, is among the `suspects`.
pub data Sifted { marks: u64, suspects: u64 }

pub spec fn Sifted.fits(self, block: Block) -> Bool {
  opaque

  block.has_marks(@marks) and every k in 0..64 {
    if block.role(k) is some(role) {
      has_bit(@marks | @suspects, k)
        or not (rules.is_active(role) or (block.byte(k) >= 0x80 and role is :control | :line_feed))
    } else {
      not has_bit(@suspects, k)
    }
  }
}

// Says whether the filter is sure of nothing but marks, and passes every other suspect.
pub spec fn JoinFilter.fits(self, roles: CodeMap) -> Bool {
  opaque

  @is_sure_of_marks(roles) and @passes_suspects(roles, code_map.code_count)
}

spec fn JoinFilter.is_sure_of_marks(self, roles: CodeMap) -> Bool {
  every bucket in 0..4 {
    every char: Char {
      if @fine.holds(bucket, char) { role_of(roles, Int(char)) is :mark | :modifier }
    }
  }
}

spec fn JoinFilter.passes_suspects(self, roles: CodeMap, end: Int) -> Bool {
  every char: Char {
    if 128 <= Int(char) < end and is_suspect(role_of(roles, Int(char))) { @passes(char) }
  }
}

spec fn JoinFilter.passes(self, char: Char) -> Bool {
  any bucket in 0..8 { @fine.holds(bucket, char) or @coarse.holds(bucket, char) }
}

internal fn JoinFilter.new(roles: CodeMap) -> JoinFilter {
  proved require is_role_map(roles)

  claim result.fits(roles)

  var filter = JoinFilter { fine: Sieve.new(), coarse: Sieve.new() }
  for bucket in 0..4 {
    invariant filter.is_sure_of_marks(roles),
      every later in bucket..8 { filter.fine.is_empty(later) }

    add_marks(edit filter.fine, bucket, roles)
  }

  var from: Size = 128
  while roles.next_nonzero(from) is some(char) {
    invariant from >= 128 and filter.is_sure_of_marks(roles) and filter.passes_suspects(roles, from)

    if is_suspect(rules.role_numbered(roles.get(Int(char))))
        and (filter.fine.buckets_of(char) & mark_buckets) == 0 {
      filter.add_suspect(char)
    }

    from = Int(char) + 1
  }

  filter
}

// Fills a bucket with its everyday marks, unless the table gives one of them another role.
fn add_marks(edit sieve: Sieve, bucket: Bucket, roles: CodeMap) {
  proved require bucket < 4, sieve.is_empty(bucket), is_role_map(roles)

  claim every char: Char {
    if sieve.holds(bucket, char) { role_of(roles, Int(char)) is :mark | :modifier }
  }

  claim every other in 0..8 { other == bucket or sieve.has_same(old sieve, other) }

  var chars = List<Char>()
  for done, group in EverydayMarks.all {
    invariant every char: Char {
      chars.has(char) == EverydayMarks.all[..done].any(
        listed => listed.bucket == bucket and listed.first <= Int(char) <= listed.last
      )
    }

    if group.bucket == bucket { chars.append(utf8.chars_between(group.first, group.last)) }
  }

  prove every char: Char { chars.has(char) == is_everyday(bucket, char) }
  if not chars.all(char => rules.role_numbered(roles.get(Int(char))) is :mark | :modifier) {
    return
  }

  for char in chars {
    invariant every place in 0..4 {
      every k in 0..64 {
        if sieve.has_digit(bucket, place, k) { is_everyday_digit(bucket, place, k) }
      }
    }

    invariant every other in 0..8 { other == bucket or sieve.has_same(old sieve, other) }

    proof marks_share_digits(bucket, char)
    sieve.add(bucket, char)
  }

  prove every char: Char {
    if sieve.holds(bucket, char) { is_everyday(bucket, char) }
  }
}

// A control matters because a mark doesn't join it.
fn is_suspect(role: Role) -> Bool { rules.is_active(role) or role is :control | :line_feed }

fn JoinFilter.add_suspect(edit self, char: Char) {
  require Int(char) >= 0x80

  claim @passes(char),
    every other: Char {
      if (old self).passes(other) { @passes(other) }
    }

  claim every bucket in 0..4 { @fine.has_same(old @fine, bucket) }

  bytes = utf8.encode(char)
  match place_of(bytes[0], bytes[1]) {
    :fine(bucket) => @fine.add(bucket, char)
    :coarse(bucket) => @coarse.add(bucket, char)
  }
}

type Place = fine(Bucket) | coarse(Bucket)

// Any choice that avoids the marks' buckets gives right answers. This one keeps the suspects in
// Unicode's table from letting through everyday letters, punctuation and emoji.
table place_of(first: u8, second: u8) -> Place {
  0xe2         | 0x80 => :fine(4)  // The joiners, which are beside the curly quotes.
  0xe3         | 0x80 => :fine(5)  // Japanese
  0xe3         | _    => :fine(6)
  0xf0         | 0x9f => :fine(7)    // Flags
  0xc2         | _    => :coarse(1)  // Controls, which are beside Latin punctuation.
  0xd8         | _    => :coarse(2)  // Arabic
  0xd9         | _    => :coarse(3)
  0xe1         | _    => :coarse(4)  // Parts of Korean syllables, and scripts of Southeast Asia
  0xed         | _    => :coarse(5)
  0xea or 0xf0 | _    => :coarse(6)
  0xd7         | _    => :coarse(7)  // Hebrew
  0xe2 or 0xef | _    => :coarse(7)  // Keycaps and variation selectors
  _            | _    => :coarse(0)  // Accents, and scripts in which most letters have a mark
}

// Of ASCII, only a carriage return is a suspect.
internal inline fn JoinFilter.sift(self, window: Window, block: ProofOnly<Block>) -> Sifted {
  proved require block.is_in(window), @fits(block.roles)

  claim result.fits(block)

  fine = @fine.buckets(window)
  coarse = @coarse.buckets_by_two_bytes(window)
  marks = masks.bitmask_x64(k => (fine[k] & mark_buckets) != 0)
  passed = masks.bitmask_x64(k => (fine[k] | coarse[k]) != 0)
  prove every k in 0..64 { sorts_lane(block, k, has_bit(marks, k), has_bit(passed, k)) } by {
    sifts_lane(self, window, block, k)
  }

  Sifted { marks, suspects: (passed ^ marks) | window.bytes_equal_to('\r') }
}

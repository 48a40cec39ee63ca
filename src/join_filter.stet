// Sorts a block's code points into those that can't affect a join, the everyday marks, and suspects
// that need closer study.

import masks
import ./code_map { CodeMap }
import ./rules { Role }
import ./sieve { Bucket, Sieve }
import ./utf8
import ./window { Window }

// `fine` has the everyday marks in its low four buckets, and in the others the suspects that lie
// among everyday text. The remaining suspects can be told by two bytes, and are in `coarse`.
pub type JoinFilter { fine: Sieve, coarse: Sieve }

const mark_buckets: u8 = 0x0f

// A bucket of these holds exactly the code points that are listed for it.
table EverydayMarks   | bucket: Bucket | first: Int | last: Int {
  accents             | 0              | 0x300      | 0x32f
  more_accents        | 0              | 0x340      | 0x36f
  arabic_vowels       | 1              | 0x64b      | 0x65f
  variation_selectors | 2              | 0xfe00     | 0xfe0f
  skin_tones          | 3              | 0x1f3fb    | 0x1f3ff
}

// What the filter found in a block, as masks. The `marks` are surely marks or modifiers. Any other
// code point that's active, or is a control outside ASCII, is among the `suspects`.
pub data Sifted { marks: u64, suspects: u64 }

// `roles` holds positions in `Role.all`.
pub fn JoinFilter.new(roles: CodeMap) -> JoinFilter {
  var filter = JoinFilter { fine: Sieve.new(), coarse: Sieve.new() }
  for bucket in 0..4 {
    groups = EverydayMarks.all.filter(group => group.bucket == bucket)
    chars = groups.flat_map(group => utf8.chars_between(group.first, group.last))
    if chars.all(char => Role.all[roles.get(Int(char))] is :mark | :modifier) {
      for char in chars { filter.fine.add(bucket, char) }
    }
  }

  var from: Size = 128
  while roles.next_nonzero(from) is some(char) {
    if is_suspect(Role.all[roles.get(Int(char))])
        and (filter.fine.buckets_of(char) & mark_buckets) == 0 {
      filter.add_suspect(char)
    }

    from = Int(char) + 1
  }

  filter
}

// A control matters because a mark doesn't join it.
fn is_suspect(role: Role) -> Bool { rules.is_active(role) or role is :control | :line_feed }

fn JoinFilter.add_suspect(edit self, char: Char) {
  bytes = utf8.encode(char)
  match place_of(bytes[0], bytes[1]) {
    :fine(bucket) => @fine.add(bucket, char)
    :coarse(bucket) => @coarse.add(bucket, char)
  }
}

type Place = fine(Bucket) | coarse(Bucket)

// Any choice that avoids the marks' buckets gives right answers. This one keeps the suspects in
// Unicode's table from letting through everyday letters, punctuation and emoji.
table place_of(first: u8, second: u8) -> Place {
  0xe2         | 0x80 => :fine(4)  // The joiners, which are beside the curly quotes.
  0xe3         | 0x80 => :fine(5)  // Japanese
  0xe3         | _    => :fine(6)
  0xf0         | 0x9f => :fine(7)    // Flags
  0xc2         | _    => :coarse(1)  // Controls, which are beside Latin punctuation.
  0xd8         | _    => :coarse(2)  // Arabic
  0xd9         | _    => :coarse(3)
  0xe1         | _    => :coarse(4)  // Parts of Korean syllables, and scripts of Southeast Asia
  0xed         | _    => :coarse(5)
  0xea or 0xf0 | _    => :coarse(6)
  0xd7         | _    => :coarse(7)  // Hebrew
  0xe2 or 0xef | _    => :coarse(7)  // Keycaps and variation selectors
  _            | _    => :coarse(0)  // Accents, and scripts in which most letters have a mark
}

// Of ASCII, only a carriage return is a suspect.
pub inline fn JoinFilter.sift(self, window: Window) -> Sifted {
  fine = @fine.buckets(window)
  coarse = @coarse.buckets_by_two_bytes(window)
  marks = masks.bitmask_x64(k => (fine[k] & mark_buckets) != 0)
  passed = masks.bitmask_x64(k => (fine[k] | coarse[k]) != 0)
  Sifted { marks, suspects: (passed ^ marks) | window.bytes_equal_to('\r') }
}

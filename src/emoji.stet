// Finds the joins in a block's flags and joined emoji, all at once.

part proofs/emoji

import masks
import ./character_spec { Block, is_role_map, role_of }
import ./code_map { Code, CodeMap }
import ./rules { Role, State }
import ./runs { Reached }
import ./sieve { Bucket, Sieve }
import ./utf8 { digit }
import ./window { Window }

// The first code points of the pages of 64 from which joined emoji are made. The code points of a
// page only differ in their last byte, so one bucket holds exactly those that are added from it.
const pictograph_pages = [
  0x2600, 0x2640, 0x2680, 0x2700, 0x2740, 0x2780, 0x1f300, 0x1f340, 0x1f380, 0x1f3c0, 0x1f400,
  0x1f440, 0x1f480, 0x1f500, 0x1f600, 0x1f640, 0x1f680, 0x1f900, 0x1f980, 0x1f9c0, 0x1fa40, 0x1fac0,
]

const joiner_page = 0x2000
const flag_page = 0x1f1c0

// The pictographs' pages fill the sieves' buckets in order, and leave two in the last sieve.
const joiner_bucket = 6
const flag_bucket = 7

// Knows some of a table's pictographs, joiners and flag letters, and never takes anything else for
// one.
pub type EmojiSieves { sieves: [Sieve; 3] }

// Says whether all that the sieves hold has the role of its bucket.
pub spec fn EmojiSieves.fits(self, roles: CodeMap) -> Bool {
  opaque

  every i in 0..3 {
    every bucket in 0..8 {
      holds_only(@sieves[i], bucket, bucket_role(i, bucket), roles)
    }
  }
}

spec fn bucket_role(sieve: Int, bucket: Int) -> Role {
  if sieve < 2 or bucket < joiner_bucket {
    :pictograph
  } else if bucket == joiner_bucket {
    :joiner
  } else {
    :flag_letter
  }
}

spec fn holds_only(sieve: Sieve, bucket: Int, role: Role, roles: CodeMap) -> Bool {
  every char: Char {
    if sieve.holds(bucket, char) {
      role_of(roles, Int(char)) == role and (role is not :flag_letter or char.utf8_size() == 4)
    }
  }
}

internal fn EmojiSieves.new(roles: CodeMap) -> EmojiSieves {
  proved require is_role_map(roles)

  claim result.fits(roles)

  var sieves = [Sieve.new(); 3]
  for done, page in pictograph_pages {
    invariant every i in 0..3 {
      every bucket in 0..8 {
        if 8 * i + bucket < done {
          holds_only(sieves[i], bucket, :pictograph, roles)
        } else {
          sieves[i].is_empty(bucket)
        }
      }
    }

    add_page(edit sieves[done / 8], done % 8, page, :pictograph, roles)
  }

  add_page(edit sieves[2], joiner_bucket, joiner_page, :joiner, roles)
  add_page(edit sieves[2], flag_bucket, flag_page, :flag_letter, roles)
  EmojiSieves { sieves }
}

// Fills a bucket with the code points of a page that have a role.
fn add_page(edit sieve: Sieve, bucket: Bucket, page: Int, role: Role, roles: CodeMap) {
  require 0x800 <= page <= 0x10ffc0
  proved require page % 64 == 0,
    sieve.is_empty(bucket),
    is_role_map(roles),
    role is not :flag_letter or page >= 0x10000

  claim holds_only(sieve, bucket, role, roles)
  claim every other in 0..8 { other == bucket or sieve.has_same(old sieve, other) }

  spec last = if page < 0x10000 { 2 } else { 3 }
  for char in utf8.chars_between(page, page + 63) {
    invariant every place in 0..last {
      every k in 0..64 {
        if sieve.has_digit(bucket, place, k) { k == page_digit(page, place) }
      }
    }

    invariant every k in 0..64 {
      if sieve.has_digit(bucket, last, k) { role_of(roles, page + k) == role }
    }

    proof page_shares_digits(page, char)
    prove page <= Int(char) < page + 64
    if rules.role_numbered(roles.get(Int(char))) == role { sieve.add(bucket, char) }
  }

  prove every char: Char {
    if sieve.holds(bucket, char) {
      page <= Int(char) < page + 64 and role_of(roles, Int(char)) == role
    }
  } by {
    page_shares_digits(page, char)
  }
}

// What a block leaves unfinished. Each field is 1 if the block is known to end in that
// `rules.State`.
pub data Carry { emoji: u64 = 0, joined_emoji: u64 = 0, half_flag: u64 = 0 }

pub spec fn Carry.fits(self, state: State) -> Bool {
  (@emoji == 0 or (@emoji == 1 and state is :emoji))
    and @joined_emoji == Int(state is :joined_emoji)
    and @half_flag == Int(state is :half_flag)
}

pub inline fn Carry.any(self) -> u64 { @emoji | @joined_emoji | @half_flag }

// `joined` continue a character, and `settled` are the suspects that are accounted for. Those only
// hold if nothing is `doubtful`.
pub data Joins { joined: u64, settled: u64, doubtful: u64, carry: Carry }

// Says whether a code point is one that only this module can settle.
pub spec fn is_needed(block: Block, k: Int) -> Bool {
  block.role(k) is some(:joiner | :flag_letter)
}

// Says whether a code point is a joiner, is tied by one, or completes a flag.
pub spec fn is_joined(block: Block, k: Int) -> Bool {
  role = block.role(k) else return false
  role is :joiner
    or (role is :pictograph and block.state(k) is :joined_emoji)
    or (role is :flag_letter and block.state(k) is :half_flag)
}

// Says whether these are all of the block's joins in emoji, unless there's doubt or one is missed.
pub spec fn Joins.fits(self, block: Block) -> Bool {
  opaque

  (every k in 0..64 {
    if has_bit(@settled, k) { is_needed(block, k) }
  })
    and if @doubtful == 0 and every k in 0..64 {
      if is_needed(block, k) { has_bit(@settled, k) }
    } {
      (every k in 0..64 { has_bit(@joined, k) == is_joined(block, k) })
        and (not block.has(64) or @carry.fits(block.state(64)))
    }
}

// `inside` has the block's continuation bytes, and `marks` has code points that are surely marks.
internal inline fn EmojiSieves.find_joins(
  self,
  window: Window,
  inside: u64,
  marks: u64,
  carry: Carry,
  block: ProofOnly<Block>,
) -> Joins {
  proved require block.is_in(window), block.has_inside(inside), block.has_marks(marks)
  proved require @fits(block.roles), carry.fits(block.state(0))

  claim result.fits(block)

  first = @sieves[0].buckets(window)
  second = @sieves[1].buckets(window)
  third = @sieves[2].buckets(window)
  pictographs =
    masks.bitmask_x64(k => (first[k] | second[k] | (third[k] & ((1 << joiner_bucket) - 1))) != 0)
  joiners = masks.bitmask_x64(k => (third[k] & (1 << joiner_bucket)) != 0)
  letters = masks.bitmask_x64(k => (third[k] & (1 << flag_bucket)) != 0)
  spec known = Known { pictographs, joiners, letters, inside, marks }
  prove every k in 0..64 { known.fits_lane(block, k) } by { sifts_lane(self, window, block, k) }

  // A joiner is only settled if it's between two pictographs that the sieves know.
  after_emoji = runs.after(pictographs, inside | marks, carry.emoji)
  after_joiner = runs.after(joiners, inside, carry.joined_emoji)
  tied = after_joiner.bits & ~inside
  paired = second_letters(letters, inside, carry.half_flag)
  proof finds_joins(block, known, carry)

  // A flag letter has four bytes, so it's the block's last code point just when it starts at byte
  // 60 or later. If that one isn't paired, the next block begins with half of a flag.
  ends_in_half_flag = (letters ^ paired) >> 60 != 0
  Joins {
    joined: joiners | tied | paired,
    settled: joiners | letters,
    doubtful: (joiners & ~after_emoji.bits) | (tied & ~pictographs),
    carry: Carry {
      emoji: after_emoji.carry,
      joined_emoji: after_joiner.carry,
      half_flag: u64(Int(ends_in_half_flag)),
    },
  }
}

// Returns the second letter of each flag. A letter has four bytes, so along a run of them, they
// start in the low and the high half of the mask's bytes by turns.
inline fn second_letters(letters: u64, inside: u64, half_flag: u64) -> u64 {
  low_halves: u64 = 0x0f0f_0f0f_0f0f_0f0f
  carried = letters & runs.from(half_flag, inside).bits
  rest = letters ^ carried
  run_starts = rest & ~(rest <<% 4)

  // 15 is four bits, and letters are at least four bytes apart, so this spreads each letter's bit
  // over its own bytes with no carry. What wraps away is past the block's end.
  letter_bytes = rest *% 15
  in_high_runs = runs.from(run_starts & low_halves, letter_bytes).bits
  carried | (rest & ~(in_high_runs ^ low_halves))
}

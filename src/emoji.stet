// Finds the joins in a block's flags and joined emoji, all at once.

import masks
import ./code_map { CodeMap }
import ./rules { Role }
import ./runs
import ./sieve { Sieve }
import ./utf8
import ./window { Window }

// The first code points of the pages of 64 from which joined emoji are made. The code points of a
// page only differ in their last byte, so one bucket holds exactly those that are added from it.
const pictograph_pages = [
  0x2600, 0x2640, 0x2680, 0x2700, 0x2740, 0x2780, 0x1f300, 0x1f340, 0x1f380, 0x1f3c0, 0x1f400,
  0x1f440, 0x1f480, 0x1f500, 0x1f600, 0x1f640, 0x1f680, 0x1f900, 0x1f980, 0x1f9c0, 0x1fa40, 0x1fac0,
]

const joiner_page = 0x2000
const flag_page = 0x1f1c0

// The pictographs' pages fill the sieves' buckets in order, and leave two in the last sieve.
const joiner_bucket = 6
const flag_bucket = 7

// Knows some of a table's pictographs, joiners and flag letters, and never takes anything else for
// one.
pub type EmojiSieves { sieves: [Sieve; 3] }

// `roles` holds positions in `Role.all`.
pub fn EmojiSieves.new(roles: CodeMap) -> EmojiSieves {
  var sieves = [Sieve.new(); 3]
  for i, page in pictograph_pages {
    for char in with_role(:pictograph, page, roles) { sieves[i / 8].add(i % 8, char) }
  }

  for char in with_role(:joiner, joiner_page, roles) { sieves[2].add(joiner_bucket, char) }
  for char in with_role(:flag_letter, flag_page, roles) { sieves[2].add(flag_bucket, char) }
  EmojiSieves { sieves }
}

fn with_role(role: Role, page: Int, roles: CodeMap) -> List<Char> {
  utf8.chars_between(page, page + 63).filter(char => Role.all[roles.get(Int(char))] == role)
}

// What a block leaves unfinished. Each field is 1 if the block is known to end in that
// `rules.State`.
pub data Carry { emoji: u64 = 0, joined_emoji: u64 = 0, half_flag: u64 = 0 }

pub inline fn Carry.any(self) -> u64 { @emoji | @joined_emoji | @half_flag }

// `joined` continue a character, and `settled` are the suspects that are accounted for. Those only
// hold if nothing is `doubtful`.
pub data Joins { joined: u64, settled: u64, doubtful: u64, carry: Carry }

// `inside` has the block's continuation bytes, and `marks` has code points that are surely marks.
pub inline fn EmojiSieves.find_joins(
  self,
  window: Window,
  inside: u64,
  marks: u64,
  carry: Carry,
) -> Joins {
  first = @sieves[0].buckets(window)
  second = @sieves[1].buckets(window)
  third = @sieves[2].buckets(window)
  pictographs =
    masks.bitmask_x64(k => (first[k] | second[k] | (third[k] & ((1 << joiner_bucket) - 1))) != 0)
  joiners = masks.bitmask_x64(k => (third[k] & (1 << joiner_bucket)) != 0)
  letters = masks.bitmask_x64(k => (third[k] & (1 << flag_bucket)) != 0)

  // A joiner is only settled if it's between two pictographs that the sieves know.
  after_emoji = runs.after(pictographs, inside | marks, carry.emoji)
  after_joiner = runs.after(joiners, inside, carry.joined_emoji)
  tied = after_joiner.bits & ~inside
  paired = second_letters(letters, inside, carry.half_flag)
  Joins {
    joined: joiners | tied | paired,
    settled: joiners | letters,
    doubtful: (joiners & ~after_emoji.bits) | (tied & ~pictographs),
    carry: Carry {
      emoji: after_emoji.carry,
      joined_emoji: after_joiner.carry,
      half_flag: u64(Int((letters ^ paired) >> 60 != 0)),
    },
  }
}

// Returns the second letter of each flag. A letter has four bytes, so along a run of them, they
// start in the low and the high half of the mask's bytes by turns.
inline fn second_letters(letters: u64, inside: u64, half_flag: u64) -> u64 {
  low_halves: u64 = 0x0f0f_0f0f_0f0f_0f0f
  carried = letters & runs.from(half_flag, inside).bits
  rest = letters ^ carried
  run_starts = rest & ~(rest <<% 4)
  in_high_runs = runs.from(run_starts & low_halves, rest *% 15).bits
  carried | (rest & ~(in_high_runs ^ low_halves))
}

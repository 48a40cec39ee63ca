// Finds the joins in a block of a script with many marks, such as Hindi or Thai, all at once. It
// looks the whole block up in one row of the table, which is the row of its first suspect.

import masks
import ./code_map { CodeMap }
import ./rules { Role }
import ./runs
import ./window { Lanes, Window }

// The bits that say what a role does here. A role with none of them is left to the machine.
const is_known: u8 = 1
const joins_back: u8 = 2
const keeps_link: u8 = 4  // A linker can reach across it.
const is_linker: u8 = 8
const is_consonant: u8 = 16

table traits_of(role: Role) -> u8 {
  :plain or :pictograph        => is_known
  :consonant                   => is_known | is_consonant
  :spacing_mark or :non_joiner => is_known | joins_back
  :mark or :modifier           => is_known | joins_back | keeps_link
  :linker                      => is_known | joins_back | keeps_link | is_linker
  else                         => 0
}

const traits_by_role: Lanes = make_traits()

fn make_traits() -> Lanes {
  var traits = [u8(0); 64]
  for role in Role.all { traits[Int(role)] = traits_of(role) }
  traits
}

// What a block leaves unfinished. Each field is 1 if the block is known to end in that
// `rules.State`, and `consonant` may also be 1 when `linked_consonant` is.
pub data Carry { consonant: u64 = 0, linked_consonant: u64 = 0 }

// `joined` continue a character, and `settled` are the code points that are accounted for. Those
// only hold if nothing is `doubtful`.
pub data Joins { joined: u64, settled: u64, doubtful: u64, carry: Carry }

// `suspect` begins with a code point of two or three bytes. `inside` has the block's continuation
// bytes, and `marks` has code points that are surely marks.
pub inline fn find_joins(
  roles: CodeMap,
  suspect: [u8],
  window: Window,
  inside: u64,
  marks: u64,
  carry: Carry,
) -> Joins {
  require suspect.size >= 2

  traits = traits_in_row(roles, suspect[0], suspect[1], window)
  known = having(traits, is_known)
  through = inside | marks | having(traits, keeps_link)
  linkers = having(traits, is_linker)
  consonants = having(traits, is_consonant)
  ascii = masks.bitmask_x64(k => window.first[k] < 0x80)

  // A linker is only settled if it follows a consonant of this row, and it's known what comes next.
  after_consonant = runs.after(consonants, through, carry.consonant)
  after_linker = runs.from(linkers | carry.linked_consonant, through)
  reached = after_linker.bits & ~through
  Joins {
    joined: having(traits, joins_back) | (reached & consonants),
    settled: known,
    doubtful: (linkers & after_consonant.bits) | (reached & ~(known | ascii)),
    carry: Carry { consonant: after_consonant.carry, linked_consonant: after_linker.carry },
  }
}

inline fn having(traits: Lanes, bit: u8) -> u64 { masks.bitmask_x64(k => (traits[k] & bit) != 0) }

// Returns the traits of each code point that shares a row with the one that begins with these two
// bytes, and 0 for all else. A row's code points differ in their last byte and one bit before it.
inline fn traits_in_row(roles: CodeMap, lead: u8, second: u8, window: Window) -> Lanes {
  var traits = [u8(0); 64]
  by_role = traits_by_role
  if lead < 0xe0 {
    row = roles.row((lead & 31) >> 1)
    for k in 0..64 {
      found = by_role[row[column(window.first[k], window.second[k])] & 63]
      traits[k] = if (window.first[k] | 1) == (lead | 1) { found } else { 0 }
    }
  } else {
    row = roles.row((Int(lead & 15) << 5) | Int((second & 63) >> 1))
    for k in 0..64 {
      found = by_role[row[column(window.second[k], window.third[k])] & 63]
      is_in_row = (window.first[k] == lead) & ((window.second[k] | 1) == (second | 1))
      traits[k] = if is_in_row { found } else { 0 }
    }
  }

  traits
}

inline fn column(before_last: u8, last: u8) -> u8 { ((before_last & 1) << 6) | (last & 63) }

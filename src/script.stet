// Finds the joins in a block of a script with many marks, such as Hindi or Thai, all at once. It
// looks the whole block up in one row of the table, and leaves what's in other rows unsettled.

part proofs/script

import masks
import ./character_spec { Block, is_role_map, role_of }
import ./code_map { CodeMap, Row, row_size }
import ./rules { Role, State }
import ./runs { Reached }
import ./utf8
import ./window { Lanes, Window }

// The bits that say what a role does here. A role with none of them is left to the machine.
const is_known: u8 = 1
const joins_back: u8 = 2
const keeps_link: u8 = 4  // A linker can reach across it.
const is_linker: u8 = 8
const is_consonant: u8 = 16

table traits_of(role: Role) -> u8 {
  :plain or :pictograph        => is_known
  :consonant                   => is_known | is_consonant
  :spacing_mark or :non_joiner => is_known | joins_back
  :mark or :modifier           => is_known | joins_back | keeps_link
  :linker                      => is_known | joins_back | keeps_link | is_linker
  else                         => 0
}

const traits_by_role: Lanes = make_traits()

fn make_traits() -> Lanes {
  var traits = [u8(0); 64]
  for role in Role.all { traits[Int(role)] = traits_of(role) }
  traits
}

// What a block leaves unfinished. Each field is 1 if the block is known to end in that
// `rules.State`, and `consonant` may also be 1 when `linked_consonant` is.
pub data Carry { consonant: u64 = 0, linked_consonant: u64 = 0 }

pub spec fn Carry.fits(self, state: State) -> Bool {
  (@consonant == 0 or (@consonant == 1 and state is :consonant | :linked_consonant))
    and @linked_consonant == Int(state is :linked_consonant)
}

// `joined` continue a character, and `settled` are the code points that are accounted for. Those
// only hold if nothing is `doubtful`.
pub data Joins { joined: u64, settled: u64, doubtful: u64, carry: Carry }

// Says whether these are all of the block's joins in this script, unless there's doubt or a linker
// is missed.
pub spec fn Joins.fits(self, block: Block) -> Bool {
  opaque

  (every k in 0..64 {
    if has_bit(@settled, k) { block.role(k) is some(role) and can_settle(role) }
  })
    and if @doubtful == 0 and every k in 0..64 {
      if block.role(k) == :linker { has_bit(@settled, k) }
    } {
      (every k in 0..64 {
        has_bit(@joined, k) == is_joined(block, k, has_bit(@settled, k))
      }) and @carry.fits(block.state(64))
    }
}

pub spec fn can_settle(role: Role) -> Bool {
  role is :plain | :pictograph | :consonant | :spacing_mark | :non_joiner | :mark | :modifier
    | :linker
}

// Says whether a code point is a mark of any kind that's settled, or is tied by a linker.
pub spec fn is_joined(block: Block, k: Int, is_settled: Bool) -> Bool {
  role = block.role(k) else return false
  (is_settled and role is :spacing_mark | :non_joiner | :mark | :modifier | :linker)
    or (role is :consonant and block.state(k) is :linked_consonant)
}

// The traits of the 128 code points in one row of the table. Those have two or three bytes, and
// only differ in the last one and in one bit before it. `lead` and `second` are the first two bytes
// of one.
pub type Script { lead: u8, second: u8, traits: Row }

// Says whether it's empty, or has the traits of the row that its two bytes name.
pub spec fn Script.fits(self, roles: CodeMap) -> Bool {
  opaque

  number = row_number(@lead, @second)
  0xc0 <= @lead <= 0xef and (@lead < 0xe0 or 0x80 <= @second < 0xc0) and every k in 0..row_size {
    @traits[k] == 0 or @traits[k] == traits_of(role_of(roles, row_size * number + k))
  }
}

spec fn row_number(lead: Int, second: Int) -> Int {
  if lead < 0xe0 { (lead - 0xc0) / 2 } else { (lead - 0xe0) * 32 + (second - 0x80) / 2 }
}

// This has no code points, since none starts with 0xc0 or 0xc1.
pub inline fn Script.empty() -> Script { Script { lead: 0xc0, second: 0, traits: [0; row_size] } }

// Returns the row of the code point that `bytes` begins with, if that has two or three bytes.
internal inline fn Script.of(bytes: [u8], roles: CodeMap) -> Script? {
  proved require is_role_map(roles), bytes.size < 2 or bytes[0] < 0xc0 or 0x80 <= bytes[1] < 0xc0

  claim if result is some(script) { script.fits(roles) }

  [lead, second, ..] = bytes else return none
  number: Size = match lead {
    0xc0..=0xdf => (lead & 31) >> 1
    0xe0..=0xef => (Int(lead & 15) << 5) | Int((second & 63) >> 1)
    else => return none
  }

  row = roles.row(number)
  by_role = traits_by_role
  var traits = [u8(0); row_size]
  for k in 0..row_size { traits[k] = by_role[row[k] & 63] }

  Script { lead, second, traits }
}

// Returns the traits of the block's code points that are in the row, and 0 for all else.
internal inline fn Script.look_up(self, window: Window, block: ProofOnly<Block>) -> Lanes {
  proved require block.is_in(window), @fits(block.roles)

  claim are_traits(result, block)

  row = @traits
  var traits = [u8(0); 64]
  if @lead < 0xe0 {
    for k in 0..64 {
      found = row[column(window.first[k], window.second[k])]
      traits[k] = if (window.first[k] | 1) == (@lead | 1) { found } else { 0 }
    }
  } else {
    for k in 0..64 {
      found = row[column(window.second[k], window.third[k])]
      is_in_row = (window.first[k] == @lead) & ((window.second[k] | 1) == (@second | 1))
      traits[k] = if is_in_row { found } else { 0 }
    }
  }

  prove every k in 0..64 { is_trait(traits[k], block.role(k)) } by {
    looks_up_lane(self, window, block, k)
  }

  traits
}

// Says whether each lane has 0 or its code point's traits.
pub spec fn are_traits(traits: Lanes, block: Block) -> Bool {
  every k in 0..64 { is_trait(traits[k], block.role(k)) }
}

spec fn is_trait(traits: u8, role: Role?) -> Bool {
  traits == 0 or (role is some(known) and traits == traits_of(known))
}

// Returns the code points that `find_joins` accounts for.
pub inline fn settled(traits: Lanes) -> u64 { having(traits, is_known) }

// `inside` has the block's continuation bytes, and `marks` has code points that are surely marks.
internal inline fn find_joins(
  traits: Lanes,
  window: Window,
  inside: u64,
  marks: u64,
  carry: Carry,
  block: ProofOnly<Block>,
) -> Joins {
  proved require block.is_in(window), block.has_inside(inside), block.has_marks(marks)
  proved require are_traits(traits, block), carry.fits(block.state(0))

  claim result.fits(block)

  known = having(traits, is_known)
  through = inside | marks | having(traits, keeps_link)
  linkers = having(traits, is_linker)
  consonants = having(traits, is_consonant)
  ascii = masks.bitmask_x64(k => window.first[k] < 0x80)

  // A linker is only settled if it follows a consonant of this row, and it's known what comes next.
  after_consonant = runs.after(consonants, through, carry.consonant)
  after_linker = runs.from(linkers | carry.linked_consonant, through)
  reached = after_linker.bits & ~through
  spec backs = having(traits, joins_back)
  spec sorted = Sorted { known, backs, through, linkers, consonants, ascii }
  prove every k in 0..64 { sorted.fits_lane(block, k) } by {
    block.read_ascii(k)
    reads_traits(traits[k], block.role(k))
  }

  proof ties_consonants(block, sorted, carry, after_consonant, after_linker)
  Joins {
    joined: having(traits, joins_back) | (reached & consonants),
    settled: known,
    doubtful: (linkers & after_consonant.bits) | (reached & ~(known | ascii)),
    carry: Carry { consonant: after_consonant.carry, linked_consonant: after_linker.carry },
  }
}

inline fn having(traits: Lanes, bit: u8) -> u64 {
  claim every k in 0..64 { has_bit(result, k) == ((traits[k] & bit) != 0) }

  masks.bitmask_x64(k => (traits[k] & bit) != 0)
}

inline fn column(before_last: u8, last: u8) -> u8 { ((before_last & 1) << 6) | (last & 63) }

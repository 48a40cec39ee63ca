// Finds where characters start in a caption that has suspects. Masks settle the usual joins, and
// if they leave any doubt, the machine does the whole block.

import masks
import ./characters { Block }
import ./emoji
import ./join_filter { Sifted }
import ./join_table { JoinTable, block_at }
import ./machine { Machine }
import ./script { Script }
import ./window { Window, block_size, prefetch_beyond }

// Gives `visit` the offset of each block from byte `from` on, and the mask of its characters'
// starts, until it returns false. No earlier block may have had a suspect.
pub simd fn each_block(caption: Str, from: Size, joins: JoinTable, visit: fn(Size, u64) -> Bool) {
  bytes = caption.bytes
  var machine = Machine {}, carry = Carry {}, current = Script.empty()
  for at in from..bytes.size by block_size {
    prefetch_beyond(bytes, at)
    window = Window.new(bytes[at..])
    starts = window.code_point_starts()
    block = block_at(caption, at, joins)
    sifted = join_table.filter_of(joins).sift(window, block)
    joined = joins_by_masks(
      bytes,
      at,
      window,
      sifted,
      joins,
      edit carry,
      edit current,
      block,
    ) else {
      found = machine.find_joins(caption, at, starts, sifted.marks | sifted.suspects, joins)
      carry = Carry { needs_machine: machine.is_pending() }
      found
    }

    if not visit(at, starts ^ joined) { return }
  }
}

// What one block leaves for the next.
data Carry {
  needs_machine: Bool = false,
  emoji: emoji.Carry = emoji.Carry {},
  script: script.Carry = script.Carry {},
}

// Returns the code points that continue a character, or none if there's any doubt.
inline fn joins_by_masks(
  bytes: [u8],
  at: Size,
  window: Window,
  sifted: Sifted,
  joins: JoinTable,
  edit carry: Carry,
  edit current: Script,
  block: ProofOnly<Block>,
) -> u64? {
  require at < bytes.size

  if carry.needs_machine { return none }

  inside = ~window.code_point_starts()
  var joined = sifted.marks, unsettled = sifted.suspects, doubtful: u64 = 0

  // Joiners and flag letters start with a higher byte than most scripts that have many marks do.
  if ((unsettled & masks.bitmask_x64(k => window.first[k] >= 0xe2)) | carry.emoji.any()) != 0 {
    found = join_table.emoji_of(joins).find_joins(window, inside, sifted.marks, carry.emoji, block)
    joined |= found.joined
    unsettled &= ~found.settled
    doubtful |= found.doubtful
    carry.emoji = found.carry
  }

  // The row that served the last block usually serves this one too.
  if unsettled != 0 {
    var traits = current.look_up(window, block)
    if (script.settled(traits) & unsettled) == 0 {
      suspect = bytes[at + masks.first_set_bit(unsettled)..]
      if Script.of(suspect, join_table.roles_of(joins)) is some(next) {
        current = next
        traits = current.look_up(window, block)
      }
    }

    found = script.find_joins(traits, window, inside, sifted.marks, carry.script, block)
    joined |= found.joined
    unsettled &= ~found.settled
    doubtful |= found.doubtful
    carry.script = found.carry
  } else {
    doubtful |= carry.script.linked_consonant
    carry.script = script.Carry {}
  }

  // A mark stands alone after a control, and at the start of a caption.
  follows_control = at == 0 or bytes[at - 1] is 0..=0x1f | 0x7f
  doubtful |= joined & (window.after_controls() | u64(Int(follows_control)))
  if (doubtful | unsettled) == 0 { return joined }

  // A carriage return in the last byte stays unsettled, since its line feed is in the next block.
  returns = window.bytes_equal_to('\r') & (u64.max_value() >> 1)
  if (doubtful | (unsettled ^ returns)) != 0 { return none }

  joined | ((returns << 1) & window.bytes_equal_to('\n'))
}

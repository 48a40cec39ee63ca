// Finds where characters start in a caption that has suspects. Masks settle the usual joins, and
// if they leave any doubt, the machine does the whole block.

part proofs/study

import masks
import ./character_spec { Block }
import ./emoji
import ./join_filter { Sifted }
import ./join_table { JoinTable, block_at, roles_of }
import ./machine { Machine }
import ./rules
import ./script { Script }
import ./utf8
import ./window { Window, block_size, prefetch_beyond }

// Gives `visit` the offset of each block from byte `from` on, and the mask of its characters'
// starts, until it returns false. No earlier block may have had a suspect.
internal simd fn each_block(
  caption: Str,
  from: Size,
  joins: JoinTable,
  visit: fn(Int, u64) -> Bool,
) {
  proved require can_begin(Block { caption, roles: roles_of(joins), at: from })

  bytes = caption.bytes
  var fallback = Machine {}, carry = Carry {}, current = Script.empty()
  for at in from..bytes.size by block_size {
    prefetch_beyond(bytes, at)
    window = Window.new(bytes[at..])
    starts = window.code_point_starts()
    block = block_at(caption, at, joins)
    sifted = join_table.filter_of(joins).sift(window, block)
    joined = joins_by_masks(
      bytes,
      at,
      window,
      sifted,
      joins,
      edit carry,
      edit current,
      block,
    ) else {
      proof machine_can_begin(block, window, starts, sifted)
      found = fallback.find_joins(caption, at, starts, sifted.marks | sifted.suspects, joins)
      carry = Carry { needs_machine: fallback.is_pending() }
      found
    }

    proof leaves_starts(block, window, joined)
    if not visit(at, starts ^ joined) { return }
  }
}

// What one block leaves for the next.
data Carry {
  needs_machine: Bool = false,
  emoji: emoji.Carry = emoji.Carry {},
  script: script.Carry = script.Carry {},
}

// Says whether the masks can take up at a block, with nothing carried into it.
pub spec fn can_begin(block: Block) -> Bool { Carry {}.fits(block) }

spec fn Carry.fits(self, block: Block) -> Bool {
  state = block.state(0)
  @needs_machine
    or (@emoji.fits(state)
      and @script.fits(state)
      and state is not :after_return
      and is_usual(block, 0))
}

// Returns the code points that continue a character, or none if there's any doubt.
inline fn joins_by_masks(
  bytes: [u8],
  at: Size,
  window: Window,
  sifted: Sifted,
  joins: JoinTable,
  edit carry: Carry,
  edit current: Script,
  block: ProofOnly<Block>,
) -> u64? {
  require at < bytes.size
  proved require block.is_in(window),
    block.at == at,
    bytes == block.caption.bytes,
    identical(block.roles, roles_of(joins))
  proved require sifted.fits(block), carry.fits(block), current.fits(block.roles)

  claim current.fits(block.roles)
  claim if result is some(found) {
    block.has_joins(found) and (not block.has(64) or carry.fits(block.next()))
  }

  if carry.needs_machine { return none }

  inside = ~window.code_point_starts()
  var joined = sifted.marks, unsettled = sifted.suspects, doubtful: u64 = 0
  spec var in_emoji = emoji.Joins { joined: 0, settled: 0, doubtful: 0, carry: carry.emoji }
  spec var in_script = script.Joins {
    joined: 0,
    settled: 0,
    doubtful: carry.script.linked_consonant,
    carry: script.Carry {},
  }

  proof begins(block, window, carry)

  // Joiners and flag letters start with a higher byte than most scripts that have many marks do.
  if ((unsettled & masks.bitmask_x64(k => window.first[k] >= 0xe2)) | carry.emoji.any()) != 0 {
    found = join_table.emoji_of(joins).find_joins(window, inside, sifted.marks, carry.emoji, block)
    joined |= found.joined
    unsettled &= ~found.settled
    doubtful |= found.doubtful
    carry.emoji = found.carry
    spec in_emoji = found
  }

  // The row that served the last block usually serves this one too.
  if unsettled != 0 {
    var traits = current.look_up(window, block)
    if (script.settled(traits) & unsettled) == 0 {
      suspect = bytes[at + masks.first_set_bit(unsettled)..]
      prove suspect.size < 2 or suspect[0] < 0xc0 or 0x80 <= suspect[1] < 0xc0 by {
        continues_lead(block, masks.first_set_bit(unsettled))
      }

      if Script.of(suspect, roles_of(joins)) is some(next) {
        current = next
        traits = current.look_up(window, block)
      }
    }

    found = script.find_joins(traits, window, inside, sifted.marks, carry.script, block)
    joined |= found.joined
    unsettled &= ~found.settled
    doubtful |= found.doubtful
    carry.script = found.carry
    spec in_script = found
  } else {
    doubtful |= carry.script.linked_consonant
    carry.script = script.Carry {}
  }

  spec parts = Parts { sifted, in_emoji, in_script }
  follows_control = at == 0 or bytes[at - 1] is 0..=0x1f | 0x7f
  unless_in_doubt(window, joined, unsettled, doubtful, follows_control, proof_only(parts), block)
}

// Adds the line feeds that follow carriage returns, or returns none if anything else is left open.
inline fn unless_in_doubt(
  window: Window,
  joined: u64,
  unsettled: u64,
  doubtful: u64,
  follows_control: Bool,
  parts: ProofOnly<Parts>,
  block: ProofOnly<Block>,
) -> u64? {
  proved require block.is_in(window), parts.fits(block), is_usual(block, 0)
  proved require joined == parts.joined(),
    unsettled == parts.unsettled(),
    doubtful == parts.doubtful()
  proved require follows_control == is_after_control(block, 0)

  claim if result is some(found) { parts.settles(block, found) }

  proof settles(block, window, parts, follows_control)

  // A mark stands alone after a control, and at the start of a caption.
  doubts = doubtful | (joined & (window.after_controls() | u64(Int(follows_control))))
  prove if (doubts | unsettled) == 0 {
    doubts == 0 and joined == joined | ((unsettled <<% 1) & window.bytes_equal_to('\n'))
  }

  if (doubts | unsettled) == 0 { return joined }

  // A carriage return in the last byte stays unsettled, since its line feed is in the next block.
  early_returns = window.bytes_equal_to('\r') & (u64.max_value() >> 1)
  if (doubts | (unsettled ^ early_returns)) != 0 { return none }

  prove doubts == 0 and unsettled == early_returns
  joined | ((early_returns <<% 1) & window.bytes_equal_to('\n'))
}

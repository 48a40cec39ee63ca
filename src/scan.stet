// Finds where visible characters start, a block of 64 bytes at a time.
//
// A mask has a bit for each byte of a block, with the first byte lowest. Every code point is taken
// to start a character, apart from the everyday marks that the filter finds. Only a block in which
// it also finds a suspect needs the rules.

import masks
import ./emoji
import ./join_filter { Sifted }
import ./join_table { JoinTable }
import ./machine { Machine }
import ./script
import ./window { Window, block_size, first_bits }

const group_size = 8

pub simd fn count(caption: Str, joins: JoinTable) -> Size {
  var total: Size = 0
  each_block(caption, joins, (_, starts) => {
    total += starts.count_ones()
    true
  })

  total
}

// Returns the first `wanted` cursor stops, or all of them if there are fewer, and scans no further.
pub simd fn first_stops(caption: Str, wanted: Int, joins: JoinTable) -> List<Size> {
  require wanted >= 0

  var found = List<Size>()
  found.reserve(min(caption.size, wanted + block_size) + group_size)
  each_block(caption, joins, (at, starts) => {
    push_offsets(edit found, at, starts)
    found.size < wanted
  })

  found.push(caption.size)
  found.truncate(wanted)
  found
}

inline fn push_offsets(edit found: List<Size>, at: Size, starts: u64) {
  if starts == u64.max_value() {
    for k in 0..block_size { found.push(at + k) }
    return
  }

  // Writing whole groups, and then dropping the excess, saves a branch for each offset.
  size = found.size + starts.count_ones()
  var left = starts
  for _ in 0..starts.count_ones() by group_size {
    var group: [Size; group_size] = [0; group_size]
    for k in 0..group_size {
      group[k] = at + masks.first_set_bit(left)
      left = masks.clear_first_set_bit(left)
    }

    found.extend(group)
  }

  found.truncate(size)
}

// Gives `visit` each block's offset and the mask of its characters' starts, until it returns false.
inline fn each_block(caption: Str, joins: JoinTable, visit: fn(Size, u64) -> Bool) {
  bytes = caption.bytes

  // A mark at the start of a caption stands alone, as it does after a control.
  var study = Study {}, pending: u64 = 0, follows_control: u64 = 1
  for at in 0..bytes.size by block_size {
    window = Window.new(bytes[at..])
    inside = ~window.code_point_starts()
    starts = ~inside & first_bits(bytes.size - at)
    Sifted { marks, suspects } = join_table.filter_of(joins).sift(window)
    controls = controls_or_leads(window) & starts
    after_controls = (controls <<% 1) | follows_control
    follows_control = controls >> 63

    var joined = marks
    if (suspects | (marks & after_controls) | pending) != 0 {
      block = Block { at, starts, inside, marks, suspects, after_controls }
      joined = study.find_joins(caption, window, block, joins)
      pending = study.pending()
    }

    if not visit(at, starts ^ joined) { return }
  }
}

// What's known of the block at byte `at`. `starts` has its code points, `inside` has their other
// bytes, and `after_controls` has any mark that follows one of ASCII's controls.
data Block { at: Size, starts: u64, inside: u64, marks: u64, suspects: u64, after_controls: u64 }

// What the study of one block leaves for the next.
data Study {
  machine: Machine = Machine {},
  needs_machine: Bool = false,
  emoji: emoji.Carry = emoji.Carry {},
  script: script.Carry = script.Carry {},
}

// Returns 1 if the next block has to be studied, even if it has no suspect.
inline fn Study.pending(self) -> u64 {
  u64(Int(@needs_machine)) | @emoji.any() | @script.consonant | @script.linked_consonant
}

// Returns the code points that continue a character. Masks settle the usual joins, and if they
// leave any doubt, the machine does the whole block.
inline fn Study.find_joins(
  edit self,
  caption: Str,
  window: Window,
  block: Block,
  joins: JoinTable,
) -> u64 {
  if not @needs_machine and @joins_by_masks(caption, window, block, joins) is some(joined) {
    return joined
  }

  var machine = @machine
  joined = machine.find_joins(caption, block.at, block.starts, block.marks | block.suspects, joins)
  self = Study { machine, needs_machine: machine.is_pending() }
  joined
}

inline fn Study.joins_by_masks(
  edit self,
  caption: Str,
  window: Window,
  block: Block,
  joins: JoinTable,
) -> u64? {
  var joined = block.marks, unsettled = block.suspects, doubtful: u64 = 0

  // Joiners and flag letters come after the scripts that have many marks.
  if ((unsettled & masks.bitmask_x64(k => window.first[k] >= 0xe2)) | @emoji.any()) != 0 {
    found = join_table.emoji_of(joins).find_joins(window, block.inside, block.marks, @emoji)
    joined |= found.joined
    unsettled &= ~found.settled
    doubtful |= found.doubtful
    @emoji = found.carry
  }

  if unsettled != 0 {
    suspect = caption.bytes[block.at + masks.first_set_bit(unsettled)..]
    if suspect[0] is not 0xc0..=0xef { return none }

    found = script.find_joins(
      join_table.roles_of(joins),
      suspect,
      window,
      block.inside,
      block.marks,
      @script,
    )
    joined |= found.joined
    unsettled &= ~found.settled
    doubtful |= found.doubtful
    @script = found.carry
  } else {
    doubtful |= @script.linked_consonant
    @script = script.Carry {}
  }

  if (doubtful | unsettled | (joined & block.after_controls)) == 0 { joined } else { none }
}

// Adding 1 makes DEL negative, so one comparison finds all of ASCII's controls. It finds the bytes
// outside ASCII too, but no mark can start right after one of those that starts a code point.
inline fn controls_or_leads(window: Window) -> u64 {
  masks.bitmask_x64(k => i8.wrap(window.first[k] +% 1) <= 0x20)
}

// Finds where visible characters start, a block of 64 bytes at a time.
//
// A mask has a bit for each byte of a block, with the first byte lowest. Every code point is taken
// to start a character, apart from the everyday marks that the filter finds. From the first block
// in which it also finds a suspect, the rest of the caption gets closer study.

import ./bitmap
import ./character_spec { Block }
import ./join_filter { Sifted }
import ./join_table { JoinTable, block_at }
import ./study
import ./window { Window, block_size, prefetch_beyond, window_size }

const group_size = 8

pub simd fn count(caption: Str, joins: JoinTable) -> Size {
  spec roles = join_table.roles_of(joins)
  claim result == character_spec.character_count(caption, roles)

  var total: Size = 0
  spec var done = 0
  each_block(caption, joins, (at, starts) => {
    invariant at == done and total == character_spec.count_before(caption, roles, done)

    proof character_spec.counts_block(Block { caption, roles, at }, starts, 64)
    spec done += block_size
    total += starts.count_ones()
    true
  })

  total
}

// Returns the start of each character, and then the caption's end.
pub simd fn stops(caption: Str, joins: JoinTable) -> List<Size> {
  spec roles = join_table.roles_of(joins)
  claim result.size == character_spec.character_count(caption, roles) + 1
    and result.last() == caption.size
  claim every i in 0..result.size - 1 {
    character_spec.is_start_number(caption, roles, result[i], i)
  }

  var found = List<Size>()
  found.reserve(caption.size + group_size)
  spec var done = 0
  each_block(caption, joins, (at, starts) => {
    invariant at == done and found.size == character_spec.count_before(caption, roles, done)

    spec block = Block { caption, roles, at }
    spec before = found.size
    push_offsets(edit found, at, starts)
    proof character_spec.counts_block(block, starts, 64)
    prove every i in before..found.size {
      character_spec.is_start_number(caption, roles, found[i], i)
    } by {
      character_spec.counts_block(block, starts, found[i] - at)
    }

    spec done += block_size
    true
  })

  found.push(caption.size)
  found
}

// How many blocks were scanned, and how many characters start in them.
pub data Scanned { blocks: Int, characters: Int }

// Puts the characters' starts in `masks`, until there are more than `limit`, or it's full.
pub inline fn record(caption: Str, limit: Size, joins: JoinTable, edit masks: [u64]) -> Scanned {
  require masks.size > 0

  spec roles = join_table.roles_of(joins)
  claim 0 <= result.blocks <= masks.size
    and result.characters == character_spec.count_before(caption, roles, block_size * result.blocks)
  claim every i in 0..result.blocks {
    Block { caption, roles, at: block_size * i }.has_starts(masks[i])
  }

  claim result.characters > limit
    or result.blocks == masks.size
    or block_size * result.blocks >= caption.size

  var blocks = 0, total = 0
  each_block(caption, joins, (at, starts) => {
    invariant at == block_size * blocks
      and 0 <= blocks <= masks.size
      and total == character_spec.count_before(caption, roles, at)
    invariant every i in 0..blocks {
      Block { caption, roles, at: block_size * i }.has_starts(masks[i])
    }

    proof character_spec.counts_block(Block { caption, roles, at }, starts, 64)
    masks[blocks] = starts
    blocks += 1
    total += starts.count_ones()
    total <= limit and blocks < masks.size
  })

  Scanned { blocks, characters: total }
}

// The same for any size of caption, into a new list. A limit may need very little of a huge caption
// or all of it. Room that's reserved and never written costs almost nothing, where filling a bitmap
// with zeros would slow the first case, and retrying with larger ones the second.
pub simd fn record_long(caption: Str, limit: Size, joins: JoinTable) -> (List<u64>, Scanned) {
  spec roles = join_table.roles_of(joins)
  spec blocks = result.0.size
  claim result.1 == Scanned {
    blocks,
    characters: character_spec.count_before(caption, roles, block_size * blocks),
  }

  claim every i in 0..blocks {
    Block { caption, roles, at: block_size * i }.has_starts(result.0[i])
  }

  claim result.1.characters > limit or block_size * blocks >= caption.size

  var masks = List<u64>()
  masks.reserve_exact(caption.size.ceil_div(block_size))
  var total = 0
  each_block(caption, joins, (at, starts) => {
    invariant at == block_size * masks.size
      and total == character_spec.count_before(caption, roles, at)
    invariant every i in 0..masks.size {
      Block { caption, roles, at: block_size * i }.has_starts(masks[i])
    }

    proof character_spec.counts_block(Block { caption, roles, at }, starts, 64)
    masks.push(starts)
    total += starts.count_ones()
    total <= limit
  })

  scanned = Scanned { blocks: masks.size, characters: total }
  (masks, scanned)
}

// Writing whole groups, and then dropping the excess, saves a branch for each offset.
inline fn push_offsets(edit found: List<Size>, at: Size, starts: u64) {
  claim found.size == old found.size + starts.count_ones() and found[..old found.size] == old found
  claim every i in old found.size..found.size {
    bitmap.is_ranked(starts, found[i] - at, i - old found.size)
  }

  for byte in 0..block_size / group_size {
    invariant found.size == old found.size + bitmap.ones_below(starts, group_size * byte)
      and found[..old found.size] == old found

    first = group_size * byte
    bits = u8.wrap(starts >> first)
    positions = bitmap.bit_positions[bits]
    var group: [Size; group_size] = [0; group_size]
    for k in 0..group_size { group[k] = at + first + Int(positions[k]) }

    size = found.size + bits.count_ones()
    proof bitmap.ranks_byte(starts, byte)
    found.extend(group)
    found.truncate(size)
  }
}

// Gives `visit` each block's offset and the mask of its characters' starts, until it returns false.
// The last blocks have a loop of their own, which keeps the first loop short.
inline fn each_block(caption: Str, joins: JoinTable, visit: fn(Int, u64) -> Bool) {
  bytes = caption.bytes
  var at: Size = 0
  while at <= bytes.size - window_size {
    invariant at >= caption.size
      or study.can_begin(Block { caption, roles: join_table.roles_of(joins), at })

    prefetch_beyond(bytes, at)
    starts = simple_starts(Window.whole(bytes[at..]), joins, block_at(caption, at, joins))
      else return study.each_block(caption, at, joins, visit)
    if not visit(at, starts) { return }
    at += block_size
  }

  while at < bytes.size {
    invariant at >= caption.size
      or study.can_begin(Block { caption, roles: join_table.roles_of(joins), at })

    prefetch_beyond(bytes, at)
    starts = simple_starts(Window.padded(bytes[at..]), joins, block_at(caption, at, joins))
      else return study.each_block(caption, at, joins, visit)
    if not visit(at, starts) { return }
    at += block_size
  }
}

// Returns where a block's characters start, unless it has a suspect, or a mark that may stand
// alone.
inline fn simple_starts(window: Window, joins: JoinTable, block: ProofOnly<Block>) -> u64? {
  proved require block.is_in(window), identical(block.roles, join_table.roles_of(joins))
  proved require study.can_begin(block)

  claim if result is some(starts) {
    block.has_starts(starts) and (not block.has(64) or study.can_begin(block.next()))
  }

  Sifted { marks, suspects } = join_table.filter_of(joins).sift(window, block)
  if (suspects | (marks & (window.after_controls() | 1))) != 0 { return none }

  proof study.marks_suffice(block, window, Sifted { marks, suspects })
  window.code_point_starts() ^ marks
}

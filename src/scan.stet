// Finds where visible characters start, a block of 64 bytes at a time.
//
// A mask has a bit for each byte of a block, with the first byte lowest. Every code point is taken
// to start a character, until the filter picks out the suspects that may join. Only those and their
// neighbors go through the rules, which clear the bit of each one that continues a character.

import masks
import ./join_filter { block_size, window_size }
import ./join_table { JoinTable }
import ./rules { Role, State }
import ./utf8

const group_size = 8

pub simd fn count(caption: Str, joins: JoinTable) -> Size {
  var total: Size = 0
  each_block(caption, joins, (_, starts) => {
    total += starts.count_ones()
    true
  })

  total
}

// Returns the first `wanted` cursor stops, or all of them if there are fewer, and scans no further.
pub simd fn first_stops(caption: Str, wanted: Int, joins: JoinTable) -> List<Size> {
  require wanted >= 0

  var found = List<Size>()
  found.reserve(min(caption.size, wanted + block_size) + group_size)
  each_block(caption, joins, (at, starts) => {
    push_offsets(edit found, at, starts)
    found.size < wanted
  })

  found.push(caption.size)
  found.truncate(wanted)
  found
}

inline fn push_offsets(edit found: List<Size>, at: Size, starts: u64) {
  if starts == u64.max_value() {
    for k in 0..block_size { found.push(at + k) }
    return
  }

  // Writing whole groups, and then dropping the excess, saves a branch for each offset.
  size = found.size + starts.count_ones()
  var left = starts
  for _ in 0..starts.count_ones() by group_size {
    var group: [Size; group_size] = [0; group_size]
    for k in 0..group_size {
      group[k] = at + masks.first_set_bit(left)
      left = masks.clear_first_set_bit(left)
    }

    found.extend(group)
  }

  found.truncate(size)
}

// Gives `visit` each block's offset and the mask of its characters' starts, until it returns false.
inline fn each_block(caption: Str, joins: JoinTable, visit: fn(Size, u64) -> Bool) {
  bytes = caption.bytes
  var ending = [u8(0); 2 * window_size], state = State.closed, follows_suspect = false
  for at in 0..bytes.size by block_size {
    left = bytes.size - at
    window = if left >= window_size {
      bytes[at..at + window_size]
    } else {
      copy_ending(bytes, edit ending[..window_size])
      ending[window_size - left..2 * window_size - left]
    }

    var starts = if left < block_size { (u64(1) << left) - 1 } else { u64.max_value() }
    if follows_suspect or not is_simple(window) {
      starts &= code_point_starts(window)
      suspects = join_table.suspects(joins, window)
      var studied = with_neighbors(suspects, starts)

      // The first code point's neighbor is in the block before.
      first = starts & (0 -% starts)
      if follows_suspect {
        studied |= first
      } else if (suspects & first) != 0 {
        state = state_after_passive(caption[..at + first.trailing_zeros()], joins)
      }

      // Of two masks that share no bit, the greater one has the last code point.
      follows_suspect = suspects > (starts ^ suspects)
      starts ^= find_joins(window, studied, joins, edit state)
    }

    if not visit(at, starts) { return }
  }
}

// Puts the caption's last bytes at the end of `buffer`, so that the last block is followed by
// zeros. It usually copies more than is needed, since a copy of a fixed size has no branches.
inline fn copy_ending(bytes: [u8], edit buffer: [u8]) {
  require buffer.size == window_size

  if bytes.size >= window_size {
    buffer.copy_from(bytes[bytes.size - window_size..])
  } else {
    buffer[window_size - bytes.size..].copy_from(bytes)
  }
}

// Says whether each byte of the block is a character by itself.
inline fn is_simple(window: [u8]) -> Bool {
  require window.size == window_size

  masks.bitmask_x64(k => (window[k] >= 0x80) | (window[k] == '\r')) == 0
}

// As signed numbers, UTF-8's continuation bytes are the lowest 64.
inline fn code_point_starts(window: [u8]) -> u64 {
  require window.size == window_size

  masks.bitmask_x64(k => i8.wrap(window[k]) >= -64)
}

// Adds the code points on both sides of each suspect, as far as they start in this block.
inline fn with_neighbors(suspects: u64, starts: u64) -> u64 {
  inside = ~starts
  after = (suspects <<% 1) +% inside  // A carry runs through the suspect's continuation bytes.
  var before = suspects >> 1
  for _ in 0..3 { before |= (before & inside) >> 1 }
  (suspects | before | after) & starts
}

// Returns the state after a text whose last code point isn't active, so that only it matters.
fn state_after_passive(text: Str, joins: JoinTable) -> State {
  var rest = text
  last = rest.next_back() else return :closed
  rules.next_state(:closed, joins.role(last))
}

// Runs the rules over the studied code points, and returns those that continue a character. A gap
// between them needs no care, since neither of its ends is active (`rules.skipping_is_safe`).
inline fn find_joins(window: [u8], studied: u64, joins: JoinTable, edit state: State) -> u64 {
  require window.size == window_size

  var left = studied, joined: u64 = 0
  while left != 0 {
    k = masks.first_set_bit(left)
    step = steps[join_table.role_index(joins, utf8.decode(window.load_be32(k)))][Int(state)]
    state = step.next
    joined |= u64(step.continues) << k
    left = masks.clear_first_set_bit(left)
  }

  joined
}

// The rules as an array, by role and then by state. A row's size is a power of two, for speed.
data Step { next: State = :closed, continues: u8 = 0 }

const steps: [[Step; 16]; Role.all.size] = make_steps()

fn make_steps() -> [[Step; 16]; Role.all.size] {
  var all = [[Step {}; 16]; Role.all.size]
  for role in Role.all {
    for state in State.all {
      continues = u8(Int(rules.continues(state, role)))
      all[Int(role)][Int(state)] = Step { next: rules.next_state(state, role), continues }
    }
  }

  all
}

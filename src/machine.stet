// Runs the rules over a block's suspects and their neighbors, one code point at a time. It handles
// any text and any table.

import masks
import ./join_table { JoinTable }
import ./rules { Role, State }
import ./window { Window, block_size }

// `state` is the state after all the code points that start before byte `at`.
pub data Machine { at: Size = 0, state: State = :closed }

// Returns the code points that continue a character, in the block at byte `at`. `starts` has all of
// the block's code points, and `suspects` has at least those that are active.
pub simd fn Machine.find_joins(
  edit self,
  caption: Str,
  at: Size,
  starts: u64,
  suspects: u64,
  joins: JoinTable,
) -> u64 {
  if @at < at { @catch_up(caption, at, joins) }
  codes = Window.new(caption.bytes[at..]).decode()

  // The first and last code points have neighbors in other blocks. A gap between the studied ones
  // needs no care, since neither of its ends is active (`rules.skipping_is_safe`).
  first = starts & (0 -% starts)
  last = (u64(1) << ((starts | 1).bit_width() - 1)) & starts
  var left = with_neighbors(suspects, starts) | first | last, state = @state, joined: u64 = 0
  while left != 0 {
    k = masks.first_set_bit(left)
    step = steps[join_table.role_index(joins, codes[k])][Int(state)]
    state = step.next
    joined |= u64(step.continues) << k
    left = masks.clear_first_set_bit(left)
  }

  self = Machine { at: min(at + block_size, caption.size), state }
  joined
}

// Says whether the next block should go to the machine too. After most states it could be misread
// otherwise, and after part of a Korean syllable it would probably end up here anyway.
pub fn Machine.is_pending(self) -> Bool { @state is not :open | :emoji | :consonant }

// Moves on to byte `to`, over blocks that were settled without the machine. It only has to read
// from the last code point that isn't active, since that one makes it forget what came before.
fn Machine.catch_up(edit self, caption: Str, to: Size, joins: JoinTable) {
  skipped = caption[next_boundary(caption, @at)..next_boundary(caption, to)]
  var before = skipped
  while before.next_back() is some(char) and rules.is_active(joins.role(char)) {}

  for char in skipped[before.size..].chars { @state = rules.next_state(@state, joins.role(char)) }
}

fn next_boundary(caption: Str, from: Size) -> Size {
  var at = from
  while not caption.is_boundary(at) { at += 1 }
  at
}

// Adds the code points on both sides of each suspect, as far as they start in this block.
inline fn with_neighbors(suspects: u64, starts: u64) -> u64 {
  inside = ~starts
  after = (suspects <<% 1) +% inside  // A carry runs through the suspect's continuation bytes.
  var before = suspects >> 1
  for _ in 0..3 { before |= (before & inside) >> 1 }
  (suspects | before | after) & starts
}

// The rules as an array, by role and then by state. A row's size is a power of two, for speed.
data Step { next: State = :closed, continues: u8 = 0 }

const steps: [[Step; 16]; Role.all.size] = make_steps()

fn make_steps() -> [[Step; 16]; Role.all.size] {
  var all = [[Step {}; 16]; Role.all.size]
  for role in Role.all {
    for state in State.all {
      continues = u8(Int(rules.continues(state, role)))
      all[Int(role)][Int(state)] = Step { next: rules.next_state(state, role), continues }
    }
  }

  all
}

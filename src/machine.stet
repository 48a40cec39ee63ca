// Runs the rules over a block's suspects and their neighbors, one code point at a time. It handles
// any text and any table.

part proofs/machine

import masks
import ./character_spec { Block, role_of, state_at }
import ./code_map { CodeMap }
import ./join_table { JoinTable, roles_of }
import ./rules { Role, State }
import ./runs
import ./utf8 { char_at }
import ./window { Window, block_size }

// `state` is the state after all the code points that start before byte `at`.
pub data Machine { at: Size = 0, state: State = :closed }

pub spec fn Machine.fits(self, caption: Str, joins: JoinTable) -> Bool {
  @at <= caption.size and @state == state_at(caption, roles_of(joins), @at)
}

// Returns the code points that continue a character, in the block at byte `at`. `starts` has all of
// the block's code points, and `suspects` has at least those that are active.
internal simd fn Machine.find_joins(
  edit self,
  caption: Str,
  at: Size,
  starts: u64,
  suspects: u64,
  joins: JoinTable,
) -> u64 {
  require at < caption.size

  spec block = Block { caption, roles: roles_of(joins), at }
  proved require @fits(caption, joins), @at <= at, has_suspects(block, starts, suspects)

  claim block.has_joins(result)
  claim @fits(caption, joins) and @at == min(at + block_size, caption.size)

  if @at < at { @catch_up(caption, at, joins) }
  window = Window.new(caption.bytes[at..])
  codes = window.decode()

  var left = to_study(suspects, starts), state = @state, joined: u64 = 0
  spec var done = 0
  proof studies_neighbors(block, starts, suspects)
  while left != 0 {
    invariant 0 <= done <= block_size and is_in_step(block, starts, suspects, done, state)
    invariant every k in 0..64 {
      has_bit(left, k) == (k >= done and is_studied(starts, suspects, k))
    }

    invariant every k in 0..64 { has_bit(joined, k) == (k < done and block.is_joined(k)) }
    decreases left

    k = masks.first_set_bit(left)
    proof skips(block, starts, suspects, done, k, state)
    proof decodes(block, window, k)
    step = steps[join_table.role_index(joins, codes[k])][Int(state)]
    proof has_step(state, role_of(block.roles, codes[k]))
    proof studies(block, starts, suspects, k, state)
    prove step.continues == Int(block.is_joined(k))
      and is_in_step(block, starts, suspects, k + 1, step.next)
    state = step.next
    proof sets_bit(joined, k, step.continues)
    joined |= u64(step.continues) << k
    left = masks.clear_first_set_bit(left)
    spec done = k + 1
  }

  proof skips(block, starts, suspects, done, block_size, state)
  proof character_spec.keeps_state(
    caption,
    block.roles,
    min(at + block_size, caption.size),
    at + block_size,
  )
  self = Machine { at: min(at + block_size, caption.size), state }
  joined
}

// Says whether `starts` has the block's code points, and `suspects` has at least the active ones.
pub spec fn has_suspects(block: Block, starts: u64, suspects: u64) -> Bool {
  every k in 0..64 {
    if block.role(k) is some(role) {
      has_bit(starts, k) and (has_bit(suspects, k) or not rules.is_active(role))
    } else {
      not has_bit(starts, k) and not has_bit(suspects, k)
    }
  }
}

// Says whether the next block should go to the machine too. After most states it could be misread
// otherwise, and after part of a Korean syllable it would probably end up here anyway.
pub fn Machine.is_pending(self) -> Bool { @state is not :open | :emoji | :consonant }

// Moves on to byte `to`, over blocks that were settled without the machine. It only has to read
// from the last code point that isn't active, since that one makes it forget what came before.
fn Machine.catch_up(edit self, caption: Str, to: Size, joins: JoinTable) {
  require @at <= to <= caption.size
  proved require @fits(caption, joins)

  spec roles = roles_of(joins)
  claim @state == state_at(caption, roles, to)

  (start, end) = (next_boundary(caption, @at), next_boundary(caption, to))
  proof character_spec.keeps_state(caption, roles, @at, start)
  proof character_spec.keeps_state(caption, roles, to, end)

  from = last_inactive(caption, start, end, joins)
  spec var at = from
  for char in caption[from..end].chars {
    invariant from <= at <= end and _rest == caption.bytes[at..end] and caption.is_boundary(at)
    invariant @state == state_at(caption, roles, at)
      or (at < end and is_inactive(caption, roles, at))

    proof character_spec.reads_char(caption, roles, at, char)
    @state = rules.next_state(@state, joins.role(char))
    spec at += char.utf8_size()
  }
}

spec fn is_inactive(caption: Str, roles: CodeMap, at: Int) -> Bool {
  character_spec.role_at(caption, roles, at) is some(role) and not rules.is_active(role)
}

// Returns where the last code point that isn't active starts, or `start` if they all are.
fn last_inactive(caption: Str, start: Size, end: Size, joins: JoinTable) -> Size {
  require start <= end, caption.is_boundary(start), caption.is_boundary(end)

  claim start <= result <= end
  claim caption.is_boundary(result)
  claim result == start or (result < end and is_inactive(caption, roles_of(joins), result))

  var before = caption[start..end]
  while before.next_back() is some(char) {
    at = start + before.size
    if not rules.is_active(joins.role(char)) { return at }
  }

  start
}

fn next_boundary(caption: Str, from: Size) -> Size {
  require from <= caption.size

  claim from <= result <= caption.size and caption.is_boundary(result)
  claim every at in from..result { not caption.is_boundary(at) }

  var at = from
  while at < caption.size and not caption.is_boundary(at) { at += 1 }
  at
}

// The first and last code points have neighbors in other blocks. A gap between the studied ones
// needs no care, since neither of its ends is active (`rules.skipping_is_safe`).
inline fn to_study(suspects: u64, starts: u64) -> u64 {
  first = starts & (0 -% starts)
  last = (u64(1) << ((starts | 1).bit_width() - 1)) & starts
  with_neighbors(suspects, starts) | first | last
}

// Adds the code points on both sides of each suspect, as far as they start in this block.
inline fn with_neighbors(suspects: u64, starts: u64) -> u64 {
  inside = ~starts
  after = (suspects <<% 1) +% inside  // A carry runs through the suspect's continuation bytes.
  var before = suspects >> 1
  for _ in 0..3 { before |= (before & inside) >> 1 }
  (suspects | before | after) & starts
}

type Bit = u8 where it <= 1

// The rules as an array, by role and then by state. A row's size is a power of two, for speed.
data Step { next: State = :closed, continues: Bit = 0 }

const steps: [[Step; 16]; Role.all.size] = make_steps()

fn make_steps() -> [[Step; 16]; Role.all.size] {
  var all = [[Step {}; 16]; Role.all.size]
  for role in Role.all {
    for state in State.all {
      continues = u8(Int(rules.continues(state, role)))
      all[Int(role)][Int(state)] = Step { next: rules.next_state(state, role), continues }
    }
  }

  all
}

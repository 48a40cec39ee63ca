// Why the machine can skip the code points that aren't beside a suspect.

part of machine

// Says whether the last code point before byte k is a suspect, or isn't in the block.
spec fn follows_suspect(starts: u64, suspects: u64, k: Int) -> Bool {
  runs.after(suspects, ~starts, 1).gets_to(~starts, k)
}

// Says whether the first code point from byte k on is a suspect, or isn't in the block.
spec fn meets_suspect(starts: u64, suspects: u64, k: Int) -> Bool {
  if k < 0 or k >= 64 or starts >> k == 0 { return true }
  if has_bit(starts, k) { return has_bit(suspects, k) }
  if has_bit(starts, k + 1) { return has_bit(suspects, k + 1) }
  if has_bit(starts, k + 2) { has_bit(suspects, k + 2) } else { has_bit(suspects, k + 3) }
}

spec fn is_studied(starts: u64, suspects: u64, k: Int) -> Bool {
  opaque

  has_bit(starts, k)
    and (has_bit(suspects, k)
      or follows_suspect(starts, suspects, k)
      or meets_suspect(starts, suspects, k + 1))
}

// Says whether no code point in the mask has more than four bytes.
spec fn has_short_gaps(starts: u64) -> Bool {
  every k in 0..64 { (starts >> k) & 15 != 0 or starts >> k == 0 }
}

proof fn finds_neighbors(starts: u64, suspects: u64) {
  require (suspects & ~starts) == 0, has_short_gaps(starts)

  claim every k in 0..64 {
    has_bit(to_study(suspects, starts), k) == is_studied(starts, suspects, k)
  } by bits
}

proof fn moves_on(starts: u64, suspects: u64, k: Int) {
  require 0 <= k < 64, (suspects & ~starts) == 0, has_short_gaps(starts)

  claim follows_suspect(starts, suspects, 0)
  claim follows_suspect(starts, suspects, k + 1)
    == if has_bit(starts, k) { has_bit(suspects, k) } else { follows_suspect(starts, suspects, k) }
  claim meets_suspect(starts, suspects, k)
    == if has_bit(starts, k) {
      has_bit(suspects, k)
    } else {
      meets_suspect(starts, suspects, k + 1)
    }

  prove every j in 0..64 {
    has_bit(starts, j)
      or meets_suspect(starts, suspects, j) == meets_suspect(starts, suspects, j + 1)
  } by bits
}

proof fn has_regular_masks(block: Block, starts: u64, suspects: u64) {
  require block.at >= 0, has_suspects(block, starts, suspects)

  claim (suspects & ~starts) == 0 and has_short_gaps(starts)

  prove every k in 0..64 { (starts >> k) & 15 != 0 or starts >> k == 0 } by {
    if k < 61 and block.has(k + 3) { block.has_start_near(k) }
    ends_at(starts, k)
  }
}

proof fn ends_at(mask: u64, k: Int) {
  require 0 <= k < 64

  claim if every j in k..64 { not has_bit(mask, j) } { mask >> k == 0 }
  claim if has_bit(mask, k)
      or has_bit(mask, k + 1)
      or has_bit(mask, k + 2)
      or has_bit(mask, k + 3) {
    (mask >> k) & 15 != 0
  }
}

proof fn studies_neighbors(block: Block, starts: u64, suspects: u64) {
  require block.at >= 0, has_suspects(block, starts, suspects)

  claim every k in 0..64 {
    has_bit(to_study(suspects, starts), k) == is_studied(starts, suspects, k)
  }

  claim is_in_step(block, starts, suspects, 0, block.state(0))

  has_regular_masks(block, starts, suspects)
  finds_neighbors(starts, suspects)
}

// The states that a code point which isn't active can leave. Only an active one joins after them.
spec fn is_calm(state: State) -> Bool {
  state is :closed | :open | :emoji | :consonant | :after_vowel | :after_tail
}

// Beside a suspect the machine has the true state. Elsewhere it has one that's as good.
spec fn is_in_step(block: Block, starts: u64, suspects: u64, k: Int, state: State) -> Bool {
  opaque

  if follows_suspect(starts, suspects, k) or meets_suspect(starts, suspects, k) {
    state == block.state(k)
  } else {
    is_calm(state) and is_calm(block.state(k))
  }
}

proof fn skips(block: Block, starts: u64, suspects: u64, from: Int, to: Int, state: State) {
  require block.at >= 0, has_suspects(block, starts, suspects), 0 <= from <= to <= 64
  require is_in_step(block, starts, suspects, from, state),
    every k in from..to { not is_studied(starts, suspects, k) }
  decreases to - from

  claim is_in_step(block, starts, suspects, to, state)
  claim every k in from..to { not block.is_joined(k) }
  claim to < 64 or state == block.state(64)

  if from < to {
    skips(block, starts, suspects, from, to - 1, state)
    has_regular_masks(block, starts, suspects)
    moves_on(starts, suspects, to - 1)
    prove not is_studied(starts, suspects, to - 1)
  }
}

proof fn studies(block: Block, starts: u64, suspects: u64, k: Int, state: State) {
  require block.at >= 0, has_suspects(block, starts, suspects), 0 <= k < 64
  require is_in_step(block, starts, suspects, k, state), is_studied(starts, suspects, k)

  claim block.role(k) is some(role)
    and rules.continues(state, role) == block.is_joined(k)
    and is_in_step(block, starts, suspects, k + 1, rules.next_state(state, role))

  has_regular_masks(block, starts, suspects)
  moves_on(starts, suspects, k)
  block.step(k)
}

proof fn decodes(block: Block, window: Window, k: masks.Lane64) {
  require block.is_in(window)

  claim if block.role(k) is some(role) {
    window.code(k) < code_map.code_count and role == role_of(block.roles, window.code(k))
  }
}

proof fn has_step(state: State, role: Role) {
  spec step = steps[Int(role)][Int(state)]
  claim step.next == rules.next_state(state, role)
    and step.continues == Int(rules.continues(state, role))
}

proof fn sets_bit(mask: u64, k: Int, bit: u8) {
  require 0 <= k < 64, bit <= 1

  claim every j in 0..64 {
    has_bit(mask | (u64(bit) << k), j) == (has_bit(mask, j) or (j == k and bit == 1))
  }
}

// What a visible character is, for claims to use. None of this is compiled.

import ./bitmap
import ./code_map { CodeMap, code_count }
import ./rules { Role, State }
import ./utf8 { char_at }
import ./window { Window, block_size, byte_at }

// Says whether a visible character starts at byte `at`.
pub spec fn starts_character(caption: Str, roles: CodeMap, at: Int) -> Bool {
  role_at(caption, roles, at) is some(role)
    and not rules.continues(state_at(caption, roles, at), role)
}

// Says whether byte `at` is the start of a visible character, or the caption's end.
pub spec fn is_stop(caption: Str, roles: CodeMap, at: Int) -> Bool {
  at == caption.size or starts_character(caption, roles, at)
}

pub spec fn character_count(caption: Str, roles: CodeMap) -> Int {
  count_before(caption, roles, caption.size)
}

// Says whether a visible character starts at byte `at`, and has `number` others before it.
pub spec fn is_start_number(caption: Str, roles: CodeMap, at: Int, number: Int) -> Bool {
  starts_character(caption, roles, at) and count_before(caption, roles, at) == number
}

// Returns how many visible characters start before byte `end`.
pub spec fn count_before(caption: Str, roles: CodeMap, end: Int) -> Int {
  decreases end

  claim 0 <= result <= max(min(end, caption.size), 0)

  if end <= 0 { return 0 }
  count_before(caption, roles, end - 1) + Int(starts_character(caption, roles, end - 1))
}

// Returns the state that the rules reach, by reading each code point that starts before byte `at`.
pub spec fn state_at(caption: Str, roles: CodeMap, at: Int) -> State {
  decreases at

  if at <= 0 { return :closed }
  before = state_at(caption, roles, at - 1)
  if role_at(caption, roles, at - 1) is some(role) {
    rules.next_state(before, role)
  } else {
    before
  }
}

// Returns the role of the code point that starts at byte `at`, if one does.
pub spec fn role_at(caption: Str, roles: CodeMap, at: Int) -> Role? {
  opaque

  claim (result is none) == (byte_at(caption, at) is 0x80..=0xbf)

  role_of(roles, Int(try char_at(caption, at)))
}

// Says whether a map holds positions in `Role.all`, with the fixed roles of ASCII and the ellipsis.
pub spec fn is_role_map(roles: CodeMap) -> Bool {
  opaque

  (every code in 0..code_count { roles.get(code) < Role.all.size })
    and (every code in 0..128 { role_of(roles, code) == role_of_ascii(code) })
    and role_of(roles, Int('…')) is :plain
}

pub spec fn role_of(roles: CodeMap, code: Int) -> Role {
  if 0 <= code < code_count { Role.all.get(roles.get(code)) else :plain } else { :plain }
}

pub spec fn role_of_ascii(code: Int) -> Role {
  if code == '\r' { return :carriage_return }
  if code == '\n' { return :line_feed }
  if code < ' ' or code == 0x7f { :control } else { :plain }
}

// The 64 bytes of a caption from `at` on. The scan's claims number them from 0, as its masks do.
pub spec data Block { caption: Text, roles: CodeMap, at: Int }

pub spec fn Block.role(self, k: Int) -> Role? { role_at(@caption, @roles, @at + k) }
pub spec fn Block.state(self, k: Int) -> State { state_at(@caption, @roles, @at + k) }
pub spec fn Block.byte(self, k: Int) -> u8 { byte_at(@caption, @at + k) }

pub spec fn Block.next(self) -> Block { Block { ..self, at: @at + block_size } }

// Says whether the caption has the block's byte k.
pub spec fn Block.has(self, k: Int) -> Bool { @at + k < @caption.size }

pub spec fn Block.is_in(self, window: Window) -> Bool {
  0 <= @at < @caption.size and window.shows(@caption, @at) and is_role_map(@roles)
}

// Says whether a mask has exactly the bytes where no code point starts.
pub spec fn Block.has_inside(self, mask: u64) -> Bool {
  every k in 0..block_size { has_bit(mask, k) == (@role(k) is none) }
}

// Says whether a mask has nothing but marks and modifiers.
pub spec fn Block.has_marks(self, mask: u64) -> Bool {
  every k in 0..block_size {
    if has_bit(mask, k) { @role(k) is some(:mark | :modifier) }
  }
}

pub spec fn Block.is_joined(self, k: Int) -> Bool {
  @role(k) is some(role) and rules.continues(@state(k), role)
}

// Says whether a mask has exactly the code points that continue a character.
pub spec fn Block.has_joins(self, mask: u64) -> Bool {
  opaque

  every k in 0..block_size { has_bit(mask, k) == @is_joined(k) }
}

// Says whether a mask has exactly the starts of visible characters.
pub spec fn Block.has_starts(self, mask: u64) -> Bool {
  opaque

  every k in 0..block_size {
    has_bit(mask, k) == starts_character(@caption, @roles, @at + k)
  }
}

pub proof fn Block.step(self, k: Int) {
  require @at + k >= 0

  claim @state(k + 1)
    == if @role(k) is some(role) { rules.next_state(@state(k), role) } else { @state(k) }
}

// ASCII has fixed roles, and a code point follows each byte of it.
pub proof fn Block.read_ascii(self, k: Int) {
  require is_role_map(@roles)

  claim if @byte(k) < 0x80 {
    @role(k) == role_of_ascii(@byte(k)) and (@role(k + 1) is not none or not @has(k + 1))
  }
}

// No code point has more than four bytes.
pub proof fn Block.has_start_near(self, k: Int) {
  require @at + k >= 0, @has(k + 3)

  claim @role(k) is not none
    or @role(k + 1) is not none
    or @role(k + 2) is not none
    or @role(k + 3) is not none

  utf8.is_in_code_point(@caption, @at + k + 3)
}

// The state stays as it is over bytes where no code point starts.
pub proof fn keeps_state(caption: Str, roles: CodeMap, from: Int, to: Int) {
  require 0 <= from <= to, every at in from..to { role_at(caption, roles, at) is none }
  decreases to - from

  claim state_at(caption, roles, to) == state_at(caption, roles, from)

  if from < to { keeps_state(caption, roles, from, to - 1) }
}

pub proof fn reads_char(caption: Str, roles: CodeMap, at: Int, char: Char) {
  require char_at(caption, at) == char

  claim role_at(caption, roles, at) == role_of(roles, Int(char))
  claim state_at(caption, roles, at + char.utf8_size())
    == rules.next_state(state_at(caption, roles, at), role_of(roles, Int(char)))
}

pub proof fn counts_block(block: Block, starts: u64, end: Int) {
  require block.at >= 0, block.has_starts(starts), 0 <= end <= 64
  decreases end

  claim count_before(block.caption, block.roles, block.at + end)
    == count_before(block.caption, block.roles, block.at) + bitmap.ones_below(starts, end)

  if end > 0 {
    counts_block(block, starts, end - 1)
    bitmap.one_more_bit(starts, end - 1)
  }
}

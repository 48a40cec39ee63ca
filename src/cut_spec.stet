// Where a preview or a fold should be cut, for claims to use. None of this is compiled. A cut is a
// byte offset.

part proofs/cut_spec

import ./addresses
import ./bitmap
import ./character_spec { count_before, is_start_number, role_of, starts_character, state_at }
import ./code_map { CodeMap }
import ./keycaps { is_keycap }
import ./letters { is_invisible, is_space, is_word_alone, is_word_part }
import ./numbers
import ./tags
import ./utf8 { char_at, char_before }

// Says whether a cut is the best that keeps at most `room` characters. That's the last good one, or
// else the last that's allowed, or else the caption's start.
pub spec fn is_best(caption: Str, roles: CodeMap, room: Int, cut: Int) -> Bool {
  if is_good(caption, roles, room, cut) {
    every at in cut + 1..caption.size { not is_good(caption, roles, room, at) }
  } else {
    (every at in 0..caption.size { not is_good(caption, roles, room, at) })
      and (cut == 0 or is_allowed(caption, roles, room, cut))
      and every at in cut + 1..caption.size { not is_allowed(caption, roles, room, at) }
  }
}

// Says whether a cut is allowed, is at the end of a word, and uses at least half of the room.
pub spec fn is_good(caption: Str, roles: CodeMap, room: Int, at: Int) -> Bool {
  is_allowed(caption, roles, room, at)
    and is_word_end(caption, roles, at)
    and 2 * count_before(caption, roles, at) >= room
}

pub spec fn is_allowed(caption: Str, roles: CodeMap, room: Int, at: Int) -> Bool {
  is_clean(caption, roles, at) and count_before(caption, roles, at) <= room
}

// Says whether a cut is between two characters, is outside every tag, address and number, and
// follows neither a space nor a prefix.
pub spec fn is_clean(caption: Str, roles: CodeMap, at: Int) -> Bool {
  last = char_before(caption, at) else return false
  starts_character(caption, roles, at)
    and not tags.splits_a_tag(caption, at)
    and not addresses.splits_an_address(caption, at)
    and not numbers.splits_a_number(caption, at)
    and not follows_space(caption, at)
    and role_of(roles, Int(last)) is not :prefix
}

// Says whether a space comes before byte `at`, with nothing visible in between.
pub spec fn follows_space(caption: Str, at: Int) -> Bool {
  decreases at

  if at <= 0 { return false }
  last = char_at(caption, at - 1) else return follows_space(caption, at - 1)
  is_space(last) or (is_invisible(last) and follows_space(caption, at - 1))
}

pub spec fn is_word_end(caption: Str, roles: CodeMap, at: Int) -> Bool {
  previous = start_before(caption, roles, at) else return false
  before = char_at(caption, previous) else return false
  after = char_at(caption, at) else return false
  if is_no_break(after) { return not is_tied(caption, at) }

  begins_another = after is '#' | '＃' | '@' | '＠' or has_word_alone(caption, at)
  is_space(after) or has_word_alone(caption, previous) or (is_word_part(before) and begins_another)
}

// Says whether an emoji, or a Chinese or Japanese character, starts at byte `at`.
pub spec fn has_word_alone(caption: Str, at: Int) -> Bool {
  is_keycap(caption, at) or (char_at(caption, at) is some(char) and is_word_alone(char))
}

// Says whether something visible comes after byte `at`, with no spaces but no-break ones before it.
pub spec fn is_tied(caption: Str, at: Int) -> Bool {
  decreases caption.size - at

  if at >= caption.size { return false }
  next = char_at(caption, at) else return is_tied(caption, at + 1)
  if is_space(next) { return is_no_break(next) and is_tied(caption, at + 1) }
  not is_invisible(next) or is_tied(caption, at + 1)
}

spec fn is_no_break(char: Char) -> Bool { char is '\u{a0}' | '\u{2007}' | '\u{202f}' }

// Returns the last start of a visible character before byte `at`.
pub spec fn start_before(caption: Str, roles: CodeMap, at: Int) -> Int? {
  decreases at

  if at <= 0 { return none }
  if starts_character(caption, roles, at - 1) {
    at - 1
  } else {
    start_before(caption, roles, at - 1)
  }
}

// Says whether a bitmap has exactly the starts of visible characters, as far as byte `end`.
pub spec fn is_bitmap(starts: [u64], caption: Str, roles: CodeMap, end: Int) -> Bool {
  end <= 64 * starts.size and every at in 0..end {
    bitmap.holds(starts, at) == starts_character(caption, roles, at)
  }
}

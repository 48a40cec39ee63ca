// Facts about cuts, which the full search and the quick one both use.

part of cut_spec

pub proof fn counts_grow(caption: Str, roles: CodeMap, from: Int, to: Int) {
  require 0 <= from <= to
  decreases to - from

  claim count_before(caption, roles, from)
      + Int(from < to and starts_character(caption, roles, from))
    <= count_before(caption, roles, to)

  if from < to { counts_grow(caption, roles, from, to - 1) }
}

// The cuts that fit are those up to `most`.
pub proof fn most_keeps_room(caption: Str, roles: CodeMap, most: Int, room: Int) {
  require is_start_number(caption, roles, most, room)

  claim every at in 0..caption.size { (count_before(caption, roles, at) <= room) == (at <= most) }
}

pub proof fn bitmap_counts(starts: [u64], caption: Str, roles: CodeMap, end: Int) {
  require end >= 0, is_bitmap(starts, caption, roles, end)
  decreases end

  claim every at in 0..end + 1 {
    bitmap.count_before(starts, at) == count_before(caption, roles, at)
  }

  if end > 0 { bitmap_counts(starts, caption, roles, end - 1) }
}

pub proof fn follows_character(caption: Str, roles: CodeMap, start: Int, at: Int) {
  require start < at,
    starts_character(caption, roles, start),
    every i in start + 1..at { not starts_character(caption, roles, i) }
  decreases at - start

  claim start_before(caption, roles, at) == start
  claim count_before(caption, roles, at) == count_before(caption, roles, start) + 1

  if start + 1 < at { follows_character(caption, roles, start, at - 1) }
}

pub proof fn reads_space(caption: Str, start: Int, char: Char) {
  require char_at(caption, start) == char

  claim every at in start + 1..start + char.utf8_size() + 1 {
    follows_space(caption, at)
      == (is_space(char) or (is_invisible(char) and follows_space(caption, start)))
  }
}

pub proof fn reads_tie(caption: Str, start: Int, char: Char) {
  require char_at(caption, start) == char

  claim is_tied(caption, start + 1) == is_tied(caption, start + char.utf8_size())
}

pub proof fn tells_prefix(caption: Str, roles: CodeMap, at: Int) {
  decreases at

  claim (state_at(caption, roles, at) is :after_prefix)
    == (char_before(caption, at) is some(last) and role_of(roles, Int(last)) is :prefix)

  if at > 0 { tells_prefix(caption, roles, at - 1) }
}

// A search that has passed every later end of a word has found the best cut.
pub proof fn is_last_good(caption: Str, roles: CodeMap, most: Int, room: Int, cut: Int) {
  require is_start_number(caption, roles, most, room),
    0 <= cut <= most,
    2 * count_before(caption, roles, cut) >= room
  require is_clean(caption, roles, cut),
    is_word_end(caption, roles, cut),
    has_no_word_end(caption, roles, cut, most)

  claim is_best(caption, roles, room, cut)

  most_keeps_room(caption, roles, most, room)
}

// So has one that found no end of a word before it had wasted too much, and took the last clean
// cut.
pub proof fn is_last_allowed(
  caption: Str,
  roles: CodeMap,
  most: Int,
  room: Int,
  reached: Int,
  cut: Int,
) {
  require is_start_number(caption, roles, most, room), 0 <= reached <= most, 0 <= cut <= most
  require has_no_word_end(caption, roles, reached, most),
    reached == 0 or 2 * count_before(caption, roles, reached) < room
  require cut == 0 or is_clean(caption, roles, cut),
    every at in cut + 1..most + 1 { not is_clean(caption, roles, at) }

  claim is_best(caption, roles, room, cut)

  most_keeps_room(caption, roles, most, room)
}

// Says whether no clean cut after `from`, up to `most`, is at the end of a word.
pub spec fn has_no_word_end(caption: Str, roles: CodeMap, from: Int, most: Int) -> Bool {
  every at in from + 1..most + 1 {
    not (is_clean(caption, roles, at) and is_word_end(caption, roles, at))
  }
}

pub proof fn counts_whole(caption: Str, roles: CodeMap, end: Int) {
  require end >= 0
  decreases end

  claim count_before(caption, roles, end) <= count_before(caption, roles, caption.size)
  claim end < caption.size
    or count_before(caption, roles, end) == count_before(caption, roles, caption.size)

  if end > caption.size { counts_whole(caption, roles, end - 1) }
}

pub proof fn is_made_of_blocks(starts: [u64], caption: Str, roles: CodeMap, blocks: Int) {
  require 0 <= blocks <= starts.size
  require every i in 0..blocks {
    character_spec.Block { caption, roles, at: 64 * i }.has_starts(starts[i])
  }

  claim is_bitmap(starts, caption, roles, 64 * blocks)
    and is_bitmap(starts[..blocks], caption, roles, 64 * blocks)
}

// The caption's first code point starts a character.
pub proof fn has_character_before(caption: Str, roles: CodeMap, at: Int) {
  require 0 < at <= caption.size
  decreases at

  claim start_before(caption, roles, at) is some(start) and starts_character(caption, roles, start)
  claim char_before(caption, at) is not none

  if at > 1 { has_character_before(caption, roles, at - 1) }
}

// What an allowed cut and an ellipsis come to.
pub proof fn is_harmless(caption: Str, roles: CodeMap, room: Int, cut: Int, shown: Str) {
  require character_spec.is_role_map(roles),
    room >= 0,
    0 <= cut < caption.size,
    cut == 0 or is_allowed(caption, roles, room, cut)
  require shown == caption.bytes[..cut] + "…"

  claim character_spec.character_count(shown, roles) <= room + 1
  claim starts_character(shown, roles, cut) and not tags.splits_a_tag(caption, cut)

  reads_alike(caption, shown, roles, cut, cut)
  tells_prefix(caption, roles, cut)
}

// Two texts that begin alike have the same characters there.
pub proof fn reads_alike(a: Str, b: Str, roles: CodeMap, size: Int, end: Int) {
  require 0 <= end <= size, a.is_boundary(size), size <= b.size, a.bytes[..size] == b.bytes[..size]
  decreases end

  claim state_at(a, roles, end) == state_at(b, roles, end)
  claim count_before(a, roles, end) == count_before(b, roles, end)

  if end > 0 {
    reads_alike(a, b, roles, size, end - 1)
    prove char_at(a, end - 1) == char_at(b, end - 1)
  }
}

// Nothing joins the start of a caption, so its bitmap has 0.
pub proof fn bitmap_begins(starts: [u64], caption: Str, roles: CodeMap, end: Int) {
  require caption.size > 0, end > 0, is_bitmap(starts, caption, roles, end)

  claim bitmap.holds(starts, 0)

  prove starts_character(caption, roles, 0)
}

// Why the cut before the last run of spaces is the best one, when the quick search takes it.

part of quick_cut

// The masks that `at_space` works from.
spec data Seen { spaces: u64, signs: u64, edges: u64, code_points: u64 }

spec fn Seen.fits_lane(self, block: Block, k: Int) -> Bool {
  tells(block, k, has_bit(@edges, k))
    and has_bit(@spaces, k) == (block.byte(k) == ' ')
    and has_bit(@signs, k) == (block.byte(k) is '#' | '@')
    and has_bit(@code_points, k) == (char_at(block.caption, block.at + k) is not none)
}

// Says whether the answer flags lane k if it has to.
spec fn tells(block: Block, k: Int, is_edge: Bool) -> Bool {
  char = char_at(block.caption, block.at + k) else return true
  if letters.is_space(char) and char != ' ' { return is_edge }
  is_edge or not (cut_spec.has_word_alone(block.caption, block.at + k) or char is '＃' | '＠')
}

proof fn sees_lane(edges: WordEdges, block: Block, window: Window, k: masks.Lane64) {
  require block.at >= 0, window.shows_lane(block.caption, block.at, k)

  spec is_key = keycaps.may_begin_with(window.first[k], window.second[k])
  claim tells(block, k, edges.sieve.by_four(window, k) != 0 or window.first[k] < ' ' or is_key)

  sieve.sifts_code_points(edges.sieve, window, block.caption, block.at, k)
  if char_at(block.caption, block.at + k) is some(char) {
    if Int(char) < 0x80 { letters.knows_ascii(char) }
  }
}

// Says whether the last run of spaces, up to lane `last`, starts at `position`.
spec fn is_last_run(spaces: u64, last: Int, position: Int) -> Bool {
  0 <= position <= last
    and has_bit(spaces, position)
    and not has_bit(spaces, position - 1)
    and every k in position + 1..last + 1 { not has_bit(spaces, k) or has_bit(spaces, k - 1) }
}

proof fn finds_last_run(spaces: u64, last: Int) {
  require spaces != 0, 0 <= last < 64, every k in last + 1..64 { not has_bit(spaces, k) }

  claim is_last_run(spaces, last, last_set_bit(spaces & ~(spaces <<% 1)))
}

spec fn lanes_between(first: masks.Lane64, last: masks.Lane64) -> u64 {
  claim every k in 0..64 { has_bit(result, k) == (first <= k <= last) }

  bits_through(last) & (u64.max_value() <<% first)
}

proof fn is_best_if_near(
  block: Block,
  seen: Seen,
  last: masks.Lane64,
  position: masks.Lane64,
  room: Int,
) {
  spec dropped = lanes_between(position, last)

  require block.at >= 0,
    is_role_map(block.roles),
    is_start_number(block.caption, block.roles, block.at + last, room)
  require is_last_run(seen.spaces, last, position),
    every k in 0..last + 1 { seen.fits_lane(block, k) }
  require ((seen.edges | (seen.signs & ~(seen.spaces <<% 1))) & dropped) == 0

  spec cut = block.at + position

  require cut > 0, not cut_spec.follows_space(block.caption, cut)

  claim if 2 * ((seen.code_points & dropped).count_ones() - 1) <= room
      and starts_character(block.caption, block.roles, cut) {
    cut_spec.is_best(block.caption, block.roles, room, cut)
  }

  if 2 * ((seen.code_points & dropped).count_ones() - 1) <= room
      and starts_character(block.caption, block.roles, cut) {
    prove seen.fits_lane(block, position) and seen.fits_lane(block, last)
    prove char_at(block.caption, cut) == ' '

    // The cut is clean, and ends a word.
    cut_spec.has_character_before(block.caption, block.roles, cut)
    tags.space_splits_no_tag(block.caption, cut)
    cut_spec.tells_prefix(block.caption, block.roles, cut)
    block.read_ascii(position)
    letters.knows_spaces()

    // No later cut is both.
    prove every k in 0..64 {
      if has_bit(dropped, k) {
        not has_bit(seen.edges, k) and (not has_bit(seen.signs, k) or has_bit(seen.spaces, k - 1))
      }
    }

    prove every at in cut + 1..block.at + last + 1 {
      not (cut_spec.is_clean(block.caption, block.roles, at)
        and cut_spec.is_word_end(block.caption, block.roles, at))
    } by {
      ends_no_word(block, seen, position, at - block.at)
    }

    // It wastes little enough.
    wastes_at_most(block, seen, position, last, last)
    bitmap.one_more_bit(seen.code_points & dropped, last)
    bitmap.ones_grow(seen.code_points & dropped, last + 1, 64)
    cut_spec.is_last_good(block.caption, block.roles, block.at + last, room, cut)
  }
}

proof fn ends_no_word(block: Block, seen: Seen, position: Int, end: Int) {
  require 0 <= position < end < 64,
    block.at >= 0,
    starts_character(block.caption, block.roles, block.at + position)
  require every k in position..end + 1 { seen.fits_lane(block, k) and not has_bit(seen.edges, k) }
  require has_bit(seen.spaces, end - 1)
    or not (has_bit(seen.spaces, end) or has_bit(seen.signs, end))

  spec at = block.at + end
  claim not (cut_spec.is_clean(block.caption, block.roles, at)
    and cut_spec.is_word_end(block.caption, block.roles, at))

  letters.knows_spaces()
  follows_no_word_alone(block, seen, position, end)
}

proof fn follows_no_word_alone(block: Block, seen: Seen, position: Int, end: Int) {
  require 0 <= position < end < 64,
    block.at >= 0,
    starts_character(block.caption, block.roles, block.at + position)
  require every k in position..end { seen.fits_lane(block, k) and not has_bit(seen.edges, k) }
  decreases end

  claim cut_spec.start_before(block.caption, block.roles, block.at + end) is some(start)
    and not cut_spec.has_word_alone(block.caption, start)

  if end - 1 > position { follows_no_word_alone(block, seen, position, end - 1) }
}

proof fn wastes_at_most(
  block: Block,
  seen: Seen,
  position: masks.Lane64,
  last: masks.Lane64,
  end: Int,
) {
  require position <= end <= last,
    block.at >= 0,
    every k in 0..last + 1 { seen.fits_lane(block, k) }
  decreases end

  spec dropped = seen.code_points & lanes_between(position, last)
  claim count_before(block.caption, block.roles, block.at + end)
    <= count_before(block.caption, block.roles, block.at + position)
      + bitmap.ones_below(dropped, end)

  if end > position {
    wastes_at_most(block, seen, position, last, end - 1)
    bitmap.one_more_bit(dropped, end - 1)
    prove seen.fits_lane(block, end - 1)
  }
}

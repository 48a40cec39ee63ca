// Why a fold's search finds the right cut, and why that cut does no harm.

part of fold_spec

pub proof fn ellipsis_counts_once(roles: CodeMap) { claim character_count("…", roles) == 1 }

// A text of whole characters fits if it has no more of them than both limits allow.
pub proof fn Fold.fits_by_count(self, end: Int) {
  require @max_lines > 0, 0 <= end <= @caption.size, is_stop(@caption, @roles, end)

  claim @fits_before(end)
    == (count_before(@caption, @roles, end) <= min(@limit, @characters_on_lines()))
}

// `start` is that of the character which holds the first line break too many.
pub proof fn Fold.ends_at_break(self, start: Int, line_break: Int) {
  require 0 <= start <= line_break,
    lines.starts_break(@caption, line_break),
    breaks_before(@caption, line_break) == @max_lines - 1
  require starts_character(@caption, @roles, start),
    every at in start + 1..line_break + 1 { not starts_character(@caption, @roles, at) }

  claim @characters_on_lines() == count_before(@caption, @roles, start)

  last = end_of_lines(@caption, @max_lines, @caption.size)
  if line_break < last { lines.breaks_grow(@caption, line_break, last) }
  if start < line_break {
    cut_spec.follows_character(@caption, @roles, start, line_break)
  }
}

// If no line break too many comes before byte `end`, only a character that reaches past it can fail
// to be on the lines.
pub proof fn Fold.has_lines_to(self, end: Int) {
  require 0 <= end <= @caption.size, breaks_before(@caption, end) < @max_lines

  claim @characters_on_lines() >= count_before(@caption, @roles, end) - 1
}

pub proof fn Fold.is_harmless(self, ending: Str, kept: Int, has_more: Bool, shown: Str) {
  require character_spec.is_role_map(@roles), @max_lines > 0, 0 <= kept <= @caption.size
  require stands_apart(ending), line_count(ending) == 1, character_count(ending, @roles) <= @limit
  require @is_right(ending, kept, has_more)
  require shown == @caption.bytes[..kept] + if has_more { ending.bytes } else { [] }

  claim character_count(shown, @roles) <= @limit and line_count(shown) <= @max_lines
  claim is_stop(@caption, @roles, kept) and is_stop(shown, @roles, kept)
  claim not tags.splits_a_tag(@caption, kept) and not addresses.splits_an_address(@caption, kept)
  claim not numbers.splits_a_number(@caption, kept)
  claim has_more == not gaps.is_blank_from(@caption, kept)

  @keeps_what_fits(ending, kept, has_more)
  cut_spec.reads_alike(@caption, shown, @roles, kept, kept)
  lines.reads_alike(@caption, shown, kept, kept)
  if has_more {
    cut_spec.tells_prefix(@caption, @roles, kept)
    counts_ending(shown, @roles, kept, ending, ending.size)
    lines.adds_no_break(shown, kept, ending, ending.size)
  }
}

pub proof fn Fold.loses_no_word(self, ending: Str, kept: Int, has_more: Bool) {
  require @is_right(ending, kept, has_more)

  claim if has_more {
    punctuation.loses_no_word(@caption, @roles, @room(ending), kept)
  } else {
    not punctuation.has_droppable(@caption, kept, @caption.size)
  }

  punctuation.droppable_is_visible()
}

proof fn Fold.keeps_what_fits(self, ending: Str, kept: Int, has_more: Bool) {
  require @max_lines > 0,
    character_count(ending, @roles) <= @limit,
    @is_right(ending, kept, has_more)

  claim @fits_before(kept) and is_stop(@caption, @roles, kept)
  claim not tags.splits_a_tag(@caption, kept) and not addresses.splits_an_address(@caption, kept)
  claim not numbers.splits_a_number(@caption, kept)
  claim has_more == not gaps.is_blank_from(@caption, kept)
  claim if has_more {
    (kept == 0 or cut_spec.is_clean(@caption, @roles, kept))
      and count_before(@caption, @roles, kept) + character_count(ending, @roles) <= @limit
  }

  if has_more {
    if char_at(ending, 0) == '…' {
      punctuation.leaves_allowed_cut(@caption, @roles, @room(ending), kept)
    }

    @fits_by_count(kept)

    // As in a preview, the cut comes before the blank end, so something visible is hidden.
    blank_ends.cut_hides_more(@caption, @roles, @room(ending), kept)
  } else {
    blank_ends.splits_nothing(@caption, @roles, kept)
  }
}

// An ending that stands apart has the same characters after a cut as it has alone.
proof fn counts_ending(shown: Str, roles: CodeMap, cut: Int, ending: Str, end: Int) {
  require character_spec.is_role_map(roles),
    0 <= cut <= shown.size,
    shown.bytes[cut..] == ending.bytes
  require stands_apart(ending), state_at(shown, roles, cut) is not :after_prefix
  require 0 <= end <= ending.size
  decreases end

  claim count_before(shown, roles, cut + end)
    == count_before(shown, roles, cut) + count_before(ending, roles, end)
  claim end == 0
    or (state_at(shown, roles, cut + end) == state_at(ending, roles, end)
      and starts_character(shown, roles, cut))

  if end > 0 {
    counts_ending(shown, roles, cut, ending, end - 1)
    prove char_at(shown, cut + end - 1) == char_at(ending, end - 1)
    prove character_spec.role_at(shown, roles, cut + end - 1)
      == character_spec.role_at(ending, roles, end - 1)
    prove character_spec.role_at(ending, roles, 0) == :plain
  }
}

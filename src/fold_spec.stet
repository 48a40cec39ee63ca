// What a fold or a preview should show, for claims to use. None of this is compiled.

part proofs/fold_spec

import ./addresses
import ./blank_ends
import ./character_spec { character_count, count_before, is_stop, starts_character, state_at }
import ./code_map { CodeMap }
import ./cut_spec
import ./gaps
import ./lines { breaks_before, line_count }
import ./numbers
import ./punctuation
import ./tags
import ./utf8 { char_at }

// A caption, and the table and limits that it's folded by.
pub spec data Fold { caption: Text, roles: CodeMap, limit: Int, max_lines: Int }

// Says whether the caption's first `kept` bytes are the ones to show, and whether the ending
// should follow them.
pub spec fn Fold.is_right(self, ending: Str, kept: Int, has_more: Bool) -> Bool {
  blank_end = blank_ends.start_from(@caption, @roles, 0)
  if @fits_before(@caption.size) { return kept == @caption.size and not has_more }
  if @fits_before(blank_end) { return kept == blank_end and not has_more }
  if not (has_more and 0 <= kept < @caption.size) { return false }

  if char_at(ending, 0) == '…' {
    punctuation.is_left_of_best(@caption, @roles, @room(ending), kept)
  } else {
    cut_spec.is_best(@caption, @roles, @room(ending), kept)
  }
}

// The same for a preview, whose limit is at least 1.
pub spec fn is_right_preview(
  caption: Str,
  roles: CodeMap,
  limit: Int,
  kept: Int,
  has_more: Bool,
) -> Bool {
  blank_end = blank_ends.start_from(caption, roles, 0)
  if character_count(caption, roles) <= limit { return kept == caption.size and not has_more }
  if count_before(caption, roles, blank_end) <= limit { return kept == blank_end and not has_more }
  has_more and punctuation.is_left_of_best(caption, roles, limit - 1, kept)
}

// Returns how many characters can come before the ending.
pub spec fn Fold.room(self, ending: Str) -> Int {
  min(@limit - character_count(ending, @roles), @characters_on_lines())
}

// Says whether what's before byte `end` is within both limits.
pub spec fn Fold.fits_before(self, end: Int) -> Bool {
  count_before(@caption, @roles, end) <= @limit and breaks_before(@caption, end) + 1 <= @max_lines
}

// Returns how many whole characters come before the line break that would start one line too many,
// or how many there are if none would.
pub spec fn Fold.characters_on_lines(self) -> Int {
  end = end_of_lines(@caption, @max_lines, @caption.size)
  count_before(@caption, @roles, end) - Int(not is_stop(@caption, @roles, end))
}

// Returns the last offset, up to `end`, that has at most `max_lines` lines before it.
spec fn end_of_lines(caption: Str, max_lines: Int, end: Int) -> Int {
  decreases end

  claim 0 <= result <= max(end, 0)
  claim max_lines <= 0 or breaks_before(caption, result) < max_lines
  claim every at in result + 1..end + 1 { breaks_before(caption, at) >= max_lines }

  if end <= 0 { return 0 }
  if breaks_before(caption, end) < max_lines {
    end
  } else {
    end_of_lines(caption, max_lines, end - 1)
  }
}

// Says whether an ending is empty, or begins with an ellipsis or a space.
pub spec fn stands_apart(ending: Str) -> Bool {
  ending.size == 0 or char_at(ending, 0) is some('…' | ' ')
}

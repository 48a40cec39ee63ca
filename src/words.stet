// Recognizes the ends of words, which are the best places to cut.

import ./gaps
import ./keycaps
import ./letters { is_no_break_space, is_space, is_word_alone, is_word_part }
import ./tags
import ./utf8 { char_from }

// Says whether a word ends between the visible characters that start at `previous` and at `at`.
pub fn ends_between(caption: Str, previous: Size, at: Size) -> Bool {
  require previous < at < caption.size, caption.is_boundary(previous), caption.is_boundary(at)

  (before, after) = (char_from(caption, previous), char_from(caption, at))
  if is_no_break_space(after) {
    // A word can only end at a gap's first space, so a long gap is only read once.
    return gaps.space_before(caption, at) is none and not gaps.ties_across(caption, at)
  }

  if is_space(after) or is_word_alone(before) or keycaps.starts_at(caption, previous) {
    return true
  }

  begins_another = tags.is_sign(after) or is_word_alone(after) or keycaps.starts_at(caption, at)
  begins_another and is_word_part(before)
}

// Why dropping punctuation does no harm.

part of punctuation

// What's left of the best cut is allowed in the same room.
pub proof fn leaves_allowed_cut(caption: Str, roles: CodeMap, room: Int, kept: Int) {
  require kept >= 0, is_left_of_best(caption, roles, room, kept)

  claim kept == 0 or cut_spec.is_allowed(caption, roles, room, kept)
  claim loses_no_word(caption, roles, room, kept)
}

pub proof fn droppable_is_visible() {
  claim every char: Char {
    if is_droppable(char) { not is_space(char) and not is_invisible(char) }
  }
}

proof fn stops_at_letter(caption: Str, roles: CodeMap, cut: Int) {
  require 0 < cut <= caption.size, caption[cut - 1] is 'a'..='z'

  claim is_left(caption, roles, cut, cut)
}

// Why a space, a sign or any other stray code point ends a tag.

part of tags

proof fn punctuation_is_not_a_part(char: Char) {
  claim if char is '#' | '＃' | '@' | '＠' | '-' | '.' | ' ' {
    not letters.is_word_or_emoji_part(char) and not letters.is_word_part(char)
  }
}

pub proof fn space_splits_no_tag(caption: Str, at: Int) {
  require 0 <= at < caption.size, caption[at] == ' '

  claim not splits_a_tag(caption, at)
}

// A tag that reaches a byte is split by any cut on the way there.
pub proof fn is_split_throughout(caption: Str, start: Int, end: Int) {
  require tag_reaches(caption, start, end)

  claim 0 <= start < end
  claim every at in start + 1..end + 1 { char_at(caption, at) is none or splits_a_tag(caption, at) }
}

// Why a space, a sign or any other stray code point ends a tag.

part of tags

proof fn punctuation_is_not_a_part(char: Char) {
  claim if char is '#' | '＃' | '@' | '＠' | '-' | '.' | ' ' | '\n' | '\r' {
    not letters.is_word_or_emoji_part(char) and not letters.is_word_part(char)
  }
}

pub proof fn space_splits_no_tag(caption: Str, at: Int) {
  require 0 <= at < caption.size, caption[at] == ' '

  claim not splits_a_tag(caption, at)
}

// A tag that reaches a byte is split by any cut on the way there.
pub proof fn is_split_throughout(caption: Str, start: Int, end: Int) {
  require tag_reaches(caption, start, end)

  claim 0 <= start < end
  claim every at in start + 1..end + 1 { char_at(caption, at) is none or splits_a_tag(caption, at) }
}

proof fn blank_is_no_punctuation(char: Char) {
  claim if char is '#' | '＃' | '@' | '＠' | '-' | '.' | '*' | '0'..='9' {
    not letters.is_space(char) and not letters.is_invisible(char)
  }
}

// No tag starts among spaces and invisible code points.
pub proof fn stays_outside(caption: Str, from: Int) {
  require caption.is_boundary(from),
    gaps.is_blank_from(caption, from),
    not splits_a_tag(caption, from)

  claim every at in from..caption.size + 1 { not splits_a_tag(caption, at) }

  prove every start in 0..caption.size {
    every at in from..caption.size + 1 { not tag_reaches(caption, start, at) }
  } by {
    if char_at(caption, start) is some(char) { blank_is_no_punctuation(char) }
  }
}

// Any other tag would have to hold this one's sign, or have its own in this one's body.
proof fn is_only_tag(caption: Str, start: Int, from: Int, end: Int) {
  require from < end, every at in from..end { tag_reaches(caption, start, at) }

  claim every other in 0..end {
    if tag_reaches(caption, other, end) { other == start }
  }
}

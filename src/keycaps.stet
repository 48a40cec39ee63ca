// Recognizes keycap emoji, such as 1️⃣. They're the only emoji that begin with ASCII, so their first
// code point doesn't tell them from a digit, a star or the sign of a hashtag.

import ./utf8 { char_at }

pub spec fn is_keycap(caption: Str, at: Int) -> Bool {
  char_at(caption, at) is some('#' | '*' | '0'..='9') and is_ending(caption, at + 1)
}

// These make an emoji of what's before them.
pub spec fn is_ending(caption: Str, at: Int) -> Bool {
  char_at(caption, at) is some('\u{fe0f}' | '\u{20e3}')
}

pub fn starts_at(caption: Str, at: Size) -> Bool {
  require at < caption.size

  claim result == is_keycap(caption, at)

  caption[at] is '#' | '*' | '0'..='9' and has_ending_at(caption, at + 1)
}

pub fn has_ending_at(caption: Str, at: Size) -> Bool {
  require caption.is_boundary(at)

  claim result == is_ending(caption, at)

  text = caption[at..]
  text.starts_with("\u{fe0f}") or text.starts_with("\u{20e3}")
}

// Passes the first two bytes of every keycap, and few others.
pub inline fn may_begin_with(first: u8, second: u8) -> Bool {
  '#' <= first <= '9' and second >= 0xe2
}

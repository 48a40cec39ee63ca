// Recognizes hashtags and mentions. They're read as code points, as a service that links them does,
// so a caller's table doesn't change them.

import ./letters

type Kind = hashtag | mention

// Returns where a tag starts, if cutting the caption at byte `at` would leave part of it.
pub fn start_around(caption: Str, at: Size) -> Size? {
  require caption.is_boundary(at)

  // No tag holds a second sign, so only the nearest one matters.
  var before = caption[..at]
  while before.next_back() is some(char) {
    if kind_of(char) is some(kind) {
      body = before.size + char.utf8_size()
      return if is_body_longer(kind, caption[body..], at - body) { before.size } else { none }
    }

    if not (is_part(:hashtag, char) or is_inner_punctuation(:mention, char)) { return none }
  }

  none
}

// Says whether the tag whose sign is followed by `text` takes more than `size` bytes of it.
fn is_body_longer(kind: Kind, text: Str, size: Int) -> Bool {
  if kind is :hashtag and is_keycap_ending(text) { return false }

  var taken = 0, follows_part = false
  for char in text.chars {
    taken += char.utf8_size()
    if is_part(kind, char) {
      if taken > size { return true }
      follows_part = true
    } else if follows_part and is_inner_punctuation(kind, char) {
      follows_part = false
    } else {
      return false
    }
  }

  false
}

// These make an emoji of the # before them.
fn is_keycap_ending(text: Str) -> Bool {
  text.starts_with("\u{fe0f}") or text.starts_with("\u{20e3}")
}

pub const wide_signs: List<Char> = ['＃', '＠']

pub fn is_sign(char: Char) -> Bool { kind_of(char) is not none }

table kind_of(char: Char) -> Kind? {
  '#' or '＃' => :hashtag
  '@' or '＠' => :mention
  else        => none
}

fn is_part(kind: Kind, char: Char) -> Bool {
  if kind is :hashtag { letters.is_word_or_emoji_part(char) } else { letters.is_word_part(char) }
}

// These only count between two parts, as in @ann.lee, and not at the end of a sentence.
fn is_inner_punctuation(kind: Kind, char: Char) -> Bool {
  char == '-' or (kind is :mention and char == '.')
}

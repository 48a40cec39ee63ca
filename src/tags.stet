// Recognizes hashtags and mentions. They're read as code points, as a service that links them does,
// so a caller's table doesn't change them.

part proofs/tags

import ./gaps
import ./keycaps { is_keycap }
import ./letters
import ./utf8 { char_at }

type Kind = hashtag | mention

// Says whether a cut at byte `at` would leave part of any tag.
pub spec fn splits_a_tag(caption: Str, at: Int) -> Bool {
  any start in 0..at { tag_reaches(caption, start, at) }
}

// Says whether a tag starts at byte `start`, and its body has the code point at byte `at`.
pub spec fn tag_reaches(caption: Str, start: Int, at: Int) -> Bool {
  sign = char_at(caption, start) else return false
  body = start + sign.utf8_size()
  is_hashtag = sign is '#' | '＃' and not keycaps.is_ending(caption, body)
  (is_hashtag or sign is '@' | '＠')
    and body <= at < caption.size
    and every i in body..at + 1 { fits_body(caption, is_hashtag, body, i) }
}

// A body has parts, and between two of them it may have a hyphen, or in a mention a dot.
spec fn fits_body(caption: Str, is_hashtag: Bool, body: Int, at: Int) -> Bool {
  char = char_at(caption, at) else return true
  is_link = char == '-' or (char == '.' and not is_hashtag)
  has_part(caption, is_hashtag, at)
    or (is_link and at > body and has_part(caption, is_hashtag, at + 1))
}

spec fn has_part(caption: Str, is_hashtag: Bool, at: Int) -> Bool {
  char = char_at(caption, at) else return false
  if not is_hashtag { return letters.is_word_part(char) }
  letters.is_word_or_emoji_part(char) or is_keycap(caption, at)
}

// Returns where a tag starts, if cutting the caption at byte `at` would leave part of it.
pub fn start_around(caption: Str, at: Size) -> Size? {
  require caption.is_boundary(at)

  claim if result is some(start) { start < at }
  claim if result is some(start) {
    tag_reaches(caption, start, at)
  } else {
    not splits_a_tag(caption, at)
  }

  // A fold usually ends before one of these, so it's worth not reading the word before it.
  if caption.get(at) is some('\n' | '\r') { return none }

  // No tag holds a second sign, so only the nearest one matters.
  var before = caption[..at]
  while before.next_back() is some(char) {
    invariant before.size <= at
    invariant before == caption.bytes[..before.size] and caption.is_boundary(before.size)
    invariant every i in before.size..at { not tag_reaches(caption, i, at) }

    prove char_at(caption, before.size) == char
    if keycaps.starts_at(caption, before.size) { continue }

    proof punctuation_is_not_a_part(char)
    prove if not (is_part(:hashtag, char) or is_inner_punctuation(:mention, char)) {
      every i in 0..before.size { not tag_reaches(caption, i, at) }
    }

    if kind_of(char) is some(kind) {
      body = before.size + char.utf8_size()
      return if body_reaches(caption, kind, body, at) { before.size } else { none }
    }

    if not (is_part(:hashtag, char) or is_inner_punctuation(:mention, char)) { return none }
  }

  none
}

// Says whether the body that starts at byte `body` has the code point at byte `at`.
fn body_reaches(caption: Str, kind: Kind, body: Size, at: Size) -> Bool {
  require body <= at, caption.is_boundary(body), caption.is_boundary(at)

  spec is_hashtag = kind is :hashtag
  claim result
    == (at < caption.size
      and not (is_hashtag and keycaps.is_ending(caption, body))
      and every i in body..at + 1 { fits_body(caption, is_hashtag, body, i) })

  if kind is :hashtag and keycaps.has_ending_at(caption, body) { return false }

  var end = body, follows_part = false
  for char in caption[body..].chars {
    invariant body <= end <= caption.size
      and _rest == caption.bytes[end..]
      and caption.is_boundary(end)
    invariant if follows_part {
      body < end <= at
    } else {
      end == body
        or (body < end - 1 <= at
          and (caption[end - 1] == '-' or (caption[end - 1] == '.' and not is_hashtag))
          and not has_part(caption, is_hashtag, end - 1))
    }

    invariant every i in body..end {
      fits_body(caption, is_hashtag, body, i) or (i == end - 1 and not follows_part)
    }

    prove char_at(caption, end) == char

    holds_keycap = kind is :hashtag and keycaps.starts_at(caption, end)
    end += char.utf8_size()
    if is_part(kind, char) or holds_keycap {
      if end > at { return true }
      follows_part = true
    } else if follows_part and is_inner_punctuation(kind, char) {
      follows_part = false
    } else {
      return false
    }
  }

  false
}

// Returns where a tag ends, if cutting the caption at byte `at` would leave part of it.
pub fn end_around(caption: Str, at: Size) -> Size? {
  require caption.is_boundary(at)

  claim if result is some(end) {
    at < end
      and caption.is_boundary(end)
      and not splits_a_tag(caption, end)
      and every inside in at..end { splits_a_tag(caption, inside) }
  } else {
    not splits_a_tag(caption, at)
  }

  // Most punctuation has no part of a tag after it, so it's worth not reading the word before it.
  is_link = caption.get(at) is some('-' | '.')
  if not has_part_at(caption, :hashtag, at + Int(is_link)) { return none }

  start = try start_around(caption, at)
  var tag = caption[start..]
  kind = kind_of(tag.next_char() else never) else never

  var end = at
  for char in caption[at..].chars {
    invariant at <= end <= caption.size
      and _rest == caption.bytes[end..]
      and caption.is_boundary(end)
    invariant every inside in at..end { tag_reaches(caption, start, inside) }

    prove char_at(caption, end) == char
    if not has_part_at(caption, kind, end + Int(is_inner_punctuation(kind, char))) { break }
    end += char.utf8_size()
  }

  prove at < end and not tag_reaches(caption, start, end)
  proof is_only_tag(caption, start, at, end)
  end
}

fn has_part_at(caption: Str, kind: Kind, at: Size) -> Bool {
  require caption.is_boundary(at)

  claim result == has_part(caption, kind is :hashtag, at)

  var rest = caption[at..]
  char = rest.next_char() else return false
  is_part(kind, char) or (kind is :hashtag and keycaps.starts_at(caption, at))
}

pub const wide_signs: List<Char> = ['＃', '＠']

pub fn is_sign(char: Char) -> Bool { kind_of(char) is not none }

table kind_of(char: Char) -> Kind? {
  '#' or '＃' => :hashtag
  '@' or '＠' => :mention
  else        => none
}

fn is_part(kind: Kind, char: Char) -> Bool {
  if kind is :hashtag { letters.is_word_or_emoji_part(char) } else { letters.is_word_part(char) }
}

// These only count between two parts, as in @ann.lee, and not at the end of a sentence.
fn is_inner_punctuation(kind: Kind, char: Char) -> Bool {
  char == '-' or (kind is :mention and char == '.')
}

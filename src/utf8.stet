// Helpers for decoding code points, building tables of them, and saying what a text holds.

import ./code_map { Code }

// Returns the code point that starts at byte `at`, if one does.
pub spec fn char_at(text: Str, at: Int) -> Char? {
  opaque

  claim (result is not none) == (0 <= at < text.size and text.is_boundary(at)) by {
    is_well_formed(text, at)
  }

  claim if result is some(char) {
    utf8_whole(text, at)
      and Int(char) == utf8_point(text, at)
      and char.utf8_size() == utf8_width(text[at])
      and text.is_boundary(at + char.utf8_size())
  } by {
    is_well_formed(text, at)
  }

  if 0 <= at < text.size and utf8_whole(text, at) {
    Char.of(u32(utf8_point(text, at)))
  } else {
    none
  }
}

// Returns the last code point that starts before byte `at`.
pub spec fn char_before(text: Str, at: Int) -> Char? {
  decreases at

  if at <= 0 { none } else { char_at(text, at - 1) else char_before(text, at - 1) }
}

// Decodes the code point that starts at byte `at`.
pub fn char_from(text: Str, at: Size) -> Char {
  require at < text.size, text.is_boundary(at)

  claim char_at(text, at) == result

  var rest = text[at..]
  rest.next_char() else never
}

// Decodes the code point that ends just before byte `at`.
pub fn char_until(text: Str, at: Size) -> Char {
  require at > 0, text.is_boundary(at)

  claim char_before(text, at) == result

  var rest = text[..at]
  char = rest.next_back() else never
  char
}

// Returns the low six bits of one of a character's bytes, or 0 if it doesn't have that many.
pub spec fn digit(char: Char, place: Int) -> Int {
  claim 0 <= result < 64

  code = Int(char)
  if code < 0x80 {
    return if place == 0 { code % 64 } else { 0 }
  }

  digits = if code < 0x800 {
    [code / 64, code % 64, 0, 0]
  } else if code < 0x10000 {
    [32 + code / 4096, code / 64 % 64, code % 64, 0]
  } else {
    [48 + code / 262_144, code / 4096 % 64, code / 64 % 64, code % 64]
  }

  digits.get(place) else 0
}

// Returns a character's bytes, and zeros after them.
pub fn encode(char: Char) -> [u8; 4] {
  claim every place in 0..4 { (result[place] & 63) == digit(char, place) }
  claim every place in 1..4 { (result[place] == 0) == (place >= char.utf8_size()) }
  claim (result[0] >= 0x80) == (Int(char) >= 0x80)

  code = Int(char)
  match char.utf8_size() {
    1 => [u8(code), 0, 0, 0]
    2 => [u8(0xc0 | (code >> 6)), continuation(code), 0, 0]
    3 => [u8(0xe0 | (code >> 12)), continuation(code >> 6), continuation(code), 0]
    else => {
      lead = u8(0xf0 | (code >> 18))
      [lead, continuation(code >> 12), continuation(code >> 6), continuation(code)]
    }
  }
}

fn continuation(bits: Int) -> u8 { u8(0x80 | (bits & 63)) }

// Returns the characters from one code point to another, inclusive.
pub fn chars_between(first: Code, last: Code) -> List<Char> {
  claim every char: Char { result.has(char) == (first <= Int(char) <= last) }

  var chars = List<Char>()
  for code in first..last + 1 {
    if Char.of(u32(code)) is some(char) { chars.push(char) }
  }

  chars
}

proof fn is_well_formed(text: Str, at: Int) {
  claim if 0 <= at < text.size and text.is_boundary(at) {
    utf8_whole(text, at) and text.is_boundary(at + utf8_width(text[at]))
  }

  if 0 <= at < text.size and text.is_boundary(at) {
    utf8_chars_cut(text, at)
    utf8_rest(text.bytes[at..])
  }
}

// Each byte belongs to a code point that starts at most three bytes before it.
pub proof fn is_in_code_point(text: Str, at: Int) {
  require 0 <= at < text.size
  decreases at

  claim covers(text, at, 0) or covers(text, at, 1) or covers(text, at, 2) or covers(text, at, 3)

  if at > 0 { is_in_code_point(text, at - 1) }
}

pub spec fn covers(text: Str, at: Int, back: Int) -> Bool {
  char_at(text, at - back) is some(char) and char.utf8_size() > back
}

// Helpers for building tables of code points, and for saying what a text holds.

// Returns the code point that starts at byte `at`, if one does.
pub spec fn char_at(text: Str, at: Int) -> Char? {
  opaque

  claim (result is not none) == (0 <= at < text.size and text.is_boundary(at)) by {
    is_well_formed(text, at)
  }

  claim if result is some(char) {
    utf8_whole(text, at)
      and Int(char) == utf8_point(text, at)
      and char.utf8_size() == utf8_width(text[at])
      and text.is_boundary(at + char.utf8_size())
  } by {
    is_well_formed(text, at)
  }

  if 0 <= at < text.size and utf8_whole(text, at) {
    Char.of(u32(utf8_point(text, at)))
  } else {
    none
  }
}

// Returns a character's bytes, and zeros after them.
pub fn encode(char: Char) -> [u8; 4] {
  code = Int(char)
  match char.utf8_size() {
    1 => [u8(code), 0, 0, 0]
    2 => [u8(0xc0 | (code >> 6)), continuation(code), 0, 0]
    3 => [u8(0xe0 | (code >> 12)), continuation(code >> 6), continuation(code), 0]
    else => {
      lead = u8(0xf0 | (code >> 18))
      [lead, continuation(code >> 12), continuation(code >> 6), continuation(code)]
    }
  }
}

fn continuation(bits: Int) -> u8 { u8(0x80 | (bits & 63)) }

// Returns the characters from one code point to another, inclusive.
pub fn chars_between(first: Int, last: Int) -> List<Char> {
  List.filled_by(last - first + 1, i => u32(first + i)).filter_map(code => Char.of(code))
}

proof fn is_well_formed(text: Str, at: Int) {
  claim if 0 <= at < text.size and text.is_boundary(at) {
    utf8_whole(text, at) and text.is_boundary(at + utf8_width(text[at]))
  }

  if 0 <= at < text.size and text.is_boundary(at) {
    utf8_chars_cut(text, at)
    utf8_rest(text.bytes[at..])
  }
}

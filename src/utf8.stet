// Helpers for building tables of code points.

// Returns a character's bytes, and zeros after them.
pub fn encode(char: Char) -> [u8; 4] {
  code = Int(char)
  match char.utf8_size() {
    1 => [u8(code), 0, 0, 0]
    2 => [u8(0xc0 | (code >> 6)), continuation(code), 0, 0]
    3 => [u8(0xe0 | (code >> 12)), continuation(code >> 6), continuation(code), 0]
    else => {
      lead = u8(0xf0 | (code >> 18))
      [lead, continuation(code >> 12), continuation(code >> 6), continuation(code)]
    }
  }
}

fn continuation(bits: Int) -> u8 { u8(0x80 | (bits & 63)) }

// Returns the characters from one code point to another, inclusive.
pub fn chars_between(first: Int, last: Int) -> List<Char> {
  List.filled_by(last - first + 1, i => u32(first + i)).filter_map(code => Char.of(code))
}

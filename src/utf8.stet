// Converts between code points and their bytes.

// Returns a character's bytes, and zeros after them.
pub fn encode(char: Char) -> [u8; 4] {
  code = Int(char)
  match char.utf8_size() {
    1 => [u8(code), 0, 0, 0]
    2 => [u8(0xc0 | (code >> 6)), continuation(code), 0, 0]
    3 => [u8(0xe0 | (code >> 12)), continuation(code >> 6), continuation(code), 0]
    else => {
      lead = u8(0xf0 | (code >> 18))
      [lead, continuation(code >> 12), continuation(code >> 6), continuation(code)]
    }
  }
}

fn continuation(bits: Int) -> u8 { u8(0x80 | (bits & 63)) }

// Returns the characters from one code point to another, inclusive.
pub fn chars_between(first: Int, last: Int) -> List<Char> {
  List.filled_by(last - first + 1, i => u32(first + i)).filter_map(code => Char.of(code))
}

// For each value of a first byte's high four bits: which bits of four bytes belong to the code
// point, and how far they're left of their place once the gaps between them are closed.
const code_bits: [u32; 16] = [
  0x7f000000, 0x7f000000, 0x7f000000, 0x7f000000, 0x7f000000, 0x7f000000, 0x7f000000, 0x7f000000,
  0, 0, 0, 0, 0x1f3f0000, 0x1f3f0000, 0x0f3f3f00, 0x073f3f3f,
]

const excess: [u8; 16] = [18, 18, 18, 18, 18, 18, 18, 18, 0, 0, 0, 0, 12, 12, 6, 0]

// Says whether a byte is the first of its code point.
pub inline fn is_start(byte: u8) -> Bool { (byte & 0xc0) != 0x80 }

// Returns the code point that starts at byte `at`. It doesn't branch on the code point's size,
// which is hard to predict.
pub inline fn code_at(bytes: [u8], at: Size) -> Size {
  require at < bytes.size

  word = bytes.be32(at) else u32.wrap(bytes[at..].load_le64_padded()).swap_bytes()
  kind = word >> 28
  bits = word & code_bits[kind]
  pairs = (bits & 0x00ff00ff) | ((bits & 0xff00ff00) >> 2)
  ((pairs & 0xffff) | ((pairs >> 16) << 12)) >> excess[kind]
}

// Finds line breaks. They're read as code points, so a caller's table doesn't change them.

part proofs/lines

import masks
import ./bitmap
import ./utf8 { char_at }
import ./window { Window, block_size, byte_at }

// Says whether a line break starts at byte `at`. CR LF is one, which starts at its CR.
pub spec fn starts_break(text: Str, at: Int) -> Bool {
  char = char_at(text, at) else return false
  char is '\r' | '\u{b}' | '\u{c}' | '\u{85}' | '\u{2028}' | '\u{2029}'
    or (char == '\n' and char_at(text, at - 1) != '\r')
}

// Returns how many line breaks start before byte `end`.
pub spec fn breaks_before(text: Str, end: Int) -> Int {
  decreases end

  claim 0 <= result <= max(end, 0)

  if end <= 0 {
    0
  } else {
    breaks_before(text, end - 1) + Int(starts_break(text, end - 1))
  }
}

pub spec fn line_count(text: Str) -> Int { breaks_before(text, text.size) + 1 }

// Returns where a text's first `count` lines end, at the line break that would start one more.
// Returns none if no such break starts before byte `end`.
pub inline fn end_of(text: Str, count: Size, end: Size) -> Size? {
  require count > 0, end <= text.size

  claim if result is some(at) {
    at < end and starts_break(text, at) and breaks_before(text, at) == count - 1
  } else {
    breaks_before(text, end) < count
  }

  var left = count, at: Size = 0
  while at < end {
    invariant left > 0 and left == count - breaks_before(text, at)
    decreases end - at

    found = breaks_in_block(text, at)
    proof counts_block(text, at, found, block_size)
    if left <= found.count_ones() {
      last = at + bitmap.select(found, left - 1)
      proof counts_block(text, at, found, last - at)
      proof breaks_grow(text, min(end, last), last)
      return if last < end { last } else { none }
    }

    left -= found.count_ones()
    at += block_size
  }

  none
}

// Returns a mask of the line breaks that start in the block at byte `at`.
inline fn breaks_in_block(text: Str, at: Size) -> u64 {
  require at < text.size

  claim every k in 0..block_size { has_bit(result, k) == starts_break(text, at + k) }

  window = Window.new(text.bytes[at..])
  prove every k in 0..block_size {
    starts_break(text, at + k)
      == (encodes_break(window.first[k], window.second[k], window.third[k])
        and not (window.first[k] == '\n' and byte_at(text, at + k - 1) == '\r'))
  } by {
    reads_break(text, at + k)
  }

  found = masks.bitmask_x64(k => encodes_break(window.first[k], window.second[k], window.third[k]))
  after_returns = (window.bytes_equal_to('\r') <<% 1) | u64(Int(at > 0 and text[at - 1] == '\r'))
  found & ~(after_returns & window.bytes_equal_to('\n'))
}

// These are U+000A to U+000D, U+0085, U+2028 and U+2029.
inline fn encodes_break(first: u8, second: u8, third: u8) -> Bool {
  first is '\n'..='\r'
    or (first == 0xc2 and second == 0x85)
    or (first == 0xe2 and second == 0x80 and third is 0xa8 | 0xa9)
}
